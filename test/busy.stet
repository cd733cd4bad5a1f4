// Cancels workers that never have to sleep, on real threads and the real clock. Each way of asking
// for a block meets each way of being canceled.
import cores
import fairheap { Heap, Memory, NotServed }
import tasks
import ../tests/helpers { expect_nothing_left }

type Way = one_step | two_steps | served_before_its_wait | polling_a_full_heap

data Job { way: Way, timeout: Duration, work: Duration }

data BadJob {}

fn ask(job: Job) {
  match job.way {
    :one_step => fairheap.allocate(10, job.timeout).write(0, "job")
    :two_steps => fairheap.request(10).wait(job.timeout).write(0, "job")
    :served_before_its_wait => {
      whole = fairheap.request(100)
      request = fairheap.request(10)
      _ = take whole
      request.wait(job.timeout).write(0, "job")
    }
    :polling_a_full_heap => {
      _whole = fairheap.request(100)
      fairheap.allocate(10, 0s).free() catch NotServed.timed_out {}
    }
  }
}

// Asks for blocks until a request fails as canceled, which has to happen within a second.
fn keep_busy(job: Job) {
  start = Clock.monotonic()
  while Clock.monotonic() - start < 1s {
    ask(job) catch NotServed.canceled { return }
    asked = Clock.monotonic()
    while Clock.monotonic() - asked < job.work {}
  }

  panic("the worker never heard its cancel: {job}")
}

fn cancel_by_failing(job: Job) {
  cores.each(2, thread => if thread == 0 {
    _ = tasks.sleep(50ms)
    fail BadJob {}
  } else {
    keep_busy(job)
  }) catch BadJob(_) {
    return
  }

  panic("the other thread's failure was lost")
}

fn cancel_from_its_core(job: Job) {
  tasks.cancel_when(() => keep_busy(job), () => { _ = tasks.sleep(50ms) })
}

fn main() {
  with Memory = Heap.new(100) {
    for way in Way.all {
      for timeout in [forever, 1h, 0s] {
        // A worker that makes few requests can't be left to hear of it at only some of them.
        for work in [0s, 40ms] {
          job = Job { way, timeout, work }
          cancel_by_failing(job)
          cancel_from_its_core(job)
          expect_nothing_left()
        }
      }
    }
  }

  Console.print("ok")
}
