// Cancels a worker that always finds room, on real threads and the real clock.
import cores
import fairheap { Heap, Memory, NotServed }
import tasks

data BadJob {}

// Asks for blocks until a request fails as canceled, which has to happen within a second.
fn keep_busy(in_two_steps: Bool, timeout: Duration) {
  start = Clock.monotonic()
  while Clock.monotonic() - start < 1s {
    lease = (if in_two_steps {
      fairheap.request(10).wait(timeout)
    } else {
      fairheap.allocate(10, timeout)
    }) catch NotServed.canceled {
      return
    }

    lease.write(0, "job")
  }

  panic("the worker never heard its cancel")
}

fn cancel_by_failing(in_two_steps: Bool, timeout: Duration) {
  cores.each(2, thread => if thread == 0 {
    _ = tasks.sleep(50ms)
    fail BadJob {}
  } else {
    keep_busy(in_two_steps, timeout)
  }) catch BadJob(_) {
    return
  }

  panic("the other thread's failure was lost")
}

fn cancel_from_its_core(in_two_steps: Bool, timeout: Duration) {
  tasks.cancel_when(() => keep_busy(in_two_steps, timeout), () => { _ = tasks.sleep(50ms) })
}

fn main() {
  with Memory = Heap.new(100) {
    for in_two_steps in [false, true] {
      for timeout in [forever, 0s] {
        cancel_by_failing(in_two_steps, timeout)
        cancel_from_its_core(in_two_steps, timeout)
        report = fairheap.report()
        if report.used != 0 or not report.waiters.is_empty() { panic("left behind: {report}") }
      }
    }
  }

  Console.print("ok")
}
