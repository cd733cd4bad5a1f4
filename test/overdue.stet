// A request expires while its core is busy, on real threads and the real clock. A report then has
// to wake a thread that it held up, and the core stays busy until that thread has its block.
import cores
import fairheap { Heap, Memory, NotServed }
import tasks
import ../tests/helpers { expect_nobody_waiting }

const limit = 500ms

locked port Progress = Flag { set, is_set }

type Flag { value: Bool = false }

fn Flag.set(edit self) { @value = true }

fn Flag.is_set(self) -> Bool { @value }

fn claim_in_vain(by_deadline: Bool) {
  (timeout, deadline) = if by_deadline { (forever, limit) } else { (limit, forever) }
  tasks.limit_waits(
    deadline,
    () => fairheap.allocate(100, timeout).free(),
  ) catch NotServed.timed_out {
    return
  }

  panic("an expired request was served")
}

fn hog_the_core() {
  _ = tasks.sleep(1ms)  // The other task on this core begins its wait.
  start = Clock.monotonic()
  while Clock.monotonic() - start <= limit {}
  if fairheap.report().waiters.any(waiter => waiter.size == 100) { panic("it's still listed") }
  while not Progress.is_set() {
    if Clock.monotonic() - start > 30s { panic("the thread behind the claim wasn't woken") }
  }
}

fn wait_behind_the_claim() {
  start = Clock.monotonic()
  while tasks.sleep(1ms) is :woke and Clock.monotonic() - start < limit {
    if not fairheap.report().waiters.is_empty() { break }
  }

  fairheap.allocate(10).free()
  Progress.set()
}

fn main() {
  for by_deadline in [false, true] {
    with Memory = Heap.new(100, patience: 0), Progress = Flag {} {
      first = fairheap.allocate(60)
      cores.each(2, thread => if thread == 0 {
        _ = tasks.all(() => claim_in_vain(by_deadline), hog_the_core)
      } else {
        wait_behind_the_claim()
      })

      expect_nobody_waiting(used: first.block.size)
    }
  }

  Console.print("ok")
}
