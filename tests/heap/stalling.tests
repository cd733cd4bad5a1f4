// Helpers for tests in which a request's time runs out while another task holds its core.
import sim
import tasks
import /fairheap { NotServed }

pub type Limit = timeout | deadline | earlier_timeout | earlier_deadline

// The size of the block that a wait returned, or why it failed.
pub type End = got(Size) | failed(NotServed)

pub fn wait_50ms(size: Size, limit: Limit = :timeout) -> End {
  (timeout, deadline) = match limit {
    :timeout => (50ms, forever)
    :deadline => (forever, 50ms)
    :earlier_timeout => (50ms, 10s)
    :earlier_deadline => (10s, 50ms)
  }

  lease = tasks.limit_waits(deadline, () => fairheap.allocate(size, timeout)) catch NotServed(why) {
    return :failed(why)
  }

  :got(lease.block.size)
}

// Has a request wait 50 ms for `size` bytes. Once it has claimed, `calls` gets its core, and the
// request next runs a second after that returns. Returns how its wait ended.
pub fn stall_claimant<E>(size: Size, limit: Limit = :timeout, calls: fn() fails E) -> End {
  sim.set_max_delay(0ms)
  tasks.all(
    () => {
      _ = tasks.sleep(1ms)
      expect fairheap.report().waiters.last() is some(waiter) and waiter.standing is :claimed(_)
      calls()
      sim.block_core(1s)
    },
    () => wait_50ms(size, limit),
  ).1
}
