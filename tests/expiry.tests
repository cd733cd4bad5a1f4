// A request's time runs out while another task holds its core, so its own task can't withdraw it.
import sim
import tasks
import ../fairheap { Heap, Lease, Memory, NotServed }

with Memory = Heap.new(100, patience: 0)

type Limit = timeout | deadline | earlier_timeout | earlier_deadline

// The size of the block that a wait returned, or why it failed.
type End = got(Size) | failed(NotServed)

fn wait_50ms(size: Size, limit: Limit = :timeout) -> End {
  (timeout, deadline) = match limit {
    :timeout => (50ms, forever)
    :deadline => (forever, 50ms)
    :earlier_timeout => (50ms, 10s)
    :earlier_deadline => (10s, 50ms)
  }

  lease = tasks.limit_waits(deadline, () => fairheap.allocate(size, timeout)) catch NotServed(why) {
    return :failed(why)
  }

  :got(lease.block.size)
}

// Request #1 holds 60 bytes, and #2 waits 50 ms for all 100. `calls` gets the lease of #1 and the
// core, and #2 next runs a second later. Returns how its wait ended.
fn stall_claimant<E>(limit: Limit, calls: fn(take Lease) fails E) -> End {
  sim.set_max_delay(0ms)
  first = fairheap.allocate(60)
  var held: Lease? = first
  tasks.all(
    () => {
      _ = tasks.sleep(1ms)
      expect fairheap.report().waiters[0].standing is :claimed(_)
      calls(held.take() else panic("it's only taken once"))
      sim.block_core(1s)
    },
    () => wait_50ms(100, limit),
  ).1
}

fn expect_nobody_waiting(used: Size) {
  report = fairheap.report()
  expect report.used == used and report.waiters.is_empty()
}

test "an expired claim keeps no request out" {
  end = stall_claimant(each(Limit.all), first => {
    sim.block_core(500ms)
    small = fairheap.allocate(10, timeout: 0s)
    expect_nobody_waiting(used: 70)
    expect small.block.offset == first.block.size
  })

  expect end == :failed(:timed_out)
}

test "a free doesn't serve an expired request" {
  end = stall_claimant(each(Limit.all), first => {
    sim.block_core(500ms)
    first.free()
    expect_nobody_waiting(used: 0)
  })

  expect end == :failed(:timed_out)
}

test "a report serves those that an expired request held up" {
  end = stall_claimant(each(Limit.all), _first => {
    sim.block_core(10ms)
    behind = fairheap.request(10)
    expect fairheap.report().waiters[1].standing is :behind_claims
    sim.block_core(490ms)
    expect_nobody_waiting(used: 70)
    expect behind.wait().block.size == 10
  })

  expect end == :failed(:timed_out)
}

test "it's too late to cancel an expired request" {
  end = stall_claimant(each(Limit.all), _first => {
    sim.block_core(500ms)
    expect not fairheap.cancel(2)
  })

  expect end == :failed(:timed_out)
}

test "a request that's canceled in time fails as canceled" {
  end = stall_claimant(each(Limit.all), _first => {
    sim.block_core(20ms)
    expect fairheap.cancel(2)
  })

  expect end == :failed(:canceled)
}

test "a request that's served in time keeps its block, unless its task is past its deadline" {
  limit = each(Limit.all)
  end = stall_claimant(limit, first => {
    sim.block_core(20ms)
    first.free()
    sim.block_core(480ms)
    expect_nobody_waiting(used: 100)
  })

  expect end == if limit is :timeout | :earlier_timeout { :got(100) } else { :failed(:timed_out) }
  expect_nobody_waiting(used: 0)
}
