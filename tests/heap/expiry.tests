// A request's time runs out while another task holds its core, so its own task can't withdraw it.
import sim
import tasks
import /fairheap { Heap, Lease, Memory }
import ../helpers { expect_nobody_waiting }
import ./stalling { End, Limit, stall_claimant, wait_50ms }

with Memory = Heap.new(100, patience: 0)

// Request #1 holds 60 bytes, and #2 is stalled as it waits for all 100. `calls` gets #1's lease.
fn stall_behind_a_lease<E>(limit: Limit, calls: fn(take Lease) fails E) -> End {
  var held: Lease? = fairheap.allocate(60)
  stall_claimant(100, limit, () => calls(held.take() else panic("it's only taken once")))
}

test "an expired claim keeps no request out" {
  end = stall_behind_a_lease(each(Limit.all), first => {
    sim.block_core(500ms)
    small = fairheap.allocate(10, timeout: 0s)
    expect_nobody_waiting(used: 70)
    expect small.block.offset == first.block.size
  })

  expect end == :failed(:timed_out)
}

test "a free doesn't serve an expired request" {
  end = stall_behind_a_lease(each(Limit.all), first => {
    sim.block_core(500ms)
    first.free()
    expect_nobody_waiting(used: 0)
  })

  expect end == :failed(:timed_out)
}

test "a report serves those that an expired request held up" {
  end = stall_behind_a_lease(each(Limit.all), _first => {
    sim.block_core(10ms)
    behind = fairheap.request(10)
    expect fairheap.report().waiters[1].standing is :behind_claims
    sim.block_core(490ms)
    expect_nobody_waiting(used: 70)
    expect behind.wait().block.size == 10
  })

  expect end == :failed(:timed_out)
}

test "it's too late to cancel an expired request" {
  end = stall_behind_a_lease(each(Limit.all), _first => {
    sim.block_core(500ms)
    expect not fairheap.cancel(2)
  })

  expect end == :failed(:timed_out)
}

test "a request that's canceled in time fails as canceled" {
  end = stall_behind_a_lease(each(Limit.all), _first => {
    sim.block_core(20ms)
    expect fairheap.cancel(2)
  })

  expect end == :failed(:canceled)
}

test "a request that's served in time keeps its block, unless its task is past its deadline" {
  limit = each(Limit.all)
  end = stall_behind_a_lease(limit, first => {
    sim.block_core(20ms)
    first.free()
    sim.block_core(480ms)
    expect_nobody_waiting(used: 100)
  })

  expect end == if limit is :timeout | :earlier_timeout { :got(100) } else { :failed(:timed_out) }
  expect_nobody_waiting(used: 0)
}

test "a block that a queue frees doesn't serve an expired request" {
  is_closed = each(false, true)
  end = stall_behind_a_lease(:timeout, first => {
    queue = fairheap.Queue.new()
    if is_closed { queue.close() }
    sim.block_core(500ms)
    queue.send(first) catch _ { expect is_closed }
  })

  expect end == :failed(:timed_out)
}

test "a wait that begins late finds the expired claim gone" {
  end = stall_behind_a_lease(:timeout, _first => {
    behind = fairheap.request(10)
    sim.block_core(500ms)
    expect behind.wait(timeout: 0s).block.size == 10
  })

  expect end == :failed(:timed_out)
}

test "of several expired requests, none gets another's stretch" {
  sim.set_max_delay(0ms)
  _first = fairheap.allocate(60)
  (_, ends) = tasks.all(
    () => {
      _ = tasks.sleep(10ms)
      expect fairheap.report().waiters.map(waiter => waiter.size) == [100, 40]
      sim.block_core(500ms)
      expect_nobody_waiting(used: 60)
    },
    () => tasks.map_index(2, index => {
      _ = tasks.sleep(1ms * index)
      wait_50ms([100, 40][index])
    }),
  )

  expect ends == [:failed(:timed_out), :failed(:timed_out)]
}

test "an expired request fails as timed out, though its task is canceled before it runs" {
  sim.set_max_delay(0ms)
  _first = fairheap.allocate(60)
  end = tasks.cancel_when(
    () => wait_50ms(100),
    () => {
      _ = tasks.sleep(1ms)
      expect fairheap.report().waiters.size == 1
      sim.block_core(500ms)
    },
  )
  expect end == :failed(:timed_out)
}

test "a task that's already canceled hears of that, even with a timeout of 0s" {
  _first = fairheap.allocate(60)
  expect tasks.cancel_when(
    () => {
      expect tasks.sleep(1s) is :canceled
      fairheap.allocate(100, timeout: 0s)
    },
    () => {},
  ) fails :canceled
}

test "a timeout may be negative, or longer than forever" {
  var held = List.filled_by(1, _ => fairheap.allocate(60))
  expect fairheap.allocate(100, timeout: each(-1us, forever * -1_000_000)) fails :timed_out
  (_, size) = tasks.all(
    () => {
      _ = tasks.sleep(1s)
      held.clear()
    },
    () => fairheap.allocate(100, timeout: forever * 1_000_000).block.size,
  )

  expect size == 100
}

test "the clock isn't read once no waiter has a limit" {
  _ = stall_behind_a_lease(:timeout, _first => match each("served", "canceled", "expired") {
    "canceled" => _ = fairheap.cancel(2)
    "expired" => sim.block_core(500ms)
    else => {}
  })

  reads = Clock.monotonic.calls.size
  first = fairheap.allocate(60)
  waiter = fairheap.request(100)
  expect not fairheap.cancel(2) and fairheap.report().waiters.size == 1
  first.free()
  waiter.wait().free()
  expect Clock.monotonic.calls.size == reads
}
