// Several threads use one heap at once, in many orders.
import cores
import sim
import tasks
import /allocator { NoRoom }
import /fairheap { Heap, Memory, NotServed }
import ../helpers { expect_nothing_left }

const capacity = 12

// Holds a block for a while, and expects nobody else to write in it.
fn use_block(mark: u8, size: Size, timeout: Duration) {
  lease = fairheap.allocate(size, timeout)
  lease.write(0, List.filled(size, mark))
  _ = tasks.sleep(1ms * Sim.below(3))
  expect lease.read(0, size) == List.filled(size, mark)
}

test "with no deadlines, every thread is served" {
  with Memory = Heap.new(capacity, patience: each(0, 2)) {
    _ = simulate(only: [], () => cores.map([3, 12, 5, 8], size => {
      for _ in 0..2 { use_block(u8(size), size, forever) }
      size
    }))

    expect_nothing_left()
  }
}

// Fills a block, resizes it twice, and expects it to keep its place and its bytes.
fn resize_block(mark: u8) {
  var lease = fairheap.allocate(3)
  offset = lease.block.offset
  for _ in 0..2 {
    before = lease.block.size
    lease.write(0, List.filled(before, mark))
    _ = tasks.sleep(1ms * Sim.below(3))
    var size = 1 + Sim.below(8)
    lease.resize(size) catch NoRoom(_) {
      expect size > before
      size = before
    }

    expect (lease.block.offset, lease.block.size) == (offset, size)
    expect lease.read(0, min(size, before)).all(byte => byte == mark)
  }
}

test "threads that resize at the same time keep their bytes, and the waiters are served" {
  with Memory = Heap.new(capacity, patience: each(0, 2)) {
    simulate(only: [], () => cores.each(4, thread => match thread {
      0 => use_block(0, capacity, forever)
      1 => use_block(1, 5, timeout: 1ms) catch :timed_out {}
      else => resize_block(u8(thread))
    }))

    expect_nothing_left()
  }
}

type Role = patient | timing_out | past_deadline | canceling

test "timeouts and cancels that race with frees leave nothing behind" (seed: u8) {
  with Memory = Heap.new(capacity, patience: Int(seed) % 2) {
    _ = simulate(only: [], () => cores.map(Role.all, role => {
      for _ in 0..2 {
        size = 4 + Sim.below(9)
        delay = 1ms * Sim.below(4)
        mark = u8(Int(role))
        match role {
          :patient => use_block(mark, size, forever) catch :canceled {}
          :timing_out => use_block(mark, size, delay) catch NotServed(_) {}
          :past_deadline => tasks.limit_waits(
            delay,
            () => use_block(mark, size, forever),
          ) catch NotServed(_) {}
          :canceling => {
            _ = tasks.sleep(delay)
            if fairheap.report().waiters.first() is some(waiter) {
              _ = fairheap.cancel(waiter.number)
            }
          }
        }
      }

      role
    }))

    expect_nothing_left()
  }
}

test "a cancel that reports success is never served" with Memory = Heap.new(capacity) {
  outcomes = simulate(only: [], () => cores.map([0, 1, 2], thread => match thread {
    0 | 1 => {
      use_block(u8(thread), capacity, forever) catch :canceled { return 1 }
      0
    }
    else => {
      _ = tasks.sleep(1ms * Sim.below(3))
      Int(fairheap.cancel(2))
    }
  }))

  expect outcomes[0] + outcomes[1] == outcomes[2]
  expect_nothing_left()
}

test "a cancel that races with a timeout isn't lost" with Memory = Heap.new(capacity) {
  lease = fairheap.allocate(capacity)
  was_canceled = simulate(only: [], () => cores.map([0, 1], thread => match thread {
    0 => {
      use_block(0, capacity, timeout: 0s) catch NotServed(why) { return why is :canceled }
      panic("there was never room")
    }
    else => fairheap.cancel(2)
  }))

  expect was_canceled[0] == was_canceled[1]
  lease.free()
  expect_nothing_left()
}

type Limit = unlimited | timeout | deadline

// Gets in line, and waits a little later. Returns the request's number, and why it wasn't served.
fn wait_for_whole_heap(limit: Limit) -> (Int, NotServed?) {
  time = 1ms * Sim.below(3)
  tasks.limit_waits(if limit is :deadline { time } else { forever }, () => {
    request = fairheap.request(capacity)
    number = request.number()
    _ = tasks.sleep(1ms * Sim.below(2))
    lease = request.wait(if limit is :timeout { time } else { forever }) catch NotServed(why) {
      return (number, why)
    }

    _ = tasks.sleep(1ms * Sim.below(3))
    lease.free()
    (number, none)
  })
}

// Returns the number, and the failure that the cancel has promised for it.
fn cancel_soon(number: Int) -> (Int, NotServed?) {
  _ = tasks.sleep(1ms * Sim.below(3))
  (number, if fairheap.cancel(number) { NotServed.canceled } else { none })
}

test "a wait fails as canceled just when a cancel says so" (limits: [Limit; 2], patience: u8) {
  with Memory = Heap.new(capacity, Int(patience) % 2) {
    ends = simulate(only: [], () => cores.map([0, 1, 2], thread => match thread {
      0 | 1 => wait_for_whole_heap(limits[thread])
      else => cancel_soon(2)
    }))

    for thread, (number, why) in ends[..2] {
      expect (why == :canceled) == (ends[2] == (number, :canceled))
      expect why != :timed_out or limits[thread] is not :unlimited
    }

    expect_nothing_left()
  }
}
