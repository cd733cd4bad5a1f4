// Lasting blocks in the blocking heap.
import cores
import sim
import tasks
import /fairheap { Heap, Lease, Memory, Queue }
import /report { Standing }
import ../helpers { expect_nothing_left, span }
import ./stalling { stall_claimant }

with Memory = Heap.new(100, patience: 0)

fn claimed(start: Size, end: Size) -> Standing { :claimed(span(start, end)) }

fn standings() -> List<Standing> { fairheap.report().waiters.map(waiter => waiter.standing) }

fn used_and_lasting() -> (Size, Size) { (fairheap.report().used, fairheap.report().lasting) }

// Leaves #2 at 20..30, #4 at 45..75 and #5 at 75..100, and returns them.
fn scatter() -> (Lease, Lease, Lease) {
  _first = fairheap.allocate(20)
  second = fairheap.allocate(10)
  _third = fairheap.allocate(15)
  (second, fairheap.allocate(30), fairheap.allocate(25))
}

test "a mark wakes the waiters that it serves, and leaves the block's bytes alone" {
  (second, _fourth, _fifth) = scatter()
  second.write(0, "a table")
  _large = fairheap.request(45)
  (offset, _) = tasks.all(
    () => fairheap.allocate(20).block.offset,
    () => {
      _ = tasks.sleep(1s)
      second.set_lasting(true)
      expect standings() == [claimed(30, 75)]
    },
  )

  expect offset == 0 and second.is_lasting() and second.read(0, 7) == "a table".bytes
  second.set_lasting(false)
  expect not second.is_lasting() and standings() == [claimed(30, 75)]
}

test "a block stays lasting through a queue, until that frees it" {
  first = fairheap.allocate(10, lasting: true)
  ordinary = fairheap.allocate(30)
  five = fairheap.allocate(5, lasting: true)
  expect [first.block.offset, ordinary.block.offset, five.block.offset] == [90, 0, 85]
  first.free()
  four = fairheap.allocate(4, lasting: true)
  eight = fairheap.allocate(8, lasting: true)
  expect [four.block.offset, eight.block.offset] == [96, 77] and used_and_lasting() == (47, 17)

  queue = Queue.new()
  queue.send(eight)
  received = queue.receive() else panic("the queue is open")
  expect received.is_lasting()
  queue.send(received)
  _ = take queue
  expect used_and_lasting() == (39, 9)
}

test "a worker that marks what it holds can wait for more" {
  first = fairheap.allocate(10)
  var held: Lease? = first
  (_, size) = tasks.all(
    () => {
      _ = tasks.sleep(1s)
      expect standings() == [claimed(0, 100)]
      lease = held.take() else panic("it's only taken once")
      lease.set_lasting(true)
      start = Clock.monotonic()
      second = fairheap.allocate(10)
      expect Clock.monotonic() == start
      lease.free()
      expect standings() == [claimed(0, 100)]
      second.free()
    },
    () => fairheap.allocate(100).block.size,
  )

  expect size == 100
}

test "a request whose claim is moved keeps its deadline" {
  (second, _fourth, _fifth) = scatter()
  end = stall_claimant(45, () => {
    expect standings() == [claimed(0, 45)]
    sim.block_core(9ms)
    second.set_lasting(true)
    expect standings() == [claimed(30, 75)]
    sim.block_core(490ms)
    expect standings().is_empty()
  })

  expect end == :failed(:timed_out)
}

test "a mark doesn't serve a request that has expired" {
  (second, _fourth, _fifth) = scatter()
  _large = fairheap.request(45)
  end = stall_claimant(20, () => {
    sim.block_core(500ms)
    second.set_lasting(true)
    expect used_and_lasting() == (65, 10)
  })

  expect end == :failed(:timed_out)
}

test "a lasting block that nobody takes shuts nobody out" {
  lease = fairheap.allocate(100)
  unwanted = fairheap.request(10, lasting: true)
  large = fairheap.request(100)
  lease.free()
  expect used_and_lasting() == (10, 10) and fairheap.report().waiters[0].is_shut_out
  _ = take unwanted
  expect large.wait(timeout: 0s) succeeds
}

// Each worker waits for a second block while it holds its first. Without the mark, a claim on that
// block could keep it waiting forever.
test "threads that mark and wait at the same time are all served" {
  _ = simulate(only: [], () => cores.map([0, 1, 2], thread => {
    if thread == 0 {
      for _ in 0..2 { fairheap.allocate(100).free() }
    } else {
      held = fairheap.allocate(10)
      _ = tasks.sleep(1ms * Sim.below(3))
      held.set_lasting(true)
      extra = fairheap.allocate(10, lasting: thread == 1)
      expect held.is_lasting() and extra.is_lasting() == (thread == 1)
      held.set_lasting(false)
    }

    thread
  }))

  expect used_and_lasting() == (0, 0)
  expect_nothing_left()
}
