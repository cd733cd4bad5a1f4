// Resizing a block in the blocking heap.
import sim
import tasks
import /allocator { BadSize, NoRoom }
import /fairheap { Heap, Lease, Memory, OutOfBounds, Queue }
import ../helpers { place }
import ./stalling { stall_claimant }

with Memory = Heap.new(100)

fn used() -> Size { fairheap.report().used }

fn overtakes() -> List<Int> { fairheap.report().waiters.map(waiter => waiter.overtaken) }

test "a lease that grows keeps its bytes, and can write the new ones" {
  var lease = fairheap.allocate(10)
  lease.write(0, "0123456789")
  lease.resize(30)
  expect place(lease.block) == (1, 0, 30) and lease.read(0, 10) == "0123456789".bytes
  lease.write(29, "x")
  expect used() == 30 and place(fairheap.allocate(5).block) == (2, 30, 35)
}

test "a lease that finds no room is as it was" {
  var first = fairheap.allocate(10)
  second = fairheap.allocate(10)
  _third = fairheap.allocate(10)
  second.write(0, "left there")
  second.free()
  expect first.resize(21) fails NoRoom { .. }
  expect place(first.block) == (1, 0, 10) and used() == 20

  first.resize(20)
  expect used() == 30 and first.read(10, 10) == "left there".bytes
}

test "a shrink wakes the waiter that it serves" {
  var lease = fairheap.allocate(80)
  (_, offsets) = tasks.all(
    () => {
      _ = tasks.sleep(1s)
      lease.resize(60)
      expect fairheap.report().waiters.size == 1
      lease.resize(50)
      expect fairheap.report().waiters.is_empty()
    },
    () => place(fairheap.allocate(50).block),
  )

  expect offsets == (2, 50, 100) and lease.read(50, 1) fails OutOfBounds { block_size: 50, .. }
}

test "a lease overtakes a waiter only by growing" {
  var lease = fairheap.allocate(60)
  _waiter = fairheap.request(50)
  lease.resize(70)
  expect used() == 70 and overtakes() == [1]
  for size in [70, 65] { lease.resize(size) }
  expect used() == 65 and overtakes() == [1]
}

test "a lease is refused a bad size, and frees whatever size it has" {
  var lease = fairheap.allocate(10)
  for size in [0, -1, 101] {
    expect lease.resize(size) fails BadSize { capacity: 100, .. }
  }

  if each(false, true) { lease.resize(100) }
  expect used() == lease.block.size
  _ = take lease
  expect used() == 0
}

test "a lasting lease stays lasting when it's resized" {
  var lease = fairheap.allocate(10, lasting: true)
  expect place(lease.block) == (1, 90, 100) and lease.resize(11) fails NoRoom { .. }
  for size in [4, 10] {
    lease.resize(size)
    expect place(lease.block) == (1, 90, 90 + size) and lease.is_lasting()
    expect used() == size and fairheap.report().lasting == size
  }
}

test "a queue passes on a block's new size, and frees all of it" {
  queue = Queue.new()
  var lease = fairheap.allocate(50)
  lease.resize(3)
  queue.send(lease)
  var received = queue.receive() else panic("the queue is open")
  expect place(received.block) == (1, 0, 3)
  received.resize(70)
  queue.send(received)
  _ = take queue
  expect used() == 0
}

test "a panic frees a lease that has been resized" {
  sim.allow_panics(1)
  size = each(5, 10, 20, 100)
  _neighbor = fairheap.allocate(10, lasting: true)
  expect tasks.isolated(() => {
    var lease = fairheap.allocate(10)
    lease.resize(size) catch NoRoom(_) {}
    if used() > 10 { panic("a bug in a worker") }
  }) fails tasks.StopReport { .. }

  expect used() == 10
}

shared port Table = Holder { grow }

type Holder { lease: Lease }

fn Holder.grow(edit self) fails BadSize | NoRoom { @lease.resize(20) }

test "a panic doesn't free a shared lease that its work has resized" {
  sim.allow_panics(1)
  with Table = Holder { lease: fairheap.allocate(10) } {
    expect tasks.isolated(() => {
      Table.grow()
      if used() == 20 { panic("a bug in a worker") }
    }) fails tasks.StopReport { .. }

    expect used() == 20
  }

  expect used() == 0
}

test "a task that's past its deadline can still resize" {
  var lease = fairheap.allocate(10)
  tasks.limit_waits(0s, () => lease.resize(20))
  expect used() == 20
}

test "a request that has expired isn't served by a shrink, and keeps no block from growing"
    with Memory = Heap.new(100, patience: 0) {
  var lease = fairheap.allocate(60)
  size = each(10, 100)
  end = stall_claimant(50, () => {
    sim.block_core(500ms)
    lease.resize(size)
    expect used() == size
  })

  expect end == :failed(:timed_out)
}
