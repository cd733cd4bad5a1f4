// Resizing a block in the allocator without threads.
import /allocator { Allocator, BadSize, Block, NoRoom, NotLive }
import ../helpers { awaited, fill, place, served, span, waiting }

fn overtakes(heap: Allocator) -> List<Int> { heap.report().waiters.map(each => each.overtaken) }

// Resizes a block, and expects that to serve nobody.
fn resized(edit heap: Allocator, block: Block, size: Int) -> Block {
  result = heap.resize(block, size)
  expect result.served.is_empty()
  result.block
}

test "a block grows where it lies" {
  var heap = Allocator.new(100)
  block = served(edit heap, 10)
  expect place(resized(edit heap, block, 30)) == (1, 0, 30) and heap.report().used == 30
  expect place(served(edit heap, 5)) == (2, 30, 35)
}

test "a block that grows gets all the bytes that it needs, or none" {
  var heap = Allocator.new(100)
  blocks = fill(edit heap, [10, 10, 10])
  _ = heap.free(blocks[1])
  expect heap.resize(blocks[0], 21) fails NoRoom { number: 1, size: 21 }
  expect heap.used() == 20
  expect place(resized(edit heap, blocks[0], 20)) == (1, 0, 20) and heap.used() == 30
}

test "a shrink serves the waiters that now fit" {
  var heap = Allocator.new(100), block = served(edit heap, 80)
  _ = waiting(edit heap, 50)
  block = resized(edit heap, block, 60)
  result = heap.resize(block, 50)
  expect place(result.block) == (1, 0, 50) and result.served.map(place) == [(2, 50, 100)]
}

test "only growing overtakes a waiter" {
  var heap = Allocator.new(100), block = served(edit heap, 60)
  _ = waiting(edit heap, 50)
  block = resized(edit heap, block, 70)
  expect heap.report().used == 70 and overtakes(heap) == [1]
  expect resized(edit heap, block, 70) == block
  block = resized(edit heap, block, 65)
  expect heap.report().used == 65 and overtakes(heap) == [1]

  _ = served(edit heap, 5)
  expect heap.resize(block, 66) fails NoRoom { .. }
  expect overtakes(heap) == [2]
}

test "a bad size is refused, and so is a block whose size is out of date" {
  var heap = Allocator.new(100)
  block = served(edit heap, 10)
  size = each(Int.min_value(), -1, 0, 101, Int.max_value())
  expect heap.resize(block, size) fails BadSize { capacity: 100, .. }

  whole = resized(edit heap, block, 100)
  expect heap.free(block) fails NotLive { number: 1 }
  expect heap.resize(block, each(5, 10, 100, size)) fails NotLive { number: 1 }
  expect heap.set_lasting(block, true) fails NotLive { number: 1 }
  expect heap.free(whole).is_empty() and heap.used() == 0
}

test "a lasting block stays lasting when it's resized" {
  var heap = Allocator.new(100), block = served(edit heap, 10, lasting: true)
  expect place(block) == (1, 90, 100) and heap.resize(block, 11) fails NoRoom { .. }
  for size in [4, 10] {
    block = resized(edit heap, block, size)
    expect place(block) == (1, 90, 90 + size) and heap.is_lasting(block)
    expect heap.report().used == size and heap.report().lasting == size
  }
}

test "a freed block can't be resized, and nor can another allocator's" {
  var heap = Allocator.new(100), other = Allocator.new(100)
  block = served(edit heap, 10)
  size = each(5, 10, 20)
  expect heap.resize(served(edit other, 10), size) fails NotLive { number: 1 }
  _ = heap.free(block)
  expect heap.resize(block, size) fails NotLive { number: 1 }
}

test "a block that's back at an earlier size is the block that it was" {
  var heap = Allocator.new(100)
  block = served(edit heap, 10)
  changed = resized(edit heap, block, each(5, 20))
  expect resized(edit heap, changed, 10) == block
}

test "a block that keeps growing makes a waiter claim, and then can't grow into the claim" {
  var heap = Allocator.new(100, patience: 2), block = served(edit heap, 60)
  large = waiting(edit heap, 50)
  block = resized(edit heap, block, 61)
  expect heap.claim_of(large) is none
  block = resized(edit heap, block, 62)
  expect heap.claim_of(large) == span(50, 100) and heap.resize(block, 63) fails NoRoom { .. }

  // Nor can it take back what it gives up.
  block = resized(edit heap, block, 55)
  expect heap.resize(block, 56) fails NoRoom { .. }
  expect awaited(heap.report()) == [[block]]
  expect heap.resize(block, 30).served.map(place) == [(large, 50, 100)]
}

test "a block can grow up to a claim, or out of its end" {
  var heap = Allocator.new(100, patience: 0)
  blocks = fill(edit heap, [30, 10, 10, 50])
  _ = heap.free(blocks[0])
  first = waiting(edit heap, 40)
  _ = heap.free(blocks[2])
  expect heap.claim_of(first) == span(0, 40)
  var block = resized(edit heap, blocks[1], 15)

  second = waiting(edit heap, 52)
  expect heap.claim_of(second) == span(45, 97) and heap.resize(block, 16) fails NoRoom { .. }
  block = resized(edit heap, block, 10)
  expect place(resized(edit heap, block, 15)) == (2, 30, 45)
}

test "one shrink can empty several claims, and a claimant that asked for it gets a lasting block" {
  var heap = Allocator.new(100, patience: 0)
  block = served(edit heap, 100)
  for lasting in [false, true, false] { _ = waiting(edit heap, 30, lasting) }
  result = heap.resize(block, 30)
  expect result.served.map(place) == [(3, 30, 60), (4, 60, 90)]
  expect heap.report().lasting_blocks == result.served[..1] and overtakes(heap) == [2]
}

test "a lasting block shuts a request out by growing, and lets it in by shrinking" {
  var heap = Allocator.new(100, patience: 0)
  blocks = fill(edit heap, [10, 20, 70])
  _ = heap.set_lasting(blocks[0], true)
  _ = heap.free(blocks[1])
  block = resized(edit heap, blocks[0], 30)
  large = waiting(edit heap, 80)
  expect heap.report().waiters[0].is_shut_out

  _ = resized(edit heap, block, 20)
  expect heap.claim_of(large) == span(20, 100)
}

test "the request behind one that a growing block shuts out gets its turn to claim" {
  var heap = Allocator.new(100, patience: 0)
  blocks = fill(edit heap, [10, 10, 50, 30])
  _ = heap.set_lasting(blocks[0], true)
  _ = heap.free(blocks[3])
  line = [40, 85, 35].map(size => waiting(edit heap, size))
  _ = heap.free(blocks[1])
  expect line.map(number => heap.claim_of(number)) == [span(60, 100), none, none]

  _ = resized(edit heap, blocks[0], 16)
  expect line.map(number => heap.claim_of(number)) == [span(60, 100), none, span(16, 51)]
}

test "the largest heap's block can go from one byte to all of them, and back" {
  var heap = Allocator.new(1 << 56), block = served(edit heap, 1)
  for size in [1 << 56, 1] {
    block = resized(edit heap, block, size)
    expect heap.used() == size
  }
}

test "a lack of room says what was wrong" {
  expect "{NoRoom { number: 3, size: 21 }}" == "block 3 has no room to grow to 21 bytes"
}
