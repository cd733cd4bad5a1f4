import /allocator { Allocator, Block, Stretch }
import ../helpers { fill, numbers, served, waiting }

test "a request claims the emptiest stretch once its patience runs out" {
  var heap = Allocator.new(100, patience: 2)
  blocks = fill(edit heap, [40, 15, 5, 20, 10, 10])
  for index in [1, 3, 5] { _ = heap.free(blocks[index]) }
  large = waiting(edit heap, 40)

  _ = heap.free(served(edit heap, 1))
  expect heap.claim_of(large) is none
  _ = heap.free(served(edit heap, 1))
  expect heap.claim_of(large) == Stretch { start: 40, end: 80 }

  // Small requests go on elsewhere, and wait when only the claim has room.
  expect served(edit heap, 10).offset == 90
  _ = waiting(edit heap, 1)
  expect heap.free(blocks[2]) is [block] and block.number == large and block.offset == 40
}

// Replaces the oldest of some small blocks, over and over. Returns how many rounds pass before the
// large request is served.
fn rounds_until_served(patience: Size) -> Int? {
  var heap = Allocator.new(100, patience), live = Deque<Block>()
  for block in fill(edit heap, [10; 10]) { live.push_back(block) }
  large = waiting(edit heap, 60)
  for round in 1..=1000 {
    if heap.request(10) is :served(block) { live.push_back(block) }
    for block in heap.free(live.pop_front() else panic("some block is live")) {
      if block.number == large { return round }
      live.push_back(block)
    }
  }

  none
}

test "small requests starve a large one only if its patience is endless" {
  expect rounds_until_served(1 << 56) is none
  patience = each(0, 1, 7, 32)
  expect rounds_until_served(patience) is some(rounds) and rounds <= patience + 10
}

test "a claimant that fits elsewhere is served there, and its stretch opens again" {
  var heap = Allocator.new(100, patience: 0)
  blocks = fill(edit heap, [20, 10, 40, 30])
  _ = heap.free(blocks[0])
  large = waiting(edit heap, 30)
  small = waiting(edit heap, 20)
  expect heap.claim_of(large) == Stretch { start: 0, end: 30 }
  expect heap.free(blocks[3]).map(block => (block.number, block.offset))
    == [(large, 70), (small, 0)]
}

test "a claimant may use room that's partly its own" {
  var heap = Allocator.new(100, patience: 0)
  blocks = fill(edit heap, [20, 40, 1, 39])
  _ = heap.free(blocks[1])
  large = waiting(edit heap, 50)
  expect heap.claim_of(large) == Stretch { start: 20, end: 70 }
  expect heap.free(blocks[0]) is [block] and block.number == large and block.offset == 0
}

test "canceling a claimant serves those that its claim kept waiting" {
  var heap = Allocator.new(100, patience: 0)
  _ = served(edit heap, 10)
  large = waiting(edit heap, 100)
  small = waiting(edit heap, 90)
  expect numbers(heap.cancel(large)) == [small] and heap.claim_of(large) is none
}

test "nobody claims ahead of an older request that has found no stretch" {
  var heap = Allocator.new(100, patience: 0)
  _ = served(edit heap, 100)
  line = [30, 80, 10].map(size => waiting(edit heap, size))
  expect line.map(number => heap.claim_of(number) is not none) == [true, false, false]
  _ = heap.cancel(line[0])
  expect line.map(number => heap.claim_of(number) is not none) == [false, true, true]
}

test "a crowd can't rush past a large request in one free" {
  var heap = Allocator.new(100, patience: 3)
  blocks = fill(edit heap, [90, 10])
  large = waiting(edit heap, 95)
  for _ in 0..50 { _ = waiting(edit heap, 1) }
  expect heap.free(blocks[0]).size == 3 and heap.claim_of(large) is not none
}

test "an allocator's patience is 32 by default" {
  var heap = Allocator.new(100)
  _ = served(edit heap, 60)
  _ = waiting(edit heap, 50)
  for _ in 0..31 { _ = heap.free(served(edit heap, 1)) }
  expect "{heap.report()}".lines()[1]
    == "#2 needs 50 bytes, overtaken 31 times, would claim 50..100"

  _ = heap.free(served(edit heap, 1))
  expect "{heap.report()}".lines()[1]
    == "#2 needs 50 bytes, overtaken 32 times, has claimed 50..100"
}
