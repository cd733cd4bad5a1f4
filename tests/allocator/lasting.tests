// Lasting blocks in the allocator without threads.
import random
import /allocator { Allocator, Block, NotLive }
import ../helpers { awaited, fill, numbers, served, span, waiting }

fn places(blocks: [Block]) -> List<(Int, Int)> { blocks.map(block => (block.number, block.offset)) }

// Leaves #2 at 20..30, #4 at 45..75 and #5 at 75..100 in a heap of 100, and returns them.
fn scatter(edit heap: Allocator) -> (Block, Block, Block) {
  blocks = fill(edit heap, [20, 10, 15, 30, 25])
  for index in [0, 2] { _ = heap.free(blocks[index]) }
  (blocks[1], blocks[3], blocks[4])
}

test "a claim keeps off a lasting block, though that stretch has fewer live bytes" {
  var heap = Allocator.new(100, patience: 0)
  (second, fourth, _) = scatter(edit heap)
  expect heap.set_lasting(second, true).is_empty() and heap.is_lasting(second)
  expect waiting(edit heap, 45) == 6 and heap.claim_of(6) == span(30, 75)
  expect awaited(heap.report()) == [[fourth]]
  expect served(edit heap, 20).offset == 0
  expect places(heap.free(fourth)) == [(6, 30)]
}

test "a mark moves the claim that it reaches into, and serves those that it kept waiting" {
  var heap = Allocator.new(100, patience: 0)
  (second, _, _) = scatter(edit heap)
  expect waiting(edit heap, 45) == 6 and heap.claim_of(6) == span(0, 45)
  expect waiting(edit heap, 20) == 7
  expect places(heap.set_lasting(second, true)) == [(7, 0)]
  expect heap.claim_of(6) == span(30, 75) and heap.report().waiters[0].overtaken == 1

  expect heap.set_lasting(second, false).is_empty() and not heap.is_lasting(second)
  expect heap.claim_of(6) == span(30, 75)
}

test "those behind a request that's shut out claim as if it weren't there" {
  var heap = Allocator.new(100, patience: 0)
  (second, fourth, _) = scatter(edit heap)
  _ = heap.set_lasting(second, true)
  expect waiting(edit heap, 80) == 6
  report = heap.report()
  expect (report.used, report.lasting) == (65, 10)
  expect report.waiters is [waiter] and waiter.is_shut_out and report.blocks_of(waiter) == [second]
  expect report.is_lasting(second) and not report.is_lasting(fourth)
  expect waiting(edit heap, 45) == 7 and heap.claim_of(7) == span(30, 75)

  _ = heap.set_lasting(second, false)
  expect heap.report().waiters.map(each => (each.standing, each.is_shut_out))
    == [(:behind_claims, false), (:claimed(span(30, 75)), false)]
  _ = heap.cancel(7)
  expect heap.claim_of(6) == span(0, 80)
}

test "a request that loses its claim waits behind younger claims, and nobody claims ahead of it" {
  var heap = Allocator.new(100, patience: 0)
  blocks = fill(edit heap, [30, 10, 60])
  line = [40, 30].map(size => waiting(edit heap, size))
  _ = heap.set_lasting(blocks[1], true)
  last = waiting(edit heap, 5)
  expect line.map(number => heap.claim_of(number)) == [none, span(40, 70)]
  expect heap.claim_of(last) is none

  _ = heap.cancel(line[1])
  expect heap.claim_of(line[0]) == span(40, 80) and heap.claim_of(last) is not none
}

test "a request that's shut out claims again as soon as it's left a stretch" {
  var heap = Allocator.new(100, patience: 0)
  first = served(edit heap, 10)
  large = waiting(edit heap, 100)
  _ = heap.set_lasting(first, true)
  expect heap.claim_of(large) is none
  second = served(edit heap, 10)

  _ = if each(false, true) { heap.free(first) } else { heap.set_lasting(first, false) }
  expect heap.claim_of(large) == span(0, 100)
  _ = heap.free(first) catch NotLive(_) { [] }
  expect numbers(heap.free(second)) == [large]
}

test "marking a block as what it already is changes nothing" {
  var heap = Allocator.new(100, patience: 0)
  (second, _, _) = scatter(edit heap)
  lasting = each(false, true)
  _ = heap.set_lasting(second, lasting)
  for size in [45, 80, 21] { _ = waiting(edit heap, size) }
  before = heap.report()
  expect heap.set_lasting(second, lasting).is_empty() and heap.report() == before
}

test "a freed block can't be marked, and what takes its place is ordinary" {
  var heap = Allocator.new(10)
  first = served(edit heap, 10)
  _ = heap.set_lasting(first, true)
  _ = heap.free(first)
  second = served(edit heap, 10)
  expect heap.set_lasting(first, each(false, true)) fails NotLive { number: 1 }
  expect heap.is_lasting(first) fails NotLive { number: 1 }
  expect not heap.is_lasting(second)
}

test "another allocator's block can't be marked, though it has a twin here" {
  var first = Allocator.new(100), second = Allocator.new(100)
  foreign = served(edit first, 60)
  own = served(edit second, 60)
  lasting = each(false, true)
  _ = second.set_lasting(own, not lasting)
  expect second.set_lasting(foreign, lasting) fails NotLive { number: 1 }
  expect second.is_lasting(foreign) fails NotLive { number: 1 }
  expect second.is_lasting(own) != lasting
}

test "lasting blocks go as high as they can" {
  var heap = Allocator.new(100, patience: 0)
  blocks =
    [(10, true), (30, false), (5, true)].map(((size, lasting)) => served(edit heap, size, lasting))
  expect blocks.map(block => block.offset) == [90, 0, 85]
  _ = heap.free(blocks[0])
  expect heap.set_lasting(blocks[0], true) fails NotLive { number: 1 }
  expect [4, 8].map(size => served(edit heap, size, lasting: true).offset) == [96, 77]
  expect (heap.report().used, heap.report().lasting) == (47, 17)
}

test "a lasting block stays out of another's claim" {
  var heap = Allocator.new(100, patience: 0)
  (second, fourth, fifth) = scatter(edit heap)
  _ = heap.set_lasting(second, true)
  _ = heap.free(fifth)
  expect waiting(edit heap, 45) == 6 and heap.claim_of(6) == span(55, 100)
  expect served(edit heap, 10, lasting: true).offset == 35
  expect places(heap.free(fourth)) == [(6, 55)]
}

test "a claimant of a lasting block gets its stretch if that empties, and else the highest room" {
  var heap = Allocator.new(100, patience: 0)
  blocks = fill(edit heap, [50, 50])
  number = waiting(edit heap, 30, lasting: true)
  expect heap.claim_of(number) == span(0, 30)
  (index, offset) = each((0, 0), (1, 70))
  expect heap.free(blocks[index]) is [block] and block.offset == offset and heap.is_lasting(block)
}

test "a lasting block that shuts a request out lets those behind it claim" {
  var heap = Allocator.new(100, patience: 0)
  blocks = fill(edit heap, [20, 10, 40, 5, 25])
  for index in [0, 3] { _ = heap.free(blocks[index]) }
  line = [30, 80, 10].map(size => waiting(edit heap, size))
  expect line.map(number => heap.claim_of(number)) == [span(0, 30), none, none]
  expect served(edit heap, 5, lasting: true).offset == 70
  expect line.map(number => heap.claim_of(number) is not none) == [true, false, true]
}

test "lasting blocks that overlap in time keep a request shut out, though each is freed" {
  var heap = Allocator.new(100, patience: 32), held = served(edit heap, 10, lasting: true)
  _ = waiting(edit heap, 95)
  for _ in 0..1000 {
    next = served(edit heap, 10, lasting: true)
    expect heap.free(held).is_empty()
    held = next
  }

  expect "{heap.report()}".lines()[1] == "#2 needs 95 bytes, overtaken 1000 times, is shut out"
  expect heap.free(held) is [block] and (block.number, block.offset, block.size) == (2, 0, 95)
}

// The heap is kept full of blocks of 10, and at most two are lasting. Wherever those lie, they
// leave 60 bytes in a row.
test "lasting blocks can't starve a request that they always leave a stretch" (
  seed: u32,
  patience: u8,
) {
  var heap = Allocator.new(200, Int(patience) % 40), rng = random.new(seed)
  var live = fill(edit heap, List.filled(20, 10))
  large = waiting(edit heap, 60)
  for _ in 0..100 {
    lasting_count = live.count(block => heap.is_lasting(block))
    live.append(heap.free(live.remove(0)))
    if numbers(live).has(large) { break }

    // A request that has to wait is withdrawn, so that no third lasting block comes later.
    match heap.request(10, lasting: lasting_count < 2 and rng.chance(0.3)) {
      :served(block) => live.push(block)
      :waiting(number) => live.append(heap.cancel(number))
    }
  }

  expect numbers(live).has(large)
}
