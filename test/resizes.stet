// Resizes each of a million blocks past many lasting blocks, claims and waiters, so that a resize
// whose time grew with any of those would show.
import ../allocator { Allocator }
import ../tests/helpers { served }

const block_count = 1_000_000
const block_size = 64
const lasting_count = 10_000
const claim_count = 1000
const waiter_count = 100_000

fn main() {
  claimed_size = claim_count * block_size
  capacity = claimed_size + block_count * block_size + lasting_count
  var heap = Allocator.new(capacity, patience: 0)
  bottom = served(edit heap, claimed_size)
  blocks = List.filled_by(block_count, _ => served(edit heap, block_size))
  for _ in 0..lasting_count { _ = served(edit heap, 1, lasting: true) }

  // The claims all lie in the bottom block, and the rest of the line finds no stretch.
  for _ in 0..claim_count { _ = heap.request(block_size) }
  for _ in 0..waiter_count { _ = heap.request(block_count * block_size + 1) }

  for block in blocks {
    shrunk = heap.resize(block, 1).block
    if heap.resize(shrunk, block_size).block != block { panic("a block has moved") }
  }

  if heap.used() != capacity { panic("some bytes were lost") }
  if heap.resize(bottom, 1).served.size != claim_count - 1 {
    panic("one shrink should empty every claim but the first")
  }

  Console.print("ok")
}
