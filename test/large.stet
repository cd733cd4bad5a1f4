// Drains a heap of a million blocks past a long line of waiters, so that any step whose time grew
// with the size of the heap or the line would show.
import random
import ../allocator { Allocator, Block }
import ../tests/helpers { waiting }

const block_count = 1_000_000
const block_size = 64
const capacity = block_count * block_size
const waiter_count = 100_000

fn cells(is_used: [Bool], block: Block) -> edit [Bool] {
  is_used[block.offset / block_size..(block.offset + block.size) / block_size]
}

fn main() {
  var heap = Allocator.new(capacity), blocks = List<Block>(), rng = random.new(1)
  while heap.request(block_size) is :served(block) { blocks.push(block) }

  // The loop left a small request in line. The large one is overtaken by those behind it.
  large = waiting(edit heap, capacity / 2)
  for _ in 0..waiter_count { _ = heap.request(block_size) }

  // Those that are served before the claim may lie in its stretch, so they're freed in turn too.
  rng.shuffle(edit blocks)
  var is_used = List.filled(block_count, true), next = 0
  while next < blocks.size {
    claimed = heap.claim_of(large)
    cells(edit is_used, blocks[next]).fill(false)
    for block in heap.free(blocks[next]) {
      if block.number != large
          and claimed is some(stretch)
          and stretch.start <= block.offset < stretch.end {
        panic("block {block.number} is inside the claim")
      }

      if cells(is_used, block).has(true) { panic("two blocks share a byte") }
      cells(edit is_used, block).fill(true)
      blocks.push(block)
    }

    next += 1
  }

  if blocks.size != block_count + waiter_count + 2 { panic("some waiter was never served") }
  if heap.used() != 0 { panic("some block was never freed") }
  Console.print("ok")
}
