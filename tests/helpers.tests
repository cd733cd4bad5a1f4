import ../allocator { Allocator, Block }
import ../report { Report }

pub fn served(edit heap: Allocator, size: Int, lasting: Bool = false) -> Block {
  :served(block) = heap.request(size, lasting) else panic("{size} bytes should fit at once")
  block
}

pub fn waiting(edit heap: Allocator, size: Int, lasting: Bool = false) -> Int {
  :waiting(number) = heap.request(size, lasting) else panic("{size} bytes should have to wait")
  number
}

// Asks for blocks that together fill an empty heap, so that they lie in this order.
pub fn fill(edit heap: Allocator, sizes: [Int]) -> List<Block> {
  sizes.map(size => served(edit heap, size))
}

pub fn numbers(blocks: [Block]) -> List<Int> { blocks.map(block => block.number) }

// Returns the blocks that each waiter is waiting on.
pub fn awaited(report: Report) -> List<List<Block>> {
  report.waiters.map(waiter => copy report.blocks_of(waiter))
}
