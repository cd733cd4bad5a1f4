// What the tests, the scripts and the benchmark share. It isn't a .tests file, since a script can't
// import one. The package itself doesn't use it.
import ../allocator { Allocator, Block, Stretch }
import ../fairheap
import ../report { Report }

pub fn served(edit heap: Allocator, size: Int, lasting: Bool = false) -> Block {
  :served(block) = heap.request(size, lasting) else panic("{size} bytes should fit at once")
  block
}

pub fn waiting(edit heap: Allocator, size: Int, lasting: Bool = false) -> Int {
  :waiting(number) = heap.request(size, lasting) else panic("{size} bytes should have to wait")
  number
}

// Asks for blocks that together fill an empty heap, so that they lie in this order.
pub fn fill(edit heap: Allocator, sizes: [Int]) -> List<Block> {
  sizes.map(size => served(edit heap, size))
}

pub fn span(start: Size, end: Size) -> Stretch { Stretch { start, end } }

// Returns a block's number, its start and its end.
pub fn place(block: Block) -> (Int, Int, Int) {
  (block.number, block.offset, block.offset + block.size)
}

pub fn numbers(blocks: [Block]) -> List<Int> { blocks.map(block => block.number) }

// Returns the blocks that each waiter is waiting on.
pub fn awaited(report: Report) -> List<List<Block>> {
  report.waiters.map(waiter => copy report.blocks_of(waiter))
}

// Panics unless the nearest heap has just `used` bytes in use, and nobody in line.
pub fn expect_nobody_waiting(used: Size) {
  report = fairheap.report()
  if report.used != used or not report.waiters.is_empty() {
    panic("{used} bytes should be in use, with nobody waiting, but the report is: {report}")
  }
}

// Also checks that the heap is in one piece, with no claim on it, by asking for all of it.
pub fn expect_nothing_left() {
  expect_nobody_waiting(used: 0)
  whole = fairheap.allocate(fairheap.report().capacity, timeout: 0s) catch why {
    panic("the heap is empty, but all of it can't be had: {why}")
  }

  whole.free()
}
