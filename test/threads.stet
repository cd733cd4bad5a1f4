// Runs a crowded heap on real threads. Each worker fills its blocks with its own mark, and checks
// that the mark is still there. Some wait forever, and the rest time out or are canceled. Two
// of them have lasting blocks, which shut the large request out for a while. Two resize theirs.
import cores
import fairheap { Heap, Lease, Memory, NotServed }
import random
import ../allocator { NoRoom }
import ../tests/helpers { expect_nothing_left }

const capacity = 4096
const workers = 8
const rounds = 20_000

// Nobody cancels a request of this size, and it has no deadline, so each one has to be served.
const large = capacity - 96

fn use_block(mark: u8, size: Size, timeout: Duration) {
  var lease = fairheap.allocate(size, timeout, lasting: mark == 3)
  if mark == 4 { lease.set_lasting(true) }
  bytes = List.filled(size, mark)
  lease.write(0, bytes)
  if lease.read(0, size) != bytes { panic("two blocks share a byte") }
  if mark is 4 | 5 {
    for new_size in [2 * size, size.ceil_div(2)] { resize_block(edit lease, mark, new_size) }
  }

  if lease.is_lasting() != (mark is 3 | 4) {
    panic("a block is lasting only if its holder says so")
  }
}

fn resize_block(edit lease: Lease, mark: u8, size: Size) {
  kept = min(size, lease.block.size)
  lease.resize(size) catch NoRoom(_) {}
  lease.write(kept, List.filled(lease.block.size - kept, mark))
  if lease.read(0, lease.block.size).any(byte => byte != mark) { panic("a resize lost a byte") }
}

fn cancel_small_waiters() {
  report = fairheap.report()
  for waiter in report.waiters {
    if report.blocks_of(waiter).is_empty() {
      panic("request {waiter.number} is waiting on nothing")
    }

    if waiter.size != large { _ = fairheap.cancel(waiter.number) }
  }
}

fn work(worker: Int) {
  var rng = random.new(worker)
  mark = u8(worker)
  for _ in 0..rounds {
    match worker {
      0 => use_block(mark, large, forever)
      1 => cancel_small_waiters()
      2 | 3 => use_block(mark, 1 + rng.below(3000), 1us * rng.below(50)) catch NotServed(_) {}
      else => use_block(mark, 1 + rng.below(1000), forever) catch NotServed.canceled {}
    }
  }
}

fn main() {
  for patience in [0, 4, 32] {
    with Memory = Heap.new(capacity, patience) {
      cores.each(workers, work)
      expect_nothing_left()
    }
  }

  Console.print("ok")
}
