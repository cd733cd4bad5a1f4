// Makes and prints reports on crowded heaps, in a process whose peak memory has to stay small.
import fairheap { Heap, Memory }
import random
import unix { Process }

const most_memory = 50_000_000
const block_count = 10_000
const waiter_count = 5000
const capacity = 128 * block_count

fn check_memory() {
  :ok(_, _, peak) = Process.resource_usage() else panic("the system didn't give the peak")
  if peak >= most_memory { panic("the process took {peak} bytes") }
}

fn check_report(line_count: Int) {
  report = fairheap.report()
  check_memory()
  if "{report}".lines().size != line_count { panic("it should have {line_count} lines") }
  check_memory()
}

fn behind_one_claim() {
  _blocks = List.filled_by(block_count, _ => fairheap.allocate(64))
  _job = fairheap.request(capacity)
  _line = List.filled_by(waiter_count, _ => fairheap.request(64))
  check_report(line_count: 20_002)
}

fn shut_out() {
  _blocks = List.filled_by(block_count, _ => fairheap.allocate(64, lasting: true))
  _line = List.filled_by(waiter_count, _ => fairheap.request(capacity / 2 + 1))
  check_report(line_count: 20_000)
}

// Waiters of drawn sizes wait on thousands of blocks each, and seldom on the same ones. Some have
// claimed or would claim, and the rest are behind those claims or are shut out. This isn't printed,
// since lists that differ are printed in full.
fn drawn_crowd(seed: Int) {
  var rng = random.new(seed)
  blocks = List.filled_by(block_count, _ => fairheap.allocate(128))
  if rng.chance(0.5) {
    for block in blocks[..rng.below(block_count / 2)] { block.set_lasting(true) }
  }

  _line = List.filled_by(waiter_count, _ => fairheap.request(1 + rng.below(capacity)))
  if fairheap.report().waiters.size != waiter_count { panic("each should be waiting") }
  check_memory()
}

fn main() {
  for seed in 0..20 {
    with Memory = Heap.new(capacity, patience: seed % 2) { drawn_crowd(seed) }
  }

  with Memory = Heap.new(capacity, patience: 0) { behind_one_claim() }
  with Memory = Heap.new(capacity, patience: 0) { shut_out() }
  Console.print("ok")
}
