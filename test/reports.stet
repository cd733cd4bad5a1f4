// Makes and prints reports on crowded heaps, in a process whose peak memory has to stay small.
import fairheap { Heap, Memory }
import unix { Process }

const most_memory = 50_000_000
const block_count = 10_000
const waiter_count = 5000
const capacity = 128 * block_count

fn check_memory() {
  :ok(_, _, peak) = Process.resource_usage() else panic("the system didn't give the peak")
  if peak >= most_memory { panic("the process took {peak} bytes") }
}

fn check_report(line_count: Int) {
  report = fairheap.report()
  check_memory()
  if "{report}".lines().size != line_count { panic("it should have {line_count} lines") }
  check_memory()
}

fn behind_one_claim() {
  _blocks = List.filled_by(block_count, _ => fairheap.allocate(64))
  _job = fairheap.request(capacity)
  _line = List.filled_by(waiter_count, _ => fairheap.request(64))
  check_report(line_count: 20_002)
}

fn shut_out() {
  _blocks = List.filled_by(block_count, _ => fairheap.allocate(64, lasting: true))
  _line = List.filled_by(waiter_count, _ => fairheap.request(capacity / 2 + 1))
  check_report(line_count: 20_000)
}

fn main() {
  with Memory = Heap.new(capacity, patience: 0) { behind_one_claim() }
  with Memory = Heap.new(capacity, patience: 0) { shut_out() }
  Console.print("ok")
}
