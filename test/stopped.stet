// Stops a worker, by a limit on its processor time, wherever it is in a run of resizes. Its block
// has to be freed at whatever size it had.
import fairheap { Heap, Memory }
import tasks
import ../tests/helpers { expect_nothing_left }

fn keep_resizing() {
  var lease = fairheap.allocate(1)
  loop {
    for size in 1..=100 { lease.resize(size) }
  }
}

fn main() {
  with Memory = Heap.new(100) {
    for _ in 0..50 {
      limits = tasks.Limits { cpu: :total(2ms) }
      tasks.isolated(limits, keep_resizing) catch tasks.StopReport(_) {}
      expect_nothing_left()
    }
  }

  Console.print("ok")
}
