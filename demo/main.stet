// Six workers keep taking small pieces of a buffer, while one job needs most of it. In a heap whose
// waiters never claim, the job starves. In an ordinary one, it's soon served.
import cores
import tasks
import ../fairheap { Heap, Memory, NotServed }

const capacity = 1000
const workers = 6
const job_size = 700
const job_timeout = 500ms

// Each takes its next piece before it lets go of the last, so the buffer is never empty by chance.
fn take_small_pieces(worker: Int) {
  var piece = fairheap.allocate(60)
  while tasks.sleep(5ms * (3 + worker)) is :woke {
    piece = fairheap.allocate(60, timeout: 0s) catch NotServed.timed_out {
      // It mustn't wait while it holds a piece that a claimant may be waiting on.
      piece.free()
      fairheap.allocate(60)
    }
  }
}

fn run_large_job() {
  _ = tasks.sleep(50ms)
  start = Clock.monotonic()
  lease = fairheap.allocate(job_size, job_timeout) catch NotServed(why) {
    Console.print("The job starved: {why}.\n")
    return
  }

  lease.write(0, "a large job's data")
  waited = (Clock.monotonic() - start).ms()
  Console.print("The job got {job_size} bytes at {lease.block.offset} after {waited} ms.\n")
}

// Prints a report as soon as the job has been overtaken eight times.
fn watch() {
  while tasks.sleep(1ms) is :woke {
    report = fairheap.report()
    if report.waiters.any(waiter => waiter.size == job_size and waiter.overtaken >= 8) {
      Console.print("{report}")
      return
    }
  }
}

fn run(patience: Size) {
  with Memory = Heap.new(capacity, patience) {
    // The deadline ends the workers' loops.
    tasks.limit_waits(job_timeout + 200ms, () => cores.each(workers + 2, thread => match thread {
      0 => run_large_job()
      1 => watch()
      else => take_small_pieces(thread - 2) catch NotServed(_) {}
    }))
  }
}

fn main() {
  Console.print("With endless patience:")
  run(Size.largest())
  Console.print("With a patience of 8:")
  run(8)
}
