// Expires a long line of requests in one call, and fills a queue with a million blocks, so that any
// step whose time grew with the line or the queue would show.
import fairheap { Heap, Memory, NotServed, Queue }
import tasks
import ../tests/helpers { expect_nothing_left }

const waiter_count = 10_000
const block_count = 1_000_000
const timeout = 1s

shared port Started = Counter { add, has_reached }

type Counter { count: Int = 0 }

fn Counter.add(edit self) { @count += 1 }

fn Counter.has_reached(self, count: Int) -> Bool { @count >= count }

fn wait_in_vain() {
  Started.add()
  fairheap.allocate(100, timeout).free() catch NotServed.timed_out { return }
  panic("an expired request was served")
}

fn expire_a_crowd() {
  var held = List.filled_by(1, _ => fairheap.allocate(60))
  _ = tasks.all(
    () => {
      // The core is then held until every limit has run out.
      while tasks.sleep(10ms) is :woke and not Started.has_reached(waiter_count) {}
      start = Clock.monotonic()
      while Clock.monotonic() - start <= timeout {}
      held.clear()
      expect_nothing_left()
    },
    () => tasks.each_index(waiter_count, _ => wait_in_vain()),
  )
}

fn drain_and_drop_a_queue() {
  queue = Queue.new()
  for _ in 0..block_count { queue.send(fairheap.allocate(1)) }
  waiter = fairheap.request(block_count)
  for number in 1..=block_count / 2 {
    if queue.receive()?.block.number != number { panic("block {number} isn't next") }
  }

  _ = take queue
  waiter.wait(timeout: 0s).free()
}

fn main() {
  with Memory = Heap.new(100, patience: 0), Started = Counter {} { expire_a_crowd() }
  with Memory = Heap.new(block_count, patience: 0) { drain_and_drop_a_queue() }
  Console.print("ok")
}
