// Two threads send numbered messages, and two others check and free them. The heap holds only a
// few, so it's what keeps the senders from running ahead.
import cores
import fairheap { Heap, Memory, Queue }
import tasks
import ../tests/helpers { expect_nothing_left }

const message_count = 10_000

locked port Progress = Tally { finish_sender, add_arrivals, has_each_once }

type Tally { finished_senders: Int = 0, arrivals: List<Int> = List.filled(2 * message_count, 0) }

// Returns how many have now finished.
fn Tally.finish_sender(edit self) -> Int {
  @finished_senders += 1
  @finished_senders
}

fn Tally.add_arrivals(edit self, sender: Int, indexes: [Int]) {
  for index in indexes { @arrivals[sender * message_count + index] += 1 }
}

fn Tally.has_each_once(self) -> Bool { @arrivals.all(count => count == 1) }

fn message(sender: Int, index: Int) -> Text { "{sender} {index} ".repeat(1 + index % 30) }

fn send_all(queue: Queue, sender: Int) {
  for index in 0..message_count {
    lease = fairheap.allocate(message(sender, index).size)
    lease.write(0, message(sender, index))
    queue.send(lease)
  }
}

// Returns the indexes of the messages that it got from each sender.
fn receive_all(queue: Queue) -> List<List<Int>> {
  var indexes = List.filled(2, List<Int>())
  loop {
    next = queue.receive(timeout: 20us) catch :timed_out { continue }
    lease = next else return indexes
    text = lease.read(0, lease.block.size).utf8_lossy()
    [sender, index, ..] = text.words().filter_map(word => word.to_int()) else panic("got {text}")
    if text != message(sender, index) { panic("a message changed to {text}") }
    indexes[sender].push(index)
  }
}

// The queue always has a block for this, so it never sleeps.
fn receive_until_canceled() {
  queue = Queue.new()
  queue.send(fairheap.allocate(1))
  start = Clock.monotonic()
  while Clock.monotonic() - start < 30s {
    next = queue.receive() catch :canceled { return }
    queue.send(next else panic("the queue is open"))
  }

  panic("a busy receiver never heard of its cancel")
}

fn main() {
  with Memory = Heap.new(512), Progress = Tally {} {
    queue = Queue.new()
    cores.each(4, thread => if thread < 2 {
      send_all(queue, thread)
      if Progress.finish_sender() == 2 { queue.close() }
    } else {
      for sender, indexes in receive_all(queue) {
        if not indexes.is_sorted() { panic("messages from {sender} arrived out of order") }
        Progress.add_arrivals(sender, indexes)
      }
    })

    if not Progress.has_each_once() { panic("a message was lost, or arrived twice") }
    tasks.cancel_when(receive_until_canceled, () => { _ = tasks.sleep(10ms) })
    expect_nothing_left()
  }

  Console.print("ok")
}
