// Blocks on their way from one task to another.
import sim
import tasks
import /allocator { Block }
import /fairheap { Heap, Lease, Memory, NotReceived, Queue, QueueClosed }
import ../helpers { awaited, expect_nothing_left }

with Memory = Heap.new(100, patience: 0)

fn send_sizes(queue: Queue, sizes: [Size]) {
  for size in sizes { queue.send(fairheap.allocate(size)) }
}

// Frees the next block, and returns its size, or none if the queue has ended.
fn receive_size(queue: Queue, timeout: Duration = forever) -> Size? {
  lease = try queue.receive(timeout)
  lease.block.size
}

test "a send to a closed queue fails, and frees the block" {
  queue = Queue.new()
  queue.close()
  expect queue.send(fairheap.allocate(10)) fails QueueClosed {}
  expect_nothing_left()
}

test "a queue keeps its block, until it's a lease again" {
  queue = Queue.new()
  sent = fairheap.allocate(4)
  block = sent.block
  sent.write(0, "post")
  queue.send(sent)
  expect fairheap.report().used == 4
  received = queue.receive() else panic("the queue is open")
  expect received.block == block and received.read(0, 4) == "post".bytes
  received.free()
  expect fairheap.report().used == 0
}

test "an owner that lets go of its queue frees what's left, even by a panic" {
  sim.allow_panics(1)
  panics = each(false, true)
  (was_stopped, size) = tasks.all(
    () => tasks.isolated(() => {
      queue = Queue.new()
      first = fairheap.allocate(10)
      first.write(0, "first")
      queue.send(first)
      send_sizes(queue, [20, 30])
      expect queue.receive() is some(lease) and lease.read(0, 5) == "first".bytes
      _ = tasks.sleep(2s)
      expect awaited(fairheap.report()).map(blocks => blocks.map(block => block.size)) == [[20, 30]]
      if panics { panic("a bug in the owner") }
      false
    }) catch tasks.StopReport(_) {
      true
    },
    () => {
      _ = tasks.sleep(1s)
      fairheap.allocate(100).block.size
    },
  )

  expect was_stopped == panics and size == 100
}

test "a closed queue gives what's left, and then ends" {
  sim.set_max_delay(0ms)
  queue = Queue.new()
  start = Clock.monotonic()
  expect queue.receive(timeout: 50ms) fails :timed_out
  expect Clock.monotonic() - start == 50ms
  send_sizes(queue, [10, 20])
  queue.close()
  expect List.filled_by(4, _ => receive_size(queue)) == [10, 20, none, none]
}

test "each receiver that's waiting when the queue closes learns that it has ended" {
  queue = Queue.new()
  (_, ends) = tasks.all(
    () => {
      _ = tasks.sleep(1s)
      queue.close()
    },
    () => tasks.map_index(3, _ => receive_size(queue)),
  )

  expect ends == [none, none, none]
}

test "a task that's past its deadline can send, but takes nothing" {
  queue = Queue.new()
  var held = List.filled_by(1, _ => fairheap.allocate(10))
  expect tasks.limit_waits(0s, () => {
    queue.send(held.remove(0))
    receive_size(queue)
  }) fails NotReceived.timed_out

  expect receive_size(queue, timeout: 0s) == 10
}

test "a task that's canceled can send, but takes nothing" {
  queue = Queue.new()
  expect tasks.cancel_when(
    () => {
      lease = fairheap.allocate(10)
      expect tasks.sleep(2s) is :canceled
      queue.send(lease)
      receive_size(queue)
    },
    () => { _ = tasks.sleep(1s) },
  ) fails NotReceived.canceled

  expect receive_size(queue, timeout: 0s) == 10
}

test "a receiver that's waiting gives up at its task's deadline or cancel" {
  queue = Queue.new()
  expect tasks.limit_waits(1s, () => receive_size(queue, timeout: 1h)) fails :timed_out
  expect tasks.cancel_when(() => receive_size(queue), () => { _ = tasks.sleep(1s) }) fails :canceled
}

test "a block goes to another receiver, if one is canceled just as it's sent" {
  queue = Queue.new()
  (first, second) = tasks.all(
    () => tasks.cancel_when(
      () => receive_size(queue) catch :canceled { none },
      () => {
        _ = tasks.sleep(2s)
        send_sizes(queue, [10]) catch _ { panic("the queue is open, and there's room") }
      },
    ),
    () => {
      _ = tasks.sleep(1s)
      receive_size(queue)
    },
  )

  expect first == none and second == 10
}

test "a queue's failures say what was wrong" {
  expect "{QueueClosed {}}" == "the queue is closed"
  expect "{NotReceived.timed_out}" == "the deadline passed before a block arrived"
  expect "{NotReceived.canceled}" == "the wait for a block was canceled"
}

type Pick = u8 where it < 3
type Step = send(Pick, u8) | receive(Pick) | close(Pick) | replace(Pick) | free_received

data PlainQueue { messages: List<(Block, u8)> = [], is_closed: Bool = false }

test "several queues agree with plain lists" (steps: List<Step>) {
  var queues = List.filled_by(3, _ => Queue.new()), plain = List.filled(3, PlainQueue {})
  var received = List<Lease>()
  for step in steps {
    match step {
      :send(pick, mark) => {
        lease = fairheap.allocate(1 + Int(mark) % 20, timeout: 0s) catch :timed_out { continue }
        lease.write(0, List.filled(lease.block.size, mark))
        if plain[pick].is_closed {
          expect queues[pick].send(lease) fails QueueClosed {}
        } else {
          plain[pick].messages.push((lease.block, mark))
          queues[pick].send(lease)
        }
      }
      :receive(pick) => if not plain[pick].messages.is_empty() {
        (block, mark) = plain[pick].messages.remove(0)
        lease = queues[pick].receive(timeout: 0s) else panic("a block is left")
        expect lease.block == block and lease.read(0, block.size) == List.filled(block.size, mark)
        received.push(lease)
      } else if plain[pick].is_closed {
        expect queues[pick].receive(timeout: 0s) is none
      } else {
        expect queues[pick].receive(timeout: 0s) fails :timed_out
      }
      :close(pick) => {
        queues[pick].close()
        plain[pick].is_closed = true
      }
      :replace(pick) => {
        queues[pick] = Queue.new()
        plain[pick] = PlainQueue {}
      }
      :free_received => received.clear()
    }

    queued = plain.sum(queue => queue.messages.sum(((block, _)) => block.size))
    expect fairheap.report().used == queued + received.sum(lease => lease.block.size)
  }
}
