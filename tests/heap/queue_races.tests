// Two threads send blocks and two receive them, in many orders, and any of them may meet a mishap.
import cores
import sim
import tasks
import /fairheap { Heap, Memory, Queue }
import ../helpers { expect_nothing_left }

const capacity = 8

// What became of each message, by its mark.
locked port Marks = Tally { add_sent, add_received, sent, received }

type Tally { sent_marks: List<u8> = [], received_marks: List<u8> = [] }

fn Tally.add_sent(edit self, mark: u8) { @sent_marks.push(mark) }

fn Tally.add_received(edit self, mark: u8) { @received_marks.push(mark) }

fn Tally.sent(self) -> List<u8> { @sent_marks }

fn Tally.received(self) -> List<u8> { @received_marks }

type Mishap = nothing | queue_closes | deadline | task_canceled | unit_panics

fn pause() { _ = tasks.sleep(1ms * Sim.below(3)) }

fn send_two(queue: Queue, thread: Int) {
  for index in 0..2 {
    mark = u8(10 * thread + index)
    lease = fairheap.allocate(3, timeout: 5ms) catch _ { return }
    lease.write(0, [mark, mark, mark])
    pause()
    queue.send(lease) catch _ { continue }
    Marks.add_sent(mark)
  }
}

fn receive_one(queue: Queue) {
  next = queue.receive(timeout: 1ms * Sim.below(4)) catch _ { return }
  lease = next else return
  mark = lease.read(0, 1)[0]
  Marks.add_received(mark)

  // If the queue had freed it too, a sender could now write over it.
  pause()
  expect lease.read(0, 3) == [mark, mark, mark]
}

fn work(queue: Queue, thread: Int, mishap: Mishap) {
  _ = tasks.isolated(() => match mishap {
    :nothing => run(queue, thread)
    :queue_closes => _ = tasks.all(
      () => run(queue, thread),
      () => {
        pause()
        queue.close()
      },
    )
    :deadline => tasks.limit_waits(1ms * Sim.below(3), () => run(queue, thread))
    :task_canceled => tasks.cancel_when(() => run(queue, thread), pause)
    :unit_panics => _ = tasks.all(
      () => run(queue, thread),
      () => {
        pause()
        panic("a bug in a worker")
      },
    )
  }) catch tasks.StopReport(_) {
    expect mishap is :unit_panics
  }
}

fn run(queue: Queue, thread: Int) {
  if thread < 2 { send_two(queue, thread) } else { receive_one(queue) }
}

test "a block that's sent is received once or freed once" (mishaps: [Mishap; 4]) {
  sim.allow_panics(mishaps.count(mishap => mishap is :unit_panics))
  with Memory = Heap.new(capacity, patience: 0), Marks = Tally {} {
    queue = Queue.new()
    simulate(only: [], () => cores.each(4, thread => work(queue, thread, mishaps[thread])))
    _ = take queue

    received = Marks.received()
    expect Set.of(received).size == received.size and Set.of(Marks.sent()).has_all(Set.of(received))
    expect_nothing_left()
  }
}

test "a receiver that loses a race for a block waits out the rest of its time"
    with Memory = Heap.new(capacity) {
  sim.set_max_delay(0ms)
  queue = Queue.new()
  start = Clock.monotonic()
  counts = simulate(only: [], () => cores.map([0, 1, 2], thread => if thread == 0 {
    _ = tasks.sleep(1m)
    queue.send(fairheap.allocate(1))
    0
  } else {
    next = queue.receive(timeout: 2m) catch fairheap.NotReceived.timed_out { return 0 }
    expect next is not none
    1
  }))

  expect counts.sum() == 1 and 2m <= Clock.monotonic() - start < 3m
}
