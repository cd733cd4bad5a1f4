import sim
import ./tests/helpers { awaited, expect_nothing_left, place, span }

with Memory = Heap.new(100)

// Long enough for the other tasks to run until they're all waiting.
fn pause() { _ = tasks.sleep(1ms) }

// This file can see inside the heap, so it also checks that no request has left an entry there.
fn expect_no_entry_left() {
  expect Memory.sleepers.is_empty()
  expect_nothing_left()
}

test "a waiter gets its block when a lease is dropped" {
  (_, size) = tasks.all(
    () => {
      lease = allocate(60)
      _ = tasks.sleep(1s)
      expect awaited(report()) == [[lease.block]]
    },
    () => {
      pause()
      allocate(50).block.size
    },
  )

  expect size == 50
  expect_no_entry_left()
}

test "a size that could never be served fails at once" {
  expect allocate(each(-1, 0, 101)) fails BadSize { .. }
}

test "a heap's patience is 32 by default" with Memory = Heap.new(100) {
  _first = allocate(60)
  _second = request(50)
  for _ in 0..31 { allocate(1).free() }
  expect "{report()}".lines()[1] == "#2 needs 50 bytes, overtaken 31 times, would claim 50..100"
  allocate(1).free()
  expect "{report()}".lines()[1] == "#2 needs 50 bytes, overtaken 32 times, has claimed 50..100"
}

test "a heap with no bytes refuses every request" with Memory = Heap.new(0) {
  expect allocate(1) fails BadSize { size: 1, capacity: 0 }
  expect "{report()}" == "0 of 0 bytes in use, 0 waiting"
}

test "a heap's only byte can be claimed" with Memory = Heap.new(1, patience: 0) {
  _first = allocate(1)
  _second = request(1)
  expect "{report()}".lines()[1] == "#2 needs 1 byte, overtaken 0 times, has claimed 0..1"
}

test "a bad size takes no number, and no request that fails overtakes a waiter"
    with Memory = Heap.new(100, patience: 32) {
  _first = allocate(60)
  _second = request(50)
  for size in [0, 101] { expect allocate(size) fails BadSize { .. } }

  expect allocate(41, timeout: 0s) fails :timed_out
  expect place(allocate(40).block) == (4, 60, 100)
  expect report().waiters.map(waiter => (waiter.number, waiter.overtaken)) == [(2, 1)]
}

test "a timeout counts from the start of the wait, and not from the request"
    with Memory = Heap.new(100, patience: 0) {
  sim.set_max_delay(0ms)
  start = Clock.monotonic()
  _first = allocate(60)
  second = request(100)
  _ = tasks.sleep(100ms)
  expect report().waiters.map(waiter => waiter.standing) == [:claimed(span(0, 100))]
  expect second.wait(timeout: 50ms) fails :timed_out
  expect Clock.monotonic() - start == 150ms
  expect place(allocate(40, timeout: 0s).block) == (3, 60, 100)
}

test "a timeout of 0s takes only room that's free now" with Memory = Heap.new(100, patience: 0) {
  lease = allocate(60, timeout: 0s)
  expect allocate(41, timeout: 0s) fails :timed_out
  expect allocate(40, timeout: 0s).block.offset == lease.block.size
}

type Ending = timeout | deadline | task_canceled | request_canceled

// Asks for the whole heap, and has the wait end after a second.
fn wait_in_vain(ending: Ending) -> Lease {
  match ending {
    :timeout => allocate(100, timeout: 1s)
    :deadline => tasks.limit_waits(1s, () => allocate(100))
    :task_canceled => tasks.cancel_when(() => allocate(100), () => { _ = tasks.sleep(1s) })
    :request_canceled => tasks.all(
      () => allocate(100),
      () => {
        _ = tasks.sleep(1s)
        expect cancel(report().waiters[0].number)
      },
    ).0
  }
}

test "a claimant that gives up leaves its stretch to the others"
    with Memory = Heap.new(100, patience: 0) {
  sim.set_max_delay(0ms)
  ending = each(Ending.all)
  reason: NotServed = if ending is :timeout | :deadline { :timed_out } else { :canceled }
  lease = allocate(10)
  start = Clock.monotonic()
  _ = tasks.all(
    () => {
      _ = wait_in_vain(ending) catch NotServed(why) {
        expect why == reason
        return
      }

      panic("there was never room")
    },
    () => {
      pause()
      expect report().waiters[0].standing is :claimed(_)
      _ = allocate(90)
      expect Clock.monotonic() - start == 1s
    },
  )

  lease.free()
  expect_no_entry_left()
}

test "a request that's dropped leaves nothing, whether or not it was served"
    with Memory = Heap.new(100, patience: 0) {
  served_at_once = request(100)
  served_later = request(100)
  never_served = request(100)
  _ = take never_served
  _ = take served_at_once
  expect report().used == 100 and report().waiters.is_empty()
  _ = take served_later
  expect_no_entry_left()
}

test "a cancel counts if it comes before the block does" {
  lease = allocate(100)
  early = request(100)
  late = request(100)
  expect cancel(early.number()) and not cancel(early.number())
  lease.free()
  number = late.number()
  expect not cancel(number)
  expect early.wait() fails :canceled
  expect late.wait().block.number == number
  expect_no_entry_left()
}

test "a cancel still counts once the task's deadline has passed" {
  lease = allocate(100)
  expect tasks.limit_waits(1s, () => {
    waiter = request(100)
    expect cancel(waiter.number())
    _ = tasks.sleep(2s)
    waiter.wait()
  }) fails :canceled

  lease.free()
  expect_no_entry_left()
}

test "a task that's already past its deadline takes nothing" {
  expect tasks.limit_waits(0s, () => allocate(1)) fails :timed_out
  expect_no_entry_left()
}

test "a canceled task gives back a block that it was served" {
  had_to_wait = each(false, true)
  expect tasks.cancel_when(
    () => {
      lease = allocate(if had_to_wait { 100 } else { 1 })
      waiter = request(50)
      lease.free()
      expect report().used == 50 and tasks.sleep(2s) is :canceled
      waiter.wait()
    },
    () => { _ = tasks.sleep(1s) },
  ) fails :canceled

  expect_no_entry_left()
}

// test/busy.stet cancels tasks that never sleep, since `tasks.may_wait` lets no other task run in
// simulated time.
test "the calls that never wait still work in a canceled task" {
  queue = Queue.new()
  tasks.cancel_when(
    () => {
      var lease = allocate(10)
      expect tasks.sleep(2s) is :canceled
      lease.write(0, "job")
      lease.resize(20)
      lease.set_lasting(true)
      queue.send(lease)
      expect allocate(10) fails :canceled
      expect (report().used, report().lasting) == (20, 20) and report().waiters.is_empty()
    },
    () => { _ = tasks.sleep(1s) },
  )

  expect queue.receive()?.read(0, 3) == "job".bytes
}

test "a panic frees its work's leases, and withdraws its requests"
    with Memory = Heap.new(100, patience: 0) {
  sim.allow_panics(1)
  outcome = tasks.isolated(() => {
    lease = allocate(10)
    _ = tasks.all(
      () => allocate(100).block.size,
      () => {
        pause()
        expect report().waiters[0].standing is :claimed(_)
        if report().used == 10 { panic("a bug in a worker") }
      },
    )

    lease.block.size
  }) catch tasks.StopReport(_) {
    -1
  }

  expect outcome == -1
  expect_no_entry_left()
}

test "a free wakes only the waiters that it serves" {
  first = allocate(30)
  rest = allocate(70)
  var held: List<Lease> = [rest, first]
  _ = tasks.all(
    () => {
      pause()
      before = Memory.is_answered.calls.size
      _ = held.pop()
      pause()

      // A waiter looks at its answer each time that it wakes.
      looks = Memory.is_answered.calls[before..]
      expect looks.size == 2 and looks.all(look => look.result == true)
      expect report().waiters.map(waiter => waiter.size).sorted() == [40, 50, 60]
      held.clear()
    },
    () => tasks.map([60, 20, 50, 10, 40], size => {
      lease = allocate(size)
      _ = tasks.sleep(1s)
      lease.block.size
    }),
  )

  expect_no_entry_left()
}

test "each lease reads back what it wrote" with Memory = Heap.new(8) {
  left = allocate(4)
  right = allocate(4)
  right.write(0, "pear")
  left.write(0, "plum")
  left.write(3, "s")
  expect left.read(0, 4) == "plus".bytes and right.read(1, 3) == "ear".bytes
  expect right.read(4, 0).is_empty()
}

test "a new block holds zeros, or what an earlier one left there" with Memory = Heap.new(8) {
  first = allocate(8)
  expect first.read(0, 8) == [0, 0, 0, 0, 0, 0, 0, 0]
  first.write(0, "abcdefgh")
  first.free()
  second = allocate(4, lasting: true)
  expect place(second.block) == (2, 4, 8) and second.read(0, 4) == "efgh".bytes
}

test "a lease can't reach outside its block" with Memory = Heap.new(12) {
  leases = List.filled_by(3, _ => allocate(4))
  at = each(Int.min_value(), -1, 3, 4, Int.max_value())
  expect leases[1].write(at, "xy") fails OutOfBounds { .. }
  expect leases[1].read(at, 2) fails OutOfBounds { .. }
  expect leases[1].read(0, each(Int.min_value(), -1, 5, Int.max_value())) fails OutOfBounds { .. }
  expect leases.all(lease => lease.read(0, 4) == [0, 0, 0, 0])
}

test "a lease can't write in another heap" with Memory = Heap.new(4) {
  sim.allow_panics(1)
  outer = allocate(4)
  with Memory = Heap.new(4) {
    inner = allocate(4)
    expect tasks.isolated(() => outer.write(0, "oops")) fails tasks.StopReport { .. }
    expect inner.read(0, 4) == [0, 0, 0, 0]
  }
}

type Misuse = read | resize | mark | ask | free | wait | late_wait | drop_request

test "every use of a lease or a request is refused under another heap" with Memory = Heap.new(4) {
  sim.allow_panics(2)
  lease = allocate(4)
  waiter = request(4)

  // These stand for another heap's, which may have the same numbers.
  heap = HeapId.new()
  misuse = each(Misuse.all)
  expect tasks.isolated(() => match misuse {
    :read => _ = Lease { heap, block: lease.block }.read(0, 4)
    :resize => {
      var foreign = Lease { heap, block: lease.block }
      foreign.resize(2)
    }
    :mark => Lease { heap, block: lease.block }.set_lasting(true)
    :ask => _ = Lease { heap, block: lease.block }.is_lasting()
    :free => Lease { heap, block: lease.block }.free()
    :wait => _ = Request { heap, ticket: waiter.ticket }.wait(1s)
    :late_wait => _ = tasks.limit_waits(0s, () => Request { heap, ticket: waiter.ticket }.wait())
    :drop_request => _ = Request { heap, ticket: waiter.ticket }
  }) fails tasks.StopReport { .. }

  // The drop would panic in any case, so that alone doesn't show that the call was refused.
  expect Memory.read never returned _ and Memory.begin_wait never returned _
  expect Memory.resize never returned _
  expect Memory.set_lasting never returned _ and Memory.is_lasting never returned _
  expect report().waiters.map(each => each.number) == [2] and awaited(report()) == [[lease.block]]
}

type QueueMisuse = send | send_foreign_lease | receive | late_receive | close | drop

test "every use of a queue is refused under another heap" with Memory = Heap.new(4) {
  sim.allow_panics(3)  // A send is refused, and so are the drops of its queue and its lease.
  queue = Queue.new()
  queue.send(allocate(1))
  lease = allocate(1)

  heap = HeapId.new()
  misuse = each(QueueMisuse.all)
  expect tasks.isolated(() => match misuse {
    :send => Queue { heap, key: queue.key }.send(Lease { heap, block: lease.block })
    :send_foreign_lease => queue.send(Lease { heap, block: lease.block })
    :receive => _ = Queue { heap, key: queue.key }.receive(1s)
    :late_receive => _ = tasks.limit_waits(0s, () => Queue { heap, key: queue.key }.receive())
    :close => Queue { heap, key: queue.key }.close()
    :drop => _ = Queue { heap, key: queue.key }
  }) fails tasks.StopReport { .. }

  expect Memory.has_news never returned _ and report().used == 2
  expect Memory.queues[queue.key].blocks.size == 1 and not Memory.queues[queue.key].is_closed
}

test "a queue leaves no entry behind, and frees nothing more if its cleanup runs again"
    with Memory = Heap.new(4) {
  queue = Queue.new()
  queue.send(allocate(4))
  waiter = request(4)
  for _ in 0..2 { discard(queue.heap, queue.key) }
  expect waiter.wait(0s) succeeds and Memory.queues.is_empty()
}

test "a cleanup that runs again frees nothing more" with Memory = Heap.new(4) {
  first = allocate(4)
  second = request(4)
  third = request(4)
  for _ in 0..2 { withdraw(second.heap, second.ticket) }
  for _ in 0..2 { release(first.heap, first.block) }
  lease = third.wait(0s)
  expect report().used == 4
  lease.free()
  expect_no_entry_left()
}

test "a request has its block's number, even if it never waited" with Memory = Heap.new(4) {
  requests = List.filled_by(2, _ => request(2))
  expect requests.map(each => each.number()) == [1, 2]
  for index, each in take requests { expect each.wait().block.number == index + 1 }
}

test "the failures of a wait and of a lease say what was wrong" {
  expect "{NotServed.timed_out}" == "the deadline passed before there was room"
  expect "{NotServed.canceled}" == "the request for memory was canceled"
  expect "{OutOfBounds { at: 3, size: 2, block_size: 4 }}"
    == "2 bytes at 3 aren't inside a block of 4"
}
