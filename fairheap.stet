// A blocking heap where threads wait for space, and a large request claims a stretch that drains.
//
//     with Memory = fairheap.Heap.new(1 << 20) {
//       cores.each(4, _ => {
//         lease = fairheap.allocate(4096, timeout: 2s)
//         …
//       })  // Each lease is freed as it's dropped.
//     }
//
// allocator.stet decides who gets what. This module adds the lock, the waiting and the clock.

pub module

part queues

import tasks { Notify }
import ./allocator { Allocator, BadSize, Block, NoRoom }
import ./identity { HeapId }
import ./report { Report, Snapshot }
import ./sleepers { Answer, Sleepers }

// Provide this around the call that starts the threads, so that they all share one heap.
pub locked port Memory = Heap

pub port type Heap {
  identity: HeapId,
  allocator: Allocator,
  bytes: List<u8>,
  // A waiter's task may not get to run at its deadline, so whatever uses the allocator calls
  // `expire` first.
  sleepers: Sleepers = Sleepers.new(),
  queues: Map<QueueKey, Backlog> = Map(),
}
  claim @allocator.nobody_fits()
  // A thread has its answer as soon as its request has left the line, and no sooner.
  claim every number: Int {
    @allocator.is_waiting(number) == @sleepers.is_pending(number)
  }
  // The answer is its own block, or else it holds nothing.
  claim every number: Int {
    if @sleepers.has(number) {
      0 < number < @allocator.next_number() and match @sleepers.answer_to(number) {
        none => true
        some(:served(block)) => block.number == number
        some(:canceled | :timed_out) => @allocator.has_no_trace_of(number)
        some(:gave_up) => false  // That one is taken as soon as it's given.
      }
    }
  }
  // Only a request that's in line has a deadline.
  claim every number: Int {
    @sleepers.deadlines.of(number) is none or @allocator.is_waiting(number)
  }
  // It keeps that deadline for as long as it's there.
  claim every method except [begin_wait] {
    every number: Int { @keeps_deadline(old self, number) }
  }

internal type Ticket = served(Block) | waiting(Int, Notify)

// A live block, which is freed when this is dropped, even by a panic.
pub unique type Lease { heap: HeapId, pub readonly block: Block } cleanup release(heap, block)

// A place in line. Dropping it withdraws the request, and frees its block if it had been served.
pub unique type Request { heap: HeapId, ticket: Ticket } cleanup withdraw(heap, ticket)

pub type NotServed = timed_out | canceled

pub NotServed is Shown {
  fn text(self) -> Text {
    match self {
      :timed_out => "the deadline passed before there was room"
      :canceled => "the request for memory was canceled"
    }
  }
}

// A read or a write of `size` bytes from `at` would have left its block.
pub data OutOfBounds { at: Int, size: Int, block_size: Size }

pub OutOfBounds is Shown {
  fn text(self) -> Text {
    "{@size} bytes at {@at} aren't inside a block of {@block_size}"
  }
}

// A waiter claims a stretch once it has been overtaken `patience` times. It's overtaken whenever a
// later request is served, and whenever a block grows.
pub fn Heap.new(capacity: Size, patience: Size = allocator.default_patience) -> Heap uses tasks {
  Heap {
    identity: HeapId.new(),
    allocator: Allocator.new(capacity, patience),
    bytes: List.filled(capacity, u8(0)),
  }
}

// Waits for a block of `size` bytes. It gives up after `timeout`, at the task's deadline, or when
// the task or the request is canceled. With a timeout of 0s, it only takes room that's free now.
// Ask for a `lasting` block if it's here to stay, so that claims keep off it.
pub fn allocate(size: Int, timeout: Duration = forever, lasting: Bool = false) -> Lease
    fails BadSize | NotServed uses Memory, tasks, Clock {
  request(size, lasting).wait(timeout)
}

// Gets in line without waiting yet, so that the caller can tell others the number to `cancel`.
pub fn request(size: Int, lasting: Bool = false) -> Request fails BadSize uses Memory {
  (heap, ticket) = Memory.request(size, lasting)
  Request { heap, ticket }
}

// Makes a request's wait fail with `:canceled`. Returns false if it isn't in line, as when it has
// just been served or has expired.
pub fn cancel(number: Int) -> Bool uses Memory { Memory.cancel(number) }

// Says which blocks each waiter is still waiting on.
pub fn report() -> Report uses Memory {
  (Memory.snapshot_if_untimed() else Memory.snapshot()).report()
}

// The number that reports and `cancel` know it by, and that its block will have.
pub fn Request.number(self) -> Int {
  match @ticket {
    :served(block) => block.number
    :waiting(number, _) => number
  }
}

// Waits for the block, as `allocate` does.
pub fn Request.wait(take self, timeout: Duration = forever) -> Lease fails NotServed
    uses Memory, tasks, Clock {
  // A cancel only arrives at a wait, and a worker that keeps finding room never has to. So
  // `may_wait` listens for one. If other tasks ran any sooner, they could put off the request's
  // place in line or its deadline.
  if @into_lease(timeout) is some(lease) and tasks.may_wait() { return lease }

  // The task gave up, or its block came too late and has been given back.
  fail interruption() else NotServed.timed_out
}

// Sleeps until the request has its answer, or returns none if this task gives up first.
inline fn Request.into_lease(take self, timeout: Duration) -> Lease? fails NotServed {
  heap = @heap
  answer: Answer = match @ticket {
    :served(block) => :served(block)
    :waiting(number, wake) => {
      Memory.begin_wait(heap, number, deadline_of_wait(timeout)) catch _ { wrong_heap() }
      _ = wake.wait_until(timeout, () => Memory.is_answered(number))
      Memory.take_answer(number)
    }
  }

  // Nothing may wait between here and the lease, or a stop could leave the block with no owner.
  @cancel_cleanup()
  match answer {
    :served(block) => Lease { heap, block }
    :canceled => fail NotServed.canceled
    :timed_out => fail NotServed.timed_out
    :gave_up => none
  }
}

// Copies bytes into the block, starting `at` bytes from its beginning.
pub fn Lease.write(self, at: Int, bytes: [u8]) fails OutOfBounds uses Memory {
  claim before Memory.write(_, start, written) {
    @block.offset <= start and start + written.size <= @block.offset + @block.size
  }

  offset = offset_in_heap(@block, at, bytes.size)
  Memory.write(@heap, offset, bytes) catch _ { wrong_heap() }
}

// Copies bytes out of the block. Any that this lease hasn't written are as an earlier one left
// them.
pub fn Lease.read(self, at: Int, size: Int) -> List<u8> fails OutOfBounds uses Memory {
  claim before Memory.read(_, start, count) {
    @block.offset <= start and start + count <= @block.offset + @block.size
  }

  offset = offset_in_heap(@block, at, size)
  Memory.read(@heap, offset, size) catch _ { wrong_heap() }
}

// Moves the block's end, and never waits. To grow, the block takes the free, unclaimed bytes right
// after it, which aren't cleared. If this fails, the lease is as it was.
pub fn Lease.resize(edit self, size: Int) fails BadSize | NoRoom uses Memory {
  claim before Memory.resize(_, asked, wanted) { asked == old @block and wanted == size }
  claim if fails {
    @block == old @block
  } else {
    any Memory.resize(_, _, _) returned resized { @block == resized }
  }

  heap = @heap
  block = Memory.resize(heap, @block, size) catch WrongHeap(_) { wrong_heap() }

  // A cleanup's block is fixed, so this takes a new lease. Nothing may wait before it has, or a
  // stop could leave the block with no owner.
  replace(edit self, Lease { heap, block }).cancel_cleanup()
}

// Marks the block as lasting, so that claims keep off it, or as ordinary again. A claim that a
// lasting block reaches into ends, and its request keeps its place in line. This never waits.
pub fn Lease.set_lasting(self, lasting: Bool) uses Memory {
  Memory.set_lasting(@heap, @block, lasting) catch _ { wrong_heap() }
}

pub fn Lease.is_lasting(self) -> Bool uses Memory {
  Memory.is_lasting(@heap, @block) catch _ { wrong_heap() }
}

// Frees the block now, and not at the end of the lease's scope.
pub fn Lease.free(take self) uses Memory {}

fn offset_in_heap(block: Block, at: Int, size: Int) -> Size fails OutOfBounds {
  claim succeeds == (at >= 0 and size >= 0 and at + size <= block.size)
  claim if succeeds { result == block.offset + at }

  if at < 0 or size < 0 or at > block.size - size {
    fail OutOfBounds { at, size, block_size: block.size }
  }

  block.offset + at
}

// Returns when a wait that begins now would expire, or none if it has no limit.
fn deadline_of_wait(timeout: Duration) -> MonotonicTime? {
  // A canceled task doesn't wait at all, and has to hear of the cancel.
  if min(timeout, tasks.deadline_left()) >= forever or interruption() == :canceled { return none }

  // The clock is read first, so that a pause here can't put this after the task's own deadline.
  now = Clock.monotonic()
  now + min(timeout, tasks.deadline_left())
}

// Says whether this task has been canceled or is past its deadline.
fn interruption() -> NotServed? {
  reason = try tasks.cancel_reason()
  if reason is :timed_out { NotServed.timed_out } else { NotServed.canceled }
}

fn release(heap: HeapId, block: Block) {
  Memory.release(heap, block) catch _ { wrong_heap() }
}

fn withdraw(heap: HeapId, ticket: Ticket) {
  match ticket {
    :served(block) => release(heap, block)
    :waiting(number, _) => Memory.withdraw(heap, number) catch _ { wrong_heap() }
  }
}

// A method fails with this, and its caller panics. A panic under the lock would end the process.
internal data WrongHeap {}

fn wrong_heap() -> never {
  panic("a lease, a request or a queue was used under another heap's `with`")
}

internal fn Heap.request(edit self, size: Int, lasting: Bool) -> (HeapId, Ticket) fails BadSize
    uses tasks, Clock {
  claim @has_ended_overdue(old self)

  @expire()
  match @allocator.request(size, lasting) {
    :served(block) => (@identity, :served(block))
    :waiting(number) => (@identity, :waiting(number, @sleepers.add(number)))
  }
}

internal fn Heap.begin_wait(edit self, heap: HeapId, number: Int, deadline: MonotonicTime?)
    fails WrongHeap uses tasks, Clock {
  claim fails == (heap != @identity)
  claim if succeeds { @has_ended_overdue(old self) }
  claim if succeeds and deadline is not none and @allocator.is_waiting(number) {
    @sleepers.deadlines.of(number) == deadline
  }

  claim every other: Int { other == number or @keeps_deadline(old self, other) }

  @check_identity(heap)
  @expire()
  if deadline is some(time) { @sleepers.set_deadline(number, time) }
}

internal fn Heap.is_answered(self, number: Int) -> Bool { @sleepers.is_answered(number) }

// Ends a wait. A request that's still pending leaves the line under the same lock, so no cancel or
// free can answer it once its thread has given up. The caller has to free any block that it gets.
internal fn Heap.take_answer(edit self, number: Int) -> Answer uses tasks, Clock {
  claim @has_ended_overdue(old self)

  // The answer is the one that it had, or else it gives up, unless an expiry has just given it one.
  claim result == ((old @sleepers).answer_to(number) else Answer.gave_up)
    or ((old @allocator).is_waiting(number)
      and not (old @sleepers).deadlines.is_empty()
      and result is :timed_out | :served(_))
  claim if result is :served(block) { block.number == number }
  claim every block: Block {
    if (old @allocator).is_waiting(number)
        and @allocator.is_live(block)
        and block.number == number {
      result == :served(block)
    }
  }

  claim not @sleepers.has(number)
  claim result is :served(_) or @allocator.has_no_trace_of(number)
  claim every block: Block {
    if (old @allocator).is_live(block) { @allocator.is_live(block) }
  }

  @expire()
  answer = @sleepers.take_answer(number)
  if answer is :gave_up {
    served = @allocator.cancel(number) catch _ { panic("it's still in line") }
    @sleepers.answer_served(served)
  }

  answer
}

internal fn Heap.cancel(edit self, number: Int) -> Bool uses tasks, Clock {
  claim @has_ended_overdue(old self)
  claim not @allocator.is_waiting(number)
  claim result == ((old @allocator).is_waiting(number) and @sleepers.answer_to(number) == :canceled)
  claim if (old @sleepers).deadlines.is_empty() { result == (old @allocator).is_waiting(number) }

  @expire()
  served = @allocator.cancel(number) catch _ { return false }
  @sleepers.answer(number, :canceled)
  @sleepers.answer_served(served)
  prove every each: Int { @allocator.is_waiting(each) == @sleepers.is_pending(each) }
  true
}

// This and `release` do nothing the second time, since a cleanup that's interrupted runs again.
internal fn Heap.withdraw(edit self, heap: HeapId, number: Int) fails WrongHeap uses tasks, Clock {
  claim fails == (heap != @identity)
  claim if succeeds { not @sleepers.has(number) }

  // Whatever the request had come to, it gives it all back.
  claim if succeeds and (old @sleepers).has(number) {
    if (old @sleepers).answer_to(number) is some(:served(block)) {
      not @allocator.is_live(block)
    } else {
      @allocator.has_no_trace_of(number)
    }
  }

  @check_identity(heap)
  if not @sleepers.has(number) { return }
  if @take_answer(number) is :served(block) { @release(heap, block) }
}

internal fn Heap.release(edit self, heap: HeapId, block: Block) fails WrongHeap uses tasks, Clock {
  claim fails == (heap != @identity)
  claim if succeeds {
    not @allocator.is_live(block) and @has_ended_overdue(old self)
  }

  claim every other: Block {
    if other != block and (old @allocator).is_live(other) { @allocator.is_live(other) }
  }

  claim every number: Int { @sleepers.has(number) == (old @sleepers).has(number) }

  // Only a waiter gets a block, and nobody joins the line.
  claim every other: Block {
    if @allocator.is_live(other) and not (old @allocator).is_live(other) {
      (old @allocator).is_waiting(other.number)
    }
  }

  claim every number: Int {
    if @allocator.is_waiting(number) { (old @allocator).is_waiting(number) }
  }

  @check_identity(heap)
  @expire()
  served = @allocator.free(block) catch allocator.NotLive(_) { return }
  @sleepers.answer_served(served)
}

internal fn Heap.resize(edit self, heap: HeapId, block: Block, size: Int) -> Block
    fails WrongHeap | BadSize | NoRoom uses tasks, Clock {
  claim (fails WrongHeap) == (heap != @identity)
  claim if heap == @identity { @has_ended_overdue(old self) }
  claim if succeeds {
    result.is_resized(block, size) and @allocator.is_live(result)
  }

  claim @bytes == old @bytes

  // Every other block stays as it is, and so does this one if it's refused.
  claim every other: Block {
    if (fails or other != block) and (old @allocator).is_live(other) { @allocator.is_live(other) }
  }

  @check_identity(heap)
  @expire()
  resized = @allocator.resize(block, size) catch allocator.NotLive(_) {
    panic("a lease's block is live")
  }

  @sleepers.answer_served(resized.served)
  resized.block
}

internal fn Heap.set_lasting(edit self, heap: HeapId, block: Block, lasting: Bool) fails WrongHeap
    uses tasks, Clock {
  claim fails == (heap != @identity)
  claim if succeeds {
    @allocator.has_lasting(block) == lasting and @has_ended_overdue(old self)
  }

  claim @bytes == old @bytes

  @check_identity(heap)
  @expire()
  served = @allocator.set_lasting(block, lasting) catch _ { panic("a lease's block is live") }
  @sleepers.answer_served(served)
}

internal fn Heap.is_lasting(self, heap: HeapId, block: Block) -> Bool fails WrongHeap {
  claim fails == (heap != @identity)
  claim if succeeds { result == @allocator.has_lasting(block) }

  @check_identity(heap)
  @allocator.is_lasting(block) catch _ { panic("a lease's block is live") }
}

internal fn Heap.write(edit self, heap: HeapId, offset: Size, bytes: [u8]) fails WrongHeap {
  claim fails == (heap != @identity)
  claim if succeeds {
    @bytes == (old @bytes)[..offset] + bytes + (old @bytes)[offset + bytes.size..]
  }

  @check_identity(heap)
  @bytes[offset..offset + bytes.size].copy_from(bytes)
}

internal fn Heap.read(self, heap: HeapId, offset: Size, size: Size) -> List<u8> fails WrongHeap {
  claim fails == (heap != @identity)
  claim if succeeds { result == @bytes[offset..offset + size] }

  @check_identity(heap)
  copy @bytes[offset..offset + size]
}

internal fn Heap.snapshot(edit self) -> Snapshot uses tasks, Clock {
  claim @has_ended_overdue(old self)
  claim every each in result.line { @allocator.is_waiting(each.number) }

  @expire()
  @allocator.snapshot()
}

// This doesn't edit the heap, so it can run beside reads and other reports.
internal fn Heap.snapshot_if_untimed(self) -> Snapshot? {
  claim (result is not none) == @sleepers.deadlines.is_empty()

  if @sleepers.deadlines.is_empty() { @allocator.snapshot() } else { none }
}

// Ends the requests whose time has run out, and serves those that they held up.
fn Heap.expire(edit self) {
  claim @has_ended_overdue(old self)

  // A waiter is timed out just if it's overdue. Any other stays in line, or is served.
  claim every number: Int {
    if (old @allocator).is_waiting(number) {
      @sleepers.has(number)
        and @sleepers.answer_to(number) != :canceled
        and (@sleepers.answer_to(number) == :timed_out)
          == any Clock.monotonic() returned now {
            (old @sleepers).deadlines.is_overdue(number, now)
          }
    } else {
      @sleepers.keeps_answer(old @sleepers, number)
    }
  }

  // It frees no block, and each new one is a waiter's answer.
  claim every block: Block {
    if (old @allocator).is_live(block) {
      @allocator.is_live(block)
    } else if @allocator.is_live(block) {
      (old @allocator).is_waiting(block.number)
        and @sleepers.answer_to(block.number) == :served(block)
    }
  }

  if @sleepers.deadlines.is_empty() { return }

  // The clock is read under the lock, so that a call that had to wait for the lock isn't behind.
  now = Clock.monotonic()
  if @sleepers.deadlines.first_overdue(now) is none { return }
  served = @allocator.cancel_all(@sleepers.answer_overdue(now))
  @sleepers.answer_served(served)
}

fn Heap.check_identity(self, heap: HeapId) {
  if heap != @identity { fail WrongHeap {} }
}

// Whether this call has left no trace of the requests that were overdue when it read the clock. It
// has to read it if any waiter had a deadline.
spec fn Heap.has_ended_overdue(self, before: Heap) -> Bool {
  before.sleepers.deadlines.is_empty()
    or any Clock.monotonic() returned now {
      every number: Int {
        if before.sleepers.deadlines.is_overdue(number, now) { @allocator.has_no_trace_of(number) }
      }
    }
}

spec fn Heap.keeps_deadline(self, before: Heap, number: Int) -> Bool {
  not @allocator.is_waiting(number)
    or @sleepers.deadlines.of(number) == before.sleepers.deadlines.of(number)
}
