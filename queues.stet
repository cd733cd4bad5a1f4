// Queues that pass blocks between threads. Their blocks are kept in the heap, under its lock, so a
// block always has one owner that will free it: a lease or a queue.
part of fairheap

// Any number of tasks and threads can borrow this, to send and to receive. When it's dropped, even
// by a panic, the blocks still in it are freed.
pub unique type Queue { heap: HeapId, key: QueueKey } cleanup discard(heap, key)

// The block wasn't sent, and has been freed.
pub data QueueClosed {}

pub QueueClosed is Shown {
  fn text(self) -> Text { "the queue is closed" }
}

pub type NotReceived = timed_out | canceled

pub NotReceived is Shown {
  fn text(self) -> Text {
    match self {
      :timed_out => "the deadline passed before a block arrived"
      :canceled => "the wait for a block was canceled"
    }
  }
}

// Tells a queue from the heap's others. Its receivers sleep on `news` until there's a block, or the
// queue is closed.
internal type QueueKey { news: Notify }

// What the heap keeps of a queue. The oldest block is first.
type Backlog { blocks: Deque<Block> = Deque(), is_closed: Bool = false }

// Makes an empty queue for the nearest heap's blocks.
pub fn Queue.new() -> Queue uses Memory {
  (heap, key) = Memory.open_queue()
  Queue { heap, key }
}

// Hands a block to the queue, or frees it if the queue is closed. It never waits, so it works in a
// task that's canceled or past its deadline too.
pub fn Queue.send(self, take lease: Lease) fails QueueClosed uses Memory {
  if lease.heap != @heap { wrong_heap() }
  was_added = Memory.enqueue(@heap, @key, lease.block) catch _ { wrong_heap() }
  if not was_added { fail QueueClosed {} }

  // Nothing may wait before this, or a stop could free a block that's in the queue.
  lease.cancel_cleanup()
}

// Waits for the oldest block, or returns none once the queue is closed and empty. It gives up after
// `timeout`, at the task's deadline or when the task is canceled, and then takes nothing. With a
// timeout of 0s, it only takes a block that's there now.
pub fn Queue.receive(self, timeout: Duration = forever) -> Lease? fails NotReceived
    uses Memory, tasks, Clock {
  deadline = Clock.monotonic() + timeout

  // A cancel only arrives at a wait, and the receivers of a busy queue may never have to.
  _ = tasks.may_wait()
  loop {
    is_ready = @key.news.wait_until(
      deadline - Clock.monotonic(),
      () => Memory.has_news(@heap, @key) catch _ { wrong_heap() },
    )

    if interruption() is some(why) {
      fail if why is :canceled { NotReceived.canceled } else { NotReceived.timed_out }
    }

    if not is_ready { fail NotReceived.timed_out }

    // Nothing may wait between here and the lease, or a stop could leave the block with no owner.
    match Memory.dequeue(@key) {
      :ok(block) => return Lease { heap: @heap, block }
      :done => return none
      :not_yet => {}  // Another receiver got there first.
    }
  }
}

// Refuses any more sends. Receivers get what's left, and then learn that the queue has ended.
pub fn Queue.close(self) uses Memory {
  Memory.close_queue(@heap, @key) catch _ { wrong_heap() }
}

fn discard(heap: HeapId, key: QueueKey) {
  Memory.discard_queue(heap, key) catch _ { wrong_heap() }
}

internal fn Heap.open_queue(edit self) -> (HeapId, QueueKey) uses tasks {
  key = QueueKey { news: Notify.new() }
  @queues[key] = Backlog {}
  (@identity, key)
}

// Returns false if the queue is closed.
internal fn Heap.enqueue(edit self, heap: HeapId, key: QueueKey, block: Block) -> Bool
    fails WrongHeap uses tasks {
  claim fails == (heap != @identity)
  claim if succeeds {
    result == not (old self).is_closed(key)
      and @queued(key)
        == if result { (old self).queued(key) + [block] } else { (old self).queued(key) }
  }

  claim @changes_only_queue(old self, key) and @is_closed(key) == (old self).is_closed(key)

  @check_identity(heap)
  edit backlog = @queues[key]
  if backlog.is_closed { return false }

  // Receivers only sleep on an empty queue. All are woken, since any one of them may give up.
  if backlog.blocks.is_empty() { key.news.wake_all() }
  backlog.blocks.push_back(block)
  true
}

// Whether there's a block to receive, or the queue has been closed.
internal fn Heap.has_news(self, heap: HeapId, key: QueueKey) -> Bool fails WrongHeap {
  claim fails == (heap != @identity)

  @check_identity(heap)
  backlog = @queues[key]
  backlog.is_closed or not backlog.blocks.is_empty()
}

internal fn Heap.dequeue(edit self, key: QueueKey) -> tasks.Next<Block> {
  claim match result {
    :ok(block) => (old self).queued(key) == [block] + @queued(key)
    :done | :not_yet => (old self).queued(key).is_empty()
      and @queued(key).is_empty()
      and (result is :done) == @is_closed(key)
  }

  claim @changes_only_queue(old self, key) and @is_closed(key) == (old self).is_closed(key)

  edit backlog = @queues[key]
  if backlog.blocks.pop_front() is some(block) { return :ok(block) }
  if backlog.is_closed { :done } else { :not_yet }
}

internal fn Heap.close_queue(edit self, heap: HeapId, key: QueueKey) fails WrongHeap uses tasks {
  claim fails == (heap != @identity)
  claim if succeeds { @is_closed(key) and @queued(key) == (old self).queued(key) }

  claim @changes_only_queue(old self, key)

  @check_identity(heap)
  @queues[key].is_closed = true
  key.news.wake_all()
}

// This does nothing the second time, since a cleanup that's interrupted runs again. No receiver is
// left to wake, as each one borrows the queue.
internal fn Heap.discard_queue(edit self, heap: HeapId, key: QueueKey) fails WrongHeap
    uses tasks, Clock {
  claim fails == (heap != @identity)
  claim if succeeds { not @queues.has(key) }

  // It frees the blocks in the queue, and no others.
  claim every block: Block {
    if succeeds and (old @allocator).is_live(block) {
      @allocator.is_live(block) == not (old self).queued(key).has(block)
    }
  }

  @check_identity(heap)
  backlog = @queues.swap_remove(key) else return
  for index, block in backlog.blocks {
    invariant every other: Block {
      if (old @allocator).is_live(other) {
        @allocator.is_live(other) == not backlog.blocks.items()[..index].has(other)
          and not @allocator.is_waiting(other.number)
      }
    }

    invariant every number: Int { @keeps_deadline(old self, number) }

    @release(heap, block)
  }
}

// The blocks in a queue, oldest first.
spec fn Heap.queued(self, key: QueueKey) -> [Block] {
  backlog = @queues.get(key) else return []
  backlog.blocks.items()
}

spec fn Heap.is_closed(self, key: QueueKey) -> Bool { @queues.get(key)?.is_closed == true }

// Whether the other queues are as they were, and no block has been freed.
spec fn Heap.changes_only_queue(self, before: Heap, key: QueueKey) -> Bool {
  identical(@allocator, before.allocator) and every other: QueueKey {
    other == key or identical(@queues.get(other), before.queues.get(other))
  }
}
