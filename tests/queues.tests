// Blocks on their way from one task to another.
import queue
import ../fairheap { Heap, Memory, Parcel }

locked port Inbox = queue.Queue<Parcel> { handle }

fn inbox(take request: queue.Request<Parcel>) -> queue.Response<Parcel> { Inbox.handle(request) }

test "a send to a closed queue fails, and frees the block"
    with Memory = Heap.new(100, patience: 0), Inbox = queue.Queue<Parcel>.new(8) {
  queue.close(inbox)
  expect not queue.put(inbox, fairheap.allocate(10).into_parcel())
  expect fairheap.report().used == 0
  expect fairheap.allocate(100, timeout: 0s) succeeds
}
