// One thread allocates and fills blocks, and another checks and frees them. The heap holds only a
// few, so it's what keeps the producer from running ahead.
import cores
import fairheap { Heap, Memory, Parcel }
import queue

const message_count = 20_000

locked port Inbox = queue.Queue<Parcel> { handle }

fn inbox(take request: queue.Request<Parcel>) -> queue.Response<Parcel> { Inbox.handle(request) }

fn message(index: Int) -> Text { "{index},".repeat(1 + index % 40) }

fn produce() {
  for index in 0..message_count {
    lease = fairheap.allocate(message(index).size)
    lease.write(0, message(index))
    if not queue.put(inbox, lease.into_parcel()) { panic("the queue closed early") }
  }
}

fn consume() {
  for index in 0..message_count {
    :ok(parcel) = queue.pop(inbox) else panic("the queue closed early")
    lease = parcel.into_lease()
    if lease.read(0, lease.block.size) != message(index).bytes { panic("message {index} changed") }
  }
}

fn main() {
  with Memory = Heap.new(512), Inbox = queue.Queue<Parcel>.new(message_count) {
    cores.each(2, thread => if thread == 0 { produce() } else { consume() })
    if fairheap.report().used != 0 { panic("left behind: {fairheap.report()}") }
  }

  Console.print("ok")
}
