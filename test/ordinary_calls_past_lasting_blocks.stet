// Serves requests and ends claims past many lasting blocks and many requests that they shut out, so
// that any such step whose time grew with either would show.
import ../allocator { Allocator }
import ../tests/helpers { served, waiting }

const lasting_count = 30_000
const shut_out_count = 300_000
const rounds = 2_000_000

// The ordinary blocks lie in this many bytes at the bottom. Above them, every other byte is
// lasting.
const open_size = 10_000

fn main() {
  var heap = Allocator.new(open_size + 2 * lasting_count, patience: 0)
  held = served(edit heap, open_size)
  bytes = List.filled_by(2 * lasting_count, _ => served(edit heap, 1))
  for index in 0..bytes.size by 2 { _ = heap.set_lasting(bytes[index], true) }
  for index in 1..bytes.size by 2 { _ = heap.free(bytes[index]) }
  shut_out = List.filled_by(shut_out_count, _ => waiting(edit heap, open_size + 1))

  // One request claims. The next isn't shut out, so each later call asks if it has a stretch yet.
  claimant = waiting(edit heap, 2)
  behind = waiting(edit heap, open_size)
  if heap.claim_of(claimant) is none or heap.claim_of(behind) is not none {
    panic("just the first should have a claim")
  }

  for _ in 0..rounds { _ = heap.free(served(edit heap, 1)) }
  for number in [behind, claimant] { _ = heap.cancel(number) }

  // One mark ends thousands of claims, and one free then serves their requests.
  crowd = List.filled_by(open_size / 2, _ => waiting(edit heap, 2))
  if crowd.any(number => heap.claim_of(number) is none) { panic("each should have a claim") }
  _ = heap.set_lasting(held, true)
  if crowd.any(number => heap.claim_of(number) is not none) { panic("a claim has a lasting byte") }
  if heap.free(held).size != crowd.size { panic("some waiter wasn't served") }

  _ = heap.set_lasting(bytes[0], false)
  if heap.claim_of(shut_out[0]) is none { panic("the oldest is no longer shut out") }
  Console.print("ok")
}
