// Places and frees many lasting blocks, so that a step whose time grew with them would show.
import random
import unix { Process }
import ../allocator { Allocator, Block }

// This leaves out the time that other programs take, as the scripts run side by side.
fn processor_time<E>(work: fn() fails E) -> Duration fails E {
  start = used_so_far()
  work()
  used_so_far() - start
}

fn used_so_far() -> Duration {
  :ok(user, system, _) = Process.resource_usage() else panic("the system didn't give the time")
  1us * (user + system)
}

fn served(edit heap: Allocator, size: Int, lasting: Bool = false) -> Block {
  :served(block) = heap.request(size, lasting) else panic("{size} bytes should fit at once")
  block
}

fn fill_and_empty(is_shuffled: Bool) {
  var heap = Allocator.new(6_400_000), rng = random.new(1)
  var blocks = List.filled_by(100_000, _ => served(edit heap, 64, lasting: true))
  for index, block in blocks {
    if block.offset != 6_399_936 - 64 * index { panic("block {block.number} is out of place") }
  }

  if is_shuffled { rng.shuffle(edit blocks) }
  for block in blocks { _ = heap.free(block) }
  if heap.used() != 0 { panic("some block was never freed") }
}

fn main() {
  for is_shuffled in [false, true] {
    if processor_time(() => fill_and_empty(is_shuffled)) >= 2s { panic("that took over 2 s") }
  }

  Console.print("ok")
}
