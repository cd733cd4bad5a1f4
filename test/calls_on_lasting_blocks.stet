// Times each call on a lasting block among many others, so that one whose time grew with them would
// show.
import random
import unix { Process }
import ../allocator { Allocator }
import ../tests/helpers { served }

type Call = mark | resize | free_and_place

// Whether ordinary blocks lie between the lasting ones, and whether requests are waiting.
data Scene { is_spaced: Bool, has_line: Bool }

const block_size = 4
const bottom_size = 1000
const rounds = 20_000

// This leaves out the time that other programs take, as the scripts run side by side.
fn processor_time<E>(work: fn() fails E) -> Duration fails E {
  start = used_so_far()
  work()
  used_so_far() - start
}

fn used_so_far() -> Duration {
  :ok(user, system, _) = Process.resource_usage() else panic("the system didn't give the time")
  1us * (user + system)
}

fn fill_and_empty(is_shuffled: Bool) {
  var heap = Allocator.new(6_400_000), rng = random.new(1)
  var blocks = List.filled_by(100_000, _ => served(edit heap, 64, lasting: true))
  for index, block in blocks {
    if block.offset != 6_399_936 - 64 * index { panic("block {block.number} is out of place") }
  }

  if is_shuffled { rng.shuffle(edit blocks) }
  for block in blocks { _ = heap.free(block) }
  if heap.used() != 0 { panic("some block was never freed") }
}

// Returns the time for some calls on drawn blocks, in a full heap. None of them makes a claim.
fn time_among(count: Size, call: Call, scene: Scene) -> Duration {
  step = if scene.is_spaced { 2 * block_size } else { block_size }
  var heap = Allocator.new(bottom_size + count * step, patience: 0), rng = random.new(2)
  _ = served(edit heap, bottom_size)
  var blocks = List.filled_by(count, _ => {
    if scene.is_spaced { _ = served(edit heap, block_size) }
    served(edit heap, block_size)
  })

  for block in blocks { _ = heap.set_lasting(block, true) }

  // The first is shut out, and the second claims the bottom block. The third isn't shut out, so
  // each call asks if it has a stretch yet.
  if scene.has_line {
    for size in [count * step + bottom_size, bottom_size, bottom_size] { _ = heap.request(size) }
  }

  processor_time(
    () => for _ in 0..rounds {
      edit block = blocks[rng.below(count)]
      match call {
        :mark => for lasting in [false, true] { _ = heap.set_lasting(block, lasting) }
        :resize => for size in [1, block_size] { block = heap.resize(block, size).block }
        :free_and_place => {
          _ = heap.free(block)
          block = served(edit heap, block_size, lasting: true)
        }
      }
    }
  )
}

fn main() {
  // A thousand times the blocks may cost more misses of the cache, but nothing like as many steps.
  for call in Call.all {
    for is_spaced in [false, true] {
      for has_line in [false, true] {
        scene = Scene { is_spaced, has_line }
        few = time_among(100, call, scene)
        many = time_among(100_000, call, scene)
        if many > 30 * few { panic("{call} in {scene} took {few}, and then {many}") }
      }
    }
  }

  for is_shuffled in [false, true] {
    if processor_time(() => fill_and_empty(is_shuffled)) >= 2s { panic("that took over 2 s") }
  }

  Console.print("ok")
}
