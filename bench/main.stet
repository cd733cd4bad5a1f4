// Times the allocator by itself, and then the blocking heap on real threads.
import cores
import random
import tasks
import ../allocator { Allocator, Block }
import ../fairheap { Heap, Memory, Queue }
import ../tests/helpers { served }

// Prints the time that `work` takes for each of `count` things.
fn measure<E>(name: Str, count: Int, work: fn() fails E) fails E {
  start = Clock.monotonic()
  work()
  nanos = (Clock.monotonic() - start).float_seconds() * 1e9 / F64(count)
  Console.print("{name.pad_end(60)}{nanos.to_fixed(0).pad_start(12)} ns")
}

fn turnover(live_count: Size) {
  rounds = 5_000_000
  var rng = random.new(1), heap = Allocator.new(live_count * 4096)
  var live = List.filled_by(live_count, _ => served(edit heap, 1 + rng.below(2048)))
  measure(
    "free and request, {live_count} live blocks",
    rounds,
    () => for _ in 0..rounds {
      index = rng.below(live_count)
      _ = heap.free(live[index])
      live[index] = served(edit heap, 1 + rng.below(2048))
    },
  )
}

// The heap holds about half of the requests, so the rest are waiting, and some have claims.
fn crowd(request_count: Size) {
  rounds = 200_000
  var rng = random.new(2), heap = Allocator.new(request_count * 512), live = List<Block>()
  measure("the same in a full heap, {request_count} live or waiting", rounds, () => {
    for round in 0..rounds {
      if round >= request_count {
        live.append(heap.free(live.swap_remove(rng.below(live.size))))
      }

      if heap.request(1 + rng.below(2048)) is :served(block) { live.push(block) }
    }
  })
}

fn resizes(live_count: Size, lasting: Bool, rounds: Int) {
  var rng = random.new(4), heap = Allocator.new(live_count * 2048)
  live = List.filled_by(live_count, _ => served(edit heap, 2048, lasting))
  kind = if lasting { "lasting" } else { "live" }
  measure(
    "shrink and grow, {live_count} {kind} blocks",
    rounds,
    () => for _ in 0..rounds {
      shrunk = heap.resize(live[rng.below(live_count)], 1 + rng.below(2047))
      _ = heap.resize(shrunk.block, 2048)
    },
  )
}

fn fragmented(hole_count: Size) {
  var rng = random.new(3), heap = Allocator.new(hole_count * 128, patience: 0)
  var blocks = List.filled_by(2 * hole_count, _ => served(edit heap, 64))
  rng.shuffle(edit blocks)
  for block in blocks {
    if block.offset % 128 == 0 { _ = heap.free(block) }
  }

  measure(
    "a claim among {hole_count} holes",
    10,
    () => for _ in 0..10 { _ = heap.request(hole_count) },
  )

  measure("a report on that heap", 1, () => if heap.report().waiters.size != 10 {
    panic("ten requests are waiting")
  })
}

fn stampede(waiter_count: Size) {
  var heap = Allocator.new(waiter_count, patience: 0)
  block = served(edit heap, waiter_count)
  measure("a claim, with up to {waiter_count} others", waiter_count, () => {
    for _ in 0..waiter_count { _ = heap.request(1) }
  })

  measure("each of those, served by one free", waiter_count, () => {
    if heap.free(block).size != waiter_count { panic("every claimant is served") }
  })
}

// The lasting blocks shut out a line of requests, and ordinary ones come and go past both.
fn among_lasting(count: Size) {
  rounds = 1_000_000
  var heap = Allocator.new(2 * count, patience: 0)
  for _ in 0..count { _ = heap.request(1, lasting: true) }
  for _ in 0..count { _ = heap.request(count + 1) }
  measure("request and free, past {count} lasting and shut out", rounds, () => {
    for _ in 0..rounds { _ = heap.free(served(edit heap, 1)) }
  })

  measure(
    "the same for a lasting block",
    rounds,
    () => for _ in 0..rounds { _ = heap.free(served(edit heap, 1, lasting: true)) },
  )
}

fn threads(name: Str, count: Size, capacity: Size, rounds: Int) {
  with Memory = Heap.new(capacity) {
    measure("allocate and drop, {name}", count * rounds, () => cores.each(count, thread => {
      var rng = random.new(thread)
      for _ in 0..rounds { fairheap.allocate(1024 + rng.below(1024)).free() }
    }))
  }
}

// The waiters are all too large to be served, and have limits that don't run out.
fn among_timed_waiters(count: Size) {
  rounds = 1_000_000
  with Memory = Heap.new(4096, patience: Size.largest()) {
    _held = fairheap.allocate(1)
    tasks.cancel_when(
      () => {
        while tasks.sleep(10ms) is :woke and fairheap.report().waiters.size < count {}
        measure(
          "allocate and drop, past {count} waiters with limits",
          rounds,
          () => for _ in 0..rounds { fairheap.allocate(1024).free() },
        )
      },
      () => tasks.each_index(count, _ => fairheap.allocate(4096, 1h).free() catch _ {}),
    )
  }
}

fn reports(count: Size) {
  rounds = 2000
  with Memory = Heap.new(10_000) {
    _held = List.filled_by(10_000, _ => fairheap.allocate(1))
    measure("a report of 10,000 blocks, on each of {count} threads", rounds, () => {
      cores.each(count, _ => for _ in 0..rounds { _ = fairheap.report() })
    })
  }
}

// The heap holds one block at a time, so the receivers are asleep whenever one is sent.
fn handoffs(receiver_count: Size, rounds: Int) {
  with Memory = Heap.new(1) {
    queue = Queue.new()
    measure("a block sent and received, with {receiver_count} receivers", rounds, () => {
      _ = tasks.all(
        () => {
          for _ in 0..rounds { queue.send(fairheap.allocate(1)) }
          queue.close()
        },
        () => tasks.each_index(receiver_count, _ => while queue.receive() is some(_lease) {}),
      )
    })
  }
}

fn main() {
  for live_count in [100, 10_000, 1_000_000] { turnover(live_count) }
  for request_count in [64, 1000, 10_000] { crowd(request_count) }
  for live_count in [100, 1_000_000] { resizes(live_count, lasting: false, rounds: 5_000_000) }
  for live_count in [100, 100_000] { resizes(live_count, lasting: true, rounds: 500_000) }
  for hole_count in [1000, 1_000_000] { fragmented(hole_count) }
  stampede(10_000)
  for count in [100, 100_000] { among_lasting(count) }
  threads("1 thread", 1, 1 << 20, 2_000_000)
  threads("4 threads", 4, 1 << 20, 500_000)
  threads("4 threads with room for 1", 4, 2047, 50_000)
  for count in [1, 10_000] { among_timed_waiters(count) }
  for count in [1, 4] { reports(count) }
  handoffs(1, 1_000_000)
  handoffs(1000, 1000)
}
