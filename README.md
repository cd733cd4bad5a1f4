# fairheap

A blocking heap for threads that share a fixed buffer. A request that doesn't fit waits for space, with a deadline if it likes, and can be canceled.

Small requests can't starve a large one. Once a waiter has been overtaken often enough, it claims the stretch with the fewest live bytes that could hold it. Nothing new is placed there, so the stretch drains while smaller requests continue elsewhere. The claimant is served as soon as the stretch is empty, or sooner if room appears somewhere else.

## Using it
Add the package with `stet add PATH_TO_THIS_FOLDER local/fairheap`, and grant it `may use tasks` below its entry in package.stet.

```stet
import cores
import local/fairheap { Heap, Memory }

fn main() {
  // All four threads share these 1,000 bytes, so they have to take turns.
  with Memory = Heap.new(1000, patience: 8) {
    cores.each(4, worker => {
      lease = fairheap.allocate(400 + 100 * worker, timeout: 2s)
      lease.write(0, "worker {worker}")
      Console.print(lease.read(0, 8).utf8_lossy())
    })  // Each lease is freed as it's dropped.

    Console.print("{fairheap.report()}")
  }
}
```

| Call | What it does |
|-|-|
| `Heap.new(capacity, patience)` | Makes a heap. A waiter claims after it's been overtaken `patience` times, which is 32 by default. |
| `allocate(size, timeout)` | Waits for a block, and returns a `Lease`. It fails with `NotServed` at the timeout, at the task's deadline or on a cancel, and with `BadSize` if no wait could help. |
| `request(size)`, then `.wait(timeout)` | The same in two steps, so that you can pass `.number()` to another thread first. |
| `cancel(number)` | Cancels a waiting request, from any thread. |
| `report()` | Says which blocks each waiter is still waiting on, as data that also prints. |
| `lease.write(at, bytes)`, `lease.read(at, size)` | Copy bytes in and out, under the heap's lock. |
| `lease.free()` | Frees the block early. A drop does the same, even after a panic in a unit of work. |
| `lease.into_parcel()`, `parcel.into_lease()` | Pass a block through a queue to another thread, as test/handoff.stet does. A parcel that's dropped leaks its block. |

Two things need care:
- **Don't wait forever while you hold a lease.** A claimant may be waiting on that block, and keeping you from the only free room.
- **Each `with Memory` is one heap,** and calls go to the nearest. Using a lease under another heap's `with` panics.

demo/main.stet shows a large job starve without claims, and then get served with them. Build it with `stet build demo/main.stet -o tmp/demo`, and run `tmp/demo`. It prints reports like this one:

    360 of 1000 bytes in use, 1 waiting
    #16 needs 700 bytes, overtaken 9 times, has claimed 300..1000
      waits on #22 at 360..420

### Without threads
The module `allocator` has the same rules with no lock, clock or bytes, for sharing out offsets from an event loop. Each `free` or `cancel` returns the blocks of the waiters that it has served. If the capacity and every size are multiples of some alignment, so is every offset. It needs the same grant, but only to give each allocator an identity, so that it can refuse another's blocks. An `Allocator` can't be copied.

```stet
import local/fairheap/allocator { Allocator }

fn main() {
  var heap = Allocator.new(100)
  :served(first) = heap.request(60) else panic("the heap is empty")
  :waiting(number) = heap.request(50) else panic("only 40 bytes are free")
  for block in heap.free(first) {
    Console.print("request {number} now has {block.size} bytes at {block.offset}")
  }
}
```

## Speed
A request or a free takes constant time on average, and logarithmic time in the waiters and claims if there are any. Making a claim is the slow step, as it looks at every hole and claim while it holds the lock. Ending one passes over the blocks in its stretch. If a heap is so full that most requests claim, raise its patience. A report repeats the search for each waiter that has no claim, but does so outside the lock.

bench/main.stet gave these times on a shared machine with four cores:

| Work | Time |
|-|-|
| A free and a request, among 100, 10,000 or a million live blocks | 0.13, 0.17 or 0.7 µs |
| The same in a full heap, with 64, 1,000 or 10,000 requests, about half of them waiting | 0.7, 3 or 16 µs |
| A claim, among 1,000 or a million holes | 22 µs or 90 ms |
| `allocate` and a drop, on one thread or on four at once | 0.09 or 0.2 µs |
| The same, when four threads have room for only one | 3 to 7 µs |

## What's proved
- The search for a stretch returns one with the fewest live bytes, and finds none only if no gap that it's given is long enough. Giving it the right holes and gaps is only tested.
- A block that's placed in ordinary free room overlaps no claim. That the hole is large enough is checked on every call. Turning an emptied stretch into its claimant's block is only tested.
- Claims lie inside the heap and never overlap. That a new one lies in a gap is checked on every call.
- A lease reads and writes only inside its own block, and a write changes no other byte.

## What's only tested
- That live blocks never overlap, who is served and who claims and when, that a cancel leaves nothing behind, and what a report lists. tests/model.tests compares all of those with a plain heap that has an owner for each byte.
- Deadlines, cancels, cleanup after a panic, and that a free wakes only the waiters that it serves. These are tested in simulated time. Frees, deadlines and cancels also race each other, in many simulated orders and on real threads. Stet's runtime may now and then wake a thread for another's signal, and that thread goes back to sleep.
