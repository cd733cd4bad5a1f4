# fairheap

This is a Stet package for threads that share a fixed buffer. A thread asks for a block of bytes, and waits if there's no room for it. A wait can have a time limit, and can be canceled.

In an ordinary heap, a large request can starve, because small ones keep taking each piece of room as it's freed. This heap sets room aside for a request that has been passed over too often. Three words describe how:
- A waiting request is **overtaken** each time that a later request gets a block, and each time that a block grows. The heap's *patience* is how often that may happen.
- Once a request has been overtaken that often, it **claims** a stretch of the buffer that's as long as it needs, choosing the one with the fewest bytes in use. Nothing new is placed there, so the stretch drains while smaller requests continue elsewhere. The request is served as soon as its stretch is empty, or sooner if room appears somewhere else.
- A block is **lasting** if its holder has said that it's here to stay. A stretch with such a block would never drain, so claims keep off it. Every other block is *ordinary*.

A request can still starve if blocks are never freed, or if lasting blocks leave it no room. [Limits](#limits) says when.

## A first program
Make a project with `stet new jobs tool empty`, and in its folder run `stet add PATH_TO_THIS_FOLDER local/fairheap`. In package.stet, write `may use tasks, Clock` on an indented line below the package's entry. Then put this in src/main.stet, and run it with `stet run src/main.stet`.

```stet
import local/fairheap { Heap, Memory }

fn main() {
  with Memory = Heap.new(100, patience: 2) {
    first = fairheap.allocate(20)
    second = fairheap.allocate(40)
    job = fairheap.request(50)  // Only 40 bytes are free, so this gets in line.

    // Two small requests overtake the job, so it claims the emptiest stretch.
    for _ in 0..2 { fairheap.allocate(10).free() }
    Console.print("{fairheap.report()}")

    // Small requests continue outside the claim.
    first.free()
    small = fairheap.allocate(10)
    Console.print("A small request got 10 bytes at {small.block.offset}.")

    second.free()  // That empties the stretch.
    Console.print("The job got 50 bytes at {job.wait().block.offset}.")
  }
}
```

It prints the following. The heap numbers its requests from 1, and a block has its request's number.

    60 of 100 bytes in use, 1 waiting
    #3 needs 50 bytes, overtaken 2 times, has claimed 50..100
      waits on #2 at 20..60
    A small request got 10 bytes at 0.
    The job got 50 bytes at 50.

demo/main.stet shows the same on real threads, where a large job starves without claims and is then served with them. Build it in this folder with `stet build demo/main.stet -o tmp/demo`, and run `tmp/demo`.

## Using it
Put `with Memory` around the call that starts your threads, so that they share one heap. A thread holds each block as a `Lease`, which frees the block when it's dropped.

```stet
import cores
import local/fairheap { Heap, Memory }

fn main() {
  // All four threads share these 1,000 bytes, so they have to take turns.
  with Memory = Heap.new(1000, patience: 8) {
    cores.each(4, worker => {
      lease = fairheap.allocate(400 + 100 * worker, timeout: 2s)
      lease.write(0, "worker {worker}")
      Console.print(lease.read(0, 8).utf8_lossy())
    })  // Each lease is freed as it's dropped.

    Console.print("{fairheap.report()}")
  }
}
```

| Call | What it does |
|-|-|
| `Heap.new(capacity, patience)` | Makes a heap. A waiter claims after it's been overtaken `patience` times, which is 32 by default. With 0, it claims as soon as it has to wait. |
| `allocate(size, timeout, lasting)` | Waits for a block, and returns a `Lease`. It fails with `NotServed` at the timeout, at the task's deadline or on a cancel, and at once with `BadSize` if it asks for less than a byte or more than the whole heap. |
| `request(size, lasting)`, then `.wait(timeout)` | The same in two steps, so that you can pass `.number()` to another thread first. |
| `cancel(number)` | Cancels a waiting request, from any thread. If it returns true, that wait fails with `:canceled`. It returns false for one that has been served or has expired. |
| `report()` | Says which blocks each waiter is still waiting on, as data that also prints. See [Reports](#reports). |
| `lease.write(at, bytes)`, `lease.read(at, size)` | Copy bytes in and out, under the heap's lock. |
| `lease.resize(size)` | Changes the block's size where it lies, and never waits. It fails with `NoRoom` if the block can't grow that far now, and with `BadSize` as a request does. |
| `lease.set_lasting(lasting)`, `lease.is_lasting()` | Mark the block as lasting or as ordinary again, and ask which it is. A mark never waits. |
| `lease.free()` | Frees the block early. A drop does the same, even after a panic in a unit of work. |

### Reports
A report lists its `waiters`, oldest first. `report.blocks_of(waiter)` gives the blocks that one of them is waiting on, in order of address, without copying them. So a report's memory grows with the blocks plus the waiters.

```stet
import local/fairheap { Heap, Memory }

fn main() {
  with Memory = Heap.new(100, patience: 0) {
    _held = [30, 70].map(size => fairheap.allocate(size))
    _jobs = [40, 50].map(size => fairheap.request(size))

    report = fairheap.report()
    for waiter in report.waiters {
      numbers = report.blocks_of(waiter).map(block => block.number)
      Console.print("{waiter.number} waits on {numbers}")
    }
  }
}
```

    3 waits on [1, 2]
    4 waits on [2]

In print, a waiter that waits on more than ten blocks, and on exactly the same ones as an older waiter, gets one line in their place. It names the oldest such waiter:

    #13 needs 64 bytes, overtaken 0 times, is behind other claims
      waits on the same blocks as #12

### Resizing a block
A holder that learns what it needs can give back the rest, or take a little more without a copy.

```stet
import local/fairheap { Heap, Memory }
import local/fairheap/allocator { NoRoom }

fn main() {
  with Memory = Heap.new(100) {
    var lease = fairheap.allocate(80)
    job = fairheap.request(50)  // This has to wait.
    lease.write(0, "hello")

    lease.resize(5)  // That frees 5..80, so the job gets 5..55.
    lease.resize(6) catch NoRoom(why) { Console.print("{why}") }
    job.wait().free()

    lease.resize(6)
    lease.write(5, "!")
    Console.print(lease.read(0, lease.block.size).utf8_lossy())
  }
}
```

    block 1 has no room to grow to 6 bytes
    hello!

- The block keeps its number, its offset and its bytes, and stays lasting or ordinary. Only its end moves.
- To grow, it needs all of the bytes right after it to be free, and in nobody's claim. A resize that's refused leaves the block as it was.
- Growing counts as one overtake of each waiter. Shrinking, a resize to the same size, or one that's refused counts as none.
- Shrinking never lacks room. It frees the bytes that it cuts off, and serves the waiters that then fit.

### Lasting blocks
Ask for a block as lasting if it holds something like a table or a connection's buffer, or *mark* one that you already hold with `set_lasting`. A request is *shut out* if the lasting blocks alone leave no stretch as long as it.

```stet
import local/fairheap { Heap, Memory }

fn main() {
  with Memory = Heap.new(100, patience: 0) {
    _table = fairheap.allocate(10, lasting: true)  // This goes at the top, at 90..100.
    buffer = fairheap.allocate(20)
    job = fairheap.request(80)  // It claims 10..90, and waits on the buffer.

    buffer.set_lasting(true)  // That ends the claim, so the next request needn't wait.
    fairheap.allocate(50).free()
    Console.print("{fairheap.report()}")

    buffer.free()
    Console.print("The job got {job.wait().block.size} bytes.")
  }
}
```

    30 of 100 bytes in use, 30 of them lasting, 1 waiting
    #3 needs 80 bytes, overtaken 1 time, is shut out
      waits on #2 at 0..20, which is lasting
      waits on #1 at 90..100, which is lasting
    The job got 80 bytes.

- A block that's asked for as lasting goes at the highest offset that it may use, so that such blocks don't cut the heap up. But a claimant whose stretch has emptied gets that stretch. A mark never moves a block.
- Marking a block as lasting ends each claim that it reaches into. Those requests keep their place in line, their deadline and their count of overtakes, and claim again in their turn. Making a block ordinary ends no claim.
- A request that's shut out goes on waiting with no claim, and those behind it claim as if it weren't there.
- A lasting block is read, written, sent and freed as any other, and stays lasting through a queue.
- A report has the bytes in lasting blocks as `lasting`, and `report.is_lasting(block)` says which blocks they are. A waiter that's shut out has `is_shut_out`, and its blocks are all the lasting ones. Test that before its `standing`, which is `behind_claims` for any waiter that has no stretch.

### Passing blocks between threads
A `Queue` carries blocks from any number of senders to any number of receivers, without copying their bytes. They arrive in the order sent, each at one receiver. A heap can have several queues.

```stet
import cores
import local/fairheap { Heap, Memory, Queue }

fn main() {
  with Memory = Heap.new(16) {
    queue = Queue.new()
    cores.each(2, thread => if thread == 0 {
      for number in 0..5 {
        lease = fairheap.allocate(6)  // This waits if the receiver is behind.
        lease.write(0, "item {number}")
        queue.send(lease)
      }

      queue.close()
    } else {
      while queue.receive() is some(lease) { Console.print(lease.read(0, 6).utf8_lossy()) }
    })
  }
}
```

| Call | What it does |
|-|-|
| `Queue.new()` | Makes a queue, which tasks and threads then borrow. When its owner drops it, even by a panic in a unit of work, the blocks still in it are freed. |
| `queue.send(lease)` | Adds the block, and never waits. If the queue is closed, it frees the block and fails with `QueueClosed`. |
| `queue.receive(timeout)` | Waits for the oldest block, and returns its `Lease`, or none once the queue is closed and empty. It fails with `NotReceived` at the timeout, at the task's deadline or when the task is canceled, and then takes nothing. |
| `queue.close()` | Refuses any more sends. Receivers still get what's left. |

### Without threads
The module `allocator` has the same rules with no lock, clock or bytes, for sharing out offsets from an event loop. It only needs `may use tasks`, which gives each allocator an identity, so that it can refuse another's blocks. An `Allocator` can't be copied.

```stet
import local/fairheap/allocator { Allocator }

fn main() {
  var heap = Allocator.new(100)
  :served(first) = heap.request(60) else panic("the heap is empty")
  :waiting(number) = heap.request(50) else panic("only 40 bytes are free")
  resized = heap.resize(first, 55)
  for block in resized.served + heap.free(resized.block) {
    Console.print("request {number} now has {block.size} bytes at {block.offset}")
  }
}
```

    request 2 now has 50 bytes at 0

- Each `free`, `cancel` or `set_lasting(block, lasting)` returns the blocks of the waiters that it has served. `request(size, lasting: true)` asks for a lasting block.
- `resize(block, size)` returns the resized `block`, and the waiters' blocks as `served`. Go on with that block, since one whose size is out of date isn't live.
- `free`, `resize`, `set_lasting` and `is_lasting(block)` fail with `NotLive` for a block that isn't live.
- If the capacity and every size are multiples of some alignment, so is every offset.

## Limits
### Starving and deadlock
Small requests can't starve a large one, so long as every ordinary block is freed in time, the lasting blocks leave a stretch as long as it at every moment, and marks don't keep ending claims. Give a large request a time limit, in case one of those fails.
- **A block that's neither marked nor freed stalls a claim,** and can leave its request starving. The heap doesn't guess which blocks are here to stay.
- **Lasting blocks can shut a request out forever,** whether they're placed, marked or grown.
- **They can do so even if each is freed promptly.** The heap can't know whether one will go, so a request that they shut out claims nothing, and can't hold back new ones. In a heap of 100, a request for 95 waits for as long as each lasting block of 10 is asked for before the last is freed. Connections' buffers overlap like that. So leave room for your largest request beside the lasting blocks, wherever they may lie, and keep a block ordinary if it will soon be freed.
- **Marking again and again can keep moving a request's claim,** and starve it too.
- **Don't wait forever while you hold a lease.** A claimant may be waiting on that block, and keeping you from the only free room. Mark the block as lasting first. Workers that take two blocks for one job can deadlock like this, in a heap that's nearly empty.
- **A block in a queue is live,** and shows in reports. A claimant may be waiting on it, so a receiver that waits for memory shouldn't wait forever.

### Deadlines and cancels
- **Nothing happens between calls.** Once its wait has begun, a request expires at its timeout or its task's deadline, even if another task is computing on its core. Every request, free, resize, mark, cancel or report from then on finds it gone. But those that it held up are only served by the first such call, or when its own task runs, whichever is sooner. Until then, one of them can time out beside free room.
- **A canceled task's request keeps its place, and any claim or block, until that task next runs.** `cancel(number)` takes effect at once.
- **`allocate` and `wait` count as waits, even when there's room.** They let the core's other tasks run every few milliseconds, so a busy worker hears its cancel, and its request fails with `:canceled`. The calls that never wait still work in a canceled task. In a test's simulated time, Stet doesn't switch tasks there, so give such a worker a `tasks.yield_now()`.

### Blocks and heaps
- **Each `with Memory` is one heap,** and calls go to the nearest. Using a lease or a queue under another heap's `with` panics. But a number doesn't say which heap it's from, so `cancel` there would cancel that heap's request of the same number.
- **Bytes aren't cleared.** A new block, or the part that a block grows by, holds zeros or whatever an earlier block left there.
- **Don't count on growing back after a shrink,** even if those bytes are still free. They may be in a claim.
- **Without threads, an old copy of a block is good again if the block returns to that size,** and can then free it.

### Time and memory
- **Making a claim is slow, and holds the lock.** It looks at every hole, which is a run of free bytes, and at every stretch that lies between claims and lasting blocks. If a heap is so full that most requests claim, raise its patience.
- **One call can make many claims,** since waiters that arrive together run out of patience together. With 1,000 waiters, that call took 0.5 s among 10,000 holes, and 6 s among 100,000. No other thread can use the heap meanwhile.
- **Placing a lasting block looks at every hole.**
- **A report copies the list of live blocks under the lock.** Outside it, it repeats the search for each waiter that has no claim.
- **A report's text can grow with the blocks times the waiters,** if they wait on long lists that differ, even by one block. To watch such a heap, print what you need from the data.
- **Some threads are woken for nothing, and go back to sleep.** A block that's sent to an empty queue wakes all of that queue's waiting receivers. Stet's runtime may also wake a thread for another's signal. On real threads, each sleeper was woken by about one in 500 of the frees that served someone else.
- **Your first `stet prove` or release takes a minute or two,** as it checks some of this package's proofs again.

## Speed
Apart from the slow steps above, a request, a free, a resize or a mark that makes or ends no claim takes constant time on average, and logarithmic time in the waiters, claims and lasting blocks if there are any. Ending a claim passes over the blocks in its stretch, and moves the later claims down their list. No call passes over the lasting blocks or the requests that they shut out, unless it makes a claim or a report.

The heap reads the clock on each call only while some waiter has a time limit. It keeps those limits in order, so a call looks at the overdue ones and not the rest.

bench/main.stet gave these times on a shared machine with four cores:

| Work | Time |
|-|-|
| A free and a request, among 100, 10,000 or a million live blocks | 0.13, 0.17 or 0.7 µs |
| The same in a full heap, with 64, 1,000 or 10,000 requests, about half of them waiting | 0.7, 3 or 16 µs |
| Shrinking a block and growing it back, among 100 or a million live blocks | 0.1 or 0.5 µs |
| The same for a lasting block, among 100 or 100,000 of those | 0.5 or 0.9 µs |
| A claim, among 1,000 or a million holes | 22 µs or 90 ms |
| A request and a free, past 100 or 100,000 lasting blocks and as many requests that are shut out | 0.06 or 0.1 µs |
| The same for a lasting block | 0.3 or 0.4 µs |
| `allocate` and a drop, on one thread or on four at once | 0.12 or 0.3 µs |
| The same, when four threads have room for only one | 3 to 10 µs |
| `allocate` and a drop on one thread, past one or 10,000 waiters with time limits | 0.15 or 0.18 µs |
| A block allocated, sent, received and freed, with one or 1,000 receivers waiting | 0.6 or 100 µs |

## What's proved
`stet prove` checks these for every input. They're about calls that return, so they don't rule out a panic or a call that never ends.

These hold for any `Allocator`, including the one inside a `Heap`. They're stated in allocator.stet, proved.stet, internals/space.stet and internals/space/.
- **No two live blocks share a byte,** and each lies inside the heap. A block has the size that was asked for, and stays live until it's freed or resized. A call that fails changes nothing.
- **No block is placed in another request's claim, or grows into a claim.** No claim overlaps another, or a lasting block.
- **A new claim has the fewest live bytes** of any stretch of its size outside the other claims and the lasting blocks. The search gives up only if there's no such stretch.
- **A claimant is served as soon as its stretch is empty.** It keeps its claim until it's served or canceled, or a block in its stretch is marked as lasting.
- **Nobody waits while there's room** that's free and in nobody else's claim. A waiter stays in line until a call returns its block, or it's canceled.
- **After `cancel`, a request holds no bytes and leaves no claim,** then or after any later call.
- **A resize moves only its own block's end.** It's refused just if the block isn't live, the size is bad, or a byte that it would add is outside the heap, in a block or in a claim.
- **A block is lasting just if it was asked for as one or marked as one,** and hasn't been made ordinary since. The search for its place finds the highest room outside the claims.
- **`Allocator.report` lists just the waiters,** with their sizes and claims, and exactly the live blocks in the stretch that each has claimed or would claim. It also gives exactly the lasting blocks, and says just who is shut out.

For a `Heap`, the proofs only cover the steps that it takes under its lock, and a lease's bounds. They're stated in fairheap.stet, sleepers.stet and queues.stet.
- **A waiter has its answer as soon as it leaves the line,** and no sooner. The answer is a block with its own number, or else a cancel or a timeout, and then it holds nothing.
- **Overdue requests are ended** by each request, free, resize, mark, cancel or report, and at the start and end of each wait for room. They keep no place in line, block or claim, and nobody else is timed out with them.
- **A request that's withdrawn leaves nothing behind.** It gives up its place and its claim, or frees the block that it was served.
- **A lease reads and writes only inside its own block.** Freeing or resizing a block frees no other, and a mark or a resize changes no byte.
- **A queue keeps its order,** and ends only when it's closed and empty. Discarding it frees its blocks, and no others.

A few facts are checked on every call instead, where a bug would panic and not misplace a block: that a waiter who's chosen does fit, that the recorded sizes of the holes and of the longest stretch left to claim aren't too large, that a new lasting block overlaps no other, and that a request claims only when no unclaimed hole would hold it.

## What's only tested
`stet test --scripts` runs the tests, in simulated time, and the scripts in test/, which use real threads and large inputs.
- **Fairness.** This covers which waiter is served first, how often each has been overtaken, when it claims, and when a lasting block gets its claimed stretch and not the highest room. So it's only tested that nobody starves on the terms in [Limits](#limits), that a request that's shut out keeps nobody from a claim, and that one that loses its claim keeps its place and its overtakes. tests/allocator/model.tests compares all of that with a plain heap that has an owner for each byte.
- **The rest of a report:** its order, its totals, its text, its memory, `is_lasting`, which stretch a waiter would claim, and the blocks of one that's behind other claims.
- **That a `Heap`'s calls pass on what you ask, and what the allocator answers.** So it's only tested that a lease has the size and kind that you asked for, that its resize is refused only when the allocator's is, that `cancel` reaches the request that you name, and that `fairheap.report()` shows what `Allocator.report` would.
- **Leases.** A lease reads back what it wrote, and stays lasting through a queue. Its block is freed when it's dropped and no sooner, at whatever size it has, even after a panic.
- **Waiting.** A free or a shrink wakes just the waiters that it serves. A timeout, a deadline, a canceled task or a panic withdraws the request, and the wait fails with the right reason. A worker that never has to sleep still hears its cancel. These also race each other, in many simulated orders and on real threads.
- **Expiry.** A wait gives the heap the right deadline, and a call ends the overdue requests before it does its own work, even if their tasks can't run.
- **That a sent block is received once or freed once,** and that receivers wake and give up when they should. The proofs cover each step under the lock, but not that `send`, `receive` and the drops take those steps.
- **That each allocator and heap has its own identity,** by which it refuses another's blocks, leases, requests and queues. The alignment of offsets is only tested too.
