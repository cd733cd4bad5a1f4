# fairheap

A blocking heap for threads that share a fixed buffer. A request that doesn't fit waits for space, with a deadline if it likes, and can be canceled.

Small requests can't starve a large one, so long as every ordinary block is freed in time, the [lasting blocks](#lasting-blocks) leave a stretch as long as it at every moment, and marks don't keep ending claims. Once a waiter has been overtaken often enough, it claims the stretch with the fewest live bytes that could hold it. Nothing new is placed there, so the stretch drains while smaller requests continue elsewhere. The claimant is served as soon as the stretch is empty, or sooner if room appears somewhere else.

## Using it
Add the package with `stet add PATH_TO_THIS_FOLDER local/fairheap`, and grant it `may use tasks, Clock` below its entry in package.stet. Your first `stet prove` or release checks some of this package's proofs again, which takes a minute or two.

```stet
import cores
import local/fairheap { Heap, Memory }

fn main() {
  // All four threads share these 1,000 bytes, so they have to take turns.
  with Memory = Heap.new(1000, patience: 8) {
    cores.each(4, worker => {
      lease = fairheap.allocate(400 + 100 * worker, timeout: 2s)
      lease.write(0, "worker {worker}")
      Console.print(lease.read(0, 8).utf8_lossy())
    })  // Each lease is freed as it's dropped.

    Console.print("{fairheap.report()}")
  }
}
```

| Call | What it does |
|-|-|
| `Heap.new(capacity, patience)` | Makes a heap. A waiter claims after it's been overtaken `patience` times, which is 32 by default. |
| `allocate(size, timeout, lasting)` | Waits for a block, and returns a `Lease`. It fails with `NotServed` at the timeout, at the task's deadline or on a cancel, and with `BadSize` if no wait could help. |
| `request(size, lasting)`, then `.wait(timeout)` | The same in two steps, so that you can pass `.number()` to another thread first. |
| `cancel(number)` | Cancels a waiting request, from any thread. If it returns true, that wait fails with `:canceled`. It returns false for one that has been served or has expired. |
| `report()` | Says which blocks each waiter is still waiting on, as data that also prints. See [Reports](#reports). |
| `lease.write(at, bytes)`, `lease.read(at, size)` | Copy bytes in and out, under the heap's lock. |
| `lease.resize(size)` | Changes the block's size where it lies, and never waits. It fails with `NoRoom` if the block can't grow that far now, and with `BadSize` as a request does. |
| `lease.set_lasting(lasting)`, `lease.is_lasting()` | Mark the block as lasting or as ordinary again, and ask which it is. A mark never waits. |
| `lease.free()` | Frees the block early. A drop does the same, even after a panic in a unit of work. |

Some things need care:
- **Don't wait forever while you hold a lease.** A claimant may be waiting on that block, and keeping you from the only free room. Mark the block as lasting first. Workers that take two blocks for one job can deadlock like this, in a heap that's nearly empty.
- **Say which blocks are here to stay.** The heap doesn't guess, so a block that's neither marked nor freed still stalls a claim, and can leave its request starving.
- **Nothing happens between calls.** Once its wait has begun, a request expires at its timeout or its task's deadline, even if another task is computing on its core. Every request, free, resize, mark, cancel or report from then on finds it gone. But those that it held up are only served by the first such call, or when its own task runs, whichever is sooner. Until then, one of them can time out beside free room.
- **A canceled task's request keeps its place, and any claim or block, until that task next runs.** `cancel(number)` takes effect at once.
- **`allocate` and `wait` count as waits, even when there's room.** They let the core's other tasks run every few milliseconds, so a busy worker hears its cancel, and its request fails with `:canceled`. The calls that never wait still work in a canceled task. In a test's simulated time, Stet doesn't switch tasks there, so give such a worker a `tasks.yield_now()`.
- **Each `with Memory` is one heap,** and calls go to the nearest. Using a lease or a queue under another heap's `with` panics. But a number doesn't say which heap it's from, so `cancel` there would cancel that heap's request of the same number.

demo/main.stet shows a large job starve without claims, and then get served with them. Build it with `stet build demo/main.stet -o tmp/demo`, and run `tmp/demo`. It prints reports like this one:

    360 of 1000 bytes in use, 1 waiting
    #16 needs 700 bytes, overtaken 9 times, has claimed 300..1000
      waits on #22 at 360..420

### Reports
A report lists its `waiters`, oldest first. `report.blocks_of(waiter)` gives the blocks that one of them is waiting on, in order of address, without copying them. So a report's memory grows with the blocks plus the waiters.

```stet
import local/fairheap { Heap, Memory }

fn main() {
  with Memory = Heap.new(100, patience: 0) {
    _held = [30, 70].map(size => fairheap.allocate(size))
    _jobs = [40, 50].map(size => fairheap.request(size))

    report = fairheap.report()
    for waiter in report.waiters {
      numbers = report.blocks_of(waiter).map(block => block.number)
      Console.print("{waiter.number} waits on {numbers}")
    }
  }
}
```

    3 waits on [1, 2]
    4 waits on [2]

In print, a waiter that waits on more than ten blocks, and on exactly the same ones as an older waiter, gets one line in their place. It names the oldest such waiter:

    #13 needs 64 bytes, overtaken 0 times, is behind other claims
      waits on the same blocks as #12

Every other list is printed in full. So **the text can still grow with the blocks times the waiters,** if they wait on long lists that differ, even by one block. To watch such a heap, print what you need from the data.

### Resizing a block
A holder that learns what it needs can give back the rest, or take a little more without a copy.

```stet
import local/fairheap { Heap, Memory }
import local/fairheap/allocator { NoRoom }

fn main() {
  with Memory = Heap.new(100) {
    var lease = fairheap.allocate(80)
    job = fairheap.request(50)  // This has to wait.
    lease.write(0, "hello")

    lease.resize(5)  // That frees 5..80, so the job gets 5..55.
    lease.resize(6) catch NoRoom(why) { Console.print("{why}") }
    job.wait().free()

    lease.resize(6)
    lease.write(5, "!")
    Console.print(lease.read(0, lease.block.size).utf8_lossy())
  }
}
```

    block 1 has no room to grow to 6 bytes
    hello!

- The block keeps its number, its offset and its bytes, and stays lasting or ordinary. Only its end moves. Added bytes aren't cleared.
- To grow, it needs all of the bytes right after it to be free, and in nobody's claim. So **don't count on growing back** after a shrink, even if those bytes are still free. A resize that's refused leaves the block as it was.
- Growing counts as one overtake of each waiter, and a lasting block that grows can shut one out. Shrinking, a resize to the same size, or one that's refused counts as none.
- Shrinking never lacks room. It frees the bytes that it cuts off, and serves the waiters that then fit.

### Lasting blocks
A claim that's laid over a table or a connection's buffer would never drain. So ask for such a block as *lasting*, or mark one that you already hold, and claims keep off it.

But **lasting blocks that come and go can starve a large request, even if each is freed promptly.** The heap can't know whether one will go, so a request that they shut out claims nothing, and can't hold back new ones. In a heap of 100, a request for 95 waits for as long as each lasting block of 10 is asked for before the last is freed. Connections' buffers overlap like that. So leave room for your largest request beside the lasting blocks, wherever they may lie, and keep a block ordinary if it will soon be freed.

```stet
import local/fairheap { Heap, Memory }

fn main() {
  with Memory = Heap.new(100, patience: 0) {
    _table = fairheap.allocate(10, lasting: true)  // This goes at the top, at 90..100.
    buffer = fairheap.allocate(20)
    job = fairheap.request(80)  // It claims 10..90, and waits on the buffer.

    buffer.set_lasting(true)  // That ends the claim, so the next request needn't wait.
    fairheap.allocate(50).free()
    Console.print("{fairheap.report()}")

    buffer.free()
    Console.print("The job got {job.wait().block.size} bytes.")
  }
}
```

    30 of 100 bytes in use, 30 of them lasting, 1 waiting
    #3 needs 80 bytes, overtaken 1 time, is shut out
      waits on #2 at 0..20, which is lasting
      waits on #1 at 90..100, which is lasting
    The job got 80 bytes.

- A block that's asked for as lasting goes at the highest offset that it may use, so that such blocks don't cut the heap up. But a claimant whose stretch has emptied gets that stretch. A mark never moves a block.
- Marking a block as lasting ends each claim that it reaches into. Those requests keep their place in line, their deadline and their count of overtakes, and claim again in their turn. Making a block ordinary ends no claim.
- A request is *shut out* if the lasting blocks alone leave no stretch as long as it. It goes on waiting with no claim, and those behind it claim as if it weren't there.
- A lasting block is read, written, sent and freed as any other, and stays lasting through a queue.
- A report has the bytes in lasting blocks as `lasting`, and `report.is_lasting(block)` says which blocks they are. A waiter that's shut out has `is_shut_out`, and its blocks are all the lasting ones. Test that before its `standing`, which is `behind_claims` for any waiter that has no stretch.

**Lasting blocks can shut a request out forever,** so give a large request a time limit. **Marking again and again can keep moving its claim,** and starve it too.

### Passing blocks between threads
A `Queue` carries blocks from any number of senders to any number of receivers, without copying their bytes. They arrive in the order sent, each at one receiver. A heap can have several queues.

```stet
import cores
import local/fairheap { Heap, Memory, Queue }

fn main() {
  with Memory = Heap.new(16) {
    queue = Queue.new()
    cores.each(2, thread => if thread == 0 {
      for number in 0..5 {
        lease = fairheap.allocate(6)  // This waits if the receiver is behind.
        lease.write(0, "item {number}")
        queue.send(lease)
      }

      queue.close()
    } else {
      while queue.receive() is some(lease) { Console.print(lease.read(0, 6).utf8_lossy()) }
    })
  }
}
```

| Call | What it does |
|-|-|
| `Queue.new()` | Makes a queue, which tasks and threads then borrow. When its owner drops it, even by a panic in a unit of work, the blocks still in it are freed. |
| `queue.send(lease)` | Adds the block, and never waits. If the queue is closed, it frees the block and fails with `QueueClosed`. |
| `queue.receive(timeout)` | Waits for the oldest block, and returns its `Lease`, or none once the queue is closed and empty. It fails with `NotReceived` at the timeout, at the task's deadline or when the task is canceled, and then takes nothing. |
| `queue.close()` | Refuses any more sends. Receivers still get what's left. |

A queued block is live, and shows in reports. A claimant may be waiting on it, so a receiver that waits for memory shouldn't wait forever.

### Without threads
The module `allocator` has the same rules with no lock, clock or bytes, for sharing out offsets from an event loop. Each `free`, `cancel` or `set_lasting(block, lasting)` returns the blocks of the waiters that it has served. `request(size, lasting: true)` asks for a lasting block. `resize(block, size)` returns the resized `block`, and the waiters' blocks as `served`. Go on with that block, since one whose size is out of date isn't live. But an old copy is good again if the block returns to that size, and can then free it. `resize`, `set_lasting` and `is_lasting(block)` fail with `NotLive` where `free` would. If the capacity and every size are multiples of some alignment, so is every offset. It only needs `may use tasks`, and only to give each allocator an identity, so that it can refuse another's blocks. An `Allocator` can't be copied.

```stet
import local/fairheap/allocator { Allocator }

fn main() {
  var heap = Allocator.new(100)
  :served(first) = heap.request(60) else panic("the heap is empty")
  :waiting(number) = heap.request(50) else panic("only 40 bytes are free")
  resized = heap.resize(first, 55)
  for block in resized.served + heap.free(resized.block) {
    Console.print("request {number} now has {block.size} bytes at {block.offset}")
  }
}
```

## Speed
A request, a free or a resize that makes or ends no claim takes constant time on average, and logarithmic time in the waiters, claims and lasting blocks if there are any. Making a claim is the slow step, as it looks at every hole, and at every gap between claims and lasting blocks, while it holds the lock. Ending one passes over the blocks in its stretch, and moves the later claims down their list. If a heap is so full that most requests claim, raise its patience.

That goes for lasting blocks too, and for marks, except that placing a lasting block looks at every hole. No call passes over the lasting blocks or the requests that they shut out, unless it makes a claim or a report.

Waiters that arrive together run out of patience together, and one call then makes all of their claims. With 1,000 waiters, that call took 0.5 s among 10,000 holes, and 6 s among 100,000. No other thread can use the heap meanwhile.

The heap reads the clock on each call only while some waiter has a time limit. It keeps those limits in order, so a call looks at the overdue ones and not the rest.

A block that's sent to an empty queue wakes all of that queue's waiting receivers, and those that don't get it go back to sleep.

A report copies the list of live blocks under the lock. Outside it, it repeats the search for each waiter that has no claim.

bench/main.stet gave these times on a shared machine with four cores:

| Work | Time |
|-|-|
| A free and a request, among 100, 10,000 or a million live blocks | 0.13, 0.17 or 0.7 µs |
| The same in a full heap, with 64, 1,000 or 10,000 requests, about half of them waiting | 0.7, 3 or 16 µs |
| Shrinking a block and growing it back, among 100 or a million live blocks | 0.1 or 0.5 µs |
| The same for a lasting block, among 100 or 100,000 of those | 0.5 or 0.9 µs |
| A claim, among 1,000 or a million holes | 22 µs or 90 ms |
| A request and a free, past 100 or 100,000 lasting blocks and as many requests that are shut out | 0.06 or 0.1 µs |
| The same for a lasting block | 0.3 or 0.4 µs |
| `allocate` and a drop, on one thread or on four at once | 0.12 or 0.3 µs |
| The same, when four threads have room for only one | 3 to 10 µs |
| `allocate` and a drop on one thread, past one or 10,000 waiters with time limits | 0.15 or 0.18 µs |
| A block allocated, sent, received and freed, with one or 1,000 receivers waiting | 0.6 or 100 µs |

## What's proved
### Who gets which bytes
These hold for an `Allocator` after any calls, including the one inside a `Heap`. The claims are in allocator.stet, proved.stet and internals/space.stet.
- **No two live blocks share a byte,** and each lies inside the heap. A block has the size that was asked for, and stays live until it's freed or resized. `free` refuses just the blocks that aren't live, and a call that fails changes nothing.
- **No new block is placed inside another request's claim,** for as long as that claim lasts. Claims never overlap each other.
- **A resize moves only the block's end.** The block gets the size that was asked for, keeps its number and offset, and stays lasting or ordinary. Every other block stays as it is. A resize to the same size changes nothing.
- **No block grows into a claim.** A resize is refused for just three reasons, and says which: the block isn't live, the size is bad, or a byte that it would add is outside the heap, in a block or in a claim. So shrinking never lacks room.
- **A claimant is served as soon as its stretch is empty.** It keeps its claim until it's served or canceled, or a block in its stretch is marked as lasting.
- **Nobody waits while there's room** that's free and in nobody else's claim. A waiter stays in line until a call returns its block, or it's canceled.
- **After `cancel`, a request holds no bytes and leaves no claim,** then or after any later call. Canceling a *task* is different: its request stays in line, with any claim, until that task next runs.
- **A new claim has the fewest live bytes** of any stretch of its size outside the other claims and the lasting blocks. The search gives up only if there's no such stretch.
- **No claim has a byte of a lasting block.** So a request that's shut out has no claim, and keeps nobody from room.
- **A block is lasting just if it was asked for as one or marked as one,** and hasn't been made ordinary since. A mark frees and moves no block, and a waiter stays in line unless the mark serves it. A mark is refused just if the block isn't live, and changes nothing if the block is already that kind.
- **The search for a lasting block's place finds the highest room** outside the claims.
- **`Allocator.report` lists just the waiters,** each with its size and its claim. For one that has claimed a stretch or would claim one, it lists exactly the live blocks in that stretch. It also gives exactly the lasting blocks, says just who is shut out, and lists all of those blocks for each of them.

### The blocking heap
For a `Heap`, the proofs cover the steps that it takes under its lock, and a lease's bounds. **That `allocate`, `report` and its other calls give you what the allocator decided is only tested.** The claims are in fairheap.stet and queues.stet.
- **A waiter has its answer as soon as it leaves the line,** and no sooner. The answer is a block with its own number, or else a cancel or a timeout, and then it holds nothing.
- **Overdue requests are ended.** Each request, free, resize, mark, cancel or report, and the start and end of each wait for room, reads the clock if any waiter has a deadline. Whoever is overdue then is left with no place in line, no block and no claim. Nobody else is timed out with them, and a waiter keeps its deadline while it's in line.
- **A request that's withdrawn leaves nothing behind.** It gives up its place and its claim, or frees the block that it was served. A wait that ends without a block gives up its place and its claim too. The heap keeps no record of a request once its wait has ended.
- **A lease reads and writes only inside its own block.** A write changes no other byte, and a mark or a resize changes none.
- **Freeing or resizing a block frees no other.** If a resize is refused, the lease has the same block, and that's still live.
- **A queue keeps its order.** A block goes in at the back, unless the queue is closed, and the oldest comes out first. The queue ends only when it's closed and empty. Adding, taking and closing free no block, and change no other queue. Discarding a queue frees its blocks, and no others.

The proofs are about calls that return, so they don't rule out a panic or a call that never ends. A few facts are checked on every call instead, where a bug would panic and not misplace a block: that a waiter who's chosen does fit, that the recorded sizes of the holes and of the longest stretch left to claim aren't too large, that a new lasting block overlaps no other, and that a request claims only when no unclaimed hole would hold it.

## What's only tested
- **Order.** Which waiter is served first, how often each has been overtaken by requests and by blocks that grow, and when it claims. So it's only tested that nobody starves on the terms at the top of this page, that a request that's shut out keeps nobody from a claim, that one that loses its claim keeps its place and its overtakes, and when a lasting block gets its claimed stretch and not the highest room. tests/allocator/model.tests compares all of that with a plain heap that has an owner for each byte. tests/allocator/workload.tests serves a large job past blocks that stay, in 60 drawn runs.
- **The rest of a report,** against the same model: its order, the bytes in use and in lasting blocks, `is_lasting`, which stretch a waiter would claim, the blocks of one that's behind other claims, and which lists are printed in full. test/reports.stet checks its memory.
- **That each allocator and heap has its own identity,** by which it refuses another's blocks, leases and queues, and a wait or a drop of another's waiting request. So is the alignment of offsets.
- **That a `Heap`'s calls pass on what you ask, and what the allocator answers.** So it's only tested that a lease has the size and kind that you asked for, that its resize is refused only when the allocator's is, that `cancel` reaches the request that you name, and that `fairheap.report()` shows what `Allocator.report` would.
- **That a lease reads back what it wrote,** at the same place, whatever other blocks come and go. So is that a block stays lasting through a queue.
- **That a resized lease is freed at its new size,** by a drop, a queue or a panic. test/stopped.stet stops a worker in the middle of its resizes.
- **Expiry.** That a wait gives the heap the right deadline, fails with `:timed_out` once it has expired, and that a call ends the overdue requests before it does its own work. tests/heap/expiry_model.tests draws waiters whose core is stalled, and test/overdue.stet stalls a real one.
- **That a sent block is received once or freed once.** The proofs cover each step under the lock, but not that `send`, `receive` and the drops take those steps, or that receivers wake and give up when they should. Those are tested against plain lists, in many simulated orders with closes, deadlines, cancels and panics, and on real threads.
- **That a worker that never has to sleep hears its cancel.** test/busy.stet tries each way of asking, on real threads.
- **Waiting.** That a timeout, a deadline, a canceled task or a panic withdraws the request, that a wait fails with `:canceled` when `cancel` has returned true, that a lease's block is freed when it's dropped and no sooner, that a shrink wakes a waiter that it serves, and that a free wakes just the waiters that it serves. These are tested in simulated time. Frees, resizes, deadlines and cancels also race each other, in many simulated orders and on real threads. Stet's runtime may wake a thread for another's signal, and that thread goes back to sleep. On real threads, each sleeper was woken by about one in 500 of the frees that served someone else.
