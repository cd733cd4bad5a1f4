# Reviews

## 2027-01-07, second review, at 1fb4549
**One bug was found.** Four more limits are listed for the owner to decide.

### Bug: a worker that keeps finding room never hears that it's canceled
```stet
import cores
import tasks
import local/fairheap { Heap, Memory }

data BadJob {}

fn main() {
  with Memory = Heap.new(100) {
    cores.each(2, thread => if thread == 0 {
      _ = tasks.sleep(50ms)
      fail BadJob {}  // This cancels the other thread.
    } else {
      loop { fairheap.allocate(10).write(0, "job") }
    })
  }
}
```
- **The right answer:** soon after 50 ms, `allocate` fails with `:canceled`, and the program ends with `BadJob`. README.md says that `allocate` fails "on a cancel", its comment says "when the task or the request is canceled", and NOTES.md says that a wait that begins in a canceled task fails with `:canceled`. Stet lets code that never waits miss a cancel, but a loop around `queue.receive` or std's `semaphore.with_permit` stops at 50 ms, though neither has to sleep.
- **What it did:** it ran until it was killed after 60 s, and never reported `BadJob`. In a run that counted them, the worker was given 9 million blocks in 3 s.
- The same happens under `tasks.cancel_when`. Under `sockets.until_signal`, such workers ignore SIGTERM until the grace period runs out and the runtime ends the process. A task's deadline does stop the loop, and so does a cancel if the heap is full enough to make it wait.

### What was tried
All of it ran in scratch projects, and only the bug above went wrong.
- Busy loops around `allocate` and `receive`, ended by a deadline, a cancel or another thread's failure. Loops that poll with a timeout of 0s let the other tasks run.
- Threads from `cores.map`, and 40 from `cores.with_threads` that fed a queue.
- Three threads that kept the lock busy with reports, or with reads or writes of 4 MB. A fourth never took over 11 ms to allocate and free.
- 100,000 tasks sharing a heap, 50,000 claimants that expire together, and 10,000 receivers. Two million expired requests and dropped queues left memory flat.
- The commit before resizing gave the same blocks and reports for 150,000 drawn calls, and its benchmark showed no slowdown beyond this machine's noise.
- `allocator` with only `may use tasks`, for 900,000 drawn steps with resizes. Offsets stayed aligned, and no request waited more than 220 steps.

### For the owner to decide
README.md or NOTES.md names each of these.
1. **A claim can deadlock a heap that's 99% free.** In a heap of 1,000, two workers each take 10 bytes for input, then 10 for output, and free both. A third asks for 1,000. Once it has claimed, one worker holds its input and waits for its output, and all three wait until a deadline. With a patience too high to reach, all finish in 0.4 s. The README says not to wait forever while holding a lease, but two blocks for one job is an ordinary need. Should a holder be able to ask for both at once?
2. **A request can time out beside free room that nobody claims.** In a heap of 100 with patience 0 and 60 held, a claimant for 100 expires at 50 ms while its core computes for 1 s. Another thread asks for 10 at 20 ms, with a timeout of 500 ms. It fails at 520 ms, though those bytes have been free and unclaimed for 470 ms.
3. **Many lasting blocks take quadratic time.** Placing 10,000 took 0.16 s, and 100,000 took 22 s, with 7 s more to free them. The README suggests them for connections' buffers, of which a server may have that many.
4. **`cancel(number)` under another heap's `with` cancels a stranger's request.** Given the outer heap's #2, it returned true and canceled the inner heap's #2, and the outer one went on waiting. A lease or a queue panics at the same mistake.

## 2027-01-07, at 8b7cd5a
**No bug was found.** Five limits could hurt a user, and are listed below for the owner to decide.

### What was tried
All of it ran in a separate project that imports the package.
- The README's five samples build and print what it says. That project also passes `stet prove` and `stet release`.
- 600,000 drawn requests, frees, resizes, marks and cancels, each followed by a report, were checked against NOTES.md by a script that shares no code with the package. The heaps had from 1 byte to nearly 2^56, and up to 163 waiters.
- Waits had negative, huge and nearly endless timeouts. Others ran in a cleanup, in `uncanceled` or in `isolated`, before and after a deadline or a cancel.
- Workers on four threads were stopped by a CPU limit in 14 mixes of calls, and others by a memory limit. Some panicked with a resized lease that had come through a pool or a shared value. No byte or waiter was left behind.
- 24 tasks on six threads allocated, resized, marked, sent and canceled at once, with deadlines of microseconds. Every block kept its bytes, and the heap ended empty.

### For the owner to decide
1. **A canceled task's request keeps its claim until that task next runs.** In a heap of 100 with patience 0, a thread holds 60, and a task on another core waits for 100. At 50 ms its sibling calls `tasks.cancel_siblings()`, and then computes for 1 s. At 300 ms the report still shows the claim, and a request for 10 times out beside 40 free bytes. Freeing the 60 then hands the canceled task all 100, which it gives back once it runs. SPEC.md says that a canceled request holds no bytes and leaves no claim, and this is what was mended for expiry. It isn't counted as a bug, since the request itself wasn't canceled, and I found no way in Stet to ask whether another task has been. `fairheap.cancel(number)` takes effect at once. Is that enough?
2. **Lasting blocks can starve a large request even if each is freed promptly.** In a heap of 100, a request waits for 95, while lasting blocks of 10 come and go, each asked for before the last is freed. It's still shut out after a million of them. With ordinary blocks it's served after 33. The README does warn that lasting blocks can shut a request out forever, but its opening promises no starvation "so long as every block is freed in time", and it suggests lasting blocks for connections' buffers, which overlap like this. Should a new lasting block have to wait for a request that's out of patience?
3. **One small request can take many seconds.** With 100,000 holes of 64 bytes, and 2,000 requests for 128 that arrived together, the 32nd request for one byte took 12 s, as it made all of their claims. In a `Heap` that's under the lock, so no other thread could free a block or time out meanwhile. The README gives this cost. Should there be a bound on it?
4. **A report can need far more memory than the heap.** With 10,000 lasting blocks and 5,000 requests that they shut out, in a heap of 1.3 MB, one report took 2.8 s and 1.9 GB, since each waiter gets its own list of blocks. That's just when someone would ask for a report. The README mentions the lists, but not their size.
5. **Without threads, an old copy of a block can free it again.** A block of 80 is resized to 10 and back to 80. Freeing the first copy then succeeds, though it was refused while the size was 10. NOTES.md says so, but the README doesn't, and a caller that counts on `NotLive` to catch a stale copy would free a block that's in use.
