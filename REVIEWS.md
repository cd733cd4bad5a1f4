# Reviews

## 2027-01-07, at 8b7cd5a
**No bug was found.** Five limits could hurt a user, and are listed below for the owner to decide.

### What was tried
All of it ran in a separate project that imports the package.
- The README's five samples build and print what it says. That project also passes `stet prove` and `stet release`.
- 600,000 drawn requests, frees, resizes, marks and cancels, each followed by a report, were checked against NOTES.md by a script that shares no code with the package. The heaps had from 1 byte to nearly 2^56, and up to 163 waiters.
- Waits had negative, huge and nearly endless timeouts. Others ran in a cleanup, in `uncanceled` or in `isolated`, before and after a deadline or a cancel.
- Workers on four threads were stopped by a CPU limit in 14 mixes of calls, and others by a memory limit. Some panicked with a resized lease that had come through a pool or a shared value. No byte or waiter was left behind.
- 24 tasks on six threads allocated, resized, marked, sent and canceled at once, with deadlines of microseconds. Every block kept its bytes, and the heap ended empty.

### For the owner to decide
1. **A canceled task's request keeps its claim until that task next runs.** In a heap of 100 with patience 0, a thread holds 60, and a task on another core waits for 100. At 50 ms its sibling calls `tasks.cancel_siblings()`, and then computes for 1 s. At 300 ms the report still shows the claim, and a request for 10 times out beside 40 free bytes. Freeing the 60 then hands the canceled task all 100, which it gives back once it runs. SPEC.md says that a canceled request holds no bytes and leaves no claim, and this is what was mended for expiry. It isn't counted as a bug, since the request itself wasn't canceled, and I found no way in Stet to ask whether another task has been. `fairheap.cancel(number)` takes effect at once. Is that enough?
2. **Lasting blocks can starve a large request even if each is freed promptly.** In a heap of 100, a request waits for 95, while lasting blocks of 10 come and go, each asked for before the last is freed. It's still shut out after a million of them. With ordinary blocks it's served after 33. The README does warn that lasting blocks can shut a request out forever, but its opening promises no starvation "so long as every block is freed in time", and it suggests lasting blocks for connections' buffers, which overlap like this. Should a new lasting block have to wait for a request that's out of patience?
3. **One small request can take many seconds.** With 100,000 holes of 64 bytes, and 2,000 requests for 128 that arrived together, the 32nd request for one byte took 12 s, as it made all of their claims. In a `Heap` that's under the lock, so no other thread could free a block or time out meanwhile. The README gives this cost. Should there be a bound on it?
4. **A report can need far more memory than the heap.** With 10,000 lasting blocks and 5,000 requests that they shut out, in a heap of 1.3 MB, one report took 2.8 s and 1.9 GB, since each waiter gets its own list of blocks. That's just when someone would ask for a report. The README mentions the lists, but not their size.
5. **Without threads, an old copy of a block can free it again.** A block of 80 is resized to 10 and back to 80. Freeing the first copy then succeeds, though it was refused while the size was 10. NOTES.md says so, but the README doesn't, and a caller that counts on `NotLive` to catch a stale copy would free a block that's in use.
