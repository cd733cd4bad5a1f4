# Notes

## Open questions about the spec
None.

## Rules that must always hold
1. No two live blocks share a byte, and every block lies inside the heap.
2. No new block is placed inside a stretch that another request has claimed, and no block grows into one.
3. A request that has been overtaken often enough claims the stretch with the fewest live bytes that could hold it, once each older waiter has a claim or is shut out, and the claims and lasting blocks leave it a stretch.
4. A claimant is served as soon as its stretch is empty, unless it was served elsewhere sooner. Nobody waits while there's room that they may use.
5. A canceled or expired request holds no bytes and leaves no claim behind. If `cancel` returns true, the wait fails with `:canceled`, even if its time runs out before its task next runs.
6. A free signals only the threads that it has served. Stet's runtime may now and then wake another, which goes back to sleep.
7. The report shows exactly the blocks that each waiter is still waiting on. Its memory grows with the blocks plus the waiters, and never with their product.
8. An allocator frees only its own live blocks. It refuses another's, even one with the same number, offset and size. It refuses a block whose size is out of date as it does a freed one.
9. No call made after a request has expired serves it, shows it, or keeps anyone out of its stretch. Once its wait has begun, a request expires at the earlier of its timeout and its task's deadline, whether or not its task gets to run.
10. A block that's sent is received exactly once or freed exactly once, never both and never neither.
11. No claimed stretch ever has a byte of a lasting block.
12. A request that's shut out keeps nobody from room or from a claim. It's shut out if the lasting blocks alone leave no stretch as long as it.
13. A claim ends only when its request is served, is canceled or expires, or a block in its stretch is marked as lasting.
14. A resize never moves a block, and changes none of the bytes that it keeps, nor any of another block's.
15. A resize that's refused leaves the block as it was, and still its holder's.
16. A canceled task stops getting blocks within a few milliseconds, whether or not it ever has to wait for room. Its request fails with `:canceled`, and leaves no bytes or claim behind. The calls that never wait still work in it.
17. Placing, marking, resizing or freeing a lasting block takes no time in proportion to the other lasting blocks, unless the call makes a claim.

## Other rules
- "Often enough" is the heap's `patience`, 32 unless its maker says otherwise. A request is overtaken each time that a later one gets a block while it waits, and each time that a block grows. With 0, it claims as soon as it has to wait.
- Claims never overlap, and the oldest waiter that has none and isn't shut out claims next. If the other claims, alone or with the lasting blocks, leave it no stretch that's long enough, it waits for one of them to end, and nobody behind it claims first, even if there's room for a shorter stretch. Otherwise small claims could starve it as small blocks did.
- A request whose claim is ended by a mark keeps its place in line, its deadline and its count of overtakes. Younger claims stay where they are, so it may have to wait behind them. So may one that's no longer shut out.
- For a request without a claim, the report gives the blocks in the stretch that it would claim now. If the claims leave it no stretch, the report gives the blocks that hold up those claims, and no lasting block. If it's shut out, the report gives every lasting block.
- A request that's shut out has `is_shut_out` in the report, and its `standing` is `behind_claims`, as for any other that has no stretch. A fourth case of `Standing` would break each program that matches on the three.
- A printed report writes every number without commas.
- A number that's given to `cancel` means the nearest heap's request of that number.
- A stretch is exactly as long as its request. Of a block that crosses its edge, only the bytes inside count as its live bytes, but the claimant waits for the whole block.
- "Elsewhere" may overlap the claimant's own stretch, though never another's.
- A block that's asked for as lasting goes at the highest offset that it may use, unless its request has a claim and that stretch has emptied. It's lasting from the moment that it's placed, even if its thread hasn't woken yet.
- Asking whether a freed block, or another heap's, is lasting is refused as marking it is.
- A free byte in a claimed stretch is no room for a block to grow into, even for a block that the claimant is already waiting on, or one that gave that byte up. A block that's in a claim may still grow past the claim's end, if it adds no claimed byte.
- The bytes that a shrink cuts off are freed as a block's are. So a waiter that they serve overtakes the older ones, though the shrink itself doesn't.
- A block that's resized back to an earlier size is equal to what it was then, so that copy of it is good again.
- A resize of a block that isn't live is refused for that, whatever size it asks for.
- Freed room goes first to the claimants whose stretches it empties, and then to the oldest waiter that fits.
- A request for less than a byte, or for more than the whole heap, is refused at once.
- `cancel` has no effect on a request that has been served, even if its thread hasn't woken yet. But a task that's canceled or past its own deadline gives such a block back, and fails.
- A request gets its block or its place in line before any other task runs. The others on its core may then run before it returns, even if there was room, and they see that block as live.
- A call ends all the overdue requests together, and serves those that they held up, before it does its own work. A mark or a resize does so too, even if it leaves its block as it was. Those that it serves may take the bytes that a block would have grown into. A request that only an expired claim kept waiting still expires, if no call comes before its own time is up.
- An expired request fails with `:timed_out`, even if its task has been canceled too by the time that it runs. Stet doesn't say when a task was canceled, so the heap can't tell which came first. A wait that begins in a canceled task fails with `:canceled`.
- A task that's canceled or past its deadline can still send, but it receives nothing, even if a block is there or the queue has ended.
- Closing a queue again does nothing. Which of several waiting receivers gets a block isn't specified.
- A new block isn't cleared. It holds zeros, or what an earlier block left there.
