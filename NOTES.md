# Notes

## Open questions about the spec
None.

## Rules that must always hold
1. No two live blocks share a byte, and every block lies inside the heap.
2. No new block is placed inside a stretch that another request has claimed, and no block grows into one. No claimed stretch has a byte of another claim, or of a lasting block.
3. A request that has been overtaken often enough claims the stretch with the fewest live bytes that could hold it, once each older waiter has a claim or is shut out, and the claims and lasting blocks leave it a stretch.
4. A claimant is served as soon as its stretch is empty, unless it was served elsewhere sooner. Until then its claim ends only if it's canceled or expires, or a block in its stretch is marked as lasting.
5. Nobody waits while there's room that they may use. A request is shut out if the lasting blocks alone leave no stretch as long as it, and it then keeps nobody from room or from a claim.
6. A request that's canceled or has expired holds no bytes and leaves no claim behind, and no later call serves it or shows it.
   - If `cancel` returns true, the wait fails with `:canceled`, even if its time runs out before its task next runs.
   - Once its wait has begun, a request expires at the earlier of its timeout and its task's deadline, whether or not its task gets to run.
   - A canceled task stops getting blocks within a few milliseconds, whether or not it ever has to wait for room, and its request fails with `:canceled`. The calls that never wait still work in it.
7. A free signals only the threads that it has served. Stet's runtime may now and then wake another, which goes back to sleep.
8. The report shows exactly the blocks that each waiter is still waiting on. Its memory grows with the blocks plus the waiters, and never with their product.
9. An allocator frees only its own live blocks. It refuses another's, even one with the same number, offset and size. It refuses a block whose size is out of date as it does a freed one.
10. A block that's sent is received exactly once or freed exactly once, never both and never neither.
11. A resize never moves a block, and changes none of the bytes that it keeps, nor any of another block's. One that's refused leaves the block as it was, and still its holder's.
12. Placing, marking, resizing or freeing a lasting block takes no time in proportion to the other lasting blocks, unless the call makes a claim.

## Other rules
- The oldest waiter that has no claim and isn't shut out claims next. If the other claims, alone or with the lasting blocks, leave it no stretch that's long enough, it waits for one of them to end, and nobody behind it claims first, even if there's room for a shorter stretch. Otherwise small claims could starve it as small blocks did.
- A request that loses its claim to a mark, or is no longer shut out, may have to wait behind younger claims, which stay where they are.
- A stretch is exactly as long as its request. Of a block that crosses its edge, only the bytes inside count as its live bytes, but the claimant waits for the whole block.
- A claimant that's served "elsewhere" may get room that overlaps its own stretch.
- Freed room goes first to the claimants whose stretches it empties, and then to the oldest waiter that fits. The bytes that a shrink cuts off are freed in the same way, so a waiter that they serve overtakes the older ones.
- A block can't grow into a claim even if the claimant is already waiting on it. It may still grow past the claim's end, if it adds no claimed byte.
- A resize of a block that isn't live is refused for that, whatever size it asks for.
- A request gets its block or its place in line before any other task runs. The others on its core may then run before it returns, even if there was room, and they see that block as live.
- A request is served when its block is placed, even if its thread hasn't woken yet. From then on a lasting block is lasting, and `cancel` has no effect. But a task that's canceled or past its own deadline gives such a block back, and fails.
- A call ends all the overdue requests together, and serves those that they held up, before it does its own work. A mark or a resize does so even if it leaves its block as it was, and those that it serves may take the bytes that the block would have grown into.
- An expired request fails with `:timed_out`, even if its task has been canceled too by the time that it runs. Stet doesn't say when a task was canceled, so the heap can't tell which came first. A wait that begins in a canceled task fails with `:canceled`.
- For a request without a claim, the report gives the blocks in the stretch that it would claim now. If the claims leave it no stretch, the report gives the blocks that hold up those claims, and no lasting block.
- A printed report writes every number without commas.
- A task that's canceled or past its deadline can still send, but it receives nothing, even if a block is there or the queue has ended.
- Closing a queue again does nothing. Which of several waiting receivers gets a block isn't specified.
