// The heap's rules, with no threads, clock or bytes. Use it by itself to share out a range of
// offsets from an event loop, such as a file's or a GPU buffer's.
//
// A request that doesn't fit waits in line. A later `free`, `cancel`, `resize` or `set_lasting`
// returns its block, so the caller knows exactly whom to wake. For a deadline, call `cancel` when
// the time is up.

pub module

import ./internals/line { Line, Position }
import ./internals/space { Space }
import ./internals/stretches
import ./report { LineEntry, Report, Snapshot }

pub const default_patience = 32

pub type Block = space.Block
pub type Stretch = stretches.Stretch

// A request's number is also its block's. Numbers count up from 1, and are never used again.
pub type Outcome = served(Block) | waiting(Int)

// The block that its holder goes on with, and the blocks of the waiters that the resize has served.
pub data Resized { block: Block, served: List<Block> }

// No wait could help such a request.
pub data BadSize { size: Int, capacity: Size }

// The block can't grow to `size` now, since the bytes after it aren't all free and unclaimed.
pub data NoRoom { number: Int, size: Size }

// The block has been freed already, has another size now, or isn't this allocator's.
pub data NotLive { number: Int }

// The request has been served or canceled already, or was never made.
pub data NotWaiting { number: Int }

pub BadSize is Shown {
  fn text(self) -> Text { "asked for {@size} bytes, but a block has 1 to {@capacity}" }
}

pub NoRoom is Shown {
  fn text(self) -> Text { "block {@number} has no room to grow to {@size} bytes" }
}

pub NotLive is Shown {
  fn text(self) -> Text { "block {@number} isn't live" }
}

pub NotWaiting is Shown {
  fn text(self) -> Text { "request {@number} isn't waiting" }
}

// Between calls, no waiter fits anywhere that it may go. It can't be copied, since both copies
// would hand out the same bytes, and take back each other's blocks.
pub unique type Allocator {
  patience: Size,
  internal readonly space: Space,
  line: Line = Line.new(),
  last_number: Int = 0,
}
  claim @last_number >= 0 and @space.is_sound() and @line.is_older_than(@last_number + 1)
  // Each claim belongs to a waiter, and is as long as its request.
  claim claims_agree(@space, @line)
  claim every number: Int {
    if @line.wish_of(number) is some(wish) and wish.claimed is some(stretch) {
      stretch.size() == wish.size
    }
  }
  claim every number: Int {
    if @line.wish_of(number) is some(wish) { wish.size > 0 }
  }
  // A waiter has no block, and nor has a request that's yet to be made.
  claim every block: Block {
    if @space.is_live(block) {
      block.number <= @last_number and @line.wish_of(block.number) is none
    }
  }
  // Nobody waits while there's room that they may use. That's true of a new allocator too.
  claim every pub method {
    if (old self).nobody_fits() { @nobody_fits() }
  }
  // A request that's gone never comes back.
  claim every pub method {
    every number in 1..(old self).next_number() {
      if (old self).has_no_trace_of(number) { @has_no_trace_of(number) }
    }
  }

// A waiter claims a stretch once it has been overtaken `patience` times. It's overtaken whenever a
// later request is served, and whenever a block grows.
pub fn Allocator.new(capacity: Size, patience: Size = default_patience) -> Allocator uses tasks {
  claim result.capacity() == capacity and result.next_number() == 1
  claim every block: Block { not result.is_live(block) }
  claim every number: Int { not result.is_waiting(number) }
  claim result.nobody_fits()

  Allocator { patience, space: Space.new(capacity) }
}

// Asks for a block, and joins the line if there's no room for it. A lasting one goes at the highest
// offset that it may use, unless it has claimed a stretch and that empties.
pub fn Allocator.request(edit self, size: Int, lasting: Bool = false) -> Outcome fails BadSize {
  spec number = (old self).next_number()

  claim fails == not 1 <= size <= @capacity()
  claim if fails { identical(self, old self) } else { @next_number() == number + 1 }
  claim if succeeds {
    match result {
      :served(block) => block.number == number and block.size == size and not @is_waiting(number)
      :waiting(given) => given == number and @size_wanted(number) == size
    }
  }

  claim every block: Block {
    if succeeds {
      @is_live(block) == ((old self).is_live(block) or result == :served(block))
    }
  }

  claim every other: Int { other == number or @keeps_waiting(old self, other) }
  claim if succeeds and result is :waiting(_) { @wants_lasting(number) == lasting }
  claim every block: Block {
    if succeeds {
      @has_lasting(block)
        == ((old self).has_lasting(block) or (lasting and result == :served(block)))
    }
  }

  // No new block is placed inside a claimed stretch.
  claim every claimant: Int {
    if succeeds and result is :served(block) and (old self).claim_of(claimant) is some(stretch) {
      block.avoids(stretch)
    }
  }

  if not 1 <= size <= @space.capacity { fail BadSize { size, capacity: @space.capacity } }

  @last_number += 1
  placed = @space.allocate(@last_number, size, lasting)
  if placed is not none { @line.count_overtake() } else { @line.join(@last_number, size, lasting) }

  // No room has been freed, so nobody can be served, but some may now be due a claim.
  prove every room: Stretch {
    if placed is none and room.size() == size { not @space.may_use(@last_number, room) }
  } by {
    if @space.may_use(@last_number, room) {
      space.no_room_is_missed(@space, @last_number, none, room)
    }
  }

  prove if (old self).nobody_fits() { @nobody_fits() }
  spec before = self
  while @try_claim(ahead_of: none) {
    invariant @has_only_claimed(before)
    invariant if before.nobody_fits() { @nobody_fits() }
  }

  if placed is some(block) { :served(block) } else { :waiting(@last_number) }
}

// Frees a block, and returns the blocks of the waiters that this has served.
pub fn Allocator.free(edit self, block: Block) -> List<Block> fails NotLive {
  claim fails == not (old self).is_live(block)
  claim if fails { identical(self, old self) }
  claim every other: Block {
    if succeeds {
      @is_live(other) == (result.has(other) or (other != block and (old self).is_live(other)))
    }
  }

  claim if succeeds { @has_only_served(old self, result) }
  claim if succeeds { @keeps_marks(old self, result, but_for: block) }

  if not @space.is_live(block) { fail NotLive { number: block.number } }

  // A claimant whose stretch this empties gets exactly that stretch, ahead of any older waiter. So
  // the space places those blocks itself. `serve` would end the claim, and then look for any room.
  var served = @space.free(block)
  prove every each in served {
    @line.wish_of(each.number) is some(wish)
      and wish.claimed is some(stretch)
      and each.is_at(stretch)
  }

  dismiss_served(edit @line, edit @space, served)
  proof {
    prove claims_agree(@space, @line)
    prove @has_given(old self, served)
    prove every number: Int { (old self).claim_was_kept_by(number, served) }
    prove @has_only_served(old self, served)
    prove @keeps_marks(old self, served, but_for: block)
  }

  @settle(edit served)
  served
}

// Moves a block's end, and never waits. To grow, the block takes the free, unclaimed bytes right
// after it, which overtakes every waiter. The bytes that it loses by shrinking are freed.
pub fn Allocator.resize(edit self, block: Block, size: Int) -> Resized
    fails NotLive | BadSize | NoRoom {
  claim if not (old self).is_live(block) {
    fails NotLive
  } else if not 1 <= size <= @capacity() {
    fails BadSize
  } else if size > block.size and not (old self).has_room_to_grow(block, size) {
    fails NoRoom
  } else {
    succeeds
  }

  claim if fails or size == block.size { identical(self, old self) }
  claim if succeeds { result.block.is_resized(block, size) }
  claim if succeeds { @has_resized(old self, block, result) }

  // No block grows into a claimed stretch.
  claim every claimant: Int, at: Int {
    if succeeds
        and (old self).claim_of(claimant) is some(stretch)
        and stretch.start <= at < stretch.end {
      not block.offset + block.size <= at < result.block.offset + result.block.size
    }
  }

  if not @space.is_live(block) { fail NotLive { number: block.number } }
  if not 1 <= size <= @space.capacity { fail BadSize { size, capacity: @space.capacity } }
  if size == block.size { return Resized { block, served: [] } }
  if size < block.size { @shrink(block, size) } else { @grow(block, size) }
}

// Takes a request out of line and ends its claim. Returns the blocks of the waiters that this has
// served.
pub fn Allocator.cancel(edit self, number: Int) -> List<Block> fails NotWaiting {
  claim fails == not (old self).is_waiting(number)
  claim if fails { identical(self, old self) }
  claim every block: Block {
    if succeeds {
      @is_live(block) == (result.has(block) or (old self).is_live(block))
    }
  }

  claim if succeeds { @has_canceled(old self, [number], result) }
  claim if succeeds { @keeps_marks(old self, result, but_for: none) }

  // It holds no bytes, and leaves no claim behind.
  claim if succeeds { @has_no_trace_of(number) }

  position = @line.find(number) else fail NotWaiting { number }

  var served = List<Block>()
  @dismiss(position, was_served: false)
  @settle(edit served)
  served
}

// Cancels several waiters at once. Taken one at a time, the end of one's claim could serve the
// next, or let it claim.
internal fn Allocator.cancel_all(edit self, numbers: [Int]) -> List<Block> {
  claim @nobody_fits()
  claim every block: Block {
    @is_live(block) == (result.has(block) or (old self).is_live(block))
  }

  claim @has_canceled(old self, numbers, result)
  claim @keeps_marks(old self, result, but_for: none)

  // None of them holds bytes or leaves a claim behind.
  claim every number in numbers { @has_no_trace_of(number) }

  var served = List<Block>()
  for index, number in numbers {
    invariant @last_number == old @last_number
    invariant every block: Block { @is_live(block) == (old self).is_live(block) }
    invariant every block: Block { @has_lasting(block) == (old self).has_lasting(block) }
    invariant every each in numbers[..index] { (old self).is_waiting(each) }
    invariant every other: Int {
      @line.wish_of(other)
        == if numbers[..index].has(other) { none } else { (old @line).wish_of(other) }
    }

    @dismiss(@line.find(number) else panic("each is in line"), was_served: false)
  }

  @settle(edit served)
  served
}

// Marks a block as lasting, so that claims keep off it, or as ordinary again. A claim that a
// lasting block reaches into ends, and its request keeps its place in line. Returns the blocks of
// the waiters that this has served.
pub fn Allocator.set_lasting(edit self, block: Block, lasting: Bool) -> List<Block> fails NotLive {
  claim fails == not (old self).is_live(block)
  claim if fails or (old self).has_lasting(block) == lasting { identical(self, old self) }
  claim @next_number() == (old self).next_number()
  claim every other: Block {
    if succeeds {
      @is_live(other) == (result.has(other) or (old self).is_live(other))
    }
  }

  claim if succeeds {
    @has_lasting(block) == lasting and @keeps_marks(old self, result, but_for: block)
  }

  claim if succeeds { @has_given(old self, result) }

  // The rest stay in line, and keep each claim that a lasting block doesn't now reach into.
  claim every number: Int {
    if succeeds and not has_number(result, number) {
      if lasting and (old self).claim_reaches(number, block) {
        @asks_the_same(old self, number)
      } else {
        @keeps_waiting(old self, number)
      }
    }
  }

  // No new block is placed inside a stretch that's still claimed.
  claim every claimant: Int {
    if succeeds and not (lasting and (old self).claim_reaches(claimant, block)) {
      (old self).claim_was_kept_by(claimant, result)
    }
  }

  var served = List<Block>()
  if @is_lasting(block) == lasting { return served }

  if lasting {
    @end_claims_on(block)
    @space.add_mark(block)
  } else {
    @space.remove_mark(block)
  }

  @settle(edit served)
  served
}

// Says whether a live block is lasting.
pub fn Allocator.is_lasting(self, block: Block) -> Bool fails NotLive {
  claim fails == not @is_live(block)
  claim if succeeds { result == @has_lasting(block) }

  if not @space.is_live(block) { fail NotLive { number: block.number } }
  @space.is_lasting(block)
}

// Returns how many bytes are in live blocks.
pub fn Allocator.used(self) -> Size { @space.used }

// Returns the stretch that a request has claimed, or none if it isn't waiting on a claim.
pub fn Allocator.claim_of(self, number: Int) -> Stretch? {
  @line.at(try @line.find(number)).claimed
}

// Says which blocks each waiter is still waiting on.
pub fn Allocator.report(self) -> Report {
  claim every number: Int {
    @is_waiting(number) == result.waiters.any(waiter => waiter.number == number)
  }

  claim every waiter in result.waiters {
    @size_wanted(waiter.number) == waiter.size and @claim_of(waiter.number) == waiter.claimed()
  }

  claim every waiter in result.waiters {
    if waiter.standing is :claimed(stretch) | :would_claim(stretch) {
      every block: Block {
        result.blocks_of(waiter).has(block) == (@is_live(block) and not block.avoids(stretch))
      }
    }
  }

  claim every block: Block { result.lasting_blocks.has(block) == @has_lasting(block) }
  claim every waiter in result.waiters {
    waiter.is_shut_out == @is_shut_out(waiter.number)
      and if waiter.is_shut_out { result.blocks_of(waiter) == result.lasting_blocks }
  }

  prove every number: Int {
    if @size_wanted(number) is some(size) {
      @is_shut_out(number) == (@claim_of(number) is none and size > @space.shut_out_limit())
    }
  } by {
    if @size_wanted(number) is some(size) { space.longer_is_shut_out(@space, size) }
  }

  @snapshot().report()
}

internal fn Allocator.snapshot(self) -> Snapshot {
  claim every block: Block { result.layout.blocks.has(block) == @is_live(block) }
  claim every block: Block { result.layout.has_lasting(block) == @has_lasting(block) }
  claim result.layout.lasting.shut_out_limit() == @space.shut_out_limit()
  claim every number: Int {
    @is_waiting(number) == result.line.any(each => each.number == number)
  }

  claim every each in result.line {
    @size_wanted(each.number) == each.size and @claim_of(each.number) == each.claimed
  }

  Snapshot {
    capacity: @space.capacity,
    layout: @space.layout(),
    line: @line.positions().map(position => {
      waiter = @line.at(position)
      overtaken = @line.overtaken(position)
      LineEntry { number: waiter.number, size: waiter.size, overtaken, claimed: waiter.claimed }
    }),
  }
}

// Lets the oldest waiter that can be served or can claim do so, until none can. Taking both in one
// order means that a crowd of small waiters can't rush past a large one in a single free.
fn Allocator.settle(edit self, edit served: List<Block>) {
  spec count = (old served).size

  claim @nobody_fits()
  claim (old served).is_prefix_of(served)
  claim every block: Block {
    @is_live(block) == ((old self).is_live(block) or served[count..].has(block))
  }

  claim @has_only_served(old self, served[count..])
  claim @keeps_marks(old self, served[count..], but_for: none)

  while not @line.is_empty() {
    // The prover only finds `has_only_served` here if it's given the parts first.
    invariant @has_given(old self, served[count..])
    invariant every number: Int { (old self).claim_was_kept_by(number, served[count..]) }
    invariant every number: Int {
      has_number(served[count..], number) or @keeps_waiting(old self, number)
    }

    invariant @has_only_served(old self, served[count..])
    invariant @keeps_marks(old self, served[count..], but_for: none)

    ready = @oldest_ready()
    if @try_claim(ahead_of: ready) { continue }
    served.push(@serve(ready else return))
  }
}

fn Allocator.oldest_ready(self) -> Position? {
  claim if result is none { @nobody_fits() }

  prove every number: Int, room: Stretch {
    if @line.wish_of(number) is some(wish)
        and wish.size == room.size()
        and @space.may_use(number, room) {
      wish.size <= @space.room() or @space.oldest_opening() is not none
    }
  } by {
    if @line.wish_of(number) is some(wish) {
      space.no_room_is_missed(@space, number, wish.claimed, room)
    }
  }

  outside_claims = @line.oldest_that_fits(@space.room())
  claimant = position_of(@line, @space.oldest_opening() else return outside_claims)
  min(claimant, outside_claims else claimant)
}

// Only the oldest waiter without a claim may make one. If those behind it could claim while it
// finds no stretch, their claims could keep it from ever finding one. One that's shut out is passed
// over, since no claim that ends could help it.
inline fn Allocator.try_claim(edit self, ahead_of: Position?) -> Bool {
  claim @has_only_claimed(old self)
  claim if (old self).nobody_fits() { @nobody_fits() }
  claim result or identical(self, old self)

  position = @line.next_to_claim(@space.shut_out_limit()) else return false
  if ahead_of is some(ready) and ready <= position { return false }
  if @line.overtaken(position) < @patience { return false }

  waiter = @line.at(position)
  stretch = @space.add_claim(waiter.number, waiter.size) else return false
  @line.set_claim(position, stretch)
  true
}

// Gives a waiter a block in any room that it may use. Its own claim ends first, so that's room too.
fn Allocator.serve(edit self, position: Position) -> Block {
  claim every block: Block {
    @is_live(block) == ((old self).is_live(block) or block == result)
  }

  claim @has_only_served(old self, [result])
  claim @keeps_marks(old self, [result], but_for: none)

  waiter = @line.at(position)
  @dismiss(position, was_served: true)
  @space.allocate(waiter.number, waiter.size, waiter.is_lasting)
    else panic("only a waiter that fits is served")
}

// Cuts the block in two and frees the back, so that those bytes reach the waiters as any freed
// block's do. The back needs a number for that moment. It shares its block's, since a new one would
// change the next request's.
fn Allocator.shrink(edit self, block: Block, size: Size) -> Resized {
  proved require @is_live(block) and 0 < size < block.size
  claim result.block.is_resized(block, size) and @has_resized(old self, block, result)
  claim if (old self).nobody_fits() { @nobody_fits() }

  (kept, rest) = @space.split(block, size)

  // The two blocks have just the bytes that the one had.
  prove every number: Int, room: Stretch {
    if @space.may_use(number, room) { (old @space).may_use(number, room) }
  } by {
    if @space.may_use(number, room) { prove kept.avoids(room) and rest.avoids(room) }
  }

  // So nobody fits yet. An importer has to find this proof again, and this step shortens the
  // search.
  prove if (old self).nobody_fits() { @nobody_fits() }
  served = @free(rest) catch _ { panic("the rest is live") }
  Resized { block: kept, served }
}

fn Allocator.grow(edit self, block: Block, size: Size) -> Resized fails NoRoom {
  proved require @is_live(block) and size > block.size
  claim succeeds == (old self).has_room_to_grow(block, size)
  claim if fails { identical(self, old self) } else { @nobody_fits() }
  claim if succeeds {
    result.block.is_resized(block, size) and @has_resized(old self, block, result)
  }

  grown = @space.grow(block, size) else fail NoRoom { number: block.number, size }
  @line.count_overtake()

  // A waiter may now be out of patience, or have its turn since an older one is shut out.
  var served = List<Block>()
  @settle(edit served)
  Resized { block: grown, served }
}

// Ends the claims that a block reaches into. Their requests stay in line.
fn Allocator.end_claims_on(edit self, block: Block) {
  proved require @is_live(block)
  claim every other: Block { @is_live(other) == (old self).is_live(other) }
  claim every other: Block { @has_lasting(other) == (old self).has_lasting(other) }
  claim every number: Int {
    @asks_the_same(old self, number)
      and @claim_of(number)
        == if (old self).claim_reaches(number, block) { none } else { (old self).claim_of(number) }
  }

  ended = @space.end_claims_on(block)
  prove every number: Int { ended.has(number) == (old self).claim_reaches(number, block) }
  for index, number in ended {
    invariant every other: Int {
      @line.wish_of(other)
        == if ended[..index].has(other) and (old @line).wish_of(other) is some(wish) {
          line.Wish { ..wish, claimed: none }
        } else {
          (old @line).wish_of(other)
        }
    }

    @line.set_claim(position_of(@line, number), none)
  }
}

fn Allocator.dismiss(edit self, position: Position, was_served: Bool) {
  spec number = (old @line).at(position).number

  claim (old @line).wish_of(number) == (old @line).at(position).wish()
  claim not @is_waiting(number) and @line.differs_only_in(old @line, number)
  claim every block: Block { @is_live(block) == (old self).is_live(block) }
  claim every block: Block { @has_lasting(block) == (old self).has_lasting(block) }

  if @line.at(position).claimed is some(stretch) { @space.remove_claim(stretch) }
  @line.leave(position, was_served)
}

// Takes claimants out of line once the space has given them their blocks, and marks those that were
// asked for as lasting. It isn't a method, since the line and the space disagree until it's done.
inline fn dismiss_served(edit line: Line, edit space: Space, served: [Block]) {
  proved require space.is_sound()
    and every each in served { space.is_live(each) and space.avoids_claims(each) }

  claim has_left(line, old line, served) and has_marked(space, old space, old line, served)

  for index, each in served {
    invariant has_left(line, old line, served[..index])
    invariant has_marked(space, old space, old line, served[..index])

    position = position_of(line, each.number)
    if line.at(position).is_lasting { space.add_mark(each) }
    line.leave(position, was_served: true)
  }
}

fn position_of(line: Line, claimant: Int) -> Position {
  line.find(claimant) else panic("a claim belongs to a waiter")
}

// The claims above are written in these terms.

// Whether a block has been handed out by this allocator, hasn't been freed and has this size.
pub spec fn Allocator.is_live(self, block: Block) -> Bool { @space.is_live(block) }

// Whether a block is live and lasting.
pub spec fn Allocator.has_lasting(self, block: Block) -> Bool { @space.is_lasting(block) }

pub spec fn Allocator.capacity(self) -> Size { @space.capacity }

// The number that the next request will get.
pub spec fn Allocator.next_number(self) -> Int { @last_number + 1 }

// The size of a request that's in line.
pub spec fn Allocator.size_wanted(self, number: Int) -> Size? { @line.wish_of(number)?.size }

pub spec fn Allocator.is_waiting(self, number: Int) -> Bool { @size_wanted(number) is not none }

pub spec fn Allocator.wants_lasting(self, number: Int) -> Bool {
  @line.wish_of(number)?.is_lasting == true
}

// Whether a request is in line, and the lasting blocks alone leave no stretch as long as it.
pub spec fn Allocator.is_shut_out(self, number: Int) -> Bool {
  @size_wanted(number) is some(size) and @space.shuts_out(size)
}

pub spec fn Allocator.claim_reaches(self, number: Int, block: Block) -> Bool {
  @claim_of(number) is some(stretch) and not block.avoids(stretch)
}

// Whether the bytes that a block would add are all in the heap, and in no block or claim.
pub spec fn Allocator.has_room_to_grow(self, block: Block, size: Int) -> Bool {
  @space.has_room_to_grow(block, size)
}

// Whether the resized block has taken the place of `block`, and is lasting just if that was. No
// other block has changed, and waiters were only served as a free would serve them.
pub spec fn Allocator.has_resized(self, before: Allocator, block: Block, resized: Resized) -> Bool {
  (every other: Block {
    @is_live(other)
      == (other == resized.block
        or resized.served.has(other)
        or (other != block and before.is_live(other)))
  })
    and (every other: Block {
      @has_lasting(other)
        == if other == resized.block {
          before.has_lasting(block)
        } else {
          (other != block and before.has_lasting(other))
            or (resized.served.has(other) and before.wants_lasting(other.number))
        }
    })
    and @has_only_served(before, resized.served)
}

// Whether a request is in line just if it was before, for the same size and kind of block.
pub spec fn Allocator.asks_the_same(self, before: Allocator, number: Int) -> Bool {
  @size_wanted(number) == before.size_wanted(number)
    and @wants_lasting(number) == before.wants_lasting(number)
}

// Whether the lasting blocks are those that were, and those served to a request that asked for one.
pub spec fn Allocator.keeps_marks(
  self,
  before: Allocator,
  served: [Block],
  but_for: Block?,
) -> Bool {
  every block: Block {
    block == but_for
      or @has_lasting(block)
        == (before.has_lasting(block) or (served.has(block) and before.wants_lasting(block.number)))
  }
}

// Whether each block went to a different waiter, has the size that it asked for and took it out of
// line.
pub spec fn Allocator.has_given(self, before: Allocator, served: [Block]) -> Bool {
  (every block in served {
    before.size_wanted(block.number) == block.size and not @is_waiting(block.number)
  })
    and every j in 0..served.size {
      every i in 0..j { served[i].number != served[j].number }
    }
}

// Whether none of the blocks is in a request's claim, unless it got that one or an earlier one.
pub spec fn Allocator.claim_was_kept_by(self, claimant: Int, served: [Block]) -> Bool {
  every index, block in served {
    if @claim_reaches(claimant, block) {
      any i in 0..index + 1 { served[i].number == claimant }
    }
  }
}

// Whether a request is in line just if it was before, and has kept any claim that it had.
pub spec fn Allocator.keeps_waiting(self, before: Allocator, number: Int) -> Bool {
  @asks_the_same(before, number)
    and (before.claim_of(number) is none or @claim_of(number) == before.claim_of(number))
}

// Whether the blocks were given to waiters, the other waiters are still there, and no new block was
// placed inside another's claimed stretch.
pub spec fn Allocator.has_only_served(self, before: Allocator, served: [Block]) -> Bool {
  @has_canceled(before, [], served)
}

// The same, except that the `canceled` requests got nothing, and no longer count as waiters.
pub spec fn Allocator.has_canceled(
  self,
  before: Allocator,
  canceled: [Int],
  served: [Block],
) -> Bool {
  @next_number() == before.next_number()
    and @has_given(before, served)
    and (every block in served { not canceled.has(block.number) })
    and (every number: Int {
      canceled.has(number) or has_number(served, number) or @keeps_waiting(before, number)
    })
    and every number: Int {
      canceled.has(number) or before.claim_was_kept_by(number, served)
    }
}

// Whether no waiter could have a block that overlaps no live block, and nobody else's claim.
pub spec fn Allocator.nobody_fits(self) -> Bool {
  every number: Int, room: Stretch {
    if @size_wanted(number) == room.size() { not @space.may_use(number, room) }
  }
}

// Whether a request has no place in line, no block and no claim.
pub spec fn Allocator.has_no_trace_of(self, number: Int) -> Bool {
  not @is_waiting(number)
    and (every block: Block {
      if @is_live(block) { block.number != number }
    })
    and every stretch: Stretch { not @space.has_claim(number, stretch) }
}

spec fn has_number(blocks: [Block], number: Int) -> Bool {
  any block in blocks { block.number == number }
}

spec fn claims_agree(space: Space, line: Line) -> Bool {
  every number: Int, stretch: Stretch {
    space.has_claim(number, stretch)
      == (line.wish_of(number) is some(wish) and wish.claimed == stretch)
  }
}

// Whether these blocks' requests have left the line, and nothing else there has changed.
spec fn has_left(line: Line, before: Line, served: [Block]) -> Bool {
  (every number: Int {
    line.wish_of(number) == if has_number(served, number) { none } else { before.wish_of(number) }
  })
    and every number: Int {
      if before.is_older_than(number) { line.is_older_than(number) }
    }
}

// Whether all that has changed is that the blocks that `line` wanted as lasting have been marked.
spec fn has_marked(space: Space, before: Space, line: Line, served: [Block]) -> Bool {
  space.is_sound()
    and space.has_claims_of(before)
    and (every block: Block { space.is_live(block) == before.is_live(block) })
    and every block: Block {
      space.is_lasting(block)
        == (before.is_lasting(block)
          or (served.has(block) and line.wish_of(block.number)?.is_lasting == true))
    }
}

spec fn Allocator.has_only_claimed(self, before: Allocator) -> Bool {
  @last_number == before.last_number
    and (every block: Block { @is_live(block) == before.is_live(block) })
    and (every block: Block { @has_lasting(block) == before.has_lasting(block) })
    and every number: Int { @keeps_waiting(before, number) }
}

// These two are the halves of `has_canceled`, for at most one request. No call's claim uses them.
// They stay because programs that import the package may name them in their own claims.

pub spec fn Allocator.has_served(self, before: Allocator, served: [Block], canceled: Int?) -> Bool {
  @next_number() == before.next_number()
    and @has_given(before, served)
    and (every block in served { block.number != canceled })
    and every number: Int {
      number == canceled or has_number(served, number) or @keeps_waiting(before, number)
    }
}

pub spec fn Allocator.claims_were_kept_by(self, served: [Block], canceled: Int?) -> Bool {
  every number: Int { number == canceled or @claim_was_kept_by(number, served) }
}
