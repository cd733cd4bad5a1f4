// The heap's rules, with no threads, clock or bytes. Use it by itself to share out a range of
// offsets from an event loop, such as a file's or a GPU buffer's.
//
// A request that doesn't fit waits in line. A later `free` or `cancel` returns its block, so the
// caller knows exactly whom to wake. For a deadline, call `cancel` when the time is up.

pub module

import ./internals/line { Line, Position }
import ./internals/space { Space }
import ./internals/stretches
import ./report { Queued, Report, Snapshot }

pub const default_patience = 32

pub type Block = space.Block
pub type Stretch = stretches.Stretch

// A request's number is also its block's. Numbers count up from 1, and are never used again.
pub type Outcome = served(Block) | waiting(Int)

// No wait could help such a request.
pub data BadSize { size: Int, capacity: Size }

// The block has been freed already, or isn't this allocator's.
pub data NotLive { number: Int }

// The request has been served or canceled already, or was never made.
pub data NotWaiting { number: Int }

pub BadSize is Shown {
  fn text(self) -> Text { "asked for {@size} bytes, but a block has 1 to {@capacity}" }
}

pub NotLive is Shown {
  fn text(self) -> Text { "block {@number} isn't live" }
}

pub NotWaiting is Shown {
  fn text(self) -> Text { "request {@number} isn't waiting" }
}

// Between calls, no waiter fits anywhere that it may go. It can't be copied, since both copies
// would hand out the same bytes, and take back each other's blocks.
pub unique type Allocator {
  patience: Size,
  space: Space,
  line: Line = Line.new(),
  last_number: Int = 0,
}
  claim @line.is_older_than(@last_number + 1)

// A waiter claims a stretch once `patience` later requests have been served ahead of it.
pub fn Allocator.new(capacity: Size, patience: Size = default_patience) -> Allocator uses tasks {
  claim result.capacity() == capacity
  claim every block: Block { not result.is_live(block) }

  Allocator { patience, space: Space.new(capacity) }
}

// Asks for a block, and joins the line if there's no room for it.
pub fn Allocator.request(edit self, size: Int) -> Outcome fails BadSize {
  if not 1 <= size <= @space.capacity { fail BadSize { size, capacity: @space.capacity } }

  @last_number += 1
  placed = @space.allocate(@last_number, size)
  if placed is not none { @line.count_overtake() } else { @line.join(@last_number, size) }

  // No room has been freed, so nobody can be served, but some may now be due a claim.
  while @try_claim(ahead_of: none) {}
  if placed is some(block) { :served(block) } else { :waiting(@last_number) }
}

// Frees a block, and returns the blocks of the waiters that this has served.
pub fn Allocator.free(edit self, block: Block) -> List<Block> fails NotLive {
  if not @space.is_live(block) { fail NotLive { number: block.number } }

  var served = @space.free(block)
  for each in served { @line.leave(@position_of(each.number), was_served: true) }
  @settle(edit served)
  served
}

// Takes a request out of line and ends its claim. Returns the blocks of the waiters that this has
// served.
pub fn Allocator.cancel(edit self, number: Int) -> List<Block> fails NotWaiting {
  position = @line.find(number) else fail NotWaiting { number }

  var served = List<Block>()
  @dismiss(position, was_served: false)
  @settle(edit served)
  served
}

// Returns how many bytes are in live blocks.
pub fn Allocator.used(self) -> Size { @space.used }

// Returns the stretch that a request has claimed, or none if it isn't waiting on a claim.
pub fn Allocator.claim_of(self, number: Int) -> Stretch? {
  @line.at(try @line.find(number)).claimed
}

// Says which blocks each waiter is still waiting on.
pub fn Allocator.report(self) -> Report { @snapshot().report() }

internal fn Allocator.snapshot(self) -> Snapshot {
  Snapshot {
    capacity: @space.capacity,
    blocks: @space.blocks(),
    gaps: @space.gaps_between_claims(),
    holes: @space.unclaimed_holes(),
    queued: @line.positions().map(position => {
      waiter = @line.at(position)
      overtaken = @line.overtaken(position)
      Queued { number: waiter.number, size: waiter.size, overtaken, claimed: waiter.claimed }
    }),
  }
}

// Lets the oldest waiter that can be served or can claim do so, until none can. Taking both in one
// order means that a crowd of small waiters can't rush past a large one in a single free.
fn Allocator.settle(edit self, edit served: List<Block>) {
  while @line.size > 0 {
    ready = @oldest_ready()
    if @try_claim(ahead_of: ready) { continue }
    served.push(@serve(ready else return))
  }
}

fn Allocator.oldest_ready(self) -> Position? {
  outside_claims = @line.oldest_that_fits(@space.room())
  claimant = @position_of(@space.oldest_opening() else return outside_claims)
  min(claimant, outside_claims else claimant)
}

// Only the oldest waiter without a claim may make one. If those behind it could claim while it
// finds no stretch, their claims could keep it from ever finding one.
fn Allocator.try_claim(edit self, ahead_of: Position?) -> Bool {
  position = @line.next_to_claim() else return false
  if ahead_of is some(ready) and ready <= position { return false }
  if @line.overtaken(position) < @patience { return false }

  waiter = @line.at(position)
  stretch = @space.add_claim(waiter.number, waiter.size) else return false
  @line.record_claim(stretch)
  true
}

fn Allocator.serve(edit self, position: Position) -> Block {
  waiter = @line.at(position)
  @dismiss(position, was_served: true)
  @space.allocate(waiter.number, waiter.size) else panic("only a waiter that fits is served")
}

fn Allocator.dismiss(edit self, position: Position, was_served: Bool) {
  if @line.at(position).claimed is some(stretch) { @space.remove_claim(stretch) }
  @line.leave(position, was_served)
}

fn Allocator.position_of(self, claimant: Int) -> Position {
  @line.find(claimant) else panic("a claim belongs to a waiter")
}

// Whether a block has been handed out by this allocator, and not freed since.
pub spec fn Allocator.is_live(self, block: Block) -> Bool { @space.is_live(block) }

pub spec fn Allocator.capacity(self) -> Size { @space.capacity }
