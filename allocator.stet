// The heap's rules, with no threads, clock or bytes. Use it by itself to share out a range of
// offsets from an event loop, such as a file's or a GPU buffer's.
//
// A request that doesn't fit waits in line. A later `free` or `cancel` returns its block, so the
// caller knows exactly whom to wake. For a deadline, call `cancel` when the time is up.

pub module

import ./internals/line { Line, Position }
import ./internals/space { Space }

pub type Block = space.Block

// A request's number is also its block's. Numbers count up from 1, and are never used again.
pub type Outcome = served(Block) | waiting(Int)

// No wait could help such a request.
pub data BadSize { size: Int, capacity: Size }

// The block has been freed already, or isn't this allocator's.
pub data NotLive { number: Int }

// The request has been served or canceled already, or was never made.
pub data NotWaiting { number: Int }

pub BadSize is Shown {
  fn text(self) -> Text { "asked for {@size} bytes, but a block has 1 to {@capacity}" }
}

pub NotLive is Shown {
  fn text(self) -> Text { "block {@number} isn't live" }
}

pub NotWaiting is Shown {
  fn text(self) -> Text { "request {@number} isn't waiting" }
}

// Between calls, no waiter fits anywhere that it may go.
pub type Allocator { space: Space, line: Line = Line.new(), last_number: Int = 0 }

pub fn Allocator.new(capacity: Size) -> Allocator { Allocator { space: Space.new(capacity) } }

// Asks for a block, and joins the line if there's no room for it.
pub fn Allocator.request(edit self, size: Int) -> Outcome fails BadSize {
  if not 1 <= size <= @space.capacity { fail BadSize { size, capacity: @space.capacity } }

  @last_number += 1
  if @space.allocate(@last_number, size) is some(block) {
    @line.count_overtake()
    return :served(block)
  }

  @line.join(@last_number, size)
  :waiting(@last_number)
}

// Frees a block, and returns the blocks of the waiters that this has served.
pub fn Allocator.free(edit self, block: Block) -> List<Block> fails NotLive {
  if not @space.is_live(block) { fail NotLive { number: block.number } }

  var served = List<Block>()
  @space.free(block, edit served)
  @settle(edit served)
  served
}

// Takes a request out of line, and returns the blocks of the waiters that this has served.
pub fn Allocator.cancel(edit self, number: Int) -> List<Block> fails NotWaiting {
  position = @line.find(number) else fail NotWaiting { number }

  var served = List<Block>()
  @line.leave(position, was_served: false)
  @settle(edit served)
  served
}

// Returns how many bytes are in live blocks.
pub fn Allocator.used(self) -> Size { @space.used }

// Serves waiters, oldest first, until none fits.
fn Allocator.settle(edit self, edit served: List<Block>) {
  while @line.size > 0 {
    position = @line.oldest_that_fits(@space.room()) else return
    served.push(@serve(position))
  }
}

fn Allocator.serve(edit self, position: Position) -> Block {
  waiter = @line.at(position)
  @line.leave(position, was_served: true)
  @space.allocate(waiter.number, waiter.size) else panic("only a waiter that fits is served")
}
