// Who is waiting, and on which blocks.

pub module

import ./internals/space
import ./internals/stretches

pub type Stretch = stretches.Stretch

pub type Block = space.Block

// The waiters are listed oldest first.
pub data Report { capacity: Size, used: Size, waiters: List<Waiter> }

// `blocks` are the live blocks that it's waiting on, in order of address.
pub data Waiter { number: Int, size: Size, overtaken: Int, standing: Standing, blocks: List<Block> }

// Says where a waiter's blocks are.
// - `claimed`: in its own stretch, which no new block can enter.
// - `would_claim`: in the stretch that it would choose now, which others may still use.
// - `behind_claims`: in the others' claims, since those leave it no stretch.
pub type Standing = claimed(Stretch) | would_claim(Stretch) | behind_claims

pub Report is Shown {
  fn text(self) -> Text {
    var text = "{@used} of {@capacity} bytes in use, {@waiters.size} waiting"
    for waiter in @waiters {
      text.add("\n#{waiter.number} needs {waiter.size.with_noun("byte", "bytes")}, ")
      text.add("overtaken {waiter.overtaken.with_noun("time", "times")}, ")
      text.add(match waiter.standing {
        :claimed(stretch) => "has claimed {stretch.start}..{stretch.end}"
        :would_claim(stretch) => "would claim {stretch.start}..{stretch.end}"
        :behind_claims => "is behind other claims"
      })

      for block in waiter.blocks {
        text.add("\n  waits on #{block.number} at {block.offset}..{block.offset + block.size}")
      }
    }

    text
  }
}

internal data Queued { number: Int, size: Size, overtaken: Int, claimed: Stretch? }

// All that a report is made from. It's quick to take, so the rest can be done without the lock.
internal data Snapshot { capacity: Size, layout: space.Layout, queued: List<Queued> }

internal fn Snapshot.report(self) -> Report {
  claim result.waiters.size == @queued.size
  claim every index, waiter in result.waiters { @is_shown_by(@queued[index], waiter) }

  in_claims = @blocks_in_claims()
  waiters = @queued.map(queued => @waiter_for(queued, in_claims))
  Report { capacity: @capacity, used: @layout.blocks.sum(block => block.size), waiters }
}

fn Snapshot.waiter_for(self, queued: Queued, in_claims: [Block]) -> Waiter {
  claim @is_shown_by(queued, result)

  standing = @standing_of(queued)
  blocks = match standing {
    :claimed(stretch) | :would_claim(stretch) => copy blocks_in(@layout.blocks, stretch)
    :behind_claims => copy in_claims
  }

  Waiter { number: queued.number, size: queued.size, overtaken: queued.overtaken, standing, blocks }
}

fn Snapshot.standing_of(self, queued: Queued) -> Standing {
  if queued.claimed is some(stretch) { return :claimed(stretch) }
  stretch = stretches.emptiest(@layout.gaps, @layout.holes, queued.size)
  :would_claim(stretch else return :behind_claims)
}

fn Snapshot.blocks_in_claims(self) -> List<Block> {
  var blocks = List<Block>()
  gaps = @layout.gaps
  for index in 1..gaps.size {
    claimed = Stretch { start: gaps[index - 1].end, end: gaps[index].start }
    blocks.extend(blocks_in(@layout.blocks, claimed))
  }

  blocks.dedup()  // A block can reach into several claims.
  blocks
}

// Returns the blocks that have a byte in the stretch.
fn blocks_in(blocks: [Block], stretch: Stretch) -> [Block] {
  proved require space.are_in_order(blocks)
  claim every block: Block {
    result.has(block) == (blocks.has(block) and not block.avoids(stretch))
  }

  rest = blocks[blocks.partition_point(block => block.offset + block.size <= stretch.start)..]
  rest[..rest.partition_point(block => block.offset < stretch.end)]
}

pub spec fn Waiter.claimed(self) -> Stretch? {
  if @standing is :claimed(stretch) { stretch } else { none }
}

spec fn Snapshot.is_shown_by(self, queued: Queued, waiter: Waiter) -> Bool {
  waiter.number == queued.number
    and waiter.size == queued.size
    and waiter.claimed() == queued.claimed
    and if waiter.standing is :claimed(stretch) | :would_claim(stretch) {
      every block: Block {
        waiter.blocks.has(block) == (@layout.blocks.has(block) and not block.avoids(stretch))
      }
    }
}
