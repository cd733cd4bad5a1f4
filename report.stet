// Who is waiting, and on which blocks.

pub module

import ./internals/space
import ./internals/stretches

pub type Stretch = stretches.Stretch

pub type Block = space.Block

// A longer list is only printed for the oldest waiter that has it.
const longest_repeated_list = 10

// The waiters share its lists of blocks, so its size grows with their sum and not their product.
pub data Report {
  capacity: Size,
  used: Size,
  // The oldest is first.
  waiters: List<Waiter>,
  // How many of the used bytes are in lasting blocks.
  lasting: Size = 0,
  // Those blocks, in order of address.
  lasting_blocks: List<Block> = [],
  // Every live block, and those that have a byte in a claim, also in order of address.
  live_blocks: List<Block> = [],
  blocks_in_claims: List<Block> = [],
}

// `Report.blocks_of` gives the blocks that it's waiting on.
pub data Waiter {
  number: Int,
  size: Size,
  overtaken: Int,
  standing: Standing,
  // Whether the lasting blocks alone leave it no stretch. This isn't a case of Standing, since a
  // new case would break each program that matches on one.
  is_shut_out: Bool = false,
}

// Says where a waiter's blocks are.
// - `claimed`: in its own stretch, which no new block can enter.
// - `would_claim`: in the stretch that it would choose now, which others may still use.
// - `behind_claims`: it has no stretch. They're in the others' claims, or if it's shut out, they're
//   all the lasting blocks.
pub type Standing = claimed(Stretch) | would_claim(Stretch) | behind_claims

// Returns the live blocks that one of this report's waiters is waiting on, in order of address.
pub fn Report.blocks_of(self, waiter: Waiter) -> [Block] {
  match waiter.standing {
    :claimed(stretch) | :would_claim(stretch) => blocks_in(@live_blocks, stretch)
    :behind_claims => if waiter.is_shut_out { @lasting_blocks } else { @blocks_in_claims }
  }
}

// Says whether a block was lasting when the report was made.
pub fn Report.is_lasting(self, block: Block) -> Bool {
  @lasting_blocks.get(@lasting_blocks.partition_point(each => each.offset < block.offset)) == block
}

pub Report is Shown {
  fn text(self) -> Text {
    var text = "{@used} of {@capacity} bytes in use, "
    if @lasting > 0 { text.add("{@lasting} of them lasting, ") }
    text.add("{@waiters.size} waiting")
    var oldest_with = Map<ListKey, Int>()
    for waiter in @waiters {
      text.add("\n#{waiter.number} needs {counted(waiter.size, "byte")}, ")
      text.add("overtaken {counted(waiter.overtaken, "time")}, ")
      text.add(match waiter.standing {
        :claimed(stretch) => "has claimed {stretch.start}..{stretch.end}"
        :would_claim(stretch) => "would claim {stretch.start}..{stretch.end}"
        :behind_claims if waiter.is_shut_out => "is shut out"
        :behind_claims => "is behind other claims"
      })

      blocks = @blocks_of(waiter)
      if blocks.size > longest_repeated_list {
        oldest = oldest_with.get_or_insert(key_of(blocks), waiter.number)
        if oldest != waiter.number {
          text.add("\n  waits on the same blocks as #{oldest}")
          continue
        }
      }

      for block in blocks {
        text.add("\n  waits on #{block.number} at {block.offset}..{block.offset + block.size}")
        if @is_lasting(block) { text.add(", which is lasting") }
      }
    }

    text
  }
}

// This is enough to tell a report's lists apart. A stretch's list has every live block between its
// ends, so another with those ends is shorter or the same. That leaves the lasting blocks and those
// in claims, which have none in common.
data ListKey { first: Int, last: Int, size: Size }

fn key_of(blocks: [Block]) -> ListKey {
  ListKey { first: blocks[0].number, last: blocks[blocks.size - 1].number, size: blocks.size }
}

// Unlike `with_noun`, this puts no commas in the number.
fn counted(count: Int, noun: Str) -> Text {
  if count == 1 { "1 {noun}" } else { "{count} {noun}s" }
}

// A waiter as the line knows it, before its standing has been worked out.
internal data LineEntry { number: Int, size: Size, overtaken: Int, claimed: Stretch? }

// All that a report is made from. It's quick to take, so the rest can be done without the lock.
internal data Snapshot { capacity: Size, layout: space.Layout, line: List<LineEntry> }

internal fn Snapshot.report(take self) -> Report {
  claim every block: Block {
    result.lasting_blocks.has(block) == (old @layout).has_lasting(block)
  }

  claim result.waiters.size == (old @line).size
  claim every index, waiter in result.waiters { (old self).is_shown_by((old @line)[index], waiter) }

  claim every waiter in result.waiters {
    if waiter.standing is :claimed(stretch) | :would_claim(stretch) {
      every block: Block {
        result.blocks_of(waiter).has(block)
          == ((old @layout).blocks.has(block) and not block.avoids(stretch))
      }
    }
  }

  claim every waiter in result.waiters {
    if waiter.is_shut_out { result.blocks_of(waiter) == result.lasting_blocks }
  }

  lasting_blocks = @layout.lasting_blocks()
  Report {
    capacity: @capacity,
    used: @layout.blocks.sum(block => block.size),
    waiters: @line.map(entry => @waiter_for(entry)),
    lasting: lasting_blocks.sum(block => block.size),
    lasting_blocks,
    blocks_in_claims: @blocks_in_claims(),
    live_blocks: @layout.blocks,
  }
}

fn Snapshot.waiter_for(self, entry: LineEntry) -> Waiter {
  claim @is_shown_by(entry, result)

  LineEntry { number, size, overtaken, .. } = entry
  is_shut_out = entry.claimed is none and size > @layout.lasting.shut_out_limit()
  standing = if is_shut_out { Standing.behind_claims } else { @standing_of(entry) }
  Waiter { number, size, overtaken, standing, is_shut_out }
}

fn Snapshot.standing_of(self, entry: LineEntry) -> Standing {
  if entry.claimed is some(stretch) { return :claimed(stretch) }
  stretch = stretches.emptiest(@layout.regions, @layout.holes, entry.size)
  :would_claim(stretch else return :behind_claims)
}

fn Snapshot.blocks_in_claims(self) -> List<Block> {
  var blocks = List<Block>()
  for claimed in @layout.claimed { blocks.extend(blocks_in(@layout.blocks, claimed)) }
  blocks.dedup()  // A block can reach into several claims.
  blocks
}

// Returns the blocks that have a byte in the stretch.
fn blocks_in(blocks: [Block], stretch: Stretch) -> [Block] {
  claim every block: Block {
    if space.are_in_order(blocks) {
      result.has(block) == (blocks.has(block) and not block.avoids(stretch))
    }
  }

  rest = blocks[blocks.partition_point(block => block.offset + block.size <= stretch.start)..]
  rest[..rest.partition_point(block => block.offset < stretch.end)]
}

pub spec fn Waiter.claimed(self) -> Stretch? {
  if @standing is :claimed(stretch) { stretch } else { none }
}

spec fn Snapshot.is_shown_by(self, entry: LineEntry, waiter: Waiter) -> Bool {
  waiter.number == entry.number
    and waiter.size == entry.size
    and waiter.claimed() == entry.claimed
    and waiter.is_shut_out
      == (entry.claimed is none and entry.size > @layout.lasting.shut_out_limit())
    and if waiter.is_shut_out { waiter.standing is :behind_claims }
}
