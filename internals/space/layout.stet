// A copy of where everything lies, from which a report is made.
part of space

// The live blocks, the claimed stretches, the regions that those and the lasting blocks leave, and
// their free parts, all in order of address.
pub type Layout {
  pub readonly blocks: List<Block>,
  pub readonly claimed: List<Stretch>,
  pub readonly regions: List<Stretch>,
  pub readonly holes: List<Stretch>,
  pub readonly lasting: Lasting,
}
  claim are_in_order(@blocks) and stretches.is_tidy(@regions, @holes)

pub fn Layout.lasting_blocks(self) -> List<Block> {
  claim every block: Block { result.has(block) == @has_lasting(block) }

  if @lasting.all.is_empty() { return [] }
  @blocks.filter(block => @lasting.has(block.stretch()))
}

pub fn Space.layout(self) -> Layout {
  proved require @is_sound()
  claim every block: Block { result.blocks.has(block) == @is_live(block) }
  claim every block: Block { result.has_lasting(block) == @is_lasting(block) }
  claim result.lasting.shut_out_limit() == @shut_out_limit()

  Layout {
    blocks: @blocks(),
    claimed: @claims.all.map(each => each.stretch),
    regions: @claims.regions(min_size: 1),
    holes: @listed_parts(@listed_ids()),
    lasting: @claims.lasting,
  }
}

// Returns the live blocks, in order of address.
fn Space.blocks(self) -> List<Block> {
  claim are_in_order(result)
  claim every block: Block { result.has(block) == @is_live(block) }

  var blocks = List<Block>(), id = @chain.first()
  while id != edge {
    invariant (id == edge or @chain.has(id)) and are_in_order(blocks)
    invariant every block: Block {
      blocks.has(block) == (@is_live(block) and block.offset < @chain.segments[id].start)
    }

    if not @chain.is_hole(id) { blocks.push(@block_at(id)) }
    id = @chain.segments[id].next
  }

  blocks
}

// The claims above are written in these terms.

pub spec fn Layout.has_lasting(self, block: Block) -> Bool {
  @blocks.has(block) and any stretch in @lasting.all { block.is_at(stretch) }
}

pub spec fn are_in_order(blocks: [Block]) -> Bool {
  every j in 0..blocks.size {
    every i in 0..j { blocks[i].offset + blocks[i].size <= blocks[j].offset }
  }
}
