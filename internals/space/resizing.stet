// Moving the end of a block.
part of space

// Lengthens a block to `size`, or returns none unless all the bytes that it needs are free and
// unclaimed.
pub fn Space.grow(edit self, block: Block, size: Size) -> Block? {
  require @is_live(block), size > block.size
  proved require @is_sound()
  claim @is_sound() and @has_claims_of(old self)
  claim (result is not none) == (old self).has_room_to_grow(block, size)
  claim if result is some(grown) {
    grown.is_resized(block, size)
  } else {
    identical(self, old self)
  }

  claim every other: Block {
    if result is some(grown) {
      @is_live(other) == (other == grown or (other != block and (old self).is_live(other)))
    }
  }

  claim if result is some(grown) { @passes_mark_on(old self, block, grown) }

  if size - block.size > @room_after(block) { return none }

  was_lasting = @lift_mark(block)
  spec unmarked = self

  // A second block is placed on the bytes that are needed, and the first then absorbs it.
  hole = @chain.segments[block.segment].next
  part = Stretch { start: block.offset + block.size, end: block.offset + size }
  proof room_to_grow_is_in_next_hole(self, block, part)
  @unlist_hole(hole)
  added = @carve(hole, block.number, part)
  if added.segment != hole { @list_hole(hole) }
  prove @holes_are_apart(edge) and @is_up_to_date_but_for(edge)
  prove @is_live(block) and @is_live(added)
  @chain.absorb(block.segment, added.segment)
  prove every id: u32 {
    if @chain.has_hole(id) { @is_up_to_date(id) }
  }

  proof lasting_blocks_stay(self, unmarked)
  grown = @block_at(block.segment)
  if was_lasting { @add_mark(grown) }
  grown
}

// Returns how many bytes right after a block are free and unclaimed.
fn Space.room_after(self, block: Block) -> Size {
  proved require @is_sound() and @is_live(block)
  claim every size: Int {
    if size > block.size {
      @has_room_to_grow(block, size) == (size - block.size <= result)
    }
  } by {
    if size > block.size and @has_room_to_grow(block, size) {
      room_to_grow_is_in_next_hole(self, block, Stretch {
        start: block.offset + block.size,
        end: block.offset + size,
      })
    }
  }

  hole = @chain.segments[block.segment].next
  if not @chain.is_hole(hole) { return 0 }
  part = @claims.unclaimed_part(@chain.bounds(hole)) else return 0
  if part.start == block.offset + block.size { part.size() } else { 0 }
}

// Shortens a block to `size`, and returns it and the rest of its bytes. Those are an ordinary block
// with the same number, for the caller to free.
pub fn Space.split(edit self, block: Block, size: Size) -> (Block, Block) {
  require @is_live(block), 0 < size < block.size
  proved require @is_sound()
  claim @is_sound() and @has_claims_of(old self)
  claim result.0.is_resized(block, size) and @has_split(old self, block, result.0, result.1)
  claim @passes_mark_on(old self, block, result.0)

  was_lasting = @lift_mark(block)
  spec unmarked = self

  rest = @chain.split_back(block.segment, block.offset + size)
  proof lasting_blocks_stay(self, unmarked)
  kept = @block_at(block.segment)
  if was_lasting { @add_mark(kept) }
  (kept, @block_at(rest))
}

// The claims above are written in these terms.

// Whether this is that block, in the same place, with `size` bytes.
pub spec fn Block.is_resized(self, before: Block, size: Int) -> Bool {
  @size == size
    and @number == before.number
    and @offset == before.offset
    and @heap == before.heap
    and @segment == before.segment
}

// Whether the bytes that a block would add are all in the heap, and in no block or claim.
pub spec fn Space.has_room_to_grow(self, block: Block, size: Int) -> Bool {
  start = block.offset + block.size
  end = block.offset + size
  end <= @capacity
    and (every other: Block {
      if @is_live(other) { other.offset + other.size <= start or end <= other.offset }
    })
    and every number: Int, stretch: Stretch {
      if @has_claim(number, stretch) { stretch.end <= start or end <= stretch.start }
    }
}

// Whether `kept` and `rest` have taken the place of `block`, and no other block has changed.
pub spec fn Space.has_split(self, before: Space, block: Block, kept: Block, rest: Block) -> Bool {
  rest.number == block.number
    and rest.offset == block.offset + kept.size
    and rest.size == block.size - kept.size
    and every other: Block {
      @is_live(other)
        == (other == kept or other == rest or (other != block and before.is_live(other)))
    }
}

// Whether the lasting blocks are those that were, with `resized` in place of `block`.
pub spec fn Space.passes_mark_on(self, before: Space, block: Block, resized: Block) -> Bool {
  every other: Block {
    @is_lasting(other)
      == if other == resized {
        before.is_lasting(block)
      } else {
        other != block and before.is_lasting(other)
      }
  }
}

proof fn room_to_grow_is_in_next_hole(space: Space, block: Block, part: Stretch) {
  require space.is_sound(), space.is_live(block)
  require block.offset + block.size == part.start < part.end
  require space.has_room_to_grow(block, part.end - block.offset)

  spec next = space.chain.segments[block.segment].next

  claim space.chain.has_hole(next) and space.is_unclaimed_part(part, next)

  empty_stretch_is_in_a_hole(space, part)
  prove every each in space.claims.all { part.avoids(each.stretch) } by {
    prove space.has_claim(each.number, each.stretch)
  }
}
