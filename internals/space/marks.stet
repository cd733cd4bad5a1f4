// Which blocks are lasting.
part of space

pub fn Space.is_lasting(self, block: Block) -> Bool {
  @is_live(block) and @claims.lasting.has(block.stretch())
}

// Returns the largest size that the lasting blocks don't shut out.
pub fn Space.longest_claimable(self) -> Size { @claims.lasting.widest_gap() }

// Makes an ordinary block lasting. That ends the claims that it reaches into, and their numbers are
// returned.
pub fn Space.make_lasting(edit self, block: Block) -> List<Int> {
  proved require @is_sound() and @is_live(block) and not @is_lasting(block)
  claim @is_sound() and identical(@chain, old @chain)
  claim every other: Block {
    @is_lasting(other) == (other == block or (old self).is_lasting(other))
  }

  claim every number: Int, stretch: Stretch {
    @has_claim(number, stretch) == ((old self).has_claim(number, stretch) and block.avoids(stretch))
  }

  claim every number: Int {
    result.has(number) == any stretch: Stretch {
      (old self).has_claim(number, stretch) and not block.avoids(stretch)
    }
  }

  bounds = block.stretch()
  numbers = @claims.claimants_of(bounds)

  // Those inside the block have no holes to list anew, so they go at once. At most two are left.
  @remove_claims_inside(block)
  while @claims.overlapping(bounds).first()?.stretch is some(stretch) {
    invariant @is_sound() and identical(@chain, old @chain)
    invariant identical(@claims.lasting, old @claims.lasting)
    invariant every number: Int, other: Stretch {
      if @has_claim(number, other) {
        (old self).has_claim(number, other)
      } else {
        not (old self).has_claim(number, other) or not block.avoids(other)
      }
    }

    @remove_claim(stretch)
  }

  @add_lasting(block)
  numbers
}

fn Space.remove_claims_inside(edit self, block: Block) {
  proved require @is_sound() and @is_live(block)
  claim @is_sound() and identical(@chain, old @chain)
  claim every number: Int, stretch: Stretch {
    @has_claim(number, stretch)
      == ((old self).has_claim(number, stretch) and not stretch.is_inside(block.stretch()))
  }

  _ = @claims.remove_inside(block.stretch())
  prove every id: u32 {
    if @chain.has_hole(id) { @is_up_to_date(id) }
  } by {
    if @chain.has_hole(id) {
      prove (old self).is_up_to_date(id) and @chain.bounds(id).avoids(block.stretch())
    }
  }
}

// Makes a block lasting that reaches into no claim, as a new one doesn't.
pub fn Space.add_lasting(edit self, block: Block) {
  proved require @is_sound() and @is_live(block)
  proved require every number: Int, stretch: Stretch {
    if @has_claim(number, stretch) { block.avoids(stretch) }
  }

  claim @is_sound() and identical(@chain, old @chain) and @has_claims_of(old self)
  claim every other: Block {
    @is_lasting(other) == (other == block or (old self).is_lasting(other))
  }

  prove every each in @claims.all { block.avoids(each.stretch) } by {
    prove @has_claim(each.number, each.stretch)
  }

  @claims.add_lasting(block.stretch())
}

pub fn Space.make_ordinary(edit self, block: Block) {
  proved require @is_sound() and @is_lasting(block)
  claim @is_sound() and identical(@chain, old @chain) and @has_claims_of(old self)
  claim every other: Block {
    @is_lasting(other) == (other != block and (old self).is_lasting(other))
  }

  @claims.remove_lasting(block.stretch())
}

// The claims above are written in these terms.

// Whether the lasting blocks alone leave no stretch of this size.
pub spec fn Space.shuts_out(self, size: Int) -> Bool {
  every room: Stretch {
    if room.size() == size and room.end <= @capacity {
      any block: Block { @is_lasting(block) and not block.avoids(room) }
    }
  }
}

spec fn Space.lasting_are_live(self) -> Bool {
  opaque
  every stretch in @claims.lasting.all {
    any block: Block { @is_live(block) and block.is_at(stretch) }
  }
}

// No other block can take a lasting one's stretch while it's live.
proof fn lasting_blocks_stay(space: Space, before: Space) {
  require before.lasting_are_live(), identical(space.claims.lasting.all, before.claims.lasting.all)
  require every block: Block {
    if before.is_lasting(block) { space.is_live(block) }
  }

  claim space.lasting_are_live()
  claim every block: Block { space.is_lasting(block) == before.is_lasting(block) }
}

proof fn claims_keep_off_lasting(space: Space, block: Block) {
  claim every number: Int, stretch: Stretch {
    if space.is_lasting(block) and space.has_claim(number, stretch) { block.avoids(stretch) }
  }
}

pub proof fn longer_is_shut_out(space: Space, size: Size) {
  require space.is_sound(), size > 0
  claim space.shuts_out(size) == (size > space.longest_claimable())

  lasting.fits_up_to_widest(space.claims.lasting, size)
}
