// Which blocks are lasting. A *mark* is the record that one is.
part of space

pub fn Space.is_lasting(self, block: Block) -> Bool {
  @is_live(block) and @claims.lasting.has(block.stretch())
}

// Returns the largest size that the lasting blocks don't shut out. The claims may leave less.
pub fn Space.shut_out_limit(self) -> Size { @claims.lasting.shut_out_limit() }

// Makes a block lasting. It mustn't reach into a claim, so call `end_claims_on` first if it might.
pub fn Space.add_mark(edit self, block: Block) {
  proved require @is_sound() and @is_live(block) and @avoids_claims(block)
  claim @is_sound() and identical(@chain, old @chain) and @has_claims_of(old self)
  claim every other: Block {
    @is_lasting(other) == (other == block or (old self).is_lasting(other))
  }

  prove every each in @claims.all { block.avoids(each.stretch) } by {
    prove @has_claim(each.number, each.stretch)
  }

  @claims.add_lasting(block.stretch())
}

pub fn Space.remove_mark(edit self, block: Block) {
  proved require @is_sound() and @is_lasting(block)
  claim @is_sound() and identical(@chain, old @chain) and @has_claims_of(old self)
  claim every other: Block {
    @is_lasting(other) == (other != block and (old self).is_lasting(other))
  }

  @claims.remove_lasting(block.stretch())
}

// Removes a block's mark if it has one, and says whether it had. A mark is recorded by its block's
// bounds, so it has to come off before those change. Left on, it would keep claims off the old
// bytes, and pass to the next block that had just those.
inline fn Space.lift_mark(edit self, block: Block) -> ignorable Bool {
  proved require @is_sound() and @is_live(block)
  claim result == (old self).is_lasting(block)
  claim @is_sound() and identical(@chain, old @chain) and @has_claims_of(old self)
  claim every other: Block {
    @is_lasting(other) == (other != block and (old self).is_lasting(other))
  }

  // So the mark can go back on the same bytes.
  claim if result { @avoids_claims(block) }

  was_lasting = @claims.lasting.has(block.stretch())
  if was_lasting { @remove_mark(block) }
  was_lasting
}

// The claims above are written in these terms.

// Whether the lasting blocks alone leave no stretch of this size.
pub spec fn Space.shuts_out(self, size: Int) -> Bool {
  every room: Stretch {
    if room.size() == size and room.end <= @capacity {
      any block: Block { @is_lasting(block) and not block.avoids(room) }
    }
  }
}

spec fn Space.lasting_are_live(self) -> Bool {
  opaque
  every stretch in @claims.lasting.all {
    any block: Block { @is_live(block) and block.is_at(stretch) }
  }
}

// No other block can take a lasting one's stretch while it's live.
proof fn lasting_blocks_stay(space: Space, before: Space) {
  require before.lasting_are_live(), identical(space.claims.lasting.all, before.claims.lasting.all)
  require every block: Block {
    if before.is_lasting(block) { space.is_live(block) }
  }

  claim space.lasting_are_live()
  claim every block: Block { space.is_lasting(block) == before.is_lasting(block) }
}

pub proof fn longer_is_shut_out(space: Space, size: Size) {
  require space.is_sound(), size > 0
  claim space.shuts_out(size) == (size > space.shut_out_limit())

  lasting.fits_up_to_the_limit(space.claims.lasting, size)
}
