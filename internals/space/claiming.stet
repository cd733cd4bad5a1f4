// Making and ending claims, and turning one that has emptied into its claimant's block.
part of space

// Claims the stretch with the fewest live bytes for a request that doesn't fit, or returns none if
// the other claims and the lasting blocks leave no stretch that long. Making a claim takes time in
// proportion to the holes, claims and lasting blocks.
pub fn Space.add_claim(edit self, number: Int, size: Size) -> Stretch? {
  require number > 0, size > @room()
  proved require @is_sound()
  claim @is_sound()
  claim if result is some(stretch) { stretch.size() == size } else { identical(self, old self) }

  // No stretch outside the other claims and the lasting blocks has fewer live bytes.
  claim every other: Stretch {
    if other.size() == size and (old @claims).is_claimable(other) {
      result is some(chosen)
        and (old self).live_bytes(chosen.start, size) <= (old self).live_bytes(other.start, size)
    }
  }

  claim every claimant: Int, stretch: Stretch {
    @has_claim(claimant, stretch)
      == ((old self).has_claim(claimant, stretch) or (claimant == number and result == stretch))
  }

  claim identical(@chain, old @chain)

  if size > @claims.widest_region() { return none }

  ids = @listed_ids()
  holes = @listed_parts(ids)
  stretch =
    stretches.emptiest(@claims.regions(size), holes, size) else panic("the widest region holds it")
  prove @claims.is_claimable(stretch)
  proof {
    lists_the_free_bytes(self, ids, holes)
    most_free_is_fewest_live(self, holes, stretch)
    overlapped_holes_are_listed(self, ids, holes, stretch)
  }

  @claims.add(number, stretch)
  prove every id: u32 {
    if @chain.has_hole(id) { @claims.has_none_inside(@chain.bounds(id)) }
  }

  prove every id: u32 {
    if @chain.has_hole(id) and not @hole_overlaps(id, stretch) { @is_up_to_date(id) }
  } by {
    prove (old self).is_up_to_date(id) and @chain.bounds(id).avoids(stretch)
    prove every part: Stretch {
      if @is_unclaimed_part(part, id) { (old self).is_unclaimed_part(part, id) }
    }
  }

  spec added = @claims
  for index, hole in holes {
    invariant @claims.is_like(added) and every each in @claims.all { @notes_a_hole_or_none(each) }
    invariant every id: u32 {
      if @chain.has_hole(id) and not @hole_overlaps(id, stretch) { @is_up_to_date(id) }
    }

    invariant every i in 0..index { holes[i].avoids(stretch) or @is_up_to_date(ids[i]) }

    if hole.overlap(stretch) is not none { @relist_hole(ids[index]) }
  }

  stretch
}

// Ends the claim on a stretch, so that any request may use its holes.
pub fn Space.remove_claim(edit self, stretch: Stretch) {
  proved require @is_sound()
  claim @is_sound()
  claim every number: Int, other: Stretch {
    @has_claim(number, other)
      == ((old self).has_claim(number, other) and not other.is_inside(stretch))
  }

  claim identical(@chain, old @chain)

  [removed] = @claims.remove_inside(stretch) else panic("the stretch is one claim")
  prove every id: u32 {
    if @chain.has_hole(id) { @claims.has_none_inside(@chain.bounds(id)) }
  }

  prove every id: u32 {
    if @chain.has_hole(id) and not @hole_overlaps(id, removed.stretch) { @is_up_to_date(id) }
  } by {
    if @chain.has_hole(id) and not @hole_overlaps(id, removed.stretch) {
      prove (old self).is_up_to_date(id) and @chain.bounds(id).avoids(removed.stretch)
      prove every part: Stretch {
        if @is_unclaimed_part(part, id) { (old self).is_unclaimed_part(part, id) }
      }
    }
  }

  var id = removed.hole else return
  while @chain.segments[id].start > stretch.start {
    invariant @chain.has(id)

    id = @chain.segments[id].previous
  }

  spec remaining = @claims
  while id != edge and @chain.segments[id].start < stretch.end {
    invariant @claims.is_like(remaining)
      and every each in @claims.all { @notes_a_hole_or_none(each) }
    invariant id == edge or @chain.has(id)
    invariant every other: u32 {
      if @chain.has_hole(other)
          and (not @hole_overlaps(other, removed.stretch)
            or @chain.segments[other].start < @chain.segments[id].start) {
        @is_up_to_date(other)
      }
    }

    if @chain.is_hole(id) { @relist_hole(id) }
    id = @chain.segments[id].next
  }
}

// Ends the claims that a block reaches into, and returns whose they were.
pub fn Space.end_claims_on(edit self, block: Block) -> List<Int> {
  proved require @is_sound() and @is_live(block)
  claim @is_sound() and identical(@chain, old @chain)
  claim identical(@claims.lasting, old @claims.lasting)
  claim every number: Int, stretch: Stretch {
    @has_claim(number, stretch) == ((old self).has_claim(number, stretch) and block.avoids(stretch))
  }

  claim every number: Int {
    result.has(number) == any stretch: Stretch {
      (old self).has_claim(number, stretch) and not block.avoids(stretch)
    }
  }

  bounds = block.stretch()
  numbers = @claims.claimants_of(bounds)

  // Those inside the block have no holes to list anew, so they go at once. At most two are left.
  @remove_claims_inside(block)
  while @claims.overlapping(bounds).first()?.stretch is some(stretch) {
    invariant @is_sound() and identical(@chain, old @chain)
    invariant identical(@claims.lasting, old @claims.lasting)
    invariant every number: Int, other: Stretch {
      if @has_claim(number, other) {
        (old self).has_claim(number, other)
      } else {
        not (old self).has_claim(number, other) or not block.avoids(other)
      }
    }

    @remove_claim(stretch)
  }

  numbers
}

fn Space.remove_claims_inside(edit self, block: Block) {
  proved require @is_sound() and @is_live(block)
  claim @is_sound() and identical(@chain, old @chain)
  claim every number: Int, stretch: Stretch {
    @has_claim(number, stretch)
      == ((old self).has_claim(number, stretch) and not stretch.is_inside(block.stretch()))
  }

  _ = @claims.remove_inside(block.stretch())
  prove every id: u32 {
    if @chain.has_hole(id) { @is_up_to_date(id) }
  } by {
    if @chain.has_hole(id) {
      prove (old self).is_up_to_date(id) and @chain.bounds(id).avoids(block.stretch())
    }
  }
}

// Makes a block of each claim that lies wholly inside a hole that isn't listed. What lies after
// the last keeps the id, as in `carve`.
fn Space.fill_emptied_claims(edit self, id: u32) -> List<Block> {
  proved require @chain.has_hole(id) and @bins.size_of(id) == 0
  proved require @holes_are_apart(edge) and @is_up_to_date_but_for(id)
  claim @is_ready_to_list(id)
  claim every block: Block {
    @is_live(block) == (result.has(block) or (old self).is_live(block))
  }

  claim @has_filled_claims(old self, result)

  var served = List<Block>()
  emptied = @claims.remove_inside(@chain.bounds(id))
  prove every other: u32 {
    if other != id and @chain.has_hole(other) { @is_up_to_date(other) }
  } by {
    if other != id and @chain.has_hole(other) {
      prove (old self).is_up_to_date(other) and @chain.bounds(other).avoids(@chain.bounds(id))
    }
  }

  for index, each in emptied {
    invariant every i, done in served {
      done.number == emptied[i].number and done.is_at(emptied[i].stretch)
    }

    invariant @is_ready_to_list(id)
    invariant every later in emptied[index..] {
      @chain.is_hole(id)
        and later.stretch.is_inside(@chain.bounds(id))
        and @claims.leaves_free(later.stretch.start, later.stretch.end)
    }

    served.push(@carve(id, each.number, each.stretch))
  }

  served
}

fn Space.has_claims(self) -> Bool { not @claims.all.is_empty() }

// The claims above are written in these terms.

pub spec fn Space.has_claim(self, number: Int, stretch: Stretch) -> Bool {
  @claims.has(number, stretch)
}

pub spec fn Space.has_claims_of(self, other: Space) -> Bool {
  every number: Int, stretch: Stretch {
    @has_claim(number, stretch) == other.has_claim(number, stretch)
  }
}

pub spec fn Space.avoids_claims(self, block: Block) -> Bool {
  every number: Int, stretch: Stretch {
    if @has_claim(number, stretch) { block.avoids(stretch) }
  }
}

// How many of the `size` bytes from `start` are in live blocks.
spec fn Space.live_bytes(self, start: Int, size: Int) -> Int {
  range_list(start, start + size).count(at => @is_live_byte(at))
}

spec fn Space.is_live_byte(self, at: Int) -> Bool {
  opaque
  any block: Block {
    @is_live(block) and block.offset <= at < block.offset + block.size
  }
}

// Whether each block has taken the place of one claim, in order of address, and the other claims
// are as they were.
pub spec fn Space.has_filled_claims(self, before: Space, served: [Block]) -> Bool {
  (every block in served {
    any stretch: Stretch {
      block.is_at(stretch) and before.has_claim(block.number, stretch)
    }
  })
    and (every j in 0..served.size {
      every i in 0..j { served[i].offset < served[j].offset }
    })
    and (every number: Int, stretch: Stretch {
      if @has_claim(number, stretch) {
        before.has_claim(number, stretch) and every block in served { block.avoids(stretch) }
      }
    })
    and every number: Int, stretch: Stretch {
      if before.has_claim(number, stretch) and not @has_claim(number, stretch) {
        any block in served { block.number == number and block.is_at(stretch) }
      }
    }
}
