// What a Space keeps true inside, and the lemmas that its proofs use.
part of space

// This holds between calls.
pub spec fn Space.is_sound(self) -> Bool {
  @holes_are_apart(edge) and @is_up_to_date_but_for(edge) and @lasting_are_live()
}

// This holds while one hole is being changed, before it's listed anew.
spec fn Space.is_up_to_date_but_for(self, changing: u32) -> Bool {
  (every id: u32 {
    if id != changing and @chain.has_hole(id) { @is_up_to_date(id) }
  })
    and every each in @claims.all {
      @notes_a_hole_or_none(each) or @hole_overlaps(changing, each.stretch)
    }
}

// Whether a hole is known to the bins and to the claims that it overlaps, and has emptied none.
spec fn Space.is_up_to_date(self, id: u32) -> Bool {
  @chain.has_hole(id)
    and @claims.has_none_inside(@chain.bounds(id))
    and (every part: Stretch {
      if @is_unclaimed_part(part, id) { part.size() <= @bins.size_of(id) }
    })
    and (every each in @claims.all {
      if @hole_overlaps(id, each.stretch) { each.hole is not none }
    })
    and if @claims.has_opening(@chain.bounds(id)) {
      any opening in @openings { opening.hole == id }
    }
}

spec fn Space.notes_a_hole_or_none(self, each: Claim) -> Bool {
  if each.hole is some(id) { @hole_overlaps(id, each.stretch) }
}

spec fn Space.hole_overlaps(self, id: u32, stretch: Stretch) -> Bool {
  @chain.has_hole(id)
    and @chain.segments[id].start < stretch.end
    and stretch.start < @chain.segments[id].end
}

// Whether no two holes are neighbors, apart from the one that's being changed.
spec fn Space.holes_are_apart(self, changing: u32) -> Bool {
  every one: u32, other: u32 {
    if one != changing and other != changing and @chain.has_hole(one) and @chain.has_hole(other) {
      @chain.segments[one].end != @chain.segments[other].start
    }
  }
}

spec fn Space.has_hole_before(self, id: u32) -> Bool {
  @chain.has(id) and any other: u32 {
    @chain.has_hole(other) and @chain.segments[other].end == @chain.segments[id].start
  }
}

spec fn Space.has_hole_after(self, id: u32) -> Bool {
  @chain.has(id) and any other: u32 {
    @chain.has_hole(other) and @chain.segments[other].start == @chain.segments[id].end
  }
}

// Whether every hole and claim that was up to date still is, apart from this hole.
spec fn Space.has_spoiled_only(self, before: Space, id: u32) -> Bool {
  @claims.is_like(before.claims)
    and (every other: u32 {
      if other != id and before.is_up_to_date(other) { @is_up_to_date(other) }
    })
    and every index, each in @claims.all {
      if before.notes_a_hole_or_none(before.claims.all[index]) or @hole_overlaps(id, each.stretch) {
        @notes_a_hole_or_none(each)
      }
    }
}

spec fn Space.are_holes_in_order(self, ids: [u32]) -> Bool {
  (every id in ids { @chain.has_hole(id) }) and every j in 0..ids.size {
    every i in 0..j { @chain.segments[ids[i]].end <= @chain.segments[ids[j]].start }
  }
}

spec fn Space.is_unclaimed_part(self, part: Stretch, id: u32) -> Bool {
  @chain.segments[id].start <= part.start < part.end <= @chain.segments[id].end
    and @claims.leaves_free(part.start, part.end)
}

// Whether it also takes in every other such part, as it does unless the hole holds a whole claim.
spec fn Space.is_whole_unclaimed_part(self, part: Stretch, id: u32) -> Bool {
  @is_unclaimed_part(part, id)
    and if @claims.has_none_inside(@chain.bounds(id)) {
      every other: Stretch {
        if @is_unclaimed_part(other, id) { other.is_inside(part) }
      }
    }
}

// Whether all that's left to do is to list this segment, if it's a hole.
spec fn Space.is_ready_to_list(self, id: u32) -> Bool {
  @chain.has(id)
    and @bins.size_of(id) == 0
    and @holes_are_apart(edge)
    and @is_up_to_date_but_for(id)
    and (not @chain.is_hole(id) or @claims.has_none_inside(@chain.bounds(id)))
}

pub proof fn no_claim_is_empty(space: Space, number: Int, stretch: Stretch) {
  require space.is_sound(), space.has_claim(number, stretch)
  claim any block: Block { space.is_live(block) and not block.avoids(stretch) }

  if space.is_empty(stretch) { empty_stretch_is_in_a_hole(space, stretch) }
}

// Wherever a request could go, `room` or `oldest_opening` knows of it. `own` is that request's
// claim.
pub proof fn no_room_is_missed(space: Space, number: Int, own: Stretch?, room: Stretch) {
  require space.is_sound(), space.may_use(number, room)
  require every stretch: Stretch {
    if space.has_claim(number, stretch) { stretch == own }
  }

  require if own is some(stretch) { stretch.size() == room.size() }

  claim room.size() <= space.room() or (own is not none and space.oldest_opening() is not none)

  empty_stretch_is_in_a_hole(space, room)
  prove every each in space.claims.all { each.stretch == own or room.avoids(each.stretch) } by {
    prove space.has_claim(each.number, each.stretch)
  }

  prove every id: u32 {
    if space.chain.has_hole(id) and room.is_inside(space.chain.bounds(id)) {
      room.size() <= space.bins.size_of(id) or (own is not none and space.openings.size > 0)
    }
  } by {
    // Room that overlaps no claim is in the bins. Otherwise it overlaps just its own.
    if own is some(stretch) {
      claims.room_is_an_opening(space.claims, stretch, room, space.chain.bounds(id))
    }
  }
}

// Its first byte is in a hole, and what comes after a hole is a block or the heap's end.
proof fn empty_stretch_is_in_a_hole(space: Space, stretch: Stretch) {
  require space.is_sound(), space.is_empty(stretch)
  claim any id: u32 {
    space.chain.has_hole(id) and stretch.is_inside(space.chain.bounds(id))
  }

  chain.covers(space.chain, space.chain.first(), stretch.start)
  prove every id: u32 {
    if space.chain.has(id) and not space.chain.is_hole(id) {
      space.chain.bounds(id).avoids(stretch)
    }
  } by {
    prove space.is_live(space.block_at(id))
  }
}

// Whether these are the ids in the bins, and each one's unclaimed part.
spec fn Space.is_listing(self, ids: [u32], holes: [Stretch]) -> Bool {
  holes.size == ids.size
    and stretches.is_in_order(holes)
    and (every id: u32 { ids.has(id) == (@bins.size_of(id) > 0) })
    and every index, id in ids {
      @chain.has_hole(id) and @is_whole_unclaimed_part(holes[index], id)
    }
}

// A stretch that's too long for any hole isn't inside one, and each hole that it overlaps is
// listed.
proof fn overlapped_holes_are_listed(space: Space, ids: [u32], holes: [Stretch], stretch: Stretch) {
  require space.is_sound(), space.is_listing(ids, holes)
  require space.claims.is_unclaimed(stretch),
    every id: u32 { space.bins.size_of(id) < stretch.size() }
  claim every id: u32 {
    if space.hole_overlaps(id, stretch) {
      not stretch.is_inside(space.chain.bounds(id))
        and any i, hole in holes { ids[i] == id and not hole.avoids(stretch) }
    }
  } by {
    if space.hole_overlaps(id, stretch) and stretch.overlap(space.chain.bounds(id)) is some(part) {
      prove space.is_unclaimed_part(part, id)
      prove ids.has(id)
    }
  }
}

// Whether the holes are in order, and have just those of the unclaimed bytes that aren't live.
spec fn Space.are_the_free_bytes(self, holes: [Stretch]) -> Bool {
  opaque
  stretches.is_in_order(holes) and every at in 0..@capacity {
    if @claims.leaves_free(at, at + 1) { stretches.has_byte(holes, at) != @is_live_byte(at) }
  }
}

proof fn lists_the_free_bytes(space: Space, ids: [u32], holes: [Stretch]) {
  require space.is_sound(), space.is_listing(ids, holes)
  claim space.are_the_free_bytes(holes)

  prove every at in 0..space.capacity {
    if space.claims.leaves_free(at, at + 1) {
      stretches.has_byte(holes, at) != space.is_live_byte(at)
    }
  } by {
    byte = Stretch { start: at, end: at + 1 }
    if space.is_empty(byte) {
      empty_stretch_is_in_a_hole(space, byte)
      prove every id: u32 {
        if space.chain.has_hole(id) and space.is_unclaimed_part(byte, id) {
          stretches.has_byte(holes, at)
        }
      } by {
        prove space.is_up_to_date(id) and ids.has(id)
      }
    }
  }
}

proof fn bytes_are_live_or_free(space: Space, holes: [Stretch], part: Stretch, size: Int) {
  require space.are_the_free_bytes(holes), space.claims.is_unclaimed(part), 0 <= size <= part.size()
  claim space.live_bytes(part.start, size) + stretches.free_in(holes, part.start, size) == size

  if size > 0 {
    bytes_are_live_or_free(space, holes, part, size - 1)
    stretches.one_more_byte(holes, part.start, size - 1)
  }
}

proof fn most_free_is_fewest_live(space: Space, holes: [Stretch], chosen: Stretch) {
  require space.are_the_free_bytes(holes), space.claims.is_unclaimed(chosen)

  spec size = chosen.size()

  claim every other: Stretch {
    if other.size() == size
        and space.claims.is_unclaimed(other)
        and stretches.free_in(holes, other.start, size)
          <= stretches.free_in(holes, chosen.start, size) {
      space.live_bytes(chosen.start, size) <= space.live_bytes(other.start, size)
    }
  } by {
    // In both, the live and the free bytes add up to the same size.
    bytes_are_live_or_free(space, holes, chosen, size)
    bytes_are_live_or_free(space, holes, other, size)
  }
}
