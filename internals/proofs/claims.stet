// The lemmas about claimed stretches and the gaps between them.
part of claims

spec fn gap_size(claims: [Claim], capacity: Int, index: Int) -> Int {
  (if 0 <= index < claims.size { claims[index].stretch.start } else { capacity })
    - if 0 < index <= claims.size { claims[index - 1].stretch.end } else { 0 }
}

spec fn keep_off(claims: [Claim], blocks: [Stretch]) -> Bool {
  opaque
  every each in claims { lasting.avoids_all(blocks, each.stretch) }
}

// Whether each stretch with no claimed or lasting byte has at most `widest` bytes.
spec fn bounds_each_region(claims: [Claim], blocks: Lasting, widest: Int) -> Bool {
  opaque
  every part: Stretch {
    if part.start < part.end <= blocks.capacity
        and lasting.avoids_all(blocks.all, part)
        and every each in claims { part.avoids(each.stretch) } {
      part.size() <= widest
    }
  }
}

pub proof fn room_is_an_opening(claims: Claims, own: Stretch, part: Stretch, hole: Stretch) {
  claim if part.is_inside(hole)
      and not claims.leaves_free(part.start, part.end)
      and claims.is_room_for(own, part) {
    claims.has_opening(hole)
  }
}

// Only the claims that overlap a hole decide whether it has an opening.
proof fn same_openings(one: Claims, other: Claims, hole: Stretch) {
  claim if one.capacity == other.capacity
      and (every each in one.all {
        hole.avoids(each.stretch) or other.has(each.number, each.stretch)
      })
      and (every each in other.all {
        hole.avoids(each.stretch) or one.has(each.number, each.stretch)
      }) {
    one.has_opening(hole) == other.has_opening(hole)
  }
}
