// The lemmas about claimed stretches and the regions that they leave.
part of claims

spec fn keep_off(claims: [Claim], blocks: Set<Stretch>) -> Bool {
  opaque
  every each in claims { lasting.avoids_all(blocks, each.stretch) }
}

spec fn takes_byte(claims: [Claim], at: Int) -> Bool {
  any each in claims { each.stretch.has_byte(at) }
}

// Whether the regions have just the bytes of the heap that are neither claimed nor lasting.
spec fn has_the_claimable_bytes(regions: Gaps, claims: [Claim], blocks: Lasting) -> Bool {
  opaque
  every at: Int {
    regions.has_byte(at)
      == (0 <= at < blocks.capacity
        and not takes_byte(claims, at)
        and not lasting.takes_byte(blocks.all, at))
  }
}

proof fn claimable_is_covered(claims: Claims, part: Stretch) {
  claim claims.is_claimable(part) == claims.claimable.covers(part)

  if claims.claimable.covers(part) {
    prove every each in claims.all { part.avoids(each.stretch) } by {
      prove part.avoids(each.stretch)
        or claims.claimable.has_byte(max(each.stretch.start, part.start))
    }

    prove every each in claims.lasting.all { part.avoids(each) } by {
      prove part.avoids(each) or claims.claimable.has_byte(max(each.start, part.start))
    }
  }
}

pub proof fn room_is_an_opening(claims: Claims, own: Stretch, part: Stretch, hole: Stretch) {
  claim if part.is_inside(hole)
      and not claims.leaves_free(part.start, part.end)
      and claims.is_room_for(own, part) {
    claims.has_opening(hole)
  }
}

// Only the claims that overlap a hole decide whether it has an opening.
proof fn same_openings(one: Claims, other: Claims, hole: Stretch) {
  claim if one.capacity == other.capacity
      and (every each in one.all {
        hole.avoids(each.stretch) or other.has(each.number, each.stretch)
      })
      and (every each in other.all {
        hole.avoids(each.stretch) or one.has(each.number, each.stretch)
      }) {
    one.has_opening(hole) == other.has_opening(hole)
  }
}
