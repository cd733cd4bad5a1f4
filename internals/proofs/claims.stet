// The lemmas about claimed stretches and the gaps between them.
part of claims

spec fn keep_off(claims: [Claim], blocks: Set<Stretch>) -> Bool {
  opaque
  every each in claims { lasting.avoids_all(blocks, each.stretch) }
}

pub proof fn room_is_an_opening(claims: Claims, own: Stretch, part: Stretch, hole: Stretch) {
  claim if part.is_inside(hole)
      and not claims.leaves_free(part.start, part.end)
      and claims.is_room_for(own, part) {
    claims.has_opening(hole)
  }
}

// Only the claims that overlap a hole decide whether it has an opening.
proof fn same_openings(one: Claims, other: Claims, hole: Stretch) {
  claim if one.capacity == other.capacity
      and (every each in one.all {
        hole.avoids(each.stretch) or other.has(each.number, each.stretch)
      })
      and (every each in other.all {
        hole.avoids(each.stretch) or one.has(each.number, each.stretch)
      }) {
    one.has_opening(hole) == other.has_opening(hole)
  }
}
