// Listing the holes, so that a request finds room without a search. The bins have the part of each
// that anyone may use, and the openings have the room that only a claimant may.
part of space

// Returns the largest size that `allocate` would place.
pub fn Space.room(self) -> Size { @bins.largest() }

// Returns the lowest number among the claimants that would fit with the help of their own stretch.
// Once that claim is removed, `allocate` has room for it.
pub fn Space.oldest_opening(self) -> Int? { @openings.min_by(opening => opening.number)?.number }

// Returns the last hole with room for `size`. It takes time in proportion to the holes.
fn Space.highest_hole(self, size: Size) -> u32 {
  claim @bins.size_of(result) >= max(size, 1)
  claim every id: u32 {
    if @bins.size_of(id) >= max(size, 1) {
      @chain.segments[id].start <= @chain.segments[result].start
    }
  }

  fitting = @bins.ids().filter(id => @bins.has_room(id, size))
  fitting.max_by(id => @chain.segments[id].start) else panic("some hole has room")
}

// Returns the holes that are in the bins, in order of address.
fn Space.listed_ids(self) -> List<u32> {
  claim @are_holes_in_order(result)
  claim every id: u32 { result.has(id) == (@bins.size_of(id) > 0) }

  var ids = @bins.ids()
  ids.sort_by_int(id => @chain.segments[id].start)
  prove bins.has_no_repeats(ids)
  ids
}

fn Space.listed_parts(self, ids: [u32]) -> List<Stretch> {
  proved require @are_holes_in_order(ids)
  claim result.size == ids.size and stretches.is_in_order(result)
  claim every index, part in result { @is_whole_unclaimed_part(part, ids[index]) }

  ids.map(id => @listed_part(id))
}

// Returns the part of a hole that the bins know of.
fn Space.listed_part(self, id: u32) -> Stretch {
  claim if @chain.has_hole(id) { @is_whole_unclaimed_part(result, id) }

  if not @has_claims() { return @chain.bounds(id) }
  @claims.unclaimed_part(@chain.bounds(id)) else panic("a hole in the bins has an unclaimed part")
}

// A hole has to be listed anew whenever its bounds change, or the claims that overlap it do.
fn Space.list_hole(edit self, id: u32) {
  proved require @chain.has_hole(id) and @claims.has_none_inside(@chain.bounds(id))
  claim @is_up_to_date(id) and @has_spoiled_only(old self, id)
  claim every other: u32 {
    other == id or @bins.size_of(other) == (old @bins).size_of(other)
  }

  hole = @chain.bounds(id)
  if not @has_claims() {
    @bins.add(id, hole.size())
    return
  }

  if @claims.unclaimed_part(hole) is some(part) { @bins.add(id, part.size()) }
  @claims.note_hole(id, hole, edit @openings)
}

fn Space.unlist_hole(edit self, id: u32) {
  @bins.remove(id)
  if not @openings.is_empty() { @openings.retain(opening => opening.hole != id) }
}

fn Space.relist_hole(edit self, id: u32) {
  proved require @chain.has_hole(id) and @claims.has_none_inside(@chain.bounds(id))
  claim @is_up_to_date(id) and @has_spoiled_only(old self, id)

  @unlist_hole(id)
  @list_hole(id)
}
