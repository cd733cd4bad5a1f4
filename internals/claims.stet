// The claimed stretches, in order of address.
import ./stretches { Stretch }

// `hole` is one of the holes that overlap the stretch, if any does. The others are found from it.
pub data Claim { number: Int, stretch: Stretch, hole: u32? = none }

pub type Claims {
  capacity: Size,
  pub readonly all: List<Claim> = [],
  // The size of the largest gap. It's kept, since a request that finds no gap asks again and again.
  pub readonly widest_gap: Size,
}

pub fn Claims.new(capacity: Size) -> Claims { Claims { capacity, widest_gap: capacity } }

// Adds a claim, which must lie inside a gap.
pub fn Claims.add(edit self, number: Int, stretch: Stretch) {
  @all.insert(@first_past(stretch.start), Claim { number, stretch })
  @widest_gap = widest(gaps_between(@all, @capacity))
}

// Removes and returns the claims that lie wholly inside `bounds`.
pub fn Claims.remove_inside(edit self, bounds: Stretch) -> List<Claim> {
  first = @all.partition_point(each => each.stretch.start < bounds.start)
  var last = first
  while last < @all.size and @all[last].stretch.end <= bounds.end { last += 1 }
  if last == first { return [] }

  removed = copy @all[first..last]
  @all.remove_range(first, last)
  @widest_gap = max(@widest_gap, gap_before(@all, @capacity, first).size())
  removed
}

// Returns the stretches that lie between the claims, some of which may be empty.
pub fn Claims.gaps(self) -> List<Stretch> { gaps_between(@all, @capacity) }

// Returns the part of a hole that any request may use. There's at most one, since a claim that lies
// wholly inside a hole has been served.
pub fn Claims.unclaimed_part(self, hole: Stretch) -> Stretch? {
  var index = @first_past(hole.start)
  if index < @all.size and @all[index].stretch.start <= hole.start { index += 1 }
  hole.overlap(gap_before(@all, @capacity, index))
}

// Records a hole in the claims that it overlaps. Calls `on_room` with the number of each whose
// request would fit in the hole, given that it may use its own stretch but not its neighbors'.
pub fn Claims.note_hole(edit self, id: u32, hole: Stretch, on_room: fn(Int)) {
  var index = @first_past(hole.start)
  while index < @all.size and @all[index].stretch.start < hole.end {
    @all[index].hole = id
    start = max(hole.start, gap_before(@all, @capacity, index).start)
    end = min(hole.end, gap_before(@all, @capacity, index + 1).end)
    if end - start >= @all[index].stretch.size() { on_room(@all[index].number) }
    index += 1
  }
}

// Returns the index of the first claim that has a byte at or after `offset`.
fn Claims.first_past(self, offset: Size) -> Size {
  @all.partition_point(each => each.stretch.end <= offset)
}

fn gap_before(claims: [Claim], capacity: Size, index: Size) -> Stretch {
  Stretch {
    start: if index > 0 { claims[index - 1].stretch.end } else { 0 },
    end: if index < claims.size { claims[index].stretch.start } else { capacity },
  }
}

fn gaps_between(claims: [Claim], capacity: Size) -> List<Stretch> {
  List.filled_by(claims.size + 1, index => gap_before(claims, capacity, index))
}

fn widest(gaps: [Stretch]) -> Size {
  var size: Size = 0
  for gap in gaps { size = max(size, gap.size()) }
  size
}
