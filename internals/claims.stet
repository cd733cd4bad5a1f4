// The claimed stretches, in order of address.
import ./stretches { Stretch }

// `hole` is one of the holes that overlap the stretch, if any does. The others are found from it.
pub data Claim { number: Int, stretch: Stretch, hole: u32? = none }

pub type Claims {
  pub readonly capacity: Size,
  pub readonly all: List<Claim> = [],
  // The size of the largest gap. It's kept, since a request that finds no gap asks again and again.
  pub readonly widest_gap: Size,
}
  claim every each in @all { each.number > 0 }
  // Each claim lies inside the heap, and no two share a byte.
  claim every each in @all { each.stretch.start < each.stretch.end <= @capacity }
  claim every later in 0..@all.size {
    every earlier in 0..later { @all[earlier].stretch.end <= @all[later].stretch.start }
  }

pub fn Claims.new(capacity: Size) -> Claims { Claims { capacity, widest_gap: capacity } }

// Adds a claim, which must lie inside a gap.
pub fn Claims.add(edit self, number: Int, stretch: Stretch) {
  require number > 0

  claim (old self).leaves_free(stretch.start, stretch.end)
  claim every each: Claim {
    @all.has(each) == ((old @all).has(each) or each == Claim { number, stretch })
  }

  index = @first_past(stretch.start)
  gap = gap_before(@all, @capacity, index)
  if not gap.start <= stretch.start < stretch.end <= gap.end { panic("a claim lies inside a gap") }
  @all.insert(index, Claim { number, stretch })
  if gap.size() == @widest_gap { @widest_gap = widest_gap_between(@all, @capacity) }
}

// Removes and returns the claims that lie wholly inside `bounds`.
pub fn Claims.remove_inside(edit self, bounds: Stretch) -> List<Claim> {
  claim every part: Stretch {
    if part.avoids(bounds) {
      @leaves_free(part.start, part.end) == (old self).leaves_free(part.start, part.end)
    }
  }

  claim every number: Int, stretch: Stretch {
    @has(number, stretch) == ((old self).has(number, stretch) and not stretch.is_inside(bounds))
  }

  claim every number: Int, stretch: Stretch {
    if (old self).has(number, stretch) and stretch.is_inside(bounds) {
      any each in result { each.number == number and each.stretch == stretch }
    }
  }

  claim every each in result { (old self).has(each.number, each.stretch) }
  claim every each: Claim {
    result.has(each) == ((old @all).has(each) and each.stretch.is_inside(bounds))
  }

  claim every each: Claim {
    @all.has(each) == ((old @all).has(each) and not each.stretch.is_inside(bounds))
  }

  claim every each in result {
    each.number > 0 and each.stretch.start < each.stretch.end and each.stretch.is_inside(bounds)
  }

  claim every later in 0..result.size {
    every earlier in 0..later { result[earlier].stretch.end <= result[later].stretch.start }
  }

  first = @all.partition_point(each => each.stretch.start < bounds.start)
  var last = first
  while last < @all.size and @all[last].stretch.end <= bounds.end { last += 1 }
  if last == first { return [] }

  removed = copy @all[first..last]
  @all.remove_range(first, last)
  @widest_gap = max(@widest_gap, gap_before(@all, @capacity, first).size())
  removed
}

// Returns the stretches between the claims that have at least `min_size` bytes.
pub fn Claims.gaps(self, min_size: Size = 0) -> List<Stretch> {
  claim stretches.is_in_order(result)
  claim every gap in result { @is_gap(gap) }

  var gaps = List<Stretch>(), start: Size = 0
  for index, each in @all {
    invariant start == if index > 0 { @all[index - 1].stretch.end } else { 0 }
    invariant stretches.is_in_order(gaps)
      and every gap in gaps { gap.end <= start and @is_gap(gap) }

    if each.stretch.start - start >= min_size {
      gaps.push(Stretch { start, end: each.stretch.start })
    }

    start = each.stretch.end
  }

  if @capacity - start >= min_size { gaps.push(Stretch { start, end: @capacity }) }
  gaps
}

// Returns the part of a hole that any request may use. There's at most one, since a claim that lies
// wholly inside a hole has been served.
pub fn Claims.unclaimed_part(self, hole: Stretch) -> Stretch? {
  claim if result is some(part) {
    hole.start <= part.start < part.end <= hole.end and @leaves_free(part.start, part.end)
  }

  claim every part: Stretch {
    if @has_none_inside(hole)
        and part.start < part.end <= @capacity
        and part.is_inside(hole)
        and @leaves_free(part.start, part.end) {
      result is some(whole) and part.is_inside(whole)
    }
  }

  var index = @first_past(hole.start)
  if index < @all.size and @all[index].stretch.start <= hole.start { index += 1 }
  hole.overlap(gap_before(@all, @capacity, index))
}

// Records a hole in the claims that it overlaps. Calls `on_room` with the number of each whose
// request would fit in the hole, given that it may use its own stretch but not its neighbors'.
pub fn Claims.note_hole(edit self, id: u32, hole: Stretch, on_room: fn(Int)) {
  claim @is_like(old self)
  claim every index, each in @all {
    each.hole == if each.stretch.avoids(hole) { (old @all)[index].hole } else { id }
  }

  var index = @first_past(hole.start)
  while index < @all.size and @all[index].stretch.start < hole.end {
    invariant @is_like(old self) and (index == @all.size or hole.start < @all[index].stretch.end)
    invariant every i, each in @all {
      each.hole == if i >= index or each.stretch.avoids(hole) { (old @all)[i].hole } else { id }
    }

    @all[index].hole = id
    start = max(hole.start, gap_before(@all, @capacity, index).start)
    end = min(hole.end, gap_before(@all, @capacity, index + 1).end)
    if end - start >= @all[index].stretch.size() { on_room(@all[index].number) }
    index += 1
  }
}

pub spec fn Claims.has(self, number: Int, stretch: Stretch) -> Bool {
  any each in @all { each.number == number and each.stretch == stretch }
}

// Whether the two are the same, apart from which holes they have noted.
pub spec fn Claims.is_like(self, other: Claims) -> Bool {
  @all.size == other.all.size and every index, each in @all {
    each.number == other.all[index].number and each.stretch == other.all[index].stretch
  }
}

// Whether a stretch has no claimed byte, and reaches a claim or the heap's edge at both ends.
pub spec fn Claims.is_gap(self, gap: Stretch) -> Bool {
  gap.end <= @capacity
    and @leaves_free(gap.start, gap.end)
    and (gap.start == 0 or any each in @all { each.stretch.end == gap.start })
    and (gap.end == @capacity or any each in @all { each.stretch.start == gap.end })
}

pub spec fn Claims.has_none_inside(self, bounds: Stretch) -> Bool {
  every each in @all { not each.stretch.is_inside(bounds) }
}

// Whether no claim has any of the bytes from `start` up to `end`.
pub spec fn Claims.leaves_free(self, start: Int, end: Int) -> Bool {
  every each in @all { each.stretch.end <= start or end <= each.stretch.start }
}

// Returns the index of the first claim that has a byte at or after `offset`.
fn Claims.first_past(self, offset: Size) -> Size {
  @all.partition_point(each => each.stretch.end <= offset)
}

fn gap_before(claims: [Claim], capacity: Size, index: Size) -> Stretch {
  Stretch {
    start: if index > 0 { claims[index - 1].stretch.end } else { 0 },
    end: if index < claims.size { claims[index].stretch.start } else { capacity },
  }
}

fn widest_gap_between(claims: [Claim], capacity: Size) -> Size {
  var widest = 0, start = 0
  for each in claims {
    widest = max(widest, each.stretch.start - start)
    start = each.stretch.end
  }

  max(widest, capacity - start)
}
