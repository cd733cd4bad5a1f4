// Chooses the stretch that a request should claim.

// The bytes from `start` up to, but not including, `end`.
pub data Stretch { start: Size, end: Size } where start <= end

type Choice { start: Size, free: Int }

pub fn Stretch.size(self) -> Size { @end - @start }

// Returns the bytes that are in both, or none if they share no byte.
pub fn Stretch.overlap(self, other: Stretch) -> Stretch? {
  start = max(@start, other.start)
  end = min(@end, other.end)
  if start < end { Stretch { start, end } } else { none }
}

// Returns the stretch of `size` bytes that lies inside one of the regions and has the most free
// bytes, or none if no region is that long.
pub fn emptiest(regions: [Stretch], holes: [Stretch], size: Size) -> Stretch? {
  proved require is_tidy(regions, holes)
  claim (result is none) == every region in regions { region.end - region.start < size }
  claim if result is some(chosen) {
    chosen.size() == size and fits_in_one(regions, chosen.start, size)
  }

  claim if result is some(chosen) {
    every region in regions {
      has_at_most(holes, region, size, free_in(holes, chosen.start, size))
    }
  }

  var best: Choice? = none, first = 0
  for index, region in regions {
    // The holes that have been passed don't reach into this region.
    invariant every i in 0..first { index > 0 and holes[i].end <= regions[index - 1].end }
    invariant (best is none) == every done in regions[..index] { done.end - done.start < size }
    invariant if best is some(kept) {
      fits_in_one(regions, kept.start, size) and 0 <= kept.free <= free_in(holes, kept.start, size)
    }

    invariant if best is some(kept) {
      every done in regions[..index] { has_at_most(holes, done, size, kept.free) }
    }

    while first < holes.size and holes[first].start < region.start {
      invariant every i in 0..first { holes[i].end <= region.start }

      first += 1
    }

    var last = first
    while last < holes.size and holes[last].end <= region.end { last += 1 }

    if region.size() >= size {
      choice = emptiest_in(region, holes[first..last], size)

      // Inside the region, its own holes are all that count.
      prove every start in region.start..=region.end - size {
        free_in(holes, start, size) == free_in(holes[first..last], start, size)
      } by {
        outside_holes_add_nothing(holes, first, last, start, size)
      }

      if choice.free > (best?.free else -1) { best = choice }
    }

    first = last
  }

  start = (try best).start
  Stretch { start, end: start + size }
}

// A stretch loses no free bytes by sliding back to the start of the hole that it begins in, or
// forward to the start of the next one. So only those starts are tried, in one pass.
fn emptiest_in(region: Stretch, holes: [Stretch], size: Size) -> Choice {
  require size <= region.size()
  proved require is_in_order(holes) and every hole in holes { hole.is_inside(region) }
  claim region.start <= result.start <= region.end - size
  claim 0 <= result.free <= free_in(holes, result.start, size)
  claim has_at_most(holes, region, size, result.free)

  var best = Choice { start: region.start, free: 0 }
  var ahead = 0, free_before_start = 0, free_before_ahead = 0
  for index, hole in holes {
    invariant free_before_start == total(holes[..index])
      and free_before_ahead == total(holes[..ahead])
    invariant every i in 0..ahead { index > 0 and holes[i].end <= holes[index - 1].start + size }

    // No stretch that starts by the end of the previous hole beats the best so far.
    invariant if index > 0 {
      every other in region.start..=holes[index - 1].end {
        if other + size <= region.end { free_in(holes, other, size) <= best.free }
      }
    }

    start = min(hole.start, region.end - size)
    end = start + size
    while ahead < holes.size and holes[ahead].end <= end {
      invariant 0 <= ahead <= holes.size and free_before_ahead == total(holes[..ahead])

      free_before_ahead += holes[ahead].size()
      ahead += 1
    }

    // Where the region's end pushes `start` back into an earlier hole, this leaves out that hole's
    // bytes. Its own turn has counted them already.
    cut_hole = if ahead < holes.size { max(end - holes[ahead].start, 0) } else { 0 }
    free = free_before_ahead + cut_hole - free_before_start
    prove free == free_before(holes, end) - free_before(holes, hole.start) by {
      free_before_is_a_total(holes, ahead, end)
      free_before_is_a_total(holes, index, hole.start)
    }

    prove free <= free_in(holes, start, size) by { free_grows_slowly(holes, start, hole.start) }

    prove every other in region.start..=hole.end {
      if other + size <= region.end and (index == 0 or holes[index - 1].end < other) {
        free_in(holes, other, size) <= free
      }
    } by {
      sliding_loses_nothing(holes, index, other, size, end)
    }

    if free > best.free { best = Choice { start, free } }
    free_before_start += hole.size()
  }

  best
}

// The claims above are written in these terms.

// Whether both lists are in order of address, without overlaps, and no hole crosses a region's
// edge.
pub spec fn is_tidy(regions: [Stretch], holes: [Stretch]) -> Bool {
  is_in_order(regions) and is_in_order(holes) and respects_edges(holes, regions)
}

pub spec fn is_in_order(stretches: [Stretch]) -> Bool {
  every later in 0..stretches.size {
    every earlier in 0..later { stretches[earlier].end <= stretches[later].start }
  }
}

pub spec fn Stretch.is_inside(self, outer: Stretch) -> Bool {
  outer.start <= @start and @end <= outer.end
}

pub spec fn Stretch.avoids(self, other: Stretch) -> Bool {
  @end <= other.start or other.end <= @start
}

pub spec fn Stretch.has_byte(self, at: Int) -> Bool { @start <= at < @end }

spec fn respects_edges(holes: [Stretch], regions: [Stretch]) -> Bool {
  every hole in holes {
    every region in regions {
      hole.is_inside(region) or hole.end <= region.start or region.end <= hole.start
    }
  }
}

spec fn fits_in_one(regions: [Stretch], start: Int, size: Int) -> Bool {
  any region in regions { region.start <= start and start + size <= region.end }
}

spec fn free_before(holes: [Stretch], offset: Int) -> Int {
  holes.sum(hole => max(min(hole.end, offset) - hole.start, 0))
}

pub spec fn free_in(holes: [Stretch], start: Int, size: Int) -> Int {
  free_before(holes, start + size) - free_before(holes, start)
}

// Whether every stretch of `size` bytes in the region has at most `most` free bytes.
spec fn has_at_most(holes: [Stretch], region: Stretch, size: Int, most: Int) -> Bool {
  every start in region.start..=region.end - size { free_in(holes, start, size) <= most }
}

pub spec fn has_byte(holes: [Stretch], at: Int) -> Bool {
  any hole in holes { hole.start <= at < hole.end }
}

spec fn total(holes: [Stretch]) -> Int { holes.sum(hole => hole.end - hole.start) }

// `free_in` counts each byte of a hole once.
pub proof fn one_more_byte(holes: [Stretch], start: Int, size: Int) {
  require is_in_order(holes)
  claim free_in(holes, start, size + 1)
    == free_in(holes, start, size) + Int(has_byte(holes, start + size))

  if holes.size > 0 { one_more_byte(holes[..holes.size - 1], start, size) }
}

// Moving an offset on by some bytes passes no more free bytes than that.
proof fn free_grows_slowly(holes: [Stretch], from: Int, to: Int) {
  claim if is_in_order(holes) and from <= to {
    0 <= free_before(holes, to) - free_before(holes, from) <= to - from
  }

  if holes.size > 0 and is_in_order(holes) and from <= to {
    last = holes[holes.size - 1]
    rest = holes[..holes.size - 1]
    free_grows_slowly(rest, min(from, last.start), min(to, last.start))
  }
}

// The free bytes before an offset are the holes that it has passed, and part of the next.
proof fn free_before_is_a_total(holes: [Stretch], passed: Int, offset: Int) {
  claim if is_in_order(holes)
      and 0 <= passed <= holes.size
      and (passed == 0 or holes[passed - 1].end <= offset)
      and (passed == holes.size or offset <= holes[passed].end) {
    free_before(holes, offset)
      == total(holes[..passed])
        + if passed < holes.size { max(offset - holes[passed].start, 0) } else { 0 }
  }

  if holes.size > 0 {
    free_before_is_a_total(holes[..holes.size - 1], min(passed, holes.size - 1), offset)
  }
}

// A stretch that starts in a hole, or in the live bytes before it, has no more free bytes than lie
// between that hole's start and `end`.
proof fn sliding_loses_nothing(holes: [Stretch], index: Int, start: Int, size: Int, end: Int) {
  claim if is_in_order(holes)
      and 0 <= index < holes.size
      and (index == 0 or holes[index - 1].end <= start)
      and start <= holes[index].end
      and min(start, holes[index].start) + size <= end {
    free_in(holes, start, size) <= free_before(holes, end) - free_before(holes, holes[index].start)
  }

  if 0 <= index < holes.size {
    free_before_is_a_total(holes, index, start)
    free_before_is_a_total(holes, index, holes[index].start)
    free_grows_slowly(holes, end, start + size)
  }
}

proof fn outside_holes_add_nothing(holes: [Stretch], first: Int, last: Int, start: Int, size: Int) {
  require 0 <= first <= last <= holes.size, size >= 0
  require every i in 0..first { holes[i].end <= start }
  require every i in last..holes.size { start + size <= holes[i].start }

  claim free_in(holes, start, size) == free_in(holes[first..last], start, size)

  if last < holes.size {
    outside_holes_add_nothing(holes[..holes.size - 1], first, last, start, size)
  } else if first > 0 {
    outside_holes_add_nothing(holes[1..], first - 1, last - 1, start, size)
  }
}
