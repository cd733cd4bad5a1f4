// Chooses the stretch that a request should claim.

// The bytes from `start` up to, but not including, `end`.
pub data Stretch { start: Size, end: Size } where start <= end

type Choice { start: Size, free: Int }

pub fn Stretch.size(self) -> Size { @end - @start }

// Returns the bytes that are in both, or none if they share no byte.
pub fn Stretch.overlap(self, other: Stretch) -> Stretch? {
  start = max(@start, other.start)
  end = min(@end, other.end)
  if start < end { Stretch { start, end } } else { none }
}

// Returns the stretch of `size` bytes that lies inside one of the regions and has the most free
// bytes, or none if no region is that long. Both lists are in order of address, without overlaps,
// and no hole crosses a region's edge.
pub fn emptiest(regions: [Stretch], holes: [Stretch], size: Size) -> Stretch? {
  var best: Choice? = none, first = 0
  for region in regions {
    while first < holes.size and holes[first].start < region.start { first += 1 }
    var last = first
    while last < holes.size and holes[last].end <= region.end { last += 1 }
    if region.size() >= size {
      choice = emptiest_in(region, holes[first..last], size)
      if choice.free > (best?.free else -1) { best = choice }
    }

    first = last
  }

  start = (try best).start
  Stretch { start, end: start + size }
}

// A stretch loses no free bytes by sliding back to the start of the hole that it begins in, or
// forward to the start of the next one. So only those starts are tried, in one pass.
fn emptiest_in(region: Stretch, holes: [Stretch], size: Size) -> Choice {
  require size <= region.size()

  var best = Choice { start: region.start, free: 0 }
  var ahead = 0, free_before_start = 0, free_before_ahead = 0
  for hole in holes {
    start = min(hole.start, region.end - size)
    end = start + size
    while ahead < holes.size and holes[ahead].end <= end {
      free_before_ahead += holes[ahead].size()
      ahead += 1
    }

    // Where the region's end pushes `start` back into an earlier hole, this leaves out that hole's
    // bytes. Its own turn has counted them already.
    cut_hole = if ahead < holes.size { max(end - holes[ahead].start, 0) } else { 0 }
    free = free_before_ahead + cut_hole - free_before_start
    if free > best.free { best = Choice { start, free } }
    free_before_start += hole.size()
  }

  best
}
