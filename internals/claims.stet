// The claimed stretches, in order of address, and the lasting blocks that they keep off. A region
// is a whole run of bytes that are neither claimed nor lasting, whether or not they're live.
part proofs/claims

import ./gaps { Gaps }
import ./lasting { Lasting }
import ./stretches { Stretch }

// `hole` is one of the holes that overlap the stretch, if any does. The others are found from it.
pub data Claim { number: Int, stretch: Stretch, hole: u32? = none }

// A hole that would hold a claimant's block, partly inside that claimant's own stretch.
pub data Opening { number: Int, hole: u32 }

pub type Claims {
  pub readonly capacity: Size,
  pub readonly all: List<Claim> = [],
  pub readonly lasting: Lasting,
  // The regions.
  claimable: Gaps,
}
  claim @lasting.capacity == @capacity
  claim every each in @all { each.number > 0 }
  // Each claim lies inside the heap, and no two share a byte.
  claim every each in @all { each.stretch.start < each.stretch.end <= @capacity }
  claim every later in 0..@all.size {
    every earlier in 0..later { @all[earlier].stretch.end <= @all[later].stretch.start }
  }
  // No claimed stretch has a byte of a lasting block.
  claim keep_off(@all, @lasting.all)
  claim has_the_claimable_bytes(@claimable, @all, @lasting)

pub fn Claims.new(capacity: Size) -> Claims {
  Claims { capacity, lasting: Lasting.new(capacity), claimable: Gaps.new(capacity) }
}

// Adds a claim, which must lie inside a region.
pub fn Claims.add(edit self, number: Int, stretch: Stretch) {
  require number > 0
  proved require @is_claimable(stretch)

  claim every hole: Stretch {
    if hole.avoids(stretch) { @has_opening(hole) == (old self).has_opening(hole) }
  } by {
    same_openings(self, old self, hole)
  }

  claim every each: Claim {
    @all.has(each) == ((old @all).has(each) or each == Claim { number, stretch })
  }

  @all.insert(@first_past(stretch.start), Claim { number, stretch })
  @claimable.cut(stretch)
}

// Records a lasting block, which must lie inside a region.
pub fn Claims.add_lasting(edit self, stretch: Stretch) {
  proved require @leaves_free(stretch.start, stretch.end)
  claim every each: Stretch {
    @lasting.all.has(each) == ((old @lasting).all.has(each) or each == stretch)
  }

  @lasting.add(stretch)
  @claimable.cut(stretch)
}

pub fn Claims.remove_lasting(edit self, stretch: Stretch) {
  proved require @lasting.all.has(stretch)
  claim every each: Stretch {
    @lasting.all.has(each) == ((old @lasting).all.has(each) and each != stretch)
  }

  @lasting.remove(stretch)
  @claimable.restore(stretch)
}

// Removes and returns the claims that lie wholly inside `bounds`.
pub fn Claims.remove_inside(edit self, bounds: Stretch) -> List<Claim> {
  claim every number: Int, stretch: Stretch {
    @has(number, stretch) == ((old self).has(number, stretch) and not stretch.is_inside(bounds))
  }

  claim every number: Int, stretch: Stretch {
    if (old self).has(number, stretch) and stretch.is_inside(bounds) {
      any each in result { each.number == number and each.stretch == stretch }
    }
  }

  claim every each in result { (old @all).has(each) }
  claim every each: Claim {
    @all.has(each) == ((old @all).has(each) and not each.stretch.is_inside(bounds))
  }

  claim every each in result {
    each.number > 0 and each.stretch.start < each.stretch.end and each.stretch.is_inside(bounds)
  }

  claim every later in 0..result.size {
    every earlier in 0..later { result[earlier].stretch.end <= result[later].stretch.start }
  }

  // Nothing changes for the bytes outside those claims.
  claim every hole: Stretch {
    if every each in result { hole.avoids(each.stretch) } {
      @has_opening(hole) == (old self).has_opening(hole)
    }
  } by {
    same_openings(self, old self, hole)
  }

  claim every part: Stretch {
    if part.avoids(bounds) {
      @leaves_free(part.start, part.end) == (old self).leaves_free(part.start, part.end)
    }
  }

  first = @all.partition_point(each => each.stretch.start < bounds.start)
  var last = first
  while last < @all.size and @all[last].stretch.end <= bounds.end { last += 1 }
  if last == first { return [] }

  removed = copy @all[first..last]
  @all.remove_range(first, last)
  for index, each in removed {
    invariant every at: Int {
      @claimable.has_byte(at) == ((old @claimable).has_byte(at) or takes_byte(removed[..index], at))
    }

    @claimable.restore(each.stretch)
  }

  removed
}

// Returns the claims that have a byte of `bounds`.
pub fn Claims.overlapping(self, bounds: Stretch) -> [Claim] {
  claim every each: Claim {
    result.has(each) == (@all.has(each) and not each.stretch.avoids(bounds))
  }

  claim every later in 0..result.size {
    every earlier in 0..later { result[earlier].stretch.end <= result[later].stretch.start }
  }

  rest = @all[@first_past(bounds.start)..]
  rest[..rest.partition_point(each => each.stretch.start < bounds.end)]
}

// Returns whose those are.
pub fn Claims.claimants_of(self, bounds: Stretch) -> List<Int> {
  claim every number: Int {
    result.has(number)
      == any each in @all { each.number == number and not each.stretch.avoids(bounds) }
  }

  @overlapping(bounds).map(each => each.number)
}

// Returns the size of the longest stretch that could be claimed now.
pub fn Claims.widest_region(self) -> Size {
  claim every part: Stretch {
    if @is_claimable(part) { part.size() <= result }
  } by {
    gaps.widest_is_longest_covered(@claimable)
  }

  @claimable.widest
}

// Returns the regions that have at least `min_size` bytes. A new claim has to lie inside one.
pub fn Claims.regions(self, min_size: Size) -> List<Stretch> {
  claim stretches.is_in_order(result)
  claim every region in result { @is_region(region) }
  claim every part: Stretch {
    if @is_claimable(part) and part.size() >= min_size {
      any region in result { part.is_inside(region) }
    }
  }

  prove every part: Stretch { @is_claimable(part) == @claimable.covers(part) } by {
    claimable_is_covered(self, part)
  }

  @claimable.list(min_size)
}

// Returns the part of a hole that any request may use. There's at most one, since a claim that lies
// wholly inside a hole has been served.
pub fn Claims.unclaimed_part(self, hole: Stretch) -> Stretch? {
  claim if result is some(part) {
    hole.start <= part.start < part.end <= hole.end and @leaves_free(part.start, part.end)
  }

  claim every part: Stretch {
    if @has_none_inside(hole) and @is_unclaimed(part) and part.is_inside(hole) {
      result is some(whole) and part.is_inside(whole)
    }
  }

  var index = @first_past(hole.start)
  if index < @all.size and @all[index].stretch.start <= hole.start { index += 1 }
  hole.overlap(unclaimed_before(@all, @capacity, index))
}

// Records a hole in the claims that it overlaps. Adds an opening for each whose request would fit
// in the hole, given that it may use its own stretch but not its neighbors'.
pub fn Claims.note_hole(edit self, id: u32, hole: Stretch, edit openings: List<Opening>) {
  claim (old openings).is_prefix_of(openings)
  claim if @has_opening(hole) {
    any opening in openings { opening.hole == id }
  }

  claim every other: Stretch { @has_opening(other) == (old self).has_opening(other) } by {
    same_openings(self, old self, other)
  }

  claim @is_like(old self)
  claim every index, each in @all {
    each.hole == if each.stretch.avoids(hole) { (old @all)[index].hole } else { id }
  }

  var index = @first_past(hole.start)
  while index < @all.size and @all[index].stretch.start < hole.end {
    // No claim moves, and the next one ends past the hole's start.
    invariant @is_like(old self) and (index == @all.size or hole.start < @all[index].stretch.end)
    invariant every i, each in @all {
      each.hole == if i >= index or each.stretch.avoids(hole) { (old @all)[i].hole } else { id }
    }

    invariant every i in 0..index {
      every part: Stretch {
        if (old self).is_room_for((old @all)[i].stretch, part) and part.is_inside(hole) {
          any opening in openings { opening.hole == id }
        }
      }
    }

    @all[index].hole = id
    start = max(hole.start, unclaimed_before(@all, @capacity, index).start)
    end = min(hole.end, unclaimed_before(@all, @capacity, index + 1).end)
    if end - start >= @all[index].stretch.size() {
      openings.push(Opening { number: @all[index].number, hole: id })
    }

    index += 1
  }
}

// Returns the index of the first claim that has a byte at or after `offset`.
fn Claims.first_past(self, offset: Size) -> Size {
  @all.partition_point(each => each.stretch.end <= offset)
}

// Returns the bytes between the claim at `index` and the one before it, lasting or not. The heap's
// ends stand in for a claim that isn't there.
fn unclaimed_before(claims: [Claim], capacity: Size, index: Size) -> Stretch {
  Stretch {
    start: if index > 0 { claims[index - 1].stretch.end } else { 0 },
    end: if index < claims.size { claims[index].stretch.start } else { capacity },
  }
}

pub spec fn Claims.has(self, number: Int, stretch: Stretch) -> Bool {
  any each in @all { each.number == number and each.stretch == stretch }
}

// Whether the two are the same, apart from which holes they have noted.
pub spec fn Claims.is_like(self, other: Claims) -> Bool {
  @all.size == other.all.size and every index, each in @all {
    each.number == other.all[index].number and each.stretch == other.all[index].stretch
  }
}

// Whether no claim has any of the bytes from `start` up to `end`.
pub spec fn Claims.leaves_free(self, start: Int, end: Int) -> Bool {
  every each in @all { each.stretch.end <= start or end <= each.stretch.start }
}

pub spec fn Claims.is_unclaimed(self, part: Stretch) -> Bool {
  part.start < part.end <= @capacity and @leaves_free(part.start, part.end)
}

// Whether a stretch has no claimed byte and no lasting one.
pub spec fn Claims.is_claimable(self, part: Stretch) -> Bool {
  @is_unclaimed(part) and lasting.avoids_all(@lasting.all, part)
}

// Whether a stretch could be claimed, and takes in each other such stretch that it overlaps.
pub spec fn Claims.is_region(self, region: Stretch) -> Bool {
  @is_claimable(region) and every part: Stretch {
    if @is_claimable(part) { part.is_inside(region) or part.avoids(region) }
  }
}

pub spec fn Claims.has_none_inside(self, bounds: Stretch) -> Bool {
  every each in @all { not each.stretch.is_inside(bounds) }
}

// Whether a claimant would fit in a hole with the help of its own stretch.
pub spec fn Claims.has_opening(self, hole: Stretch) -> Bool {
  opaque
  any each in @all {
    any part: Stretch { part.is_inside(hole) and @is_room_for(each.stretch, part) }
  }
}

// Whether `part` is as long as the claim on `own`, and overlaps that claim and no other.
pub spec fn Claims.is_room_for(self, own: Stretch, part: Stretch) -> Bool {
  part.end <= @capacity
    and part.size() == own.size()
    and every each in @all { part.avoids(each.stretch) == (each.stretch != own) }
}
