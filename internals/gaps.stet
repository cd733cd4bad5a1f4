// What's left of a heap once some stretches are cut out of it. Cutting one out or putting it back
// takes logarithmic time, and the widest gap is always known.
import sorted { SortedMap }
import ./stretches { Stretch }

pub type Gaps {
  by_end: SortedMap<Int, Stretch> = SortedMap.new(),
  // The key is a gap's size and its end.
  by_size: SortedMap<(Int, Int), ()> = SortedMap.new(),
  // The size of the widest gap, or 0 if there are none. It's kept, since most calls ask for it.
  pub readonly widest: Size = 0,
}
  claim @by_end.is_valid() and @by_size.is_valid()
  claim every entry in @by_end.entries() { entry.value.start < entry.value.end == entry.key }
  // No two gaps overlap or touch.
  claim every one: Stretch, other: Stretch {
    if is_gap(@by_end, one) and is_gap(@by_end, other) { one == other or are_apart(one, other) }
  }
  claim every gap: Stretch { is_gap(@by_end, gap) == @by_size.has((gap.size(), gap.end)) }
  claim every entry in @by_size.entries() { 0 < entry.key.0 <= entry.key.1 <= Size.largest() }
  claim every gap: Stretch {
    if is_gap(@by_end, gap) { gap.size() <= @widest }
  }
  claim @widest == 0 or any gap: Stretch { is_gap(@by_end, gap) and gap.size() == @widest }

pub fn Gaps.new(capacity: Size) -> Gaps {
  claim every at: Int { result.has_byte(at) == (0 <= at < capacity) }

  var gaps = Gaps {}
  gaps.add(Stretch { start: 0, end: capacity })
  gaps
}

// Cuts out a stretch that lies inside a gap.
pub fn Gaps.cut(edit self, stretch: Stretch) {
  claim (old self).covers(stretch)
  claim every at: Int {
    @has_byte(at) == ((old self).has_byte(at) and not stretch.has_byte(at))
  }

  gap = @first_reaching(stretch.end) else panic("a gap has the stretch")
  if not gap.start <= stretch.start < stretch.end { panic("a gap has the stretch") }
  @remove(gap)
  @add(Stretch { start: gap.start, end: stretch.start })
  @add(Stretch { start: stretch.end, end: gap.end })
}

// Puts back a stretch that has no byte in a gap, and joins it to those that it touches.
pub fn Gaps.restore(edit self, stretch: Stretch) {
  proved require stretch.size() > 0 and every at in stretch.start..stretch.end { not @has_byte(at) }
  claim every at: Int {
    @has_byte(at) == ((old self).has_byte(at) or stretch.has_byte(at))
  }

  prove every gap: Stretch {
    if @has(gap) { gap.avoids(stretch) }
  } by {
    if @has(gap) {
      prove gap.avoids(stretch) or @has_byte(max(gap.start, stretch.start))
    }
  }

  var joined = stretch
  if @first_reaching(stretch.start) is some(before) and before.end == stretch.start {
    @remove(before)
    joined.start = before.start
  }

  if @first_reaching(stretch.end) is some(after) and after.start == stretch.end {
    @remove(after)
    joined.end = after.end
  }

  @add(joined)
}

// Returns the gaps that have at least `min_size` bytes, in order of address.
pub fn Gaps.list(self, min_size: Size) -> List<Stretch> {
  claim stretches.is_in_order(result)
  claim every gap in result { @covers(gap) }
  claim every part: Stretch {
    if @covers(part) {
      (every gap in result { part.is_inside(gap) or part.avoids(gap) })
        and (part.size() < min_size or any gap in result { part.is_inside(gap) })
    }
  } by {
    if @covers(part) { covered_is_in_one_gap(self, part) }
  }

  var gaps = @by_end.values()
  prove every gap: Stretch { gaps.has(gap) == @has(gap) }
  prove stretches.is_in_order(gaps) by {
    @by_end.is_ascending_when_valid()
    prove every j in 0..gaps.size {
      every i in 0..j {
        gaps[i].end < gaps[j].end and @has(gaps[i]) and @has(gaps[j])
      }
    }
  }

  gaps.retain(gap => gap.size() >= min_size)
  gaps
}

// Returns the first gap that ends at or after `offset`.
fn Gaps.first_reaching(self, offset: Size) -> Stretch? {
  claim if result is some(first) { @has(first) and first.end >= offset }
  claim every gap: Stretch {
    if @has(gap) and gap.end >= offset { result is some(first) and first.end <= gap.end }
  }

  @by_end.iter().at_least(offset).next()?.value
}

fn Gaps.add(edit self, gap: Stretch) {
  proved require every other: Stretch {
    if gap.size() > 0 and @has(other) { are_apart(gap, other) }
  }

  claim every each: Stretch {
    @has(each) == ((old self).has(each) or (each == gap and gap.size() > 0))
  }

  if gap.size() == 0 { return }
  _ = @by_end.put(gap.end, gap)
  _ = @by_size.put((gap.size(), gap.end), ())
  @widest = max(@widest, gap.size())
}

fn Gaps.remove(edit self, gap: Stretch) {
  proved require @has(gap)
  claim every each: Stretch { @has(each) == ((old self).has(each) and each != gap) }

  _ = @by_end.remove(gap.end)
  _ = @by_size.remove((gap.size(), gap.end))
  (size, end) = @by_size.last()?.key else (0, 0)
  prove size == 0 or is_gap(@by_end, Stretch { start: end - size, end })
  @widest = size
}

// The claims above are written in these terms.

pub spec fn Gaps.has_byte(self, at: Int) -> Bool {
  opaque
  any gap: Stretch { @has(gap) and gap.has_byte(at) }
}

// Whether a stretch has some bytes, and none of them has been cut out.
pub spec fn Gaps.covers(self, part: Stretch) -> Bool {
  part.size() > 0 and every at in part.start..part.end { @has_byte(at) }
}

spec fn Gaps.has(self, gap: Stretch) -> Bool { is_gap(@by_end, gap) }

spec fn is_gap(by_end: SortedMap<Int, Stretch>, gap: Stretch) -> Bool {
  by_end.value_of(gap.end) == gap
}

// Whether at least one byte lies between the two.
spec fn are_apart(one: Stretch, other: Stretch) -> Bool {
  one.end < other.start or other.end < one.start
}

pub proof fn widest_is_longest_covered(gaps: Gaps) {
  claim every part: Stretch {
    if gaps.covers(part) { part.size() <= gaps.widest }
  } by {
    if gaps.covers(part) { covered_is_in_one_gap(gaps, part) }
  }

  claim gaps.widest == 0 or any part: Stretch { gaps.covers(part) and part.size() == gaps.widest }
}

// Its first byte is in a gap, and the byte after a gap is in none.
proof fn covered_is_in_one_gap(gaps: Gaps, part: Stretch) {
  require gaps.covers(part)
  claim any gap: Stretch { gaps.has(gap) and part.is_inside(gap) }

  prove every gap: Stretch {
    if gaps.has(gap) { not gaps.has_byte(gap.end) }
  }
}
