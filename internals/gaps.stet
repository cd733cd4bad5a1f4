// What's left of a heap once some stretches are cut out of it. Cutting one out or putting it back
// takes logarithmic time, and the widest gap is always known.
import sorted { SortedMap }
import ./stretches { Stretch }

pub type Gaps {
  by_end: SortedMap<Int, Stretch> = SortedMap.new(),
  // The key is a gap's size and its end.
  by_size: SortedMap<(Int, Int), ()> = SortedMap.new(),
  // The size of the widest gap, or 0 if there are none. It's kept, since most calls ask for it.
  pub readonly widest: Size = 0,
}

pub fn Gaps.new(capacity: Size) -> Gaps {
  var gaps = Gaps {}
  gaps.add(Stretch { start: 0, end: capacity })
  gaps
}

// Cuts out a stretch that lies inside a gap.
pub fn Gaps.cut(edit self, stretch: Stretch) {
  gap = @first_reaching(stretch.end) else panic("a gap has the stretch")
  @remove(gap)
  @add(Stretch { start: gap.start, end: stretch.start })
  @add(Stretch { start: stretch.end, end: gap.end })
}

// Puts back a stretch that has no byte in a gap, and joins it to those that it touches.
pub fn Gaps.restore(edit self, stretch: Stretch) {
  var joined = stretch
  while @first_reaching(stretch.start) is some(gap) and gap.start <= stretch.end {
    @remove(gap)
    joined = Stretch { start: min(joined.start, gap.start), end: max(joined.end, gap.end) }
  }

  @add(joined)
}

// Returns the gaps that have at least `min_size` bytes, in order of address.
pub fn Gaps.list(self, min_size: Size) -> List<Stretch> {
  var gaps = @by_end.values()
  gaps.retain(gap => gap.size() >= min_size)
  gaps
}

// Returns the first gap that ends at or after `offset`.
fn Gaps.first_reaching(self, offset: Size) -> Stretch? {
  @by_end.iter().at_least(offset).next()?.value
}

fn Gaps.add(edit self, gap: Stretch) {
  if gap.size() == 0 { return }
  _ = @by_end.put(gap.end, gap)
  _ = @by_size.put((gap.size(), gap.end), ())
  @widest = max(@widest, gap.size())
}

fn Gaps.remove(edit self, gap: Stretch) {
  _ = @by_end.remove(gap.end)
  _ = @by_size.remove((gap.size(), gap.end))
  @widest = @by_size.last()?.key.0 else 0
}
