// Where the lasting blocks are, in order of address.
import ./stretches { Stretch }

pub type Lasting {
  pub readonly capacity: Size,
  pub readonly all: List<Stretch> = [],
  // The size of the longest stretch that has no lasting byte. A longer request is shut out.
  pub readonly widest_gap: Size,
}
  claim every each in @all { each.start < each.end <= @capacity }
  claim stretches.is_in_order(@all)
  claim is_widest_gap(@all, @capacity, @widest_gap)

pub fn Lasting.new(capacity: Size) -> Lasting {
  claim result.capacity == capacity and result.all.is_empty()

  Lasting { capacity, widest_gap: widest_gap_between([], capacity) }
}

// Adds a block's stretch. This and `remove` take time in proportion to the lasting blocks.
pub fn Lasting.add(edit self, stretch: Stretch) {
  claim every each: Stretch { @all.has(each) == ((old @all).has(each) or each == stretch) }

  gap = @gap_at(stretch.start)
  if not gap.start <= stretch.start < stretch.end <= gap.end { panic("blocks don't overlap") }
  @all.insert(first_past(@all, stretch.start), stretch)
  @widest_gap = widest_gap_between(@all, @capacity)
}

pub fn Lasting.remove(edit self, stretch: Stretch) {
  proved require @all.has(stretch)
  claim every each: Stretch { @all.has(each) == ((old @all).has(each) and each != stretch) }

  _ = @all.remove(first_past(@all, stretch.start))
  @widest_gap = widest_gap_between(@all, @capacity)
}

pub inline fn Lasting.has(self, stretch: Stretch) -> Bool {
  claim result == @all.has(stretch)

  not @all.is_empty() and @all.get(first_past(@all, stretch.start)) == stretch
}

// Returns the stretch between the lasting blocks on either side of an offset.
pub fn Lasting.gap_at(self, offset: Size) -> Stretch {
  index = first_past(@all, offset)
  Stretch {
    start: if index > 0 { @all[index - 1].end } else { 0 },
    end: if index < @all.size { @all[index].start } else { @capacity },
  }
}

// Cuts the lasting blocks out of some stretches, and returns the parts that have at least
// `min_size` bytes.
pub fn Lasting.cut_from(self, wholes: [Stretch], min_size: Size) -> List<Stretch> {
  proved require stretches.is_in_order(wholes)
  claim stretches.is_in_order(result)
  claim every part in result {
    any whole in wholes { is_part_of(whole, @all, part) }
  }

  claim every whole in wholes { has_each_part(result, whole, @all, min_size) }

  var parts = List<Stretch>()
  for whole in wholes { parts.append(parts_of(whole, @all, min_size)) }
  parts
}

fn parts_of(whole: Stretch, taken: [Stretch], min_size: Size) -> List<Stretch> {
  proved require stretches.is_in_order(taken)
  claim stretches.is_in_order(result)
  claim every part in result { is_part_of(whole, taken, part) }
  claim has_each_part(result, whole, taken, min_size)

  var parts = List<Stretch>(), start = whole.start, index = first_past(taken, start)
  while index < taken.size and taken[index].start < whole.end {
    end = taken[index].start
    if end - start >= min_size { parts.push(Stretch { start, end }) }
    start = taken[index].end
    index += 1
  }

  if whole.end - start >= min_size { parts.push(Stretch { start, end: whole.end }) }
  parts
}

fn widest_gap_between(taken: [Stretch], capacity: Size) -> Size {
  proved require stretches.is_in_order(taken)
  claim is_widest_gap(taken, capacity, result)

  stretches.longest(parts_of(Stretch { start: 0, end: capacity }, taken, min_size: 1))
}

// Returns the index of the first stretch that has a byte at or after `offset`.
fn first_past(taken: [Stretch], offset: Size) -> Size {
  taken.partition_point(each => each.end <= offset)
}

// The claims above are written in these terms.

pub spec fn avoids_all(taken: [Stretch], part: Stretch) -> Bool {
  every each in taken { part.avoids(each) }
}

// Whether `part` has no byte that's taken, and reaches one or the edge of `whole` at both ends.
pub spec fn is_part_of(whole: Stretch, taken: [Stretch], part: Stretch) -> Bool {
  part.is_inside(whole)
    and avoids_all(taken, part)
    and (part.start == whole.start or any each in taken { each.end == part.start })
    and (part.end == whole.end or any each in taken { each.start == part.end })
}

// Whether each stretch of `whole` that's long enough, and has no byte that's taken, is in a part.
pub spec fn has_each_part(
  parts: [Stretch],
  whole: Stretch,
  taken: [Stretch],
  min_size: Int,
) -> Bool {
  every room: Stretch {
    if room.is_inside(whole) and room.size() >= max(min_size, 1) and avoids_all(taken, room) {
      any part in parts { room.is_inside(part) }
    }
  }
}

spec fn is_widest_gap(taken: [Stretch], capacity: Int, widest: Int) -> Bool {
  opaque
  (every part: Stretch {
    if part.end <= capacity and avoids_all(taken, part) { part.size() <= widest }
  })
    and (widest == 0 or any part: Stretch {
      part.end <= capacity and avoids_all(taken, part) and part.size() == widest
    })
}

pub proof fn fits_up_to_widest(blocks: Lasting, size: Size) {
  require size > 0
  claim (size <= blocks.widest_gap) == any room: Stretch {
    room.size() == size and room.end <= blocks.capacity and avoids_all(blocks.all, room)
  }

  prove every part: Stretch {
    if part.end <= blocks.capacity and avoids_all(blocks.all, part) and size <= part.size() {
      avoids_all(blocks.all, Stretch { start: part.start, end: part.start + size })
    }
  }
}
