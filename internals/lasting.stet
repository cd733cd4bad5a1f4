// Where the lasting blocks are, and the gaps that they leave.
import ./gaps { Gaps }
import ./stretches { Stretch }

pub type Lasting { pub readonly capacity: Size, pub readonly all: Set<Stretch> = Set(), gaps: Gaps }
  claim every each in @all { each.start < each.end <= @capacity }
  claim are_apart(@all)
  claim leaves_just(@all, @capacity, @gaps)

pub fn Lasting.new(capacity: Size) -> Lasting {
  claim result.capacity == capacity and result.all.is_empty()

  Lasting { capacity, gaps: Gaps.new(capacity) }
}

// Adds a block's stretch.
pub fn Lasting.add(edit self, stretch: Stretch) {
  claim every each: Stretch { @all.has(each) == ((old @all).has(each) or each == stretch) }

  @gaps.cut(stretch)
  prove every each in @all { stretch.avoids(each) } by {
    prove stretch.avoids(each) or (old @gaps).has_byte(max(each.start, stretch.start))
  }

  prove (old @gaps).has_byte(stretch.end - 1)
  @all.add(stretch)
}

pub fn Lasting.remove(edit self, stretch: Stretch) {
  proved require @all.has(stretch)
  claim every each: Stretch { @all.has(each) == ((old @all).has(each) and each != stretch) }
  claim every at: Int {
    takes_byte(@all, at) == (takes_byte(old @all, at) and not stretch.has_byte(at))
  }

  @gaps.restore(stretch)
  @all.swap_remove(stretch)
}

pub inline fn Lasting.has(self, stretch: Stretch) -> Bool {
  claim result == @all.has(stretch)

  not @all.is_empty() and @all.has(stretch)
}

// Returns the size of the longest stretch that has no lasting byte. A longer request is shut out.
pub fn Lasting.widest_gap(self) -> Size { @gaps.widest }

// The claims above are written in these terms.

pub spec fn avoids_all(taken: Set<Stretch>, part: Stretch) -> Bool {
  every each in taken { part.avoids(each) }
}

pub spec fn takes_byte(taken: Set<Stretch>, at: Int) -> Bool {
  any each in taken { each.has_byte(at) }
}

spec fn are_apart(taken: Set<Stretch>) -> Bool {
  opaque
  every one in taken {
    every other in taken { one == other or one.avoids(other) }
  }
}

spec fn leaves_just(taken: Set<Stretch>, capacity: Int, gaps: Gaps) -> Bool {
  opaque
  every at: Int {
    gaps.has_byte(at) == (0 <= at < capacity and not takes_byte(taken, at))
  }
}

pub proof fn fits_up_to_widest(blocks: Lasting, size: Size) {
  require size > 0
  claim (size <= blocks.widest_gap()) == any room: Stretch {
    room.size() == size and room.end <= blocks.capacity and avoids_all(blocks.all, room)
  }

  gaps.widest_is_longest_covered(blocks.gaps)
  prove every part: Stretch {
    blocks.gaps.covers(part)
      == (part.start < part.end <= blocks.capacity and avoids_all(blocks.all, part))
  } by {
    if blocks.gaps.covers(part) {
      prove every each in blocks.all { part.avoids(each) } by {
        prove part.avoids(each) or blocks.gaps.has_byte(max(each.start, part.start))
      }
    }
  }

  prove every part: Stretch {
    if part.end <= blocks.capacity and avoids_all(blocks.all, part) and size <= part.size() {
      avoids_all(blocks.all, Stretch { start: part.start, end: part.start + size })
    }
  }
}
