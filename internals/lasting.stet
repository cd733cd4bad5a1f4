// Where the lasting blocks are, and which requests they shut out.
import ./gaps { Gaps }
import ./stretches { Stretch }

pub type Lasting {
  pub readonly capacity: Size,
  pub readonly all: Set<Stretch> = Set(),
  // The rest of the heap, whether or not it's live or claimed.
  not_lasting: Gaps,
}
  claim every each in @all { each.start < each.end <= @capacity }
  claim are_disjoint(@all)
  claim is_the_rest_of_the_heap(@not_lasting, @all, @capacity)

pub fn Lasting.new(capacity: Size) -> Lasting {
  claim result.capacity == capacity and result.all.is_empty()

  Lasting { capacity, not_lasting: Gaps.new(capacity) }
}

// Adds a block's stretch.
pub fn Lasting.add(edit self, stretch: Stretch) {
  claim every each: Stretch { @all.has(each) == ((old @all).has(each) or each == stretch) }

  @not_lasting.cut(stretch)
  prove every each in @all { stretch.avoids(each) } by {
    prove stretch.avoids(each) or (old @not_lasting).has_byte(max(each.start, stretch.start))
  }

  prove (old @not_lasting).has_byte(stretch.end - 1)
  @all.add(stretch)
}

pub fn Lasting.remove(edit self, stretch: Stretch) {
  proved require @all.has(stretch)
  claim every each: Stretch { @all.has(each) == ((old @all).has(each) and each != stretch) }
  claim every at: Int {
    takes_byte(@all, at) == (takes_byte(old @all, at) and not stretch.has_byte(at))
  }

  @not_lasting.restore(stretch)
  @all.swap_remove(stretch)
}

// Every free asks this, and many heaps have no lasting block. Testing for that first saves them
// from hashing the stretch.
pub inline fn Lasting.has(self, stretch: Stretch) -> Bool {
  claim result == @all.has(stretch)

  not @all.is_empty() and @all.has(stretch)
}

// Returns the size of the longest stretch that has no lasting byte. A longer request is shut out.
pub fn Lasting.shut_out_limit(self) -> Size { @not_lasting.widest }

// The claims above are written in these terms.

pub spec fn avoids_all(taken: Set<Stretch>, part: Stretch) -> Bool {
  every each in taken { part.avoids(each) }
}

pub spec fn takes_byte(taken: Set<Stretch>, at: Int) -> Bool {
  any each in taken { each.has_byte(at) }
}

// Whether no two share a byte. They may touch.
spec fn are_disjoint(taken: Set<Stretch>) -> Bool {
  opaque
  every one in taken {
    every other in taken { one == other or one.avoids(other) }
  }
}

// Whether `rest` has just the bytes of the heap that aren't taken.
spec fn is_the_rest_of_the_heap(rest: Gaps, taken: Set<Stretch>, capacity: Int) -> Bool {
  opaque
  every at: Int {
    rest.has_byte(at) == (0 <= at < capacity and not takes_byte(taken, at))
  }
}

pub proof fn fits_up_to_the_limit(blocks: Lasting, size: Size) {
  require size > 0
  claim (size <= blocks.shut_out_limit()) == any room: Stretch {
    room.size() == size and room.end <= blocks.capacity and avoids_all(blocks.all, room)
  }

  gaps.widest_is_longest_covered(blocks.not_lasting)
  prove every part: Stretch {
    blocks.not_lasting.covers(part)
      == (part.start < part.end <= blocks.capacity and avoids_all(blocks.all, part))
  } by {
    if blocks.not_lasting.covers(part) {
      prove every each in blocks.all { part.avoids(each) } by {
        prove part.avoids(each) or blocks.not_lasting.has_byte(max(each.start, part.start))
      }
    }
  }

  prove every part: Stretch {
    if part.end <= blocks.capacity and avoids_all(blocks.all, part) and size <= part.size() {
      avoids_all(blocks.all, Stretch { start: part.start, end: part.start + size })
    }
  }
}
