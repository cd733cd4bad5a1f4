// Where the lasting blocks are, and the gaps that they leave.
import ./gaps { Gaps }
import ./stretches { Stretch }

pub type Lasting { pub readonly capacity: Size, pub readonly all: Set<Stretch> = Set(), gaps: Gaps }

pub fn Lasting.new(capacity: Size) -> Lasting {
  claim result.capacity == capacity and result.all.is_empty()

  Lasting { capacity, gaps: Gaps.new(capacity) }
}

// Adds a block's stretch.
pub fn Lasting.add(edit self, stretch: Stretch) {
  claim every each: Stretch { @all.has(each) == ((old @all).has(each) or each == stretch) }

  @gaps.cut(stretch)
  @all.add(stretch)
}

pub fn Lasting.remove(edit self, stretch: Stretch) {
  proved require @all.has(stretch)
  claim every each: Stretch { @all.has(each) == ((old @all).has(each) and each != stretch) }

  @gaps.restore(stretch)
  @all.swap_remove(stretch)
}

pub inline fn Lasting.has(self, stretch: Stretch) -> Bool {
  claim result == @all.has(stretch)

  not @all.is_empty() and @all.has(stretch)
}

// Returns the size of the longest stretch that has no lasting byte. A longer request is shut out.
pub fn Lasting.widest_gap(self) -> Size { @gaps.widest }

// The claims above are written in these terms.

pub spec fn avoids_all(taken: Set<Stretch>, part: Stretch) -> Bool {
  every each in taken { part.avoids(each) }
}

pub proof fn fits_up_to_widest(blocks: Lasting, size: Size) {
  require size > 0
  claim (size <= blocks.widest_gap()) == any room: Stretch {
    room.size() == size and room.end <= blocks.capacity and avoids_all(blocks.all, room)
  }
}
