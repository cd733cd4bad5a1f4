// The heap's bytes, cut into segments. Each is a block or a hole, and links to its two neighbors.
import ./stretches { Stretch }

// The chain is a ring through this segment, which has no bytes. It ends where the heap starts, and
// starts where the heap ends.
pub const edge: u32 = 0

// Requests are numbered from 1, so these can't be mistaken for a block's number.
pub const hole_number = 0
const edge_number = -1
const spare_number = -2

pub data Segment { start: Size, end: Size, number: Int, previous: u32, next: u32 }

pub type Chain {
  pub readonly capacity: Size,
  pub readonly segments: List<Segment>,
  // The segments that aren't in the ring, and can be used again.
  spare_ids: List<u32>,
}
  claim @segments.size > 0
    and @segments[edge].number == edge_number
    and @segments[edge].start == @capacity
    and @segments[edge].end == 0
  // Each block and each hole lies inside the heap, and no two share a byte.
  claim every each in @segments {
    if each.number >= hole_number { each.start < each.end <= @capacity }
  }
  claim every i, one in @segments {
    every j, other in @segments {
      if i != j and one.number >= hole_number and other.number >= hole_number {
        one.end <= other.start or other.end <= one.start
      }
    }
  }
  // Each one starts where its neighbor ends.
  claim every id, each in @segments {
    if is_linked(@segments, id) {
      is_linked(@segments, each.next)
        and @segments[each.next].start == each.end
        and is_linked(@segments, each.previous)
        and @segments[each.previous].end == each.start
    }
  }
  claim every id in @spare_ids { id < @segments.size and @segments[id].number == spare_number }
  claim every j in 0..@spare_ids.size {
    every i in 0..j { @spare_ids[i] != @spare_ids[j] }
  }

// Makes a heap that's one hole, or has no segment but the edge if it has no bytes.
pub fn Chain.new(capacity: Size) -> Chain {
  claim result.capacity == capacity
  claim every id: u32 { result.has(id) == (capacity > 0 and id == result.first()) }
  claim capacity == 0 or result.is_hole(result.first())

  first: u32 = if capacity > 0 { 1 } else { edge }
  var segments: List<Segment> = [
    Segment { start: capacity, end: 0, number: edge_number, previous: first, next: first },
  ]
  if capacity > 0 {
    segments.push(Segment {
      start: 0,
      end: capacity,
      number: hole_number,
      previous: edge,
      next: edge,
    })
  }

  Chain { capacity, segments, spare_ids: [] }
}

pub fn Chain.first(self) -> u32 { @segments[edge].next }

pub fn Chain.is_hole(self, id: u32) -> Bool { @segments[id].number == hole_number }

pub fn Chain.bounds(self, id: u32) -> Stretch {
  require id < @segments.size, @segments[id].start <= @segments[id].end

  Stretch { start: @segments[id].start, end: @segments[id].end }
}

// Turns a hole into a block, or a block into a hole.
pub fn Chain.set_number(edit self, id: u32, number: Int) {
  proved require @has(id) and number >= hole_number
  claim @capacity == old @capacity
  claim @holds(id, number, (old @segments)[id].start, (old @segments)[id].end)
  claim @differs_only_in(old self, id, id)

  @segments[id].number = number
}

// Moves a hole's bytes before `at` to a new hole, and returns that.
pub fn Chain.split_front(edit self, id: u32, at: Size) -> u32 {
  proved require @has(id) and @segments[id].start < at < @segments[id].end
  claim @capacity == old @capacity
  claim not (old self).has(result) and result != edge
  claim @holds(result, hole_number, (old @segments)[id].start, at)
  claim @holds(id, (old @segments)[id].number, at, (old @segments)[id].end)
  claim @differs_only_in(old self, id, result)

  Segment { start, previous, .. } = @segments[id]
  front = Segment { start, end: at, number: hole_number, previous, next: id }
  front_id = store(edit @segments, edit @spare_ids, front)
  @segments[id].start = at
  @segments[id].previous = front_id
  @segments[previous].next = front_id
  front_id
}

// Moves a segment's bytes from `at` on to a new one with the same number, and returns that.
pub fn Chain.split_back(edit self, id: u32, at: Size) -> u32 {
  proved require @has(id) and @segments[id].start < at < @segments[id].end
  claim @capacity == old @capacity
  claim not (old self).has(result) and result != edge
  claim @holds(id, (old @segments)[id].number, (old @segments)[id].start, at)
  claim @holds(result, (old @segments)[id].number, at, (old @segments)[id].end)
  claim @differs_only_in(old self, id, result)

  Segment { end, number, next, .. } = @segments[id]
  back = Segment { start: at, end, number, previous: id, next }
  back_id = store(edit @segments, edit @spare_ids, back)
  @segments[id].end = at
  @segments[id].next = back_id
  @segments[next].previous = back_id
  back_id
}

// Gives a segment all the bytes of one of its neighbors, which leaves the chain.
pub fn Chain.absorb(edit self, id: u32, neighbor: u32) {
  proved require @has(id) and @has(neighbor)
  proved require neighbor == @segments[id].previous or neighbor == @segments[id].next
  claim @capacity == old @capacity and not @has(neighbor)
  claim @holds(
    id,
    (old @segments)[id].number,
    min((old @segments)[id].start, (old @segments)[neighbor].start),
    max((old @segments)[id].end, (old @segments)[neighbor].end),
  )
  claim @differs_only_in(old self, id, neighbor)

  Segment { start, end, previous, next, .. } = @segments[neighbor]
  if next == id { @segments[id].start = start } else { @segments[id].end = end }
  @segments[previous].next = next
  @segments[next].previous = previous
  @segments[neighbor].number = spare_number
  @spare_ids.push(neighbor)
}

// Stores a segment under a spare id, or else a new one, and returns that. It isn't a method, since
// the chain is broken until the caller has linked the segment in.
inline fn store(edit segments: List<Segment>, edit spare_ids: List<u32>, segment: Segment) -> u32 {
  id = spare_ids.pop() else u32(segments.size)
  if id == segments.size { segments.push(segment) } else { segments[id] = segment }
  id
}

// Whether an id is a block's or a hole's.
pub spec fn Chain.has(self, id: Int) -> Bool {
  0 <= id < @segments.size and @segments[id].number >= hole_number
}

pub spec fn Chain.has_hole(self, id: Int) -> Bool {
  @has(id) and @segments[id].number == hole_number
}

pub spec fn Chain.holds(self, id: Int, number: Int, start: Int, end: Int) -> Bool {
  @has(id)
    and @segments[id].number == number
    and @segments[id].start == start
    and @segments[id].end == end
}

// Whether the two chains have the same blocks and holes, apart from those with these two ids.
pub spec fn Chain.differs_only_in(self, before: Chain, one: Int, other: Int) -> Bool {
  @segments.size >= before.segments.size and every id, now in @segments {
    if id != one and id != other {
      if before.has(id) {
        @holds(id, before.segments[id].number, before.segments[id].start, before.segments[id].end)
      } else {
        now.number < hole_number
      }
    }
  }
}

spec fn is_linked(segments: [Segment], id: Int) -> Bool {
  id == edge or (0 <= id < segments.size and segments[id].number >= hole_number)
}

// Every byte from a segment's start to the end of the heap is in some block or hole.
pub proof fn covers(chain: Chain, from: u32, at: Int) {
  require chain.has(from), chain.segments[from].start <= at < chain.capacity
  decreases chain.capacity - chain.segments[from].start
  claim any id: u32 {
    chain.has(id) and chain.segments[id].start <= at < chain.segments[id].end
  }

  if at >= chain.segments[from].end { covers(chain, chain.segments[from].next, at) }
}
