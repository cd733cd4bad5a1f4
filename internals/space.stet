// Which bytes of the heap are in use. The heap is a chain of segments in order of address, and each
// is a block or a hole. No two holes are neighbors.
import ./bins { Bins }

// The chain is a ring that starts and ends at this segment, which has no bytes.
const edge: u32 = 0

// Requests are numbered from 1, so these can't be mistaken for a block's number.
const hole_number = 0
const edge_number = -1

// Some bytes of the heap. Its number is that of the request that it was given to.
pub type Block {
  pub readonly number: Int,
  pub readonly offset: Size,
  pub readonly size: Size,
  segment: u32,
}

pub Block is Equal

type Segment { start: Size, end: Size, number: Int, previous: u32, next: u32 }

pub type Space {
  pub readonly capacity: Size,
  pub readonly used: Size = 0,
  segments: List<Segment>,
  spare_ids: List<u32> = [],
  bins: Bins = Bins.new(),
}

pub fn Space.new(capacity: Size) -> Space {
  ring = Segment { start: 0, end: 0, number: edge_number, previous: edge, next: edge }
  var space = Space { capacity, segments: [ring] }
  if capacity > 0 { space.list_hole(space.insert_hole(edge, 0, capacity)) }
  space
}

// Places a block, or returns none if there's no room for it.
pub fn Space.allocate(edit self, number: Int, size: Size) -> Block? {
  require number > 0, size > 0

  id = try @bins.find(size)
  @bins.remove(id)
  start = @segments[id].start
  @split_tail(id, start + size)
  @occupy(id, number)
}

// Returns the largest size that `allocate` would place.
pub fn Space.room(self) -> Size { @bins.largest() }

pub fn Space.is_live(self, block: Block) -> Bool {
  @segments.get(block.segment) is some(segment)
    and segment.number == block.number
    and segment.start == block.offset
    and segment.end == block.offset + block.size
}

pub fn Space.free(edit self, block: Block) {
  require @is_live(block)

  id = block.segment
  Segment { previous, next, .. } = @segments[id]
  @used -= block.size
  @segments[id].number = hole_number
  if @is_hole(previous) { @segments[id].start = @remove_hole(previous).start }
  if @is_hole(next) { @segments[id].end = @remove_hole(next).end }
  @list_hole(id)
}

fn Space.is_hole(self, id: u32) -> Bool { @segments[id].number == hole_number }

fn Space.list_hole(edit self, id: u32) { @bins.add(id, @segments[id].end - @segments[id].start) }

// Turns a hole that isn't listed into a block.
fn Space.occupy(edit self, id: u32, number: Int) -> Block {
  Segment { start, end, .. } = @segments[id]
  @segments[id].number = number
  @used += end - start
  Block { number, offset: start, size: end - start, segment: id }
}

// Makes a segment end at `at`, and lists the rest of it as a hole.
fn Space.split_tail(edit self, id: u32, at: Size) {
  end = @segments[id].end
  if at == end { return }
  @segments[id].end = at
  @list_hole(@insert_hole(id, at, end))
}

// Links in a hole after `previous`, without listing it.
fn Space.insert_hole(edit self, previous: u32, start: Size, end: Size) -> u32 {
  next = @segments[previous].next
  hole = Segment { start, end, number: hole_number, previous, next }
  id = @spare_ids.pop() else u32(@segments.size)
  if id == @segments.size { @segments.push(hole) } else { @segments[id] = hole }
  @segments[previous].next = id
  @segments[next].previous = id
  id
}

fn Space.remove_hole(edit self, id: u32) -> Segment {
  hole = @segments[id]
  @bins.remove(id)
  @segments[hole.previous].next = hole.next
  @segments[hole.next].previous = hole.previous
  @spare_ids.push(id)
  hole
}
