// Which bytes of the heap are in use. The heap is a chain of segments in order of address, and each
// is a block or a hole. No two holes are neighbors, and no hole holds the whole of a claim.
import tasks { Notify }
import ./bins { Bins }
import ./claims { Claims }
import ./stretches { Stretch }

// The chain is a ring that starts and ends at this segment, which has no bytes.
const edge: u32 = 0

// Requests are numbered from 1, so these can't be mistaken for a block's number.
const hole_number = 0
const edge_number = -1

// Some bytes of the heap. Its number is that of the request that it was given to.
pub type Block {
  pub readonly number: Int,
  pub readonly offset: Size,
  pub readonly size: Size,
  heap: Notify,
  segment: u32,
}

pub Block is Equal

type Segment { start: Size, end: Size, number: Int, previous: u32, next: u32 }

// A hole that would hold a claimant's block, partly inside that claimant's own stretch.
type Opening { number: Int, hole: u32 }

pub type Space {
  // Tells this heap's blocks from any other's, since their numbers overlap. Nobody waits on it.
  identity: Notify,
  pub readonly capacity: Size,
  pub readonly used: Size = 0,
  segments: List<Segment>,
  spare_ids: List<u32> = [],
  // Each hole is listed by the size of its unclaimed part, and not at all if it has none.
  bins: Bins = Bins.new(),
  claims: Claims,
  openings: List<Opening> = [],
}

pub fn Space.new(capacity: Size) -> Space {
  ring = Segment { start: 0, end: 0, number: edge_number, previous: edge, next: edge }
  var space = Space {
    identity: Notify.new(),
    capacity,
    segments: [ring],
    claims: Claims.new(capacity),
  }

  if capacity > 0 { space.list_hole(space.insert_hole(edge, 0, capacity)) }
  space
}

// Places a block outside every claim, or returns none if there's no room for it.
pub fn Space.allocate(edit self, number: Int, size: Size) -> Block? {
  require number > 0, size > 0

  claim if result is some(block) {
    block.size == size and (old @claims).leaves_free(block.offset, block.offset + size)
  }

  id = try @bins.find(size)
  Stretch { start, end } = @listed_part(id)
  if end - start < size { panic("the bins know each hole's size") }
  @unlist_hole(id)
  block = @carve(id, number, Stretch { start, end: start + size })
  if block.segment != id { @list_hole(id) }
  block
}

// Returns the largest size that `allocate` would place.
pub fn Space.room(self) -> Size { @bins.largest() }

pub fn Space.is_live(self, block: Block) -> Bool {
  block.heap == @identity
    and @segments.get(block.segment) is some(segment)
    and segment.number == block.number
    and segment.start == block.offset
    and segment.end == block.offset + block.size
}

// Frees a block. Each claimed stretch that this empties becomes its claimant's block, which is
// added to `served`.
pub fn Space.free(edit self, block: Block, edit served: List<Block>) {
  require @is_live(block)

  id = block.segment
  Segment { previous, next, .. } = @segments[id]
  @used -= block.size
  @segments[id].number = hole_number
  if @is_hole(previous) { @segments[id].start = @remove_hole(previous).start }
  if @is_hole(next) { @segments[id].end = @remove_hole(next).end }
  if @has_claims() {
    for emptied in @claims.remove_inside(@bounds(id)) {
      served.push(@carve(id, emptied.number, emptied.stretch))
    }
  }

  if @is_hole(id) { @list_hole(id) }
}

// Claims the stretch with the fewest live bytes for a request that doesn't fit, or returns none if
// the other claims leave no stretch that long. It takes time in proportion to the holes and claims.
pub fn Space.add_claim(edit self, number: Int, size: Size) -> Stretch? {
  require size > @room()

  if size > @claims.widest_gap { return none }
  ids = @listed_ids()
  holes = ids.map(id => @listed_part(id))
  stretch =
    stretches.emptiest(@claims.gaps(size), holes, size) else panic("the widest gap holds it")
  @claims.add(number, stretch)
  for index, hole in holes {
    if hole.overlap(stretch) is not none { @relist_hole(ids[index]) }
  }

  stretch
}

// Ends the claim on a stretch, so that any request may use its holes.
pub fn Space.remove_claim(edit self, stretch: Stretch) {
  [removed] = @claims.remove_inside(stretch) else panic("the stretch is one claim")
  var id = removed.hole else return
  while @segments[id].start > stretch.start { id = @segments[id].previous }
  while id != edge and @segments[id].start < stretch.end {
    if @is_hole(id) { @relist_hole(id) }
    id = @segments[id].next
  }
}

// Returns the lowest number among the claimants that would fit with the help of their own stretch.
// Once that claim is removed, `allocate` has room for it.
pub fn Space.oldest_opening(self) -> Int? { @openings.min_by(opening => opening.number)?.number }

// Returns the live blocks, in order of address.
pub fn Space.blocks(self) -> List<Block> {
  var blocks = List<Block>(), id = @segments[edge].next
  while id != edge {
    Segment { start, end, number, next, .. } = @segments[id]
    if not @is_hole(id) {
      blocks.push(Block { number, offset: start, size: end - start, heap: @identity, segment: id })
    }

    id = next
  }

  blocks
}

// Returns the free bytes outside claims, in order of address.
pub fn Space.unclaimed_holes(self) -> List<Stretch> { @listed_ids().map(id => @listed_part(id)) }

pub fn Space.gaps_between_claims(self) -> List<Stretch> { @claims.gaps() }

fn Space.has_claims(self) -> Bool { not @claims.all.is_empty() }

fn Space.is_hole(self, id: u32) -> Bool { @segments[id].number == hole_number }

fn Space.bounds(self, id: u32) -> Stretch {
  Stretch { start: @segments[id].start, end: @segments[id].end }
}

// Returns the holes that are in the bins, in order of address.
fn Space.listed_ids(self) -> List<u32> {
  var ids = @bins.ids()
  ids.sort_by_int(id => @segments[id].start)
  ids
}

// Returns the part of a hole that the bins know of.
fn Space.listed_part(self, id: u32) -> Stretch {
  if not @has_claims() { return @bounds(id) }
  @claims.unclaimed_part(@bounds(id)) else panic("a hole in the bins has an unclaimed part")
}

// A hole has to be listed anew whenever its bounds change, or the claims that overlap it do.
fn Space.list_hole(edit self, id: u32) {
  hole = @bounds(id)
  if not @has_claims() {
    @bins.add(id, hole.size())
    return
  }

  if @claims.unclaimed_part(hole) is some(part) { @bins.add(id, part.size()) }
  edit openings = @openings
  @claims.note_hole(id, hole, number => openings.push(Opening { number, hole: id }))
}

fn Space.unlist_hole(edit self, id: u32) {
  @bins.remove(id)
  if not @openings.is_empty() { @openings.retain(opening => opening.hole != id) }
}

fn Space.relist_hole(edit self, id: u32) {
  @unlist_hole(id)
  @list_hole(id)
}

// Makes a block out of part of a hole that isn't listed. What lies before the block is listed as a
// new hole. What lies after it keeps the id, and is left for the caller to list or carve again.
fn Space.carve(edit self, id: u32, number: Int, part: Stretch) -> Block {
  Segment { start, end, .. } = @segments[id]
  if start < part.start { @list_hole(@split_front(id, part.start)) }
  segment = if part.end < end { @split_front(id, part.end) } else { id }
  @segments[segment].number = number
  @used += part.size()
  Block { number, offset: part.start, size: part.size(), heap: @identity, segment }
}

// Moves a hole's bytes before `at` to a new hole, and returns that.
fn Space.split_front(edit self, id: u32, at: Size) -> u32 {
  Segment { start, previous, .. } = @segments[id]
  @segments[id].start = at
  @insert_hole(previous, start, at)
}

// Links in a hole after `previous`, without listing it.
fn Space.insert_hole(edit self, previous: u32, start: Size, end: Size) -> u32 {
  next = @segments[previous].next
  hole = Segment { start, end, number: hole_number, previous, next }
  id = @spare_ids.pop() else u32(@segments.size)
  if id == @segments.size { @segments.push(hole) } else { @segments[id] = hole }
  @segments[previous].next = id
  @segments[next].previous = id
  id
}

fn Space.remove_hole(edit self, id: u32) -> Segment {
  hole = @segments[id]
  @unlist_hole(id)
  @segments[hole.previous].next = hole.next
  @segments[hole.next].previous = hole.previous
  @spare_ids.push(id)
  hole
}
