// Which bytes of the heap are in use. The heap is a chain of segments in order of address, and each
// is a block or a hole. No two holes are neighbors, and no hole holds the whole of a claim.
//
// This file places and frees blocks. Each of the other jobs has a part, with the terms of its
// claims.
part space/blocks, space/holes, space/claiming, space/marks, space/resizing, space/layout
part proofs/space

import ../identity { HeapId }
import ./bins { Bins }
import ./chain { Chain, Segment, edge, hole_number }
import ./claims { Claim, Claims, Opening }
import ./lasting { Lasting }
import ./stretches { Stretch }

pub type Space {
  identity: HeapId,
  pub readonly capacity: Size,
  pub readonly used: Size = 0,
  chain: Chain,
  // Each hole is listed by the size of its unclaimed part, and not at all if it has none.
  bins: Bins = Bins.new(),
  claims: Claims,
  openings: List<Opening> = [],
}
  claim @chain.capacity == @capacity and @claims.capacity == @capacity
  claim every id: u32 {
    if @bins.size_of(id) > 0 { @chain.has_hole(id) }
  }

pub fn Space.new(capacity: Size) -> Space {
  claim result.is_sound() and result.capacity == capacity
  claim every block: Block { not result.is_live(block) }
  claim every number: Int, stretch: Stretch { not result.has_claim(number, stretch) }

  var space = Space {
    identity: HeapId.new(),
    capacity,
    chain: Chain.new(capacity),
    claims: Claims.new(capacity),
  }

  if capacity > 0 { space.list_hole(space.chain.first()) }
  space
}

// Places a block outside every claim, or returns none if there's no room for it. A lasting block
// goes as high as it can, so that such blocks don't cut the heap up.
pub fn Space.allocate(edit self, number: Int, size: Size, is_lasting: Bool = false) -> Block? {
  require number > 0, size > 0
  proved require @is_sound()
  claim @is_sound()
  claim if result is some(block) {
    block.number == number and block.size == size and not (old self).is_live(block)
  }

  claim every claimant: Int, stretch: Stretch {
    if result is some(block) and (old self).has_claim(claimant, stretch) { block.avoids(stretch) }
  }

  claim @has_claims_of(old self)
  claim if result is none { size > @room() and identical(self, old self) }
  claim every block: Block {
    @is_live(block) == ((old self).is_live(block) or result == block)
  }

  claim every block: Block {
    @is_lasting(block) == ((old self).is_lasting(block) or (is_lasting and result == block))
  }

  // No free stretch outside the claims is higher than a lasting block.
  claim every room: Stretch {
    if is_lasting and result is some(block) and room.size() == size and (old self).is_open(room) {
      room.start <= block.offset
    }
  }

  var id = try @bins.find(size)
  if is_lasting { id = @highest_hole(size) }
  part = @listed_part(id)
  if part.size() < size { panic("the bins know each hole's size") }
  start = if is_lasting { part.end - size } else { part.start }
  prove every room: Stretch {
    if is_lasting and room.size() == size and @is_open(room) { room.start <= start }
  } by {
    if is_lasting and room.size() == size and @is_open(room) {
      empty_stretch_is_in_a_hole(self, room)
    }
  }

  @unlist_hole(id)
  block = @carve(id, number, Stretch { start, end: start + size })
  if block.segment != id { @list_hole(id) }
  proof lasting_blocks_stay(self, old self)
  if is_lasting { @add_mark(block) }
  block
}

// Frees a block. Each claimed stretch that this empties becomes its claimant's block, and those
// blocks are returned.
pub inline fn Space.free(edit self, block: Block) -> List<Block> {
  require @is_live(block)
  proved require @is_sound()
  claim @is_sound()
  claim every other: Block {
    @is_live(other) == (result.has(other) or (other != block and (old self).is_live(other)))
  }

  claim @has_filled_claims(old self, result)
  claim every other: Block {
    @is_lasting(other) == (other != block and (old self).is_lasting(other))
  }

  @lift_mark(block)
  spec unmarked = self

  id = block.segment
  @used -= block.size
  @chain.set_number(id, hole_number)
  @merge(id, @chain.segments[id].previous)
  @merge(id, @chain.segments[id].next)
  served = if @has_claims() { @fill_emptied_claims(id) } else { List<Block>() }
  if @chain.is_hole(id) { @list_hole(id) }
  proof lasting_blocks_stay(self, unmarked)
  served
}

// Makes a block out of part of a hole that isn't listed. What lies before the block is listed as a
// new hole. What lies after it keeps the id, and is left for the caller to list or carve again.
fn Space.carve(edit self, id: u32, number: Int, part: Stretch) -> Block {
  proved require number > 0
    and @is_ready_to_list(id)
    and @chain.has_hole(id)
    and @is_unclaimed_part(part, id)
  claim @claims.is_like(old @claims)
  claim result.number == number and result.is_at(part) and not (old self).is_live(result)
  claim every block: Block {
    @is_live(block) == ((old self).is_live(block) or block == result)
  }

  claim @is_ready_to_list(id)
  claim if part.end < (old @chain).segments[id].end {
    result.segment != id and @chain.holds(id, hole_number, part.end, (old @chain).segments[id].end)
  } else {
    result.segment == id
  }

  Segment { start, end, .. } = @chain.segments[id]
  if start < part.start { @list_hole(@chain.split_front(id, part.start)) }
  prove @is_up_to_date_but_for(id)
  segment = if part.end < end { @chain.split_front(id, part.end) } else { id }
  @chain.set_number(segment, number)
  prove every other: u32 {
    if other != id and @chain.has_hole(other) { @is_up_to_date(other) }
  }

  @used += part.size()
  @block_at(segment)
}

// Gives a hole that isn't listed the bytes of its neighbor, if that's a hole too.
fn Space.merge(edit self, id: u32, neighbor: u32) {
  proved require @chain.has_hole(id) and @bins.size_of(id) == 0
  proved require neighbor == @chain.segments[id].previous or neighbor == @chain.segments[id].next
  proved require @holes_are_apart(id) and @is_up_to_date_but_for(id)
  claim @holes_are_apart(id) and @is_up_to_date_but_for(id)
  claim if neighbor == (old @chain).segments[id].previous or not (old self).has_hole_before(id) {
    not @has_hole_before(id)
  }

  claim if neighbor == (old @chain).segments[id].next { not @has_hole_after(id) }
  claim @chain.has_hole(id) and @bins.size_of(id) == 0
  claim every block: Block { @is_live(block) == (old self).is_live(block) }

  if not @chain.is_hole(neighbor) { return }
  @unlist_hole(neighbor)
  @chain.absorb(id, neighbor)
}

// The claims above are written in these terms.

// Whether a stretch of the heap has no byte of a live block.
pub spec fn Space.is_empty(self, stretch: Stretch) -> Bool {
  stretch.start < stretch.end <= @capacity and every block: Block {
    if @is_live(block) { block.avoids(stretch) }
  }
}

// Whether a stretch is empty, and nobody has a claim on any of it.
pub spec fn Space.is_open(self, room: Stretch) -> Bool {
  @is_empty(room) and @claims.is_unclaimed(room)
}

// Whether a stretch is empty, and no other request has a claim on any of it.
pub spec fn Space.may_use(self, number: Int, room: Stretch) -> Bool {
  @is_empty(room) and every claimant: Int, stretch: Stretch {
    if @has_claim(claimant, stretch) { claimant == number or room.avoids(stretch) }
  }
}
