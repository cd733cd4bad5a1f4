// Which bytes of the heap are in use. The heap is a chain of segments in order of address, and each
// is a block or a hole. No two holes are neighbors, and no hole holds the whole of a claim.
part proofs/space

import tasks { Notify }
import ./bins { Bins }
import ./chain { Chain, Segment, edge, hole_number }
import ./claims { Claim, Claims, Opening }
import ./lasting { Lasting }
import ./stretches { Stretch }

// Some bytes of the heap. Its number is that of the request that it was given to.
pub type Block {
  pub readonly number: Int,
  pub readonly offset: Size,
  pub readonly size: Size,
  heap: Notify,
  segment: u32,
}

pub Block is Equal

fn Block.stretch(self) -> Stretch { Stretch { start: @offset, end: @offset + @size } }

// The live blocks, the claimed stretches, the regions that those and the lasting blocks leave, and
// their free parts, all in order of address.
pub type Layout {
  pub readonly blocks: List<Block>,
  pub readonly claimed: List<Stretch>,
  pub readonly regions: List<Stretch>,
  pub readonly holes: List<Stretch>,
  pub readonly lasting: Lasting,
}
  claim are_in_order(@blocks) and stretches.is_tidy(@regions, @holes)

pub fn Layout.lasting_blocks(self) -> List<Block> {
  claim every block: Block { result.has(block) == @has_lasting(block) }

  if @lasting.all.is_empty() { return [] }
  @blocks.filter(block => @lasting.has(block.stretch()))
}

pub type Space {
  // Tells this heap's blocks from any other's, since their numbers overlap. Nobody waits on it.
  identity: Notify,
  pub readonly capacity: Size,
  pub readonly used: Size = 0,
  chain: Chain,
  // Each hole is listed by the size of its unclaimed part, and not at all if it has none.
  bins: Bins = Bins.new(),
  claims: Claims,
  openings: List<Opening> = [],
}
  claim @chain.capacity == @capacity and @claims.capacity == @capacity
  claim every id: u32 {
    if @bins.size_of(id) > 0 { @chain.has_hole(id) }
  }

pub fn Space.new(capacity: Size) -> Space {
  claim result.is_sound() and result.capacity == capacity
  claim every block: Block { not result.is_live(block) }
  claim every number: Int, stretch: Stretch { not result.has_claim(number, stretch) }

  var space = Space {
    identity: Notify.new(),
    capacity,
    chain: Chain.new(capacity),
    claims: Claims.new(capacity),
  }

  if capacity > 0 { space.list_hole(space.chain.first()) }
  space
}

// Places a block outside every claim, or returns none if there's no room for it. A lasting block
// goes as high as it can, so that such blocks don't cut the heap up.
pub fn Space.allocate(edit self, number: Int, size: Size, is_lasting: Bool = false) -> Block? {
  require number > 0, size > 0
  proved require @is_sound()
  claim @is_sound()
  claim if result is some(block) {
    block.number == number and block.size == size and not (old self).is_live(block)
  }

  claim every claimant: Int, stretch: Stretch {
    if result is some(block) and (old self).has_claim(claimant, stretch) { block.avoids(stretch) }
  }

  claim @has_claims_of(old self)
  claim if result is none { size > @room() and identical(self, old self) }
  claim every block: Block {
    @is_live(block) == ((old self).is_live(block) or result == block)
  }

  claim every block: Block {
    @is_lasting(block) == ((old self).is_lasting(block) or (is_lasting and result == block))
  }

  // No free stretch outside the claims is higher than a lasting block.
  claim every room: Stretch {
    if is_lasting and result is some(block) and room.size() == size and (old self).is_open(room) {
      room.start <= block.offset
    }
  }

  var id = try @bins.find(size)
  if is_lasting { id = @highest_hole(size) }
  part = @listed_part(id)
  if part.size() < size { panic("the bins know each hole's size") }
  start = if is_lasting { part.end - size } else { part.start }
  prove every room: Stretch {
    if is_lasting and room.size() == size and @is_open(room) { room.start <= start }
  } by {
    if is_lasting and room.size() == size and @is_open(room) {
      empty_stretch_is_in_a_hole(self, room)
    }
  }

  @unlist_hole(id)
  block = @carve(id, number, Stretch { start, end: start + size })
  if block.segment != id { @list_hole(id) }
  proof lasting_blocks_stay(self, old self)
  if is_lasting { @add_lasting(block) }
  block
}

// Returns the last hole with room for `size`. It takes time in proportion to the holes.
fn Space.highest_hole(self, size: Size) -> u32 {
  claim @bins.size_of(result) >= max(size, 1)
  claim every id: u32 {
    if @bins.size_of(id) >= max(size, 1) {
      @chain.segments[id].start <= @chain.segments[result].start
    }
  }

  fitting = @bins.ids().filter(id => @bins.has_room(id, size))
  fitting.max_by(id => @chain.segments[id].start) else panic("some hole has room")
}

// Returns the largest size that `allocate` would place.
pub fn Space.room(self) -> Size { @bins.largest() }

pub fn Space.is_live(self, block: Block) -> Bool {
  block.heap == @identity
    and @chain.segments.get(block.segment) is some(segment)
    and hole_number < segment.number == block.number
    and segment.start == block.offset
    and segment.end == block.offset + block.size
}

pub fn Space.is_lasting(self, block: Block) -> Bool {
  @is_live(block) and @claims.lasting.has(block.stretch())
}

// Returns the largest size that the lasting blocks don't shut out.
pub fn Space.longest_claimable(self) -> Size { @claims.lasting.widest_gap() }

// Makes an ordinary block lasting. That ends the claims that it reaches into, and their numbers are
// returned.
pub fn Space.make_lasting(edit self, block: Block) -> List<Int> {
  proved require @is_sound() and @is_live(block) and not @is_lasting(block)
  claim @is_sound() and identical(@chain, old @chain)
  claim every other: Block {
    @is_lasting(other) == (other == block or (old self).is_lasting(other))
  }

  claim every number: Int, stretch: Stretch {
    @has_claim(number, stretch) == ((old self).has_claim(number, stretch) and block.avoids(stretch))
  }

  claim every number: Int {
    result.has(number) == any stretch: Stretch {
      (old self).has_claim(number, stretch) and not block.avoids(stretch)
    }
  }

  bounds = block.stretch()
  numbers = @claims.claimants_of(bounds)

  // Those inside the block have no holes to list anew, so they go at once. At most two are left.
  @remove_claims_inside(block)
  while @claims.overlapping(bounds).first()?.stretch is some(stretch) {
    invariant @is_sound() and identical(@chain, old @chain)
    invariant identical(@claims.lasting, old @claims.lasting)
    invariant every number: Int, other: Stretch {
      if @has_claim(number, other) {
        (old self).has_claim(number, other)
      } else {
        not (old self).has_claim(number, other) or not block.avoids(other)
      }
    }

    @remove_claim(stretch)
  }

  @add_lasting(block)
  numbers
}

fn Space.remove_claims_inside(edit self, block: Block) {
  proved require @is_sound() and @is_live(block)
  claim @is_sound() and identical(@chain, old @chain)
  claim every number: Int, stretch: Stretch {
    @has_claim(number, stretch)
      == ((old self).has_claim(number, stretch) and not stretch.is_inside(block.stretch()))
  }

  _ = @claims.remove_inside(block.stretch())
  prove every id: u32 {
    if @chain.has_hole(id) { @is_up_to_date(id) }
  } by {
    if @chain.has_hole(id) {
      prove (old self).is_up_to_date(id) and @chain.bounds(id).avoids(block.stretch())
    }
  }
}

// Makes a block lasting that reaches into no claim, as a new one doesn't.
pub fn Space.add_lasting(edit self, block: Block) {
  proved require @is_sound() and @is_live(block)
  proved require every number: Int, stretch: Stretch {
    if @has_claim(number, stretch) { block.avoids(stretch) }
  }

  claim @is_sound() and identical(@chain, old @chain) and @has_claims_of(old self)
  claim every other: Block {
    @is_lasting(other) == (other == block or (old self).is_lasting(other))
  }

  prove every each in @claims.all { block.avoids(each.stretch) } by {
    prove @has_claim(each.number, each.stretch)
  }

  @claims.add_lasting(block.stretch())
}

pub fn Space.make_ordinary(edit self, block: Block) {
  proved require @is_sound() and @is_lasting(block)
  claim @is_sound() and identical(@chain, old @chain) and @has_claims_of(old self)
  claim every other: Block {
    @is_lasting(other) == (other != block and (old self).is_lasting(other))
  }

  @claims.remove_lasting(block.stretch())
}

// Lengthens a block to `size`, or returns none unless all the bytes that it needs are free and
// unclaimed.
pub fn Space.grow(edit self, block: Block, size: Size) -> Block? {
  require @is_live(block), size > block.size
  proved require @is_sound()
  claim @is_sound() and @has_claims_of(old self)
  claim (result is not none) == (old self).has_room_to_grow(block, size)
  claim if result is some(grown) {
    grown.is_resized(block, size)
  } else {
    identical(self, old self)
  }

  claim every other: Block {
    if result is some(grown) {
      @is_live(other) == (other == grown or (other != block and (old self).is_live(other)))
    }
  }

  claim if result is some(grown) { @passes_mark_on(old self, block, grown) }

  if size - block.size > @room_after(block) { return none }

  was_lasting = @is_lasting(block)
  proof claims_keep_off_lasting(self, block)

  if was_lasting { @make_ordinary(block) }
  grown = @grow_ordinary(block, size)
  if was_lasting { @add_lasting(grown) }
  grown
}

// Returns how many bytes right after a block are free and unclaimed.
fn Space.room_after(self, block: Block) -> Size {
  proved require @is_sound() and @is_live(block)
  claim every size: Int {
    if size > block.size {
      @has_room_to_grow(block, size) == (size - block.size <= result)
    }
  } by {
    if size > block.size and @has_room_to_grow(block, size) {
      room_to_grow_is_in_next_hole(self, block, Stretch {
        start: block.offset + block.size,
        end: block.offset + size,
      })
    }
  }

  hole = @chain.segments[block.segment].next
  if not @chain.is_hole(hole) { return 0 }
  part = @claims.unclaimed_part(@chain.bounds(hole)) else return 0
  if part.start == block.offset + block.size { part.size() } else { 0 }
}

// Places a block on the bytes that are needed, and joins the two.
fn Space.grow_ordinary(edit self, block: Block, size: Size) -> Block {
  proved require @is_sound() and @is_live(block) and not @is_lasting(block)
  proved require size > block.size and @has_room_to_grow(block, size)
  claim @is_sound() and @has_claims_of(old self) and result.is_resized(block, size)
  claim every other: Block {
    @is_live(other) == (other == result or (other != block and (old self).is_live(other)))
  }

  claim every other: Block { @is_lasting(other) == (old self).is_lasting(other) }

  hole = @chain.segments[block.segment].next
  part = Stretch { start: block.offset + block.size, end: block.offset + size }
  proof room_to_grow_is_in_next_hole(self, block, part)
  @unlist_hole(hole)
  added = @carve(hole, block.number, part)
  if added.segment != hole { @list_hole(hole) }
  prove @holes_are_apart(edge) and @is_up_to_date_but_for(edge)
  prove @is_live(block) and @is_live(added)
  @chain.absorb(block.segment, added.segment)
  prove every id: u32 {
    if @chain.has_hole(id) { @is_up_to_date(id) }
  }

  proof lasting_blocks_stay(self, old self)
  @block_at(block.segment)
}

// Shortens a block to `size`, and returns it and the rest of its bytes. Those are an ordinary block
// with the same number, for the caller to free.
pub fn Space.split(edit self, block: Block, size: Size) -> (Block, Block) {
  require @is_live(block), 0 < size < block.size
  proved require @is_sound()
  claim @is_sound() and @has_claims_of(old self)
  claim result.0.is_resized(block, size) and @has_split(old self, block, result.0, result.1)
  claim @passes_mark_on(old self, block, result.0)

  was_lasting = @is_lasting(block)
  proof claims_keep_off_lasting(self, block)
  if was_lasting { @make_ordinary(block) }
  (kept, rest) = @split_ordinary(block, size)
  if was_lasting { @add_lasting(kept) }
  (kept, rest)
}

fn Space.split_ordinary(edit self, block: Block, size: Size) -> (Block, Block) {
  proved require @is_sound() and @is_live(block) and not @is_lasting(block)
  proved require 0 < size < block.size
  claim @is_sound() and @has_claims_of(old self)
  claim result.0.is_resized(block, size) and @has_split(old self, block, result.0, result.1)
  claim every other: Block { @is_lasting(other) == (old self).is_lasting(other) }

  rest = @chain.split_back(block.segment, block.offset + size)
  proof lasting_blocks_stay(self, old self)
  (@block_at(block.segment), @block_at(rest))
}

// Frees a block. Each claimed stretch that this empties becomes its claimant's block, and those
// blocks are returned.
pub inline fn Space.free(edit self, block: Block) -> List<Block> {
  require @is_live(block)
  proved require @is_sound()
  claim @is_sound()
  claim every other: Block {
    @is_live(other) == (result.has(other) or (other != block and (old self).is_live(other)))
  }

  claim @has_handed_over(old self, result)
  claim every other: Block {
    @is_lasting(other) == (other != block and (old self).is_lasting(other))
  }

  if @claims.lasting.has(block.stretch()) { @make_ordinary(block) }
  @free_ordinary(block)
}

inline fn Space.free_ordinary(edit self, block: Block) -> List<Block> {
  proved require @is_sound() and @is_live(block) and not @is_lasting(block)
  claim @is_sound()
  claim every other: Block {
    @is_live(other) == (result.has(other) or (other != block and (old self).is_live(other)))
  }

  claim @has_handed_over(old self, result)
  claim every other: Block { @is_lasting(other) == (old self).is_lasting(other) }

  id = block.segment
  @used -= block.size
  @chain.set_number(id, hole_number)
  @merge(id, @chain.segments[id].previous)
  @merge(id, @chain.segments[id].next)
  served = if @has_claims() { @hand_over(id) } else { List<Block>() }
  if @chain.is_hole(id) { @list_hole(id) }
  proof lasting_blocks_stay(self, old self)
  served
}

// Claims the stretch with the fewest live bytes for a request that doesn't fit, or returns none if
// the other claims and the lasting blocks leave no stretch that long. Making a claim takes time in
// proportion to the holes, claims and lasting blocks.
pub fn Space.add_claim(edit self, number: Int, size: Size) -> Stretch? {
  require number > 0, size > @room()
  proved require @is_sound()
  claim @is_sound()
  claim if result is some(stretch) { stretch.size() == size } else { identical(self, old self) }

  // No stretch outside the other claims and the lasting blocks has fewer live bytes.
  claim every other: Stretch {
    if other.size() == size and (old @claims).is_claimable(other) {
      result is some(chosen)
        and (old self).live_bytes(chosen.start, size) <= (old self).live_bytes(other.start, size)
    }
  }

  claim every claimant: Int, stretch: Stretch {
    @has_claim(claimant, stretch)
      == ((old self).has_claim(claimant, stretch) or (claimant == number and result == stretch))
  }

  claim identical(@chain, old @chain)

  if size > @claims.widest_region() { return none }

  ids = @listed_ids()
  holes = @listed_parts(ids)
  stretch =
    stretches.emptiest(@claims.regions(size), holes, size) else panic("the widest region holds it")
  prove @claims.is_claimable(stretch)
  proof {
    lists_the_free_bytes(self, ids, holes)
    most_free_is_fewest_live(self, holes, stretch)
    overlapped_holes_are_listed(self, ids, holes, stretch)
  }

  @claims.add(number, stretch)
  prove every id: u32 {
    if @chain.has_hole(id) { @claims.has_none_inside(@chain.bounds(id)) }
  }

  prove every id: u32 {
    if @chain.has_hole(id) and not @hole_overlaps(id, stretch) { @is_up_to_date(id) }
  } by {
    prove (old self).is_up_to_date(id) and @chain.bounds(id).avoids(stretch)
    prove every part: Stretch {
      if @is_unclaimed_part(part, id) { (old self).is_unclaimed_part(part, id) }
    }
  }

  spec added = @claims
  for index, hole in holes {
    invariant @claims.is_like(added) and every each in @claims.all { @notes_a_hole_or_none(each) }
    invariant every id: u32 {
      if @chain.has_hole(id) and not @hole_overlaps(id, stretch) { @is_up_to_date(id) }
    }

    invariant every i in 0..index { holes[i].avoids(stretch) or @is_up_to_date(ids[i]) }

    if hole.overlap(stretch) is not none { @relist_hole(ids[index]) }
  }

  stretch
}

// Ends the claim on a stretch, so that any request may use its holes.
pub fn Space.remove_claim(edit self, stretch: Stretch) {
  proved require @is_sound()
  claim @is_sound()
  claim every number: Int, other: Stretch {
    @has_claim(number, other)
      == ((old self).has_claim(number, other) and not other.is_inside(stretch))
  }

  claim identical(@chain, old @chain)

  [removed] = @claims.remove_inside(stretch) else panic("the stretch is one claim")
  prove every id: u32 {
    if @chain.has_hole(id) { @claims.has_none_inside(@chain.bounds(id)) }
  }

  prove every id: u32 {
    if @chain.has_hole(id) and not @hole_overlaps(id, removed.stretch) { @is_up_to_date(id) }
  } by {
    if @chain.has_hole(id) and not @hole_overlaps(id, removed.stretch) {
      prove (old self).is_up_to_date(id) and @chain.bounds(id).avoids(removed.stretch)
      prove every part: Stretch {
        if @is_unclaimed_part(part, id) { (old self).is_unclaimed_part(part, id) }
      }
    }
  }

  var id = removed.hole else return
  while @chain.segments[id].start > stretch.start {
    invariant @chain.has(id)

    id = @chain.segments[id].previous
  }

  spec remaining = @claims
  while id != edge and @chain.segments[id].start < stretch.end {
    invariant @claims.is_like(remaining)
      and every each in @claims.all { @notes_a_hole_or_none(each) }
    invariant id == edge or @chain.has(id)
    invariant every other: u32 {
      if @chain.has_hole(other)
          and (not @hole_overlaps(other, removed.stretch)
            or @chain.segments[other].start < @chain.segments[id].start) {
        @is_up_to_date(other)
      }
    }

    if @chain.is_hole(id) { @relist_hole(id) }
    id = @chain.segments[id].next
  }
}

// Returns the lowest number among the claimants that would fit with the help of their own stretch.
// Once that claim is removed, `allocate` has room for it.
pub fn Space.oldest_opening(self) -> Int? { @openings.min_by(opening => opening.number)?.number }

// Returns the live blocks, in order of address.
fn Space.blocks(self) -> List<Block> {
  claim are_in_order(result)
  claim every block: Block { result.has(block) == @is_live(block) }

  var blocks = List<Block>(), id = @chain.first()
  while id != edge {
    invariant (id == edge or @chain.has(id)) and are_in_order(blocks)
    invariant every block: Block {
      blocks.has(block) == (@is_live(block) and block.offset < @chain.segments[id].start)
    }

    if not @chain.is_hole(id) { blocks.push(@block_at(id)) }
    id = @chain.segments[id].next
  }

  blocks
}

pub fn Space.layout(self) -> Layout {
  proved require @is_sound()
  claim every block: Block { result.blocks.has(block) == @is_live(block) }
  claim every block: Block { result.has_lasting(block) == @is_lasting(block) }
  claim result.lasting.widest_gap() == @longest_claimable()

  Layout {
    blocks: @blocks(),
    claimed: @claims.all.map(each => each.stretch),
    regions: @claims.regions(min_size: 1),
    holes: @listed_parts(@listed_ids()),
    lasting: @claims.lasting,
  }
}

fn Space.block_at(self, id: u32) -> Block {
  Segment { start, end, number, .. } = @chain.segments[id]
  Block { number, offset: start, size: end - start, heap: @identity, segment: id }
}

fn Space.has_claims(self) -> Bool { not @claims.all.is_empty() }

// Returns the holes that are in the bins, in order of address.
fn Space.listed_ids(self) -> List<u32> {
  claim @are_holes_in_order(result)
  claim every id: u32 { result.has(id) == (@bins.size_of(id) > 0) }

  var ids = @bins.ids()
  ids.sort_by_int(id => @chain.segments[id].start)
  prove bins.has_no_repeats(ids)
  ids
}

fn Space.listed_parts(self, ids: [u32]) -> List<Stretch> {
  proved require @are_holes_in_order(ids)
  claim result.size == ids.size and stretches.is_in_order(result)
  claim every index, part in result { @is_whole_unclaimed_part(part, ids[index]) }

  ids.map(id => @listed_part(id))
}

// Returns the part of a hole that the bins know of.
fn Space.listed_part(self, id: u32) -> Stretch {
  claim if @chain.has_hole(id) { @is_whole_unclaimed_part(result, id) }

  if not @has_claims() { return @chain.bounds(id) }
  @claims.unclaimed_part(@chain.bounds(id)) else panic("a hole in the bins has an unclaimed part")
}

// A hole has to be listed anew whenever its bounds change, or the claims that overlap it do.
fn Space.list_hole(edit self, id: u32) {
  proved require @chain.has_hole(id) and @claims.has_none_inside(@chain.bounds(id))
  claim @is_up_to_date(id) and @has_spoiled_only(old self, id)
  claim every other: u32 {
    other == id or @bins.size_of(other) == (old @bins).size_of(other)
  }

  hole = @chain.bounds(id)
  if not @has_claims() {
    @bins.add(id, hole.size())
    return
  }

  if @claims.unclaimed_part(hole) is some(part) { @bins.add(id, part.size()) }
  @claims.note_hole(id, hole, edit @openings)
}

fn Space.unlist_hole(edit self, id: u32) {
  @bins.remove(id)
  if not @openings.is_empty() { @openings.retain(opening => opening.hole != id) }
}

fn Space.relist_hole(edit self, id: u32) {
  proved require @chain.has_hole(id) and @claims.has_none_inside(@chain.bounds(id))
  claim @is_up_to_date(id) and @has_spoiled_only(old self, id)

  @unlist_hole(id)
  @list_hole(id)
}

// Makes a block of each claim that lies wholly inside a hole that isn't listed. What lies after
// the last keeps the id, as in `carve`.
fn Space.hand_over(edit self, id: u32) -> List<Block> {
  proved require @chain.has_hole(id) and @bins.size_of(id) == 0
  proved require @holes_are_apart(edge) and @is_up_to_date_but_for(id)
  claim @is_ready_to_list(id)
  claim every block: Block {
    @is_live(block) == (result.has(block) or (old self).is_live(block))
  }

  claim @has_handed_over(old self, result)

  var served = List<Block>()
  emptied = @claims.remove_inside(@chain.bounds(id))
  prove every other: u32 {
    if other != id and @chain.has_hole(other) { @is_up_to_date(other) }
  } by {
    if other != id and @chain.has_hole(other) {
      prove (old self).is_up_to_date(other) and @chain.bounds(other).avoids(@chain.bounds(id))
    }
  }

  for index, each in emptied {
    invariant every i, done in served {
      done.number == emptied[i].number and done.is_at(emptied[i].stretch)
    }

    invariant @is_ready_to_list(id)
    invariant every later in emptied[index..] {
      @chain.is_hole(id)
        and later.stretch.is_inside(@chain.bounds(id))
        and @claims.leaves_free(later.stretch.start, later.stretch.end)
    }

    served.push(@carve(id, each.number, each.stretch))
  }

  served
}

// Makes a block out of part of a hole that isn't listed. What lies before the block is listed as a
// new hole. What lies after it keeps the id, and is left for the caller to list or carve again.
fn Space.carve(edit self, id: u32, number: Int, part: Stretch) -> Block {
  proved require number > 0
    and @is_ready_to_list(id)
    and @chain.has_hole(id)
    and @is_unclaimed_part(part, id)
  claim @claims.is_like(old @claims)
  claim result.number == number and result.is_at(part) and not (old self).is_live(result)
  claim every block: Block {
    @is_live(block) == ((old self).is_live(block) or block == result)
  }

  claim @is_ready_to_list(id)
  claim if part.end < (old @chain).segments[id].end {
    result.segment != id and @chain.holds(id, hole_number, part.end, (old @chain).segments[id].end)
  } else {
    result.segment == id
  }

  Segment { start, end, .. } = @chain.segments[id]
  if start < part.start { @list_hole(@chain.split_front(id, part.start)) }
  prove @is_up_to_date_but_for(id)
  segment = if part.end < end { @chain.split_front(id, part.end) } else { id }
  @chain.set_number(segment, number)
  prove every other: u32 {
    if other != id and @chain.has_hole(other) { @is_up_to_date(other) }
  }

  @used += part.size()
  @block_at(segment)
}

// Gives a hole that isn't listed the bytes of its neighbor, if that's a hole too.
fn Space.merge(edit self, id: u32, neighbor: u32) {
  proved require @chain.has_hole(id) and @bins.size_of(id) == 0
  proved require neighbor == @chain.segments[id].previous or neighbor == @chain.segments[id].next
  proved require @holes_are_apart(id) and @is_up_to_date_but_for(id)
  claim @holes_are_apart(id) and @is_up_to_date_but_for(id)
  claim if neighbor == (old @chain).segments[id].previous or not (old self).has_hole_before(id) {
    not @has_hole_before(id)
  }

  claim if neighbor == (old @chain).segments[id].next { not @has_hole_after(id) }
  claim @chain.has_hole(id) and @bins.size_of(id) == 0
  claim every block: Block { @is_live(block) == (old self).is_live(block) }

  if not @chain.is_hole(neighbor) { return }
  @unlist_hole(neighbor)
  @chain.absorb(id, neighbor)
}

// The claims above are written in these terms, and in those of proofs/space.stet.

// Whether the block has exactly the stretch's bytes.
pub spec fn Block.is_at(self, stretch: Stretch) -> Bool {
  @offset == stretch.start and @offset + @size == stretch.end
}

pub spec fn Block.avoids(self, stretch: Stretch) -> Bool {
  @offset + @size <= stretch.start or stretch.end <= @offset
}

// Whether this is that block, in the same place, with `size` bytes.
pub spec fn Block.is_resized(self, before: Block, size: Int) -> Bool {
  @size == size
    and @number == before.number
    and @offset == before.offset
    and @heap == before.heap
    and @segment == before.segment
}

pub spec fn Layout.has_lasting(self, block: Block) -> Bool {
  @blocks.has(block) and any stretch in @lasting.all { block.is_at(stretch) }
}

pub spec fn are_in_order(blocks: [Block]) -> Bool {
  every j in 0..blocks.size {
    every i in 0..j { blocks[i].offset + blocks[i].size <= blocks[j].offset }
  }
}

pub spec fn Space.has_claim(self, number: Int, stretch: Stretch) -> Bool {
  @claims.has(number, stretch)
}

pub spec fn Space.has_claims_of(self, other: Space) -> Bool {
  every number: Int, stretch: Stretch {
    @has_claim(number, stretch) == other.has_claim(number, stretch)
  }
}

// Whether a stretch of the heap has no byte of a live block.
pub spec fn Space.is_empty(self, stretch: Stretch) -> Bool {
  stretch.start < stretch.end <= @capacity and every block: Block {
    if @is_live(block) { block.avoids(stretch) }
  }
}

// Whether a stretch is empty, and nobody has a claim on any of it.
pub spec fn Space.is_open(self, room: Stretch) -> Bool {
  @is_empty(room) and @claims.is_unclaimed(room)
}

// Whether the bytes that a block would add are all in the heap, and in no block or claim.
pub spec fn Space.has_room_to_grow(self, block: Block, size: Int) -> Bool {
  start = block.offset + block.size
  end = block.offset + size
  end <= @capacity
    and (every other: Block {
      if @is_live(other) { other.offset + other.size <= start or end <= other.offset }
    })
    and every number: Int, stretch: Stretch {
      if @has_claim(number, stretch) { stretch.end <= start or end <= stretch.start }
    }
}

// Whether `kept` and `rest` have taken the place of `block`, and no other block has changed.
pub spec fn Space.has_split(self, before: Space, block: Block, kept: Block, rest: Block) -> Bool {
  rest.number == block.number
    and rest.offset == block.offset + kept.size
    and rest.size == block.size - kept.size
    and every other: Block {
      @is_live(other)
        == (other == kept or other == rest or (other != block and before.is_live(other)))
    }
}

// Whether the lasting blocks are those that were, with `resized` in place of `block`.
pub spec fn Space.passes_mark_on(self, before: Space, block: Block, resized: Block) -> Bool {
  every other: Block {
    @is_lasting(other)
      == if other == resized {
        before.is_lasting(block)
      } else {
        other != block and before.is_lasting(other)
      }
  }
}

// Whether the lasting blocks alone leave no stretch of this size.
pub spec fn Space.shuts_out(self, size: Int) -> Bool {
  every room: Stretch {
    if room.size() == size and room.end <= @capacity {
      any block: Block { @is_lasting(block) and not block.avoids(room) }
    }
  }
}

// Whether a stretch is empty, and no other request has a claim on any of it.
pub spec fn Space.may_use(self, number: Int, room: Stretch) -> Bool {
  @is_empty(room) and every claimant: Int, stretch: Stretch {
    if @has_claim(claimant, stretch) { claimant == number or room.avoids(stretch) }
  }
}

// How many of the `size` bytes from `start` are in live blocks.
spec fn Space.live_bytes(self, start: Int, size: Int) -> Int {
  range_list(start, start + size).count(at => @is_live_byte(at))
}

spec fn Space.is_live_byte(self, at: Int) -> Bool {
  opaque
  any block: Block {
    @is_live(block) and block.offset <= at < block.offset + block.size
  }
}

// Whether each block has taken the place of one claim, in order of address, and the other claims
// are as they were.
pub spec fn Space.has_handed_over(self, before: Space, served: [Block]) -> Bool {
  (every block in served {
    any stretch: Stretch {
      block.is_at(stretch) and before.has_claim(block.number, stretch)
    }
  })
    and (every j in 0..served.size {
      every i in 0..j { served[i].offset < served[j].offset }
    })
    and (every number: Int, stretch: Stretch {
      if @has_claim(number, stretch) {
        before.has_claim(number, stretch) and every block in served { block.avoids(stretch) }
      }
    })
    and every number: Int, stretch: Stretch {
      if before.has_claim(number, stretch) and not @has_claim(number, stretch) {
        any block in served { block.number == number and block.is_at(stretch) }
      }
    }
}
