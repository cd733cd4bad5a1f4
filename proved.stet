// The rules in NOTES.md that hold for every allocator, whatever calls it has had. The claims in
// allocator.stet say what each call changes.
import ./allocator { Allocator, Block }
import ./internals/space

pub proof fn a_block_lies_inside_the_heap(heap: Allocator, block: Block) {
  require heap.is_live(block)

  claim block.size > 0 and block.offset + block.size <= heap.capacity()
}

pub proof fn blocks_share_no_byte(heap: Allocator, one: Block, other: Block) {
  require heap.is_live(one), heap.is_live(other), one != other

  claim one.offset + one.size <= other.offset or other.offset + other.size <= one.offset
}

// A claimant is served as soon as its stretch is empty, since between calls no claim is.
pub proof fn a_claimant_waits_on_a_block(heap: Allocator, number: Int) {
  claim if heap.claim_of(number) is some(stretch) {
    any block: Block { heap.is_live(block) and not block.avoids(stretch) }
  }

  if heap.claim_of(number) is some(stretch) { space.no_claim_is_empty(heap.space, number, stretch) }
}

pub proof fn no_claim_has_a_lasting_byte(heap: Allocator, number: Int, block: Block) {
  require heap.has_lasting(block)

  claim not heap.claim_reaches(number, block)
}

// So it keeps nobody from room, since only a claim or a live block can.
pub proof fn a_request_that_is_shut_out_has_no_claim(heap: Allocator, number: Int) {
  require heap.is_shut_out(number)

  claim heap.claim_of(number) is none
}

// So a program's claims in the two older terms still follow from the allocator's.
pub proof fn the_older_terms_agree(
  heap: Allocator,
  before: Allocator,
  served: [Block],
  number: Int,
) {
  claim heap.has_only_served(before, served)
    == (heap.has_served(before, served, none) and before.claims_were_kept_by(served, none))
  claim heap.has_canceled(before, [number], served)
    == (heap.has_served(before, served, number) and before.claims_were_kept_by(served, number))
}
