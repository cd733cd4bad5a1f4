// What a request is given, and how a Space knows that it's still live.
part of space

// Some bytes of the heap. Its number is that of the request that it was given to.
pub type Block {
  pub readonly number: Int,
  pub readonly offset: Size,
  pub readonly size: Size,
  heap: HeapId,
  segment: u32,
}

pub Block is Equal

fn Block.stretch(self) -> Stretch { Stretch { start: @offset, end: @offset + @size } }

pub fn Space.is_live(self, block: Block) -> Bool {
  block.heap == @identity
    and @chain.segments.get(block.segment) is some(segment)
    and hole_number < segment.number == block.number
    and segment.start == block.offset
    and segment.end == block.offset + block.size
}

fn Space.block_at(self, id: u32) -> Block {
  Segment { start, end, number, .. } = @chain.segments[id]
  Block { number, offset: start, size: end - start, heap: @identity, segment: id }
}

// The claims above are written in these terms.

// Whether the block has exactly the stretch's bytes.
pub spec fn Block.is_at(self, stretch: Stretch) -> Bool {
  @offset == stretch.start and @offset + @size == stretch.end
}

pub spec fn Block.avoids(self, stretch: Stretch) -> Bool {
  @offset + @size <= stretch.start or stretch.end <= @offset
}
