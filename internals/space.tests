fn Space.place(edit self, number: Int, size: Size) -> Block {
  @allocate(number, size) else panic("there's room")
}

// Frees a block, and returns the number and offset of each claimant's block that this makes.
fn Space.release(edit self, block: Block) -> ignorable List<(Int, Int)> {
  @free(block).map(each => (each.number, each.offset))
}

test "holes merge, in whichever order their blocks are freed" {
  var space = Space.new(30)
  blocks = [space.place(1, 10), space.place(2, 10), space.place(3, 10)]
  expect space.allocate(4, 1) is none

  for index in each([0, 1, 2], [0, 2, 1], [1, 0, 2], [2, 1, 0]) { space.release(blocks[index]) }
  expect space.used == 0 and space.place(4, 30).offset == 0
}

test "a freed block isn't mistaken for the one that takes its place" {
  var space = Space.new(10)
  first = space.place(1, 10)
  space.release(first)
  expect not space.is_live(first)

  second = space.place(2, 10)
  expect space.is_live(second) and not space.is_live(first)
}

test "a block is live only if all of it matches" {
  var space = Space.new(30), other = Space.new(30)
  _ = space.place(1, 10)
  block = space.place(2, 10)
  forged = each(
    Block { ..block, number: 1 },
    Block { ..block, offset: 5, size: 15 },
    Block { ..block, offset: 15, size: 5 },
    Block { ..block, size: 5 },
    Block { ..block, segment: 99 },
    Block { ..block, heap: other.place(2, 10).heap },
  )

  expect space.is_live(block) and not space.is_live(forged)
}

test "a steady turnover of blocks needs no more segments" {
  var space = Space.new(100)
  for number in 1..1000 { space.release(space.place(number, 1 + number % 100)) }
  expect space.chain.segments.size == 3
}

test "the smallest and the largest heaps work" {
  var empty = Space.new(0), huge = Space.new(1 << 56)
  expect empty.allocate(1, 1) is none
  expect huge.place(1, (1 << 56) - 1).offset == 0 and huge.place(2, 1).offset == (1 << 56) - 1
}

test "a claim's holes can't be used until it's removed" {
  var space = Space.new(50)
  blocks = List.filled_by(5, index => space.place(index + 1, 10))
  space.release(blocks[1])
  space.release(blocks[3])
  expect space.add_claim(6, 25) == Stretch { start: 10, end: 35 }
  expect space.room() == 5 and space.add_claim(7, 16) is none

  space.remove_claim(Stretch { start: 10, end: 35 })
  expect [space.place(8, 10).offset, space.place(9, 10).offset].sorted() == [10, 30]
}

test "one free can empty several claims, and leave part of another" {
  var space = Space.new(100)
  block = space.place(1, 70)
  _ = space.place(2, 30)
  for number in 3..6 { _ = space.add_claim(number, 30) }
  expect space.release(block) == [(3, 0), (4, 30)]
  expect space.room() == 0 and space.used == 90
}

test "a block that's made lasting ends just the claims that it reaches into" {
  var space = Space.new(100)
  blocks = [space.place(1, 15), space.place(2, 50), space.place(3, 35)]
  for number in 4..9 { _ = space.add_claim(number, 20) }
  expect space.release(blocks[0]).is_empty() and space.room() == 0

  expect space.end_claims_on(blocks[1]) == [4, 5, 6, 7]
  space.add_mark(blocks[1])
  expect space.claims.all.map(each => each.number) == [8]
  expect space.room() == 15 and space.shut_out_limit() == 35
  expect space.add_claim(9, 16) is none
}

test "a lasting block keeps claims off until it's freed or made ordinary" {
  var space = Space.new(50)
  blocks = [space.place(1, 10), space.place(2, 1), space.place(3, 9), space.place(4, 30)]
  for index in [0, 2] { space.release(blocks[index]) }
  space.add_mark(blocks[1])
  expect space.is_lasting(blocks[1]) and space.add_claim(5, 40) is none
  expect space.add_claim(6, 25) == Stretch { start: 11, end: 36 }

  if each(false, true) { space.release(blocks[1]) } else { space.remove_mark(blocks[1]) }
  expect not space.is_lasting(blocks[1]) and space.shut_out_limit() == 50
}

test "a block grows into part or all of the hole after it, and no further" {
  var space = Space.new(40)
  blocks = [space.place(1, 10), space.place(2, 20), space.place(3, 10)]
  expect space.grow(blocks[0], 11) is none and space.grow(blocks[2], 11) is none
  space.release(blocks[1])
  expect space.grow(blocks[0], 31) is none and space.is_live(blocks[0])

  size = each(11, 29, 30)
  grown = space.grow(blocks[0], size) else panic("there's room")
  expect grown == Block { ..blocks[0], size } and not space.is_live(blocks[0])
  expect space.used == size + 10 and space.room() == 30 - size
  space.release(grown)
  expect space.room() == 30
}

test "a lasting block that grows keeps claims off its new bytes" {
  var space = Space.new(50)
  block = space.place(1, 10)
  space.add_mark(block)
  grown = space.grow(block, 30) else panic("there's room")
  expect space.is_lasting(grown) and space.shut_out_limit() == 20
  expect space.add_claim(2, 21) is none
}

test "the bytes that are split off a block are ordinary, and are freed by themselves" {
  var space = Space.new(30)
  block = space.place(1, 20)
  is_lasting = each(false, true)
  if is_lasting { space.add_mark(block) }

  (kept, rest) = space.split(block, 5)
  expect kept == Block { ..block, size: 5 } and not space.is_live(block)
  expect space.is_lasting(kept) == is_lasting and not space.is_lasting(rest)
  space.release(rest)
  expect space.is_live(kept) and space.used == 5 and space.room() == 25
}

test "a block that keeps changing size needs no more segments" {
  var space = Space.new(100), block = space.place(1, 1)
  for size in 2..=100 {
    (kept, rest) = space.split(space.grow(block, size) else panic("there's room"), 1)
    space.release(rest)
    block = kept
  }

  expect space.chain.segments.size == 4
}

type Step = allocate(u8) | free(u8)

test "blocks never overlap, and only a lack of room refuses one" (steps: List<Step>) {
  var space = Space.new(300), is_used = List.filled(300, false), live = List<Block>()
  for index, step in steps {
    match step {
      :allocate(pick) => {
        size = 1 + Int(pick) % 100
        placed = space.allocate(index + 1, size)
        expect (placed is not none)
          == is_used.split_where(byte => byte).any(run => run.size >= size)
        block = placed else continue
        expect block.size == size and not is_used[block.offset..block.offset + size].has(true)
        is_used[block.offset..block.offset + size].fill(true)
        live.push(block)
      }
      :free(pick) => if not live.is_empty() {
        block = live.remove(Int(pick) % live.size)
        space.release(block)
        is_used[block.offset..block.offset + block.size].fill(false)
      }
    }

    expect space.used == is_used.count(byte => byte)
  }
}
