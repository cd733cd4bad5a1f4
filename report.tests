import ./allocator { Allocator }
import ./tests/helpers { awaited, fill, numbers, served, waiting }

test "a claimant's list shrinks as its stretch drains" {
  var heap = Allocator.new(40, patience: 0)
  blocks = fill(edit heap, [10, 10, 10, 10])
  _ = waiting(edit heap, 25)
  expect awaited(heap.report()) == [blocks[..3]]
  _ = heap.free(blocks[1])
  expect awaited(heap.report()).map(each => numbers(each)) == [[1, 3]]
}

test "a report stays as it was when the heap changes" {
  var heap = Allocator.new(100, patience: 0)
  blocks = fill(edit heap, [30, 70])
  _ = waiting(edit heap, 40)
  before = heap.report()
  text = "{before}"

  _ = heap.set_lasting(blocks[1], true)
  _ = heap.free(blocks[0])
  expect "{before}" == text and awaited(before) == [blocks]
  expect not blocks.any(block => before.is_lasting(block))

  after = heap.report()
  expect after.waiters is [waiter] and waiter.number == 3 and waiter.is_shut_out
  expect awaited(after) == [blocks[1..]]
}

test "the text shows each waiter's standing and blocks" {
  var heap = Allocator.new(100, patience: 1)
  blocks = fill(edit heap, [30, 30, 39])
  _ = heap.free(blocks[0])
  _ = waiting(edit heap, 50)
  _ = served(edit heap, 1)
  _ = waiting(edit heap, 45)
  _ = waiting(edit heap, 60)
  expect "{heap.report()}" == """
    70 of 100 bytes in use, 3 waiting
    #4 needs 50 bytes, overtaken 1 time, has claimed 0..50
      waits on #2 at 30..60
    #6 needs 45 bytes, overtaken 0 times, would claim 50..95
      waits on #2 at 30..60
      waits on #3 at 60..99
    #7 needs 60 bytes, overtaken 0 times, is behind other claims
      waits on #2 at 30..60
    """
}

test "the text shows the lasting blocks, and who is shut out by them" {
  var heap = Allocator.new(100, patience: 1)
  blocks = fill(edit heap, [20, 10, 65, 5])
  for index in [1, 3] { _ = heap.set_lasting(blocks[index], true) }
  _ = heap.free(blocks[0])
  for size in [66, 50] { _ = waiting(edit heap, size) }
  _ = served(edit heap, 1)
  for size in [21, 15] { _ = heap.request(size) }
  _ = waiting(edit heap, 10)
  expect "{heap.report()}" == """
    96 of 100 bytes in use, 15 of them lasting, 4 waiting
    #5 needs 66 bytes, overtaken 2 times, is shut out
      waits on #2 at 20..30, which is lasting
      waits on #4 at 95..100, which is lasting
    #6 needs 50 bytes, overtaken 2 times, has claimed 30..80
      waits on #3 at 30..95
    #8 needs 21 bytes, overtaken 1 time, is behind other claims
      waits on #3 at 30..95
    #10 needs 10 bytes, overtaken 0 times, would claim 10..20
      waits on #9 at 1..16
    """
}

test "the text has no commas in a large size or count" {
  var heap = Allocator.new(100_000, patience: 2000)
  _ = served(edit heap, 60_000)
  _ = waiting(edit heap, 50_000)
  for _ in 0..1500 { _ = heap.free(served(edit heap, 1)) }
  expect "{heap.report()}".lines()[1]
    == "#2 needs 50000 bytes, overtaken 1500 times, would claim 50000..100000"
}

// Returns each run of digits, in order.
fn numbers_in(text: Str) -> List<Int> {
  text.bytes.split_where(byte => not byte.is_digit()).filter_map(digits => digits.to_int())
}

test "each number in the text is one run of digits, however large" (
  capacity: Size,
  used: Size,
  lasting: Size,
  number: Size,
  size: Size,
  overtaken: Size,
  stretch: Stretch,
) {
  standing = each(Standing.claimed(stretch), :would_claim(stretch))
  waiter = Waiter { number, size, overtaken, standing }
  report = Report { capacity, used, lasting: max(lasting, 1), waiters: [waiter] }
  expect numbers_in("{report}")
    == [used, capacity, report.lasting, 1, number, size, overtaken, stretch.start, stretch.end]
}

// Returns the report on `count` blocks, a job that has claimed the whole heap, and two behind it.
fn behind_one_claim(count: Size) -> Report {
  var heap = Allocator.new(128 * count, patience: 0)
  _ = fill(edit heap, List.filled(count, 64))
  for size in [128 * count, 64, 64] { _ = waiting(edit heap, size) }
  heap.report()
}

test "a list of more than ten blocks is printed once" {
  report = behind_one_claim(11)
  text = "{report}"
  lines = text.lines()
  expect lines.size == 17
  expect lines[1] == "#12 needs 1408 bytes, overtaken 0 times, has claimed 0..1408"
  for index in 0..11 {
    expect lines[2 + index] == "  waits on #{index + 1} at {64 * index}..{64 * index + 64}"
  }

  expect lines[13..].join("\n") == """
    #13 needs 64 bytes, overtaken 0 times, is behind other claims
      waits on the same blocks as #12
    #14 needs 64 bytes, overtaken 0 times, is behind other claims
      waits on the same blocks as #12
    """
  expect numbers(report.blocks_of(report.waiters[2])) == List.filled_by(11, index => index + 1)
}

test "a list of ten is printed for each waiter" {
  expect "{behind_one_claim(10)}".lines().size == 34
}

test "two long lists of one length are told apart, and each is printed once" {
  var heap = Allocator.new(22, patience: 0)
  for lasting in [false, true] {
    for _ in 0..11 { _ = served(edit heap, 1, lasting) }
  }

  for size in [11, 12, 1, 22] { _ = waiting(edit heap, size) }
  text = "{heap.report()}"
  lines = text.lines()
  expect lines.size == 29
  expect lines[1] == "#23 needs 11 bytes, overtaken 0 times, has claimed 0..11"
  expect lines[13] == "#24 needs 12 bytes, overtaken 0 times, is shut out"
  for at in 0..11 {
    expect lines[2 + at] == "  waits on #{at + 1} at {at}..{at + 1}"
    expect lines[14 + at] == "  waits on #{22 - at} at {11 + at}..{12 + at}, which is lasting"
  }

  expect lines[25..].join("\n") == """
    #25 needs 1 byte, overtaken 0 times, is behind other claims
      waits on the same blocks as #23
    #26 needs 22 bytes, overtaken 0 times, is shut out
      waits on the same blocks as #24
    """
}
