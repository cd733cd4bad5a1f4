import ./allocator { Allocator }
import ./tests/helpers { fill, numbers, served, waiting }

test "a claimant's list shrinks as its stretch drains" {
  var heap = Allocator.new(40, patience: 0)
  blocks = fill(edit heap, [10, 10, 10, 10])
  _ = waiting(edit heap, 25)
  expect heap.report().waiters[0].blocks == blocks[..3]
  _ = heap.free(blocks[1])
  expect numbers(heap.report().waiters[0].blocks) == [1, 3]
}

test "the text shows each waiter's standing and blocks" {
  var heap = Allocator.new(100, patience: 1)
  blocks = fill(edit heap, [30, 30, 39])
  _ = heap.free(blocks[0])
  _ = waiting(edit heap, 50)
  _ = served(edit heap, 1)
  _ = waiting(edit heap, 45)
  _ = waiting(edit heap, 60)
  expect "{heap.report()}" == """
    70 of 100 bytes in use, 3 waiting
    #4 needs 50 bytes, overtaken 1 time, has claimed 0..50
      waits on #2 at 30..60
    #6 needs 45 bytes, overtaken 0 times, would claim 50..95
      waits on #2 at 30..60
      waits on #3 at 60..99
    #7 needs 60 bytes, overtaken 0 times, is behind other claims
      waits on #2 at 30..60
    """
}
