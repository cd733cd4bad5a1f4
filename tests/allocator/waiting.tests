import /allocator { Allocator, BadSize, NotLive, NotWaiting }
import ../helpers { fill, numbers, served, waiting }

test "a free serves the oldest waiters that fit, and nobody else" {
  var heap = Allocator.new(100)
  blocks = fill(edit heap, [30, 70])
  line = [50, 20, 20, 10].map(size => waiting(edit heap, size))
  expect numbers(heap.free(blocks[0])) == [line[1], line[3]]
  expect numbers(heap.free(blocks[1])) == [line[0], line[2]]
}

test "a canceled request is never served" {
  var heap = Allocator.new(10)
  block = served(edit heap, 10)
  number = waiting(edit heap, 10)
  expect heap.cancel(number).is_empty()
  expect heap.cancel(number) fails NotWaiting { .. }
  expect heap.free(block).is_empty() and heap.used() == 0
}

test "it's too late to cancel a request that has been served" {
  var heap = Allocator.new(10)
  block = served(edit heap, 10)
  number = waiting(edit heap, 4)
  expect numbers(heap.free(block)) == [number]
  expect heap.cancel(each(number, -1, 0, 99)) fails NotWaiting { .. }
  expect heap.used() == 4
}

test "a size that could never be served is refused" {
  var heap = Allocator.new(10)
  expect heap.request(each(Int.min_value(), -1, 0, 11, Int.max_value())) fails BadSize { .. }
}

test "a second free doesn't release the block that took the place" {
  var heap = Allocator.new(10)
  block = served(edit heap, 10)
  _ = heap.free(block)
  _ = served(edit heap, 10)
  expect heap.free(block) fails NotLive { number: 1 }
  expect heap.used() == 10
}

test "a block from another allocator is refused, though it has a twin here" {
  var first = Allocator.new(100), second = Allocator.new(100)
  foreign = served(edit first, 60)
  own = served(edit second, 60)
  expect second.free(foreign) fails NotLive { number: 1 }
  expect foreign != own and second.request(60) is :waiting(_)
  expect first.free(foreign) succeeds and second.free(own) succeeds
}

test "an allocator's failures say what was wrong" {
  expect "{BadSize { size: 0, capacity: 9 }}" == "asked for 0 bytes, but a block has 1 to 9"
  expect "{NotLive { number: 3 }}" == "block 3 isn't live"
  expect "{NotWaiting { number: 3 }}" == "request 3 isn't waiting"
}

test "sizes that are multiples of an alignment get aligned offsets" (sizes: List<u8>) {
  var heap = Allocator.new(16 * 64), live = Deque<allocator.Block>()
  for size in sizes {
    if heap.request(16 * (1 + Int(size) % 40)) is :served(block) {
      live.push_back(block)
    } else if live.pop_front() is some(oldest) {
      for block in heap.free(oldest) { live.push_back(block) }
    }

    expect live.all(block => block.offset % 16 == 0)
  }
}

test "of waiters that are canceled together, none gets another's stretch" {
  var heap = Allocator.new(100, patience: 0)
  _ = served(edit heap, 60)
  line = [100, 40, 30].map(size => waiting(edit heap, size))
  expect numbers(heap.cancel_all(line[..2])) == [line[2]]
}
