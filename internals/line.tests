import random

test "a waiter is overtaken by later requests that are served, and by no others" {
  var line = Line.new()
  for number in 1..=4 { line.join(number, 10) }
  line.leave(0, was_served: true)
  line.leave(2, was_served: false)
  expect line.overtaken(1) == 0

  line.leave(3, was_served: true)
  line.count_overtake()
  line.join(6, 10)
  expect line.overtaken(1) == 2 and line.overtaken(4) == 0
}

test "a steady turnover behind one old waiter needs no more memory" {
  var line = Line.new()
  line.join(1, 99)
  for number in 2..1002 {
    line.join(number, 1)
    line.leave(line.oldest_that_fits(1) else panic("it has just joined"), was_served: true)
  }

  expect line.tree.width() == tree.min_width and line.overtaken(0) == 1000
}

data PlainWaiter { number: Int, size: Size, overtaken: Int = 0, has_claim: Bool = false }

// The line grows and then shrinks, so it's compacted at several widths.
test "the line agrees with a plain list of waiters" (seed: u32) {
  var rng = random.new(seed), line = Line.new(), plain = List<PlainWaiter>()
  for number in 1..400 {
    if rng.chance(0.1) {
      line.count_overtake()
      for edit waiter in plain { waiter.overtaken += 1 }
    } else if plain.is_empty() or rng.chance(if number < 200 { 0.75 } else { 0.3 }) {
      size = 1 + rng.below(50)
      line.join(number, size)
      plain.push(PlainWaiter { number, size })
    } else {
      index = rng.below(plain.size)
      was_served = rng.chance(0.5)
      leaver = plain.remove(index).number
      line.leave(line.find(leaver) else panic("it's waiting"), was_served)
      for edit waiter in plain[..index] { waiter.overtaken += Int(was_served) }
      expect line.find(leaver) is none
    }

    // Claims are made and ended anywhere in the line, and most often at its front.
    if not plain.is_empty() {
      edit waiter = plain[rng.below(1 + rng.below(plain.size))]
      waiter.has_claim = rng.chance(0.7)
      claimed = if waiter.has_claim { Stretch { start: 0, end: waiter.size } } else { none }
      line.set_claim(line.find(waiter.number) else panic("it's waiting"), claimed)
    }

    longest = rng.below(60)
    expect line.next_to_claim(longest).map(position => line.at(position).number)
      == plain.first_where(waiter => not waiter.has_claim and waiter.size <= longest)?.number

    room = rng.below(20)
    oldest = line.oldest_that_fits(room).map(position => line.at(position).number)
    expect oldest == plain.first_where(waiter => waiter.size <= room)?.number
    expect line.is_empty() == plain.is_empty()
    expect plain == line.positions().map(position => PlainWaiter {
      number: line.at(position).number,
      size: line.at(position).size,
      overtaken: line.overtaken(position),
      has_claim: line.at(position).claimed is not none,
    })
  }
}
