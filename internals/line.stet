// The waiting requests, oldest first.
//
// One that leaves keeps its position until the line is compacted. A tree over the positions finds
// the oldest waiter that fits a hole, and counts how often one was overtaken, in logarithmic time.
// So a free doesn't look at the waiters that it can't help.
import ./stretches { Stretch }
import ./tree { Tree, vacant }

// A lower position is an older request. Positions hold until the next `join`.
pub type Position = Size

pub type Waiter {
  pub readonly number: Int,
  pub readonly size: Size,
  pub readonly claimed: Stretch? = none,
  // Corrects the counts that `overtaken` adds up, which don't begin when this waiter joins.
  overtaken_offset: Int,
}

pub type Line {
  waiters: List<Waiter> = [],
  tree: Tree = Tree.new([]),
  served_on_arrival: Int = 0,
  // The waiters before this position have claims, and the rest don't. It's a waiter's position, or
  // else the end of the line.
  claim_turn: Position = 0,
}
  claim @claim_turn <= @waiters.size <= @tree.width()
  claim every later in 0..@waiters.size {
    every earlier in 0..later { @waiters[earlier].number < @waiters[later].number }
  }
  claim every position in 0..@tree.width() {
    @tree.size_at(position) == vacant
      or (position < @waiters.size
        and @tree.size_at(position) == @waiters[position].size
        and (@waiters[position].claimed is not none) == (position < @claim_turn))
  }
  claim @claim_turn == @waiters.size or @tree.size_at(@claim_turn) != vacant

pub fn Line.new() -> Line {
  claim every number: Int {
    result.wish_of(number) is none and result.is_older_than(number)
  }

  Line {}
}

pub fn Line.is_empty(self) -> Bool {
  claim if result {
    every number: Int { @wish_of(number) is none }
  }

  @tree.smallest() == vacant
}

// Adds a request, whose number must be higher than any before it.
pub fn Line.join(edit self, number: Int, size: Size) {
  proved require @is_older_than(number)
  claim @is_older_than(number + 1)
  claim @wish_of(number) == Wish { size, claimed: none } and @differs_only_in(old self, number)

  if @waiters.size == @tree.width() { @compact() }
  @waiters.push(Waiter { number, size, overtaken_offset: -@served_on_arrival })
  @tree.set(@waiters.size - 1, size)
}

// Records that a new request was served without waiting, which overtakes everyone in line.
pub fn Line.count_overtake(edit self) { @served_on_arrival += 1 }

// Takes a waiter out of line. One that was served has overtaken those ahead of it.
pub fn Line.leave(edit self, position: Position, was_served: Bool) {
  require @is_waiting(position)

  spec number = (old self).at(position).number

  claim @wish_of(number) is none and @differs_only_in(old self, number)

  @tree.set(position, vacant, was_served)
  @claim_turn = first_waiting(@tree, @claim_turn, @waiters.size)
}

// Returns the oldest waiter that has no claim. Nobody behind it has been overtaken more often.
pub fn Line.next_to_claim(self) -> Position? {
  claim if result is some(position) { @is_waiting(position) and @at(position).claimed is none }

  if @claim_turn < @waiters.size { @claim_turn } else { none }
}

// Records the stretch that `next_to_claim` has claimed, and passes the turn on.
pub fn Line.record_claim(edit self, stretch: Stretch) {
  claim (old self).next_to_claim() is some(position)
    and @wish_of(@at(position).number) == Wish { size: @at(position).size, claimed: stretch }
    and @differs_only_in(old self, @at(position).number)

  @waiters[@claim_turn].claimed = stretch
  @claim_turn = first_waiting(@tree, @claim_turn + 1, @waiters.size)
}

pub fn Line.at(self, position: Position) -> Waiter {
  require position < @waiters.size

  @waiters[position]
}

pub fn Line.find(self, number: Int) -> Position? {
  claim if result is some(position) { @is_waiting(position) and @at(position).number == number }
  claim every position, waiter in @waiters {
    if waiter.number == number and @is_waiting(position) { result == position }
  }

  position = @waiters.partition_point(waiter => waiter.number < number)
  if @is_waiting(position) and @waiters[position].number == number { position } else { none }
}

pub fn Line.oldest_that_fits(self, room: Size) -> Position? {
  claim if result is some(position) { @is_waiting(position) and @at(position).size <= room }
  claim if result is none {
    every number: Int {
      if @wish_of(number) is some(wish) { wish.size > room }
    }
  }

  @tree.first_that_fits(room)
}

// Returns how many later requests have been served while this one waited.
pub fn Line.overtaken(self, position: Position) -> Int {
  @waiters[position].overtaken_offset + @served_on_arrival + @tree.served_behind(position)
}

pub fn Line.positions(self) -> List<Position> {
  claim every position in result { @is_waiting(position) }
  claim every position in 0..@waiters.size {
    if @is_waiting(position) { result.has(position) }
  }

  claim every later in 0..result.size {
    every earlier in 0..later { result[earlier] < result[later] }
  }

  var positions = List<Position>()
  for position in 0..@waiters.size {
    if @is_waiting(position) { positions.push(position) }
  }

  positions
}

pub fn Line.is_waiting(self, position: Position) -> Bool {
  position < @waiters.size and @tree.size_at(position) != vacant
}

// Drops the positions that were left, and makes room for at least as many again as remain.
fn Line.compact(edit self) {
  claim @waiters.size < @tree.width()
  claim every waiter in @waiters { (old self).wish_of(waiter.number) is not none }
  claim every number: Int { @wish_of(number) == (old self).wish_of(number) }

  @waiters = @positions().map(position => Waiter {
    ..@waiters[position],
    overtaken_offset: @overtaken(position) - @served_on_arrival,
  })

  @claim_turn = @waiters.partition_point(waiter => waiter.claimed is not none)
  @tree = Tree.new(@waiters.map(waiter => waiter.size))
}

// Returns the first position from `start` that has a waiter, or else `end`.
fn first_waiting(tree: Tree, start: Position, end: Position) -> Position {
  var position = start
  while position < end and tree.size_at(position) == vacant { position += 1 }
  position
}

// What a waiter needs, and what it has claimed.
pub data Wish { size: Size, claimed: Stretch? }

// The wish of the request with this number, or none if it isn't in line.
pub spec fn Line.wish_of(self, number: Int) -> Wish? {
  waiter = @at(try @find(number))
  Wish { size: waiter.size, claimed: waiter.claimed }
}

pub spec fn Line.differs_only_in(self, before: Line, number: Int) -> Bool {
  every other: Int { other == number or @wish_of(other) == before.wish_of(other) }
}

// Whether all that have a position, even those that have left, have lower numbers than this.
pub spec fn Line.is_older_than(self, number: Int) -> Bool {
  every waiter in @waiters { waiter.number < number }
}
