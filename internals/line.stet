// The waiting requests, oldest first.
//
// One that leaves keeps its position until the line is compacted. A tree over the positions finds
// the oldest waiter that fits a hole, and counts how often one was overtaken, in logarithmic time.
// So a free doesn't look at the waiters that it can't help. A second tree finds whose turn it is to
// claim, without looking at those that are shut out.
import ./stretches { Stretch }
import ./tree { Tree, vacant }

// A lower position is an older request. Positions hold until the next `join`.
pub type Position = Size

pub type Waiter {
  pub readonly number: Int,
  pub readonly size: Size,
  pub readonly is_lasting: Bool,
  pub readonly claimed: Stretch? = none,
  // Corrects the counts that `overtaken` adds up, which don't begin when this waiter joins.
  overtaken_offset: Int,
}

pub type Line {
  waiters: List<Waiter> = [],
  tree: Tree = Tree.new([]),
  // This has just the waiters that have no claim.
  unclaimed: Tree = Tree.new([]),
  // The first position in that tree. It's kept, since nearly every call asks for it.
  first_unclaimed: Position? = none,
  // How often the whole line was overtaken, by a request that was served at once or a block that
  // grew.
  overtakes_of_all: Int = 0,
}
  claim @waiters.size <= @tree.width() == @unclaimed.width()
  claim every later in 0..@waiters.size {
    every earlier in 0..later { @waiters[earlier].number < @waiters[later].number }
  }
  claim every position in 0..@tree.width() {
    @tree.size_at(position) == vacant
      or (position < @waiters.size and @tree.size_at(position) == @waiters[position].size)
  }
  claim every position in 0..@tree.width() {
    @unclaimed.size_at(position)
      == if position < @waiters.size and @waiters[position].claimed is none {
        @tree.size_at(position)
      } else {
        vacant
      }
  }
  claim if @first_unclaimed is some(position) {
    position < @waiters.size and @unclaimed.size_at(position) != vacant
  } else {
    every position in 0..@unclaimed.width() { @unclaimed.size_at(position) > Size.largest() }
  }

pub fn Line.new() -> Line {
  claim every number: Int {
    result.wish_of(number) is none and result.is_older_than(number)
  }

  Line {}
}

pub fn Line.is_empty(self) -> Bool {
  claim if result {
    every number: Int { @wish_of(number) is none }
  }

  @tree.smallest() == vacant
}

// Adds a request, whose number must be higher than any before it.
pub fn Line.join(edit self, number: Int, size: Size, is_lasting: Bool = false) {
  proved require @is_older_than(number)
  claim @is_older_than(number + 1)
  claim @wish_of(number) == Wish { size, is_lasting, claimed: none }
    and @differs_only_in(old self, number)

  if @waiters.size == @tree.width() { @compact() }
  position = @waiters.size
  @waiters.push(Waiter { number, size, is_lasting, overtaken_offset: -@overtakes_of_all })
  @tree.set(position, size)
  @unclaimed.set(position, size)
  @first_unclaimed = @first_unclaimed else position
}

// Records that a request was served at once or a block grew, which overtakes everyone in line.
pub fn Line.count_overtake(edit self) { @overtakes_of_all += 1 }

// Takes a waiter out of line. One that was served has overtaken those ahead of it.
pub fn Line.leave(edit self, position: Position, was_served: Bool) {
  require @is_waiting(position)

  spec number = (old self).at(position).number

  claim @wish_of(number) is none and @differs_only_in(old self, number)

  @tree.set(position, vacant, was_served)
  if @waiters[position].claimed is none { vacate(edit @unclaimed, edit @first_unclaimed, position) }
}

// Returns the oldest waiter that has no claim and needs at most `longest`. Nobody behind it has
// been overtaken more often.
pub fn Line.next_to_claim(self, longest: Size) -> Position? {
  claim if result is some(position) {
    @is_waiting(position) and @at(position).claimed is none and @at(position).size <= longest
  }

  claim if result is none {
    every number: Int {
      if @wish_of(number) is some(wish) and wish.claimed is none { wish.size > longest }
    }
  }

  first = try @first_unclaimed
  if @waiters[first].size <= longest { first } else { @unclaimed.first_that_fits(longest) }
}

// Records the stretch that a waiter has claimed, or with none that its claim has ended.
pub fn Line.set_claim(edit self, position: Position, claimed: Stretch?) {
  require @is_waiting(position)

  spec waiter = (old self).at(position)

  claim @wish_of(waiter.number) == Wish { ..waiter.wish(), claimed }
    and @differs_only_in(old self, waiter.number)

  @waiters[position].claimed = claimed
  if claimed is none {
    @unclaimed.set(position, @waiters[position].size)
    @first_unclaimed = min(position, @first_unclaimed else position)
  } else {
    vacate(edit @unclaimed, edit @first_unclaimed, position)
  }
}

pub fn Line.at(self, position: Position) -> Waiter {
  require position < @waiters.size

  @waiters[position]
}

pub fn Line.find(self, number: Int) -> Position? {
  claim if result is some(position) { @is_waiting(position) and @at(position).number == number }
  claim every position, waiter in @waiters {
    if waiter.number == number and @is_waiting(position) { result == position }
  }

  position = @waiters.partition_point(waiter => waiter.number < number)
  if @is_waiting(position) and @waiters[position].number == number { position } else { none }
}

pub fn Line.oldest_that_fits(self, room: Size) -> Position? {
  claim if result is some(position) { @is_waiting(position) and @at(position).size <= room }
  claim if result is none {
    every number: Int {
      if @wish_of(number) is some(wish) { wish.size > room }
    }
  }

  @tree.first_that_fits(room)
}

// Returns how often a later request has been served, or a block has grown, while this one waited.
pub fn Line.overtaken(self, position: Position) -> Int {
  @waiters[position].overtaken_offset + @overtakes_of_all + @tree.served_behind(position)
}

pub fn Line.positions(self) -> List<Position> {
  claim every position in result { @is_waiting(position) }
  claim every position in 0..@waiters.size {
    if @is_waiting(position) { result.has(position) }
  }

  claim every later in 0..result.size {
    every earlier in 0..later { result[earlier] < result[later] }
  }

  var positions = List<Position>()
  for position in 0..@waiters.size {
    if @is_waiting(position) { positions.push(position) }
  }

  positions
}

pub fn Line.is_waiting(self, position: Position) -> Bool {
  position < @waiters.size and @tree.size_at(position) != vacant
}

// Drops the positions that were left, and makes room for at least as many again as remain.
fn Line.compact(edit self) {
  claim @waiters.size < @tree.width()
  claim every waiter in @waiters { (old self).wish_of(waiter.number) is not none }
  claim every number: Int { @wish_of(number) == (old self).wish_of(number) }

  @waiters = @positions().map(position => Waiter {
    ..@waiters[position],
    overtaken_offset: @overtaken(position) - @overtakes_of_all,
  })

  @tree = Tree.new(@waiters.map(waiter => waiter.size))
  @unclaimed = Tree.new(@waiters.map(each => if each.claimed is none { each.size } else { vacant }))
  @first_unclaimed = @unclaimed.first_that_fits(Size.largest())
}

// Takes a position out of a tree, and keeps track of the first one that's left.
fn vacate(edit tree: Tree, edit first: Position?, position: Position) {
  tree.set(position, vacant)
  if first == position { first = tree.first_that_fits(Size.largest()) }
}

// What a waiter needs, and what it has claimed.
pub data Wish { size: Size, is_lasting: Bool, claimed: Stretch? }

pub spec fn Waiter.wish(self) -> Wish {
  Wish { size: @size, is_lasting: @is_lasting, claimed: @claimed }
}

// The wish of the request with this number, or none if it isn't in line.
pub spec fn Line.wish_of(self, number: Int) -> Wish? { @at(try @find(number)).wish() }

pub spec fn Line.differs_only_in(self, before: Line, number: Int) -> Bool {
  every other: Int { other == number or @wish_of(other) == before.wish_of(other) }
}

// Whether all that have a position, even those that have left, have lower numbers than this.
pub spec fn Line.is_older_than(self, number: Int) -> Bool {
  every waiter in @waiters { waiter.number < number }
}
