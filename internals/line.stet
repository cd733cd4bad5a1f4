// The waiting requests, oldest first.
//
// One that leaves keeps its position until the line is compacted. A tree over the positions finds
// the oldest waiter that fits a hole, and counts how often one was overtaken, in logarithmic time.
// So a free doesn't look at the waiters that it can't help.
import ./stretches { Stretch }

const min_width = 32

// Larger than any size, so a position that has been left fits no hole.
const vacant = Int.max_value()

// A lower position is an older request. Positions hold until the next `join`.
pub type Position = Size

pub type Waiter {
  pub readonly number: Int,
  pub readonly size: Size,
  pub readonly claimed: Stretch? = none,
  // Corrects the counts that `overtaken` adds up, which don't begin when this waiter joins.
  overtaken_offset: Int,
}

// The smallest waiter in a range of positions, and how many in that range have been served.
type Node { smallest: Int = vacant, served: Int = 0 }

pub type Line {
  pub readonly size: Size = 0,
  waiters: List<Waiter> = [],
  // Node 1 is the root, node n has children 2n and 2n + 1, and the second half are the leaves.
  tree: List<Node> = List.filled(2 * min_width, Node {}),
  served_on_arrival: Int = 0,
  // The waiters before this position have claims, and the rest don't. It's a waiter's position, or
  // else the end of the line.
  claim_turn: Position = 0,
}

pub fn Line.new() -> Line { Line {} }

// Adds a request, whose number must be higher than any before it.
pub fn Line.join(edit self, number: Int, size: Size) {
  if @waiters.size == @width() { @compact() }
  @waiters.push(Waiter { number, size, overtaken_offset: -@served_on_arrival })
  @set_leaf(@waiters.size - 1, Node { smallest: size })
  @size += 1
}

// Records that a new request was served without waiting, which overtakes everyone in line.
pub fn Line.count_overtake(edit self) { @served_on_arrival += 1 }

// Takes a waiter out of line. One that was served has overtaken those ahead of it.
pub fn Line.leave(edit self, position: Position, was_served: Bool) {
  require @is_waiting(position)

  @set_leaf(position, Node { served: Int(was_served) })
  @size -= 1
  @skip_vacant_turns()
}

// Returns the oldest waiter that has no claim. Nobody behind it has been overtaken more often.
pub fn Line.next_to_claim(self) -> Position? {
  if @claim_turn < @waiters.size { @claim_turn } else { none }
}

// Records the stretch that `next_to_claim` has claimed, and passes the turn on.
pub fn Line.record_claim(edit self, stretch: Stretch) {
  @waiters[@claim_turn].claimed = stretch
  @claim_turn += 1
  @skip_vacant_turns()
}

pub fn Line.at(self, position: Position) -> Waiter { @waiters[position] }

pub fn Line.find(self, number: Int) -> Position? {
  position = @waiters.partition_point(waiter => waiter.number < number)
  if @is_waiting(position) and @waiters[position].number == number { position } else { none }
}

pub fn Line.oldest_that_fits(self, room: Size) -> Position? {
  if @tree[1].smallest > room { return none }
  var node = 1
  while node < @width() { node = 2 * node + Int(@tree[2 * node].smallest > room) }
  node - @width()
}

// Returns how many later requests have been served while this one waited.
pub fn Line.overtaken(self, position: Position) -> Int {
  var total = @waiters[position].overtaken_offset + @served_on_arrival
  var node = @width() + position
  while node > 1 {
    if node % 2 == 0 { total += @tree[node + 1].served }
    node /= 2
  }

  total
}

pub fn Line.positions(self) -> List<Position> {
  var positions = List<Position>()
  for position in 0..@waiters.size {
    if @is_waiting(position) { positions.push(position) }
  }

  positions
}

fn Line.width(self) -> Size { @tree.size / 2 }

fn Line.is_waiting(self, position: Position) -> Bool {
  position < @waiters.size and @tree[@width() + position].smallest != vacant
}

fn Line.skip_vacant_turns(edit self) {
  while @claim_turn < @waiters.size and not @is_waiting(@claim_turn) { @claim_turn += 1 }
}

fn Line.set_leaf(edit self, position: Position, leaf: Node) {
  var node = @width() + position
  @tree[node] = leaf
  while node > 1 {
    node /= 2
    @tree[node] = combine(@tree[2 * node], @tree[2 * node + 1])
  }
}

// Drops the positions that were left, and makes room for at least as many again as remain.
fn Line.compact(edit self) {
  @waiters = @positions().map(position => Waiter {
    ..@waiters[position],
    overtaken_offset: @overtaken(position) - @served_on_arrival,
  })

  @claim_turn = @waiters.count(waiter => waiter.claimed is not none)

  var width = min_width
  while width < 2 * @waiters.size { width *= 2 }
  @tree = List.filled(2 * width, Node {})
  for position, waiter in @waiters { @tree[width + position].smallest = waiter.size }
  for node in reverse 1..width { @tree[node] = combine(@tree[2 * node], @tree[2 * node + 1]) }
}

fn combine(left: Node, right: Node) -> Node {
  Node { smallest: min(left.smallest, right.smallest), served: left.served + right.served }
}
