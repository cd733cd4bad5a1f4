// A tree over the positions in a line. It finds the first waiter that fits a hole, and counts those
// that were served behind a position, in logarithmic time.

pub const min_width = 32

// Larger than any size, so a position that has been left fits no hole.
pub const vacant = Int.max_value()

// The smallest waiter in a range of positions, and how many in that range have been served.
type Node { smallest: Int = vacant, served: Int = 0 }

// Node 1 is the root, node n has children 2n and 2n + 1, and the second half are the leaves.
pub type Tree { nodes: List<Node> }
  claim @nodes.size >= 2 and @nodes.size % 2 == 0
  claim every node in 1..@nodes.size / 2 { is_combined(@nodes, node) }

// Puts these sizes first, any of which may be `vacant`, and leaves room for at least as many again.
pub fn Tree.new(sizes: [Int]) -> Tree {
  claim result.width() == width_for(sizes.size) > sizes.size
  claim every position in 0..result.width() {
    result.size_at(position) == if position < sizes.size { sizes[position] } else { vacant }
  }

  width = width_for(sizes.size)
  var nodes = List.filled(2 * width, Node {})
  for position, size in sizes { nodes[width + position].smallest = size }
  spec leaves = nodes[width..]
  for node in reverse 1..width {
    invariant nodes[width..] == leaves and every done in node..width { is_combined(nodes, done) }

    nodes[node] = combine(nodes[2 * node], nodes[2 * node + 1])
  }

  Tree { nodes }
}

pub fn Tree.width(self) -> Size { @nodes.size / 2 }

// Returns the size of the waiter at a position, or `vacant`.
pub fn Tree.size_at(self, position: Int) -> Int {
  require 0 <= position < @width()

  @nodes[@width() + position].smallest
}

// Returns the size of the smallest waiter, or `vacant`.
pub fn Tree.smallest(self) -> Int {
  claim every position in 0..@width() { @size_at(position) >= result } by {
    root_is_smallest(self, @width() + position)
  }

  @nodes[1].smallest
}

pub fn Tree.set(edit self, position: Size, size: Int, was_served: Bool = false) {
  claim @width() == (old self).width()
  claim every each in 0..@width() {
    @size_at(each) == if each == position { size } else { (old self).size_at(each) }
  }

  width = @width()
  var node = width + position
  @nodes[node] = Node { smallest: size, served: Int(was_served) }
  spec leaves = @nodes[width..]
  while node > 1 {
    // The way up changes no leaf.
    invariant 1 <= node < 2 * width and @nodes[width..] == leaves
    invariant every other in 1..width { other == node / 2 or is_combined(@nodes, other) }

    node /= 2
    @nodes[node] = combine(@nodes[2 * node], @nodes[2 * node + 1])
  }
}

// Returns the first position whose waiter needs at most `room`.
pub fn Tree.first_that_fits(self, room: Size) -> Size? {
  claim if result is some(position) { position < @width() and @size_at(position) <= room }
  claim if result is none {
    every position in 0..@width() { @size_at(position) > room }
  }

  if @smallest() > room { return none }
  var node = 1
  while node < @width() { node = 2 * node + Int(@nodes[2 * node].smallest > room) }

  node - @width()
}

// Returns how many of the later positions were left by a waiter that was served.
pub fn Tree.served_behind(self, position: Size) -> Int {
  var total = 0, node = @width() + position
  while node > 1 {
    if node % 2 == 0 { total += @nodes[node + 1].served }
    node /= 2
  }

  total
}

fn width_for(count: Size) -> Int {
  claim result > count

  var width = min_width
  while width < 2 * count { width *= 2 }
  width
}

fn combine(left: Node, right: Node) -> Node {
  Node { smallest: min(left.smallest, right.smallest), served: left.served + right.served }
}

spec fn is_combined(nodes: [Node], node: Int) -> Bool {
  nodes[node].smallest == min(nodes[2 * node].smallest, nodes[2 * node + 1].smallest)
}

proof fn root_is_smallest(tree: Tree, node: Int) {
  require 1 <= node < tree.nodes.size
  claim tree.nodes[node].smallest >= tree.nodes[1].smallest

  if node > 1 { root_is_smallest(tree, node / 2) }
}
