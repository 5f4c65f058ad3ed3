// One deadline, or none, for each of a growing number of items. The earliest is always at hand.

// A deadline is kept in microseconds, and no Duration has this many.
const unset = Int.max_value()

// A binary tree whose root is node 1, and in which node n has the children 2n and 2n + 1. The
// second half of the nodes are the items' deadlines, and each other is the least of its children.
pub type Timers { nodes: List<Int> }

pub fn Timers.new() -> Timers { Timers { nodes: [unset, unset] } }

pub fn Timers.earliest(self) -> Duration? {
  if @nodes[1] == unset { none } else { @nodes[1] * 1us }
}

pub inline fn Timers.set(edit self, item: Size, deadline: Duration?) {
  while item >= @nodes.size / 2 { @double() }
  var node = @nodes.size / 2 + item, least = deadline?.micros() else unset
  while node > 0 and @nodes[node] != least {
    @nodes[node] = least
    least = min(least, @nodes[node ^ 1])
    node /= 2
  }
}

// Returns the first item from `start` on whose deadline has come.
pub fn Timers.next_due(self, start: Size, now: Duration) -> Size? {
  (leaves, limit) = (@nodes.size / 2, now.micros())
  if start >= leaves or @nodes[1] > limit { return none }

  // Go right, by ever larger subtrees, until one has such an item, and then down to its first.
  var node = leaves + start
  while @nodes[node] > limit {
    node += 1
    if node.is_power_of_two() { return none }
    node >>= node.trailing_zeros()
  }

  while node < leaves { node = 2 * node + Int(@nodes[2 * node] > limit) }
  node - leaves
}

fn Timers.double(edit self) {
  leaves = @nodes.size
  var nodes = List.filled(2 * leaves, unset)
  nodes[leaves..leaves + leaves / 2].copy_from(@nodes[leaves / 2..])
  for node in reverse 1..leaves { nodes[node] = min(nodes[2 * node], nodes[2 * node + 1]) }
  @nodes = nodes
}
