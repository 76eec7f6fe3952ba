// How much room each of a row of items needs, with a quick search for the first that fits. Without
// it, every gap would cost a look at every stream.

const absent = Int.max_value()

// A binary tree in which node n has children 2n and 2n + 1, and holds the least need below it. The
// root is node 1, and the second half of the list is the leaves.
pub type Needs { nodes: List<Int> }

// Makes a row of this many items, all absent.
pub fn Needs.new(count: Size) -> Needs {
  var leaves = 1
  while leaves < count { leaves *= 2 }
  Needs { nodes: List.filled(2 * leaves, absent) }
}

pub fn Needs.put(edit self, index: Size, need: Size) { @set_leaf(index, need) }

pub fn Needs.remove(edit self, index: Size) { @set_leaf(index, absent) }

// The first item that's present and needs no more than this room.
pub fn Needs.first_within(self, room: Size) -> Size? {
  if @nodes[1] > room { return none }

  leaves = @nodes.size / 2
  var node = 1
  while node < leaves { node = 2 * node + Int(@nodes[2 * node] > room) }
  node - leaves
}

fn Needs.set_leaf(edit self, index: Size, value: Int) {
  var node = @nodes.size / 2 + index, least = value
  while node >= 1 and @nodes[node] != least {
    @nodes[node] = least
    least = min(least, @nodes[node ^ 1])
    node /= 2
  }
}
