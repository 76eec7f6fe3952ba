// How much room each of a row of items needs, with a quick search for the first that fits. Without
// it, every gap would cost a look at every stream.

// It's more than any room, so an item with this need is never found.
pub const absent = Int.max_value()

// A binary tree in which node n has children 2n and 2n + 1, and holds the least need below it. The
// root is node 1, and the second half of the list is the leaves.
pub type Needs { nodes: List<Int> }
  claim @nodes.size >= 2 and @nodes.size % 2 == 0
  claim every node in 1..@nodes.size / 2 { holds_least(@nodes, node) }

spec fn holds_least(nodes: [Int], node: Int) -> Bool {
  1 <= node
    and 2 * node + 1 < nodes.size
    and nodes[node] == min(nodes[2 * node], nodes[2 * node + 1])
}

// Each item's need. The row may be longer than was asked for, and the extra items are absent.
pub spec fn Needs.row(self) -> [Int] { @nodes[@nodes.size / 2..] }

// Makes a row of this many items, all absent.
pub fn Needs.new(count: Size) -> Needs {
  claim result.row().size >= count and every need in result.row() { need == absent }

  var leaves = 1
  while leaves < count { leaves *= 2 }
  Needs { nodes: List.filled(2 * leaves, absent) }
}

pub fn Needs.size(self) -> Size {
  claim result == @row().size

  @nodes.size / 2
}

pub fn Needs.get(self, index: Size) -> Int {
  proved require index < @row().size
  claim result == @row()[index]

  @nodes[@nodes.size / 2 + index]
}

pub fn Needs.put(edit self, index: Size, need: Size) {
  proved require index < @row().size
  claim @row() == (old self).row().with_item_at(index, need)

  @set_leaf(index, need)
}

pub fn Needs.remove(edit self, index: Size) {
  proved require index < @row().size
  claim @row() == (old self).row().with_item_at(index, absent)

  @set_leaf(index, absent)
}

// Doubles the row. The new items are absent.
pub fn Needs.grow(edit self) {
  spec before = (old self).row()
  claim @row().size > before.size
  claim every index, need in @row() { need == (before.get(index) else absent) }

  var longer = Needs(@size() + 1)
  for index in 0..@size() { longer.set_leaf(index, @get(index)) }
  self = longer
}

// The first item that's present and needs no more than this room.
pub fn Needs.first_within(self, room: Size) -> Size? {
  claim if result is some(index) {
    index < @row().size and @row()[index] <= room
  } else {
    every need in @row() { need > room }
  }

  proof root_is_least(self)
  if @nodes[1] > room { return none }

  leaves = @nodes.size / 2
  var node = 1
  while node < leaves {
    invariant 1 <= node < @nodes.size and @nodes[node] <= room

    node = 2 * node + Int(@nodes[2 * node] > room)
  }

  node - leaves
}

fn Needs.set_leaf(edit self, index: Size, value: Int) {
  proved require index < @row().size
  claim @row() == (old self).row().with_item_at(index, value)

  spec leaves = @nodes.size / 2
  var node = @nodes.size / 2 + index, least = value
  while node >= 1 and @nodes[node] != least {
    invariant every other in 1..leaves { other == node or holds_least(@nodes, other) }
    invariant if 1 <= node < leaves { least == min(@nodes[2 * node], @nodes[2 * node + 1]) }
    invariant if node >= leaves { node == leaves + index and least == value }
    invariant every leaf in leaves..@nodes.size {
      @nodes[leaf]
        == if leaf == leaves + index and node < leaves { value } else { (old @nodes)[leaf] }
    }

    prove (node ^ 1) == if node % 2 == 0 { node + 1 } else { node - 1 }
    @nodes[node] = least
    least = min(least, @nodes[node ^ 1])
    node /= 2
  }
}

proof fn root_is_least(needs: Needs) {
  claim every node in 1..needs.nodes.size { needs.nodes[1] <= needs.nodes[node] }
}
