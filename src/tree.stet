// The search tree that the shots make, and where each node goes across the page.
import ./storyboard { Shot }

// The opening shot makes the root, and each placement or summary makes a node below the last patch
// on the quilt. If the search was cut short, the ending makes one for what wasn't tried.
//
// `shot` and `retreat` are positions in the list of shots. `x` is in widths of a leaf.
pub data Node { shot: Size, parent: Size?, depth: Size, retreat: Size? = none, x: F64 = 0.0 }

pub data Tree { nodes: List<Node>, width: F64 }

// Where a node goes above its children. A centered one shows whether more of them are to come.
pub type Alignment = centered | first_child

pub fn grow(shots: [Shot], alignment: Alignment = :centered) -> Tree {
  var nodes = List<Node>(), path = List<Size>()
  for at, shot in shots {
    node = Node { shot: at, parent: path.last(), depth: path.size }
    match shot.event {
      :opening | :placement(_, _) => {
        path.push(nodes.size)
        nodes.push(node)
      }
      :summary(_) | :ending(:limit_reached) => nodes.push(node)
      :retreat(_, _) => nodes[path.remove(shot.square)].retreat = at
      :question | :ending(:finished | :impossible) => {}
    }
  }

  width = spread(edit nodes, shots, alignment)
  Tree { nodes, width }
}

// How many of the opening squares each get one patch, which is never taken back. Their nodes come
// straight after the root.
pub fn Tree.trunk(self, shots: [Shot]) -> Size {
  below_root = @nodes[1..]
  below_root.find_where(node => {
    shots[node.shot].event is not :placement(_, _) or node.retreat is not none
  }) else below_root.size
}

// A summary is drawn as a triangle, which has to be wide enough for the number under it.
pub fn leaf_width(shot: Shot) -> F64 {
  :summary(found) = shot.event else return 1.0
  max(1.6, 0.5 * F64(found.steps.with_commas().size))
}

// Lines the leaves up in the order that they were reached, and puts each other node above its
// children. Returns the total width.
fn spread(edit nodes: List<Node>, shots: [Shot], alignment: Alignment) -> F64 {
  var children = List.filled(nodes.size, List<Size>())
  for at, node in nodes {
    if node.parent is some(parent) { children[parent].push(at) }
  }

  var width = 0.0
  for at in 0..nodes.size {
    if not children[at].is_empty() { continue }
    room = leaf_width(shots[nodes[at].shot])
    nodes[at].x = width + room / 2.0
    width += room
  }

  // Children come after their parent, so going backward places them first.
  for at in reverse 0..nodes.size {
    if children[at].first() is some(first) and children[at].last() is some(last) {
      nodes[at].x = match alignment {
        :centered => (nodes[first].x + nodes[last].x) / 2.0

        // This is where it would be as a leaf, even if that child is a wider one.
        :first_child => nodes[first].x - (leaf_width(shots[nodes[first].shot]) - 1.0) / 2.0
      }
    }
  }

  width
}
