// Builds one tree from the agreed groups, and rotates its branches into a ladder.
import ./consensus { Threshold, agreed_groups, deserves_drawing, support }
import ./forest { Forest }
import ./groups { Group }

// A species, a group or the root. `count` is how many trees have it.
pub data Node { members: Group, count: Int }

// A node's position in `Ladder.nodes`.
pub type NodeId = Size

pub data Ladder {
  nodes: List<Node>,             // Smaller nodes come first, so children precede their parent.
  children: List<List<NodeId>>,  // Each node's children, from the top of the picture down.
}

// A line of the ladder's outline. `is_last` means that no sibling follows.
pub data Step { node: NodeId, depth: Size, is_last: Bool }

pub fn Ladder.of(trees: Forest, threshold: Threshold) -> Ladder {
  // Apart from the root and the species, the nodes are just the groups that deserve drawing.
  claim every node in result.nodes {
    node.members == trees.species
      or is_single(node.members)
      or (node.count == support(trees.trees, node.members)
        and deserves_drawing(node.count, trees.trees.size, threshold))
  }

  claim every group: Group {
    if deserves_drawing(support(trees.trees, group), trees.trees.size, threshold) {
      any node in result.nodes { node.members == group }
    }
  }

  count = trees.trees.size
  var nodes = trees.species.members().map(species => Node { members: Group.of([species]), count })
  if nodes.size > 1 { nodes.push(Node { members: trees.species, count }) }
  nodes += agreed_groups(trees.trees, threshold)
    .map((members, agreeing) => Node { members, count: agreeing })
  nodes.sort_by(node => ladder_key(node.members))
  children = link(nodes)
  Ladder { nodes, children }
}

spec fn is_single(group: Group) -> Bool {
  every a: Size {
    every b: Size {
      if group.has(a) and group.has(b) { a == b }
    }
  }
}

// At each fork the smaller branch goes on top, and branches of one size go by their first name.
fn ladder_key(members: Group) -> (Int, Int) { (members.count(), members.members()[0]) }

// Hangs each node from the smallest other node that holds it.
fn link(nodes: [Node]) -> List<List<NodeId>> {
  var children = List.filled(nodes.size, List<NodeId>())
  for child, node in nodes {
    if nodes[child + 1..].find_where(larger => larger.members.has_all(node.members)) is some(gap) {
      children[child + 1 + gap].push(child)
    }
  }

  children
}

pub fn Ladder.root(self) -> NodeId { @nodes.size - 1 }

pub fn Ladder.is_leaf(self, node: NodeId) -> Bool { @children[node].is_empty() }

pub fn Ladder.is_group(self, node: NodeId) -> Bool { not @is_leaf(node) and node != @root() }

// Lists the nodes from the top of the picture down, each just before its children.
pub fn Ladder.outline(self) -> List<Step> {
  var steps = List<Step>()
  var waiting: List<Step> = [Step { node: @root(), depth: 0, is_last: true }]
  while waiting.pop() is some(step) {
    children = @children[step.node]
    for at, node in reverse children {
      waiting.push(Step { node, depth: step.depth + 1, is_last: at == children.size - 1 })
    }

    steps.push(step)
  }

  steps
}
