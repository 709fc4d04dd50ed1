// Builds one tree from the agreed groups, and rotates its branches into a ladder.
import ./consensus { Threshold, agreed_groups, deserves_drawing, support }
import ./forest { Forest, is_proper }
import ./groups { Group, Species }

part proofs/ladder

// A species, a group or the root. `count` is how many trees have it.
pub data Node { members: Group, count: Int }

// A node's position in `Ladder.nodes`.
pub type NodeId = Size

pub type Ladder {
  // Smaller nodes come first, so children precede their parent.
  pub readonly nodes: List<Node>,
  // Each node's children, from the top of the picture down.
  pub readonly children: List<List<NodeId>>,
}
  claim can_be_joined(@nodes)
  claim are_linked(@nodes, @children)

// The nodes fit into one tree with none twice, a root at the end and a node for each species.
pub spec fn can_be_joined(nodes: [Node]) -> Bool {
  nodes.size > 0
    and (every node in nodes {
      node.members.has_some() and nodes[nodes.size - 1].members.holds(node.members)
    })
    and (every later in 0..nodes.size {
      every earlier in 0..later {
        nodes[earlier].members.fits_with(nodes[later].members)
          and not nodes[earlier].members.holds(nodes[later].members)
      }
    })
    and every species: Species {
      if nodes[nodes.size - 1].members.has(species) {
        any node in nodes { node.members.has(species) and not node.members.has_several() }
      }
    }
}

// Each node is listed once, as a child of the first later node that holds it.
pub spec fn are_linked(nodes: [Node], children: [List<NodeId>]) -> Bool {
  children.size == nodes.size and every parent, listed in children {
    listed.all_distinct(child => child)
      and every child: NodeId { listed.has(child) == is_parent(nodes, parent, child) }
  }
}

pub spec fn is_parent(nodes: [Node], parent: Int, child: Int) -> Bool {
  0 <= child < parent < nodes.size
    and nodes[parent].members.holds(nodes[child].members)
    and every between in child + 1..parent {
      not nodes[between].members.holds(nodes[child].members)
    }
}

// A line of the ladder's outline. `is_last` means that no sibling follows.
pub data Step { node: NodeId, depth: Size, is_last: Bool }

pub fn Ladder.of(trees: Forest, threshold: Threshold) -> Ladder {
  proved require trees.species.has_some()
  claim result.species() == trees.species

  // Apart from the root and the species, the nodes are just the groups that deserve drawing.
  claim every node in result.nodes {
    node.members == trees.species
      or not node.members.has_several()
      or (node.count == support(trees.trees, node.members)
        and deserves_drawing(node.count, trees.trees.size, threshold))
  }

  claim every group: Group {
    if deserves_drawing(support(trees.trees, group), trees.trees.size, threshold) {
      any node in result.nodes { node.members == group }
    }
  }

  var nodes = list_nodes(trees, threshold)
  spec unsorted = nodes
  nodes.sort_by(node => ladder_key(node.members))
  proof sorted_nodes_can_be_joined(unsorted, nodes, trees.species)
  children = link(nodes)
  Ladder { nodes, children }
}

// Lists the species, the root and the groups to draw.
fn list_nodes(trees: Forest, threshold: Threshold) -> List<Node> {
  proved require trees.species.has_some()
  claim are_a_hierarchy(result, trees.species)
  claim every node in result {
    node.members == trees.species
      or not node.members.has_several()
      or (node.count == support(trees.trees, node.members)
        and deserves_drawing(node.count, trees.trees.size, threshold))
  }

  claim every group: Group {
    if deserves_drawing(support(trees.trees, group), trees.trees.size, threshold) {
      any node in result { node.members == group }
    }
  }

  count = trees.trees.size
  var nodes = trees.species.members().map(species => Node { members: Group.of([species]), count })
  proof leaves_are_single(nodes, trees.species.members(), trees.species)
  spec leaves = nodes
  if nodes.size > 1 { nodes.push(Node { members: trees.species, count }) }
  proof star_is_a_hierarchy(leaves, nodes, trees.species)
  forks = agreed_groups(trees.trees, threshold)
    .map((members, agreeing) => Node { members, count: agreeing })
  proof majorities_fit(forks, trees)
  proof forks_keep_a_hierarchy(nodes, forks, trees.species)
  nodes + forks
}

// At each fork the smaller branch goes on top, and branches of one size go by their first name.
fn ladder_key(members: Group) -> (Int, Int) { (members.count(), members.members()[0]) }

// Hangs each node from the smallest other node that holds it.
fn link(nodes: [Node]) -> List<List<NodeId>> {
  claim are_linked(nodes, result)

  var children = List.filled(nodes.size, List<NodeId>())
  for child, node in nodes {
    invariant every parent, listed in children {
      listed.all_distinct(id => id) and every id: NodeId {
        listed.has(id) == (id < child and is_parent(nodes, parent, id))
      }
    }

    if nodes[child + 1..].find_where(larger => larger.members.has_all(node.members)) is some(gap) {
      children[child + 1 + gap].push(child)
    }
  }

  children
}

pub fn Ladder.root(self) -> NodeId { @nodes.size - 1 }

pub spec fn Ladder.species(self) -> Group { @nodes[@root()].members }

pub fn Ladder.is_leaf(self, node: NodeId) -> Bool { @children[node].is_empty() }

pub fn Ladder.is_group(self, node: NodeId) -> Bool { not @is_leaf(node) and node != @root() }

// The tips are just the nodes with one species.
pub proof fn tips_are_single(ladder: Ladder, node: NodeId) {
  require node < ladder.nodes.size
  claim ladder.is_leaf(node) == not ladder.nodes[node].members.has_several()

  if ladder.children[node].first() is some(child) { prove is_parent(ladder.nodes, node, child) }

  prove every species: Species {
    if ladder.nodes[node].members.has_several() and ladder.nodes[node].members.has(species) {
      not ladder.is_leaf(node)
    }
  } by {
    one_branch_has(ladder, node, species)
  }
}

// The forks that get a count are just the nodes with several species, but not all of them.
pub proof fn forks_are_proper(ladder: Ladder, node: NodeId) {
  require node < ladder.nodes.size
  claim ladder.is_group(node) == is_proper(ladder.nodes[node].members, ladder.species())

  tips_are_single(ladder, node)
}

// Each species of the tree is at exactly one tip, and no other species is at any.
pub proof fn each_species_is_one_tip(ladder: Ladder, species: Species) {
  claim ladder.tips_with(species) == Int(ladder.species().has(species))

  prove every id, node in ladder.nodes { ladder.is_leaf(id) == not node.members.has_several() } by {
    tips_are_single(ladder, id)
  }

  ids = range_list(0, ladder.nodes.size)
  if ladder.nodes.find_where(node => node.members.has(species) and not node.members.has_several())
      is some(tip) {
    prove every id, node in ladder.nodes {
      id == tip or not node.members.has(species) or node.members.has_several()
    }

    count_differs_at(
      ids,
      tip,
      id => ladder.is_leaf(id) and ladder.nodes[id].members.has(species),
      _ => false,
    )
  }
}

pub spec fn Ladder.tips_with(self, species: Species) -> Int {
  range_list(0, @nodes.size).count(id => @is_leaf(id) and @nodes[id].members.has(species))
}

// A fork has two or more branches, and each of its species goes to exactly one of them. So the
// tips below a node are just its members.
pub proof fn forks_share_their_species_out(ladder: Ladder, fork: NodeId, species: Species) {
  require fork < ladder.nodes.size, not ladder.is_leaf(fork)
  claim ladder.children[fork].size >= 2
  claim ladder.children[fork].count(child => ladder.nodes[child].members.has(species))
    == Int(ladder.nodes[fork].members.has(species))

  tips_are_single(ladder, fork)
  children = ladder.children[fork]
  prove every child in children { is_parent(ladder.nodes, fork, child) }
  prove every member: Species {
    if ladder.nodes[fork].members.has(member) {
      any child in children { ladder.nodes[child].members.has(member) }
    }
  } by {
    one_branch_has(ladder, fork, member)
  }

  prove not ladder.nodes[children[0]].members.holds(ladder.nodes[fork].members)
  if children.find_where(child => ladder.nodes[child].members.has(species)) is some(at) {
    siblings_are_apart(ladder, fork, at)
    count_differs_at(children, at, child => ladder.nodes[child].members.has(species), _ => false)
  }
}

// Lists the nodes from the top of the picture down, each just before its children.
pub fn Ladder.outline(self) -> List<Step> {
  // Each node is listed exactly once.
  claim every step in result { step.node < @nodes.size }
  claim every node in 0..@nodes.size { result.count(step => step.node == node) == 1 }

  var steps = List<Step>()
  var waiting: List<Step> = [Step { node: @root(), depth: 0, is_last: true }]
  while waiting.pop() is some(step) {
    invariant every listed in steps { listed.node < @nodes.size }
    invariant every next in waiting { next.node < @nodes.size }
    invariant every id in 0..@nodes.size {
      steps.count(listed => listed.node == id) + waiting.count(next => @is_above(next.node, id))
        == 1
    }

    children = @children[step.node]
    spec others = waiting
    prove every id in 0..@nodes.size {
      Int(@is_above(step.node, id))
        == Int(step.node == id) + children.count(child => @is_above(child, id))
    } by {
      one_branch_leads_to(self, step.node, id)
    }

    for at, node in reverse children {
      invariant every next in waiting { next.node < @nodes.size }
      invariant every id in 0..@nodes.size {
        waiting.count(next => @is_above(next.node, id))
          == others.count(next => @is_above(next.node, id))
            + children[at..].count(child => @is_above(child, id))
      }

      waiting.push(Step { node, depth: step.depth + 1, is_last: at == children.size - 1 })
    }

    steps.push(step)
  }

  steps
}
