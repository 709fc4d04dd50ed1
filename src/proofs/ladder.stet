// Why the agreed groups make one tree.
part of ladder

// The nodes, in any order, are different parts of one tree, which has a root and each species.
spec fn are_a_hierarchy(nodes: [Node], species: Group) -> Bool {
  nodes.all_distinct(node => node.members)
    and (every node in nodes { node.members.has_some() and species.holds(node.members) })
    and (every a in nodes {
      every b in nodes { a.members.fits_with(b.members) }
    })
    and (any node in nodes { node.members == species })
    and has_each_leaf(nodes, species)
}

spec fn has_each_leaf(nodes: [Node], species: Group) -> Bool {
  every member: Species {
    if species.has(member) {
      any node in nodes { node.members.has(member) and not node.members.has_several() }
    }
  }
}

spec fn are_leaves(nodes: [Node], species: Group) -> Bool {
  nodes.all_distinct(node => node.members)
    and (every node in nodes {
      node.members.has_some() and not node.members.has_several() and species.holds(node.members)
    })
    and has_each_leaf(nodes, species)
}

proof fn leaves_are_single(leaves: [Node], members: [Species], species: Group) {
  require members.all_distinct(member => member), leaves.size == members.size
  require every member: Species { members.has(member) == species.has(member) }
  require every at, leaf in leaves {
    every member: Species { leaf.members.has(member) == (member == members[at]) }
  }

  claim are_leaves(leaves, species)
  claim if leaves.size > 1 { species.has_several() }

  prove every at, leaf in leaves { leaf.members.has(members[at]) and species.has(members[at]) }
}

proof fn star_is_a_hierarchy(leaves: [Node], nodes: [Node], species: Group) {
  require species.has_some(), are_leaves(leaves, species)
  require if leaves.size > 1 {
    species.has_several()
      and nodes.size == leaves.size + 1
      and nodes[..leaves.size] == leaves
      and nodes[leaves.size].members == species
  } else {
    nodes == leaves
  }

  claim are_a_hierarchy(nodes, species)
  claim every node in nodes { node.members == species or not node.members.has_several() }

  if leaves.size == 1 { groups.only_members_matter(leaves[0].members, species) }
}

proof fn majorities_fit(forks: [Node], trees: Forest) {
  require every fork in forks { 2 * support(trees.trees, fork.members) > trees.trees.size }
  claim every fork in forks { is_proper(fork.members, trees.species) }
  claim every a in forks {
    every b in forks { a.members.fits_with(b.members) }
  }

  prove every a in forks {
    every b in forks {
      a.members.fits_with(b.members) and is_proper(a.members, trees.species)
    }
  } by {
    // Two majorities share a tree, and any two groups of one tree fit together.
    counts_overlap(
      trees.trees,
      tree => tree.groups.has(a.members),
      tree => tree.groups.has(b.members),
    )
  }
}

proof fn forks_keep_a_hierarchy(star: [Node], forks: [Node], species: Group) {
  require are_a_hierarchy(star, species), forks.all_distinct(fork => fork.members)
  require every node in star { node.members == species or not node.members.has_several() }
  require every fork in forks { is_proper(fork.members, species) }
  require every a in forks {
    every b in forks { a.members.fits_with(b.members) }
  }

  claim are_a_hierarchy(star + forks, species)
}

proof fn sorted_nodes_can_be_joined(unsorted: [Node], nodes: [Node], species: Group) {
  require are_a_hierarchy(unsorted, species), is_permutation(nodes, unsorted)
  require every later in 0..nodes.size {
    every earlier in 0..later {
      nodes[earlier].members.count() <= nodes[later].members.count()
    }
  }

  claim can_be_joined(nodes)
  claim nodes[nodes.size - 1].members == species

  prove every node in nodes { unsorted.has(node) }
  prove are_a_hierarchy(nodes, species)
  prove every later in 0..nodes.size {
    every earlier in 0..later { not nodes[earlier].members.holds(nodes[later].members) }
  } by {
    if nodes[earlier].members.holds(nodes[later].members) {
      groups.parts_are_smaller(nodes[earlier].members, nodes[later].members)
    }
  }
}

// The node is `top` itself, or is somewhere below it.
spec fn Ladder.is_above(self, top: Int, node: Int) -> Bool {
  0 <= top < @nodes.size
    and 0 <= node < @nodes.size
    and @nodes[top].members.holds(@nodes[node].members)
}

// Going up from parent to parent can't miss a node that holds the one it started from.
proof fn some_branch_leads_to(ladder: Ladder, top: Int, node: Int) {
  require ladder.is_above(top, node), top != node
  claim any child in ladder.children[top] { ladder.is_above(child, node) }
  decreases ladder.nodes.size - node

  members = ladder.nodes[node].members
  if ladder.nodes[node + 1..top].find_where(larger => larger.members.holds(members)) is some(gap) {
    between = node + 1 + gap
    prove ladder.nodes[between].members.overlaps(ladder.nodes[top].members)
    some_branch_leads_to(ladder, top, between)
  } else {
    prove ladder.children[top].has(node)
  }
}

proof fn siblings_are_apart(ladder: Ladder, fork: NodeId, at: Size) {
  require fork < ladder.nodes.size, at < ladder.children[fork].size
  claim every other, sibling in ladder.children[fork] {
    other == at
      or not ladder.nodes[sibling].members.overlaps(ladder.nodes[ladder.children[fork][at]].members)
  } by {
    child = ladder.children[fork][at]
    prove is_parent(ladder.nodes, fork, child) and is_parent(ladder.nodes, fork, sibling)
    prove other == at or child != sibling
  }
}

proof fn one_branch_leads_to(ladder: Ladder, top: NodeId, node: NodeId) {
  require top < ladder.nodes.size, node < ladder.nodes.size
  claim Int(ladder.is_above(top, node))
    == Int(top == node) + ladder.children[top].count(child => ladder.is_above(child, node))

  children = ladder.children[top]
  prove every child in children { is_parent(ladder.nodes, top, child) }
  if children.find_where(child => ladder.is_above(child, node)) is some(at) {
    siblings_are_apart(ladder, top, at)
    prove ladder.nodes[node].members.has_some()
  } else if ladder.is_above(top, node) and top != node {
    some_branch_leads_to(ladder, top, node)
  }
}

proof fn one_branch_has(ladder: Ladder, fork: NodeId, species: Species) {
  require fork < ladder.nodes.size
  require ladder.nodes[fork].members.has_several(), ladder.nodes[fork].members.has(species)
  claim any child in ladder.children[fork] {
    child < fork and ladder.nodes[child].members.has(species)
  }

  if ladder.nodes.find_where(node => node.members.has(species) and not node.members.has_several())
      is some(tip) {
    some_branch_leads_to(ladder, fork, tip)
  }
}
