// Finds a named clade in each tree, and counts where the trees put it and which specimens it holds.
import ./consensus { Threshold }
import ./definitions { Definition }
import ./forest { Forest, Tree }
import ./groups { Group, Species }
import ./ladder { Ladder, NodeId }

// `count` is how many trees give the clade just the node's species, once the specimens are cut out.
pub data Placement { node: NodeId, count: Int }

pub data Clade {
  name: Text,
  placement: Placement?,
  specimen_counts: Map<Species, Int>,  // how many trees put each specimen in the clade
}

// `trees` has every species, and `ladder` has all but those that are `aside`.
pub fn Clade.of(
  definition: Definition,
  trees: Forest,
  threshold: Threshold,
  aside: Group,
  ladder: Ladder,
) -> Clade {
  branches = trees.trees.map(tree => find_branch(definition, tree, trees.species))
  Clade {
    name: definition.name,
    placement: place(branches, threshold, aside, ladder),
    specimen_counts: count_specimens(branches, aside),
  }
}

// Returns the species of the clade in this tree, or none if the tree lacks it.
fn find_branch(definition: Definition, tree: Tree, species: Group) -> Group? {
  // The whole tree and its tips aren't among its groups.
  var best: Group? = none
  consider(edit best, species, definition)
  if definition.inside.count() == 1 { consider(edit best, definition.inside, definition) }
  for group in tree.groups { consider(edit best, group, definition) }

  best
}

// The branches that a definition allows all share its species, so each is inside the next.
fn consider(edit best: Group?, branch: Group, definition: Definition) {
  if not branch.has_all(definition.inside) { return }

  is_better = match definition.outside {
    none => best is not some(other) or other.has_all(branch)
    some(outside) =>
      not branch.has_any(outside) and (best is not some(other) or branch.has_all(other))
  }

  if is_better { best = branch }
}

// There's one of the `branches` for each tree. At most one node can have more than half of them.
fn place(branches: [Group?], threshold: Threshold, aside: Group, ladder: Ladder) -> Placement? {
  var counts = Map<Group, Int>()
  for branch in branches {
    if branch is some(members) { counts.increment(members.without(aside)) }
  }

  needed = consensus.count_needed(branches.size, threshold)
  for id, node in ladder.nodes {
    if counts.get(node.members) is some(count) and count >= needed {
      return Placement { node: id, count }
    }
  }

  none
}

fn count_specimens(branches: [Group?], aside: Group) -> Map<Species, Int> {
  var counts = Map<Species, Int>()
  for specimen in aside.members() {
    counts[specimen] = branches.count(branch => branch is some(members) and members.has(specimen))
  }

  counts
}
