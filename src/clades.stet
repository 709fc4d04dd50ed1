// Finds a named clade in each tree, and counts where the trees put it and which specimens it holds.
import ./consensus { Threshold, deserves_drawing }
import ./definitions { Definition }
import ./forest { Forest, Tree }
import ./groups { Group, Species }
import ./ladder { Ladder, NodeId }

part proofs/clades

// `count` is how many trees give the clade just the node's species, once the specimens are cut out.
pub data Placement { node: NodeId, count: Int }

pub data Clade {
  name: Text,
  placement: Placement?,
  specimen_counts: Map<Species, Int>,  // how many trees put each specimen in the clade
}

// The group is a fork of the tree, the whole tree or a single species.
spec fn is_branch(group: Group, tree: Tree, species: Group) -> Bool {
  tree.groups.has(group)
    or group == species
    or (species.holds(group) and group.has_some() and not group.has_several())
}

spec fn allows(definition: Definition, group: Group) -> Bool {
  group.holds(definition.inside)
    and not (definition.outside is some(outside) and group.overlaps(outside))
}

// Of two groups that the definition allows, the first is at least as good.
spec fn prefers(definition: Definition, first: Group, second: Group) -> Bool {
  if definition.outside is none { second.holds(first) } else { first.holds(second) }
}

// The group is the smallest branch that the definition allows, or with an `outside`, the largest.
spec fn is_clade(group: Group, definition: Definition, tree: Tree, species: Group) -> Bool {
  is_branch(group, tree, species) and allows(definition, group) and every other: Group {
    if is_branch(other, tree, species) and allows(definition, other) {
      prefers(definition, group, other)
    }
  }
}

spec fn puts_in(tree: Tree, specimen: Species, definition: Definition, species: Group) -> Bool {
  any group: Group {
    is_clade(group, definition, tree, species) and group.has(specimen)
  }
}

spec fn gives(
  tree: Tree,
  members: Group,
  definition: Definition,
  species: Group,
  aside: Group,
) -> Bool {
  any group: Group {
    is_clade(group, definition, tree, species) and members.is_rest_of(group, aside)
  }
}

// How many trees put the specimen in the clade. Neither the threshold nor other specimens matter.
pub spec fn trees_putting(specimen: Species, definition: Definition, trees: Forest) -> Int {
  trees.trees.count(tree => puts_in(tree, specimen, definition, trees.species))
}

// How many trees give the clade just these members, once those that are `aside` are cut out.
spec fn trees_giving(members: Group, definition: Definition, trees: Forest, aside: Group) -> Int {
  trees.trees.count(tree => gives(tree, members, definition, trees.species, aside))
}

// The name is on a node just if enough trees give it that node's species, and its count is exact.
pub spec fn is_rightly_placed(
  placement: Placement?,
  definition: Definition,
  trees: Forest,
  threshold: Threshold,
  aside: Group,
  ladder: Ladder,
) -> Bool {
  (every id, node in ladder.nodes {
    (placement is some(at) and at.node == id) == deserves_drawing(
      trees_giving(node.members, definition, trees, aside),
      trees.trees.size,
      threshold,
    )
  })
    and if placement is some(at) {
      at.node < ladder.nodes.size
        and at.count == trees_giving(ladder.nodes[at.node].members, definition, trees, aside)
    }
}

// `trees` has every species, and `ladder` has all but those that are `aside`.
pub fn Clade.of(
  definition: Definition,
  trees: Forest,
  threshold: Threshold,
  aside: Group,
  ladder: Ladder,
) -> Clade {
  claim result.name == definition.name
  claim is_rightly_placed(result.placement, definition, trees, threshold, aside, ladder)
  claim every specimen: Species {
    if aside.has(specimen) {
      result.specimen_counts.get(specimen) == trees_putting(specimen, definition, trees)
    }
  }

  branches = trees.trees.map(tree => find_branch(definition, tree, trees.species))
  prove every specimen: Species {
    holding(branches, specimen) == trees_putting(specimen, definition, trees)
  } by {
    holding_is_exact(branches, specimen, definition, trees)
  }

  prove every members: Group {
    leaving(branches, members, aside) == trees_giving(members, definition, trees, aside)
  } by {
    leaving_is_exact(branches, members, definition, trees, aside)
  }

  Clade {
    name: definition.name,
    placement: place(branches, threshold, aside, ladder),
    specimen_counts: count_specimens(branches, aside),
  }
}

// Returns the species of the clade in this tree, or none if the tree lacks it.
fn find_branch(definition: Definition, tree: Tree, species: Group) -> Group? {
  proved require tree.is_over(species)
  claim every group: Group {
    is_clade(group, definition, tree, species) == (result == group)
  }

  // The whole tree and its tips aren't among its groups.
  var best: Group? = none
  consider(edit best, species, definition)
  proof groups.count_shows_several(definition.inside)
  proof groups.count_shows_some(definition.inside)
  if definition.inside.count() == 1 and species.has_all(definition.inside) {
    consider(edit best, definition.inside, definition)
  }

  for group in tree.groups {
    invariant if best is some(found) {
      is_branch(found, tree, species) and allows(definition, found)
    }

    invariant every other: Group {
      if is_branch(other, tree, species) and allows(definition, other) and not _rest.has(other) {
        best is some(found) and prefers(definition, found, other)
      }
    }

    consider(edit best, group, definition)
  }

  prove every group: Group {
    if is_clade(group, definition, tree, species) { best == group }
  } by {
    if best is some(found) { groups.only_members_matter(found, group) }
  }

  best
}

// The branches that a definition allows all share its species, so each is inside the next.
fn consider(edit best: Group?, branch: Group, definition: Definition) {
  if not branch.has_all(definition.inside) { return }

  is_better = match definition.outside {
    none => best is not some(other) or other.has_all(branch)
    some(outside) =>
      not branch.has_any(outside) and (best is not some(other) or branch.has_all(other))
  }

  if is_better { best = branch }
}

// There's one of the `branches` for each tree. At most one node can have more than half of them.
fn place(branches: [Group?], threshold: Threshold, aside: Group, ladder: Ladder) -> Placement? {
  claim every id, node in ladder.nodes {
    (result is some(at) and at.node == id)
      == deserves_drawing(leaving(branches, node.members, aside), branches.size, threshold)
  }

  claim if result is some(at) {
    at.node < ladder.nodes.size
      and at.count == leaving(branches, ladder.nodes[at.node].members, aside)
  }

  counts = count_rests(branches, aside)
  needed = consensus.count_needed(branches.size, threshold)
  for id, node in ladder.nodes {
    if counts.get(node.members) is some(count) and count >= needed {
      prove every other_id, other in ladder.nodes {
        other_id == id or leaving(branches, other.members, aside) + count <= branches.size
      } by {
        no_branch_leaves_both(branches, node.members, other.members, aside)
      }

      return Placement { node: id, count }
    }
  }

  none
}

fn count_rests(branches: [Group?], aside: Group) -> Map<Group, Int> {
  claim every rest: Group { (result.get(rest) else 0) == leaving(branches, rest, aside) }

  var counts = Map<Group, Int>()
  for branch in branches {
    if branch is some(members) { counts.increment(members.without(aside)) }
  }

  counts
}

fn count_specimens(branches: [Group?], aside: Group) -> Map<Species, Int> {
  claim every specimen: Species {
    if aside.has(specimen) { result.get(specimen) == holding(branches, specimen) }
  }

  var counts = Map<Species, Int>()
  for specimen in aside.members() {
    counts[specimen] = branches.count(branch => branch is some(members) and members.has(specimen))
  }

  counts
}
