// Why counting the branches that were found is counting the trees.
part of clades

spec fn holding(branches: [Group?], specimen: Species) -> Int {
  branches.count(branch => branch is some(members) and members.has(specimen))
}

spec fn leaves(branch: Group?, rest: Group, aside: Group) -> Bool {
  branch is some(members) and rest.is_rest_of(members, aside)
}

spec fn leaving(branches: [Group?], rest: Group, aside: Group) -> Int {
  branches.count(branch => leaves(branch, rest, aside))
}

// There's an entry for each tree, which is its only such clade, or none if it lacks one.
spec fn are_found(branches: [Group?], definition: Definition, trees: Forest) -> Bool {
  branches.size == trees.trees.size and every at, tree in trees.trees {
    every group: Group {
      is_clade(group, definition, tree, trees.species) == (branches[at] == group)
    }
  }
}

proof fn holding_is_exact(
  branches: [Group?],
  specimen: Species,
  definition: Definition,
  trees: Forest,
) {
  require are_found(branches, definition, trees)
  claim holding(branches, specimen) == trees_putting(specimen, definition, trees)
}

proof fn leaving_is_exact(
  branches: [Group?],
  rest: Group,
  definition: Definition,
  trees: Forest,
  aside: Group,
) {
  require are_found(branches, definition, trees)
  claim leaving(branches, rest, aside) == trees_giving(rest, definition, trees, aside)
}

proof fn no_branch_leaves_both(branches: [Group?], a: Group, b: Group, aside: Group) {
  claim a == b or leaving(branches, a, aside) + leaving(branches, b, aside) <= branches.size
}
