import ./samples { Sample, forest_of, group_of, letters, write_trees }

fn group_lists(trees: Forest) -> List<List<Text>> {
  trees.trees.map(tree => tree.groups.map(group => letters(trees, group)).sorted()).sorted()
}

test "a tree has its model's groups, however it's written" (sample: Sample, order: u32) {
  expect group_lists(forest_of(sample.written(order)))
    == sample.models().map(tree => tree.groups().sorted()).sorted()
}

test "cutting species out leaves the groups of the smaller trees" (sample: Sample) {
  trees = forest_of(sample.written())
  removed = trees.names.filter(name => "BCG".contains(name)).join("")
  expect group_lists(trees.without(group_of(trees, removed)))
    == sample.models().filter_map(tree => tree.without(removed)?.groups().sorted()).sorted()
}

test "extra parentheses make no extra groups" {
  expect forest_of("(((((A),B)),C));") == forest_of("((A,B),C);")
}

test "every tree has to have each species once" {
  expect forest_of(" ") fails Problem.no_trees
  expect forest_of("(A,(B,A));") fails Problem.repeated_species(1, "A")
  expect forest_of("(A,B);(A,C);") fails Problem.extra_species(2, "C")
  expect forest_of("(A,B,C);(A,B,C);(A,B);") fails Problem.missing_species(3, "C")
}

test "a name is found with spaces or underscores" {
  trees = forest_of("(T._rex,'MOR_555');")
  expect trees.find("T. rex") == 1 and trees.find("T._rex") == 1 and trees.find("MOR_555") == 0
  expect trees.find("rex") fails Problem.unknown_species("rex")
}

test "with an outgroup, it doesn't matter where a tree was rooted" {
  text = each(
    "(O,(A,(B,(C,D))));",
    "(O,A,(B,(C,D)));",
    "[&U] (C,D,(B,(A,O)));",
    "((O,A),(B,(D,C)));",
    "(D,(C,(B,(O,A))));",
  )
  expect group_lists(Forest.of(newick.read_trees(text), "O")) == [["ABCD", "BCD", "CD"]]
}

test "rooting gives the groups of the model that's picked up by its outgroup" (
  sample: Sample,
  choice: u32,
) {
  outgroup = sample.one_species(choice)
  expect group_lists(Forest.of(newick.read_trees(sample.written()), outgroup))
    == sample.models().map(tree => tree.rooted_on(outgroup).groups().sorted()).sorted()
}

test "an outgroup gives the same trees wherever they were rooted" (
  sample: Sample,
  choice: u32,
  other: u32,
) {
  outgroup = sample.one_species(choice)
  turned = sample.models().map(tree => tree.rooted_on(sample.one_species(other)))
  expect group_lists(Forest.of(newick.read_trees(write_trees(turned)), outgroup))
    == group_lists(Forest.of(newick.read_trees(sample.written()), outgroup))
}

test "an unrooted tree needs an outgroup" {
  expect forest_of("[&R] (A,B,C); [&u] (A,B,C);") fails Problem.no_root(2)
}
