// The competing trees. Each is kept as the set of its groups, which has no order of branches.
import ./groups { Group, Species }
import ./newick { WrittenTree }

// A single species and the set of all species are in every tree, so they aren't listed as groups.
pub data Tree { groups: Set<Group> }

pub data Forest {
  names: List<Text>,  // These are sorted, so a species' number doesn't depend on the file's order.
  species: Group,     // Every tree has just these.
  trees: List<Tree>,
}

// A `tree` is counted from 1.
pub type Problem =
  | no_trees
  | repeated_species(tree: Int, name: Text)
  | extra_species(tree: Int, name: Text)
  | missing_species(tree: Int, name: Text)
  | unknown_species(name: Text)
  | no_root(tree: Int)

pub fn Problem.message(self) -> Text {
  match self {
    :no_trees => "there are no trees in the input"
    :repeated_species(tree, name) => "tree {tree} has \"{name}\" more than once"
    :extra_species(tree, name) => "tree {tree} has \"{name}\", which tree 1 lacks"
    :missing_species(tree, name) => "tree {tree} lacks \"{name}\", which tree 1 has"
    :no_root(tree) => "tree {tree} is marked as unrooted, so name a species with --outgroup"
    :unknown_species(name) => "the trees have no species called \"{name}\""
  }
}

// Without an outgroup, each tree keeps the root that it was written with.
pub fn Forest.of(written: [WrittenTree], outgroup_name: Str? = none) -> Forest {
  // No tree is dropped, even if it repeats another.
  claim if succeeds { result.trees.size == written.size }

  first = written.first() else fail Problem.no_trees
  names = Set.of(first.leaves).keys().sorted()
  var numbers = Map<Text, Species>()
  for species, name in names { numbers[name] = species }
  species = Group.of(numbers.values())
  outgroup = outgroup_name.map(name => find_name(names, name))

  var trees = List<Tree>()
  for index, tree in written {
    if tree.is_unrooted and outgroup is none { fail Problem.no_root(index + 1) }
    leaves = number_leaves(tree.leaves, numbers, index + 1)
    var groups = enclosed_groups(leaves, tree.spans)
    if outgroup is some(outsider) { groups = rooted_on(outsider, groups, species) }
    trees.push(Tree.of(groups, species))
  }

  Forest { names, species, trees }
}

// Fails unless the leaves name each species exactly once.
fn number_leaves(leaves: [Text], numbers: Map<Text, Species>, tree: Int) -> List<Species> {
  var seen = Set<Species>()
  for name in leaves {
    species = numbers.get(name) else fail Problem.extra_species(tree, name)
    if not seen.add(species) { fail Problem.repeated_species(tree, name) }
  }

  for name, species in numbers {
    if not seen.has(species) { fail Problem.missing_species(tree, name) }
  }

  seen.keys()
}

fn enclosed_groups(leaves: [Species], spans: [newick.Span]) -> List<Group> {
  var before: List<Group> = [Group.of([])]  // `before[n]` has the first n leaves.
  for at, species in leaves { before.push(before[at].union(Group.of([species]))) }
  spans.map(span => before[span.to].without(before[span.from]))
}

// Each branch splits the species in two, and its group is the side away from the outgroup.
fn rooted_on(outgroup: Species, groups: [Group], species: Group) -> List<Group> {
  claim every group in result { not group.has(outgroup) }

  sides = groups + [Group.of([outgroup])]
  sides.map(side => if side.has(outgroup) { species.without(side) } else { side })
}

// Whether a group says anything about a tree of this many species.
pub fn is_informative(group: Group, species_count: Int) -> Bool {
  1 < group.count() < species_count
}

fn Tree.of(groups: [Group], species: Group) -> Tree {
  Tree { groups: Set.of(groups.filter(group => is_informative(group, species.count()))) }
}

// Returns the same trees with these species cut out of each.
pub fn Forest.without(self, removed: Group) -> Forest {
  claim result.trees.size == @trees.size

  species = @species.without(removed)
  trees = @trees.map(tree => Tree.of(tree.groups.map(group => group.without(removed)), species))
  Forest { names: @names, species, trees }
}

pub fn Forest.find(self, name: Str) -> Species { find_name(@names, name) }

// Finds a name that the user typed, in which an underscore may stand for a space as in a file.
fn find_name(names: [Text], name: Str) -> Species {
  names.find(name) else names.find(name.replace("_", " ")) else fail Problem.unknown_species(name)
}
