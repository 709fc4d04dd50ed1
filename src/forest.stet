// The competing trees. Each is kept as the set of its groups, which has no order of branches.
import ./groups { Group, Species }
import ./newick { WrittenTree }

part proofs/forest

// A single species and the set of all species are in every tree, so they aren't listed as groups.
pub type Tree { pub readonly groups: Set<Group> }
  claim every a: Group {
    every b: Group {
      if @groups.has(a) and @groups.has(b) { a.fits_with(b) }
    }
  }

pub type Forest {
  // These are sorted, so a species' number doesn't depend on the file's order.
  pub readonly names: List<Text>,
  pub readonly species: Group,  // Every tree has just these.
  pub readonly trees: List<Tree>,
}
  claim every tree in @trees { tree.is_over(@species) }

// The group has at least two of these species, but not all of them, and no others.
pub spec fn is_proper(group: Group, species: Group) -> Bool {
  group.has_several() and species.holds(group) and not group.holds(species)
}

pub spec fn Tree.is_over(self, species: Group) -> Bool {
  every group: Group {
    if @groups.has(group) { is_proper(group, species) }
  }
}

// One of the tree's groups becomes this one when the species that are `removed` are cut out.
pub spec fn Tree.has_once_cut(self, group: Group, removed: Group) -> Bool {
  any whole: Group { @groups.has(whole) and group.is_rest_of(whole, removed) }
}

// A `tree` is counted from 1.
pub type Problem =
  | no_trees
  | repeated_species(tree: Int, name: Text)
  | extra_species(tree: Int, name: Text)
  | missing_species(tree: Int, name: Text)
  | unknown_species(name: Text)
  | no_root(tree: Int)
  | unequal_weight(tree: Int, weight: Text, first_weight: Text)

pub fn Problem.message(self) -> Text {
  match self {
    :no_trees => "there are no trees in the input"
    :repeated_species(tree, name) => "tree {tree} has \"{name}\" more than once"
    :extra_species(tree, name) => "tree {tree} has \"{name}\", which tree 1 lacks"
    :missing_species(tree, name) => "tree {tree} lacks \"{name}\", which tree 1 has"
    :no_root(tree) => "tree {tree} is marked as unrooted, so name a species with --outgroup"
    :unequal_weight(tree, weight, first) =>
      "tree {tree} has weight {weight} but tree 1 has {first}, and weighted trees can't be counted"
    :unknown_species(name) => "the trees have no species called \"{name}\""
  }
}

// The written tree has each of the names once, and no others.
spec fn has_each_once(written: WrittenTree, names: [Text]) -> Bool {
  written.leaves.all_distinct(leaf => leaf)
    and (every leaf in written.leaves { names.has(leaf) })
    and every name in names { written.leaves.has(name) }
}

// One pair of the written tree's parentheses has just the group's species inside it.
spec fn is_written(group: Group, written: WrittenTree, names: [Text]) -> Bool {
  any span in written.spans { names_span(group, span, written.leaves, names) }
}

spec fn names_span(group: Group, span: newick.Span, leaves: [Text], names: [Text]) -> Bool {
  every species: Species {
    group.has(species)
      == any at, leaf in leaves { span.from <= at < span.to and names.get(species) == leaf }
  }
}

// The group is on one side or the other of a branch, which may be the outgroup's own.
spec fn is_a_side(
  group: Group,
  written: WrittenTree,
  names: [Text],
  species: Group,
  outgroup: Species,
) -> Bool {
  is_written(group, written, names)
    or (any other: Group {
      is_written(other, written, names) and group.is_rest_of(species, other)
    })
    or is_ingroup(group, species, outgroup)
}

spec fn is_ingroup(group: Group, species: Group, outgroup: Species) -> Bool {
  every member: Species {
    group.has(member) == (species.has(member) and member != outgroup)
  }
}

// The tree has just the groups that were written, or with an outgroup, the sides away from it.
spec fn Tree.is_reading_of(
  self,
  written: WrittenTree,
  names: [Text],
  species: Group,
  outgroup: Species?,
) -> Bool {
  every group: Group {
    @groups.has(group)
      == (is_proper(group, species) and match outgroup {
        none => is_written(group, written, names)
        some(outsider) =>
          not group.has(outsider) and is_a_side(group, written, names, species, outsider)
      })
  }
}

// Without an outgroup, each tree keeps the root that it was written with.
pub fn Forest.of(written: [WrittenTree], outgroup_name: Str? = none) -> Forest {
  // No tree is dropped, even if it repeats another.
  claim if succeeds { result.trees.size == written.size }

  claim if succeeds {
    result.names.all_distinct(name => name)
      and every species: Species { result.species.has(species) == (species < result.names.size) }
  }

  claim if succeeds {
    every tree in written { has_each_once(tree, result.names) }
  }

  claim if succeeds {
    every at, tree in written {
      result.trees[at].is_reading_of(
        tree,
        result.names,
        result.species,
        if outgroup_name is some(name) { number_of(result.names, name) } else { none },
      )
    }
  }

  // No tree is counted from a root that means nothing, or from another than the one asked for.
  claim if succeeds {
    match outgroup_name {
      none => every tree in written { tree.marks.rooting != :unrooted }
      some(name) =>
        number_of(result.names, name) is some(outsider) and means(name, outsider, result.names)
    }
  }

  // Trees with different weights are never counted as equals.
  claim if succeeds {
    every a in written {
      every b in written { a.marks.weight() == b.marks.weight() }
    }
  }

  first = written.first() else fail Problem.no_trees
  weight = first.marks.weight()
  if written.find_where(tree => tree.marks.weight() != weight) is some(at) {
    fail Problem.unequal_weight(at + 1, written[at].marks.weight(), weight)
  }

  names = Set.of(first.leaves).keys().sorted()
  numbers = number_names(names)
  species = Group.of(List.filled_by(names.size, at => at))
  prove every number: Species { species.has(number) == (number < names.size) }
  outgroup = outgroup_name.map(name => find_name(names, name))

  var trees = List<Tree>()
  for index, tree in written {
    invariant trees.size == index

    if tree.marks.rooting == :unrooted and outgroup is none { fail Problem.no_root(index + 1) }
    leaves = number_leaves(tree.leaves, numbers, index + 1)
    prove has_each_once(tree, names)
    var groups = enclosed_groups(leaves, tree.spans)
    spec enclosed = groups
    proof nested_spans_form_a_tree(tree.spans, leaves, enclosed, species)
    proof enclosed_are_written(enclosed, leaves, tree, names)
    if outgroup is some(outsider) { groups = rooted_on(outsider, groups, species) }
    read = Tree.of(groups, species)
    proof read_as_written(read, groups, enclosed, tree, names, species, outgroup)
    trees.push(read)
  }

  Forest { names, species, trees }
}

fn number_names(names: [Text]) -> Map<Text, Species> {
  proved require names.all_distinct(name => name)
  claim every name, species in result { species < names.size and names[species] == name }
  claim every species, name in names { result.get(name) == species }

  var numbers = Map<Text, Species>()
  for species, name in names { numbers[name] = species }
  numbers
}

// Fails unless the leaves name each species exactly once.
fn number_leaves(leaves: [Text], numbers: Map<Text, Species>, tree: Int) -> List<Species> {
  claim if succeeds {
    result.all_distinct(species => species) and result.size == leaves.size
  }

  claim if succeeds {
    every at, name in leaves { numbers.get(name) == result[at] }
  }

  claim if succeeds {
    every _, species in numbers { result.has(species) }
  }

  var seen = Set<Species>()
  for done, name in leaves {
    invariant seen.size == done
    invariant every at in 0..done { numbers.get(leaves[at]) == seen.items()[at].key }

    species = numbers.get(name) else fail Problem.extra_species(tree, name)
    if not seen.add(species) { fail Problem.repeated_species(tree, name) }
  }

  for name, species in numbers {
    if not seen.has(species) { fail Problem.missing_species(tree, name) }
  }

  seen.keys()
}

fn enclosed_groups(leaves: [Species], spans: [newick.Span]) -> List<Group> {
  proved require leaves.all_distinct(species => species)
  claim result.size == spans.size
  claim every at, span in spans { encloses(span, leaves, result[at]) }

  var before: List<Group> = [Group.of([])]  // `before[n]` has the first n leaves.
  for at, species in leaves {
    invariant before.size == at + 1
    invariant every end, group in before {
      every other: Species {
        group.has(other) == any i in 0..end { leaves[i] == other }
      }
    }

    before.push(before[at].union(Group.of([species])))
  }

  spans.map(span => before[span.to].without(before[span.from]))
}

// Each branch splits the species in two, and its group is the side away from the outgroup.
fn rooted_on(outgroup: Species, groups: [Group], species: Group) -> List<Group> {
  proved require form_a_tree(groups, species) and species.has(outgroup)
  claim every group in result { not group.has(outgroup) }
  claim form_a_tree(result, species)
  claim every group: Group {
    result.has(group) == is_far_side(group, groups, species, outgroup)
  }

  sides = groups + [Group.of([outgroup])]
  far_sides = sides.map(side => if side.has(outgroup) { species.without(side) } else { side })
  proof turned_sides(sides, far_sides, groups, species, outgroup)
  far_sides
}

// Whether a group says anything about a tree of this many species.
pub fn is_informative(group: Group, species_count: Int) -> Bool {
  1 < group.count() < species_count
}

fn Tree.of(groups: [Group], species: Group) -> Tree {
  proved require form_a_tree(groups, species)
  claim every group: Group {
    result.groups.has(group) == (groups.has(group) and is_proper(group, species))
  }

  prove every group in groups {
    is_informative(group, species.count()) == is_proper(group, species)
  } by {
    informative_means_proper(group, species)
  }

  Tree { groups: Set.of(groups.filter(group => is_informative(group, species.count()))) }
}

// Returns the same trees with these species cut out of each.
pub fn Forest.without(self, removed: Group) -> Forest {
  claim result.trees.size == @trees.size and result.names == @names
  claim result.species.is_rest_of(@species, removed)
  claim every at, tree in @trees {
    every group: Group {
      result.trees[at].groups.has(group)
        == (tree.has_once_cut(group, removed) and is_proper(group, result.species))
    }
  }

  species = @species.without(removed)
  trees = @trees.map(tree => tree.without(removed, species))
  Forest { names: @names, species, trees }
}

// `left` is the species that remain.
fn Tree.without(self, removed: Group, left: Group) -> Tree {
  proved require every group: Group {
    every species: Species {
      if @groups.has(group) and group.has(species) { removed.has(species) or left.has(species) }
    }
  }

  claim every group: Group {
    result.groups.has(group) == (@has_once_cut(group, removed) and is_proper(group, left))
  }

  rests = @groups.map(group => group.without(removed))
  prove every rest in rests { @has_once_cut(rest, removed) }
  prove every whole in @groups {
    any rest in rests { rest.is_rest_of(whole, removed) }
  }

  Tree.of(rests, left)
}

// In a name that the user typed, an underscore may stand for a space as in a file.
pub spec fn means(name: Str, species: Species, names: [Text]) -> Bool {
  species < names.size
    and if names.has(name) {
      names[species] == name
    } else {
      names[species] == name.replace("_", " ")
    }
}

pub fn Forest.find(self, name: Str) -> Species {
  claim if succeeds { means(name, result, @names) }

  find_name(@names, name)
}

fn find_name(names: [Text], name: Str) -> Species {
  number_of(names, name) else fail Problem.unknown_species(name)
}

fn number_of(names: [Text], name: Str) -> Species? {
  claim if result is some(species) { means(name, species, names) }
  claim if names.has(name) { result is some(species) and names[species] == name }

  names.find(name) else names.find(name.replace("_", " "))
}
