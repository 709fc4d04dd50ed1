// Works out everything that the report and the picture show.
import ./clades { Clade }
import ./consensus { Threshold, deserves_drawing, support }
import ./definitions { Definition }
import ./forest { Forest, is_proper }
import ./groups { Group, Species }
import ./homes { Place, Wanderer }
import ./ladder { Ladder, NodeId, each_species_is_one_tip, forks_are_proper }

pub data Summary {
  names: List<Text>,
  tree_count: Size,
  threshold: Threshold,
  ladder: Ladder,
  wanderers: List<Wanderer>,
  blurred_group_count: Size,  // how many groups would be drawn if no specimen were left out
  clades: List<Clade>?,       // in their file's order, or none if there's no such file
}

// A clade's name, and a number of trees.
pub data Tally { name: Text, count: Int }

// How many of the trees have the group, once the specimens that are `aside` are cut out of them.
spec fn support_without(trees: Forest, aside: Group, group: Group) -> Int {
  trees.trees.count(tree => tree.has_once_cut(group, aside))
}

// The specimens that are `aside` are shown separately.
pub fn Summary.of(
  trees: Forest,
  threshold: Threshold,
  aside: Group,
  defined: List<Definition>? = none,
) -> Summary {
  require not aside.has_all(trees.species)

  claim result.names == trees.names
    and result.tree_count == trees.trees.size
    and result.threshold == threshold
  claim result.ladder.species().is_rest_of(trees.species, aside)

  // A fork is drawn only if it deserves it, and its number is exact.
  claim every id, node in result.ladder.nodes {
    if result.ladder.is_group(id) {
      node.count == support_without(trees, aside, node.members)
        and deserves_drawing(node.count, trees.trees.size, threshold)
    }
  }

  // Every group that deserves it is drawn.
  claim every group: Group {
    if is_proper(group, result.ladder.species())
        and deserves_drawing(support_without(trees, aside, group), trees.trees.size, threshold) {
      any id, node in result.ladder.nodes { node.members == group and result.ladder.is_group(id) }
    }
  }

  // No species is lost or shown twice.
  claim every species: Species {
    if trees.species.has(species) {
      result.ladder.tips_with(species) == Int(not aside.has(species))
        and result.wanderers.count(wanderer => wanderer.members.has(species))
          == Int(aside.has(species))
    }
  }

  claim every wanderer in result.wanderers {
    wanderer.homes.sum(home => home.count) == trees.trees.size and every specimen: Species {
      if wanderer.members.has(specimen) {
        homes.are_homes_of(wanderer.homes, specimen, trees.trees, aside, result.ladder)
      }
    }
  }

  // There's a clade for each definition, in the same order.
  claim (result.clades is none) == (defined is none)
  claim if defined is some(all) and result.clades is some(found) {
    found.size == all.size and every at, clade in found {
      clade.name == all[at].name
        and clades.is_rightly_placed(
          clade.placement,
          all[at],
          trees,
          threshold,
          aside,
          result.ladder,
        )
        and every specimen: Species {
          if aside.has(specimen) {
            clade.specimen_counts.get(specimen) == clades.trees_putting(specimen, all[at], trees)
          }
        }
    }
  }

  rest = trees.without(aside)
  ladder = Ladder.of(rest, threshold)
  prove every group: Group {
    if is_proper(group, rest.species) {
      support(rest.trees, group) == support_without(trees, aside, group)
    }
  }

  prove every id, node in ladder.nodes {
    ladder.is_group(id) == is_proper(node.members, ladder.species())
  } by {
    // So the tips and the root, which Ladder.of's claims leave out, are never drawn with a count.
    forks_are_proper(ladder, id)
  }

  prove every species: Species {
    ladder.tips_with(species) == Int(ladder.species().has(species))
  } by {
    each_species_is_one_tip(ladder, species)
  }

  wanderers = homes.find_wanderers(trees, aside, ladder)
  blurred_group_count = consensus.agreed_groups(trees.trees, threshold).size
  named = defined.map(all => all.map(one => Clade.of(one, trees, threshold, aside, ladder)))
  Summary {
    names: trees.names,
    tree_count: trees.trees.size,
    threshold,
    ladder,
    wanderers,
    blurred_group_count,
    clades: named,
  }
}

pub fn Summary.names_in(self, group: Group) -> List<Text> {
  group.members().map(species => @names[species])
}

fn Summary.clades_at(self, node: NodeId) -> List<Tally> {
  claim if @clades is some(named) {
    every tally: Tally {
      result.has(tally) == any clade in named {
        clade.name == tally.name
          and clade.placement is some(at)
          and at.node == node
          and at.count == tally.count
      }
    }
  }

  all = @clades else return []
  all.filter_map(clade => if clade.placement is some(placement) and placement.node == node {
    Tally { name: clade.name, count: placement.count }
  } else {
    none
  })
}

// Returns a node's names and their counts, as in "Abidae (3) = Aboidea (5)".
pub fn Summary.clade_label(self, node: NodeId) -> Text? {
  names = @clades_at(node).map(tally => "{tally.name} ({tally.count})")
  if names.is_empty() { none } else { names.join(" = ") }
}

pub fn Summary.unplaced_clades(self) -> List<Text> {
  claim if @clades is some(named) {
    every name: Text {
      result.has(name) == any clade in named { clade.name == name and clade.placement is none }
    }
  }

  all = @clades else return []
  all.filter_map(clade => if clade.placement is none { clade.name } else { none })
}

// Lists the clades that hold the specimen in any tree. The commonest is first.
pub fn Summary.clades_of(self, specimen: Species) -> List<Tally> {
  claim if @clades is some(named) {
    every tally: Tally {
      result.has(tally)
        == (tally.count > 0 and any clade in named {
          clade.name == tally.name and clade.specimen_counts.get(specimen) == tally.count
        })
    }
  }

  all = @clades else return []
  var tallies = List<Tally>()
  for clade in all {
    count = clade.specimen_counts.get(specimen) else panic("the specimen is shown apart")
    if count > 0 { tallies.push(Tally { name: clade.name, count }) }
  }

  tallies.sort_by(tally => -tally.count)  // Ties keep the file's order.
  tallies
}

pub fn Summary.heading(self) -> Text {
  "Consensus of {@tree_count.with_noun("tree", "trees")} of {@names.size} species"
}

fn Summary.rule(self) -> Text {
  needed = consensus.count_needed(@tree_count, @threshold)
  reason: Text = if @threshold > 50 {
    "at least {@threshold.text().without_trailing_zeros()}%"
  } else {
    "more than half"
  }

  "A group's number is how many trees have it. It needs {needed} to be drawn ({reason})."
}

// Says what the numbers mean, and what difference it made to leave specimens out.
pub fn Summary.notes(self) -> List<Text> {
  if @wanderers.is_empty() { return [@rule()] }

  specimens =
    @wanderers.sum(wanderer => wanderer.members.count()).with_noun("specimen", "specimens")
  groups = @ladder.outline().count(step => @ladder.is_group(step.node)).with_noun("group", "groups")
  [
    @rule(),
    "The counts leave out {specimens}. That gives {groups}, against {@blurred_group_count} with every species in.",
  ]
}

pub fn Summary.describe(self, place: Place) -> Text {
  relatives = @describe_node(place.node)
  match place.attachment {
    :beside => "beside {relatives}"
    :within => "somewhere among {relatives}"
  }
}

// A large group with no clade's name is told by one species from each of two branches, which no
// other fork separates.
fn Summary.describe_node(self, node: NodeId) -> Text {
  names = @names_in(@ladder.nodes[node].members)
  if names.size <= 3 { return names.join(" + ") }
  if node == @ladder.root() { return "all {names.size} species in the tree" }
  if @clades_at(node).first() is some(clade) {
    return "the {names.size} drawn species of {clade.name}"
  }

  firsts = @ladder.children[node].map(child => @names_in(@ladder.nodes[child].members)[0])
  "the {names.size} species of the smallest group with {firsts[0]} and {firsts[1]}"
}
