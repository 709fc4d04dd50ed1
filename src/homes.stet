// Finds where each tree puts the specimens that were left out of the ladder.
import ./forest { Forest, Tree }
import ./groups { Group, Species }
import ./ladder { Ladder, NodeId }

part proofs/homes

pub type Attachment =
  | beside  // The specimen's closest relatives are exactly the node's species.
  | within  // It's somewhere among the node's species, on no branch that's drawn.

pub data Place { node: NodeId, attachment: Attachment }

// `count` is how many trees put the specimen there.
pub data Home { place: Place, count: Int }

// A specimen, or several that have the same home in every tree. The commonest home is first.
pub data Wanderer { members: Group, homes: List<Home> }

pub fn Wanderer.caption(self) -> Text { @homes.size.with_noun("possible home", "possible homes") }

// A specimen's closest relatives are the ladder's species that are in all the groups around it,
// apart from groups that have only specimens.
spec fn is_relative(
  species: Species,
  specimen: Species,
  tree: Tree,
  aside: Group,
  ladder: Ladder,
) -> Bool {
  ladder.species().has(species) and every group: Group {
    if tree.groups.has(group) and group.has(specimen) and not aside.holds(group) {
      group.has(species)
    }
  }
}

spec fn holds_relatives(
  group: Group,
  specimen: Species,
  tree: Tree,
  aside: Group,
  ladder: Ladder,
) -> Bool {
  every species: Species {
    if is_relative(species, specimen, tree, aside, ladder) { group.has(species) }
  }
}

// The tree has a branch with just these of the ladder's species, and the specimen isn't on it.
spec fn is_branch_without(members: Group, specimen: Species, tree: Tree, aside: Group) -> Bool {
  not members.has_several() or any group: Group {
    tree.groups.has(group) and not group.has(specimen) and members.is_rest_of(group, aside)
  }
}

// The place is at the smallest node that holds the specimen's closest relatives in this tree. It's
// beside that node only if the node has no other species, and they're a branch in this tree too.
pub spec fn is_home(
  place: Place,
  specimen: Species,
  tree: Tree,
  aside: Group,
  ladder: Ladder,
) -> Bool {
  node = ladder.nodes.get(place.node) else return false
  has_only_relatives = every species: Species {
    if node.members.has(species) { is_relative(species, specimen, tree, aside, ladder) }
  }

  holds_relatives(node.members, specimen, tree, aside, ladder)
    and (every other in ladder.nodes {
      if holds_relatives(other.members, specimen, tree, aside, ladder) {
        other.members.holds(node.members)
      }
    })
    and (place.attachment is :beside)
      == (has_only_relatives and is_branch_without(node.members, specimen, tree, aside))
}

// Each home is in some tree, and its count is how many. No tree's home is left out.
pub spec fn are_homes_of(
  homes: [Home],
  specimen: Species,
  trees: [Tree],
  aside: Group,
  ladder: Ladder,
) -> Bool {
  (every home in homes {
    home.count > 0
      and home.count == trees.count(tree => is_home(home.place, specimen, tree, aside, ladder))
  })
    and every tree in trees {
      any home in homes { is_home(home.place, specimen, tree, aside, ladder) }
    }
}

// `trees` has every species, and `ladder` has all but those that are `aside`.
pub fn find_wanderers(trees: Forest, aside: Group, ladder: Ladder) -> List<Wanderer> {
  proved require ladder.species().is_rest_of(trees.species, aside)
  claim every wanderer in result { wanderer.homes.sum(home => home.count) == trees.trees.size }

  // Each specimen is in exactly one box, and nothing else is in any.
  claim every species: Species {
    result.count(wanderer => wanderer.members.has(species)) == Int(aside.has(species))
  }

  claim every wanderer in result {
    every specimen: Species {
      if wanderer.members.has(specimen) {
        are_homes_of(wanderer.homes, specimen, trees.trees, aside, ladder)
      }
    }
  }

  companions = group_by_places(trees, aside, ladder)
  wanderers = companions.map((places, members) => Wanderer {
    members: Group.of(members),
    homes: count_homes(places),
  })

  spec entries = companions.entry_list()

  // Each box has the specimens of one entry.
  prove every at, wanderer in wanderers {
    every specimen: Species {
      wanderer.members.has(specimen) == entries[at].value.has(specimen)
    }
  }

  prove every at, wanderer in wanderers {
    every specimen: Species {
      if wanderer.members.has(specimen) {
        are_homes_of(wanderer.homes, specimen, trees.trees, aside, ladder)
      }
    }
  } by {
    tallies_are_homes(wanderer.homes, entries[at].key, specimen, trees.trees, aside, ladder)
  }

  prove every species: Species {
    wanderers.count(wanderer => wanderer.members.has(species))
      == companions.values().count(members => members.has(species))
  } by {
    boxes_match_lists(wanderers, companions.values(), species)
  }

  wanderers
}

// Lists the specimens under their places in the trees, which some of them may share.
fn group_by_places(trees: Forest, aside: Group, ladder: Ladder) -> Map<List<Place>, List<Species>> {
  proved require ladder.species().is_rest_of(trees.species, aside)
  claim every species: Species {
    result.values().count(members => members.has(species)) == Int(aside.has(species))
  }

  claim are_filed_rightly(result, trees.trees, aside, ladder)

  var companions = Map<List<Place>, List<Species>>()
  specimens = aside.members()
  for done, specimen in specimens {
    invariant every species: Species {
      companions.values().count(members => members.has(species))
        == Int(specimens[..done].has(species))
    }

    invariant are_filed_rightly(companions, trees.trees, aside, ladder)

    prove not specimens[..done].has(specimen)
    add_companion(edit companions, places_of(specimen, trees, aside, ladder), specimen)
  }

  companions
}

fn add_companion(
  edit companions: Map<List<Place>, List<Species>>,
  places: List<Place>,
  specimen: Species,
) {
  proved require companions.values().count(members => members.has(specimen)) == 0
  claim every species: Species {
    companions.values().count(members => members.has(species))
      == (old companions).values().count(members => members.has(species)) + Int(species == specimen)
  }

  claim every key, members in companions {
    (key == places and members == ((old companions).get(key) else []) + [specimen])
      or (old companions).get(key) == members
  }

  companions.get_or_insert(places, []).push(specimen)
}

fn places_of(specimen: Species, trees: Forest, aside: Group, ladder: Ladder) -> List<Place> {
  proved require ladder.species().is_rest_of(trees.species, aside)
  claim are_places_of(result, specimen, trees.trees, aside, ladder)

  var places = List<Place>()
  for tree in trees.trees { places.push(place_in(tree, specimen, aside, ladder)) }

  places
}

// Only species in the ladder count as relatives, so one specimen's home never depends on another.
fn place_in(tree: Tree, specimen: Species, aside: Group, ladder: Ladder) -> Place {
  proved require agree_on_species(tree, aside, ladder)
  claim every place: Place {
    is_home(place, specimen, tree, aside, ladder) == (place == result)
  }

  relatives = closest_relatives(tree, specimen, aside, ladder)

  // If the relatives aren't a branch of their own, the specimen shares a many-way fork with them.
  is_branch = has_branch(tree, relatives, specimen, aside)
  node = ladder.nodes.find_where(node => node.members.has_all(relatives))
    else panic("the root has every species that isn't aside")
  is_drawn = ladder.nodes[node].members == relatives
  place = Place { node, attachment: if is_branch and is_drawn { :beside } else { :within } }
  proof is_the_only_home(place, relatives, specimen, tree, aside, ladder)
  place
}

fn closest_relatives(tree: Tree, specimen: Species, aside: Group, ladder: Ladder) -> Group {
  proved require agree_on_species(tree, aside, ladder)
  claim result.has_some()
  claim every species: Species {
    result.has(species) == is_relative(species, specimen, tree, aside, ladder)
  }

  around = tree.groups.filter_map(group => if group.has(specimen) and not aside.has_all(group) {
    group.without(aside)
  } else {
    none
  })

  prove every rest in around { is_around(rest, specimen, tree, aside) }
  prove every group in tree.groups {
    if group.has(specimen) and not aside.holds(group) {
      any rest in around { rest.is_rest_of(group, aside) }
    }
  }

  smallest = around.min_by(group => group.count()) else return ladder.nodes[ladder.root()].members
  prove every rest in around { rest.holds(smallest) } by {
    smaller_is_inside(smallest, rest, specimen, tree, aside)
  }

  smallest
}

fn has_branch(tree: Tree, relatives: Group, specimen: Species, aside: Group) -> Bool {
  proved require relatives.has_some()
  claim result == is_branch_without(relatives, specimen, tree, aside)

  proof groups.count_shows_several(relatives)
  proof groups.count_shows_some(relatives)
  relatives.count() == 1
    or tree.groups.any(group => not group.has(specimen) and group.without(aside) == relatives)
}

fn count_homes(places: [Place]) -> List<Home> {
  claim every home in result {
    home.count > 0 and home.count == places.count(place => place == home.place)
  }

  claim every place in places {
    any home in result { home.place == place }
  }

  claim result.sum(home => home.count) == places.size

  var homes = List<Home>()
  for done, place in places {
    invariant every other in places[..done] {
      any home in homes { home.place == other }
    }

    invariant every i, a in homes {
      every j, b in homes { i == j or a.place != b.place }
    }

    if homes.find_where(home => home.place == place) is some(at) {
      homes[at].count += 1
    } else {
      homes.push(Home { place, count: 1 })
    }
  }

  homes.sort_by(home => (-home.count, home.place.node, Int(home.place.attachment)))
  homes
}
