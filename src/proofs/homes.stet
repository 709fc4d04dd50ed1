// Why each tree gives a specimen exactly one home.
part of homes

// Each species in the tree's groups is either aside or in the ladder, and none is both.
spec fn agree_on_species(tree: Tree, aside: Group, ladder: Ladder) -> Bool {
  not ladder.species().overlaps(aside) and every group: Group {
    every species: Species {
      if tree.groups.has(group) and group.has(species) {
        aside.has(species) or ladder.species().has(species)
      }
    }
  }
}

spec fn is_around(rest: Group, specimen: Species, tree: Tree, aside: Group) -> Bool {
  any group: Group {
    tree.groups.has(group)
      and group.has(specimen)
      and not aside.holds(group)
      and rest.is_rest_of(group, aside)
  }
}

// The groups around a specimen all have it, so each is inside the next.
proof fn smaller_is_inside(
  smaller: Group,
  larger: Group,
  specimen: Species,
  tree: Tree,
  aside: Group,
) {
  require is_around(smaller, specimen, tree, aside), is_around(larger, specimen, tree, aside)
  require smaller.count() <= larger.count()
  claim larger.holds(smaller)

  prove larger.holds(smaller) or smaller.holds(larger)

  if smaller.holds(larger) { groups.parts_are_smaller(smaller, larger) }
}

proof fn is_the_only_home(
  found: Place,
  relatives: Group,
  specimen: Species,
  tree: Tree,
  aside: Group,
  ladder: Ladder,
) {
  require relatives.has_some()
  require every species: Species {
    relatives.has(species) == is_relative(species, specimen, tree, aside, ladder)
  }

  require found.node < ladder.nodes.size, ladder.nodes[found.node].members.holds(relatives)
  require every earlier in 0..found.node { not ladder.nodes[earlier].members.holds(relatives) }
  require (found.attachment is :beside)
    == (ladder.nodes[found.node].members == relatives
      and is_branch_without(relatives, specimen, tree, aside))
  claim every place: Place {
    is_home(place, specimen, tree, aside, ladder) == (place == found)
  }

  members = ladder.nodes[found.node].members
  prove every node in ladder.nodes {
    holds_relatives(node.members, specimen, tree, aside, ladder) == node.members.holds(relatives)
  }

  prove every id, node in ladder.nodes {
    if node.members.holds(relatives) { node.members.holds(members) }
  } by {
    prove members.overlaps(node.members) and id >= found.node
  }

  if relatives.holds(members) { groups.only_members_matter(relatives, members) }
}

// There's one place for each tree, which is the specimen's only home in it.
spec fn are_places_of(
  places: [Place],
  specimen: Species,
  trees: [Tree],
  aside: Group,
  ladder: Ladder,
) -> Bool {
  places.size == trees.size and every at, tree in trees {
    every place: Place {
      is_home(place, specimen, tree, aside, ladder) == (place == places[at])
    }
  }
}

spec fn are_filed_rightly(
  companions: Map<List<Place>, List<Species>>,
  trees: [Tree],
  aside: Group,
  ladder: Ladder,
) -> Bool {
  every places, members in companions {
    places.size == trees.size and every member: Species {
      if members.has(member) { are_places_of(places, member, trees, aside, ladder) }
    }
  }
}

spec fn is_tally(homes: [Home], places: [Place]) -> Bool {
  (every home in homes {
    home.count > 0 and home.count == places.count(place => place == home.place)
  })
    and every place in places {
      any home in homes { home.place == place }
    }
}

proof fn tallies_are_homes(
  homes: [Home],
  places: [Place],
  specimen: Species,
  trees: [Tree],
  aside: Group,
  ladder: Ladder,
) {
  require are_places_of(places, specimen, trees, aside, ladder)
  require is_tally(homes, places)
  claim are_homes_of(homes, specimen, trees, aside, ladder)
}

proof fn boxes_match_lists(wanderers: [Wanderer], lists: [List<Species>], species: Species) {
  require wanderers.size == lists.size
  require every at, wanderer in wanderers {
    wanderer.members.has(species) == lists[at].has(species)
  }

  claim wanderers.count(wanderer => wanderer.members.has(species))
    == lists.count(members => members.has(species))

  if wanderers.size > 0 { boxes_match_lists(wanderers[1..], lists[1..], species) }
}
