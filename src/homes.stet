// Finds where each tree puts the specimens that were left out of the ladder.
import ./forest { Forest, Tree }
import ./groups { Group, Species }
import ./ladder { Ladder, NodeId }

pub type Attachment =
  | beside  // The specimen's closest relatives are exactly the node's species.
  | within  // It's somewhere among the node's species, on no branch that's drawn.

pub data Place { node: NodeId, attachment: Attachment }

// `count` is how many trees put the specimen there.
pub data Home { place: Place, count: Int }

// A specimen, or several that have the same home in every tree. The commonest home is first.
pub data Wanderer { members: Group, homes: List<Home> }

pub fn Wanderer.caption(self) -> Text { @homes.size.with_noun("possible home", "possible homes") }

// `trees` has every species, and `ladder` has all but those that are `aside`.
pub fn find_wanderers(trees: Forest, aside: Group, ladder: Ladder) -> List<Wanderer> {
  claim every wanderer in result { wanderer.homes.sum(home => home.count) == trees.trees.size }

  var companions = Map<List<Place>, List<Species>>()
  for specimen in aside.members() {
    invariant every earlier, _ in companions { earlier.size == trees.trees.size }

    places = trees.trees.map(tree => place_in(tree, specimen, aside, ladder))
    companions.get_or_insert(places, []).push(specimen)
  }

  companions.map((places, members) => Wanderer {
    members: Group.of(members),
    homes: count_homes(places),
  })
}

// Only species in the ladder count as relatives, so one specimen's home never depends on another.
fn place_in(tree: Tree, specimen: Species, aside: Group, ladder: Ladder) -> Place {
  around = tree.groups.filter_map(group => if group.has(specimen) and not aside.has_all(group) {
    group.without(aside)
  } else {
    none
  })

  relatives = around.min_by(group => group.count()) else ladder.nodes[ladder.root()].members

  // If the relatives aren't a branch of their own, the specimen shares a many-way fork with them.
  is_branch = relatives.count() == 1
    or tree.groups.any(group => not group.has(specimen) and group.without(aside) == relatives)

  node = ladder.nodes.find_where(node => node.members.has_all(relatives))
    else panic("the root has every species that isn't aside")
  is_drawn = ladder.nodes[node].members == relatives
  Place { node, attachment: if is_branch and is_drawn { :beside } else { :within } }
}

fn count_homes(places: [Place]) -> List<Home> {
  claim every home in result {
    home.count > 0 and home.count == places.count(place => place == home.place)
  }

  claim every place in places {
    any home in result { home.place == place }
  }

  claim result.sum(home => home.count) == places.size

  var homes = List<Home>()
  for done, place in places {
    invariant every other in places[..done] {
      any home in homes { home.place == other }
    }

    invariant every i, a in homes {
      every j, b in homes { i == j or a.place != b.place }
    }

    if homes.find_where(home => home.place == place) is some(at) {
      homes[at].count += 1
    } else {
      homes.push(Home { place, count: 1 })
    }
  }

  homes.sort_by(home => (-home.count, home.place.node, Int(home.place.attachment)))
  homes
}
