// Finds the pairs of species that blur the consensus together, as when two fossils trade places.
//
// Counting the groups afresh without each pair would take far too long. But cutting out two species
// only merges groups that differ in nothing else, and so at most four. If the merged group is
// drawn, the commonest of them had a quarter of the trees that it needs. Few groups are that
// common, and only a few species matter to each.
import bitset { BitSet }
import parallel
import ./census { Census }
import ./forest { is_informative }
import ./groups { Group, Species }

type Entry { group: Group, trees: BitSet }

// The groups are ranked, with the commonest first.
type Ranking { entries: List<Entry>, species: Group, species_count: Int, needed: Int }

// At most two species, in ascending order. Taking a Group apart would be too slow.
type Cut = List<Species>

// A group's rank, and the ranks of the groups that merge with it when all of a cut's species go.
type Neighborhood { rank: Size, neighbors: Map<Cut, Size> }

// What cuts add to the total of the drawn groups' counts. One that isn't listed adds nothing.
type Effects {
  alone: Map<Species, Int> = Map(),  // a species' whole effect
  extra: Map<Cut, Int> = Map(),      // a pair's effect, beyond the sum of its two species' alone
}

// Returns each pair whose absence raises the total of the drawn groups' counts, and by more than
// the sum of what its two species do singly. Each comes with that gain. So where no one species
// gains anything, these are all the pairs that do.
pub fn gains(census: Census) -> Map<Group, Int> {
  ranking = Ranking.of(census)
  common_count = ranking.entries.count(entry => 4 * entry.trees.count() >= census.needed)

  var totals = Effects {}
  for effects in parallel.filled_by(common_count, rank => ranking.effects_on(rank)) {
    totals.add(effects)
  }

  var found = Map<Group, Int>()
  for pair, extra in totals.extra {
    if extra <= 0 { continue }
    gain = extra + totals.sum_alone(pair)
    if gain > 0 { found[Group.of(pair)] = gain }
  }

  found
}

fn Ranking.of(census: Census) -> Ranking {
  var entries = census.trees_with.map((group, trees) => Entry { group, trees })
  entries.sort_by_int(entry => -entry.trees.count())
  species = census.species
  Ranking { entries, species, species_count: species.count(), needed: census.needed }
}

fn Effects.add(edit self, other: Effects) {
  for species, effect in other.alone { @alone.get_or_insert(species, 0) += effect }
  for pair, effect in other.extra { @extra.get_or_insert(pair, 0) += effect }
}

fn Effects.sum_alone(self, pair: [Species]) -> Int {
  pair.sum(species => @alone.get(species) else 0)
}

// Returns what the cuts do to this one group's share of the total.
fn Ranking.effects_on(self, rank: Size) -> Effects {
  group = @entries[rank].group
  near = @neighborhood(rank)

  // A species matters alone if it's all that sets a neighbor apart, or if the group has so few
  // species in or outside it that cutting out two could leave it saying nothing.
  var pivots = Set.of(near.neighbors.keys().filter(cut => cut.size == 1).map(cut => cut[0]))
  for side in [group, @species.without(group)] {
    if side.count() <= 3 { pivots.extend(side.members()) }
  }

  var pairs = Set.of(near.neighbors.keys().filter(cut => cut.size == 2))
  before = @share(near, [])
  var effects = Effects {}
  for one in pivots {
    effects.alone[one] = @share(near, [one]) - before
    for other in pivots {
      if one < other { pairs.add([one, other]) }
    }
  }

  for pair in pairs {
    extra = @share(near, pair) - before - effects.sum_alone(pair)
    if extra != 0 { effects.extra[pair] = extra }
  }

  effects
}

fn Ranking.neighborhood(self, rank: Size) -> Neighborhood {
  group = @entries[rank].group
  var neighbors = Map<Cut, Size>()
  for other_rank, other in @entries {
    if other_rank != rank and group.differs_by_at_most(2, other.group) {
      difference = group.without(other.group).union(other.group.without(group))
      neighbors[difference.members()] = other_rank
    }
  }

  Neighborhood { rank, neighbors }
}

// Returns what a group adds to the total after a cut. Of the groups that then merge, the first in
// rank gets the whole count.
fn Ranking.share(self, near: Neighborhood, cut: [Species]) -> Int {
  entry = @entries[near.rank]
  if not is_informative(entry.group.without(Group.of(cut)), @species_count - cut.size) { return 0 }

  // It merges with each neighbor that differs from it by the cut's first species, its last or both.
  // For a cut of one species those are the same neighbor, whose trees still count once.
  var trees = copy entry.trees
  for part in [cut.first_items(1), cut.last_items(1), cut] {
    rank = near.neighbors.get(part) else continue
    if rank < near.rank { return 0 }
    trees.add_all(@entries[rank].trees)
  }

  if trees.count() >= @needed { trees.count() } else { 0 }
}
