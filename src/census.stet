// Which trees have each group, for the search. This is much smaller than the trees, since they
// share most groups.
import bitset { BitSet }
import ./consensus { Threshold }
import ./forest { Forest, is_informative }
import ./groups { Group }

pub type Census {
  pub readonly species: Group,
  tree_count: Size,
  pub readonly needed: Int,  // how many trees a group needs to be drawn
  pub readonly trees_with: Map<Group, BitSet>,
}

pub fn Census.of(trees: Forest, threshold: Threshold) -> Census {
  var trees_with = Map<Group, BitSet>()
  for index, tree in trees.trees {
    for group in tree.groups { trees_with.get_or_insert(group, BitSet.new()).add(index) }
  }

  tree_count = trees.trees.size
  Census {
    species: trees.species,
    tree_count,
    needed: consensus.count_needed(tree_count, threshold),
    trees_with,
  }
}

pub fn Census.without(self, removed: Group) -> Census {
  species = @species.without(removed)
  species_count = species.count()
  var trees_with = Map<Group, BitSet>()
  for group, trees in @trees_with {
    rest = group.without(removed)
    if is_informative(rest, species_count) {
      trees_with.get_or_insert(rest, BitSet.new()).add_all(trees)
    }
  }

  Census { species, tree_count: @tree_count, needed: @needed, trees_with }
}

pub fn Census.drawn_groups(self) -> List<Group> {
  @trees_with.filter_map((group, trees) => if trees.count() >= @needed { group } else { none })
}

fn Census.counts(self) -> List<Int> { @trees_with.map((_, trees) => trees.count()) }

// Adds up the drawn groups' counts.
pub fn Census.clarity(self) -> Int { @counts().filter(count => count >= @needed).sum() }

// Adds up, for each group, the pairs of trees that disagree about it.
pub fn Census.conflict(self) -> Int { @counts().sum(count => count * (@tree_count - count)) }
