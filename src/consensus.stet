// Counts how many trees have each group, and decides which groups are drawn.
import ./forest { Tree }
import ./groups { Group }

pub type Percent = Decimal(4)

// The least share of the trees that has to have a group.
pub type Threshold = Percent where 0 <= it <= 100, "has to be a percentage from 0 to 100"

pub spec fn support(trees: [Tree], group: Group) -> Int {
  trees.count(tree => tree.groups.has(group))
}

// The spec's rule. A threshold's units are millionths of the whole.
pub spec fn deserves_drawing(count: Int, tree_count: Int, threshold: Threshold) -> Bool {
  2 * count > tree_count and count * 1_000_000 >= threshold.units * tree_count
}

// Returns the fewest trees that have to have a group for it to be drawn.
pub fn count_needed(tree_count: Size, threshold: Threshold) -> Int {
  claim every count: Size {
    (count >= result) == deserves_drawing(count, tree_count, threshold)
  }

  whole: Percent = 100
  max(tree_count / 2 + 1, (threshold.units * tree_count).ceil_div(whole.units))
}

fn count_groups(trees: [Tree]) -> Map<Group, Int> {
  claim every group: Group { (result.get(group) else 0) == support(trees, group) }

  var counts = Map<Group, Int>()
  for tree in trees { count_tree(edit counts, tree) }

  counts
}

fn count_tree(edit counts: Map<Group, Int>, tree: Tree) {
  claim every group: Group {
    (counts.get(group) else 0) == ((old counts).get(group) else 0) + Int(tree.groups.has(group))
  }

  for group in tree.groups { counts.get_or_insert(group, 0) += 1 }
}

// Returns the groups to draw, each with the number of trees that have it.
pub fn agreed_groups(trees: [Tree], threshold: Threshold) -> Map<Group, Int> {
  claim every group: Group {
    result.has(group) == deserves_drawing(support(trees, group), trees.size, threshold)
  }

  claim every group, count in result { count == support(trees, group) }

  needed = count_needed(trees.size, threshold)
  var counts = count_groups(trees)
  counts.retain((_, count) => count >= needed)
  counts
}

// No branching is invented: any two groups that are drawn stand together in one of the given trees.
pub proof fn drawn_groups_share_a_tree(trees: [Tree], threshold: Threshold, a: Group, b: Group) {
  require agreed_groups(trees, threshold).has(a), agreed_groups(trees, threshold).has(b)
  claim any tree in trees { tree.groups.has(a) and tree.groups.has(b) }

  // Two majorities of the same trees have to overlap.
  counts_overlap(trees, tree => tree.groups.has(a), tree => tree.groups.has(b))
}

// No threshold hides a group that every tree has.
pub proof fn unanimous_groups_are_drawn(trees: [Tree], threshold: Threshold, group: Group) {
  require trees.size > 0, every tree in trees { tree.groups.has(group) }
  claim agreed_groups(trees, threshold).get(group) == trees.size
}

pub proof fn order_of_trees_is_ignored(a: [Tree], b: [Tree], threshold: Threshold, group: Group) {
  require is_permutation(a, b)
  claim agreed_groups(a, threshold).get(group) == agreed_groups(b, threshold).get(group)
}
