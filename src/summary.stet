// Works out everything that the report and the picture show.
import ./consensus { Threshold }
import ./forest { Forest }
import ./groups { Group }
import ./homes { Place, Wanderer }
import ./ladder { Ladder, NodeId }

pub data Summary {
  names: List<Text>,
  tree_count: Size,
  threshold: Threshold,
  ladder: Ladder,
  wanderers: List<Wanderer>,
  blurred_group_count: Size,  // how many groups would be drawn if no specimen were left out
}

// The specimens that are `aside` are shown separately.
pub fn Summary.of(trees: Forest, threshold: Threshold, aside: Group) -> Summary {
  require not aside.has_all(trees.species)

  ladder = Ladder.of(trees.without(aside), threshold)
  wanderers = homes.find_wanderers(trees, aside, ladder)
  blurred_group_count = consensus.agreed_groups(trees.trees, threshold).size
  Summary {
    names: trees.names,
    tree_count: trees.trees.size,
    threshold,
    ladder,
    wanderers,
    blurred_group_count,
  }
}

pub fn Summary.names_in(self, group: Group) -> List<Text> {
  group.members().map(species => @names[species])
}

pub fn Summary.heading(self) -> Text {
  "Consensus of {@tree_count.with_noun("tree", "trees")} of {@names.size} species"
}

fn Summary.rule(self) -> Text {
  needed = consensus.count_needed(@tree_count, @threshold)
  reason: Text = if @threshold > 50 {
    "at least {@threshold.text().without_trailing_zeros()}%"
  } else {
    "more than half"
  }

  "A group's number is how many trees have it. It needs {needed} to be drawn ({reason})."
}

// Says what the numbers mean, and what difference it made to leave specimens out.
pub fn Summary.notes(self) -> List<Text> {
  if @wanderers.is_empty() { return [@rule()] }

  specimens =
    @wanderers.sum(wanderer => wanderer.members.count()).with_noun("specimen", "specimens")
  groups = @ladder.outline().count(step => @ladder.is_group(step.node)).with_noun("group", "groups")
  [
    @rule(),
    "The counts leave out {specimens}. That gives {groups}, against {@blurred_group_count} with every species in.",
  ]
}

pub fn Summary.describe(self, place: Place) -> Text {
  relatives = @describe_node(place.node)
  match place.attachment {
    :beside => "beside {relatives}"
    :within => "somewhere among {relatives}"
  }
}

// A large group is named by one species from each of two branches, which no other fork separates.
fn Summary.describe_node(self, node: NodeId) -> Text {
  names = @names_in(@ladder.nodes[node].members)
  if names.size <= 3 { return names.join(" + ") }
  if node == @ladder.root() { return "all {names.size} species in the tree" }

  firsts = @ladder.children[node].map(child => @names_in(@ladder.nodes[child].members)[0])
  "the {names.size} species of the smallest group with {firsts[0]} and {firsts[1]}"
}
