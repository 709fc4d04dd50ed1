// Works out everything that the report and the picture show.
import ./consensus { Threshold }
import ./forest { Forest }
import ./groups { Group }
import ./ladder { Ladder }

pub data Summary { names: List<Text>, tree_count: Size, threshold: Threshold, ladder: Ladder }

pub fn Summary.of(trees: Forest, threshold: Threshold) -> Summary {
  Summary {
    names: trees.names,
    tree_count: trees.trees.size,
    threshold,
    ladder: Ladder.of(trees, threshold),
  }
}

pub fn Summary.names_in(self, group: Group) -> List<Text> {
  group.members().map(species => @names[species])
}

pub fn Summary.heading(self) -> Text {
  "Consensus of {@tree_count.with_noun("tree", "trees")} of {@names.size} species"
}

pub fn Summary.rule(self) -> Text {
  needed = consensus.count_needed(@tree_count, @threshold)
  reason: Text = if @threshold > 50 {
    "at least {@threshold.text().without_trailing_zeros()}%"
  } else {
    "more than half"
  }

  "A group's number is how many trees have it. It needs {needed} to be drawn ({reason})."
}
