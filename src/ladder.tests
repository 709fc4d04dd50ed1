import ./samples { Sample, forest_of, letters }

fn Ladder.written(self, trees: Forest, node: NodeId) -> Text {
  if @is_leaf(node) { return letters(trees, @nodes[node].members) }
  "({@children[node].map(child => @written(trees, child)).join(",")}){@nodes[node].count}"
}

fn built(text: Str, threshold: Threshold = 50) -> Text {
  trees = forest_of(text)
  ladder = Ladder.of(trees, threshold)
  ladder.written(trees, ladder.root())
}

test "branches are rotated by size, and then by name" {
  expect built("((((B,A),C),D),E);") == "(E,(D,(C,(A,B)1)1)1)1"
  expect built("((C,B),(D,A),E);") == "(E,(A,D)1,(B,C)1)1"
}

test "disagreement is a many-way fork" {
  expect built("(((A,B),C),D);(((A,C),B),D);(((B,C),A),D);") == "(D,(A,B,C)3)3"
  expect built("(((A,B),C),D);(((A,B),C),D);(((B,C),A),D);", 70) == "(D,(A,B,C)3)3"

  // Nothing contradicts this group, but too few trees have it.
  expect built("((A,B),C);(A,B,C);") == "(A,B,C)2"
}

test "the smallest trees" { expect built("A;") == "A" and built("(B,A);") == "(A,B)1" }

test "each fork shares its species out among two or more branches" (
  sample: Sample,
  threshold: Threshold,
) {
  ladder = Ladder.of(forest_of(sample.written()), threshold)
  expect ladder.outline().map(step => step.node).sorted()
    == List.filled_by(ladder.nodes.size, at => at)
  for node, children in ladder.children {
    members = ladder.nodes[node].members.members()
    if members.size == 1 { continue }
    expect children.size >= 2
    expect children.flat_map(child => ladder.nodes[child].members.members()).sorted() == members
  }
}
