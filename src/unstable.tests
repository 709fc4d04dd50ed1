import ./samples { Sample, forest_of, letters }

fn found(text: Str, threshold: Threshold = 50) -> Text {
  trees = forest_of(text)
  letters(trees, find(trees, threshold))
}

// A ladder of the species A to J, with these branches in place of A and J at its two ends.
fn ladder(bottom: Str, top: Str) -> Text { "((((((((({bottom},B),C),D),E),F),G),H),I),{top});" }

test "trees that agree have no unstable specimen" { expect found(ladder("A", "J").repeat(3)) == "" }

test "a specimen that jumps is found" {
  expect found(ladder("(A,X)", "J") + ladder("A", "(J,X)"), each(50, 100)) == "X"
}

test "three species that merely swap places stay in their fork" {
  expect found("((((A,B),C),D),E);((((A,C),B),D),E);((((B,C),A),D),E);") == ""
}

test "a rare jump only blurs a strict consensus" {
  trees = ladder("(A,X)", "J").repeat(19) + ladder("A", "(J,X)")
  expect found(trees, 50) == "" and found(trees, 100) == "X"
}

test "two specimens that jump together are found" {
  expect found(ladder("(A,(X,Y))", "J") + ladder("A", "(J,(X,Y))")) == "XY"
}

test "specimens that hide each other are found" {
  var trees = ""
  for choice in 0..8 {
    var ends: List<Text> = ["A", "J"]
    for bit, name in ["X", "Y", "Z"] {
      edit end = ends[(choice >> bit) & 1]
      end = "({end},{name})"
    }

    trees += ladder(ends[0], ends[1])
  }

  expect found(trees, each(50, 100)) == "XYZ"
}

fn plain_clarity(sample: Sample, aside: Str, is_strict: Bool) -> Int {
  all = sample.models().filter_map(tree => tree.without(aside)).flat_map(tree => tree.groups())
  all.count(group => {
    count = all.count(other => other == group)
    if is_strict { count == sample.trees } else { 2 * count > sample.trees }
  })
}

test "no one species is wrongly in or out" (sample: Sample, is_strict: Bool) {
  aside = found(sample.written(), if is_strict { 100 } else { 50 })
  species = sample.models()[0].leaves()
  clarity = plain_clarity(sample, aside, is_strict)
  expect 2 * aside.size < species.size
  expect aside.is_empty() or clarity > plain_clarity(sample, "", is_strict)
  for name in species {
    if aside.contains(name) {
      expect plain_clarity(sample, aside.replace(name, ""), is_strict) < clarity
    } else if 2 * (aside.size + 1) < species.size {
      expect plain_clarity(sample, aside + name, is_strict) <= clarity
    }
  }
}
