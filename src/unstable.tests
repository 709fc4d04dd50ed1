import ./diagram { clarity, keeping_faults, missed_pairs, search_faults }
import ./samples { Sample, forest_of, group_of, letters, threshold_of, write_trees }

fn found(text: Str, threshold: Threshold = 50) -> Text {
  trees = forest_of(text)
  letters(trees, find(trees, threshold))
}

// A ladder of the species A to J, with these branches in place of A and J at its two ends.
fn ladder(bottom: Str, top: Str) -> Text { "((((((((({bottom},B),C),D),E),F),G),H),I),{top});" }

test "trees that agree have no unstable specimen" { expect found(ladder("A", "J").repeat(3)) == "" }

test "a specimen that jumps is found" {
  expect found(ladder("(A,X)", "J") + ladder("A", "(J,X)"), each(50, 100)) == "X"
}

test "three species that merely swap places stay in their fork" {
  expect found("((((A,B),C),D),E);((((A,C),B),D),E);((((B,C),A),D),E);") == ""
}

test "a rare jump only blurs a strict consensus" {
  trees = ladder("(A,X)", "J").repeat(19) + ladder("A", "(J,X)")
  expect found(trees, 50) == "" and found(trees, 100) == "X"
}

test "two specimens that jump together are found" {
  expect found(ladder("(A,(X,Y))", "J") + ladder("A", "(J,(X,Y))")) == "XY"
}

// X, Y and Z each jump between the ladder's two ends, in every combination.
fn hiding_trees() -> Text {
  var trees = ""
  for choice in 0..8 {
    var ends: List<Text> = ["A", "J"]
    for bit, name in ["X", "Y", "Z"] {
      edit end = ends[(choice >> bit) & 1]
      end = "({end},{name})"
    }

    trees += ladder(ends[0], ends[1])
  }

  trees
}

test "specimens that hide each other are found" {
  expect found(hiding_trees(), each(50, 100)) == "XYZ"
}

// Generated trees hardly ever have a tie that matters. These were found by a long search.
test "equally suspicious specimens are chosen the same way in any order of the trees" {
  trees = [
    "((((B,M),K),((G,J),(L,F))),(((C,H),(E,I)),(A,D)));",
    "(((((B,M),K),((G,J),((L,F),(A,D)))),E),((C,H),I));",
    "(((((B,M),E),(K,(J,C))),(G,(L,(F,H)))),((A,I),D));",
  ]
  (a, b, c) = each((0, 1, 2), (0, 2, 1), (1, 0, 2), (1, 2, 0), (2, 0, 1), (2, 1, 0))
  expect found("{trees[a]}{trees[b]}{trees[c]}") == "ADE"
}

test "no one species is wrongly in or out" (sample: Sample) {
  percent = each(50, 70, 100)
  aside = found(sample.written(), threshold_of(percent))
  expect search_faults(sample.models(), "", aside, percent) == []
}

test "the search doesn't stop while one or two more species blur the result, in any order" (
  sample: Sample,
  order: u32,
) {
  set_time_limit(120s)
  trees = if each(true, false) { sample.trading_models() } else { sample.models() }
  percent = each(50, 70, 100)
  threshold = threshold_of(percent)
  aside = found(write_trees(trees), threshold)
  expect missed_pairs(trees, aside, percent) == []
  expect search_faults(trees, "", aside, percent) == []
  expect found(write_trees(trees, order), threshold) == aside
}

test "a census that's cut twice is as clear as the plain trees" (
  sample: Sample,
  first: u32,
  second: u32,
) {
  trees = forest_of(sample.written())
  (early, late) = (sample.some_species(first), sample.some_species(second))
  percent = each(50, 70, 100)
  census = Census.of(trees, threshold_of(percent))
  expect census.without(group_of(trees, early)).without(group_of(trees, late)).clarity()
    == clarity(sample.models(), early + late, percent)
}

// The whole search seldom needs a second round of putting back, so this starts from poor guesses.
test "whatever is suspected, only those that blur the result stay out" (
  sample: Sample,
  choice: u32,
) {
  trees = forest_of(sample.written())
  candidates = singles(group_of(trees, sample.some_species(choice)))
  percent = each(50, 100)
  census = Census.of(trees, threshold_of(percent))
  aside = letters(trees, try_leaving_out(census, Group.of([]), candidates, candidates.size))
  for name in aside.chars {
    expect clarity(sample.models(), aside.replace("{name}", ""), percent)
      < clarity(sample.models(), aside, percent)
  }
}

test "putting one specimen back can make another harmless" {
  trees = forest_of("""
    (((A,B),E),(D,(F,C))); (((B,E),(D,A)),(C,F)); (((F,C),B),(A,(D,E)));
    (((B,C),D),(E,(F,A))); (((E,(A,F)),C),(B,D));
    """)
  candidates = singles(group_of(trees, "CDF"))
  expect try_leaving_out(Census.of(trees, 50), Group.of([]), candidates, 3) == Group.of([])
}

test "putting back by halves is the same as one at a time" (
  sample: Sample,
  choice: u32,
  first: u32,
) {
  trees = forest_of(sample.written())
  aside = sample.some_species(choice)
  batches = [sample.some_species(first)] + samples.split_letters(aside)
  percent = each(50, 100)

  var expected = aside
  for batch in batches {
    fewer = samples.split_letters(expected).filter(name => not batch.contains(name)).join("")
    if clarity(sample.models(), fewer, percent) >= clarity(sample.models(), expected, percent) {
      expected = fewer
    }
  }

  census = Census.of(trees, threshold_of(percent))
  left = put_back(census, group_of(trees, aside), batches.map(batch => group_of(trees, batch)))
  expect letters(trees, left) == expected
}

fn found_keeping(text: Str, kept: Str, threshold: Threshold = 50) -> Text {
  trees = forest_of(text)
  letters(trees, keeping(trees, threshold, find(trees, threshold), group_of(trees, kept)))
}

test "a specimen stays out if it blurs the result with the kept one in" {
  trees = "(O,((((((A,X),B),C),D),E),(((((F,Y),G),H),I),J)));"
    + "(O,(((((A,B),C),D),(E,X)),((((F,G),H),I),(J,Y))));"
  expect found(trees) == "XY"
  expect found_keeping(trees, each("", "C")) == "XY"
  expect found_keeping(trees, each("X", "CX")) == "Y"
  expect found_keeping(trees, "XY") == ""
}

test "a specimen goes back if nothing is gained with the kept one in" {
  together = ladder("(A,(X,Y))", "J") + ladder("A", "(J,(X,Y))")
  expect found_keeping(together, each("X", "Y")) == ""
  expect found_keeping(hiding_trees(), each("X", "YZ")) == ""
}

// Generated trees hardly ever need this. These were found by a long search.
test "a specimen that went back comes out again if it then blurs the result" {
  trees = "(((((A,(D,E)),(B,(C,W))),V),U),(Z,(Y,X)));(((((A,((Y,V),X)),(D,E)),(B,C)),(Z,W)),U);"
  expect found(trees) == "VWXY" and found_keeping(trees, "X") == "VW"
}

test "whichever specimen is kept, no one species is wrongly in or out" (sample: Sample) {
  percent = each(50, 70, 100)
  threshold = threshold_of(percent)
  usual = found(sample.written(), threshold)
  for kept in samples.split_letters(usual) {
    aside = found_keeping(sample.written(), kept, threshold)
    expect keeping_faults(sample.models(), "", kept, usual, aside, percent) == []
  }
}
