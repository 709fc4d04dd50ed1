import ./samples { Sample, forest_of, letters, threshold_of }

fn agreed(text: Str, threshold: Threshold) -> List<Text> {
  trees = forest_of(text)
  agreed_groups(trees.trees, threshold)
    .map((group, count) => "{letters(trees, group)} {count}")
    .sorted()
}

test "exactly half isn't enough, however low the threshold" {
  expect agreed("((A,B),C);((A,C),B);", each(0, 50)).is_empty()
  expect agreed("((A,B),C);((A,C),B);(C,(B,A));", each(0, 50)) == ["AB 2"]
}

test "a threshold is met exactly, with no rounding" {
  expect count_needed(4, 75) == 3 and count_needed(4, 75.0001) == 4
  expect count_needed(3, 66.6666) == 2 and count_needed(3, 66.6667) == 3
  expect count_needed(100, 55) == 55  // As floats, 0.55 * 100 is above 55.
  expect count_needed(1, 100) == 1
}

type WholePercent = Int where 0 <= it <= 100

test "matches a plain count" (sample: Sample, percent: WholePercent) {
  all = sample.models().flat_map(tree => tree.groups())
  var expected = List<Text>()
  for group in Set.of(all) {
    count = all.count(other => other == group)
    if count > sample.trees - count and 100 * count / sample.trees >= percent {
      expected.push("{group} {count}")
    }
  }

  expect agreed(sample.written(), threshold_of(percent)) == expected.sorted()
}
