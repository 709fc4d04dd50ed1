import ./diagram { clarity }
import ./samples {
  Model, Sample, forest_of, large_trees, letters, pairs_of, split_letters, threshold_of,
  write_trees,
}

fn found_gains(models: [Model], percent: Int) -> Map<Text, Int> {
  trees = forest_of(write_trees(models))
  census = Census.of(trees, threshold_of(percent))
  Map.of_pairs(gains(census).map((pair, gain) => (letters(trees, pair), gain)))
}

// Counts the plain trees afresh for each pair of these species.
fn model_gains(models: [Model], species: [Text], percent: Int) -> Map<Text, Int> {
  before = clarity(models, "", percent)
  alone = Map.of(species, name => (name, clarity(models, name, percent) - before))
  var expected = Map<Text, Int>()
  for pair in pairs_of(species) {
    gain = clarity(models, pair, percent) - before
    if gain > 0 and gain > split_letters(pair).sum(name => alone[name]) { expected[pair] = gain }
  }

  expected
}

test "each pair's gain is the model's" (sample: Sample) {
  set_time_limit(120s)
  models = if each(true, false) { sample.trading_models() } else { sample.models() }
  percent = each(50, 70, 100)
  expect found_gains(models, percent) == model_gains(models, models[0].leaves(), percent)
}

test "four groups that each have a quarter of the trees merge into one" {
  (a, b, c, d, x, y) = (
    Model.leaf("A"),
    Model.leaf("B"),
    Model.leaf("C"),
    Model.leaf("D"),
    Model.leaf("X"),
    Model.leaf("Y"),
  )
  models: List<Model> = [
    :fork([:fork([a, b]), c, d, x, y]),
    :fork([:fork([a, b, x]), c, d, y]),
    :fork([:fork([a, b, y]), c, d, x]),
    :fork([:fork([a, b, x, y]), c, d]),
  ]
  expect found_gains(models, 100) == Map.of_pairs([("XY", 4)])
}

// A Group has 64 species to a word.
test "gains are the model's for species in different words" {
  trees = large_trees(each(1, 2, 3), 1, 131)
  names = trees[0].leaves()
  species = [0, 63, 64, 65, 128, 130].map(at => names[at])
  models = trees + [trees[0].trading(names[0], names[130]).trading(names[63], names[64])]
  expected = model_gains(models, species, 50)
  var found = found_gains(models, 50)
  found.retain((pair, _) => pairs_of(species).has(pair))
  expect found == expected and not expected.is_empty()
}
