import ./naming { some_taxa, write_taxa }
import ./samples {
  MajorityPercent, Sample, forest_of, group_of, letters, split_letters, threshold_of,
}

// Where a clade's name goes and with what count, and how many trees put each specimen in it.
type Found = ((Text, Int)?, List<Int>)

fn found(file: Str, text: Str, specimens: Str = "", threshold: Threshold = 50) -> List<Found> {
  trees = forest_of(text)
  aside = group_of(trees, specimens)
  ladder = Ladder.of(trees.without(aside), threshold)
  definitions.read_all("clades", file, trees.names).map(definition => {
    clade = Clade.of(definition, trees, threshold, aside, ladder)
    (
      clade.placement.map(at => (letters(trees, ladder.nodes[at.node].members), at.count)),
      aside.members().filter_map(specimen => clade.specimen_counts.get(specimen)),
    )
  })
}

test "a clade may be a tip, a fork or the whole tree" {
  expect found("w = A, B\nx = A, D\ny = A ~ B\nz = A ~ D", "(((A,B),C),D);")
    == [(("AB", 1), []), (("ABCD", 1), []), (("A", 1), []), (("ABC", 1), [])]
}

test "part of a many-way fork isn't a branch" {
  expect found("x = A, B\ny = A ~ C\nz = A, B ~ C", "((A,B,C,X),D);", "X")
    == [(("ABC", 1), [1]), (("A", 1), [0]), (none, [0])]
}

test "the trees that lack a clade count against it, and half of them isn't enough" {
  (has, lacks) = ("(((A,X),B),C);", "(((A,X),C),B);")
  expect found("x = A, B ~ C", has + lacks, "X") == [(none, [1])]
  expect found("x = A, B ~ C", has + has + lacks, "X") == [(("AB", 2), [2])]
  expect found("x = A, B ~ C", has + has + lacks, "X", 67) == [(none, [2])]
}

test "a clade that has only specimens isn't placed" {
  expect found("x = X, Y\ny = X ~ Y", "((X,Y),A);", "XY") == [(none, [1, 1]), (none, [1, 0])]
}

test "clades match a plain model's" (
  sample: Sample,
  percent: MajorityPercent,
  choice: u32,
  seed: u32,
) {
  trees = sample.models()
  aside = sample.some_species(choice)
  taxa = some_taxa(trees[0].leaves(), seed)
  expect found(write_taxa(taxa), sample.written(), aside, threshold_of(percent)) == taxa.map(
    taxon => (
      taxon.place(trees, aside, percent),
      split_letters(aside).map(specimen => taxon.trees_with(specimen, trees)),
    )
  )
}
