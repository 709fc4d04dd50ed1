import ./definitions
import ./diagram { Diagram }
import ./naming { Taxon, some_taxa, write_taxa }
import ./read_picture {
  clipped_names, find_layer, read_picture, texts_in, unreadable_badges, unreadable_texts,
}
import ./samples { Sample, forest_of, group_of, large_trees, split_letters, write_trees }

fn drawn(text: Str, specimens: Str = "") -> Text {
  trees = forest_of(text)
  draw(Summary.of(trees, 50, group_of(trees, specimens)))
}

test "the picture has each species and each group's count" {
  image = drawn("(((A,B),C),D);(((A,B),C),D);(((A,C),B),D);")
  expect texts_in(image, "species") == ["A", "B", "C", "D"]
  expect texts_in(image, "counts") == ["2", "3"]
}

test "a name can't add markup" {
  expect texts_in(drawn("('<script>',R&D);"), "species") == ["&lt;script&gt;", "R&amp;D"]
}

test "a specimen is outside the tree, with a dashed line and a count for each home" {
  image = drawn("(((A,X),B),C);(((A,X),B),C);((A,B),(C,X));", "X")
  expect texts_in(image, "species") == ["A", "B", "C"]
  expect texts_in(image, "specimens") == ["X", "2 possible homes"]
  expect texts_in(image, "homes") == ["2", "1"]
  expect find_layer(image, "dashes").count("<path") == 2
}

// Each of these specimens is beside Z in one tree, and beside a species of its own in two.
fn drawn_with_boxes(count: Size) -> Text {
  (specimens, hosts) = (split_letters("IHGFEDCBA"[..count]), split_letters("JKLMNOPQR"[..count]))
  apart = List.filled_by(count, at => "({specimens[at]},{hosts[at]})").join(",")
  together = "({hosts.join(",")},(({specimens.join(",")}),Z));"
  drawn("({apart},Z);".repeat(2) + together, specimens.join(""))
}

test "with nine boxes, a letter says whose each badge is" {
  image = drawn_with_boxes(9)
  expect texts_in(image, "specimens")[..6]
    == ["i", "A", "2 possible homes", "h", "B", "2 possible homes"]
  expect texts_in(image, "homes").sorted() == split_letters("abcdefghi").flat_map(letter => {
    badges: List<Text> = ["{letter} 1", "{letter} 2"]
    badges
  })
}

test "letters are printed and explained from the seventh box on" {
  count = each(1..=9)
  image = drawn_with_boxes(count)
  expect image.contains("letter") == (count >= 7)
  expect texts_in(image, "homes").has(if count >= 7 { "a 2" } else { "2" })
}

test "a hollow badge is explained if there is one" {
  expect drawn("((A,B,X),C);", "X").contains("hollow")
  expect not drawn("(((A,B),X),C);", "X").contains("hollow")
}

test "each name, count, badge and dashed line is on the right branch" (
  sample: Sample,
  choice: u32,
) {
  aside = sample.some_species(choice)
  expect read_picture(drawn(sample.written(), aside)) == Diagram.of(sample.models(), aside)
}

test "no name is cut off at the picture's edge" (sample: Sample, choice: u32) {
  // The long name is wider than the notes, and a Chinese character is as wide as the font is high.
  text = sample.written().replace("A", "龙".repeat(60))
  expect clipped_names(drawn(text, sample.some_species(choice).replace("A", "")), name_font) == []
}

test "a commoner home has a heavier line" {
  dashes = find_layer(drawn("((A,X),B);((A,X),B);(A,(B,X));", "X"), "dashes")
  widths = dashes.split_text("stroke-width=\"").filter_map(rest => rest.cut('"').0.to_float())
  expect widths.size == 2 and widths[0] > widths[1]
}

fn drawn_with_clades(clades: Str, text: Str, specimens: Str = "") -> Text {
  trees = forest_of(text)
  defined = definitions.read_all("clades", clades, trees.names)
  draw(Summary.of(trees, 50, group_of(trees, specimens), defined))
}

test "the picture has the placed names, the others, and each specimen's clades" {
  image = drawn_with_clades(
    "<x> = A, X\nR&D = X ~ A, C\nz = A ~ B",
    "(Z,((((A,X),Y),B),(C,D)));".repeat(2) + "(Z,((A,B),((C,(X,Y)),D)));",
    "XYZ",
  )
  expect texts_in(image, "clades") == ["&lt;x&gt; (2) = z (3)"]
  expect texts_in(image, "unplaced") == ["Not placed:", "R&amp;D"]
  expect texts_in(image, "specimen-clades") == [
    "Clades of X:",
    "&lt;x&gt; in 3 of 3",
    "R&amp;D in 3 of 3",
    "z in 2 of 3",
    "Clades of Y:",
    "z in 2 of 3",
    "&lt;x&gt; in 1 of 3",
    "R&amp;D in 1 of 3",
    "Clades of Z:",
    "none",
  ]
}

test "the key explains what the picture shows of clades" {
  (is_placed, specimens) = (each(true, false), each("", "X"))
  image = drawn_with_clades(
    if is_placed { "x = A, B" } else { "x = A, C ~ B" },
    "(((A,X),B),C);",
    specimens,
  )
  expect image.contains("how many trees give it just the species of that branch") == is_placed
  expect image.contains("A clade is not placed if") == not is_placed
  expect image.contains("how many trees put the specimen in that clade") == (specimens == "X")
}

test "clades' names are never crossed, overlapped or cut off" (
  sample: Sample,
  choice: u32,
  seed: u32,
) {
  // There's a name on every fork, and some that share a branch, are on a tip or aren't placed.
  tree = sample.models()[0]
  taxa = some_taxa(tree.leaves(), seed)
    + tree.groups().map(name => Taxon { name, inside: split_letters(name), outside: [] })
  padding = each("", "n", "W", "Æ", "龙").repeat(120)
  clades = write_taxa(taxa.map(taxon => Taxon { ..taxon, name: "{taxon.name}{padding}" }))
  expect unreadable_texts(drawn_with_clades(clades, sample.written(), sample.some_species(choice)))
    == []
}

test "however many boxes there are, each badge can be read and traced to its own in print" {
  specimen_count = each(5, 6, 7, 8, 14, 30, 70)
  trees = large_trees(each(1, 2, 3), each(3, 12), u8(specimen_count + 20))
  aside = trees[0].leaves()[..specimen_count].join("")
  image = drawn(write_trees(trees), aside)
  expect read_picture(image) == Diagram.of(trees, aside)
  expect unreadable_badges(image) == []

  clade = "Clade = {trees[0].leaves().last_items(2).join(",")}"
  expect unreadable_texts(drawn_with_clades(clade, write_trees(trees), aside)) == []
}
