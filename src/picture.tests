import ./samples { forest_of, group_of }

fn drawn(text: Str, specimens: Str = "") -> Text {
  trees = forest_of(text)
  draw(Summary.of(trees, 50, group_of(trees, specimens)))
}

fn layer(image: Str, id: Str) -> Text {
  rest = image.cut_text("<g id=\"{id}\"").1 else panic("the image lacks a layer")
  rest.cut_text("</g>").0
}

fn texts(image: Str, id: Str) -> List<Text> {
  layer(image, id).lines().filter_map(line => {
    text: Text = try (try line.strip_suffix("</text>")).cut_last('>').1
    text
  })
}

test "the picture has each species and each group's count" {
  image = drawn("(((A,B),C),D);(((A,B),C),D);(((A,C),B),D);")
  expect texts(image, "species") == ["A", "B", "C", "D"]
  expect texts(image, "counts") == ["2", "3"]
}

test "a name can't add markup" {
  expect texts(drawn("('<script>',R&D);"), "species") == ["&lt;script&gt;", "R&amp;D"]
}
