import ./samples { Sample, write_trees }

fn problem(text: Str) -> Text {
  _ = read_trees(text) catch e { return "{e.line}:{e.column} {e.message}" }
  "none"
}

test "each pair of parentheses is a span of leaves" {
  expect read_trees("(A,(B,C));\nD;") == [
    WrittenTree {
      leaves: ["A", "B", "C"],
      spans: [Span { from: 1, to: 3 }, Span { from: 0, to: 3 }],
    },
    WrittenTree { leaves: ["D"], spans: [] },
  ]
}

test "lengths, groups' labels, comments and spaces are ignored" {
  expect read_trees(
    "[a [nested] note] ( A:0.1 ,\r\n (B[&x=1,y=2]:1e-3, C : 2)95:3 )'the root':0 ; [end]"
  ) == read_trees("(A,(B,C));")
}

test "names may be quoted, and an underscore outside quotes is a space" {
  expect read_trees("(T._rex,'Ann''s (new) find','MOR_555',寐龙);")[0].leaves
    == ["T. rex", "Ann's (new) find", "MOR_555", "寐龙"]
}

test "a mistake is reported with its place" {
  expect problem("(A,B)") == "1:6 expected ; at the end of the tree"
  expect problem("(A,B));") == "1:6 expected ; at the end of the tree"
  expect problem("(A,B);\n((A,B);") == "2:7 expected , or )"
  expect problem("(T rex,B);") == "1:4 expected , or )"
  expect problem("(A,,B);") == "1:4 expected a species' name"
  expect problem("();") == "1:2 expected a species' name"
  expect problem("(A:long,B);") == "1:4 expected a branch length"
  expect problem("(A,'B);") == "1:4 this quote is never closed"
  expect problem("(A,B) [&R] 'x;\n(A,B)'x;") == "1:6 this quote runs on over a tree"
  expect problem("((A,B) 'x;\n(A,B)'x;") == "1:7 this quote runs on over a tree"
  expect problem("(A,B): [&R] long;") == "1:13 expected a branch length"
  expect problem("A [&R] B;") == "1:8 expected ; at the end of the tree"
  expect problem("(A,B); [(A,B);") == "1:8 this comment is never closed"
  expect problem("(A,'B\nC');") == "1:4 this name has a control character in it"
}

test "a tree may be very deep" {
  expect read_trees("(".repeat(100_000) + "A" + ")".repeat(100_000) + ";")[0].spans.size == 100_000
}

test "a comment that only mentions the mark doesn't make a tree unrooted" {
  expect read_trees("[was [&U] before] [&R] (A,(B,C));")[0].marks.rooting == :rooted
}

test "a tree with both marks is unrooted" {
  expect read_trees("[&R][&U] A; [&u][&r] A; [&r] A; A;").map(tree => tree.marks.rooting)
    == [:unrooted, :unrooted, :rooted, :unstated]
}

fn rooting_of(text: Str) -> Rooting { read_trees(text)[0].marks.rooting }

test rooting_of {
  "[&R] (A,B) [&U];"   => :unrooted
  "[&U] (A,B) [&R];"   => :unrooted
  "(A,B)''[&R]:[a]1 ;" => :rooted
  "A[&U];"             => :unrooted
  "'A [&U] (x);';"     => :unstated
  "(A,B); [&U] (A,B);" => :unstated
  `[&x=},U] (A,B);`    => :unrooted
  `[&U,x={"] (A,B);`   => :unrooted
}

fn weight_of(text: Str) -> Text { read_trees(text)[0].marks.weight() }

test weight_of {
  "[&W 1E-3] (A,B);"             => "1e-3"
  "[&W 2][&w=2] (A,B);"          => "2"
  "[&W 2,W 3] (A,B);"            => "2 and 3"
  "[&W,W=,W2=5,weight=2] (A,B);" => "1"
  "[&W 2 and 3] (A,B);"          => "2 and 3"
  "([&W 2]A,B)[&W 2];"           => "1"
}

fn is_doubtful(text: Str) -> Bool { read_trees(text)[0].has_doubtful_root() }

test is_doubtful {
  "(A,B,C);"           => true
  "(A,B,C,D);"         => true
  "(((A,(B),(C,D))));" => true
  "[&R] (A,B,C);"      => false
  "[&U] (A,B,C);"      => false
  "((A,B,C),D);"       => false
  "(((A),((B,C,D))));" => false
  "(A,B);"             => false
  "((A));"             => false
  "A;"                 => false
}

test "a root is doubtful just if the model's has three branches or more, however it's written" (
  sample: Sample,
  order: u32,
) {
  for model in sample.models() {
    text = write_trees([model], order)
    padded = text.replace("A", "(A)").replace("(", "((").replace(")", "))")
    expected = model is :fork(branches) and branches.size >= 3
    expect is_doubtful(text) == expected and is_doubtful(padded) == expected
  }
}
