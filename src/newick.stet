// Reads trees in Newick notation, such as `(Allosaurus,(Velociraptor,Archaeopteryx));`.
import scan { Scanner }
import ./tokens { eat, read_label, read_name, skip_spaces_and_comments }

// The leaves from `from` up to but not including `to`, which one pair of parentheses encloses.
pub data Span { from: Size, to: Size }

// What the file says of a tree's root. An unrooted tree's outermost parentheses mean nothing.
pub type Rooting = unstated | rooted | unrooted

// What two marks on the same tree say together.
table combine_marks(first: Rooting, second: Rooting) -> Rooting {
  :unrooted | _         => :unrooted
  _         | :unrooted => :unrooted
  :unstated | :unstated => :unstated
  _         | _         => :rooted
}

// What the comments outside a tree's parentheses say. Each different weight is listed once.
pub data Marks { rooting: Rooting = :unstated, weights: List<Text> = [] }

// A tree as the file has it, with its leaves in the order that they were written.
pub type WrittenTree {
  pub leaves: List<Text>,
  pub readonly spans: List<Span>,
  pub rooting: Rooting = :unstated,
  pub readonly weight: Text = default_weight,  // as it was written, but in lower case
}
  claim are_nested(@spans)

// No two pairs of parentheses cross.
pub spec fn are_nested(spans: [Span]) -> Bool {
  every a in spans {
    every b in spans { not (a.from < b.from < a.to < b.to) }
  }
}

// Many programs write an unrooted tree with no mark, and three branches at its first fork.
pub fn WrittenTree.has_doubtful_root(self) -> Bool {
  claim result == (@rooting == :unstated and @has_three_first_branches())

  if @rooting != :unstated { return false }

  // Any leaf between the first branch and the last is on a third.
  size = @leaves.size
  var first_branch_end = 1, last_branch_start = size - 1
  for done, span in @spans {
    invariant first_branch_end >= 1 and last_branch_start < size
    invariant first_branch_end == 1 or any branch in @spans {
      branch.from == 0 and branch.to == first_branch_end and branch.to < size
    }

    invariant last_branch_start == size - 1 or any branch in @spans {
      branch.from > 0 and branch.from == last_branch_start and branch.to >= size
    }

    invariant every seen in @spans[..done] {
      not (seen.from == 0 and first_branch_end < seen.to < size)
        and not (0 < seen.from < last_branch_start and seen.to >= size)
    }

    if span.from == 0 and span.to < size { first_branch_end = max(first_branch_end, span.to) }
    if span.from > 0 and span.to >= size { last_branch_start = min(last_branch_start, span.from) }
  }

  prove if first_branch_end < last_branch_start {
    @part_at_first_fork(0, first_branch_end) and @part_at_first_fork(first_branch_end, size - 1)
  }

  first_branch_end < last_branch_start
}

spec fn WrittenTree.has_three_first_branches(self) -> Bool {
  any c in 0..@leaves.size {
    any b in 0..c {
      any a in 0..b { @part_at_first_fork(a, b) and @part_at_first_fork(b, c) }
    }
  }
}

// Leaf `a` comes before `b`, and any parentheses around both are around the whole tree.
spec fn WrittenTree.part_at_first_fork(self, a: Int, b: Int) -> Bool {
  every span in @spans {
    if span.from <= a and b < span.to { span.from == 0 and span.to >= @leaves.size }
  }
}

const default_weight = "1"

// Reads every tree in the text. Fails with a `scan.ParseError`.
pub fn read_trees(text: Str) -> List<WrittenTree> {
  var input = scan.new(text), trees = List<WrittenTree>()
  while tokens.has_more(input) { trees.push(read_tree(edit input)) }
  trees
}

// Reads one tree and its semicolon. It doesn't recurse, so a tree may be of any depth.
// `marks` has any that were read before the call.
pub fn read_tree(edit input: Scanner, take marks: Marks = Marks {}) -> WrittenTree {
  read_marks(edit input, edit marks)

  var leaves = List<Text>(), spans = List<Span>(), open = List<Size>()
  var tail_start = input.offset()  // just past the latest closing parenthesis, if there is one
  loop {
    invariant can_go_on(spans, open, leaves.size)

    while eat(edit input, "(") { open.push(leaves.size) }

    leaves.push(read_name(edit input))
    skip_length(edit input)

    while open.last() is some(from) and eat(edit input, ")") {
      spans.push(Span { from, to: leaves.size })
      _ = open.pop()
      tail_start = input.offset()
      skip_group_label(edit input)
      skip_length(edit input)
    }

    if open.is_empty() { break }
    if not eat(edit input, ",") { fail input.error("expected , or )") }
  }

  if not eat(edit input, ";") { fail input.error("expected ; at the end of the tree") }
  WrittenTree {
    leaves,
    spans,
    rooting: combine_marks(marks.rooting, marks_in_tail(input.text_since(tail_start)).rooting),
    weight: if marks.weights.is_empty() { default_weight } else { marks.weights.join(" and ") },
  }
}

// The tail of a tree may have a label and a length, with comments on either side of each.
fn marks_in_tail(tail: Str) -> Marks {
  var input = scan.new(tail), marks = Marks {}
  while not input.is_at_end() {
    read_marks(edit input, edit marks)
    if input.peek_byte() == '\'' { _ = read_label(edit input) } else { _ = input.next() }
  }

  marks
}

// The spans are nested, and will still be when the parentheses that are `open` have been closed.
spec fn can_go_on(spans: [Span], open: [Size], leaf_count: Int) -> Bool {
  are_nested(spans)
    and (every span in spans { span.to <= leaf_count })
    and (every from in open { from <= leaf_count })
    and (every from in open {
      every span in spans { not (span.from < from < span.to) }
    })
    and every j in 0..open.size {
      every i in 0..j { open[i] <= open[j] }
    }
}

// Skips spaces and comments, and adds any `U`, `R` or weight among their items to `marks`.
pub fn read_marks(edit input: Scanner, edit marks: Marks) {
  while tokens.read_comment(edit input) is some(comment) {
    for item in items_of(comment) {
      if item == "u" { marks.rooting = combine_marks(marks.rooting, :unrooted) }
      if item == "r" { marks.rooting = combine_marks(marks.rooting, :rooted) }
      if weight_in(item) is some(weight) { marks.weights.push_unique(weight) }
    }
  }
}

// Returns the value of an item such as `w 1/2` or `w=0.9`.
fn weight_in(item: Str) -> Text? {
  rest = try item.strip_prefix("w")
  value = rest.trim_start().trim_prefix("=").trim_start()
  if value == rest or value.is_empty() { none } else { value }
}

// Splits a comment that begins with `&` at its commas outside braces and double quotes. Returns the
// items in lower case, without the spaces around them.
fn items_of(comment: Str) -> List<Text> {
  body = comment.strip_prefix("[&")?.strip_suffix("]") else return []
  var items = List<Str>(), start = 0, depth = 0, is_quoted = false
  for at, byte in body.bytes {
    match byte {
      '"' => is_quoted = not is_quoted
      _ if is_quoted => {}
      '{' => depth += 1
      '}' if depth > 0 => depth -= 1
      ',' if depth == 0 => {
        items.push(body[start..at])
        start = at + 1
      }
      else => {}
    }
  }

  items.push(body[start..])
  items.map(item => item.trim().lower_ascii())
}

// A group's own label is a name or an earlier support value. One that goes on past a semicolon and
// a line's end began with a stray apostrophe.
fn skip_group_label(edit input: Scanner) {
  start = input.offset()
  label = read_label(edit input)
  if label.has(';') and (label.has('\n') or label.has('\r')) {
    fail input.error_at(start, tokens.runaway_quote)
  }
}

fn skip_length(edit input: Scanner) {
  if not eat(edit input, ":") { return }
  skip_spaces_and_comments(edit input)
  start = input.offset()
  if tokens.read_word(edit input).to_float() is none {
    fail input.error_at(start, "expected a branch length")
  }
}
