// Reads trees in Newick notation, such as `(Allosaurus,(Velociraptor,Archaeopteryx));`.
import scan { Scanner }
import ./marks { Marks, Rooting }
import ./tokens { eat, read_label, read_name, skip_spaces_and_comments }

// The leaves from `from` up to but not including `to`, which one pair of parentheses encloses.
pub data Span { from: Size, to: Size }

// A tree as the file has it, with its leaves in the order that they were written.
pub type WrittenTree {
  pub leaves: List<Text>,
  pub readonly spans: List<Span>,
  pub marks: Marks = Marks(),
}
  claim are_nested(@spans)

// No two pairs of parentheses cross.
pub spec fn are_nested(spans: [Span]) -> Bool {
  every a in spans {
    every b in spans { not (a.from < b.from < a.to < b.to) }
  }
}

// Many programs write an unrooted tree with no mark, and three branches at its first fork.
pub fn WrittenTree.has_doubtful_root(self) -> Bool {
  claim result == (@marks.rooting == :unstated and @has_three_first_branches())

  if @marks.rooting != :unstated { return false }

  // Any leaf between the first branch and the last is on a third.
  size = @leaves.size
  var first_branch_end = 1, last_branch_start = size - 1
  for done, span in @spans {
    invariant first_branch_end >= 1 and last_branch_start < size
    invariant first_branch_end == 1 or any branch in @spans {
      branch.from == 0 and branch.to == first_branch_end and branch.to < size
    }

    invariant last_branch_start == size - 1 or any branch in @spans {
      branch.from > 0 and branch.from == last_branch_start and branch.to >= size
    }

    invariant every seen in @spans[..done] {
      not (seen.from == 0 and first_branch_end < seen.to < size)
        and not (0 < seen.from < last_branch_start and seen.to >= size)
    }

    if span.from == 0 and span.to < size { first_branch_end = max(first_branch_end, span.to) }
    if span.from > 0 and span.to >= size { last_branch_start = min(last_branch_start, span.from) }
  }

  prove if first_branch_end < last_branch_start {
    @part_at_first_fork(0, first_branch_end) and @part_at_first_fork(first_branch_end, size - 1)
  }

  first_branch_end < last_branch_start
}

spec fn WrittenTree.has_three_first_branches(self) -> Bool {
  any c in 0..@leaves.size {
    any b in 0..c {
      any a in 0..b { @part_at_first_fork(a, b) and @part_at_first_fork(b, c) }
    }
  }
}

// Leaf `a` comes before `b`, and any parentheses around both are around the whole tree.
spec fn WrittenTree.part_at_first_fork(self, a: Int, b: Int) -> Bool {
  every span in @spans {
    if span.from <= a and b < span.to { span.from == 0 and span.to >= @leaves.size }
  }
}

// Reads every tree in the text. Fails with a `scan.ParseError`.
pub fn read_trees(text: Str) -> List<WrittenTree> {
  var input = scan.new(text), trees = List<WrittenTree>()
  while tokens.has_more(input) { trees.push(read_tree(edit input)) }
  trees
}

// Reads one tree and its semicolon. It doesn't recurse, so a tree may be of any depth.
// `marks` has any that were read before the call.
pub fn read_tree(edit input: Scanner, take marks: Marks = Marks()) -> WrittenTree {
  marks.read_comments(edit input)

  var leaves = List<Text>(), spans = List<Span>(), open = List<Size>()
  loop {
    invariant can_go_on(spans, open, leaves.size)

    while eat(edit input, "(") { open.push(leaves.size) }

    leaves.push(read_name(edit input))

    // Comments inside the parentheses mean nothing. What follows the last one is the tree's tail.
    while open.last() is some(from) {
      skip_length(edit input)
      if not eat(edit input, ")") { break }

      spans.push(Span { from, to: leaves.size })
      _ = open.pop()
      if not open.is_empty() { skip_group_label(edit input, input.offset()) }
    }

    if open.is_empty() { break }
    if not eat(edit input, ",") { fail input.error("expected , or )") }
  }

  marks.add_rooting(read_tail(edit input, is_group: not spans.is_empty()))
  if not eat(edit input, ";") { fail input.error("expected ; at the end of the tree") }
  WrittenTree { leaves, spans, marks }
}

// The spans are nested, and will still be when the parentheses that are `open` have been closed.
spec fn can_go_on(spans: [Span], open: [Size], leaf_count: Int) -> Bool {
  are_nested(spans)
    and (every span in spans { span.to <= leaf_count })
    and (every from in open { from <= leaf_count })
    and (every from in open {
      every span in spans { not (span.from < from < span.to) }
    })
    and every j in 0..open.size {
      every i in 0..j { open[i] <= open[j] }
    }
}

// Reads the whole tree's label and length, if it has them, and returns what the comments around
// them say of its root. A weight counts only before the tree.
fn read_tail(edit input: Scanner, is_group: Bool) -> Rooting {
  start = input.offset()
  var tail = Marks()
  tail.read_comments(edit input)
  if is_group { skip_group_label(edit input, start) }
  tail.read_comments(edit input)
  if input.eat(":") {
    tail.read_comments(edit input)
    skip_number(edit input)
    tail.read_comments(edit input)
  }

  tail.rooting
}

// A group's own label is a name or an earlier support value. One that goes on past a semicolon and
// a line's end began with a stray apostrophe, which is reported at `group_end`.
fn skip_group_label(edit input: Scanner, group_end: Size) {
  label = read_label(edit input)
  if label.has(';') and (label.has('\n') or label.has('\r')) {
    fail input.error_at(group_end, tokens.runaway_quote)
  }
}

fn skip_length(edit input: Scanner) {
  if eat(edit input, ":") { skip_number(edit input) }
}

// It runs for every branch that has a length, and is measurably slower as a call.
inline fn skip_number(edit input: Scanner) {
  skip_spaces_and_comments(edit input)
  start = input.offset()
  if tokens.read_word(edit input).to_float() is none {
    fail input.error_at(start, "expected a branch length")
  }
}
