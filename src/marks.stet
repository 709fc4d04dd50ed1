// Interprets the comments that say how a tree is rooted or weighted, such as `[&U]` and `[&W 0.9]`.
import scan { Scanner }
import ./tokens

// What the file says of a tree's root. An unrooted tree's outermost parentheses mean nothing.
pub type Rooting = unstated | rooted | unrooted

// What two marks on the same tree say together.
table combine_marks(first: Rooting, second: Rooting) -> Rooting {
  :unrooted | _         => :unrooted
  _         | :unrooted => :unrooted
  :unstated | :unstated => :unstated
  _         | _         => :rooted
}

// What has been said of one tree.
pub type Marks {
  pub readonly rooting: Rooting = :unstated,
  weights: List<Text> = [],  // each different one, in the order that they were written
}

pub fn Marks.new() -> Marks { Marks {} }

// Returns the weight as it was written, but in lower case. Trees are compared by this.
pub fn Marks.weight(self) -> Text {
  if @weights.is_empty() { "1" } else { @weights.join(" and ") }
}

pub fn Marks.add_rooting(edit self, rooting: Rooting) {
  @rooting = combine_marks(@rooting, rooting)
}

// Skips spaces and comments, and adds any `U`, `R` or weight among their items.
pub fn Marks.read_comments(edit self, edit input: Scanner) {
  while tokens.read_comment(edit input) is some(comment) {
    for item in items_of(comment) {
      if item == "u" { @add_rooting(:unrooted) }
      if item == "r" { @add_rooting(:rooted) }
      if weight_in(item) is some(weight) { @weights.push_unique(weight) }
    }
  }
}

// Returns the value of an item such as `w 1/2` or `w=0.9`.
fn weight_in(item: Str) -> Text? {
  rest = try item.strip_prefix("w")
  value = rest.trim_start().trim_prefix("=").trim_start()
  if value == rest or value.is_empty() { none } else { value }
}

// Splits a comment that begins with `&` at its commas outside braces and double quotes. Returns the
// items in lower case, without the spaces around them.
fn items_of(comment: Str) -> List<Text> {
  body = comment.strip_prefix("[&")?.strip_suffix("]") else return []
  var items = List<Str>(), start = 0, depth = 0, is_quoted = false
  for at, byte in body.bytes {
    match byte {
      '"' => is_quoted = not is_quoted
      _ if is_quoted => {}
      '{' => depth += 1
      '}' if depth > 0 => depth -= 1
      ',' if depth == 0 => {
        items.push(body[start..at])
        start = at + 1
      }
      else => {}
    }
  }

  items.push(body[start..])
  items.map(item => item.trim().lower_ascii())
}
