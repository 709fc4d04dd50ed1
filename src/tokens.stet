// The words, quotes and comments that Newick and NEXUS share. A clades file quotes names alike.
// Each function that finds a mistake fails with a `scan.ParseError`.
import scan { Scanner }

pub const runaway_quote = "this quote runs on over a tree"
pub const control_in_name = "this name has a control character in it"
const word_ends = ascii_set("()[]',:; \t\r\n")

// Looks ahead in a copy of the Scanner, since the comments before a tree still have to be read.
pub fn has_more(take input: Scanner) -> Bool { next_byte(edit input) is not none }

// Consumes the punctuation if it's the next token, and returns whether it was.
pub fn eat(edit input: Scanner, punctuation: Str) -> Bool {
  skip_spaces_and_comments(edit input)
  input.eat(punctuation)
}

// Skips spaces and comments, and returns the byte that follows without consuming it.
pub fn next_byte(edit input: Scanner) -> u8? {
  skip_spaces_and_comments(edit input)
  input.peek_byte()
}

pub fn read_name(edit input: Scanner) -> Text {
  skip_spaces_and_comments(edit input)
  start = input.offset()
  name = read_label(edit input)
  if name.is_blank() { fail input.error_at(start, "expected a species' name") }
  if name.chars.any(c => c.is_unsafe_to_print()) { fail input.error_at(start, control_in_name) }

  name
}

// Returns "" if there's no label. Outside quotes, an underscore stands for a space.
pub fn read_label(edit input: Scanner) -> Text {
  if next_byte(edit input) != '\'' { return read_word(edit input).replace("_", " ") }

  start = input.offset()
  var pieces = List<Text>()
  while input.eat("'") {  // Two quotes in a row stand for one.
    pieces.push(input.eat_until('\''))
    if not input.eat("'") { fail input.error_at(start, "this quote is never closed") }
  }

  pieces.join("'")
}

// Reads from just here to the next space or punctuation.
pub fn read_word(edit input: Scanner) -> Str { input.eat_until_one_of(word_ends) }

pub fn skip_spaces_and_comments(edit input: Scanner) {
  while input.skip_to_token() == '[' { skip_comment(edit input) }
}

// Skips spaces, and reads a comment with its brackets if one is next.
pub fn read_comment(edit input: Scanner) -> Str? {
  if input.skip_to_token() != '[' { return none }
  start = input.offset()
  skip_comment(edit input)
  input.text_since(start)
}

// These comments nest, which the Scanner's own don't.
fn skip_comment(edit input: Scanner) {
  start = input.offset()
  var depth = 0
  loop {
    c = input.next() else fail input.error_at(start, "this comment is never closed")
    if c == '[' { depth += 1 }
    if c == ']' { depth -= 1 }
    if depth == 0 { return }
  }
}
