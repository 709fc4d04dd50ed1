const species: List<Text> = ["A", "B", "C", "T rex", "T_rex", "a=b,c~d", "Ed's jaw [#2]"]

fn listed(group: Group) -> Text { group.members().map(member => species[member]).join("+") }

// Returns a line such as "Aboidea|A+B|C" for each definition.
fn parsed(contents: [u8]) -> List<Text> {
  read_all("clades", contents, species).map(definition => {
    outside = definition.outside.map(group => "|{listed(group)}") else ""
    "{definition.name}|{listed(definition.inside)}{outside}"
  })
}

test "both kinds of definition are read, in the file's order" {
  expect parsed("Z = B, A\nY=A~B\nX = A, T rex ~ C, B") == ["Z|A+B", "Y|A|B", "X|A+T rex|B+C"]
}

test "blank lines, comments and byte-order marks are skipped, however the lines end" {
  end = each("\n", "\r\n", "\r")
  text = "\u{feff}# Ed's = names{end}{end} \t{end}  # X = A, B{end}\u{feff}Y = A, B{end}"
  expect parsed(text) == ["Y|A+B"]
  expect parsed("{text}oops") fails Mistake { line: 6, .. }
  expect parsed("") == []
}

test "spaces around a name are ignored, and an underscore outside quotes is a space" {
  expect parsed(" Core_tyrant line\t=\u{a0}T_rex\u{a0}, 'A' ~\tB ")
    == ["Core tyrant line|A+T rex|B"]
  expect parsed("'X_1' = 'T_rex', A") == ["X_1|A+T_rex"]
}

test "only =, a comma and ~ need quotes" {
  expect parsed("'#1, Ed''s = ~' = 'a=b,c~d', 'Ed''s jaw [#2]'")
    == ["#1, Ed's = ~|a=b,c~d+Ed's jaw [#2]"]
  expect parsed("[X] (s.l.); 2: = Ed's jaw [#2] ~ A") == ["[X] (s.l.); 2:|Ed's jaw [#2]|A"]
}

test "each mistake is refused, with its line" {
  (line, message) = each(
    ("X", "expected = after the clade's name"),
    ("X, Y = A, B", "expected = after the clade's name"),
    ("X ~ Y = A, B", "expected = after the clade's name"),
    ("'X' Y = A, B", "expected = after the clade's name"),
    ("= A, B", "expected a clade's name"),
    ("_ = A, B", "expected a clade's name"),
    ("'' = A, B", "expected a clade's name"),
    ("X\tY = A, B", "this name has a control character in it"),
    ("X = A, 'B", "this quote is never closed"),
    ("X =", "expected a species' name"),
    ("X = A, B,", "expected a species' name"),
    ("X = A,, B", "expected a species' name"),
    ("X = ~ A, B", "expected a species' name"),
    ("X = A, B ~", "expected a species' name"),
    ("X = A ~ B ~ C", "expected a comma or the end of the line"),
    ("X = A, B = C", "expected a comma or the end of the line"),
    ("X = 'A' 'B'", "expected a comma or the end of the line"),
    ("X = A", "a definition needs at least two species"),
    ("X = A, b", "the trees have no species called \"b\""),
    ("X = A ~ Passer", "the trees have no species called \"Passer\""),
    ("X = T rex, A, T_rex", "\"T rex\" is in this definition twice"),
    ("X = A, B ~ 'A'", "\"A\" is in this definition twice"),
    ("'Our clade' = B, C", "the clade \"Our clade\" is defined twice"),
  )
  _ = parsed("Our_clade = A, B\n\n{line}\n'Z' = A") catch mistake {
    expect mistake == Mistake { file_name: "clades", line: 3, message }
    return
  }

  panic("the mistake was accepted")
}

test "a line that isn't UTF-8 is a mistake" {
  expect parsed(concat(["X = A, B\n", [0xe9], " = A, C"])) fails Mistake { line: 2, .. }
}

test "a damaged file is read, or refused at the damage or after it" (position: u16, new_byte: u8?) {
  var contents = copy "# é\n'X''s' = A, T_rex\n龙 = 'a=b,c~d' ~ B, C\n".bytes
  at = Int(position) % contents.size
  line = contents[..at].count(byte => byte == '\n') + 1
  if new_byte is some(byte) { contents[at] = byte } else { contents.truncate(at) }
  _ = parsed(contents) catch mistake { expect mistake.line >= line }
}
