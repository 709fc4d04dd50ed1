// Reads the text report back. It panics at a line that it doesn't understand.
import ./diagram { Diagram, Twig }

pub fn read_report(report: Str) -> Diagram {
  sections = report.split_text("\n\n").map(section => section.lines())
  var at = 1
  tree = read_twig(sections[1][0], sections[1], edit at, "")
  if at != sections[1].size { panic("a line isn't joined to the tree") }

  var homes = List<Text>()
  for section in sections[2..] {
    specimens = section[0].trim_prefix("Possible homes of ").trim_suffix(":").replace(" and ", "")
    for line in section[1..] {
      [count, "of", _, ..] = line.words().list() else panic("this isn't a home")
      homes.push("{specimens} {read_place(line.words().list()[3..].join(" "), tree)} {count}")
    }
  }

  Diagram { tree, homes: homes.sorted() }
}

// Reads the branches below a label, from line `at` on.
fn read_twig(label: Str, lines: [Str], edit at: Int, indent: Str) -> Twig {
  inner = label.strip_prefix("[") else return Twig { label, branches: [] }
  var branches = List<Twig>()
  while lines[at].strip_prefix("{indent}├─ ") is some(next) {
    at += 1
    branches.push(read_twig(next, lines, edit at, "{indent}│  "))
  }

  last = lines[at].strip_prefix("{indent}└─ ") else panic("a fork has no last branch")
  at += 1
  branches.push(read_twig(last, lines, edit at, "{indent}   "))
  Twig { label: if inner == "root]" { "" } else { inner.trim_suffix("]") }, branches }
}

// Turns "beside A + B" into "beside AB", finding a large group in the tree as its words say to.
pub fn read_place(description: Str, tree: Twig) -> Text {
  (attachment, relatives) = match description.strip_prefix("beside ") {
    some(rest) => ("beside", rest)
    none =>
      ("within", description.strip_prefix("somewhere among ") else panic("this isn't a place"))
  }

  (size, group) = match relatives.words().list() {
    ["all", size, "species", "in", "the", "tree"] => (size, tree.letters())
    ["the", size, "species", "of", "the", "smallest", "group", "with", a, "and", b] =>
      (size, smallest_with(a, b, tree))
    else => return "{attachment} {relatives.replace(" + ", "")}"
  }

  if size.to_int() != group.char_count() { panic("the group isn't of the size that's stated") }
  "{attachment} {group}"
}

fn smallest_with(a: Str, b: Str, tree: Twig) -> Text {
  for branch in tree.branches {
    letters = branch.letters()
    if letters.contains(a) and letters.contains(b) { return smallest_with(a, b, branch) }
  }

  tree.letters()
}
