// Reads the text report back. It panics at a line that it doesn't understand.
import ./diagram { Diagram, Twig }

pub fn read_report(report: Str) -> Diagram {
  sections = report.split_text("\n\n").map(section => section.lines())
  var at = 1
  tree = read_twig(sections[1][0], sections[1], edit at, "")
  if at != sections[1].size { panic("a line isn't joined to the tree") }

  var diagram = Diagram { tree, homes: [] }
  for section in sections[2..] {
    heading = section[0].trim_suffix(":")
    if heading.strip_prefix("Not placed: ") is some(names) {
      diagram.unplaced += names.split_text(", ").map(name => "{name}")
    } else if heading.strip_prefix("Clades of ") is some(specimen) {
      diagram.specimen_clades[specimen] = section[1..].map(line => read_clade(line.trim()))
    } else {
      specimens = heading.trim_prefix("Possible homes of ").replace(" and ", "")
      for line in section[1..] {
        [count, "of", _, ..] = line.words().list() else panic("this isn't a home")
        place = read_place(line.words().list()[3..].join(" "), tree)
        diagram.homes.push("{specimens} {place} {count}")
      }
    }
  }

  diagram.homes.sort()
  diagram
}

fn read_clade(line: Str) -> Text {
  (share, some(name)) = line.cut_text("  ") else return line
  "{name} in {share}"
}

fn read_twig(line: Str, lines: [Str], edit at: Int, indent: Str) -> Twig {
  parts = line.split_text(" = ").map(part => "{part}")
  Twig { ..read_branches(parts[0], lines, edit at, indent), clades: parts[1..] }
}

// Reads the branches below a label, from line `at` on.
fn read_branches(label: Str, lines: [Str], edit at: Int, indent: Str) -> Twig {
  inner = label.strip_prefix("[") else return Twig { label, branches: [] }
  var branches = List<Twig>()
  while lines[at].strip_prefix("{indent}├─ ") is some(next) {
    at += 1
    branches.push(read_twig(next, lines, edit at, "{indent}│  "))
  }

  last = lines[at].strip_prefix("{indent}└─ ") else panic("a fork has no last branch")
  at += 1
  branches.push(read_twig(last, lines, edit at, "{indent}   "))
  Twig { label: if inner == "root]" { "" } else { inner.trim_suffix("]") }, branches }
}

// Turns "beside A + B" into "beside AB", finding a large group in the tree as its words say to.
pub fn read_place(description: Str, tree: Twig) -> Text {
  (attachment, relatives) = match description.strip_prefix("beside ") {
    some(rest) => ("beside", rest)
    none =>
      ("within", description.strip_prefix("somewhere among ") else panic("this isn't a place"))
  }

  (size, group) = match relatives.words().list() {
    ["all", size, "species", "in", "the", "tree"] => (size, tree.letters())
    ["the", size, "species", "of", "the", "smallest", "group", "with", a, "and", b] =>
      (size, smallest_with(a, b, tree))
    ["the", size, "drawn", "species", "of", name] => (size, first_named(name, tree))
    else => return "{attachment} {relatives.replace(" + ", "")}"
  }

  if size.to_int() != group.char_count() { panic("the group isn't of the size that's stated") }
  "{attachment} {group}"
}

fn smallest_with(a: Str, b: Str, tree: Twig) -> Text {
  for branch in tree.branches {
    letters = branch.letters()
    if letters.contains(a) and letters.contains(b) { return smallest_with(a, b, branch) }
  }

  if not tree.clades.is_empty() { panic("a home doesn't use its fork's name") }
  tree.letters()
}

fn first_named(name: Str, tree: Twig) -> Text {
  if tree.clades.first() is some(first) and first.starts_with("{name} (") { return tree.letters() }
  tree.branches.map(branch => first_named(name, branch)).join("")
}
