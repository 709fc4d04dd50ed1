// Reads a file of clades' definitions, with lines such as `Aboidea = A, B ~ C`.
import scan { Scanner }
import unicode
import ./forest
import ./groups { Group, Species }
import ./tokens

// With no `outside`, the clade is the smallest branch that holds all of `inside`. Otherwise it's
// the largest that holds all of `inside` and none of `outside`.
pub type Definition {
  pub readonly name: Text,
  pub readonly inside: Group,
  pub readonly outside: Group?,
}
  claim @inside.has_some()

// A `line` is counted from 1.
pub data Mistake { file_name: Text, line: Int, message: Text }

const name_ends = ascii_set("=,~")

// Returns the definitions in the file's order, or fails with its first Mistake.
pub fn read_all(file_name: Str, contents: [u8], species_names: [Text]) -> List<Definition> {
  text = contents.replace("\u{feff}", "").replace("\r\n", "\n").replace("\r", "\n")
  var by_name = Map<Text, Definition>()
  for index, bytes in text.split('\n').list() {
    line = bytes.utf8()
      else fail Mistake { file_name, line: index + 1, message: "this isn't UTF-8 text" }
    read_line(edit by_name, line, species_names) catch e {
      fail Mistake { file_name, line: index + 1, message: e.message }
    }
  }

  by_name.values()
}

fn read_line(edit by_name: Map<Text, Definition>, line: Str, species_names: [Text]) {
  var input = scan.new(unicode.trim(line))
  if input.is_at_end() or input.eat("#") { return }

  name = read_name(edit input, "a clade's name")
  if not input.eat("=") { fail input.error("expected = after the clade's name") }
  if by_name.has(name) { fail input.error("the clade \"{name}\" is defined twice") }

  var listed = Set<Species>()
  inside = read_species(edit input, edit listed, species_names)
  outside = if input.eat("~") { read_species(edit input, edit listed, species_names) } else { none }
  if not input.is_at_end() { fail input.error("expected a comma or the end of the line") }
  if listed.size < 2 { fail input.error("a definition needs at least two species") }

  by_name[name] = Definition { name, inside, outside }
}

// Reads one or more species, and adds them to those that the definition has `listed` so far.
fn read_species(edit input: Scanner, edit listed: Set<Species>, species_names: [Text]) -> Group {
  claim if succeeds { result.has_some() }

  var members = List<Species>()
  loop {
    name = read_name(edit input, "a species' name")
    species =
      species_names.find(name) else fail input.error(forest.Problem.unknown_species(name).message())
    if not listed.add(species) { fail input.error("\"{name}\" is in this definition twice") }

    members.push(species)
    if not input.eat(",") { return Group.of(members) }
  }
}

// Reads a name and the spaces around it. Unlike Newick's, a bare name may hold spaces and brackets.
fn read_name(edit input: Scanner, expected: Str) -> Text {
  skip_spaces(edit input)
  name = if input.peek_byte() == '\'' {
    tokens.read_label(edit input)
  } else {
    unicode.trim(input.eat_until_one_of(name_ends)).replace("_", " ")
  }

  if name.is_blank() { fail input.error("expected {expected}") }
  if name.chars.any(c => c.is_unsafe_to_print()) { fail input.error(tokens.control_in_name) }

  skip_spaces(edit input)
  name
}

fn skip_spaces(edit input: Scanner) { _ = input.eat_chars_while(c => c.is_space()) }
