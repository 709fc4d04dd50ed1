// Reads the trees in a NEXUS file, such as PAUP* and MrBayes write, and skips everything else.
import scan { Scanner }
import ./newick { WrittenTree, eat, next_byte, read_label, read_name }

const tree_name_ends = ascii_set("=;['")

pub fn is_nexus(text: Str) -> Bool {
  text.trim_start().first_bytes(6).equals_no_case_ascii("#NEXUS")
}

// Fails with a `scan.ParseError`.
pub fn read_trees(text: Str) -> List<WrittenTree> {
  var input = scan.new(text), trees = List<WrittenTree>(), block = ""
  var taxa = Map<Text, Text>(), translation = Map<Text, Text>()
  while next_byte(edit input) is not none {
    match (block[..], read_label(edit input).lower_ascii()[..]) {
      (_, "#nexus") => {}
      ("taxa", "taxlabels") => taxa = read_taxa(edit input)
      ("trees", "translate") => translation = read_translation(edit input)
      ("trees", "tree") => trees.push(read_tree(edit input, translation, taxa))
      ("trees", "utree") => {
        var tree = read_tree(edit input, translation, taxa)
        tree.is_unrooted = true
        trees.push(tree)
      }
      (_, "begin") => {
        block = read_label(edit input).lower_ascii()
        translation.clear()
        if not eat(edit input, ";") { fail input.error("expected ;") }
      }
      (_, "end" | "endblock") => {
        block = ""
        if not eat(edit input, ";") { fail input.error("expected ;") }
      }
      (_, "tree" | "utree") => fail input.error("this tree is outside a TREES block")
      ("trees", "") if input.peek_byte() != ';' =>
        fail input.error("expected a command, such as TREE")
      else => skip_command(edit input)
    }
  }

  // A file that was cut short would give counts of only some of its trees.
  if not block.is_empty() { fail input.error("expected END; to close the block") }
  trees
}

// Reads `name = tree;`, and gives the leaves their full names.
fn read_tree(
  edit input: Scanner,
  translation: Map<Text, Text>,
  taxa: Map<Text, Text>,
) -> WrittenTree {
  while not eat(edit input, "=") {
    match input.peek_byte() {
      none | some(';') => fail input.error("expected = after the tree's name")
      some('\'') => _ = read_label(edit input)
      else => _ = input.eat_until_one_of(tree_name_ends)
    }
  }

  var tree = newick.read_tree(edit input)
  for edit leaf in tree.leaves {
    if (translation.get(leaf) else taxa.get(leaf)) is some(name) { leaf = name }
  }

  tree
}

// Returns the names by their numbers, from 1. A number that's also a name stands for that name.
fn read_taxa(edit input: Scanner) -> Map<Text, Text> {
  var names = List<Text>(), by_number = Map<Text, Text>()
  while not eat(edit input, ";") { names.push(read_name(edit input)) }
  for index, name in names {
    number = "{index + 1}"
    if not names.has(number) { by_number[number] = name }
  }

  by_number
}

fn read_translation(edit input: Scanner) -> Map<Text, Text> {
  var names = Map<Text, Text>()
  while not eat(edit input, ";") {
    start = input.offset()
    key = read_name(edit input)
    if names.has(key) { fail input.error_at(start, "this is translated twice") }
    names[key] = read_name(edit input)
    if not eat(edit input, ",") and input.peek_byte() != ';' { fail input.error("expected , or ;") }
  }

  names
}

fn skip_command(edit input: Scanner) {
  while not eat(edit input, ";") {
    match input.peek_byte() {
      none => fail input.error("expected ;")
      some('\'') => _ = read_label(edit input)
      else => _ = input.next()
    }
  }
}
