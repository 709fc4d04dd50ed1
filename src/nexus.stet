// Reads the trees in a NEXUS file, such as PAUP* and MrBayes write, and skips everything else.
import scan { Scanner }
import ./marks { Marks, Rooting }
import ./newick { WrittenTree }
import ./tokens { eat, read_label, read_name }

const keyword_letters = ascii_set_where(c => c.is_letter() or c.is_digit() or c is '_' | '#')
const tree_name_ends = ascii_set("=;['")
const double_quote_ends = ascii_set(`";`)  // If it ran past a semicolon, it could hide trees.
const unclosed_block = "expected END; to close the block"

type TaxaBlock {
  title: Text = "",                 // in lower case, or "" if there is none
  labels: List<Text>? = none,       // none if there's no TAXLABELS
  declared_counts: List<Int> = [],  // what each NTAX says
}

// The names in a TRANSLATE or a TAXLABELS, and what stands for them in a tree.
type NameList { names: Set<Text>, by_key: Map<Text, Text> }
  claim every _, name in @by_key { @names.has(name) }

pub fn is_nexus(text: Str) -> Bool {
  text.trim_start().first_bytes(6).equals_no_case_ascii("#NEXUS")
}

// Fails with a `scan.ParseError`.
pub fn read_trees(text: Str) -> List<WrittenTree> {
  var input = scan.new(text), trees = List<WrittenTree>(), block = ""
  var taxa_blocks = List<TaxaBlock>()  // those of the current file, since several may be joined
  var taxa: NameList? = none, translation: NameList? = none, block_rooting = Rooting.unstated
  while tokens.has_more(input) {
    var marks = Marks()
    marks.read_comments(edit input)
    start = input.offset()
    match (block[..], input.eat_while(keyword_letters).lower_ascii()[..]) {
      ("", "#nexus") => {
        taxa_blocks.clear()
        continue
      }
      ("taxa", "title") => {
        taxa_blocks[taxa_blocks.size - 1].title = read_name(edit input).lower_ascii()
        skip_command(edit input, block)
      }
      ("taxa", "dimensions") =>
        taxa_blocks[taxa_blocks.size - 1].declared_counts += read_dimensions(edit input)
      ("taxa", "taxlabels") => taxa_blocks[taxa_blocks.size - 1].labels = read_taxa(edit input)
      ("trees", "link") => if read_link(edit input, taxa_blocks) is some(at) {
        taxa = taxa_blocks[at].numbered()
      }
      ("trees", "translate") => translation = read_translation(edit input)
      ("trees", "properties") => read_properties(edit input, edit block_rooting)
      ("trees", "tree") =>
        trees.push(read_tree(edit input, translation, taxa, block_rooting, marks))
      ("trees", "utree") => {
        marks.add_rooting(:unrooted)
        trees.push(read_tree(edit input, translation, taxa, block_rooting, marks))
      }
      ("", "begin") => {
        block = read_label(edit input).lower_ascii()
        if block == "taxa" { taxa_blocks.push(TaxaBlock {}) }
        taxa = taxa_blocks.last()?.numbered()
        translation = none
        block_rooting = :unstated
        if not eat(edit input, ";") { fail input.error("expected ;") }
      }
      (_, "end" | "endblock") => {
        if block == "taxa" and taxa_blocks[taxa_blocks.size - 1].miscount() is some(message) {
          fail input.error_at(start, message)
        }

        block = ""
        if not eat(edit input, ";") { fail input.error("expected ;") }
      }
      (_, "tree" | "utree") => fail input.error("this tree is outside a TREES block")
      (_, "#nexus" | "begin") => fail input.error_at(start, unclosed_block)
      (_, "") if input.peek_byte() == ';' => _ = input.next()
      ("", _) => fail input.error_at(start, "expected BEGIN")
      ("trees", "") => fail input.error("expected a command, such as TREE")
      else => skip_command(edit input, block)
    }

    if input.text_since(start).upper_ascii().contains("#NEXUS") {
      fail input.error_at(start, "this command runs on into the next file")
    }
  }

  // A file that was cut short would give counts of only some of its trees.
  if not block.is_empty() { fail input.error("expected END; to close the block") }
  trees
}

// Reads `name = tree;`, and gives the leaves their full names. A tree's marks outrank its block.
fn read_tree(
  edit input: Scanner,
  translation: NameList?,
  taxa: NameList?,
  block_rooting: Rooting,
  take marks: Marks,
) -> WrittenTree {
  // Where names are listed, no species is called by a number that isn't one of them.
  claim if succeeds and (translation is not none or taxa is not none) {
    every leaf in result.leaves {
      not is_number(leaf) or lists(translation, leaf) or lists(taxa, leaf)
    }
  }

  loop {
    marks.read_comments(edit input)
    if input.eat("=") { break }
    match input.peek_byte() {
      none | some(';') => fail input.error("expected = after the tree's name")
      some('\'') => skip_quote(edit input, "trees")
      else => _ = input.eat_until_one_of(tree_name_ends)
    }
  }

  start = input.offset()
  var tree = newick.read_tree(edit input, marks)
  if tree.marks.rooting == :unstated { tree.marks.add_rooting(block_rooting) }
  for edit leaf in tree.leaves {
    if (translation?.by_key.get(leaf) else taxa?.by_key.get(leaf)) is some(name) {
      leaf = name
    } else if is_stray_number(leaf, translation, taxa) {
      fail input.error_at(start, "this tree's species {leaf} isn't in TRANSLATE or TAXLABELS")
    }
  }

  tree
}

// Where no names are listed, a number is a name like any other.
fn is_stray_number(tip: Str, translation: NameList?, taxa: NameList?) -> Bool {
  if translation is none and taxa is none { return false }
  is_number(tip) and not lists(translation, tip) and not lists(taxa, tip)
}

fn is_number(tip: Str) -> Bool { tip.bytes.all(byte => byte.is_digit()) }

fn lists(list: NameList?, name: Str) -> Bool { list is some(given) and given.names.has(name) }

// Sets `rooting` at each `rooted=yes` or `rooted=no`, and skips the other properties.
fn read_properties(edit input: Scanner, edit rooting: Rooting) {
  var previous = ""
  while not eat(edit input, ";") {
    token = read_property_token(edit input)
    is_value = previous == "=" and tokens.next_byte(edit input) != '='
    if token == "rooted" and not is_value { rooting = read_rooted_value(edit input) }
    previous = token
  }
}

fn read_rooted_value(edit input: Scanner) -> Rooting {
  if not eat(edit input, "=") { fail input.error("expected = after ROOTED") }
  tokens.skip_spaces_and_comments(edit input)
  start = input.offset()
  match read_property_token(edit input)[..] {
    "yes" => :rooted
    "no" => :unrooted
    else => fail input.error_at(start, "expected yes or no for ROOTED")
  }
}

// Returns a word, a quote or a punctuation mark, in lower case and without single quotes.
fn read_property_token(edit input: Scanner) -> Text {
  start = input.offset()
  if input.eat(`"`) {
    _ = input.eat_until_one_of(double_quote_ends)
    if not input.eat(`"`) {
      fail input.error_at(start, "this quote isn't closed before the ;")
    }
  } else if input.eat_chars_while(is_in_property_word).is_empty() {
    skip_quote_or_char(edit input, "trees")
  }

  input.text_since(start).trim_chars("'").lower_ascii()
}

fn is_in_property_word(c: Char) -> Bool {
  not c.is_space() and c is not '=' | ';' | '[' | '\'' | '(' | ')' | ','
}

// Returns the value of each NTAX, and skips the rest.
fn read_dimensions(edit input: Scanner) -> List<Int> {
  var counts = List<Int>()
  while not eat(edit input, ";") {
    word = input.eat_while(keyword_letters)
    if word.is_empty() { skip_quote_or_char(edit input, "taxa") }
    if not word.equals_no_case_ascii("ntax") { continue }

    _ = eat(edit input, "=")
    start = input.offset()
    count =
      read_label(edit input).to_int() else fail input.error_at(start, "expected a number for NTAX")
    counts.push(count)
  }

  counts
}

fn read_taxa(edit input: Scanner) -> List<Text> {
  var names = List<Text>()
  while not eat(edit input, ";") { names.push(read_name(edit input)) }
  names
}

// A name that's split by a space would give every later species the wrong number.
fn TaxaBlock.miscount(self) -> Text? {
  listed = @labels?.size else 0
  declared = try @declared_counts.first_where(count => count != listed)
  "NTAX is {declared}, but this TAXA block has {listed.with_noun("name", "names")}"
}

// Numbers the names from 1. A number that's also a name stands for that name.
fn TaxaBlock.numbered(self) -> NameList? {
  labels = try @labels
  names = Set.of(labels)
  var by_key = Map<Text, Text>()
  for index, name in labels {
    number = "{index + 1}"
    if not names.has(number) { by_key[number] = name }
  }

  NameList { names, by_key }
}

// Reads `TAXA = title;` and any other links, and returns the position of the block that it names.
// An unknown title is let pass if there's no choice, as when the trees were copied from another
// file.
fn read_link(edit input: Scanner, blocks: [TaxaBlock]) -> Size? {
  var linked: Size? = none
  while not eat(edit input, ";") {
    kind = input.eat_while(keyword_letters).lower_ascii()
    if not eat(edit input, "=") { fail input.error("expected =") }
    start = input.offset()
    title = read_name(edit input).lower_ascii()
    _ = eat(edit input, ",")
    if kind != "taxa" { continue }

    linked = blocks.find_last_where(block => block.title == title)
    if linked is none and blocks.size > 1 {
      fail input.error_at(start, "no TAXA block has this title")
    }
  }

  linked
}

fn read_translation(edit input: Scanner) -> NameList {
  var by_key = Map<Text, Text>()
  while not eat(edit input, ";") {
    start = input.offset()
    key = read_name(edit input)
    if by_key.has(key) { fail input.error_at(start, "this is translated twice") }
    by_key[key] = read_name(edit input)
    if not eat(edit input, ",") and input.peek_byte() != ';' { fail input.error("expected , or ;") }
  }

  NameList { names: Set.of(by_key.values()), by_key }
}

fn skip_command(edit input: Scanner, block: Str) {
  while not eat(edit input, ";") { skip_quote_or_char(edit input, block) }
}

// Fails if a missing semicolon or a misspelt command would take trees or their names with it.
fn skip_quote_or_char(edit input: Scanner, block: Str) {
  match input.peek_byte() {
    none => fail input.error("expected ;")
    some('(' | ')' | ',') if block == "trees" =>
      fail input.error("this isn't in a TREE or TRANSLATE command")
    some('\'') => skip_quote(edit input, block)
    else => _ = input.next()
  }
}

// Two stray apostrophes quote all that's between them, so this fails if that has trees in it.
fn skip_quote(edit input: Scanner, block: Str) {
  start = input.offset()
  quoted = read_label(edit input)
  if quoted.lower_ascii().words().list().join(" ").contains("begin trees")
      or (block == "trees" and has_tree_command(quoted)) {
    fail input.error_at(start, tokens.runaway_quote)
  }
}

// Looks for `= (…);`.
fn has_tree_command(text: Str) -> Bool {
  text.cut('=').1 is some(value) and value.cut('(').1 is some(tree) and tree.has(';')
}
