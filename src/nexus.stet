// Reads the trees in a NEXUS file, such as PAUP* and MrBayes write, and skips everything else.
import scan { Scanner }
import ./marks { Marks, Rooting }
import ./newick { WrittenTree }
import ./tokens { eat, read_label, read_name }

const keyword_letters = ascii_set_where(c => c.is_letter() or c.is_digit() or c is '_' | '#')
const tree_name_ends = ascii_set("=;['")
const double_quote_ends = ascii_set(`";`)  // If it ran past a semicolon, it could hide trees.
const unclosed_block = "expected END; to close the block"

// The word that begins a command, in lower case, and what the comments before it say.
type Command { keyword: Text, start: Size, marks: Marks }

// The block that's being read, with what it has said so far. All of that ends with the block.
type Block = outside | taxa(TaxaBlock) | trees(TreesBlock) | other

type TaxaBlock {
  title: Text = "",                 // in lower case, or "" if there is none
  labels: List<Text>? = none,       // none if there's no TAXLABELS
  declared_counts: List<Int> = [],  // what each NTAX says
}

// These apply to the block's next tree.
type TreesBlock { names: TipNames, rooting: Rooting = :unstated }

// What a tree's tips may stand for. The translation outranks the TAXA block.
type TipNames { translation: NameList? = none, taxa: NameList? }

// The names in a TRANSLATE or a TAXLABELS, and what stands for them in a tree.
type NameList { names: Set<Text>, by_key: Map<Text, Text> }
  claim every _, name in @by_key { @names.has(name) }

// Less may be skipped in a TREES block, where a slip could lose trees or their names.
type Surroundings = among_trees | elsewhere

pub fn is_nexus(text: Str) -> Bool {
  text.trim_start().first_bytes(6).equals_no_case_ascii("#NEXUS")
}

// Fails with a `scan.ParseError`.
pub fn read_trees(text: Str) -> List<WrittenTree> {
  var input = scan.new(text), trees = List<WrittenTree>(), block = Block.outside
  var taxa_blocks = List<TaxaBlock>()  // those of the current file, since several may be joined
  while tokens.has_more(input) {
    command = read_keyword(edit input)
    match command.keyword[..] {
      "#nexus" | "begin" if block is not :outside =>
        fail input.error_at(command.start, unclosed_block)
      "#nexus" => {
        taxa_blocks.clear()
        continue
      }
      "begin" => block = read_begin(edit input, taxa_blocks)
      "end" | "endblock" => {
        if block is :taxa(taxa) {
          if taxa.miscount() is some(message) { fail input.error_at(command.start, message) }
          taxa_blocks.push(taxa)
        }

        block = :outside
        expect_semicolon(edit input)
      }
      "tree" | "utree" if block is not :trees(_) =>
        fail input.error("this tree is outside a TREES block")
      "" if input.peek_byte() == ';' => _ = input.next()
      else => match edit block {
        :outside => fail input.error_at(command.start, "expected BEGIN")
        :taxa(taxa) => taxa.read_command(edit input, command)
        :trees(current) => current.read_command(edit input, command, taxa_blocks, edit trees)
        :other => skip_command(edit input, :elsewhere)
      }
    }

    if input.text_since(command.start).upper_ascii().contains("#NEXUS") {
      fail input.error_at(command.start, "this command runs on into the next file")
    }
  }

  // A file that was cut short would give counts of only some of its trees.
  if block is not :outside { fail input.error(unclosed_block) }
  trees
}

fn read_keyword(edit input: Scanner) -> Command {
  var marks = Marks()
  marks.read_comments(edit input)
  start = input.offset()
  Command { keyword: input.eat_while(keyword_letters).lower_ascii(), start, marks }
}

// Reads the block's name and the semicolon. With no name, no block begins.
fn read_begin(edit input: Scanner, taxa_blocks: [TaxaBlock]) -> Block {
  name = read_label(edit input).lower_ascii()
  expect_semicolon(edit input)
  match name[..] {
    "" => :outside
    "taxa" => :taxa(TaxaBlock {})
    "trees" => :trees(TreesBlock { names: TipNames { taxa: taxa_blocks.last()?.numbered() } })
    else => :other
  }
}

fn expect_semicolon(edit input: Scanner) {
  if not eat(edit input, ";") { fail input.error("expected ;") }
}

fn TaxaBlock.read_command(edit self, edit input: Scanner, command: Command) {
  match command.keyword[..] {
    "title" => {
      @title = read_name(edit input).lower_ascii()
      skip_command(edit input, :elsewhere)
    }
    "dimensions" => @declared_counts += read_dimensions(edit input)
    "taxlabels" => @labels = read_taxa(edit input)
    else => skip_command(edit input, :elsewhere)
  }
}

// If the command is a tree, it's added to `trees`.
fn TreesBlock.read_command(
  edit self,
  edit input: Scanner,
  command: Command,
  taxa_blocks: [TaxaBlock],
  edit trees: List<WrittenTree>,
) {
  match command.keyword[..] {
    "link" => if read_link(edit input, taxa_blocks) is some(at) {
      @names.taxa = taxa_blocks[at].numbered()
    }
    "translate" => @names.translation = read_translation(edit input)
    "properties" => read_properties(edit input, edit @rooting)
    "tree" | "utree" => trees.push(@read_tree(edit input, command))
    "" => fail input.error("expected a command, such as TREE")
    else => skip_command(edit input, :among_trees)
  }
}

// Reads `name = tree;`, and gives the leaves their full names. A tree's marks outrank its block.
fn TreesBlock.read_tree(self, edit input: Scanner, command: Command) -> WrittenTree {
  // Where names are listed, no species is called by a number that isn't one of them.
  claim if succeeds and (@names.translation is not none or @names.taxa is not none) {
    every leaf in result.leaves { not is_number(leaf) or @names.lists(leaf) }
  }

  var marks = copy command.marks
  if command.keyword == "utree" { marks.add_rooting(:unrooted) }
  loop {
    marks.read_comments(edit input)
    if input.eat("=") { break }
    match input.peek_byte() {
      none | some(';') => fail input.error("expected = after the tree's name")
      some('\'') => skip_quote(edit input, :among_trees)
      else => _ = input.eat_until_one_of(tree_name_ends)
    }
  }

  start = input.offset()
  var tree = newick.read_tree(edit input, marks)
  if tree.marks.rooting == :unstated { tree.marks.add_rooting(@rooting) }
  for edit leaf in tree.leaves {
    if @names.full_name(leaf) is some(name) {
      leaf = name
    } else if @names.is_stray_number(leaf) {
      fail input.error_at(start, "this tree's species {leaf} isn't in TRANSLATE or TAXLABELS")
    }
  }

  tree
}

fn TipNames.full_name(self, tip: Str) -> Text? {
  @translation?.by_key.get(tip) else @taxa?.by_key.get(tip)
}

// Where no names are listed, a number is a name like any other.
fn TipNames.is_stray_number(self, tip: Str) -> Bool {
  if @translation is none and @taxa is none { return false }
  is_number(tip) and not @lists(tip)
}

fn TipNames.lists(self, name: Str) -> Bool {
  (@translation is some(translated) and translated.names.has(name))
    or (@taxa is some(labeled) and labeled.names.has(name))
}

fn is_number(tip: Str) -> Bool { tip.bytes.all(byte => byte.is_digit()) }

// Sets `rooting` at each `rooted=yes` or `rooted=no`, and skips the other properties.
fn read_properties(edit input: Scanner, edit rooting: Rooting) {
  var previous = ""
  while not eat(edit input, ";") {
    token = read_property_token(edit input)
    is_value = previous == "=" and tokens.next_byte(edit input) != '='
    if token == "rooted" and not is_value { rooting = read_rooted_value(edit input) }
    previous = token
  }
}

fn read_rooted_value(edit input: Scanner) -> Rooting {
  if not eat(edit input, "=") { fail input.error("expected = after ROOTED") }
  tokens.skip_spaces_and_comments(edit input)
  start = input.offset()
  match read_property_token(edit input)[..] {
    "yes" => :rooted
    "no" => :unrooted
    else => fail input.error_at(start, "expected yes or no for ROOTED")
  }
}

// Returns a word, a quote or a punctuation mark, in lower case and without single quotes.
fn read_property_token(edit input: Scanner) -> Text {
  start = input.offset()
  if input.eat(`"`) {
    _ = input.eat_until_one_of(double_quote_ends)
    if not input.eat(`"`) {
      fail input.error_at(start, "this quote isn't closed before the ;")
    }
  } else if input.eat_chars_while(is_in_property_word).is_empty() {
    skip_quote_or_char(edit input, :among_trees)
  }

  input.text_since(start).trim_chars("'").lower_ascii()
}

fn is_in_property_word(c: Char) -> Bool {
  not c.is_space() and c is not '=' | ';' | '[' | '\'' | '(' | ')' | ','
}

// Returns the value of each NTAX, and skips the rest.
fn read_dimensions(edit input: Scanner) -> List<Int> {
  var counts = List<Int>()
  while not eat(edit input, ";") {
    word = input.eat_while(keyword_letters)
    if word.is_empty() { skip_quote_or_char(edit input, :elsewhere) }
    if not word.equals_no_case_ascii("ntax") { continue }

    _ = eat(edit input, "=")
    start = input.offset()
    count =
      read_label(edit input).to_int() else fail input.error_at(start, "expected a number for NTAX")
    counts.push(count)
  }

  counts
}

fn read_taxa(edit input: Scanner) -> List<Text> {
  var names = List<Text>()
  while not eat(edit input, ";") { names.push(read_name(edit input)) }
  names
}

// A name that's split by a space would give every later species the wrong number.
fn TaxaBlock.miscount(self) -> Text? {
  listed = @labels?.size else 0
  declared = try @declared_counts.first_where(count => count != listed)
  "NTAX is {declared}, but this TAXA block has {listed.with_noun("name", "names")}"
}

// Numbers the names from 1. A number that's also a name stands for that name.
fn TaxaBlock.numbered(self) -> NameList? {
  labels = try @labels
  names = Set.of(labels)
  var by_key = Map<Text, Text>()
  for index, name in labels {
    number = "{index + 1}"
    if not names.has(number) { by_key[number] = name }
  }

  NameList { names, by_key }
}

// Reads `TAXA = title;` and any other links, and returns the position of the block that it names.
// An unknown title is let pass if there's no choice, as when the trees were copied from another
// file.
fn read_link(edit input: Scanner, blocks: [TaxaBlock]) -> Size? {
  var linked: Size? = none
  while not eat(edit input, ";") {
    kind = input.eat_while(keyword_letters).lower_ascii()
    if not eat(edit input, "=") { fail input.error("expected =") }
    start = input.offset()
    title = read_name(edit input).lower_ascii()
    _ = eat(edit input, ",")
    if kind != "taxa" { continue }

    linked = blocks.find_last_where(block => block.title == title)
    if linked is none and blocks.size > 1 {
      fail input.error_at(start, "no TAXA block has this title")
    }
  }

  linked
}

fn read_translation(edit input: Scanner) -> NameList {
  var by_key = Map<Text, Text>()
  while not eat(edit input, ";") {
    start = input.offset()
    key = read_name(edit input)
    if by_key.has(key) { fail input.error_at(start, "this is translated twice") }
    by_key[key] = read_name(edit input)
    if not eat(edit input, ",") and input.peek_byte() != ';' { fail input.error("expected , or ;") }
  }

  NameList { names: Set.of(by_key.values()), by_key }
}

fn skip_command(edit input: Scanner, surroundings: Surroundings) {
  while not eat(edit input, ";") { skip_quote_or_char(edit input, surroundings) }
}

// Fails if a missing semicolon or a misspelt command would take trees or their names with it.
fn skip_quote_or_char(edit input: Scanner, surroundings: Surroundings) {
  match input.peek_byte() {
    none => fail input.error("expected ;")
    some('(' | ')' | ',') if surroundings is :among_trees =>
      fail input.error("this isn't in a TREE or TRANSLATE command")
    some('\'') => skip_quote(edit input, surroundings)
    else => _ = input.next()
  }
}

// Two stray apostrophes quote all that's between them, so this fails if that has trees in it.
fn skip_quote(edit input: Scanner, surroundings: Surroundings) {
  start = input.offset()
  quoted = read_label(edit input)
  if quoted.lower_ascii().words().list().join(" ").contains("begin trees")
      or (surroundings is :among_trees and has_tree_command(quoted)) {
    fail input.error_at(start, tokens.runaway_quote)
  }
}

// Looks for `= (…);`.
fn has_tree_command(text: Str) -> Bool {
  text.cut('=').1 is some(value) and value.cut('(').1 is some(tree) and tree.has(';')
}
