import random
import ./samples { Sample, comment_with, in_any_capitals, pick }

fn problem(commands: Str) -> Text {
  _ = read_trees("#NEXUS {commands}") catch e { return e.message }
  "none"
}

test "trees are translated, and other blocks are skipped" {
  text = """
    #NEXUS
    [Saved after a search; 2 trees]
    Begin data; matrix 'a;b' 01(01)? ; End;
    Begin trees;
      Translate 1 T._rex, 2 'New find', 3 Allosaurus ;
      tree * 'first = best' [p = 0.5] = [&R] (3,(1:0.1,2));
      TREE gen.2=[&U] (1,2,Allosaurus);
      utree third = (2,1,3);
    End;
    """
  expect read_trees(text) == newick.read_trees("""
    [&R] (Allosaurus,(T._rex,New_find));
    [&U] (T._rex,New_find,Allosaurus);
    [&U] (New_find,T._rex,Allosaurus);
    """)
}

test "a number means a taxon, unless its own block translates it" {
  text = """
    #nexus begin taxa; dimensions ntax=2; taxlabels A B; end;
    begin trees; translate 1 B, 2 A; tree t = (1,2); end;
    begin trees; tree t = (1,2); end;
    """
  expect read_trees(text) == newick.read_trees("(B,A);(A,B);")
}

test "a number that's also a taxon's name means that name" {
  expect read_trees(
    "#nexus begin taxa; taxlabels 2 A B; end; begin trees; tree t = (2,(A,3)); end;"
  ) == newick.read_trees("(2,(A,B));")
}

test "files that were joined end to end are all read" {
  expect read_trees("#NEXUS\nbegin trees; tree t = (A,B); end;\n".repeat(2)).size == 2
}

test "no tree is skipped in silence" {
  expect problem("begin trees; tree t = (A,B);") == "expected END; to close the block"
  expect problem("tree t = (A,B);") == "this tree is outside a TREES block"
  expect problem("begin trees; tree t (A,B); end;") == "expected = after the tree's name"
  expect problem("begin trees; tree t = (A,B); (A,B); end;") == "expected a command, such as TREE"
  expect problem("begin trees tree t = (A,B); end;") == "expected ;"
}

test "a translation has to be well formed" {
  expect problem("begin trees; translate 1 A, 1 B;") == "this is translated twice"
  expect problem("begin trees; translate 1 T rex, 2 B;") == "expected , or ;"
}

test "a tree is counted however its command is spaced" {
  command = each("tree* a", "tree*a", "tree")
  expect read_trees("#NEXUS begin trees; {command}=(A,B); tree b = (A,B); end;").size == 2
}

test "a slip doesn't make a tree part of something that's skipped" {
  (first, second) = each(
    ("title best tree a", "tree a"),
    ("tre a", "tree a"),
    ("\u{a0}tree a", "tree a"),
    ("tree Owen's", "tree Owen's"),
  )
  expect read_trees(
    "#NEXUS begin trees; {first} = (A,B); {second} = (A,B); end;"
  ) fails scan.ParseError { .. }
}

test "a stray END, an empty command and a BEGIN with no name open no block" {
  stray = each("end;", ";", "begin;")
  expect problem("{stray} begin trees; end;") == "none"
  expect problem("{stray} title a;") == "expected BEGIN"
}

test "trees after the last block aren't skipped" {
  expect problem("begin trees; tree a = (A,B); end; (A,B);") == "expected BEGIN"
}

test "a file that was cut short is refused even if another follows it" {
  expect problem("begin trees; tree a = (A,B); {each("#NEXUS", "")} begin trees; end;")
    == "expected END; to close the block"
}

// One run's file, with the parts that PAUP*, MrBayes, Mesquite and FigTree write.
const opening = """
  #NEXUS
  [Saved after a search; it's the best [so far]]
  BEGIN TAXA;
    TITLE Taxa; DIMENSIONS NTAX=3; TAXLABELS T._rex 'New find' Mei;
  END;
  BEGIN CHARACTERS;
    CHARLABELS 'ridge = low (see tree 2); high'; MATRIX Mei 0(01)?;
  END;
  BEGIN TREES;
    Title 'Search (TBR; limit=100)'; ID 01a7; LINK Taxa = Taxa;
    PROPERTIES by="a b" rooted=no;
    TRANSLATE 1 Mei, 2 'New find', 3 T._rex;

  """
const tree_line = "tree * PAUP_1 [p = 0.5] = [&R] (3,(1:0.1,2)95);\n"
const closing = "END;\nbegin figtree; set trees.order=false; set tips.color=#ffffff; end;\n"
const whole_run = opening + tree_line + tree_line + closing

test "a whole run's file is read" {
  expect read_trees(whole_run) == newick.read_trees("[&R] (T._rex,(Mei,New_find));".repeat(2))
}

// Lists every text that one character's loss, addition or replacement can make.
fn slips_in(text: Str) -> List<Text> {
  var slips = List<Text>()
  for at in 0..text.size {
    for stray in ["", " ", "x", ";", "'", `"`, "=", "*", "(", "[", "]", "\u{a0}"] {
      slips.push("{text[..at]}{stray}{text[at..]}")
      slips.push("{text[..at]}{stray}{text[at + 1..]}")
    }
  }

  slips
}

fn loses_trees(text: Str, count: Int) -> Bool {
  trees = read_trees(text) catch _ { return false }
  trees.size != count
}

test "after any slip, every tree is counted or the file is refused" {
  expect slips_in(whole_run).first_where(run => loses_trees(run, 2)) == none
}

// A stray quote is never closed unless it's repeated.
test "a slip that's repeated in each tree, block or file loses no tree" {
  lines = slips_in(tree_line).map(line => opening + line + line + closing)
  expect lines.first_where(text => loses_trees(text, 2)) == none

  header = each("", "#NEXUS")
  files = slips_in(whole_run.trim_prefix("#NEXUS")).map(blocks => "#NEXUS{blocks}{header}{blocks}")
  expect files.first_where(text => loses_trees(text, 4)) == none
}

test "wherever a file was cut short, joining another to it doesn't hide that" {
  cut = whole_run[..each(0..whole_run.size)]
  _ = read_trees(cut) catch _ {
    expect read_trees(cut + whole_run) fails scan.ParseError { .. }
  }
}

test "a number means a taxon of the block that the trees are linked to" {
  text = """
    #NEXUS
    begin taxa; title Skull_data; taxlabels A B C; end;
    begin taxa; title Limbs; taxlabels C B A; end;
    begin trees; link taxa = 'skull data'; tree t = ((1,2),3); end;
    """
  expect read_trees(text) == newick.read_trees("((A,B),C);")
}

test "a number doesn't mean a taxon of an earlier file" {
  text = """
    #NEXUS begin taxa; taxlabels A B C; end;
    #NEXUS begin data; matrix C 0 B 0 A 1; end; begin trees; tree t = ((1,2),3); end;
    """
  expect read_trees(text) == newick.read_trees("((1,2),3);")
}

// Writes a file with up to three TAXA blocks, each in its own order, and a block for each tree.
// Returns it, and the same trees in Newick. Without any taxa, the numbers are the names.
fn numbered_file(sample: Sample, edit rng: random.Rng) -> (Text, Text) {
  var file = "#NEXUS\n", meaning = "", orders = List<List<Text>>()
  var names = sample.models()[0].leaves()
  for at in 0..rng.below(4) {
    rng.shuffle(edit names)
    orders.push(names)
    file.add("begin taxa; title set_{at}; taxlabels {names.join(" ")}; end;\n")
  }

  for tree in sample.written().lines() {
    var order = copy (orders.last() else names), is_named = not orders.is_empty()
    file.add("begin trees; title set_0;")
    if is_named and rng.below(2) == 0 {
      at = rng.below(orders.size)
      order = copy orders[at]
      file.add("LINK characters = set_0 TAXA='Set {at}';")
    }

    if rng.below(3) == 0 {
      rng.shuffle(edit order)
      pairs = List.filled_by(order.size, at => "{at + 1} {order[at]}")
      file.add("translate {pairs.join(",")};")
      is_named = true
    }

    var numbered: Text = tree
    for at, name in order { numbered = numbered.replace(name, "{at + 1}") }
    file.add("tree t = {numbered} end;\n")
    meaning.add(if is_named { tree } else { numbered })
  }

  (file, meaning)
}

test "each species gets its own name, however joined files and their blocks number them" (
  sample: Sample,
  seed: u32,
) {
  var rng = random.new(seed)
  files = List.filled_by(3, _ => numbered_file(sample, edit rng))
  expect read_trees(files.map(file => file.0).join(""))
    == newick.read_trees(files.map(file => file.1).join(""))
}

test "NTAX has to be a number" {
  expect problem("begin taxa; dimensions ntax={each("", "two", "2.0")}; taxlabels A B; end;")
    == "expected a number for NTAX"
}

// Some names are numbers, which may or may not be in the range that a list covers.
fn some_names(edit rng: random.Rng) -> List<Text> {
  var names: List<Text> = ["A", "B", "C", "D", "7a", "2", "5", "5027"]
  rng.shuffle(edit names)
  names[..rng.below(6)]
}

test "a TAXA block is read just if each NTAX in it is its number of names" (seed: u32) {
  var rng = random.new(seed)
  names = some_names(edit rng)
  counts = List.filled_by(rng.below(3), _ => pick(["{names.size}", "{rng.below(7)}"], edit rng))
  var commands = counts.map(count => {
    gap = pick(["", " ", "\n", "[ntax=9]"], edit rng)
    "dimensions {pick(["", "newtaxa", "maxntax=9"], edit rng)} ntax{gap}={gap}{count}{gap};"
  })

  if not names.is_empty() { commands.push("taxlabels {names.join(" ")};") }
  rng.shuffle(edit commands)

  // The other blocks' counts are their own.
  var blocks: List<Text> = [
    "begin taxa; {commands.join("")} {pick(["end", "endblock"], edit rng)};",
    "begin taxa; dimensions ntax=1; taxlabels Z; end;",
    "begin characters; dimensions ntax=9; end;",
  ]
  rng.shuffle(edit blocks)
  message = problem(in_any_capitals(blocks.join(""), edit rng))
  wrong = counts.filter(count => count != "{names.size}")
  if wrong.is_empty() {
    expect message == "none"
  } else {
    expect wrong.any(
      count => message.starts_with("NTAX is {count}, but this TAXA block has {names.size} name")
    )
  }
}

test "where names are listed, each numbered tip gets one of them or the file is refused" (
  seed: u32,
  has_taxa: Bool,
  has_translation: Bool,
) {
  var rng = random.new(seed)
  taxa = if has_taxa { some_names(edit rng) } else { [] }
  translated = if has_translation { some_names(edit rng) } else { [] }
  first_key = rng.below(3)
  keys = List.filled_by(translated.size, at => "{first_key + at}")
  pairs = List.filled_by(keys.size, at => "{keys[at]} {translated[at]}")
  lists = "#NEXUS begin taxa; {if has_taxa { "taxlabels {taxa.join(" ")};" } else { "" }} end;"
    + "begin trees; {if has_translation { "translate {pairs.join(",")};" } else { "" }}"

  for tip in ["0", "1", "2", "3", "4", "5", "6", "01", "5027", "9".repeat(30), "A", "7a", "-1"] {
    position = List.filled_by(taxa.size, at => "{at + 1}").find(tip)
    expected: Text? = if keys.find(tip) is some(at) {
      translated[at]
    } else if position is some(at) and not taxa.has(tip) {
      taxa[at]
    } else if (taxa + translated).has(tip) or ["A", "7a", "-1"].has(tip) {
      tip
    } else if has_taxa or has_translation {
      none
    } else {
      tip
    }

    text = "{lists} tree t = (Z,{tip}); end;"
    match expected {
      some(name) => expect read_trees(text)[0].leaves == ["Z", name]
      none => expect problem(text).contains("species {tip} isn't")
    }
  }
}

test "a link that leaves several TAXA blocks to guess from is refused" {
  taxa = "begin taxa; title one; taxlabels A B; end;"
  trees = "begin trees; link taxa = other; tree t = (1,2); end;"
  expect problem(trees) == "none" and problem("{taxa}{trees}") == "none"
  expect problem("{taxa}{taxa.replace("one", "two")}{trees}") == "no TAXA block has this title"
}

test "a tree is unrooted even if its mark comes before the equals sign" {
  expect read_trees("#NEXUS begin trees; tree t [&U] = (A,B,(C,D)); end;")[0].marks.rooting
    == :unrooted
}

test "a mark counts anywhere before the tree's branches, but not as part of a word or a note" {
  (comments, rooting) = each(
    ("[&U]", Rooting.unrooted),
    ("[&W 0.5] [&u][note]", Rooting.unrooted),
    ("[&R]", Rooting.rooted),
    ("[&W 0.5] [&r][note]", Rooting.rooted),
    ("[&Units=1]", Rooting.unstated),
    ("[&Rate=1]", Rooting.unstated),
    ("[was [&U] before]", Rooting.unstated),
    ("[was [&R] before]", Rooting.unstated),
  )
  var parts: List<Text> = ["tree ", "*", each("t", "'t [&U]'"), "=", "(A,B,C);"]
  parts.insert(each(0..parts.size), comments)
  trees = read_trees("#NEXUS begin trees; {parts.join(each("", " "))} tree next = (A,B,C); end;")
  expect trees.map(tree => tree.marks.rooting) == [rooting, :unstated]
}

// Returns a file of two trees, with the comment at one of the first's gaps, and which part it's in.
fn with_comment(comment: Str, is_nexus: Bool, edit rng: random.Rng) -> (Text, Region) {
  front: List<Text> = if is_nexus { ["tree ", "*", "t", "="] } else { [] }
  branches: List<Text> = ["(", "(", "A", ",", "B", ")", "9", ":", "1", ",", "C", ")"]
  var parts = front + branches
  if rng.below(2) == 0 { parts.push(pick(["root", "'root [&U] (x)'"], edit rng)) }
  if rng.below(2) == 0 { parts += [":", "0.5"] }

  at = rng.below(parts.size + 1)
  parts.insert(at, comment)
  tree = parts.join(pick(["", " ", "[note]", "[U]", "[ &U]"], edit rng))
  (
    if is_nexus { "#NEXUS begin trees; {tree}; tree u = (A,B,C); end;" } else { "{tree};(A,B,C);" },
    if at <= front.size {
      :front
    } else if at < front.size + branches.size {
      :inside
    } else {
      :back
    },
  )
}

type Region = front | inside | back

fn read_either(text: Str) -> List<WrittenTree> {
  if is_nexus(text) { read_trees(text) } else { newick.read_trees(text) }
}

test "the item U or R marks its own tree, from anywhere outside the parentheses" (
  seed: u32,
  in_nexus: Bool,
) {
  var rng = random.new(seed)
  (item, rooting) = each(("U", Rooting.unrooted), ("R", Rooting.rooted), ("", Rooting.unstated))
  (file, region) = with_comment(comment_with(item, edit rng), in_nexus, edit rng)
  expect read_either(file).map(tree => tree.marks.rooting)
    == [if region == :inside { :unstated } else { rooting }, :unstated]
}

type Said = nothing | rooted | unrooted

type Step =
  | tree(has_r: Bool, has_u: Bool, is_utree: Bool)
  | plain_tree
  | properties(Said)
  | new_block(is_new_file: Bool)

fn properties_command(said: Said, edit rng: random.Rng) -> Text {
  gaps = ["", " ", "\r\n\t", "[rooted=yes;]", " [a [rooted=no]] ", "[&R]", "[&U]"]
  others = [
    "",
    "partialtrees=no",
    "reticulated = yes",
    "flag",
    "unrooted=no",
    "rooted_by=yes",
    "well-rooted=no",
    "kind = rooted",
    "note='was rooted=yes; once'",
    `note="not rooted=no now"`,
  ]
  setting = match said {
    :nothing => ""
    :rooted => "rooted = {pick(["yes", "'yes'"], edit rng)}"
    :unrooted => "rooted = {pick(["no", "'no'"], edit rng)}"
  }

  spaced = setting.words().map(word => word + pick(gaps, edit rng)).join("")
  "properties {pick(gaps, edit rng)}{pick(others, edit rng)} {spaced} {pick(others, edit rng)};"
}

// Puts each mark at any place before the branches.
fn tree_command(keyword: Str, marks: [Str], edit rng: random.Rng) -> Text {
  var parts: List<Text> = ["{keyword} ", "t", "="]
  for mark in marks { parts.insert(rng.below(parts.size + 1), mark) }
  parts.join("") + "(1,2,3);"
}

test "each tree is rooted as its own marks say, or else as its block has said so far" (
  steps: List<Step>,
  seed: u32,
) {
  var rng = random.new(seed), file = "#NEXUS begin trees;", meaning = "", block_mark = ""
  for step in steps {
    match step {
      :tree(has_r, has_u, is_utree) => {
        marks = [if has_r { "[&R]" } else { "" }, if has_u { "[&U]" } else { "" }]
        file.add(tree_command(if is_utree { "utree" } else { "tree" }, marks, edit rng))
        meaning.add(if has_u or is_utree { "[&U]" } else if has_r { "[&R]" } else { block_mark })
        meaning.add("(1,2,3);")
      }
      :plain_tree => {
        file.add(tree_command("tree", [], edit rng))
        meaning.add("{block_mark}(1,2,3);")
      }
      :properties(said) => {
        file.add(properties_command(said, edit rng))
        if said != :nothing {
          block_mark = if said == :rooted { "[&R]" } else { "[&U]" }
        }
      }
      :new_block(is_new_file) => {
        file.add(if is_new_file { "end; #NEXUS " } else { "end;" })
        file.add(pick(["", "begin other; properties rooted=no rooted=maybe; end;"], edit rng))
        file.add("begin trees;")
        block_mark = ""
      }
    }
  }

  expect read_trees(in_any_capitals("{file}end;", edit rng)) == newick.read_trees(meaning)
}

test "any other value for ROOTED is refused, with its place" {
  value = each("maybe", "n", "nope", "yes/no", "noé", "0", "''", "'no '", `"no"`, "=no", "")
  expect read_trees(
    "#NEXUS begin trees;\nproperties rooted = [yes] {value}; end;"
  ) fails scan.ParseError { line: 2, column: 27, message: "expected yes or no for ROOTED", .. }
}

test "ROOTED needs its equals sign" {
  expect problem("begin trees; properties a=b rooted {each("", "no")}; end;")
    == "expected = after ROOTED"
}

test "nothing before it in its command hides rooted=no" {
  before = each("\u{a0}", "empty= ", "rooted=yes ", `size=5" `, "a='b'", "a=b[c]")
  expect read_trees("#NEXUS begin trees; properties {before}rooted=no; tree t = (A,B); end;")
    == newick.read_trees("[&U] (A,B);")
}

test "PROPERTIES doesn't run on over trees or their names" {
  next = each("tree t = (1,2);", "translate 1 A, 2 B;")
  expect problem("begin trees; properties rooted=yes {next} end;")
    == "this isn't in a TREE or TRANSLATE command"
  expect problem("begin trees; properties by='; tree t = (A,B); properties by='; end;")
    == tokens.runaway_quote
  expect problem(`begin trees; properties by="; tree t = (A,B); properties by="; end;`)
    == "this quote isn't closed before the ;"
}
