// These tests run the real main on a simulated machine.
import random
import server/scenarios { CommandResult, check_all_or_nothing, read_file, run_command, write_file }
import ./diagram { Diagram, drawn_groups, keeping_faults, search_faults }
import ./naming { named_diagram, some_taxa, write_taxa }
import ./read_picture { read_picture }
import ./read_report { read_report }
import ./samples {
  MajorityPercent, Model, Sample, comment_with, in_any_capitals, large_trees, pick, write_trees,
}

const three_trees = "(((A,B),C),(D,E));\n((E,D),(C,(B,A)));\n(((A,C),B),(D,E));\n"
const two_pairs = "((A,B),(C,D));\n"
const only_svg = "pictures are saved as .svg, so give --out a name that ends in .svg"

fn with_tool(scene: fn()) {
  scenarios.run(main, autostart: false, files: [("in", three_trees)], scene)
}

fn refusal(exit_code: u8, message: Str) -> CommandResult {
  CommandResult { exit_code, stderr: "fossil-tree: {message}\n" }
}

fn needs_outgroup(tree: Int) -> CommandResult {
  refusal(1, "tree {tree} is marked as unrooted, so name a species with --outgroup")
}

fn lacks_species(name: Str) -> CommandResult {
  refusal(1, "the trees have no species called \"{name}\"")
}

// Returns the letters of the specimens in a report.
fn shown_apart(outcome: CommandResult) -> Text { read_report(outcome.stdout).specimens() }

test "the report shows the ladder with its counts" with scenarios {
  expected = """
    Consensus of 3 trees of 5 species
    A group's number is how many trees have it. It needs 2 to be drawn (more than half).

    [root]
    ├─ [3]
    │  ├─ D
    │  └─ E
    └─ [3]
       ├─ C
       └─ [2]
          ├─ A
          └─ B

    """
  with_tool(() => {
    expect run_command("in") == CommandResult { stdout: expected }
    expect run_command("", input: "\u{feff}{three_trees}") == CommandResult { stdout: expected }

    strict = run_command("in --threshold 66.7").stdout
    expect strict.contains("It needs 3 to be drawn (at least 66.7%).")
      and not strict.contains("[2]")
  })
}

test "files that each begin with a byte-order mark may be joined" with scenarios {
  file = each("(A,B);", "#NEXUS begin data; end; begin trees; tree t = (A,B); end;")
  with_tool(() => {
    expect run_command("", input: "\u{feff}{file}\n".repeat(2)).stdout
      .starts_with("Consensus of 2 trees of 2 species")
  })
}

test "a named specimen is shown separately, with its homes" with scenarios {
  expected = """
    └─ [3]
       ├─ D
       └─ E

    Possible homes of C:
      2 of 3  beside A + B
      1 of 3  beside A

    """
  with_tool(() => {
    expect run_command("in -s C").stdout.ends_with(expected)
    expect run_command("-s X", input: "((X,((A,B),(C,D))),E);").stdout
      .ends_with("beside the 4 species of the smallest group with A and C\n")
    expect run_command("in -s X") == lacks_species("X")
    expect run_command("-s A -s B", input: "(A,B);")
      == refusal(2, "--specimen names every species, which leaves no tree to draw")
  })
}

// X is beside A in one tree, and beside C in the other.
const one_jumper = "(((A,X),B),(C,D));((A,B),((C,X),D));"

test "an unstable specimen is found unless the search is turned off" with scenarios {
  with_tool(() => {
    expect run_command("", input: one_jumper).stdout
      .ends_with("Possible homes of X:\n  1 of 2  beside A\n  1 of 2  beside C\n")
    expect run_command("--no-search", input: one_jumper).stdout
      .ends_with("[root]\n├─ A\n├─ B\n├─ C\n├─ D\n└─ X\n")
  })
}

test "the search goes by the threshold" with scenarios {
  input = "((((((A,X),B),C),D),E),F);".repeat(19) + "(((((A,B),C),D),E),(F,X));"
  with_tool(() => {
    expect shown_apart(run_command("", input: input)) == ""
    expect shown_apart(run_command("-t 100", input: input)) == "X"
  })
}

test "the search starts from the trees without the named specimens" with scenarios {
  with_tool(() => {
    // With B and D out, no group is gained by leaving X out too.
    expect shown_apart(run_command("-s B -s D", input: one_jumper)) == "BD"
    expect shown_apart(run_command("-s B", input: one_jumper)) == "BX"
  })
}

test "an outgroup branches off first" with scenarios {
  with_tool(() => {
    expect run_command("in --outgroup E").stdout.contains("[root]\n├─ E\n└─ [3]\n   ├─ D\n")
    expect run_command("in --outgroup X") == lacks_species("X")
  })
}

test "trees in an unrooted block need an outgroup, and then agree" with scenarios {
  input = """
    #NEXUS
    begin trees; properties rooted=no;
    tree a = (A,B,(C,(D,E)));
    tree b = ((A,B),C,(D,E));
    tree c = (((A,B),C),D,E);
    end;

    """
  expected = """
    Consensus of 3 trees of 5 species
    A group's number is how many trees have it. It needs 2 to be drawn (more than half).

    [root]
    ├─ A
    └─ [3]
       ├─ B
       └─ [3]
          ├─ C
          └─ [3]
             ├─ D
             └─ E

    """
  with_tool(() => {
    expect run_command("", input: input) == needs_outgroup(1)
    expect run_command("--outgroup A", input: input) == CommandResult { stdout: expected }
  })
}

test "a tree's mark outranks its block, which doesn't reach the next block" with scenarios {
  rooted = """
    #NEXUS
    begin trees; PROPERTIES partialtrees=no ROOTED = No;
    tree a = [&R] ((A,B),(C,D));
    end;
    begin trees;
    tree b = (((A,B),C),D);
    end;

    """
  expected = """
    Consensus of 2 trees of 4 species
    A group's number is how many trees have it. It needs 2 to be drawn (more than half).

    [root]
    ├─ C
    ├─ D
    └─ [2]
       ├─ A
       └─ B

    """
  unrooted = """
    #NEXUS
    begin trees; properties rooted=yes;
    tree a = ((A,B),(C,D));
    tree b = [&U] (A,B,(C,D));
    end;

    """
  with_tool(() => {
    expect run_command("--no-search", input: rooted) == CommandResult { stdout: expected }
    expect run_command("", input: unrooted) == needs_outgroup(2)
  })
}

test "a picture is printed or saved" with scenarios {
  with_tool(() => {
    image = run_command("in --svg").stdout
    expect image.starts_with("<svg ") and image.ends_with("</svg>\n")
    expect run_command("in -o tree.SVG") == CommandResult {}
    expect read_file("tree.SVG") == image
  })
}

test "a name that promises another kind of picture is refused" with scenarios {
  input = "(A,(B,C));\n"
  with_tool(() => {
    expect run_command("-o tree.png", input: input) == refusal(2, only_svg)
    expect read_file("tree.png") == none

    write_file("Figure.PDF", "an earlier figure\n")
    expect run_command("--svg -o Figure.PDF", input: input) == refusal(2, only_svg)
    expect read_file("Figure.PDF") == "an earlier figure\n"

    // It's refused before the trees are read.
    expect run_command("-t 1 -o tree.png", input: "(A,") == refusal(2, only_svg)

    for name in ["tree.png.txt", "png", "steps"] {
      expect run_command("-o {name}", input: input) == CommandResult {}
      expect read_file(name) == run_command("", input: input).stdout
    }
  })
}

const picture_endings: List<Text> = [
  "png", "ppm", "jpg", "jpeg", "gif", "tif", "tiff", "pdf", "eps",
]

fn all_files() -> Map<Text, List<u8>> { scenarios.main_host().edit_disk(disk => disk.files) }

test "--out saves what its name promises, or is refused and changes no file" (
  seed: u32,
  asks_for_svg: Bool,
  exists: Bool,
) with scenarios {
  var rng = random.new(seed)
  command = if asks_for_svg { "in --svg" } else { "in" }
  with_tool(() => {
    image = run_command("in --svg").stdout
    printed = run_command(command).stdout
    for ending in picture_endings + ["svg", "txt", "apng", "pdfs", "jp", "bmp"] {
      stem = pick(["tree", "tree.svg", "tree.png", "", "树"], edit rng)
      name = in_any_capitals("{stem}.{ending}", edit rng)
      if exists { write_file(name, "an earlier figure") }

      var files = all_files()
      outcome = run_command("{command} -o {name}")
      if picture_endings.has(ending) {
        expect outcome == refusal(2, only_svg)
      } else {
        expect outcome == CommandResult {}
        files[name] = copy (if ending == "svg" { image } else { printed }).bytes
      }

      expect all_files() == files
    }
  })
}

test "the report says what leaving a specimen out gained" with scenarios {
  with_tool(() => {
    expect run_command("", input: one_jumper).stdout.lines()[2]
      == "The counts leave out 1 specimen. That gives 2 groups, against 0 with every species in."
  })
}

test "a threshold below half gets a warning" with scenarios {
  with_tool(() => {
    expect run_command("in -t 0.95") == CommandResult {
      stdout: run_command("in").stdout,
      stderr: "fossil-tree: a threshold below 50 percent has no effect\n",
    }
  })
}

fn root_warning(count: Int) -> Text {
  if count == 0 { return "" }
  "fossil-tree: {count} {if count == 1 { "tree has" } else { "trees have" }} a doubtful root "
    + "(unmarked, with three or more branches), so consider naming a species with --outgroup\n"
}

test "doubtful roots get one warning, if there's a result and no outgroup" with scenarios {
  input = "(A,B,(C,(D,E)));\n((A,B),C,(D,E));\n(((A,B),C),D,E);\n"
  expected = """
    Consensus of 3 trees of 5 species
    A group's number is how many trees have it. It needs 2 to be drawn (more than half).

    [root]
    ├─ C
    ├─ [2]
    │  ├─ A
    │  └─ B
    └─ [2]
       ├─ D
       └─ E

    """
  with_tool(() => {
    expect run_command("--no-search", input: input)
      == CommandResult { stdout: expected, stderr: root_warning(3) }
    expect run_command("--no-search -o out", input: input)
      == CommandResult { stderr: root_warning(3) }
    expect read_file("out") == expected

    expect run_command("--outgroup A", input: input).stderr == ""
    expect run_command("-s X", input: input) == lacks_species("X")
    expect run_command("", input: "{input}[&U]{input}") == needs_outgroup(4)
    expect run_command("-o no/out", input: input)
      == refusal(2, "\"no/out\": no such file or folder")
  })
}

test "a tree isn't doubtful if it or its block says that it's rooted" with scenarios {
  input = """
    #NEXUS
    begin trees; tree doubtful = (A,B,C); properties rooted=yes; tree t = (A,B,C); end;
    begin trees; tree doubtful = (A,B,C); tree t [&R] = (A,B,C); end;
    """
  with_tool(() => {
    expect run_command("", input: input).stderr == root_warning(2)
  })
}

test "the warning counts the model's doubtful roots, and changes nothing else" (
  sample: Sample,
  order: u32,
) with scenarios {
  count = sample.models().count(tree => tree is :fork(branches) and branches.size >= 3)
  marked = sample.written().lines().map(tree => "[&R] {tree}").join("")
  named = specimen_options(sample.some_species(order))
  with_tool(() => {
    arguments = each("", "--svg", named[..])
    expect run_command(arguments, input: sample.written(order)) == CommandResult {
      stdout: run_command(arguments, input: marked).stdout,
      stderr: root_warning(count),
    }
  })
}

// A run of the command on generated trees, which the models can work out too.
data Trial {
  written: List<Model>,  // as they're written, before any rooting
  percent: Int = 50,
  named: Text = "",  // the letters to give to --specimen
  outgroup: Text? = none,
  seed: u32 = 0,  // for the order of the trees and branches, and anything else that's random
}

// Tries sizes on each side of a word, which holds 64 of a Group's species or of the search's trees.
fn each_large_trial() -> Trial {
  (tree_count, species_count) = each((3, 64), (4, 65), (3, 131), (70, 10))
  seed = u32(each(1, 2, 3))
  Trial { written: large_trees(seed, tree_count, u8(species_count)), seed }
}

fn Trial.species(self) -> List<Text> { @written[0].leaves() }

fn Trial.last_species(self) -> Text { @species()[@species().size - 1] }

// Returns the trees as they should be counted.
fn Trial.trees(self) -> List<Model> {
  outgroup = @outgroup else return @written
  @written.map(tree => tree.rooted_on(outgroup))
}

// Gives the command these options too, `after` and `before` the trial's own.
fn Trial.run(self, after: Str = "", before: Str = "") -> CommandResult {
  rooting = @outgroup.map(name => "--outgroup {name}") else ""
  run_command(
    "{before} -t {@percent} {specimen_options(@named)} {rooting} {after}",
    input: write_trees(@written, @seed),
  )
}

fn specimen_options(letters: Str) -> Text { letters.chars.map(name => "-s {name}").join(" ") }

// Reads back both the report and the picture.
fn Trial.expect_diagram(self, expected: Diagram, options: Str = "") {
  expect read_report(@run(options).stdout) == expected
  expect read_picture(@run("{options} --svg").stdout) == expected
}

// Defines some clades, and expects the model's diagram with those that are `aside` shown apart.
fn Trial.expect_named_diagram(self, aside: Str, options: Str = "") {
  taxa = some_taxa(@species(), @seed)
  write_file("clades.txt", write_taxa(taxa))
  @expect_diagram(named_diagram(taxa, @trees(), aside, @percent), "--clades clades.txt {options}")
}

fn check_command(trial: Trial) {
  (trees, percent) = (trial.trees(), trial.percent)
  outcome = trial.run()
  aside = shown_apart(outcome)
  expect search_faults(trees, trial.named, aside, percent) == []

  trial.expect_diagram(Diagram.of(trees, aside, percent))
  expect read_report(trial.run("--no-search").stdout) == Diagram.of(trees, trial.named, percent)

  if not aside.is_empty() {
    expect outcome.stdout.lines()[2].words().filter_map(word => word.to_int()) == [
      aside.char_count(),
      drawn_groups(trees, aside, percent).size,
      drawn_groups(trees, "", percent).size,
    ]
  }
}

test "the whole command matches a plain model" (
  sample: Sample,
  percent: MajorityPercent,
  choice: u32?,
) with scenarios {
  named = choice.map(seed => sample.some_species(seed)) else ""
  with_tool(() => check_command(Trial { written: sample.models(), percent, named }))
}

test "the whole command matches the model with an outgroup, which may be named too" (
  sample: Sample,
  percent: MajorityPercent,
  choice: u32,
) with scenarios {
  (named, outgroup) = (sample.some_species(choice), sample.one_species(choice))
  with_tool(() => check_command(Trial { written: sample.models(), percent, named, outgroup }))
}

test "the whole command matches the model past 64 species or trees" with scenarios {
  set_time_limit(120s)
  large = each_large_trial()
  trial = each(
    Trial { ..large, named: large.last_species() },
    Trial { ..large, outgroup: large.last_species(), percent: 75 },
  )
  with_tool(() => check_command(trial))
}

test "the order of branches and trees changes nothing" (sample: Sample, order: u32) with scenarios {
  with_tool(() => {
    arguments = each("", "--svg", "-t 100 --outgroup A")
    first = run_command(arguments, input: sample.written())
    expect first.exit_code == 0
    expect run_command(arguments, input: sample.written(order)) == first
  })
}

test "each mistake has a message and an exit code" with scenarios {
  with_tool(() => {
    write_file("latin", [0xe9, ';'])
    expect run_command("latin") == refusal(1, "the input isn't UTF-8 text")
    expect run_command("") == refusal(1, "there are no trees in the input")
    expect run_command("", input: "(A,B;") == refusal(1, "line 1, column 5: expected , or )")
    expect run_command("", input: "(A,B);A;") == refusal(1, "tree 2 lacks \"B\", which tree 1 has")
    expect run_command("", input: "(A,B);(A,C);")
      == refusal(1, "tree 2 has \"C\", which tree 1 lacks")
    expect run_command("", input: "(A,B,A);") == refusal(1, "tree 1 has \"A\" more than once")
    expect run_command("", input: "[&U] (A,B,C);") == needs_outgroup(1)
    expect run_command("--outgroup A", input: "#NEXUS begin trees;\nproperties rooted=maybe;")
      == refusal(1, "line 2, column 19: expected yes or no for ROOTED")
    expect run_command("x") == refusal(2, "\"x\": no such file or folder")
    expect run_command("in -o ./in") == refusal(2, "--out would overwrite the trees")
    expect run_command("in -t 100.5").exit_code == 2
    expect read_file("in") == three_trees
  })
}

test "the result is saved whole or not at all" with scenarios {
  with_tool(() => {
    expect run_command("in -o out") == CommandResult {}
    expect read_file("out") == run_command("in").stdout
    check_all_or_nothing("in -t 100 -o out")
  })
}

// Changes one byte of a valid input, or truncates the input there.
test "damaged input is read or refused" (position: u16, new_byte: u8?) with scenarios {
  valid = each(
    "[note] (('A a':1,B_b)9:2.5,C,D);((C,B_b),'A a',D);",
    "#NEXUS begin taxa; taxlabels A B; end; begin trees; translate x 'A'; tree t=(x,2); end;",
  )
  var input = copy valid.bytes
  index = Int(position) % input.size
  if new_byte is some(byte) { input[index] = byte } else { input.truncate(index) }
  with_tool(() => {
    write_file("damaged", input)
    outcome = run_command("damaged")
    expect outcome.exit_code == if outcome.stdout.is_empty() { 1 } else { 0 }
  })
}

fn run_with_clades(arguments: Str, clades: Str, input: Str) -> CommandResult {
  write_file("clades.txt", clades)
  run_command("--clades clades.txt {arguments}", input: input)
}

test "clades are named on tips and forks, and listed for a specimen" with scenarios {
  clades = "Abidae = A, B\nAboidea = A ~ C\nCedidae = C, D\nOutsiders = O ~ A\n"
  input = """
    (O,(((A,X),B),(C,D)));
    (O,(((A,B),X),(C,D)));
    (O,(((A,B),X),(C,D)));
    (O,((A,B),((C,X),D)));

    """
  expected = """
    Consensus of 4 trees of 6 species
    A group's number is how many trees have it. It needs 3 to be drawn (more than half).
    The counts leave out 1 specimen. That gives 3 groups, against 4 with every species in.

    [root]
    ├─ O = Outsiders (4)
    └─ [4]
       ├─ [4] = Abidae (4) = Aboidea (4)
       │  ├─ A
       │  └─ B
       └─ [4] = Cedidae (4)
          ├─ C
          └─ D

    Possible homes of X:
      2 of 4  beside A + B
      1 of 4  beside A
      1 of 4  beside C

    Clades of X:
      3 of 4  Aboidea
      1 of 4  Abidae
      1 of 4  Cedidae

    """
  with_tool(() => {
    expect run_with_clades("-s X", clades, input) == CommandResult { stdout: expected }
  })
}

test "a home is described by its fork's first name" with scenarios {
  clades = """
    # Our names

    Tyrant_line=T_rex~O
      Core tyrants = T rex , 'C', D
    Theropoda = O, B

    """
  input = """
    (O,((((T_rex,B),C),D),New_jaw));
    (O,((((T_rex,New_jaw),B),C),D));
    (O,(((T_rex,B),C),D,New_jaw));

    """
  expected = """
    Consensus of 3 trees of 6 species
    A group's number is how many trees have it. It needs 2 to be drawn (more than half).
    The counts leave out 1 specimen. That gives 3 groups, against 3 with every species in.

    [root] = Theropoda (3)
    ├─ O
    └─ [3] = Tyrant line (3) = Core tyrants (3)
       ├─ D
       └─ [3]
          ├─ C
          └─ [3]
             ├─ B
             └─ T rex

    Possible homes of New jaw:
      1 of 3  beside T rex
      1 of 3  beside the 4 drawn species of Tyrant line
      1 of 3  somewhere among the 4 drawn species of Tyrant line

    Clades of New jaw:
      3 of 3  Tyrant line
      3 of 3  Theropoda
      2 of 3  Core tyrants

    """
  with_tool(() => {
    expect run_with_clades("-s New_jaw --no-search", clades, input)
      == CommandResult { stdout: expected }
  })
}

// The trees disagree on how A, B and C are related, and so on which of them each clade holds.
const disputed_clades = "Abidae = A, B\nAbinae = A, B ~ C\nAboidea = A ~ D, O\n"
const disputed_trees = """
  (O,((((A,B),C),X),D));
  (O,(((A,B),C),(D,X)));
  (O,((((A,X),C),B),D));
  (O,(((B,C),A),(D,X)));
  (O,((((B,C),X),A),D));

  """

test "a name's count may be below its group's, and a name may not be placed" with scenarios {
  expected = """
    Consensus of 5 trees of 6 species
    A group's number is how many trees have it. It needs 3 to be drawn (more than half).
    The counts leave out 1 specimen. That gives 2 groups, against 3 with every species in.

    [root]
    ├─ O
    └─ [5]
       ├─ D
       └─ [5] = Abidae (3) = Aboidea (5)
          ├─ A
          ├─ B
          └─ C

    Not placed: Abinae

    Possible homes of X:
      2 of 5  beside D
      1 of 5  beside A
      1 of 5  beside A + B + C
      1 of 5  somewhere among A + B + C

    Clades of X:
      3 of 5  Aboidea
      2 of 5  Abidae

    """
  with_tool(() => {
    expect run_with_clades("-s X --no-search", disputed_clades, disputed_trees)
      == CommandResult { stdout: expected }
  })
}

test "a threshold can unplace a name, but changes no specimen's counts" with scenarios {
  expected = """
    Consensus of 5 trees of 6 species
    A group's number is how many trees have it. It needs 4 to be drawn (at least 80%).
    The counts leave out 1 specimen. That gives 2 groups, against 1 with every species in.

    [root]
    ├─ O
    └─ [5]
       ├─ D
       └─ [5] = Aboidea (5)
          ├─ A
          ├─ B
          └─ C

    Not placed: Abidae, Abinae

    Possible homes of X:
      2 of 5  beside D
      1 of 5  beside A
      1 of 5  beside A + B + C
      1 of 5  somewhere among A + B + C

    Clades of X:
      3 of 5  Aboidea
      2 of 5  Abidae

    """
  with_tool(() => {
    expect run_with_clades("-s X --no-search -t 80", disputed_clades, disputed_trees)
      == CommandResult { stdout: expected }
  })
}

test "a definition may use a specimen, and specimens that share homes can differ" with scenarios {
  clades = "Axinae = A, X\nXenia = X ~ A, C\n"
  input = "(Z,((((A,X),Y),B),(C,D)));\n(Z,((((A,X),Y),B),(C,D)));\n(Z,((A,B),((C,(X,Y)),D)));\n"
  expected = """
    Consensus of 3 trees of 7 species
    A group's number is how many trees have it. It needs 2 to be drawn (more than half).
    The counts leave out 3 specimens. That gives 2 groups, against 5 with every species in.

    [root]
    ├─ [3]
    │  ├─ A = Axinae (2)
    │  └─ B
    └─ [3]
       ├─ C
       └─ D

    Not placed: Xenia

    Possible homes of X and Y:
      2 of 3  beside A
      1 of 3  beside C

    Clades of X:
      3 of 3  Axinae
      3 of 3  Xenia

    Clades of Y:
      1 of 3  Axinae
      1 of 3  Xenia

    Possible homes of Z:
      3 of 3  beside all 4 species in the tree

    Clades of Z:
      none

    """
  with_tool(() => {
    expect run_with_clades("-s X -s Y -s Z --no-search", clades, input)
      == CommandResult { stdout: expected }
  })
}

test "clades are found after the trees are rooted on the outgroup" with scenarios {
  clades = "Ingroup = A, C\nAboidea = A ~ C\n"
  input = "[&U](A,X,(B,(C,O)));\n[&U](A,B,(O,(C,X)));\n[&U](O,C,(X,(A,B)));\n"
  expected = """
    Consensus of 3 trees of 5 species
    A group's number is how many trees have it. It needs 2 to be drawn (more than half).
    The counts leave out 1 specimen. That gives 2 groups, against 3 with every species in.

    [root]
    ├─ O
    └─ [3] = Ingroup (3)
       ├─ C
       └─ [3] = Aboidea (3)
          ├─ A
          └─ B

    Possible homes of X:
      1 of 3  beside A
      1 of 3  beside C
      1 of 3  beside A + B

    Clades of X:
      3 of 3  Ingroup
      2 of 3  Aboidea

    """
  with_tool(() => {
    expect run_with_clades("--outgroup O -s X --no-search", clades, input)
      == CommandResult { stdout: expected }
  })
}

test "a file with no definitions names nothing" with scenarios {
  with_tool(() => {
    expect run_with_clades("", each("", "# Nothing yet\n\n"), three_trees) == run_command("in")
    expect run_command("in -s C --clades clades.txt").stdout
      == "{run_command("in -s C").stdout}\nClades of C:\n  none\n"
  })
}

test "a specimen's counts are aligned, and ties keep the file's order" with scenarios {
  input = "((A,X),B);".repeat(9) + "(A,(X,B));"
  with_tool(() => {
    expect run_with_clades("-s X", "z = B ~ A\ny = A, B\nx = B, X ~ A", input).stdout
      .ends_with("Clades of X:\n  10 of 10  y\n   1 of 10  z\n   1 of 10  x\n")
  })
}

test "a clades file that's wrong, unreadable or also --out gives no result" with scenarios {
  with_tool(() => {
    expect run_with_clades(each("", "-o out"), "Abidae = A, B\nAboidea = A ~ Passer\n", two_pairs)
      == refusal(1, "clades.txt, line 2: the trees have no species called \"Passer\"")
    expect run_command("in --clades x -o out") == refusal(2, "\"x\": no such file or folder")
    expect read_file("out") == none

    expect run_with_clades("-o ./clades.txt", "Abidae = A, B\n", two_pairs)
      == refusal(2, "--out would overwrite the clades")
    expect read_file("clades.txt") == "Abidae = A, B\n"
  })
}

// The expected specimens are those that the command picks without any clades.
fn check_clades(trial: Trial) { trial.expect_named_diagram(shown_apart(trial.run())) }

test "named clades match the model, and change no group, count, home or specimen" (
  sample: Sample,
  percent: MajorityPercent,
  outgroup: u32?,
  choice: u32,
  seed: u32,
) with scenarios {
  trial = Trial {
    written: sample.models(),
    percent,
    named: sample.some_species(choice),
    outgroup: outgroup.map(number => sample.one_species(number)),
    seed,
  }

  with_tool(() => check_clades(trial))
}

test "named clades match the model past 64 species or trees" with scenarios {
  set_time_limit(120s)
  large = each_large_trial()
  with_tool(() => check_clades(Trial { ..large, named: large.last_species() }))
}

const theropods: [u8] = embed "../examples/theropods.nex"
const theropod_clades: [u8] = embed "../examples/theropod-clades.txt"

test "the example's new specimen is a tyrannosauroid in 85 of 200 trees" with scenarios {
  with_tool(() => {
    write_file("trees", theropods)
    write_file("clades", theropod_clades)
    printed = run_command("trees --clades clades").stdout
    expect printed.contains("\n   85 of 200  Tyrannosauroidea\n")
    expect printed.contains("\nNot placed: Deinonychosauria\n")
  })
}

// T rex and Y jump, each on its own side of the tree.
const two_jumpers = """
  (O,((((((A,T_rex),B),C),D),E),(((((F,Y),G),H),I),J)));
  (O,(((((A,B),C),D),(E,T_rex)),((((F,G),H),I),(J,Y))));
  (O,(((((A,(B,T_rex)),C),D),E),((((F,G),H),I),(J,Y))));
  (O,(((((A,B),C),D),(E,T_rex)),(((((F,Y),G),H),I),J)));

  """

test "a kept species stays in the tree, and the other specimens are shown apart" with scenarios {
  expected = """
    Consensus of 4 trees of 13 species
    A group's number is how many trees have it. It needs 3 to be drawn (more than half).
    The counts leave out 1 specimen. That gives 6 groups, against 3 with every species in.

    [root]
    ├─ O
    └─ [4]
       ├─ [4]
       │  ├─ J
       │  └─ [4]
       │     ├─ I
       │     └─ [4]
       │        ├─ H
       │        └─ [4]
       │           ├─ F
       │           └─ G
       └─ [4]
          ├─ A
          ├─ B
          ├─ C
          ├─ D
          ├─ E
          └─ T rex

    Possible homes of Y:
      2 of 4  beside F
      2 of 4  beside J

    """
  with_tool(() => {
    expect run_command("--keep T_rex", input: two_jumpers) == CommandResult { stdout: expected }
  })
}

test "with every specimen kept, the counts leave nothing out" with scenarios {
  expected = """
    Consensus of 4 trees of 13 species
    A group's number is how many trees have it. It needs 3 to be drawn (more than half).

    [root]
    ├─ O
    └─ [4]
       ├─ [4]
       │  ├─ A
       │  ├─ B
       │  ├─ C
       │  ├─ D
       │  ├─ E
       │  └─ T rex
       └─ [4]
          ├─ F
          ├─ G
          ├─ H
          ├─ I
          ├─ J
          └─ Y

    """
  with_tool(() => {
    arguments = each("--keep Y --keep 'T rex' --keep Y", "--keep T_rex --keep Y")
    expect run_command(arguments, input: two_jumpers) == CommandResult { stdout: expected }
  })
}

test "keeping a stable species changes nothing" with scenarios {
  expected = """
    Consensus of 4 trees of 13 species
    A group's number is how many trees have it. It needs 3 to be drawn (more than half).
    The counts leave out 2 specimens. That gives 9 groups, against 3 with every species in.

    [root]
    ├─ O
    └─ [4]
       ├─ [4]
       │  ├─ E
       │  └─ [4]
       │     ├─ D
       │     └─ [4]
       │        ├─ C
       │        └─ [4]
       │           ├─ A
       │           └─ B
       └─ [4]
          ├─ J
          └─ [4]
             ├─ I
             └─ [4]
                ├─ H
                └─ [4]
                   ├─ F
                   └─ G

    Possible homes of T rex:
      2 of 4  beside E
      1 of 4  beside A
      1 of 4  beside B

    Possible homes of Y:
      2 of 4  beside F
      2 of 4  beside J

    """
  with_tool(() => {
    expect run_command(each("--keep C", ""), input: two_jumpers)
      == CommandResult { stdout: expected }
  })
}

test "homes and clades are worked out with the kept species in" with scenarios {
  expected = """
    Consensus of 4 trees of 13 species
    A group's number is how many trees have it. It needs 3 to be drawn (more than half).
    The counts leave out 2 specimens. That gives 5 groups, against 3 with every species in.

    [root]
    ├─ [4]
    │  ├─ J
    │  └─ [4]
    │     ├─ I
    │     └─ [4]
    │        ├─ H
    │        └─ [4] = Figidae (4)
    │           ├─ F
    │           └─ G
    └─ [4] = Aboidea (4)
       ├─ A
       ├─ B
       ├─ C
       ├─ D
       ├─ E
       └─ T rex

    Possible homes of O:
      4 of 4  beside all 11 species in the tree

    Clades of O:
      none

    Possible homes of Y:
      2 of 4  beside F
      2 of 4  beside J

    Clades of Y:
      2 of 4  Figidae

    """
  with_tool(() => {
    expect run_with_clades("--keep T_rex -s O", "Aboidea = A ~ F\nFigidae = F, G\n", two_jumpers)
      == CommandResult { stdout: expected }
  })
}

test "the outgroup may be kept" with scenarios {
  input = """
    [&U](A,X,(B,(C,(D,(E,O)))));
    [&U](O,E,(D,(C,(B,(A,X)))));
    [&U](O,(E,X),(D,(C,(A,B))));

    """
  expected = """
    Consensus of 3 trees of 7 species
    A group's number is how many trees have it. It needs 2 to be drawn (more than half).

    [root]
    ├─ O
    └─ [3]
       ├─ E
       └─ [2]
          ├─ D
          └─ [2]
             ├─ C
             └─ [2]
                ├─ B
                └─ [2]
                   ├─ A
                   └─ X

    """
  with_tool(() => {
    expect run_command("--outgroup O --keep O --keep X", input: input)
      == CommandResult { stdout: expected }
  })
}

test "a specimen that only jumps with a kept species goes back, unless it's named" with scenarios {
  input = "(((((A,(X,Y)),B),C),D),E);((((A,B),C),D),(E,(X,Y)));"
  with_tool(() => {
    expect shown_apart(run_command("", input: input)) == "XY"
    expect run_command("--keep X", input: input) == run_command("--no-search", input: input)
    expect shown_apart(run_command("--keep X -s Y", input: input)) == "Y"
  })
}

test "a kept name that the trees lack gives no result" with scenarios {
  with_tool(() => {
    arguments = each(
      "--keep Passer",
      "--keep Passer -s Passer",
      "--keep A -s A --keep Passer",
      "--keep Turdus --keep Passer",
    )
    expect run_command("{arguments} {each("", "--no-search", "-o out")}", input: two_pairs)
      == lacks_species("Passer")
    expect read_file("out") == none
  })
}

test "a species that's both kept and named gives no result" with scenarios {
  input = "((A,T_rex),(C,D));\n"
  with_tool(() => {
    arguments = each(
      "--keep T_rex -s 'T rex'",
      "-s T_rex --keep A --keep 'T rex'",
      "--keep T_rex -s A -s C -s D -s T_rex",
    )
    expect run_command("{arguments} {each("", "--no-search", "-o out")}", input: input)
      == refusal(2, "\"T rex\" is given to both --keep and --specimen")
    expect read_file("out") == none
  })
}

test "a quoted underscore makes another species, which may be kept" with scenarios {
  with_tool(() => {
    expect run_command("--keep T_rex -s 'T rex'", input: "(A,('T_rex',T_rex));").stdout
      .ends_with("└─ T_rex\n\nPossible homes of T rex:\n  1 of 1  beside T_rex\n")
  })
}

// Keeps about half of the specimens that the search finds, and a few of the stable species.
fn check_keeping(trial: Trial) {
  plain = trial.run()
  usual = shown_apart(plain)
  var rng = random.new(trial.seed)
  free = trial.species().filter(name => not trial.named.contains(name))
  kept = free.filter(name => rng.below(if usual.contains(name) { 2 } else { 5 }) == 0)
  keeps = kept.map(name => "--keep {name}")
  keeping = keeps.join(" ")

  outcome = trial.run(keeping)
  aside = shown_apart(outcome)
  expect keeping_faults(trial.trees(), trial.named, kept.join(""), usual, aside, trial.percent)
    == []
  if not kept.any(name => usual.contains(name)) { expect outcome == plain }

  // Nothing tells the result from one in which the same specimens were named.
  found = free.filter(name => aside.contains(name)).join("")
  expect trial.run("{specimen_options(found)} --no-search") == outcome

  trial.expect_named_diagram(aside, keeping)

  reordered = Trial { ..trial, seed: trial.seed +% 1 }
  expect reordered.run(keeping, before: keeps.reversed().join(" ")) == outcome
  expect trial.run("{keeping} --no-search") == trial.run("--no-search")
}

test "kept species match the model, whatever the order of options, branches and trees" (
  sample: Sample,
  percent: MajorityPercent,
  outgroup: u32?,
  choice: u32?,
  seed: u32,
) with scenarios {
  set_time_limit(120s)
  trial = Trial {
    written: sample.models(),
    percent,
    named: choice.map(number => sample.some_species(number)) else "",
    outgroup: outgroup.map(number => sample.one_species(number)),
    seed,
  }

  with_tool(() => check_keeping(trial))
}

test "kept species match the model past 64 species or trees" with scenarios {
  set_time_limit(120s)
  large = each_large_trial()
  with_tool(() => check_keeping(Trial { ..large, percent: 75 }))
}

test "a TAXA block with more names than its NTAX gives no result" with scenarios {
  input = """
    #NEXUS
    begin taxa; dimensions ntax=4; taxlabels New specimen Allosaurus Troodon Velociraptor; end;
    begin trees; tree a = [&R] ((1,2),(3,4)); end;

    """
  with_tool(() => {
    expect run_command("", input: input)
      == refusal(1, "line 2, column 88: NTAX is 4, but this TAXA block has 5 names")
  })
}

test "a number that stands for no species gives no result" with scenarios {
  translated = "#NEXUS\nbegin trees; translate 1 A, 2 B; tree t=(1,(2,37)); end;\n"
  from_zero = """
    #NEXUS
    begin taxa; dimensions ntax=4; taxlabels A B C D; end;
    begin trees; tree a = [&R] ((0,1),(2,3)); end;

    """
  with_tool(() => {
    expect run_command("", input: translated)
      == refusal(1, "line 2, column 41: this tree's species 37 isn't in TRANSLATE or TAXLABELS")
    expect run_command("", input: from_zero)
      == refusal(1, "line 3, column 22: this tree's species 0 isn't in TRANSLATE or TAXLABELS")
  })
}

test "a tree is unrooted if its mark has spaces or company, or comes last" with scenarios {
  with_tool(() => {
    tree = each("[&U ]((A,B),(C,D));", "[&U,W=1]((A,B),(C,D));", "((A,B),(C,D))[&U];")
    expect run_command("", input: "{tree}\n") == needs_outgroup(1)
    expect run_command("", input: "{two_pairs}((A,B),(C,D))[&u ];\n") == needs_outgroup(2)
    expect run_command("--outgroup A", input: tree) == run_command("--outgroup A", input: two_pairs)
  })
}

test "trees with different weights give no result" with scenarios {
  probabilities = """
    #NEXUS
    begin trees;
    translate 1 A, 2 B, 3 C, 4 O;
    tree tree_1 [p = 0.900, P = 0.900] = [&W 0.900000] (((1,2),3),4);
    tree tree_2 [p = 0.060, P = 0.960] = [&W 0.060000] (((1,3),2),4);
    tree tree_3 [p = 0.040, P = 1.000] = [&W 0.040000] ((1,3),(2,4));
    end;

    """
  reason = "and weighted trees can't be counted"
  with_tool(() => {
    expect run_command("--outgroup O", input: probabilities)
      == refusal(1, "tree 2 has weight 0.060000 but tree 1 has 0.900000, {reason}")
    expect run_command("", input: "[&W 0.9]((A,B),C);" + "[&W 0.05]((A,C),B);".repeat(2))
      == refusal(1, "tree 2 has weight 0.05 but tree 1 has 0.9, {reason}")
    expect run_command("", input: "(A,B); [&W 1](A,B); [&W=1.0](A,B);")
      == refusal(1, "tree 3 has weight 1.0 but tree 1 has 1, {reason}")
  })
}

test "trees with equal weights count once each, and may use some of the listed species"
    with scenarios {
  input = """
    #NEXUS
    begin taxa; dimensions ntax=5; taxlabels New_specimen Allosaurus Troodon 5027 Velociraptor; end;
    begin trees;
    tree a = [&R] [&W 1/2] ((1,2),(3,5027));
    tree b = [&set=\{A,U,B}, w=1/2 ] ((2,1),(4,3));
    end;

    """
  expected = """
    Consensus of 2 trees of 4 species
    A group's number is how many trees have it. It needs 2 to be drawn (more than half).

    [root]
    ├─ [2]
    │  ├─ 5027
    │  └─ Troodon
    └─ [2]
       ├─ Allosaurus
       └─ New specimen

    """
  with_tool(() => {
    expect run_command("", input: input) == CommandResult { stdout: expected }
  })
}

// Puts the weight at any place before the branches, and another where it doesn't count.
fn weighted_tree(tree: Str, weight: Str, in_nexus: Bool, edit rng: random.Rng) -> Text {
  item: Text = if weight.is_empty() {
    ""
  } else {
    "W{pick([" ", "=", " = ", "\t"], edit rng)}{weight}"
  }

  var parts: List<Text> = ["[W 7]"]
  if in_nexus { parts += [pick(["tree ", "utree "], edit rng), "t", "="] }
  parts.insert(rng.below(parts.size + 1), comment_with(item, edit rng))
  parts.join("") + tree.replace(")", pick([")", ")[&W 7]"], edit rng))
}

test "trees are counted just if their weights are all written alike" (
  sample: Sample,
  in_nexus: Bool,
  seed: u32,
) with scenarios {
  var rng = random.new(seed)
  choices = ["", "", "1", "1.0", "0.5", "1/2", "0.50", "0", "5e-1"]
  (usual, other) = (pick(choices, edit rng), pick(choices, edit rng))
  trees = sample.written().lines().map(tree => "{tree}")
  weights = trees.map(_ => if rng.below(3) == 0 { other } else { usual })
  var input = List
    .filled_by(trees.size, at => weighted_tree(trees[at], weights[at], in_nexus, edit rng))
    .join("\n")
  if in_nexus { input = "#NEXUS begin trees; {input} end;" }

  with_tool(() => {
    outcome = run_command("--outgroup A", input: input)
    if Set.of(weights.map(weight => if weight.is_empty() { "1" } else { weight })).size == 1 {
      expect outcome == run_command("--outgroup A", input: sample.written())
    } else {
      expect outcome.exit_code == 1 and outcome.stdout == "" and outcome.stderr.contains("weight")
    }
  })
}

test "two fossils that trade places are both shown apart" with scenarios {
  first = "(((((X,A),B),C),D),((((Y,E),F),G),H));\n"
  second = "(((((Y,A),B),C),D),((((X,E),F),G),H));\n"
  expected = """
    Consensus of 200 trees of 10 species
    A group's number is how many trees have it. It needs 101 to be drawn (more than half).
    The counts leave out 2 specimens. That gives 6 groups, against 0 with every species in.

    [root]
    ├─ [200]
    │  ├─ D
    │  └─ [200]
    │     ├─ C
    │     └─ [200]
    │        ├─ A
    │        └─ B
    └─ [200]
       ├─ H
       └─ [200]
          ├─ G
          └─ [200]
             ├─ E
             └─ F

    Possible homes of X:
      100 of 200  beside A
      100 of 200  beside E

    Possible homes of Y:
      100 of 200  beside A
      100 of 200  beside E

    """
  with_tool(() => {
    expect run_command("", input: "{first}{second}".repeat(100))
      == CommandResult { stdout: expected }

    strict = run_command("-t 100", input: first.repeat(190) + second.repeat(10))
    expect shown_apart(strict) == "XY"
  })
}
