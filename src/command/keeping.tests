// The species that --keep leaves in the tree.
import random
import server/scenarios { CommandResult, read_file, run_command }
import ../diagram { keeping_faults }
import ../samples { MajorityPercent, Sample }
import ./tool { lacks_species, refusal, run_with_clades, shown_apart, two_pairs, with_tool }
import ./trial { Trial, each_large_trial, specimen_options }

// T rex and Y jump, each on its own side of the tree.
const two_jumpers = """
  (O,((((((A,T_rex),B),C),D),E),(((((F,Y),G),H),I),J)));
  (O,(((((A,B),C),D),(E,T_rex)),((((F,G),H),I),(J,Y))));
  (O,(((((A,(B,T_rex)),C),D),E),((((F,G),H),I),(J,Y))));
  (O,(((((A,B),C),D),(E,T_rex)),(((((F,Y),G),H),I),J)));

  """

test "a kept species stays in the tree, and the other specimens are shown apart" with scenarios {
  expected = """
    Consensus of 4 trees of 13 species
    A group's number is how many trees have it. It needs 3 to be drawn (more than half).
    The counts leave out 1 specimen. That gives 6 groups, against 3 with every species in.

    [root]
    ├─ O
    └─ [4]
       ├─ [4]
       │  ├─ J
       │  └─ [4]
       │     ├─ I
       │     └─ [4]
       │        ├─ H
       │        └─ [4]
       │           ├─ F
       │           └─ G
       └─ [4]
          ├─ A
          ├─ B
          ├─ C
          ├─ D
          ├─ E
          └─ T rex

    Possible homes of Y:
      2 of 4  beside F
      2 of 4  beside J

    """
  with_tool(() => {
    expect run_command("--keep T_rex", input: two_jumpers) == CommandResult { stdout: expected }
  })
}

test "with every specimen kept, the counts leave nothing out" with scenarios {
  expected = """
    Consensus of 4 trees of 13 species
    A group's number is how many trees have it. It needs 3 to be drawn (more than half).

    [root]
    ├─ O
    └─ [4]
       ├─ [4]
       │  ├─ A
       │  ├─ B
       │  ├─ C
       │  ├─ D
       │  ├─ E
       │  └─ T rex
       └─ [4]
          ├─ F
          ├─ G
          ├─ H
          ├─ I
          ├─ J
          └─ Y

    """
  with_tool(() => {
    arguments = each("--keep Y --keep 'T rex' --keep Y", "--keep T_rex --keep Y")
    expect run_command(arguments, input: two_jumpers) == CommandResult { stdout: expected }
  })
}

test "keeping a stable species changes nothing" with scenarios {
  expected = """
    Consensus of 4 trees of 13 species
    A group's number is how many trees have it. It needs 3 to be drawn (more than half).
    The counts leave out 2 specimens. That gives 9 groups, against 3 with every species in.

    [root]
    ├─ O
    └─ [4]
       ├─ [4]
       │  ├─ E
       │  └─ [4]
       │     ├─ D
       │     └─ [4]
       │        ├─ C
       │        └─ [4]
       │           ├─ A
       │           └─ B
       └─ [4]
          ├─ J
          └─ [4]
             ├─ I
             └─ [4]
                ├─ H
                └─ [4]
                   ├─ F
                   └─ G

    Possible homes of T rex:
      2 of 4  beside E
      1 of 4  beside A
      1 of 4  beside B

    Possible homes of Y:
      2 of 4  beside F
      2 of 4  beside J

    """
  with_tool(() => {
    expect run_command(each("--keep C", ""), input: two_jumpers)
      == CommandResult { stdout: expected }
  })
}

test "homes and clades are worked out with the kept species in" with scenarios {
  expected = """
    Consensus of 4 trees of 13 species
    A group's number is how many trees have it. It needs 3 to be drawn (more than half).
    The counts leave out 2 specimens. That gives 5 groups, against 3 with every species in.

    [root]
    ├─ [4]
    │  ├─ J
    │  └─ [4]
    │     ├─ I
    │     └─ [4]
    │        ├─ H
    │        └─ [4] = Figidae (4)
    │           ├─ F
    │           └─ G
    └─ [4] = Aboidea (4)
       ├─ A
       ├─ B
       ├─ C
       ├─ D
       ├─ E
       └─ T rex

    Possible homes of O:
      4 of 4  beside all 11 species in the tree

    Clades of O:
      none

    Possible homes of Y:
      2 of 4  beside F
      2 of 4  beside J

    Clades of Y:
      2 of 4  Figidae

    """
  with_tool(() => {
    expect run_with_clades("--keep T_rex -s O", "Aboidea = A ~ F\nFigidae = F, G\n", two_jumpers)
      == CommandResult { stdout: expected }
  })
}

test "the outgroup may be kept" with scenarios {
  input = """
    [&U](A,X,(B,(C,(D,(E,O)))));
    [&U](O,E,(D,(C,(B,(A,X)))));
    [&U](O,(E,X),(D,(C,(A,B))));

    """
  expected = """
    Consensus of 3 trees of 7 species
    A group's number is how many trees have it. It needs 2 to be drawn (more than half).

    [root]
    ├─ O
    └─ [3]
       ├─ E
       └─ [2]
          ├─ D
          └─ [2]
             ├─ C
             └─ [2]
                ├─ B
                └─ [2]
                   ├─ A
                   └─ X

    """
  with_tool(() => {
    expect run_command("--outgroup O --keep O --keep X", input: input)
      == CommandResult { stdout: expected }
  })
}

test "a specimen that only jumps with a kept species goes back, unless it's named" with scenarios {
  input = "(((((A,(X,Y)),B),C),D),E);((((A,B),C),D),(E,(X,Y)));"
  expected = """
    Consensus of 2 trees of 7 species
    A group's number is how many trees have it. It needs 2 to be drawn (more than half).

    [root]
    ├─ A
    ├─ B
    ├─ C
    ├─ D
    ├─ E
    └─ [2]
       ├─ X
       └─ Y

    """
  with_tool(() => {
    expect shown_apart(run_command("", input: input)) == "XY"
    expect run_command("--keep X", input: input) == CommandResult { stdout: expected }
    expect run_command("--keep X", input: input) == run_command("--no-search", input: input)
    expect shown_apart(run_command("--keep X -s Y", input: input)) == "Y"
  })
}

test "a kept name that the trees lack gives no result" with scenarios {
  with_tool(() => {
    arguments = each(
      "--keep Passer",
      "--keep Passer -s Passer",
      "--keep A -s A --keep Passer",
      "--keep Turdus --keep Passer",
    )
    expect run_command("{arguments} {each("", "--no-search", "-o out")}", input: two_pairs)
      == lacks_species("Passer")
    expect read_file("out") == none
  })
}

test "a species that's both kept and named gives no result" with scenarios {
  input = "((A,T_rex),(C,D));\n"
  with_tool(() => {
    arguments = each(
      "--keep T_rex -s 'T rex'",
      "-s T_rex --keep A --keep 'T rex'",
      "--keep T_rex -s A -s C -s D -s T_rex",
    )
    expect run_command("{arguments} {each("", "--no-search", "-o out")}", input: input)
      == refusal(2, "\"T rex\" is given to both --keep and --specimen")
    expect read_file("out") == none
  })
}

test "a quoted underscore makes another species, which may be kept" with scenarios {
  with_tool(() => {
    expect run_command("--keep T_rex -s 'T rex'", input: "(A,('T_rex',T_rex));").stdout
      .ends_with("└─ T_rex\n\nPossible homes of T rex:\n  1 of 1  beside T_rex\n")
  })
}

// Keeps about half of the specimens that the search finds, and a few of the stable species.
fn check_keeping(trial: Trial) {
  plain = trial.run()
  usual = shown_apart(plain)
  var rng = random.new(trial.seed)
  free = trial.species().filter(name => not trial.named.contains(name))
  kept = free.filter(name => rng.below(if usual.contains(name) { 2 } else { 5 }) == 0)
  keeps = kept.map(name => "--keep {name}")
  keeping = keeps.join(" ")

  outcome = trial.run(keeping)
  aside = shown_apart(outcome)
  expect keeping_faults(trial.trees(), trial.named, kept.join(""), usual, aside, trial.percent)
    == []
  if not kept.any(name => usual.contains(name)) { expect outcome == plain }

  // Nothing tells the result from one in which the same specimens were named.
  found = free.filter(name => aside.contains(name)).join("")
  expect trial.run("{specimen_options(found)} --no-search") == outcome

  trial.expect_named_diagram(aside, keeping)

  reordered = Trial { ..trial, seed: trial.seed +% 1 }
  expect reordered.run(keeping, before: keeps.reversed().join(" ")) == outcome
  expect trial.run("{keeping} --no-search") == trial.run("--no-search")
}

test "kept species match the model, whatever the order of options, branches and trees" (
  sample: Sample,
  percent: MajorityPercent,
  outgroup: u32?,
  choice: u32?,
  seed: u32,
) with scenarios {
  set_time_limit(120s)
  trial = Trial {
    written: sample.models(),
    percent,
    named: choice.map(number => sample.some_species(number)) else "",
    outgroup: outgroup.map(number => sample.one_species(number)),
    seed,
  }

  with_tool(() => check_keeping(trial))
}

test "kept species match the model past 64 species or trees" with scenarios {
  set_time_limit(120s)
  large = each_large_trial()
  with_tool(() => check_keeping(Trial { ..large, percent: 75 }))
}
