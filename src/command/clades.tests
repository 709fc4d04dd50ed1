// The clades that --clades names.
import server/scenarios { CommandResult, read_file, run_command, write_file }
import ../samples { MajorityPercent, Sample }
import ./tool { refusal, run_with_clades, shown_apart, three_trees, two_pairs, with_tool }
import ./trial { Trial, each_large_trial, specimen_options }

test "clades are named on tips and forks, and listed for a specimen" with scenarios {
  clades = "Abidae = A, B\nAboidea = A ~ C\nCedidae = C, D\nOutsiders = O ~ A\n"
  input = """
    (O,(((A,X),B),(C,D)));
    (O,(((A,B),X),(C,D)));
    (O,(((A,B),X),(C,D)));
    (O,((A,B),((C,X),D)));

    """
  expected = """
    Consensus of 4 trees of 6 species
    A group's number is how many trees have it. It needs 3 to be drawn (more than half).
    The counts leave out 1 specimen. That gives 3 groups, against 4 with every species in.

    [root]
    ├─ O = Outsiders (4)
    └─ [4]
       ├─ [4] = Abidae (4) = Aboidea (4)
       │  ├─ A
       │  └─ B
       └─ [4] = Cedidae (4)
          ├─ C
          └─ D

    Possible homes of X:
      2 of 4  beside A + B
      1 of 4  beside A
      1 of 4  beside C

    Clades of X:
      3 of 4  Aboidea
      1 of 4  Abidae
      1 of 4  Cedidae

    """
  with_tool(() => {
    expect run_with_clades("-s X", clades, input) == CommandResult { stdout: expected }
  })
}

test "a home is described by its fork's first name" with scenarios {
  clades = """
    # Our names

    Tyrant_line=T_rex~O
      Core tyrants = T rex , 'C', D
    Theropoda = O, B

    """
  input = """
    (O,((((T_rex,B),C),D),New_jaw));
    (O,((((T_rex,New_jaw),B),C),D));
    (O,(((T_rex,B),C),D,New_jaw));

    """
  expected = """
    Consensus of 3 trees of 6 species
    A group's number is how many trees have it. It needs 2 to be drawn (more than half).
    The counts leave out 1 specimen. That gives 3 groups, against 3 with every species in.

    [root] = Theropoda (3)
    ├─ O
    └─ [3] = Tyrant line (3) = Core tyrants (3)
       ├─ D
       └─ [3]
          ├─ C
          └─ [3]
             ├─ B
             └─ T rex

    Possible homes of New jaw:
      1 of 3  beside T rex
      1 of 3  beside the 4 drawn species of Tyrant line
      1 of 3  somewhere among the 4 drawn species of Tyrant line

    Clades of New jaw:
      3 of 3  Tyrant line
      3 of 3  Theropoda
      2 of 3  Core tyrants

    """
  with_tool(() => {
    expect run_with_clades("-s New_jaw --no-search", clades, input)
      == CommandResult { stdout: expected }
  })
}

// The trees disagree on how A, B and C are related, and so on which of them each clade holds.
const disputed_clades = "Abidae = A, B\nAbinae = A, B ~ C\nAboidea = A ~ D, O\n"
const disputed_trees = """
  (O,((((A,B),C),X),D));
  (O,(((A,B),C),(D,X)));
  (O,((((A,X),C),B),D));
  (O,(((B,C),A),(D,X)));
  (O,((((B,C),X),A),D));

  """

test "a name's count may be below its group's, and a name may not be placed" with scenarios {
  expected = """
    Consensus of 5 trees of 6 species
    A group's number is how many trees have it. It needs 3 to be drawn (more than half).
    The counts leave out 1 specimen. That gives 2 groups, against 3 with every species in.

    [root]
    ├─ O
    └─ [5]
       ├─ D
       └─ [5] = Abidae (3) = Aboidea (5)
          ├─ A
          ├─ B
          └─ C

    Not placed: Abinae

    Possible homes of X:
      2 of 5  beside D
      1 of 5  beside A
      1 of 5  beside A + B + C
      1 of 5  somewhere among A + B + C

    Clades of X:
      3 of 5  Aboidea
      2 of 5  Abidae

    """
  with_tool(() => {
    expect run_with_clades("-s X --no-search", disputed_clades, disputed_trees)
      == CommandResult { stdout: expected }
  })
}

test "a threshold can unplace a name, but changes no specimen's counts" with scenarios {
  expected = """
    Consensus of 5 trees of 6 species
    A group's number is how many trees have it. It needs 4 to be drawn (at least 80%).
    The counts leave out 1 specimen. That gives 2 groups, against 1 with every species in.

    [root]
    ├─ O
    └─ [5]
       ├─ D
       └─ [5] = Aboidea (5)
          ├─ A
          ├─ B
          └─ C

    Not placed: Abidae, Abinae

    Possible homes of X:
      2 of 5  beside D
      1 of 5  beside A
      1 of 5  beside A + B + C
      1 of 5  somewhere among A + B + C

    Clades of X:
      3 of 5  Aboidea
      2 of 5  Abidae

    """
  with_tool(() => {
    expect run_with_clades("-s X --no-search -t 80", disputed_clades, disputed_trees)
      == CommandResult { stdout: expected }
  })
}

test "a definition may use a specimen, and specimens that share homes can differ" with scenarios {
  clades = "Axinae = A, X\nXenia = X ~ A, C\n"
  input = "(Z,((((A,X),Y),B),(C,D)));\n(Z,((((A,X),Y),B),(C,D)));\n(Z,((A,B),((C,(X,Y)),D)));\n"
  expected = """
    Consensus of 3 trees of 7 species
    A group's number is how many trees have it. It needs 2 to be drawn (more than half).
    The counts leave out 3 specimens. That gives 2 groups, against 5 with every species in.

    [root]
    ├─ [3]
    │  ├─ A = Axinae (2)
    │  └─ B
    └─ [3]
       ├─ C
       └─ D

    Not placed: Xenia

    Possible homes of X and Y:
      2 of 3  beside A
      1 of 3  beside C

    Clades of X:
      3 of 3  Axinae
      3 of 3  Xenia

    Clades of Y:
      1 of 3  Axinae
      1 of 3  Xenia

    Possible homes of Z:
      3 of 3  beside all 4 species in the tree

    Clades of Z:
      none

    """
  with_tool(() => {
    expect run_with_clades("-s X -s Y -s Z --no-search", clades, input)
      == CommandResult { stdout: expected }
  })
}

test "clades are found after the trees are rooted on the outgroup" with scenarios {
  clades = "Ingroup = A, C\nAboidea = A ~ C\n"
  input = "[&U](A,X,(B,(C,O)));\n[&U](A,B,(O,(C,X)));\n[&U](O,C,(X,(A,B)));\n"
  expected = """
    Consensus of 3 trees of 5 species
    A group's number is how many trees have it. It needs 2 to be drawn (more than half).
    The counts leave out 1 specimen. That gives 2 groups, against 3 with every species in.

    [root]
    ├─ O
    └─ [3] = Ingroup (3)
       ├─ C
       └─ [3] = Aboidea (3)
          ├─ A
          └─ B

    Possible homes of X:
      1 of 3  beside A
      1 of 3  beside C
      1 of 3  beside A + B

    Clades of X:
      3 of 3  Ingroup
      2 of 3  Aboidea

    """
  with_tool(() => {
    expect run_with_clades("--outgroup O -s X --no-search", clades, input)
      == CommandResult { stdout: expected }
  })
}

test "a file with no definitions names nothing" with scenarios {
  with_tool(() => {
    expect run_with_clades("", each("", "# Nothing yet\n\n"), three_trees) == run_command("in")
    expect run_command("in -s C --clades clades.txt").stdout
      == "{run_command("in -s C").stdout}\nClades of C:\n  none\n"
  })
}

test "a specimen's counts are aligned, and ties keep the file's order" with scenarios {
  input = "((A,X),B);".repeat(9) + "(A,(X,B));"
  with_tool(() => {
    expect run_with_clades("-s X", "z = B ~ A\ny = A, B\nx = B, X ~ A", input).stdout
      .ends_with("Clades of X:\n  10 of 10  y\n   1 of 10  z\n   1 of 10  x\n")
  })
}

test "a clades file that's wrong, unreadable or also --out gives no result" with scenarios {
  with_tool(() => {
    expect run_with_clades(each("", "-o out"), "Abidae = A, B\nAboidea = A ~ Passer\n", two_pairs)
      == refusal(1, "clades.txt, line 2: the trees have no species called \"Passer\"")
    expect run_command("in --clades x -o out") == refusal(2, "\"x\": no such file or folder")
    expect read_file("out") == none

    expect run_with_clades("-o ./clades.txt", "Abidae = A, B\n", two_pairs)
      == refusal(2, "--out would overwrite the clades")
    expect read_file("clades.txt") == "Abidae = A, B\n"
  })
}

const seven_boxes: [u8] = embed "seven_boxes.svg"

test "a picture with clades and lettered boxes is right to the byte" with scenarios {
  input = """
    ((((((A,S),(B,T)),U),(((C,V),(D,W)),Z)),X),Y);
    ((((A,(B,T),S),U),(((C,V),(D,W)),Z)),(X,Y));

    """
  arguments = "--svg --no-search {specimen_options("STUVWXYZ")}"
  with_tool(() => {
    expect run_with_clades(arguments, "Abidae = A, B\nAcinae = A, C ~ B\n", input)
      == CommandResult { stdout: seven_boxes.utf8_lossy() }
  })
}

// The expected specimens are those that the command picks without any clades.
fn check_clades(trial: Trial) { trial.expect_named_diagram(shown_apart(trial.run())) }

test "named clades match the model, and change no group, count, home or specimen" (
  sample: Sample,
  percent: MajorityPercent,
  outgroup: u32?,
  choice: u32,
  seed: u32,
) with scenarios {
  trial = Trial {
    written: sample.models(),
    percent,
    named: sample.some_species(choice),
    outgroup: outgroup.map(number => sample.one_species(number)),
    seed,
  }

  with_tool(() => check_clades(trial))
}

test "named clades match the model past 64 species or trees" with scenarios {
  set_time_limit(120s)
  large = each_large_trial()
  with_tool(() => check_clades(Trial { ..large, named: large.last_species() }))
}

const theropods: [u8] = embed "../../examples/theropods.nex"
const theropod_clades: [u8] = embed "../../examples/theropod-clades.txt"

test "the example's new specimen is a tyrannosauroid in 85 of 200 trees" with scenarios {
  with_tool(() => {
    write_file("trees", theropods)
    write_file("clades", theropod_clades)
    printed = run_command("trees --clades clades").stdout
    expect printed.contains("\n   85 of 200  Tyrannosauroidea\n")
    expect printed.contains("\nNot placed: Deinonychosauria\n")
  })
}
