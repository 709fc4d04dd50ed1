// The specimens that are shown apart, whether they're named or found by the search.
import server/scenarios { CommandResult, run_command }
import ./tool { lacks_species, refusal, shown_apart, with_tool }

const new_find: [u8] = embed "../../examples/new-find.tre"

test "README.md's example gives the report that it shows" with scenarios {
  expected = """
    Consensus of 4 trees of 5 species
    A group's number is how many trees have it. It needs 3 to be drawn (more than half).
    The counts leave out 1 specimen. That gives 2 groups, against 0 with every species in.

    [root]
    ├─ [4]
    │  ├─ Guanlong
    │  └─ Tyrannosaurus
    └─ [4]
       ├─ Troodon
       └─ Velociraptor

    Possible homes of New find:
      2 of 4  beside Tyrannosaurus
      1 of 4  beside Troodon
      1 of 4  beside Velociraptor

    """
  with_tool(() => {
    expect run_command("", input: new_find.utf8_lossy()) == CommandResult { stdout: expected }
  })
}

test "a named specimen is shown separately, with its homes" with scenarios {
  expected = """
    └─ [3]
       ├─ D
       └─ E

    Possible homes of C:
      2 of 3  beside A + B
      1 of 3  beside A

    """
  with_tool(() => {
    expect run_command("in -s C").stdout.ends_with(expected)
    expect run_command("-s X", input: "((X,((A,B),(C,D))),E);").stdout
      .ends_with("beside the 4 species of the smallest group with A and C\n")
    expect run_command("in -s X") == lacks_species("X")
    expect run_command("-s A -s B", input: "(A,B);")
      == refusal(2, "--specimen names every species, which leaves no tree to draw")
  })
}

// X is beside A in one tree, and beside C in the other.
const one_jumper = "(((A,X),B),(C,D));((A,B),((C,X),D));"

test "an unstable specimen is found unless the search is turned off" with scenarios {
  with_tool(() => {
    expect run_command("", input: one_jumper).stdout
      .ends_with("Possible homes of X:\n  1 of 2  beside A\n  1 of 2  beside C\n")
    expect run_command("--no-search", input: one_jumper).stdout
      .ends_with("[root]\n├─ A\n├─ B\n├─ C\n├─ D\n└─ X\n")
  })
}

test "the search goes by the threshold" with scenarios {
  input = "((((((A,X),B),C),D),E),F);".repeat(19) + "(((((A,B),C),D),E),(F,X));"
  with_tool(() => {
    expect shown_apart(run_command("", input: input)) == ""
    expect shown_apart(run_command("-t 100", input: input)) == "X"
  })
}

test "the search starts from the trees without the named specimens" with scenarios {
  with_tool(() => {
    // With B and D out, no group is gained by leaving X out too.
    expect shown_apart(run_command("-s B -s D", input: one_jumper)) == "BD"
    expect shown_apart(run_command("-s B", input: one_jumper)) == "BX"
  })
}

test "the report says what leaving a specimen out gained" with scenarios {
  with_tool(() => {
    expect run_command("", input: one_jumper).stdout.lines()[2]
      == "The counts leave out 1 specimen. That gives 2 groups, against 0 with every species in."
  })
}

test "two fossils that trade places are both shown apart" with scenarios {
  first = "(((((X,A),B),C),D),((((Y,E),F),G),H));\n"
  second = "(((((Y,A),B),C),D),((((X,E),F),G),H));\n"
  expected = """
    Consensus of 200 trees of 10 species
    A group's number is how many trees have it. It needs 101 to be drawn (more than half).
    The counts leave out 2 specimens. That gives 6 groups, against 0 with every species in.

    [root]
    ├─ [200]
    │  ├─ D
    │  └─ [200]
    │     ├─ C
    │     └─ [200]
    │        ├─ A
    │        └─ B
    └─ [200]
       ├─ H
       └─ [200]
          ├─ G
          └─ [200]
             ├─ E
             └─ F

    Possible homes of X:
      100 of 200  beside A
      100 of 200  beside E

    Possible homes of Y:
      100 of 200  beside A
      100 of 200  beside E

    """
  with_tool(() => {
    expect run_command("", input: "{first}{second}".repeat(100))
      == CommandResult { stdout: expected }

    strict = run_command("-t 100", input: first.repeat(190) + second.repeat(10))
    expect shown_apart(strict) == "XY"
  })
}
