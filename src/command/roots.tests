// Outgroups, trees that are marked as unrooted, and the warning of doubtful roots.
import server/scenarios { CommandResult, read_file, run_command }
import ../samples { Sample }
import ./tool { lacks_species, needs_outgroup, refusal, two_pairs, with_tool }
import ./trial { specimen_options }

test "an outgroup branches off first" with scenarios {
  with_tool(() => {
    expect run_command("in --outgroup E").stdout.contains("[root]\n├─ E\n└─ [3]\n   ├─ D\n")
    expect run_command("in --outgroup X") == lacks_species("X")
  })
}

test "trees in an unrooted block need an outgroup, and then agree" with scenarios {
  input = """
    #NEXUS
    begin trees; properties rooted=no;
    tree a = (A,B,(C,(D,E)));
    tree b = ((A,B),C,(D,E));
    tree c = (((A,B),C),D,E);
    end;

    """
  expected = """
    Consensus of 3 trees of 5 species
    A group's number is how many trees have it. It needs 2 to be drawn (more than half).

    [root]
    ├─ A
    └─ [3]
       ├─ B
       └─ [3]
          ├─ C
          └─ [3]
             ├─ D
             └─ E

    """
  with_tool(() => {
    expect run_command("", input: input) == needs_outgroup(1)
    expect run_command("--outgroup A", input: input) == CommandResult { stdout: expected }
  })
}

test "a tree's mark outranks its block, which doesn't reach the next block" with scenarios {
  rooted = """
    #NEXUS
    begin trees; PROPERTIES partialtrees=no ROOTED = No;
    tree a = [&R] ((A,B),(C,D));
    end;
    begin trees;
    tree b = (((A,B),C),D);
    end;

    """
  expected = """
    Consensus of 2 trees of 4 species
    A group's number is how many trees have it. It needs 2 to be drawn (more than half).

    [root]
    ├─ C
    ├─ D
    └─ [2]
       ├─ A
       └─ B

    """
  unrooted = """
    #NEXUS
    begin trees; properties rooted=yes;
    tree a = ((A,B),(C,D));
    tree b = [&U] (A,B,(C,D));
    end;

    """
  with_tool(() => {
    expect run_command("--no-search", input: rooted) == CommandResult { stdout: expected }
    expect run_command("", input: unrooted) == needs_outgroup(2)
  })
}

test "a tree is unrooted if its mark has spaces or company, or comes last" with scenarios {
  with_tool(() => {
    tree = each("[&U ]((A,B),(C,D));", "[&U,W=1]((A,B),(C,D));", "((A,B),(C,D))[&U];")
    expect run_command("", input: "{tree}\n") == needs_outgroup(1)
    expect run_command("", input: "{two_pairs}((A,B),(C,D))[&u ];\n") == needs_outgroup(2)
    expect run_command("", input: "((A,B),C);\n((A,B),C)root:0.5[&rate=1, U];\n")
      == needs_outgroup(2)
    expect run_command("--outgroup A", input: tree) == run_command("--outgroup A", input: two_pairs)
  })
}

fn root_warning(count: Int) -> Text {
  if count == 0 { return "" }
  "fossil-tree: {count} {if count == 1 { "tree has" } else { "trees have" }} a doubtful root "
    + "(unmarked, with three or more branches), so consider naming a species with --outgroup\n"
}

test "doubtful roots get one warning, if there's a result and no outgroup" with scenarios {
  input = "(A,B,(C,(D,E)));\n((A,B),C,(D,E));\n(((A,B),C),D,E);\n"
  expected = """
    Consensus of 3 trees of 5 species
    A group's number is how many trees have it. It needs 2 to be drawn (more than half).

    [root]
    ├─ C
    ├─ [2]
    │  ├─ A
    │  └─ B
    └─ [2]
       ├─ D
       └─ E

    """
  with_tool(() => {
    expect run_command("--no-search", input: input)
      == CommandResult { stdout: expected, stderr: root_warning(3) }
    expect run_command("--no-search -o out", input: input)
      == CommandResult { stderr: root_warning(3) }
    expect read_file("out") == expected

    expect run_command("--outgroup A", input: input).stderr == ""
    expect run_command("-s X", input: input) == lacks_species("X")
    expect run_command("", input: "{input}[&U]{input}") == needs_outgroup(4)
    expect run_command("-o no/out", input: input)
      == refusal(2, "\"no/out\": no such file or folder")
  })
}

test "a tree isn't doubtful if it or its block says that it's rooted" with scenarios {
  input = """
    #NEXUS
    begin trees; tree doubtful = (A,B,C); properties rooted=yes; tree t = (A,B,C); end;
    begin trees; tree doubtful = (A,B,C); tree t [&R] = (A,B,C); end;
    """
  with_tool(() => {
    expect run_command("", input: input).stderr == root_warning(2)
  })
}

test "the warning counts the model's doubtful roots, and changes nothing else" (
  sample: Sample,
  order: u32,
) with scenarios {
  count = sample.models().count(tree => tree is :fork(branches) and branches.size >= 3)
  marked = sample.written().lines().map(tree => "[&R] {tree}").join("")
  named = specimen_options(sample.some_species(order))
  with_tool(() => {
    arguments = each("", "--svg", named[..])
    expect run_command(arguments, input: sample.written(order)) == CommandResult {
      stdout: run_command(arguments, input: marked).stdout,
      stderr: root_warning(count),
    }
  })
}
