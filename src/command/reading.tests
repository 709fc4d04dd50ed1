// Input that's joined, damaged, numbered or weighted.
import random
import server/scenarios { CommandResult, run_command, write_file }
import ../samples { Sample, comment_with, pick }
import ./tool { refusal, with_tool }

test "files that each begin with a byte-order mark may be joined" with scenarios {
  file = each("(A,B);", "#NEXUS begin data; end; begin trees; tree t = (A,B); end;")
  with_tool(() => {
    expect run_command("", input: "\u{feff}{file}\n".repeat(2)).stdout
      .starts_with("Consensus of 2 trees of 2 species")
  })
}

test "each block's numbers go by its own link, translation or file" with scenarios {
  input = """
    #NEXUS
    begin taxa; title Skulls; dimensions ntax=4; taxlabels A B C D; end;
    begin taxa; title Limbs; dimensions ntax=4; taxlabels D C B A; end;
    begin trees; link taxa = skulls; tree a = (((1,2),3),4); end;
    begin trees; translate 1 B, 2 A, 3 C, 4 D; tree b = (((1,2),3),4); end;
    begin trees; tree c = (((1,2),3),4); end;
    #NEXUS
    begin trees; tree d = (((A,B),D),C); end;

    """
  expected = """
    Consensus of 4 trees of 4 species
    A group's number is how many trees have it. It needs 3 to be drawn (more than half).

    [root]
    ├─ C
    ├─ D
    └─ [3]
       ├─ A
       └─ B

    """
  with_tool(() => {
    expect run_command("--no-search", input: input) == CommandResult { stdout: expected }
  })
}

test "a NEXUS file that was cut short gives no result" with scenarios {
  with_tool(() => {
    expect run_command(
      "",
      input: "#NEXUS\nbegin trees;\ntree a = ((A,B),C);\ntree b = ((A,B),C);\n",
    ) == refusal(1, "line 4, column 20: expected END; to close the block")
  })
}

test "labels, lengths and marks in the wrong place are ignored" with scenarios {
  input = """
    (('Ann''s find':0.1,T._rex:2e-1)95:1[&U],C)'root [&U]':0.5[&W 2];

    """
  expected = """
    Consensus of 1 tree of 3 species
    A group's number is how many trees have it. It needs 1 to be drawn (more than half).

    [root]
    ├─ C
    └─ [1]
       ├─ Ann's find
       └─ T. rex

    """
  with_tool(() => {
    expect run_command("", input: input) == CommandResult { stdout: expected }
  })
}

test "a species that a tree lacks is named" with scenarios {
  with_tool(() => {
    write_file("trees.tre", "((A,B),(C,Troodon));\n((A,B),C);\n")
    expect run_command("trees.tre") == refusal(1, "tree 2 lacks \"Troodon\", which tree 1 has")
  })
}

// Changes one byte of a valid input, or truncates the input there.
test "damaged input is read or refused" (position: u16, new_byte: u8?) with scenarios {
  valid = each(
    "[note] (('A a':1,B_b)9:2.5,C,D);((C,B_b),'A a',D);",
    "#NEXUS begin taxa; taxlabels A B; end; begin trees; translate x 'A'; tree t=(x,2); end;",
  )
  var input = copy valid.bytes
  index = Int(position) % input.size
  if new_byte is some(byte) { input[index] = byte } else { input.truncate(index) }
  with_tool(() => {
    write_file("damaged", input)
    outcome = run_command("damaged")
    expect outcome.exit_code == if outcome.stdout.is_empty() { 1 } else { 0 }
  })
}

test "a TAXA block with more names than its NTAX gives no result" with scenarios {
  input = """
    #NEXUS
    begin taxa; dimensions ntax=4; taxlabels New specimen Allosaurus Troodon Velociraptor; end;
    begin trees; tree a = [&R] ((1,2),(3,4)); end;

    """
  with_tool(() => {
    expect run_command("", input: input)
      == refusal(1, "line 2, column 88: NTAX is 4, but this TAXA block has 5 names")
  })
}

test "a number that stands for no species gives no result" with scenarios {
  translated = "#NEXUS\nbegin trees; translate 1 A, 2 B; tree t=(1,(2,37)); end;\n"
  from_zero = """
    #NEXUS
    begin taxa; dimensions ntax=4; taxlabels A B C D; end;
    begin trees; tree a = [&R] ((0,1),(2,3)); end;

    """
  with_tool(() => {
    expect run_command("", input: translated)
      == refusal(1, "line 2, column 41: this tree's species 37 isn't in TRANSLATE or TAXLABELS")
    expect run_command("", input: from_zero)
      == refusal(1, "line 3, column 22: this tree's species 0 isn't in TRANSLATE or TAXLABELS")
  })
}

test "trees with different weights give no result" with scenarios {
  probabilities = """
    #NEXUS
    begin trees;
    translate 1 A, 2 B, 3 C, 4 O;
    tree tree_1 [p = 0.900, P = 0.900] = [&W 0.900000] (((1,2),3),4);
    tree tree_2 [p = 0.060, P = 0.960] = [&W 0.060000] (((1,3),2),4);
    tree tree_3 [p = 0.040, P = 1.000] = [&W 0.040000] ((1,3),(2,4));
    end;

    """
  reason = "and weighted trees can't be counted"
  with_tool(() => {
    expect run_command("--outgroup O", input: probabilities)
      == refusal(1, "tree 2 has weight 0.060000 but tree 1 has 0.900000, {reason}")
    expect run_command("", input: "[&W 0.9]((A,B),C);" + "[&W 0.05]((A,C),B);".repeat(2))
      == refusal(1, "tree 2 has weight 0.05 but tree 1 has 0.9, {reason}")
    expect run_command("", input: "(A,B); [&W 1](A,B); [&W=1.0](A,B);")
      == refusal(1, "tree 3 has weight 1.0 but tree 1 has 1, {reason}")
  })
}

test "trees with equal weights count once each, and may use some of the listed species"
    with scenarios {
  input = """
    #NEXUS
    begin taxa; dimensions ntax=5; taxlabels New_specimen Allosaurus Troodon 5027 Velociraptor; end;
    begin trees;
    tree a = [&R] [&W 1/2] ((1,2),(3,5027));
    tree b = [&set=\{A,U,B}, w=1/2 ] ((2,1),(4,3));
    end;

    """
  expected = """
    Consensus of 2 trees of 4 species
    A group's number is how many trees have it. It needs 2 to be drawn (more than half).

    [root]
    ├─ [2]
    │  ├─ 5027
    │  └─ Troodon
    └─ [2]
       ├─ Allosaurus
       └─ New specimen

    """
  with_tool(() => {
    expect run_command("", input: input) == CommandResult { stdout: expected }
  })
}

// Puts the weight at any place before the branches, and another where it doesn't count.
fn weighted_tree(tree: Str, weight: Str, in_nexus: Bool, edit rng: random.Rng) -> Text {
  item: Text = if weight.is_empty() {
    ""
  } else {
    "W{pick([" ", "=", " = ", "\t"], edit rng)}{weight}"
  }

  var parts: List<Text> = ["[W 7]"]
  if in_nexus { parts += [pick(["tree ", "utree "], edit rng), "t", "="] }
  parts.insert(rng.below(parts.size + 1), comment_with(item, edit rng))
  parts.join("") + tree.replace(")", pick([")", ")[&W 7]"], edit rng))
}

test "trees are counted just if their weights are all written alike" (
  sample: Sample,
  in_nexus: Bool,
  seed: u32,
) with scenarios {
  var rng = random.new(seed)
  choices = ["", "", "1", "1.0", "0.5", "1/2", "0.50", "0", "5e-1"]
  (usual, other) = (pick(choices, edit rng), pick(choices, edit rng))
  trees = sample.written().lines().map(tree => "{tree}")
  weights = trees.map(_ => if rng.below(3) == 0 { other } else { usual })
  var input = List
    .filled_by(trees.size, at => weighted_tree(trees[at], weights[at], in_nexus, edit rng))
    .join("\n")
  if in_nexus { input = "#NEXUS begin trees; {input} end;" }

  with_tool(() => {
    outcome = run_command("--outgroup A", input: input)
    if Set.of(weights.map(weight => if weight.is_empty() { "1" } else { weight })).size == 1 {
      expect outcome == run_command("--outgroup A", input: sample.written())
    } else {
      expect outcome.exit_code == 1 and outcome.stdout == "" and outcome.stderr.contains("weight")
    }
  })
}
