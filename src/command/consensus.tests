// The report's groups and counts, and the whole result against the model.
import server/scenarios { CommandResult, run_command }
import ../diagram { Diagram, drawn_groups, search_faults }
import ../read_report { read_report }
import ../samples { MajorityPercent, Sample }
import ./tool { shown_apart, three_trees, with_tool }
import ./trial { Trial, each_large_trial }

test "the report shows the ladder with its counts" with scenarios {
  expected = """
    Consensus of 3 trees of 5 species
    A group's number is how many trees have it. It needs 2 to be drawn (more than half).

    [root]
    ├─ [3]
    │  ├─ D
    │  └─ E
    └─ [3]
       ├─ C
       └─ [2]
          ├─ A
          └─ B

    """
  with_tool(() => {
    expect run_command("in") == CommandResult { stdout: expected }
    expect run_command("", input: "\u{feff}{three_trees}") == CommandResult { stdout: expected }

    strict = run_command("in --threshold 66.7").stdout
    expect strict.contains("It needs 3 to be drawn (at least 66.7%).")
      and not strict.contains("[2]")
  })
}

test "2 trees of 3 don't meet a threshold of 66.6667" with scenarios {
  input = """
    (((A,B),C),D);
    (((B,A),C),D);
    (((A,C),B),D);

    """
  expected = """
    Consensus of 3 trees of 4 species
    A group's number is how many trees have it. It needs 3 to be drawn (at least 66.6667%).

    [root]
    ├─ D
    └─ [3]
       ├─ A
       ├─ B
       └─ C

    """
  with_tool(() => {
    expect run_command("-t 66.6667 --no-search", input: input) == CommandResult { stdout: expected }
  })
}

test "a threshold below half gets a warning" with scenarios {
  with_tool(() => {
    expect run_command("in -t 0.95") == CommandResult {
      stdout: run_command("in").stdout,
      stderr: "fossil-tree: a threshold below 50 percent has no effect\n",
    }
  })
}

fn check_command(trial: Trial) {
  (trees, percent) = (trial.trees(), trial.percent)
  outcome = trial.run()
  aside = shown_apart(outcome)
  expect search_faults(trees, trial.named, aside, percent) == []

  trial.expect_diagram(Diagram.of(trees, aside, percent))
  expect read_report(trial.run("--no-search").stdout) == Diagram.of(trees, trial.named, percent)

  if not aside.is_empty() {
    expect outcome.stdout.lines()[2].words().filter_map(word => word.to_int()) == [
      aside.char_count(),
      drawn_groups(trees, aside, percent).size,
      drawn_groups(trees, "", percent).size,
    ]
  }
}

test "the whole command matches a plain model" (
  sample: Sample,
  percent: MajorityPercent,
  choice: u32?,
) with scenarios {
  named = choice.map(seed => sample.some_species(seed)) else ""
  with_tool(() => check_command(Trial { written: sample.models(), percent, named }))
}

test "the whole command matches the model with an outgroup, which may be named too" (
  sample: Sample,
  percent: MajorityPercent,
  choice: u32,
) with scenarios {
  (named, outgroup) = (sample.some_species(choice), sample.one_species(choice))
  with_tool(() => check_command(Trial { written: sample.models(), percent, named, outgroup }))
}

test "the whole command matches the model past 64 species or trees" with scenarios {
  set_time_limit(120s)
  large = each_large_trial()
  trial = each(
    Trial { ..large, named: large.last_species() },
    Trial { ..large, outgroup: large.last_species(), percent: 75 },
  )
  with_tool(() => check_command(trial))
}

test "the order of branches and trees changes nothing" (sample: Sample, order: u32) with scenarios {
  with_tool(() => {
    arguments = each("", "--svg", "-t 100 --outgroup A")
    first = run_command(arguments, input: sample.written())
    expect first.exit_code == 0
    expect run_command(arguments, input: sample.written(order)) == first
  })
}
