// Runs the real main on a simulated machine, for the tests of the whole command.
import server/scenarios { CommandResult, run_command, write_file }
import ../main
import ../read_report { read_report }

pub const three_trees = "(((A,B),C),(D,E));\n((E,D),(C,(B,A)));\n(((A,C),B),(D,E));\n"
pub const two_pairs = "((A,B),(C,D));\n"

pub fn with_tool(scene: fn()) {
  scenarios.run(main.main, autostart: false, files: [("in", three_trees)], scene)
}

pub fn refusal(exit_code: u8, message: Str) -> CommandResult {
  CommandResult { exit_code, stderr: "fossil-tree: {message}\n" }
}

pub fn needs_outgroup(tree: Int) -> CommandResult {
  refusal(1, "tree {tree} is marked as unrooted, so name a species with --outgroup")
}

pub fn lacks_species(name: Str) -> CommandResult {
  refusal(1, "the trees have no species called \"{name}\"")
}

// Returns the letters of the specimens in a report.
pub fn shown_apart(outcome: CommandResult) -> Text { read_report(outcome.stdout).specimens() }

pub fn run_with_clades(arguments: Str, clades: Str, input: Str) -> CommandResult {
  write_file("clades.txt", clades)
  run_command("--clades clades.txt {arguments}", input: input)
}
