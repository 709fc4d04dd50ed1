// Runs the command on generated trees, and compares what it shows with the plain models.
import server/scenarios { CommandResult, run_command, write_file }
import ../diagram { Diagram }
import ../naming { named_diagram, some_taxa, write_taxa }
import ../read_picture { read_picture }
import ../read_report { read_report }
import ../samples { Model, large_trees, write_trees }

// A run of the command on generated trees, which the models can work out too.
pub data Trial {
  written: List<Model>,  // as they're written, before any rooting
  percent: Int = 50,
  named: Text = "",  // the letters to give to --specimen
  outgroup: Text? = none,
  seed: u32 = 0,  // for the order of the trees and branches, and anything else that's random
}

// Tries sizes on each side of a word, which holds 64 of a Group's species or of the search's trees.
pub fn each_large_trial() -> Trial {
  (tree_count, species_count) = each((3, 64), (4, 65), (3, 131), (70, 10))
  seed = u32(each(1, 2, 3))
  Trial { written: large_trees(seed, tree_count, u8(species_count)), seed }
}

pub fn Trial.species(self) -> List<Text> { @written[0].leaves() }

pub fn Trial.last_species(self) -> Text { @species()[@species().size - 1] }

// Returns the trees as they should be counted.
pub fn Trial.trees(self) -> List<Model> {
  outgroup = @outgroup else return @written
  @written.map(tree => tree.rooted_on(outgroup))
}

// Gives the command these options too, `after` and `before` the trial's own.
pub fn Trial.run(self, after: Str = "", before: Str = "") -> CommandResult {
  rooting = @outgroup.map(name => "--outgroup {name}") else ""
  run_command(
    "{before} -t {@percent} {specimen_options(@named)} {rooting} {after}",
    input: write_trees(@written, @seed),
  )
}

pub fn specimen_options(letters: Str) -> Text { letters.chars.map(name => "-s {name}").join(" ") }

// Reads back both the report and the picture.
pub fn Trial.expect_diagram(self, expected: Diagram, options: Str = "") {
  expect read_report(@run(options).stdout) == expected
  expect read_picture(@run("{options} --svg").stdout) == expected
}

// Defines some clades, and expects the model's diagram with those that are `aside` shown apart.
pub fn Trial.expect_named_diagram(self, aside: Str, options: Str = "") {
  taxa = some_taxa(@species(), @seed)
  write_file("clades.txt", write_taxa(taxa))
  @expect_diagram(named_diagram(taxa, @trees(), aside, @percent), "--clades clades.txt {options}")
}
