// A plain model of named clades, as README.md defines them. It shares no code with the program.
import random
import ./diagram { Diagram, Twig }
import ./samples { Model, split_letters }

// `outside` is empty if the definition has no ~.
pub data Taxon { name: Text, inside: List<Text>, outside: List<Text> }

// Makes up to eight definitions, whose names aren't in alphabetical order.
pub fn some_taxa(take species: List<Text>, seed: u32) -> List<Taxon> {
  if species.size < 2 { return [] }
  var rng = random.new(seed)
  split_letters("qzakwbmc"[..8 - rng.below(9)]).map(letter => {
    rng.shuffle(edit species)
    count = min(2 + rng.below(3), species.size)
    split = 1 + rng.below(count)
    Taxon { name: "{letter}idae", inside: species[..split], outside: species[split..count] }
  })
}

pub fn write_taxa(taxa: [Taxon]) -> Text {
  var text = ""
  for taxon in taxa {
    tilde = if taxon.outside.is_empty() { "" } else { " ~ " }
    text.add("{taxon.name} = {taxon.inside.join(", ")}{tilde}{taxon.outside.join(", ")}\n")
  }

  text
}

// Returns the clade's species in this tree. There are none if the tree lacks it.
fn Taxon.members(self, tree: Model) -> List<Text> {
  leaves = tree.leaves()
  if not @inside.all(name => leaves.has(name)) { return [] }
  if not @outside.is_empty() and not @outside.any(name => leaves.has(name)) { return leaves }

  :fork(children) = tree else return []
  lower = children.flat_map(child => @members(child))
  if lower.is_empty() and @outside.is_empty() { leaves } else { lower }
}

// Returns the letters of the tip or fork that gets the name, and how many trees agree.
pub fn Taxon.place(self, trees: [Model], aside: Str, percent: Int) -> (Text, Int)? {
  rests = trees.map(tree => @members(tree).filter(name => not aside.contains(name)).join(""))
  for rest in rests {
    count = rests.count(other => other == rest)
    if rest != "" and count > trees.size - count and 100 * count / trees.size >= percent {
      return (rest, count)
    }
  }

  none
}

pub fn Taxon.trees_with(self, specimen: Str, trees: [Model]) -> Int {
  trees.count(tree => @members(tree).has(specimen))
}

// Adds the clades to the diagram that these trees have without them, and changes nothing else.
pub fn named_diagram(taxa: [Taxon], trees: [Model], aside: Str, percent: Int = 50) -> Diagram {
  var diagram = Diagram.of(trees, aside, percent)
  for taxon in taxa {
    match taxon.place(trees, aside, percent) {
      some((letters, count)) => add_name(edit diagram.tree, letters, "{taxon.name} ({count})")
      none => diagram.unplaced.push(taxon.name)
    }
  }

  for specimen in split_letters(aside) {
    var lines = List<Text>()
    counts = taxa.map(taxon => taxon.trees_with(specimen, trees))
    for count in reverse 1..trees.size + 1 {
      for at, taxon in taxa {
        if counts[at] == count { lines.push("{taxon.name} in {count} of {trees.size}") }
      }
    }

    diagram.specimen_clades[specimen] = if lines.is_empty() { ["none"] } else { lines }
  }

  diagram
}

fn add_name(edit twig: Twig, letters: Str, name: Str) {
  if twig.letters() == letters { twig.clades.push(name) }
  for edit branch in twig.branches { add_name(edit branch, letters, name) }
}
