// A plain model of named clades, from the ticket's words. It shares no code with the program.
import random
import ./samples { Model, split_letters }

// `outside` is empty if the definition has no ~.
pub data Taxon { name: Text, inside: List<Text>, outside: List<Text> }

// Makes up to eight definitions, whose names aren't in alphabetical order.
pub fn some_taxa(take species: List<Text>, seed: u32) -> List<Taxon> {
  if species.size < 2 { return [] }
  var rng = random.new(seed)
  split_letters("qzakwbmc"[..8 - rng.below(9)]).map(letter => {
    rng.shuffle(edit species)
    count = min(2 + rng.below(3), species.size)
    split = 1 + rng.below(count)
    Taxon { name: "{letter}idae", inside: species[..split], outside: species[split..count] }
  })
}

pub fn write_taxa(taxa: [Taxon]) -> Text {
  var text = ""
  for taxon in taxa {
    tilde = if taxon.outside.is_empty() { "" } else { " ~ " }
    text.add("{taxon.name} = {taxon.inside.join(", ")}{tilde}{taxon.outside.join(", ")}\n")
  }

  text
}

// Returns the clade's species in this tree. There are none if the tree lacks it.
fn Taxon.members(self, tree: Model) -> List<Text> {
  leaves = tree.leaves()
  if not @inside.all(name => leaves.has(name)) { return [] }
  if not @outside.is_empty() and not @outside.any(name => leaves.has(name)) { return leaves }

  :fork(children) = tree else return []
  lower = children.flat_map(child => @members(child))
  if lower.is_empty() and @outside.is_empty() { leaves } else { lower }
}

// Returns the letters of the tip or fork that gets the name, and how many trees agree.
pub fn Taxon.place(self, trees: [Model], aside: Str, percent: Int) -> (Text, Int)? {
  rests = trees.map(tree => @members(tree).filter(name => not aside.contains(name)).join(""))
  for rest in rests {
    count = rests.count(other => other == rest)
    if rest != "" and count > trees.size - count and 100 * count / trees.size >= percent {
      return (rest, count)
    }
  }

  none
}

pub fn Taxon.trees_with(self, specimen: Str, trees: [Model]) -> Int {
  trees.count(tree => @members(tree).has(specimen))
}
