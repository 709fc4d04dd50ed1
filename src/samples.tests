// Trees for the other tests. Species are single letters, so a group can be written as "ABC".
import random
import ./consensus { Threshold }
import ./forest { Forest }
import ./groups { Group }
import ./newick

pub fn forest_of(text: Str) -> Forest { Forest.of(newick.read_trees(text)) }

pub fn letters(trees: Forest, group: Group) -> Text {
  group.members().map(species => trees.names[species]).join("")
}

pub fn group_of(trees: Forest, names: Str) -> Group {
  Group.of(names.chars.map(letter => trees.find("{letter}")))
}

// A threshold as the models take it, in whole percent. Any lower one would act as 50.
pub type MajorityPercent = Int where 50 <= it <= 100

pub fn threshold_of(percent: Int) -> Threshold { Threshold.units(percent * 10_000) }

// A plain model of a tree, which shares no code with the program.
pub type Model = leaf(Text) | fork(List<Model>)

pub fn Model.leaves(self) -> List<Text> {
  match self {
    :leaf(name) => [name]
    :fork(children) => children.flat_map(child => child.leaves()).sorted()
  }
}

// Lists the forks below the root.
pub fn Model.groups(self) -> List<Text> {
  :fork(children) = self else return []
  var found = List<Text>()
  for child in children {
    if child is :fork(_) { found.push(child.leaves().join("")) }
    found += child.groups()
  }

  found
}

pub fn Model.without(self, names: Str) -> Model? {
  match self {
    :leaf(name) => if names.contains(name) { none } else { self }
    :fork(children) => joined(children.filter_map(child => child.without(names)))
  }
}

fn joined(branches: [Model]) -> Model? {
  if branches.size > 1 { Model.fork(branches) } else { branches.first() }
}

// Picks the tree up by one leaf. `above` is the rest of the tree, which has been turned already.
pub fn Model.rooted_on(self, name: Str, above: Model? = none) -> Model {
  rest: List<Model> = if above is some(turned) { [turned] } else { [] }
  :fork(children) = self else return if rest.is_empty() { self } else { :fork([self] + rest) }
  at = children.find_where(child => child.leaves().has(name)) else panic("the tree has the leaf")
  children[at].rooted_on(name, joined(children[..at] + children[at + 1..] + rest))
}

// Writes the branches in a random order.
fn Model.written(self, edit rng: random.Rng) -> Text {
  match self {
    :leaf(name) => name
    :fork(children) => {
      var parts = children.map(child => child.written(edit rng))
      rng.shuffle(edit parts)
      "({parts.join(",")})"
    }
  }
}

fn Model.with_leaf(self, name: Str, edit rng: random.Rng) -> Model {
  choice = rng.below(8)
  if self is :fork(children) and choice > 0 {
    if choice == 1 { return :fork(children + [:leaf(name)]) }
    var changed = copy children
    at = rng.below(children.size)
    changed[at] = children[at].with_leaf(name, edit rng)
    return :fork(changed)
  }

  :fork([self, :leaf(name)])
}

type TreeCount = Int where 1 <= it <= 8
type FixedCount = Int where 1 <= it <= 9
type MovingCount = Int where 0 <= it <= 4

// Describes trees that agree on some species, and place each of the others at random.
pub data Sample { seed: u32, trees: TreeCount, fixed: FixedCount, moving: MovingCount }

pub fn Sample.models(self) -> List<Model> {
  var rng = random.new(@seed)
  grow(edit rng, @trees, split_letters("ACEGIKLMN"[..@fixed]), split_letters("BDFH"[..@moving]))
}

pub fn split_letters(names: Str) -> List<Text> { names.chars.map(letter => "{letter}") }

pub fn pairs_of(names: [Text]) -> List<Text> {
  List
    .filled_by(names.size, at => names[at + 1..].map(other => names[at] + other))
    .flat_map(row => row)
}

// The sample's trees, and as many more. In each, some pairs of species may have traded places.
pub fn Sample.trading_models(self) -> List<Model> {
  var rng = random.new(@seed), species = @models()[0].leaves()
  rng.shuffle(edit species)
  traders = species.first_items(2 + 2 * rng.below(3))
  (@models() + @models()).map(tree => {
    var traded = tree
    for at in 1..traders.size by 2 {
      if rng.below(2) == 0 { traded = traded.trading(traders[at - 1], traders[at]) }
    }

    traded
  })
}

pub fn Model.trading(self, a: Str, b: Str) -> Model {
  match self {
    :leaf(name) => :leaf(if name == a { b } else if name == b { a } else { name })
    :fork(children) => :fork(children.map(child => child.trading(a, b)))
  }
}

// Makes trees of any size, in which four species move. Chinese characters serve as the letters.
pub fn large_trees(seed: u32, tree_count: Size, species_count: u8) -> List<Model> {
  var rng = random.new(seed)
  var names = List.filled_by(
    species_count,
    at => "{Char.of(u32(0x4e00 + at)) else panic("it's a character")}",
  )
  rng.shuffle(edit names)
  grow(edit rng, tree_count, names[4..], names[..4])
}

fn grow(edit rng: random.Rng, tree_count: Size, fixed: [Text], moving: [Text]) -> List<Model> {
  var backbone = Model.leaf(fixed[0])
  for name in fixed[1..] { backbone = backbone.with_leaf(name, edit rng) }
  List.filled_by(tree_count, _ => {
    var tree = backbone
    for name in moving { tree = tree.with_leaf(name, edit rng) }
    tree
  })
}

// Each `order` writes the same trees, and their branches, in another order.
pub fn Sample.written(self, order: u32 = 0) -> Text { write_trees(@models(), order) }

pub fn write_trees(trees: [Model], order: u32 = 0) -> Text {
  var rng = random.new(order)
  var lines = trees.map(tree => "{tree.written(edit rng)};\n")
  rng.shuffle(edit lines)
  lines.join("")
}

// Picks about a third of the species, but never all of them.
pub fn Sample.some_species(self, choice: u32) -> Text {
  var rng = random.new(choice), species = @models()[0].leaves()
  species.remove(rng.below(species.size))
  species.filter(_ => rng.below(3) == 0).join("")
}

pub fn Sample.one_species(self, choice: u32) -> Text {
  species = @models()[0].leaves()
  species[Int(choice) % species.size]
}

pub fn pick(choices: [Str], edit rng: random.Rng) -> Text { choices[rng.below(choices.size)] }

pub fn in_any_capitals(text: Str, edit rng: random.Rng) -> Text {
  text.chars.map(c => pick(["{c}".lower_ascii(), "{c}".upper_ascii()], edit rng)).join("")
}

// Writes a comment that has this item among others, which only look like marks and weights.
pub fn comment_with(item: Str, edit rng: random.Rng) -> Text {
  others = [
    "",
    "Units=1",
    "Rate=1",
    "Width 2",
    "U=1",
    "R U",
    "note=龙",
    `set={A,U,R,W=7,B}`,
    `sets={{A,B},U,R,W 7,{C}}`,
    `note="a,U,R,W=7,b"`,
    `notes={"}",U,R,W=7,B}`,
    `note="{"`,
  ]
  var items = List.filled_by(rng.below(4), _ => pick(others, edit rng))
  items.insert(rng.below(items.size + 1), item)
  gaps = ["", "", " ", "\t", "\r\n "]
  spaced = items.map(one => "{pick(gaps, edit rng)}{one}{pick(gaps, edit rng)}")
  in_any_capitals("[&{spaced.join(",")}]", edit rng)
}
