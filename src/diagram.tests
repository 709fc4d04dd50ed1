// What a reader should see, worked out from the plain trees. It shares no code with the program.
import ./samples { Model, pairs_of, split_letters }

// The label is a species' name or a group's count, and the root has none. The top branch is first.
// `clades` has the names on the branch, such as "Abidae (3)".
pub data Twig { label: Text, branches: List<Twig>, clades: List<Text> = [] }

// `homes` is sorted, and has a line such as "XY beside AB 2" for each home of each box.
pub data Diagram {
  tree: Twig,
  homes: List<Text>,
  unplaced: List<Text> = [],
  specimen_clades: Map<Text, List<Text>> = Map(),  // lines such as "Abidae in 2 of 5"
}

pub fn Twig.letters(self) -> Text {
  if @branches.is_empty() { return @label }
  @branches.flat_map(branch => split_letters(branch.letters())).sorted().join("")
}

pub fn Diagram.specimens(self) -> Text {
  Set.of(@homes.flat_map(home => split_letters(home.cut(' ').0))).keys().sorted().join("")
}

// Returns the groups to draw and their counts, once the species that are `aside` are cut out.
pub fn drawn_groups(trees: [Model], aside: Str, percent: Int) -> Map<Text, Int> {
  var counts = Map<Text, Int>()
  for tree in trees.filter_map(tree => tree.without(aside)) {
    for group in tree.groups() { counts.increment(group) }
  }

  counts.retain((_, count) => count > trees.size - count and 100 * count / trees.size >= percent)
  counts
}

pub fn Diagram.of(trees: [Model], aside: Str, percent: Int = 50) -> Diagram {
  counts = drawn_groups(trees, aside, percent)
  species = trees[0].leaves().filter(name => not aside.contains(name))
  nodes = Set.of(species + counts.keys() + [species.join("")])
    .keys()
    .sorted_by(node => (node.char_count(), node[..]))

  var boxes = Map<List<Text>, Text>()
  for specimen in trees[0].leaves().filter(name => aside.contains(name)) {
    backbones = trees.filter_map(tree => tree.without(aside.replace(specimen, "")))
    boxes.get_or_insert(backbones.map(tree => home(tree, specimen, nodes)), "").add(specimen)
  }

  var homes = List<Text>()
  for places, specimens in boxes {
    for place in Set.of(places) {
      homes.push("{specimens} {place} {places.count(other => other == place)}")
    }
  }

  Diagram { tree: twig(species.join(""), nodes, counts), homes: homes.sorted() }
}

fn holds(group: Str, part: Str) -> Bool { part.chars.all(letter => group.contains("{letter}")) }

// `nodes` has the smallest first.
fn twig(node: Str, nodes: [Text], counts: Map<Text, Int>) -> Twig {
  if node.char_count() == 1 { return Twig { label: node, branches: [] } }
  inside = nodes.filter(other => other != node and holds(node, other))
  largest = inside.filter(part => not inside.any(other => other != part and holds(other, part)))
  Twig {
    label: counts.get(node).map(count => "{count}") else "",
    branches: largest.map(part => twig(part, inside, counts)),
  }
}

fn home(tree: Model, specimen: Str, nodes: [Text]) -> Text {
  branches = siblings(tree, specimen)
  relatives = Model.fork(branches).leaves().join("")
  node = nodes.first_where(node => holds(node, relatives)) else panic("the root holds them all")
  if branches.size == 1 and node == relatives { "beside {node}" } else { "within {node}" }
}

// Returns the other branches of the fork that the leaf hangs from.
fn siblings(tree: Model, name: Str) -> List<Model> {
  :fork(children) = tree else return []
  if children.has(:leaf(name)) { return children.filter(child => child != :leaf(name)) }
  children.flat_map(child => siblings(child, name))
}

// Lists what's wrong with taking out the species that are `aside`, by the rules in NOTES.md.
pub fn search_faults(trees: [Model], named: Str, aside: Str, percent: Int) -> List<Text> {
  free = trees[0].leaves().filter(name => not named.contains(name))
  found = free.filter(name => aside.contains(name))
  reached = clarity(trees, aside, percent)
  var faults = List<Text>()
  if not holds(aside, named) { faults.push("a named specimen is in the tree") }
  if 2 * found.size >= free.size { faults.push("half the species are out") }
  if not found.is_empty() and reached <= clarity(trees, named, percent) {
    faults.push("nothing was gained")
  }

  for name in free {
    if found.has(name) {
      if clarity(trees, aside.replace(name, ""), percent) >= reached {
        faults.push("{name} could go back")
      }
    } else if 2 * (found.size + 1) < free.size and clarity(trees, aside + name, percent) > reached {
      faults.push("{name} should be out")
    }
  }

  faults
}

// Lists the pairs that would make the result clearer by leaving too, if the limit has room for
// them.
pub fn missed_pairs(trees: [Model], aside: Str, percent: Int) -> List<Text> {
  species = trees[0].leaves()
  if 2 * (aside.char_count() + 2) >= species.size { return [] }

  reached = clarity(trees, aside, percent)
  pairs_of(species.filter(name => not aside.contains(name)))
    .filter(pair => clarity(trees, aside + pair, percent) > reached)
}

// Lists what's wrong with taking out those that are `aside` when some species are `kept`. `usual`
// is those that are out when none is.
pub fn keeping_faults(
  trees: [Model],
  named: Str,
  kept: Str,
  usual: Str,
  aside: Str,
  percent: Int,
) -> List<Text> {
  others = split_letters(usual).filter(name => not kept.contains(name)).join("")
  found = split_letters(others).filter(name => not named.contains(name))
  var faults = List<Text>()
  if not holds(aside, named) { faults.push("a named specimen is in the tree") }
  if split_letters(kept).any(name => aside.contains(name)) { faults.push("a kept species is out") }
  if not holds(usual, aside) { faults.push("another species left the tree") }
  if aside != others and found.all(name => blurs(trees, name, others, percent)) {
    faults.push("the others aren't out as usual")
  }

  for name in found {
    if blurs(trees, name, aside, percent) != aside.contains(name) {
      faults.push("{name} is on the wrong side")
    }
  }

  faults
}

// Whether the result is less clear with this species in than out, while the rest stay as they are.
fn blurs(trees: [Model], name: Str, aside: Str, percent: Int) -> Bool {
  clarity(trees, aside.replace(name, ""), percent) < clarity(trees, aside + name, percent)
}

pub fn clarity(trees: [Model], aside: Str, percent: Int) -> Int {
  drawn_groups(trees, aside, percent).values().sum()
}
