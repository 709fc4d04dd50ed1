// Decides where each part of the diagram goes, in pixels from its top left corner.
import unicode
import ./homes { Home, Wanderer }
import ./ladder { Ladder, NodeId }
import ./palette { specimen_colors }
import ./summary { Summary }

pub const name_font = 14
pub const small_font = 11
pub const clade_font = 12
pub const name_gap = 7  // between a branch's tip and its name
pub const badge_height = 16
const row_height = 28
const badge_gap = 4
const box_padding = 10
const box_line_height = 18
const box_gap = 14
const listing_line_height = 16
const listing_gap = 6  // above a listing
const listing_indent = 10
const gutter = 50  // between the boxes and the tree

// A line of text, and where its baseline begins.
pub data Label { x: Int, baseline: Int, text: Text }

// The horizontal line that leads to a node. A fork or a name is at its right end.
pub data Branch { left: Int, right: Int, y: Int }

// The count at one of a wanderer's homes, and its center.
pub data Badge { wanderer: Size, home: Home, x: Int, y: Int }

// A wanderer's names, with a caption and any clades below them. The labels' baselines count from
// the box's top. Boxes are left of the root, so their lines cross no species' name.
pub data SpecimenBox {
  top: Int = 0,
  width: Int,
  height: Int,
  letter: Label? = none,
  names: List<Label>,
  caption: Label,
  clades: List<Label>,
}

// A heading with clades below it.
data Listing { heading: Text, items: List<Text> }

pub data Layout {
  branches: List<Branch>,    // one for each of the ladder's nodes
  boxes: List<SpecimenBox>,  // one for each wanderer
  badges: List<Badge>,
  unplaced: List<Label>,  // below the tree, clear of the dashed lines
  width: Int,
  height: Int,
}

// The viewer chooses the font, so this is a generous estimate.
pub fn text_width(text: Str, font_size: Int) -> Int {
  tenths = text.char_list().sum(c => match c {
    'M' | 'W' | 'm' | 'w' | '@' | '%' => 10
    'A'..='Z' => 8
    ' '..='~' => 6
    else => 8 * unicode.char_width(c)
  })

  (tenths * font_size).ceil_div(10)
}

// A clade's name is hemmed in, so this allows for letters as wide as Æ and Ж too.
pub fn clade_width(text: Str) -> Int {
  text_width(text, clade_font) + text.char_list().count(c => c > '~') * clade_font / 4
}

fn Listing.width(self) -> Int {
  max(clade_width(@heading), @items.map(item => listing_indent + clade_width(item)).max() else 0)
}

fn Listing.height(self) -> Int { listing_gap + (@items.size + 1) * listing_line_height }

fn Listing.labels(self, x: Int, top: Int) -> List<Label> {
  var baseline = top + listing_gap + listing_line_height
  var labels: List<Label> = [Label { x, baseline, text: @heading }]
  for item in @items {
    baseline += listing_line_height
    labels.push(Label { x: x + listing_indent, baseline, text: item })
  }

  labels
}

// What a box says below its caption.
fn box_listings(summary: Summary, wanderer: Wanderer) -> List<Listing> {
  if summary.clades is none { return [] }
  wanderer.members.members().map(specimen => {
    items = summary.clades_of(specimen)
      .map(tally => "{tally.name} in {tally.count} of {summary.tree_count}")
    Listing {
      heading: "Clades of {summary.names[specimen]}:",
      items: if items.is_empty() { ["none"] } else { items },
    }
  })
}

fn footer(summary: Summary) -> Listing? {
  items = summary.unplaced_clades()
  if items.is_empty() { none } else { Listing { heading: "Not placed:", items } }
}

pub fn has_letters(summary: Summary) -> Bool { summary.wanderers.size > specimen_colors.size }

// Counts from 0, as a to z, then aa, ab and so on.
fn letter_at(position: Size) -> Text {
  last = Char(u8('a') + u8(position % 26))
  if position < 26 { "{last}" } else { "{letter_at(position / 26 - 1)}{last}" }
}

// There's room for any box's letter and a space after it, if the boxes have letters.
fn letter_room(summary: Summary, font_size: Int) -> Int {
  if not has_letters(summary) { return 0 }
  text_width("m".repeat(letter_at(summary.wanderers.size - 1).size) + " ", font_size)
}

// There's room for the largest possible count.
fn count_width(summary: Summary) -> Int { text_width("{summary.tree_count}", small_font) + 10 }

pub fn badge_width(summary: Summary) -> Int {
  letter_room(summary, small_font) + count_width(summary)
}

pub fn Layout.of(summary: Summary) -> Layout {
  residents = homes_by_node(summary)
  filled = summary.wanderers.map(wanderer => fill_box(summary, wanderer))
  box_width = filled.map(box => box.width).max() else 0
  branches = place_branches(
    summary,
    residents,
    if summary.wanderers.is_empty() { 0 } else { box_width + gutter },
  )
  boxes = place_boxes(summary, filled, branches, box_width)

  species = summary.names_in(summary.ladder.nodes[summary.ladder.root()].members)
  tips = branches[0].right  // The first node is a species.
  var height = species.size * row_height
  for box in boxes { height = max(height, box.top + box.height) }

  var width = tips + name_gap + widest(species, name_font)
  var unplaced = List<Label>()
  if footer(summary) is some(listing) {
    top = height + row_height / 2
    unplaced = listing.labels(0, top)
    width = max(width, listing.width())
    height = top + listing.height()
  }

  Layout {
    badges: place_badges(residents, branches, badge_width(summary)),
    branches,
    boxes,
    unplaced,
    width,
    height,
  }
}

pub fn widest(texts: [Text], font_size: Int) -> Int {
  texts.map(text => text_width(text, font_size)).max() else 0
}

// A wanderer's position in the summary, and one of its homes.
type Resident = (Size, Home)

// Lists each node's homes from left to right. Those within a fork come last, so as to be on it.
fn homes_by_node(summary: Summary) -> List<List<Resident>> {
  var residents = List.filled(summary.ladder.nodes.size, List<Resident>())
  for index, wanderer in summary.wanderers {
    for home in wanderer.homes { residents[home.place.node].push((index, home)) }
  }

  for edit here in residents {
    here.sort_by(((_, home)) => home.place.attachment is :within)
  }

  residents
}

// A branch is as long as its count, clades and badges need, and then the tips are lined up.
fn place_branches(summary: Summary, residents: [List<Resident>], left: Int) -> List<Branch> {
  ladder = summary.ladder
  slot = badge_width(summary) + badge_gap
  var branches = heights(ladder).map(y => Branch { left, right: left, y }), tips = left
  for step in ladder.outline() {
    right =
      branches[step.node].left + label_room(summary, step.node) + residents[step.node].size * slot
    branches[step.node].right = right
    for child in ladder.children[step.node] { branches[child].left = right }
    tips = max(tips, right)
  }

  for node in 0..branches.size {
    if ladder.is_leaf(node) { branches[node].right = tips }
  }

  branches
}

// Each species has a row, and a fork is halfway between its outermost branches.
fn heights(ladder: Ladder) -> List<Int> {
  var ys = List.filled(ladder.nodes.size, 0)
  for row, step in ladder.outline().filter(step => ladder.is_leaf(step.node)) {
    ys[step.node] = row * row_height + row_height / 2
  }

  for node, children in ladder.children {
    if children.first() is some(top) and children.last() is some(bottom) {
      ys[node] = (ys[top] + ys[bottom]) / 2
    }
  }

  ys
}

// Returns how far along a branch its count begins, which clears a badge on the fork before it.
pub fn count_indent(summary: Summary) -> Int { badge_width(summary).ceil_div(2) + 2 }

fn count_room(summary: Summary) -> Int { count_indent(summary) + count_width(summary) }

// Returns how far along a branch its clades' names begin, which is past any count.
pub fn clade_indent(summary: Summary, node: NodeId) -> Int {
  if summary.ladder.is_group(node) { count_room(summary) } else { count_indent(summary) }
}

fn label_room(summary: Summary, node: NodeId) -> Int {
  label = summary.clade_label(node) else return count_room(summary)
  clade_indent(summary, node) + clade_width(label) + badge_gap
}

fn place_badges(residents: [List<Resident>], branches: [Branch], width: Int) -> List<Badge> {
  var badges = List<Badge>()
  for node, here in residents {
    var x = branches[node].right
    if here.all(((_, home)) => home.place.attachment is :beside) { x -= width / 2 + badge_gap }
    for (wanderer, home) in reverse here {
      badges.push(Badge { wanderer, home, x, y: branches[node].y })
      x -= width + badge_gap
    }
  }

  badges
}

// Makes a box that's just large enough for its lines, with room for a letter before them.
fn fill_box(summary: Summary, wanderer: Wanderer) -> SpecimenBox {
  x = box_padding + letter_room(summary, name_font)
  specimens = summary.names_in(wanderer.members)
  var names = List<Label>(), bottom = 0
  for name in specimens {
    bottom += box_line_height
    names.push(Label { x, baseline: bottom + 1, text: name })
  }

  bottom += box_line_height
  caption = Label { x, baseline: bottom, text: wanderer.caption() }

  var width = max(widest(specimens, name_font), text_width(caption.text, small_font))
  var clades = List<Label>()
  for listing in box_listings(summary, wanderer) {
    clades += listing.labels(x, bottom)
    width = max(width, listing.width())
    bottom += listing.height()
  }

  SpecimenBox {
    width: x + width + box_padding,
    height: bottom + box_padding,
    names,
    caption,
    clades,
  }
}

// Each box is a little below the average of its homes, or lower if another box is there, so that
// its lines tend to slant across the branches.
fn place_boxes(
  summary: Summary,
  take boxes: List<SpecimenBox>,
  branches: [Branch],
  width: Int,
) -> List<SpecimenBox> {
  for index, wanderer in summary.wanderers {
    edit box = boxes[index]
    middle =
      wanderer.homes.sum(home => branches[home.place.node].y * home.count) / summary.tree_count
    box.top = middle + 2 * row_height - box.height / 2
    box.width = width
  }

  var free = 0
  for position, index in List.filled_by(boxes.size, at => at).sorted_by(at => boxes[at].top) {
    edit box = boxes[index]
    box.top = max(box.top, free)
    if has_letters(summary) {
      box.letter = Label { ..box.names[0], x: box_padding, text: letter_at(position) }
    }

    free = box.top + box.height + box_gap
  }

  boxes
}
