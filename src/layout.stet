// Decides where each part of the diagram goes, in pixels from its top left corner.
import unicode
import ./ladder { Ladder }
import ./summary { Summary }

pub const name_font = 14
pub const small_font = 11
pub const name_gap = 7  // between a branch's tip and its name
const row_height = 28

// The horizontal line that leads to a node. A fork or a name is at its right end.
pub data Branch { left: Int, right: Int, y: Int }

// There's one branch for each of the ladder's nodes.
pub data Layout { branches: List<Branch>, width: Int, height: Int }

// The viewer chooses the font, so this is a generous estimate.
pub fn text_width(text: Str, font_size: Int) -> Int {
  tenths = text.char_list().sum(c => match c {
    'M' | 'W' | 'm' | 'w' | '@' | '%' => 10
    'A'..='Z' => 8
    ' '..='~' => 6
    else => 8 * unicode.char_width(c)
  })

  (tenths * font_size).ceil_div(10)
}

pub fn Layout.of(summary: Summary) -> Layout {
  branches = place_branches(summary)
  tips = branches[0].right  // The first node is a species.
  longest_name =
    summary.names.map(name => text_width(name, name_font)).max() else panic("a tree has a species")
  rows = summary.ladder.nodes[summary.ladder.root()].members.count()
  Layout { branches, width: tips + name_gap + longest_name, height: rows * row_height }
}

// A branch is as long as its labels need, and then the tips are lined up.
fn place_branches(summary: Summary) -> List<Branch> {
  ladder = summary.ladder
  length = text_width("{summary.tree_count}", small_font) + 18
  var branches = heights(ladder).map(y => Branch { left: 0, right: 0, y }), tips = 0
  for step in ladder.outline() {
    right = branches[step.node].left + length
    branches[step.node].right = right
    for child in ladder.children[step.node] { branches[child].left = right }
    tips = max(tips, right)
  }

  for node in 0..branches.size {
    if ladder.is_leaf(node) { branches[node].right = tips }
  }

  branches
}

// Each species has a row, and a fork is halfway between its outermost branches.
fn heights(ladder: Ladder) -> List<Int> {
  var ys = List.filled(ladder.nodes.size, 0)
  for row, step in ladder.outline().filter(step => ladder.is_leaf(step.node)) {
    ys[step.node] = row * row_height + row_height / 2
  }

  for node, children in ladder.children {
    if children.first() is some(top) and children.last() is some(bottom) {
      ys[node] = (ys[top] + ys[bottom]) / 2
    }
  }

  ys
}
