// Draws a summary as an SVG image. It uses no stylesheet, which some drawing programs would drop.
import markup
import ./layout {
  Branch, Label, Layout, badge_height, clade_font, name_font, name_gap, small_font, text_width,
}
import ./palette { faint_ink, ink, paper, specimen_colors }
import ./summary { Summary }

const margin = 28
const heading_font = 20
const note_font = 12
const note_height = 18
const label_lift = 5  // from a branch up to the baseline of its count and clades
const bow = 56        // how far a dashed line is pulled out of the straight

pub fn draw(summary: Summary) -> Text {
  placed = Layout.of(summary)
  notes = legend(summary, placed)
  header_height = heading_font + (notes.size + 1) * note_height + 8

  header_width = max(text_width(summary.heading(), heading_font), layout.widest(notes, note_font))
  width = max(header_width, placed.width) + 2 * margin
  height = header_height + placed.height + 2 * margin

  image: Html = """
    <svg xmlns="http://www.w3.org/2000/svg" width="{width}" height="{height}"
      viewBox="{-margin} {-margin} {width} {height}" font-family="Helvetica, Arial, sans-serif">
    <title>{summary.heading()}</title>
    <rect x="{-margin}" y="{-margin}" width="{width}" height="{height}" fill="{paper}"/>
    {header(summary.heading(), notes)}
    <g transform="translate(0 {header_height})">
    {dashed_lines(summary, placed)}
    {tree_lines(summary, placed.branches)}
    {tree_labels(summary, placed.branches)}
    {badges(summary, placed)}
    {boxes(placed)}{clade_layers(summary, placed)}
    </g>
    </svg>

    """
  image.xml()
}

fn legend(summary: Summary, placed: Layout) -> List<Text> {
  var notes = summary.notes()
  if not placed.boxes.is_empty() {
    notes.push(
      "Dashed lines lead to a specimen's possible homes. A badge is how many trees put it there."
    )
  }

  if layout.has_letters(summary) {
    notes.push("Colours repeat, so each box has a letter, which its badges show before the count.")
  }

  if placed.badges.any(badge => badge.home.place.attachment is :within) {
    notes.push("A hollow badge means somewhere inside that fork, but on no branch that's drawn.")
  }

  if summary.clades is none { return notes }
  if any node in 0..placed.branches.size { summary.clade_label(node) is not none } {
    notes.push(
      "A clade is named above its branch. In brackets is how many trees give it just the species of that branch."
    )
  }

  if not summary.unplaced_clades().is_empty() {
    notes.push(
      "A clade is not placed if too few trees give it the drawn species of any one branch."
    )
  }

  if not placed.boxes.is_empty() {
    notes.push(
      "In a specimen's box, a clade's number is how many trees put the specimen in that clade."
    )
  }

  notes
}

fn header(heading: Str, notes: [Text]) -> Html {
  lines =
    List.filled_by(notes.size, at => label(0, heading_font + 4 + (at + 1) * note_height, notes[at]))
  """
    <text y="{heading_font}" font-size="{heading_font}" font-weight="bold" fill="{ink}">{heading}</text>
    <g font-size="{note_font}" fill="{faint_ink}">
    {lines}</g>
    """
}

fn tree_lines(summary: Summary, branches: [Branch]) -> Html {
  var lines = List<Html>()
  for node, branch in branches {
    var path = "M{branch.left} {branch.y}H{branch.right}"
    children = summary.ladder.children[node]
    if children.first() is some(top) and children.last() is some(bottom) {
      path.add("M{branch.right} {branches[top].y}V{branches[bottom].y}")
    }

    lines.push("<path d=\"{path}\"/>\n")
  }

  """
    <g id="branches" fill="none" stroke="{ink}" stroke-width="2" stroke-linecap="round">
    {lines}</g>
    """
}

fn tree_labels(summary: Summary, branches: [Branch]) -> Html {
  var names = List<Html>(), counts = List<Html>()
  for id, node in summary.ladder.nodes {
    branch = branches[id]
    if summary.ladder.is_leaf(id) {
      names.push(label(branch.right + name_gap, branch.y + 5, summary.names_in(node.members)[0]))
    } else if summary.ladder.is_group(id) {
      count = above(branch, layout.count_indent(summary), "{node.count}")
      counts.push(on_paper(count, small_font, text_width(count.text, small_font)))
    }
  }

  """
    <g id="species" font-size="{name_font}" font-style="italic" fill="{ink}">
    {names}</g>
    <g id="counts" font-size="{small_font}" fill="{ink}">
    {counts}</g>
    """
}

fn above(branch: Branch, indent: Int, text: Str) -> Label {
  Label { x: branch.left + indent, baseline: branch.y - label_lift, text }
}

// Puts a patch of paper behind the text, so that no dashed line strikes it out. `wraps` only breaks
// a line in the file, which keeps a picture the same to the byte as those that were saved before.
fn on_paper(line: Label, font_size: Int, width: Int, wraps: Bool = false) -> Html {
  (ascent, descent) = (font_size - 1, font_size / 4)
  (x, y, height) = (line.x - 1, line.baseline - ascent, ascent + descent)
  patch: Html = if wraps {
    "<rect x=\"{x}\" y=\"{y}\" width=\"{width}\" height=\"{height}\"\n  fill=\"{paper}\"/>"
  } else {
    "<rect x=\"{x}\" y=\"{y}\" width=\"{width}\" height=\"{height}\" fill=\"{paper}\"/>"
  }

  "{patch}\n{label(line.x, line.baseline, line.text)}"
}

fn color_of(wanderer: Size) -> Str { specimen_colors[wanderer % specimen_colors.size] }

// A line is heavier and darker the more trees it stands for. It's bowed, to meet its branch at
// an angle.
fn dashed_lines(summary: Summary, placed: Layout) -> Html {
  var lines = List<Html>()
  for badge in placed.badges {
    box = placed.boxes[badge.wanderer]
    (x, y) = (box.width, box.top + box.height / 2)
    controls = "{(x + badge.x) / 2} {y} {badge.x - bow} {badge.y + bow}"
    strength = (F64(badge.home.count) / F64(summary.tree_count)).sqrt()
    lines.push("""
      <path d="M{x} {y}C{controls} {badge.x} {badge.y}" stroke="{color_of(badge.wanderer)}"
        stroke-width="{(0.6 + 2.0 * strength).to_fixed(1)}"
        stroke-opacity="{(0.3 + 0.7 * strength).to_fixed(2)}"/>

      """)
  }

  """
    <g id="dashes" fill="none" stroke-dasharray="6 4">
    {lines}</g>
    """
}

fn badges(summary: Summary, placed: Layout) -> Html {
  width = layout.badge_width(summary)
  var parts = List<Html>()
  for badge in placed.badges {
    names = summary.names_in(summary.wanderers[badge.wanderer].members).join(" and ")
    color = color_of(badge.wanderer)
    (fill, text_color) = match badge.home.place.attachment {
      :beside => (color, paper)
      :within => (paper, color)
    }

    letter = placed.boxes[badge.wanderer].letter.map(shown => "{shown.text} ") else ""
    parts.push("""
      <rect x="{badge.x - width / 2}" y="{badge.y - badge_height / 2}" width="{width}"
        height="{badge_height}" rx="{badge_height / 2}" fill="{fill}" stroke="{color}">
      <title>{names}: {summary.describe(badge.home.place)}</title></rect>
      <text x="{badge.x}" y="{badge.y + 4}" fill="{text_color}"
        pointer-events="none">{letter}{badge.home.count}</text>

      """)
  }

  """
    <g id="homes" font-size="{small_font}" font-weight="bold" text-anchor="middle">
    {parts}</g>
    """
}

fn boxes(placed: Layout) -> Html {
  var parts = List<Html>()
  for index, box in placed.boxes {
    parts.push("""
      <rect y="{box.top}" width="{box.width}" height="{box.height}" rx="6"
        fill="{color_of(index)}"/>

      """)

    if box.letter is some(letter) {
      parts.push("""
        <text x="{letter.x}" y="{box.top + letter.baseline}" font-weight="bold" font-style="normal">{letter.text}</text>

        """)
    }

    parts += labels(box.names, box.top)
    parts.push("""
      <text x="{box.caption.x}" y="{box.top + box.caption.baseline}" font-size="{small_font}"
        font-style="normal">{box.caption.text}</text>

      """)
  }

  """
    <g id="specimens" font-size="{name_font}" font-style="italic" fill="{paper}">
    {parts}</g>
    """
}

fn clade_layers(summary: Summary, placed: Layout) -> Html {
  if summary.clades is none { return "" }

  """

    <g id="clades" font-size="{clade_font}" fill="{ink}">
    {clade_labels(summary, placed.branches)}</g>
    <g id="specimen-clades" font-size="{clade_font}" fill="{paper}">
    {placed.boxes.flat_map(box => labels(box.clades, box.top))}</g>
    <g id="unplaced" font-size="{clade_font}" fill="{ink}">
    {labels(placed.unplaced)}</g>
    """
}

fn clade_labels(summary: Summary, branches: [Branch]) -> List<Html> {
  var parts = List<Html>()
  for node, branch in branches {
    text = summary.clade_label(node) else continue
    names = above(branch, layout.clade_indent(summary, node), text)
    parts.push(on_paper(names, clade_font, layout.clade_width(text), wraps: true))
  }

  parts
}

// The baselines count from `top`.
fn labels(lines: [Label], top: Int = 0) -> List<Html> {
  lines.map(line => label(line.x, top + line.baseline, line.text))
}

fn label(x: Int, baseline: Int, text: Str) -> Html {
  "<text x=\"{x}\" y=\"{baseline}\">{text}</text>\n"
}
