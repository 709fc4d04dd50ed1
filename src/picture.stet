// Draws a summary as an SVG image. It uses no stylesheet, which some drawing programs would drop.
import markup
import ./layout { Branch, Layout, name_font, name_gap, small_font, text_width }
import ./summary { Summary }

const paper = "#fffdf8"
const ink = "#33302b"
const faint_ink = "#6b655b"

const margin = 28
const heading_font = 20
const note_font = 12
const note_height = 18

pub fn draw(summary: Summary) -> Text {
  placed = Layout.of(summary)
  notes: List<Text> = [summary.rule()]
  header_height = heading_font + (notes.size + 1) * note_height + 8

  var inner_width = max(placed.width, text_width(summary.heading(), heading_font))
  for note in notes { inner_width = max(inner_width, text_width(note, note_font)) }
  width = inner_width + 2 * margin
  height = header_height + placed.height + 2 * margin

  image: Html = """
    <svg xmlns="http://www.w3.org/2000/svg" width="{width}" height="{height}"
      viewBox="{-margin} {-margin} {width} {height}" font-family="Helvetica, Arial, sans-serif">
    <title>{summary.heading()}</title>
    <rect x="{-margin}" y="{-margin}" width="{width}" height="{height}" fill="{paper}"/>
    {header(summary.heading(), notes)}
    <g transform="translate(0 {header_height})">
    {tree_lines(summary, placed.branches)}
    {tree_labels(summary, placed.branches)}
    </g>
    </svg>

    """
  image.xml()
}

fn header(heading: Str, notes: [Text]) -> Html {
  lines =
    List.filled_by(notes.size, at => label(0, heading_font + 4 + (at + 1) * note_height, notes[at]))
  """
    <text y="{heading_font}" font-size="{heading_font}" font-weight="bold" fill="{ink}">{heading}</text>
    <g font-size="{note_font}" fill="{faint_ink}">
    {lines}</g>
    """
}

fn tree_lines(summary: Summary, branches: [Branch]) -> Html {
  var lines = List<Html>()
  for node, branch in branches {
    var path = "M{branch.left} {branch.y}H{branch.right}"
    children = summary.ladder.children[node]
    if children.first() is some(top) and children.last() is some(bottom) {
      path.add("M{branch.right} {branches[top].y}V{branches[bottom].y}")
    }

    lines.push("<path d=\"{path}\"/>\n")
  }

  """
    <g id="branches" fill="none" stroke="{ink}" stroke-width="2" stroke-linecap="round">
    {lines}</g>
    """
}

fn tree_labels(summary: Summary, branches: [Branch]) -> Html {
  var names = List<Html>(), counts = List<Html>()
  for id, node in summary.ladder.nodes {
    branch = branches[id]
    if summary.ladder.is_leaf(id) {
      names.push(label(branch.right + name_gap, branch.y + 5, summary.names_in(node.members)[0]))
    } else if summary.ladder.is_group(id) {
      counts.push(label(branch.left + 9, branch.y - 5, "{node.count}"))
    }
  }

  """
    <g id="species" font-size="{name_font}" font-style="italic" fill="{ink}">
    {names}</g>
    <g id="counts" font-size="{small_font}" fill="{ink}">
    {counts}</g>
    """
}

fn label(x: Int, baseline: Int, text: Str) -> Html {
  "<text x=\"{x}\" y=\"{baseline}\">{text}</text>\n"
}
