// Reads an SVG as a person would: by where things are, and not by the order that they're written
// in. It panics if a label, a badge or a dashed line doesn't belong to exactly one thing.
import ./diagram { Diagram, Twig }
import ./read_report { read_place }
import ./samples { split_letters }

// A tag with its attributes, and the text that follows it.
type Element { tag: Text, text: Text }

fn Element.attribute(self, name: Str) -> Text {
  rest = @tag.cut_text(" {name}=\"").1 else return ""
  rest.cut('"').0
}

fn Element.numbers(self, name: Str) -> List<Int> {
  @attribute(name).split_in(ascii_set("MHVC ")).filter_map(part => part.to_int())
}

// SVG takes a missing coordinate as 0.
fn Element.number(self, name: Str) -> Int { @numbers(name).first() else 0 }

fn Element.covers(self, x: Int, y: Int) -> Bool {
  0 <= x - @number("x") <= @number("width") and 0 <= y - @number("y") <= @number("height")
}

// Returns the rest of the layer's opening tag, and all that the layer holds.
pub fn find_layer(image: Str, layer: Str) -> Text {
  rest = image.cut_text("<g id=\"{layer}\"").1 else panic("the image lacks a layer")
  rest.cut_text("</g>").0
}

// Lists a layer's texts in the order that they're written.
pub fn texts_in(image: Str, layer: Str) -> List<Text> {
  elements(image, layer, "text").map(element => element.text)
}

fn elements(image: Str, layer: Str, name: Str) -> List<Element> {
  find_layer(image, layer).split('<').filter(part => part.starts_with(name)).map(part => {
    (tag, text) = part.cut('>')
    Element { tag, text: text else panic("a tag isn't closed") }
  })
}

fn only<T: Copy>(found: [T]) -> T {
  [item] = found else panic("expected just one, but found {found.size}")
  item
}

// A horizontal line, and the top and bottom of the upright line at its right end.
type Line { left: Int, right: Int, y: Int, fork: (Int, Int)?, clades: List<Text> = [] }

fn Line.of(path: Element) -> Line {
  match path.numbers("d") {
    [left, y, right] => Line { left, right, y, fork: none }
    [left, y, right, x, top, bottom] if x == right and top < y < bottom => Line {
      left,
      right,
      y,
      fork: (top, bottom),
    }
    else => panic("this isn't a branch")
  }
}

fn Line.leads_to(self, other: Line) -> Bool {
  @fork is some((top, bottom)) and other.left == @right and top <= other.y <= bottom
}

// A name stands just past a tip, and a count just above its branch.
fn Line.is_labeled_at(self, x: Int, baseline: Int) -> Bool {
  if @fork is none { return 0 < x - @right <= 10 and 0 < baseline - @y <= 7 }
  @is_just_below(x, baseline)
}

fn Line.is_just_below(self, x: Int, baseline: Int) -> Bool {
  @left < x < @right and 0 < @y - baseline <= 7
}

fn twig(line: Line, lines: [Line], labels: Map<Line, Text>) -> Twig {
  branches = lines.filter(other => line.leads_to(other)).sorted_by(other => other.y)
  if line.fork is some(ends) and ends != (branches[0].y, branches[branches.size - 1].y) {
    panic("a fork sticks out past its branches")
  }

  Twig {
    label: labels.get(line) else "",
    branches: branches.map(branch => twig(branch, lines, labels)),
    clades: line.clades,
  }
}

pub fn read_picture(image: Str) -> Diagram {
  var lines = elements(image, "branches", "path").map(path => Line.of(path))
  for label in clade_texts(image, "clades") {
    (x, baseline) = (label.number("x"), label.number("y"))
    edit line = lines.first_where(line => line.is_just_below(x, baseline))
      else panic("a clade's name is on no branch")
    line.clades += label.text.split_text(" = ").map(name => "{name}")
  }

  var labels = Map<Line, Text>()
  for label in elements(image, "species", "text") + elements(image, "counts", "text") {
    (x, baseline) = (label.number("x"), label.number("y"))
    line = only(lines.filter(line => line.is_labeled_at(x, baseline)))
    if labels.put(line, label.text) is not none { panic("a branch has two labels") }
  }

  root = only(lines.filter(line => not lines.any(other => other.leads_to(line))))
  tree = twig(root, lines, labels)

  dashes = elements(image, "dashes", "path")
  badges = elements(image, "homes", "rect")
  if dashes.size != badges.size { panic("a dashed line has no badge, or a badge has no line") }

  boxes = read_boxes(image)
  var homes = List<Text>()
  for at, badge in badges {
    x = badge.number("x") + badge.number("width") / 2
    y = badge.number("y") + badge.number("height") / 2
    line = only(lines.filter(line => line.y == y and line.left < x <= line.right))
    dash = only(dashes.filter(dash => dash.numbers("d")[6..] == [x, y]))
    is_solid = badge.attribute("fill") == badge.attribute("stroke")
    place = "{if is_solid { "beside" } else { "within" }} {twig(line, lines, labels).letters()}"

    // In print, only its color and any letter say whose a badge is.
    (before, count) = only(texts_on(badge, image, "homes")).cut(' ')
    letter = if count is none { "" } else { before }
    box = only(
      boxes.filter(
        box => box.rect.attribute("fill") == badge.attribute("stroke") and box.letter == letter
      )
    )
    check_dash(dash, box, dashes)

    home = "{box.names} {place}"
    if read_tooltip(elements(image, "homes", "title")[at].text, tree) != home {
      panic("a badge's tooltip names another home")
    }

    homes.push("{home} {count else before}")
  }

  unplaced = read_lists(clade_texts(image, "unplaced").map(text => text.text))
  Diagram {
    tree,
    homes: homes.sorted(),
    unplaced: unplaced.get("Not placed") else [],
    specimen_clades: specimen_clades(image),
  }
}

// These layers are only there with --clades.
fn clade_texts(image: Str, layer: Str) -> List<Element> {
  if not image.contains("<g id=\"clades\"") { return [] }
  elements(image, layer, "text").sorted_by(text => text.number("y"))
}

// Returns the lines below each heading.
fn read_lists(lines: [Text]) -> Map<Text, List<Text>> {
  var lists = Map<Text, List<Text>>(), heading = ""
  for line in lines {
    match line.strip_suffix(":") {
      some(next) => heading = next
      none => lists.get_or_insert(heading, []).push(line)
    }
  }

  lists
}

fn specimen_clades(image: Str) -> Map<Text, List<Text>> {
  texts = clade_texts(image, "specimen-clades")
  var clades = Map<Text, List<Text>>()
  for box in elements(image, "specimens", "rect") {
    lines = texts.filter(text => box.covers(text.number("x"), text.number("y")))
    for heading, items in read_lists(lines.map(line => line.text)) {
      specimen = heading.trim_prefix("Clades of ")
      if not texts_on(box, image, "specimens").has(specimen) { panic("a list is in the wrong box") }

      clades[specimen] = items
    }
  }

  clades
}

type Area { left: Int, top: Int, right: Int, bottom: Int }

fn Area.meets(self, other: Area) -> Bool {
  @left < other.right and other.left < @right and @top < other.bottom and other.top < @bottom
}

fn Area.holds(self, other: Area) -> Bool {
  @left <= other.left and other.right <= @right and @top <= other.top and other.bottom <= @bottom
}

fn Element.area(self) -> Area {
  (left, top) = (@number("x"), @number("y"))
  Area { left, top, right: left + @number("width"), bottom: top + @number("height") }
}

// These are Helvetica's widths, or a little more, for the characters that the tests use.
fn Element.text_area(self, layer_font_size: Int) -> Area {
  font_size = @numbers("font-size").first() else layer_font_size
  hundredths = @text.char_list().sum(c => match c {
    ' ' | '(' | ')' | ':' => 34
    'm' | 'w' => 84
    'a'..='z' | '0'..='9' | '=' => 59
    'A'..='L' | 'N' => 78
    else => 100
  })

  (left, baseline) = (@number("x"), @number("y"))
  Area {
    left,
    top: baseline - font_size,
    right: left + (hundredths * font_size).ceil_div(100),
    bottom: baseline + font_size / 4,
  }
}

fn Line.areas(self) -> List<Area> {
  (top, bottom) = @fork else (@y, @y)
  [
    Area { left: @left - 1, top: @y - 1, right: @right + 1, bottom: @y + 1 },
    Area { left: @right - 1, top, right: @right + 1, bottom },
  ]
}

// Lists the texts that touch another, a badge or a branch, or run out of their box or the picture.
pub fn unreadable_texts(image: Str) -> List<Text> {
  var texts = List<(Text, Area)>()
  for layer in ["species", "counts", "specimens", "clades", "specimen-clades", "unplaced"] {
    font_size = font_size_of(image, layer)
    texts += elements(image, layer, "text").map(text => (text.text, text.text_area(font_size)))
  }

  page = page_area(image)
  boxes = elements(image, "specimens", "rect").map(box => box.area())
  obstacles = elements(image, "homes", "rect").map(badge => badge.area())
    + elements(image, "branches", "path").flat_map(path => Line.of(path).areas())
  texts
    .filter(
      ((_, area)) => not page.holds(area)
        or texts.count(other => other.1.meets(area)) > 1
        or obstacles.any(obstacle => obstacle.meets(area))
        or boxes.any(box => box.meets(area) and not box.holds(area))
    )
    .map(text => text.0)
}

// Lists the texts of the badges that are too small for them, or that touch another badge or a box.
pub fn unreadable_badges(image: Str) -> List<Text> {
  badges = elements(image, "homes", "rect").map(badge => badge.area())
  shapes = badges + elements(image, "specimens", "rect").map(box => box.area())
  var found = List<Text>()
  for at, text in elements(image, "homes", "text") {
    area = text.text_area(font_size_of(image, "homes"))
    half = (area.right - area.left).ceil_div(2)
    centered = Area { ..area, left: area.left - half, right: area.left + half }
    if not badges[at].holds(centered) or shapes.count(shape => shape.meets(badges[at])) > 1 {
      found.push(text.text)
    }
  }

  found
}

fn font_size_of(image: Str, layer: Str) -> Int {
  Element { tag: find_layer(image, layer), text: "" }.number("font-size")
}

// The picture's edges, in the tree's coordinates.
fn page_area(image: Str) -> Area {
  view = Element { tag: image.cut('>').0, text: "" }.numbers("viewBox")
  shift = image.cut_text("translate(0 ").1?.cut(')').0.to_int() else panic("the tree isn't shifted")
  Area {
    left: view[0],
    top: view[1] - shift,
    right: view[0] + view[2],
    bottom: view[1] + view[3] - shift,
  }
}

fn read_tooltip(tooltip: Str, tree: Twig) -> Text {
  (names, some(place)) = tooltip.cut_text(": ") else panic("this isn't a tooltip")
  "{names.replace(" and ", "")} {read_place(place, tree)}"
}

// Lists the species' and specimens' names that would be cut off, if each letter were this wide.
pub fn clipped_names(image: Str, letter_width: Int) -> List<Text> {
  page = page_area(image)
  (elements(image, "species", "text") + elements(image, "specimens", "text"))
    .filter(
      name => name.number("x") + name.text.char_count() * letter_width > page.right
        or name.number("y") > page.bottom
    )
    .map(name => name.text)
}

fn texts_on(box: Element, image: Str, layer: Str) -> List<Text> {
  elements(image, layer, "text")
    .filter(text => box.covers(text.number("x"), text.number("y")))
    .map(text => text.text)
}

// The letter is "" if the box has none.
type SpecimenBox { rect: Element, letter: Text, names: Text, caption: Text }

// Seven boxes or more have to be lettered from the top down.
fn read_boxes(image: Str) -> List<SpecimenBox> {
  boxes = elements(image, "specimens", "rect").sorted_by(box => box.number("y"))
  alphabet = split_letters("abcdefghijklmnopqrstuvwxyz")
  letters = alphabet + alphabet.flat_map(first => alphabet.map(second => first + second))
  List.filled_by(boxes.size, at => {
    var texts = texts_on(boxes[at], image, "specimens"), letter = ""
    if boxes.size >= 7 {
      letter = texts.remove(0)
      if letter != letters[at] { panic("a box lacks its letter") }
    }

    caption = texts.pop() else panic("a box is empty")
    SpecimenBox { rect: boxes[at], letter, names: texts.join(""), caption }
  })
}

fn check_dash(dash: Element, box: SpecimenBox, dashes: [Element]) {
  start = dash.numbers("d")
  if not box.rect.covers(start[0], start[1]) { panic("a badge's line comes from another box") }
  if dash.attribute("stroke") != box.rect.attribute("fill") {
    panic("a line isn't in its specimen's color")
  }

  lines_from_box = dashes.count(other => other.numbers("d")[..2] == start[..2])
  if not box.caption.starts_with("{lines_from_box} possible home") {
    panic("a box's caption doesn't count its lines")
  }
}
