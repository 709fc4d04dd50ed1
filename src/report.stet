// Writes a summary as text, for a terminal.
import ./groups { Species }
import ./homes { Wanderer }
import ./summary { Summary }

pub fn write(summary: Summary) -> Text {
  var sections: List<Text> = [
    "{summary.heading()}\n{summary.notes().join("\n")}\n",
    outline(summary),
  ]
  unplaced = summary.unplaced_clades()
  if not unplaced.is_empty() { sections.push("Not placed: {unplaced.join(", ")}\n") }

  for wanderer in summary.wanderers {
    sections.push(list_homes(summary, wanderer))
    if summary.clades is not none {
      sections += wanderer.members.members().map(specimen => list_clades(summary, specimen))
    }
  }

  sections.join("\n")
}

fn list_homes(summary: Summary, wanderer: Wanderer) -> Text {
  lines =
    wanderer.homes.map(home => counted_line(summary, home.count, summary.describe(home.place)))
  "Possible homes of {summary.names_in(wanderer.members).join(" and ")}:\n{lines.join("")}"
}

fn list_clades(summary: Summary, specimen: Species) -> Text {
  lines = summary.clades_of(specimen).map(tally => counted_line(summary, tally.count, tally.name))
  "Clades of {summary.names[specimen]}:\n{if lines.is_empty() { "  none\n" } else { lines.join("") }}"
}

fn counted_line(summary: Summary, count: Int, subject: Str) -> Text {
  total = "{summary.tree_count}"
  "  {"{count}".pad_start(total.size)} of {total}  {subject}\n"
}

fn outline(summary: Summary) -> Text {
  ladder = summary.ladder
  var text = ""

  // What each ancestor of the current node adds to the start of its line.
  var indents = List<Str>()
  for step in ladder.outline() {
    (branch, indent) = connectors(step.depth == 0, step.is_last)
    node = ladder.nodes[step.node]
    label: Text = if ladder.is_leaf(step.node) {
      summary.names_in(node.members)[0]
    } else if ladder.is_group(step.node) {
      "[{node.count}]"
    } else {
      "[root]"
    }

    clade_names = summary.clade_label(step.node).map(names => " = {names}") else ""
    indents.truncate(step.depth)
    text.add("{indents.join("")}{branch}{label}{clade_names}\n")
    indents.push(indent)
  }

  text
}

// Returns what goes before a node's label, and what goes in that place on its descendants' lines.
table connectors(is_root: Bool, is_last: Bool) -> (Str, Str) {
  true  | _     => ("", "")
  false | false => ("├─ ", "│  ")
  false | true  => ("└─ ", "   ")
}
