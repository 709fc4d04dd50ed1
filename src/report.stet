// Writes a summary as text, for a terminal.
import ./homes { Wanderer }
import ./summary { Summary }

pub fn write(summary: Summary) -> Text {
  sections = summary.wanderers.map(wanderer => "\n{list_homes(summary, wanderer)}")
  "{summary.heading()}\n{summary.notes().join("\n")}\n\n{outline(summary)}{sections.join("")}"
}

fn list_homes(summary: Summary, wanderer: Wanderer) -> Text {
  total = "{summary.tree_count}"
  var text = "Possible homes of {summary.names_in(wanderer.members).join(" and ")}:\n"
  for home in wanderer.homes {
    count = "{home.count}".pad_start(total.size)
    text.add("  {count} of {total}  {summary.describe(home.place)}\n")
  }

  text
}

fn outline(summary: Summary) -> Text {
  ladder = summary.ladder
  var text = ""

  // What each ancestor of the current node adds to the start of its line.
  var indents = List<Str>()
  for step in ladder.outline() {
    (branch, indent) = connectors(step.depth == 0, step.is_last)
    node = ladder.nodes[step.node]
    label: Text = if ladder.is_leaf(step.node) {
      summary.names_in(node.members)[0]
    } else if ladder.is_group(step.node) {
      "[{node.count}]"
    } else {
      "[root]"
    }

    indents.truncate(step.depth)
    text.add("{indents.join("")}{branch}{label}\n")
    indents.push(indent)
  }

  text
}

// Returns what goes before a node's label, and what goes in that place on its descendants' lines.
table connectors(is_root: Bool, is_last: Bool) -> (Str, Str) {
  true  | _     => ("", "")
  false | false => ("├─ ", "│  ")
  false | true  => ("└─ ", "   ")
}
