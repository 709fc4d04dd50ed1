import ./groups { Group }
import ./samples { Sample, forest_of, group_of }

test "branches meet their forks, and never cross" (sample: Sample) {
  summary = Summary.of(forest_of(sample.written()), 50, Group.of([]))
  branches = Layout.of(summary).branches
  for node, children in summary.ladder.children {
    if children.is_empty() { continue }
    x = branches[node].right
    ys = children.map(child => branches[child].y)
    expect children.all(child => branches[child].left == x)
    expect every at in 1..ys.size { ys[at] - ys[at - 1] >= row_height }
    expect ys[0] < branches[node].y < ys[ys.size - 1]
    expect not branches.any(
      other => other.left < x < other.right and ys[0] <= other.y <= ys[ys.size - 1]
    )
  }
}

test "each home has a marker on its own branch, and nothing overlaps" (sample: Sample) {
  trees = forest_of(Sample { ..sample, moving: 4 }.written())
  summary = Summary.of(trees, 50, group_of(trees, "BDF"))
  placed = Layout.of(summary)
  expect placed.markers.size == summary.wanderers.sum(wanderer => wanderer.homes.size)
  for at, marker in placed.markers {
    branch = placed.branches[marker.home.place.node]
    expect marker.y == branch.y and branch.left < marker.x <= branch.right
    expect placed.markers[..at].all(
      other => (other.x - marker.x).abs() >= marker_width(summary)
        or (other.y - marker.y).abs() >= marker_height
    )
  }

  for at, card in placed.cards {
    expect card.top >= 0 and card.top + card.height <= placed.height
    expect placed.cards[..at].all(
      other => other.top + other.height < card.top or card.top + card.height < other.top
    )
  }
}

test letter_at {
  0   => "a"
  25  => "z"
  26  => "aa"
  27  => "ab"
  52  => "ba"
  701 => "zz"
  702 => "aaa"
}
