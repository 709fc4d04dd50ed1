import ./groups { Group }
import ./samples { Sample, forest_of, group_of }

test "branches meet their forks, and never cross" (sample: Sample) {
  summary = Summary.of(forest_of(sample.written()), 50, Group.of([]))
  branches = Layout.of(summary).branches
  for node, children in summary.ladder.children {
    if children.is_empty() { continue }
    x = branches[node].right
    ys = children.map(child => branches[child].y)
    expect children.all(child => branches[child].left == x)
    expect every at in 1..ys.size { ys[at] - ys[at - 1] >= row_height }
    expect ys[0] < branches[node].y < ys[ys.size - 1]
    expect not branches.any(
      other => other.left < x < other.right and ys[0] <= other.y <= ys[ys.size - 1]
    )
  }
}

test "each home has a badge on its own branch, and nothing overlaps" (sample: Sample) {
  trees = forest_of(Sample { ..sample, moving: 4 }.written())
  summary = Summary.of(trees, 50, group_of(trees, "BDF"))
  placed = Layout.of(summary)
  expect placed.badges.size == summary.wanderers.sum(wanderer => wanderer.homes.size)
  for at, badge in placed.badges {
    branch = placed.branches[badge.home.place.node]
    expect badge.y == branch.y and branch.left < badge.x <= branch.right
    expect placed.badges[..at].all(
      other => (other.x - badge.x).abs() >= badge_width(summary)
        or (other.y - badge.y).abs() >= badge_height
    )
  }

  for at, box in placed.boxes {
    expect box.top >= 0 and box.top + box.height <= placed.height
    expect placed.boxes[..at].all(
      other => other.top + other.height < box.top or box.top + box.height < other.top
    )
  }
}

test letter_at {
  0   => "a"
  25  => "z"
  26  => "aa"
  27  => "ab"
  52  => "ba"
  701 => "zz"
  702 => "aaa"
}
