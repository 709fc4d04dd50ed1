import ./groups { Group }
import ./samples { Sample, forest_of }

test "branches meet their forks, and never cross" (sample: Sample) {
  summary = Summary.of(forest_of(sample.written()), 50, Group.of([]))
  branches = Layout.of(summary).branches
  for node, children in summary.ladder.children {
    if children.is_empty() { continue }
    x = branches[node].right
    ys = children.map(child => branches[child].y)
    expect children.all(child => branches[child].left == x)
    expect every at in 1..ys.size { ys[at] - ys[at - 1] >= row_height }
    expect ys[0] < branches[node].y < ys[ys.size - 1]
    expect not branches.any(
      other => other.left < x < other.right and ys[0] <= other.y <= ys[ys.size - 1]
    )
  }
}
