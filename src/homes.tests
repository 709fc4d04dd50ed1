import ./diagram { Diagram }
import ./samples { Sample, forest_of, group_of, letters }

// Returns a line such as "X beside AB 2" for each home.
fn homes_of(text: Str, specimens: Str) -> List<Text> {
  trees = forest_of(text)
  aside = group_of(trees, specimens)
  ladder = Ladder.of(trees.without(aside), 50)
  find_wanderers(trees, aside, ladder).flat_map(wanderer => wanderer.homes.map(home => {
    relatives = letters(trees, ladder.nodes[home.place.node].members)
    "{letters(trees, wanderer.members)} {home.place.attachment.name} {relatives} {home.count}"
  }))
}

test "a home may be beside a species, a group or the whole tree" {
  expect homes_of("(((A,X),B),C);(((A,B),X),C);(((A,B),C),X);(X,(C,(A,B)));", "X")
    == ["X beside ABC 2", "X beside A 1", "X beside AB 1"]
}

test "a specimen in a many-way fork is on none of its branches" {
  expect homes_of("((A,B,X),C);((A,B),C,X);", "X") == ["X within AB 1", "X within ABC 1"]
}

test "a home beside a group that isn't drawn is shown at the fork that holds it" {
  expect homes_of("((((A,B),X),C),D);((((A,C),X),B),D);", "X") == ["X within ABC 2"]
}

test "specimens are listed together only if they move together" {
  expect homes_of("((A,(X,Y)),B);(A,((X,Y),B));", "XY") == ["XY beside A 1", "XY beside B 1"]
  expect homes_of("((A,X),(Y,B));((A,Y),(X,B));", "XY")
    == ["X beside A 1", "X beside B 1", "Y beside A 1", "Y beside B 1"]
}

test "homes match a plain model's" (sample: Sample, choice: u32) {
  moved = Sample { ..sample, moving: max(sample.moving, 2) }
  aside: Text = if each(true, false) { "BD" } else { moved.some_species(choice) }
  expect homes_of(moved.written(), aside).sorted() == Diagram.of(moved.models(), aside).homes
}
