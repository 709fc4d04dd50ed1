fn group_of(members: Set<u8>) -> Group { Group.of(members.map(member => Species(member))) }

test "a Group agrees with a Set" (a: Set<u8>, b: Set<u8>) {
  expect group_of(a).members() == a.map(member => Species(member)).sorted()
  expect group_of(a).count() == a.size
  expect group_of(a).union(group_of(b)) == group_of(a.union(b))
  expect group_of(a).without(group_of(b)) == group_of(a.difference(b))
  expect group_of(a).has_all(group_of(b)) == a.has_all(b)
  expect group_of(a).has_any(group_of(b)) == a.has_any(b)
}

test "a group that loses its last word equals one that never had it" {
  expect Group.of([200, 63, 64, 0]).without(Group.of([64, 200])) == Group.of([0, 63])
}
