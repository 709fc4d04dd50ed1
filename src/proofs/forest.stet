// The steps from what was written to a tree's groups.
part of forest

// The groups could all be in one tree of these species.
spec fn form_a_tree(groups: [Group], species: Group) -> Bool {
  every a in groups {
    species.holds(a) and every b in groups { a.fits_with(b) }
  }
}

spec fn encloses(span: newick.Span, leaves: [Species], group: Group) -> Bool {
  every species: Species {
    group.has(species) == any at, leaf in leaves { span.from <= at < span.to and leaf == species }
  }
}

proof fn nested_spans_form_a_tree(
  spans: [newick.Span],
  leaves: [Species],
  groups: [Group],
  species: Group,
) {
  require newick.are_nested(spans), leaves.all_distinct(leaf => leaf)
  require every leaf in leaves { species.has(leaf) }
  require groups.size == spans.size, every at, span in spans { encloses(span, leaves, groups[at]) }
  claim form_a_tree(groups, species)
}

proof fn enclosed_are_written(
  enclosed: [Group],
  leaves: [Species],
  written: WrittenTree,
  names: [Text],
) {
  require names.all_distinct(name => name), leaves.size == written.leaves.size
  require every at, leaf in written.leaves { names.get(leaves[at]) == leaf }
  require enclosed.size == written.spans.size
  require every at, span in written.spans { encloses(span, leaves, enclosed[at]) }
  claim every group: Group { enclosed.has(group) == is_written(group, written, names) }

  prove every group: Group {
    every at, span in written.spans {
      if names_span(group, span, written.leaves, names) { group == enclosed[at] }
    }
  } by {
    groups.only_members_matter(group, enclosed[at])
  }
}

pub proof fn informative_means_proper(group: Group, species: Group) {
  require species.holds(group)
  claim is_informative(group, species.count()) == is_proper(group, species)

  groups.count_shows_several(group)
  groups.parts_are_smaller(species, group)
}

spec fn is_far_side(group: Group, groups: [Group], species: Group, outgroup: Species) -> Bool {
  not group.has(outgroup)
    and (groups.has(group)
      or (any other in groups { group.is_rest_of(species, other) })
      or is_ingroup(group, species, outgroup))
}

proof fn turned_sides(
  sides: [Group],
  far_sides: [Group],
  near: [Group],
  species: Group,
  outgroup: Species,
) {
  require form_a_tree(near, species), species.has(outgroup)
  require sides.size == near.size + 1, sides[..near.size] == near
  require every member: Species { sides[near.size].has(member) == (member == outgroup) }
  require far_sides.size == sides.size
  require every at, side in sides {
    if side.has(outgroup) { far_sides[at].is_rest_of(species, side) } else { far_sides[at] == side }
  }

  claim form_a_tree(far_sides, species)
  claim every group: Group {
    far_sides.has(group) == is_far_side(group, near, species, outgroup)
  }

  prove every i, a in far_sides {
    every j, b in far_sides { a.fits_with(b) }
  } by {
    prove sides[i].fits_with(sides[j])
  }

  prove every group: Group {
    if is_ingroup(group, species, outgroup) { group == far_sides[near.size] }
  } by {
    groups.only_members_matter(group, far_sides[near.size])
  }
}

proof fn read_as_written(
  read: Tree,
  rooted: [Group],
  enclosed: [Group],
  written: WrittenTree,
  names: [Text],
  species: Group,
  outgroup: Species?,
) {
  require every group: Group { enclosed.has(group) == is_written(group, written, names) }
  require every group: Group {
    read.groups.has(group) == (rooted.has(group) and is_proper(group, species))
  }

  require outgroup is not none or rooted == enclosed
  require if outgroup is some(outsider) {
    every group: Group {
      rooted.has(group) == is_far_side(group, enclosed, species, outsider)
    }
  }

  claim read.is_reading_of(written, names, species, outgroup)

  if outgroup is some(outsider) {
    prove every group: Group {
      is_far_side(group, enclosed, species, outsider)
        == (not group.has(outsider) and is_a_side(group, written, names, species, outsider))
    }
  }
}
