// Searches for the specimens that blur the consensus by jumping between branches.
//
// A consensus is judged by its clarity, which is the total of the drawn groups' counts. Leaving out
// a stable species costs a group, while leaving out one that jumps lets groups that differed only
// by it be counted as one. The search only chooses specimens: what's drawn is counted afresh.
//
// Each round tests single species and drawn groups, and tries leaving out the suspects among them.
// If that gains nothing, it tries the pairs that pairs.stet finds, such as two fossils that trade
// places.
import parallel
import ./census { Census }
import ./consensus { Threshold }
import ./forest { Forest }
import ./groups { Group }
import ./pairs

// A species or a drawn group, and how much leaving it out would raise the clarity and lower the
// conflict.
type Suspect { members: Group, gain: Int, relief: Int }

// Returns fewer than half the species, so that those that jump are a minority.
pub fn find(trees: Forest, threshold: Threshold) -> Group {
  claim if trees.species.count() > 0 { 2 * result.count() < trees.species.count() }

  census = Census.of(trees, threshold)
  limit = (trees.species.count() - 1) / 2
  var aside = Group.of([])
  prove aside.count() == 0 by { groups.count_shows_some(aside) }
  while improve(census, aside, limit) is some(better) { aside = better }
  aside
}

// Returns those of the `found` specimens that stay out when the species that are `kept` are in.
pub fn keeping(trees: Forest, threshold: Threshold, found: Group, kept: Group) -> Group {
  claim found.holds(result) and not result.overlaps(kept)
  claim if not found.overlaps(kept) { result == found }

  if not found.has_any(kept) { return found }

  // Some of the others may only have been worth leaving out along with a kept species.
  census = Census.of(trees, threshold)
  others = found.without(kept)
  var aside = copy others
  loop {
    invariant others.holds(aside)

    aside = put_back_harmless(census, aside, [])

    // One that went back early may blur the result now that later ones are back too. Leaving it out
    // again raises the clarity, which putting back never lowers, so this ends.
    current = census.without(aside)
    clarity = current.clarity()
    back = singles(others.without(aside))
    blurring = back.first_where(one => current.without(one).clarity() > clarity) else return aside
    aside = aside.union(blurring)
  }
}

// Returns a choice of at most `limit` species that gives a clearer consensus, if it finds one.
fn improve(census: Census, aside: Group, limit: Int) -> Group? {
  claim if aside.count() <= limit and result is some(better) { better.count() <= limit }

  current = census.without(aside)
  room = limit - aside.count()
  suspects = find_suspects(current, room)
  if suspects.max_by(suspect => suspect.gain) is some(worst) {
    candidates = suspects.map(suspect => suspect.members)
    if clearer_choice(census, aside, worst.members, candidates, limit) is some(better) {
      return better
    }
  }

  // No suspect is worth leaving out. But of two species that trade places, neither is a suspect.
  if room < 2 { return none }
  blurring = blurring_pairs(current)
  clearer_choice(census, aside, try blurring.first(), blurring, limit)
}

// Specimens that jump across the same branches hide each other: nothing is gained until they're
// all gone. So besides the worst candidate alone, this tries as many as the limit allows.
fn clearer_choice(
  census: Census,
  aside: Group,
  worst: Group,
  candidates: [Group],
  limit: Int,
) -> Group? {
  claim if aside.count() <= limit and result is some(better) { better.count() <= limit }

  choices = [
    try_leaving_out(census, aside, [worst], limit),
    try_leaving_out(census, aside, candidates, limit),
  ]
  best = try choices.max_by(choice => (census.without(choice).clarity(), -choice.count()))
  if census.without(best).clarity() > census.without(aside).clarity() { best } else { none }
}

// Leaves out the candidates that fit, in order, and then puts back all that do no harm.
fn try_leaving_out(census: Census, already: Group, candidates: [Group], limit: Int) -> Group {
  claim if already.count() <= limit { result.count() <= limit }

  var aside = already, batches = List<Group>()
  for candidate in candidates {
    if aside.has_all(candidate) or aside.union(candidate).count() > limit { continue }
    batches.push(candidate.without(aside))
    aside = aside.union(candidate)
  }

  fewer = put_back_harmless(census, aside, batches.reversed())  // The last to leave go first.
  proof groups.parts_are_smaller(aside, fewer)
  fewer
}

// Tries the batches and then each species. Each return can make another harmless, so this repeats.
fn put_back_harmless(census: Census, left_out: Group, batches: [Group]) -> Group {
  claim left_out.holds(result)

  var aside = copy left_out
  loop {
    fewer = put_back(census, aside, batches + singles(aside))
    if fewer == aside { return aside }
    aside = fewer
  }
}

// Puts back, in order, each batch whose return doesn't lower the clarity, and returns what's still
// aside. It goes by halves for speed: a census shrinks a lot once the species that jump are cut
// out, and all the batches in a half can share one that lacks the rest.
fn put_back(census: Census, take aside: Group, batches: [Group]) -> Group {
  claim (old aside).holds(result)

  var others = copy aside
  for batch in batches { others = others.without(batch) }
  if others == aside { return aside }

  narrowed = census.without(others)
  if batches.size == 1 {
    return if narrowed.clarity() >= narrowed.without(aside).clarity() { others } else { aside }
  }

  half = batches.size / 2
  put_back(narrowed, put_back(narrowed, aside, batches[..half]), batches[half..])
}

fn singles(group: Group) -> List<Group> { group.members().map(species => Group.of([species])) }

// Tests each species, and each drawn group of at most `room` species, which may jump as a whole.
// Returns those that cause conflict, beginning with the most for each species.
fn find_suspects(census: Census, room: Int) -> List<Suspect> {
  fitting = (singles(census.species) + census.drawn_groups()).filter(group => group.count() <= room)
  clarity = census.clarity()
  conflict = census.conflict()
  tested = parallel.map(fitting, members => {
    rest = census.without(members)
    Suspect { members, gain: rest.clarity() - clarity, relief: conflict - rest.conflict() }
  })

  // Ties go by the members, so that the order of the trees has no say.
  tested
    .filter(suspect => suspect.relief > 0 or suspect.gain > 0)
    .sorted_by(suspect => (-suspect.relief / suspect.members.count(), suspect.members))
}

// The pair that gains the most is first. Ties go by the members, as for suspects.
fn blurring_pairs(census: Census) -> List<Group> {
  gains = pairs.gains(census)
  gains.keys().sorted_by(pair => (-gains[pair], pair))
}
