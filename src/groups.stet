// Sets of species. Unlike a `bitset.BitSet`, a Group can be a Map's key, which counting needs.

part proofs/groups

// A species is its position in the sorted list of names.
pub type Species = Size

// One bit for each species. There's never a zero word at the end, so each set has just one form.
pub type Group { words: List<u64> }
  claim @words.is_empty() or @words[@words.size - 1] != 0

Group is Ordered

fn from_words(take words: List<u64>) -> Group {
  claim every at: Size { result.word(at) == ((old words).get(at) else 0) }

  last = words.find_last_where(word => word != 0) else return Group { words: [] }
  words.truncate(last + 1)
  Group { words }
}

fn Group.word(self, at: Size) -> u64 { @words.get(at) else 0 }

fn has_bit(word: u64, bit: Int) -> Bool {
  require 0 <= bit < 64

  ((word >> bit) & 1) == 1
}

pub fn Group.has(self, species: Species) -> Bool { has_bit(@word(species / 64), species % 64) }

// Every member of `part` is in this group.
pub spec fn Group.holds(self, part: Group) -> Bool {
  every species: Species {
    if part.has(species) { @has(species) }
  }
}

pub spec fn Group.overlaps(self, other: Group) -> Bool {
  any species: Species { @has(species) and other.has(species) }
}

// Two groups can be in the same tree only if one holds the other, or they have nothing in common.
pub spec fn Group.fits_with(self, other: Group) -> Bool {
  @holds(other) or other.holds(self) or not @overlaps(other)
}

pub spec fn Group.has_some(self) -> Bool {
  any species: Species { @has(species) }
}

pub spec fn Group.has_several(self) -> Bool {
  any a: Species {
    any b: Species { a != b and @has(a) and @has(b) }
  }
}

// This is what's left of `whole` once the species that are `removed` are cut out.
pub spec fn Group.is_rest_of(self, whole: Group, removed: Group) -> Bool {
  every species: Species {
    @has(species) == (whole.has(species) and not removed.has(species))
  }
}

pub fn Group.of(members: [Species]) -> Group {
  claim every species: Species { result.has(species) == members.has(species) }

  var words = List<u64>()
  for done, species in members {
    invariant every other: Species {
      has_bit(words.get(other / 64) else 0, other % 64) == members[..done].has(other)
    }

    words.grow_to(species / 64 + 1, 0)
    words[species / 64] |= u64(1) << (species % 64)
  }

  from_words(words)
}

pub fn Group.union(self, other: Group) -> Group {
  claim every species: Species { result.has(species) == (@has(species) or other.has(species)) }

  from_words(List.filled_by(max(@words.size, other.words.size), at => @word(at) | other.word(at)))
}

pub fn Group.without(self, other: Group) -> Group {
  claim result.is_rest_of(self, other)

  from_words(List.filled_by(@words.size, at => @word(at) & ~other.word(at)))
}

pub fn Group.has_all(self, other: Group) -> Bool {
  claim result == @holds(other) by { words_decide_holding(self, other) }

  every at, word in other.words { (word & ~@word(at)) == 0 }
}

pub fn Group.has_any(self, other: Group) -> Bool {
  claim result == @overlaps(other) by { words_decide_overlap(self, other) }

  any at, word in other.words { (word & @word(at)) != 0 }
}

pub fn Group.count(self) -> Int { @words.sum(word => Int(word.count_ones())) }

// Whether at most `limit` species are in just one of the two groups.
pub fn Group.differs_by_at_most(self, limit: Int, other: Group) -> Bool {
  var count = 0
  for at in 0..max(@words.size, other.words.size) {
    count += Int((@word(at) ^ other.word(at)).count_ones())
    if count > limit { return false }
  }

  true
}

// Returns the species in ascending order.
pub fn Group.members(self) -> List<Species> {
  claim every species: Species { result.has(species) == @has(species) }
  claim result.all_distinct(species => species)

  var members = List<Species>()
  for species in 0..@words.size * 64 {
    invariant every other: Species { members.has(other) == (other < species and @has(other)) }

    if @has(species) { members.push(species) }
  }

  members
}
