// Sets of species. Unlike a `bitset.BitSet`, a Group can be a Map's key, which counting needs.

// A species is its position in the sorted list of names.
pub type Species = Size

// One bit for each species. There's never a zero word at the end, so each set has just one form.
pub type Group { words: List<u64> }
  claim @words.is_empty() or @words[@words.size - 1] != 0

Group is Ordered

fn from_words(take words: List<u64>) -> Group {
  claim every at: Size { result.word(at) == ((old words).get(at) else 0) }

  last = words.find_last_where(word => word != 0) else return Group { words: [] }
  words.truncate(last + 1)
  Group { words }
}

fn Group.word(self, at: Size) -> u64 { @words.get(at) else 0 }

fn has_bit(word: u64, bit: Int) -> Bool {
  require 0 <= bit < 64

  ((word >> bit) & 1) == 1
}

pub fn Group.has(self, species: Species) -> Bool { has_bit(@word(species / 64), species % 64) }

pub fn Group.of(members: [Species]) -> Group {
  claim every species: Species { result.has(species) == members.has(species) }

  var words = List<u64>()
  for done, species in members {
    invariant every other: Species {
      has_bit(words.get(other / 64) else 0, other % 64) == members[..done].has(other)
    }

    words.grow_to(species / 64 + 1, 0)
    words[species / 64] |= u64(1) << (species % 64)
  }

  from_words(words)
}

pub fn Group.union(self, other: Group) -> Group {
  claim every species: Species { result.has(species) == (@has(species) or other.has(species)) }

  from_words(List.filled_by(max(@words.size, other.words.size), at => @word(at) | other.word(at)))
}

pub fn Group.without(self, other: Group) -> Group {
  claim every species: Species {
    result.has(species) == (@has(species) and not other.has(species))
  }

  from_words(List.filled_by(@words.size, at => @word(at) & ~other.word(at)))
}

pub fn Group.has_all(self, other: Group) -> Bool {
  every at, word in other.words { (word & ~@word(at)) == 0 }
}

pub fn Group.has_any(self, other: Group) -> Bool {
  any at, word in other.words { (word & @word(at)) != 0 }
}

pub fn Group.count(self) -> Int { @words.sum(word => Int(word.count_ones())) }

// Returns the species in ascending order.
pub fn Group.members(self) -> List<Species> {
  var members = List<Species>()
  for species in 0..@words.size * 64 {
    if @has(species) { members.push(species) }
  }

  members
}

// Groups with the same members are equal, however they were put together.
pub proof fn only_members_matter(a: Group, b: Group) {
  require every species: Species { a.has(species) == b.has(species) }
  claim a == b

  prove every at in 0..max(a.words.size, b.words.size) { a.word(at) == b.word(at) } by {
    same_word(a, b, at)
  }
}

proof fn same_word(a: Group, b: Group, at: Size) {
  require every species: Species { a.has(species) == b.has(species) }
  require at < max(a.words.size, b.words.size)
  claim a.word(at) == b.word(at)

  prove every bit in 0..64 { has_bit(a.word(at), bit) == has_bit(b.word(at), bit) } by {
    prove a.has(at * 64 + bit) == b.has(at * 64 + bit)
  }
}
