// How a Group's words relate to its members.
part of groups

// Groups with the same members are equal, however they were put together.
pub proof fn only_members_matter(a: Group, b: Group) {
  require every species: Species { a.has(species) == b.has(species) }
  claim a == b

  prove every at in 0..max(a.words.size, b.words.size) { a.word(at) == b.word(at) } by {
    same_word(a, b, at)
  }
}

// The prover applies this wherever it meets two rests of one group.
pub proof fn rests_are_equal(a: Group, b: Group, whole: Group, removed: Group) {
  about a.is_rest_of(whole, removed), b.is_rest_of(whole, removed)
  claim if a.is_rest_of(whole, removed) and b.is_rest_of(whole, removed) { a == b }

  if a.is_rest_of(whole, removed) and b.is_rest_of(whole, removed) { only_members_matter(a, b) }
}

proof fn same_word(a: Group, b: Group, at: Size) {
  require every species: Species { a.has(species) == b.has(species) }
  require at < max(a.words.size, b.words.size)
  claim a.word(at) == b.word(at)

  prove every bit in 0..64 { has_bit(a.word(at), bit) == has_bit(b.word(at), bit) } by {
    prove a.has(at * 64 + bit) == b.has(at * 64 + bit)
  }
}

proof fn words_decide_holding(whole: Group, part: Group) {
  claim whole.holds(part) == every at, word in part.words { (word & ~whole.word(at)) == 0 }

  if whole.holds(part) {
    prove every at, word in part.words { (word & ~whole.word(at)) == 0 } by {
      prove every bit in 0..64 {
        if has_bit(word, bit) { has_bit(whole.word(at), bit) }
      } by {
        prove if part.has(at * 64 + bit) { whole.has(at * 64 + bit) }
      }
    }
  }
}

proof fn words_decide_overlap(a: Group, b: Group) {
  claim a.overlaps(b) == any at, word in b.words { (word & a.word(at)) != 0 }

  prove every at, word in b.words {
    if (word & a.word(at)) != 0 { a.overlaps(b) }
  } by {
    bit = (word & a.word(at)).trailing_zeros()
    end_bits(word & a.word(at))
    prove a.has(at * 64 + bit) and b.has(at * 64 + bit)
  }
}

proof fn fewer_bits(whole: u64, part: u64) {
  require (part & ~whole) == 0
  claim part == whole or part.count_ones() < whole.count_ones()
}

// A group has more species than any other group that it holds.
pub proof fn parts_are_smaller(whole: Group, part: Group) {
  require whole.holds(part)
  claim part == whole or part.count() < whole.count()

  words_decide_holding(whole, part)
  size = part.words.size
  fewer_bits_up_to(whole.words, part.words, size)
  if size < whole.words.size {
    last = whole.words.size - 1
    prove ones(whole.words[last..]) > 0
    prove ones(whole.words[..size]) <= ones(whole.words[..last])
  }
}

spec fn ones(words: [u64]) -> Int { words.sum(word => Int(word.count_ones())) }

proof fn fewer_bits_up_to(whole: [u64], part: [u64], end: Int) {
  require 0 <= end <= part.size <= whole.size
  require every at, word in part { (word & ~whole[at]) == 0 }
  claim part[..end] == whole[..end] or ones(part[..end]) < ones(whole[..end])

  if end > 0 {
    fewer_bits_up_to(whole, part, end - 1)
    fewer_bits(whole[end - 1], part[end - 1])
  }
}

pub proof fn count_shows_several(group: Group) {
  claim (group.count() > 1) == group.has_several()

  prove every a: Species {
    every b: Species {
      if a < b and group.has(a) and group.has(b) { group.count() > 1 }
    }
  } by {
    two_members_count(group, a, b)
  }

  if group.words.find_where(word => word != 0) is some(first) {
    last = group.words.size - 1
    lowest = group.words[first].trailing_zeros()
    highest = 63 - group.words[last].leading_zeros()
    end_bits(group.words[first])
    end_bits(group.words[last])
    prove group.has(first * 64 + lowest) and group.has(last * 64 + highest)
    prove ones(group.words[..first]) == 0
  }
}

pub proof fn count_shows_some(group: Group) {
  claim (group.count() > 0) == group.has_some()

  if group.words.size > 0 {
    last = group.words.size - 1
    prove group.has(last * 64 + group.words[last].trailing_zeros())
    prove ones(group.words[last..]) > 0 and ones(group.words[..last]) >= 0
  }
}

proof fn end_bits(word: u64) {
  require word != 0
  claim 0 <= word.trailing_zeros() < 64 and has_bit(word, word.trailing_zeros())
  claim 0 <= word.leading_zeros() < 64 and has_bit(word, 63 - word.leading_zeros())
  claim if word.trailing_zeros() == 63 - word.leading_zeros() { word.count_ones() == 1 }
}

proof fn two_members_count(group: Group, a: Species, b: Species) {
  require a < b, group.has(a), group.has(b)
  claim group.count() > 1

  at = b / 64
  prove ones(group.words[..at]) + group.words[at].count_ones() <= group.count()
  if a / 64 == at {
    two_bits_count(group.words[at], a % 64, b % 64)
  } else {
    prove group.words[a / 64].count_ones() > 0 and group.words[at].count_ones() > 0
  }
}

proof fn two_bits_count(word: u64, a: Int, b: Int) {
  require 0 <= a < b < 64, has_bit(word, a), has_bit(word, b)
  claim word.count_ones() > 1
}
