// A set of numbers that's joined with another 64 numbers at a time.

// It stores only the words that have a bit set. A `bitset.BitSet` has every word up to its greatest
// number, so a table of many unrelated pairs would take memory that grows with their square.
pub type NumberSet { words: Map<Size, u64> }

pub fn NumberSet.new() -> NumberSet {
  claim every n: Size { not result.has(n) }

  NumberSet { words: Map() }
}

pub fn NumberSet.has(self, number: Size) -> Bool {
  @words.get(number / 64) is some(word) and word & bit_of(number) != 0
}

pub fn NumberSet.add(edit self, number: Size) {
  claim every n: Size { @has(n) == (n == number or (old self).has(n)) }

  @words.get_or_insert(number / 64, 0) |= bit_of(number)
}

pub fn NumberSet.add_all(edit self, other: NumberSet) {
  claim every n: Size { @has(n) == (other.has(n) or (old self).has(n)) }

  for at, word in other.words {
    invariant every n: Size {
      @has(n) == ((other.has(n) and not _rest.has(n / 64)) or (old self).has(n))
    }

    @words.get_or_insert(at, 0) |= word
  }
}

fn bit_of(number: Size) -> u64 { u64(1) << (number % 64) }
