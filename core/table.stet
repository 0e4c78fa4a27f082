// Says what happens when two separators meet, by a user's entries.

part definitions/table, lemmas/table

import ./absorptions { Absorptions }
import ./entries {
  Clash, Contradiction, Entry, chains_join, is_chained, makes, same_entries_make_the_same_chains,
}

pub type Table<Separator: Owned + Key> {
  absorptions: Absorptions<Separator>,
  // By the first separator, and then the second.
  combinations: Map<Separator, Map<Separator, Separator>>,
}
  claim @is_ordered()

pub fn Table.new<Separator: Owned + Key + Copy>(entries: [Entry<Separator>]) -> Table<Separator>
    fails Contradiction {
  claim fails == entries.any(entry => entry.clashes(entries))
  claim if fails Contradiction { entry, .. } {
    entry < entries.size and entries[entry].clashes(entries)
  }

  claim if succeeds { result.follows(entries) }

  absorptions = Absorptions.new(entries)
  proof absorptions.is_an_order()
  var table = Table<Separator> { absorptions, combinations: Map() }

  // These come second, so that each is checked against every absorption.
  for index, entry in entries {
    invariant table.lists_combinations(entries[..index])

    proof table.combination_clashes(entries, index)
    :combines(first, second, into) = entry else continue
    table.add_combination(first, second, into) catch clash {
      fail Contradiction { entry: index, clash }
    }
  }

  proof table.is_complete(entries)
  table
}

fn Table.add_combination<Separator: Owned + Key + Copy>(
  edit self,
  first: Separator,
  second: Separator,
  into: Separator,
) fails Clash {
  claim fails == (old self).refuses(first, second, into)
  claim identical(@absorptions, old @absorptions)
  claim if succeeds {
    every a: Separator, b: Separator {
      identical(
        @in_order(a, b),
        if a == first and b == second { into } else { (old self).in_order(a, b) },
      )
    }
  }

  if @absorptions.has(first, second) or @absorptions.has(second, first) { fail :absorb_and_combine }
  if @in_order(first, second) is some(other) and other != into { fail :combine_two_ways }
  @combinations.get_or_insert(first, Map()).put(second, into)
}

// A separator that meets itself is a repeat, even if the table says that it absorbs itself.
pub fn Table.absorbs(self, strong: Separator, weak: Separator) -> Bool {
  strong != weak and @absorptions.has(strong, weak)
}

pub fn Table.combination(self, first: Separator, second: Separator) -> read Separator? {
  from self

  @in_order(first, second) else @in_order(second, first)
}

fn Table.in_order(self, first: Separator, second: Separator) -> read Separator? {
  from self

  (try @combinations.get(first)).get(second)
}
