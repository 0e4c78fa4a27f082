// Why a table has just the combinations that its entries list, in whatever order they come.

part of table

// What a separator absorbs, those that absorb it do too. So no two absorb each other.
pub spec fn Table.is_ordered(self) -> Bool {
  opaque

  every a: Separator, b: Separator, c: Separator {
    if @absorbs(a, b) and @absorbs(b, c) { @absorbs(a, c) }
  }
}

spec fn Table.lists_combinations<Separator: Owned + Key + Copy>(
  self,
  entries: [Entry<Separator>],
) -> Bool {
  every a: Separator, b: Separator, into: Separator {
    (@in_order(a, b) is some(made) and made == into) == entries.has(:combines(a, b, into))
      and not (entries.has(:combines(a, b, into))
        and (@absorptions.has(a, b) or @absorptions.has(b, a)))
  }
}

spec fn Table.refuses<Separator: Owned + Key + Copy>(
  self,
  a: Separator,
  b: Separator,
  into: Separator,
) -> Bool {
  @absorptions.has(a, b)
    or @absorptions.has(b, a)
    or (@in_order(a, b) is some(other) and other != into)
}

proof fn Table.combination_clashes<Separator: Owned + Key + Copy>(
  self,
  entries: [Entry<Separator>],
  at: Int,
) {
  require 0 <= at < entries.size, @absorptions.follows(entries), @lists_combinations(entries[..at])

  claim if entries[at] is :combines(a, b, into) and @refuses(a, b, into) {
    entries[at].clashes(entries)
  }

  if entries[at] is :combines(a, b, _) and @in_order(a, b) is some(other) {
    prove entries[..at].has(:combines(a, b, other))
    prove entries.has(:combines(a, b, other))
  }
}

proof fn Table.is_complete<Separator: Owned + Key + Copy>(self, entries: [Entry<Separator>]) {
  require @absorptions.follows(entries), @lists_combinations(entries)

  claim @follows(entries) by { @combines_as_listed(entries) }

  claim every entry in entries { not entry.clashes(entries) } by {
    chains_join(entries)
    prove entries.has(entry)
    if entry is :combines(a, b, into) { prove entries.has(:combines(a, b, into)) }
  }
}

proof fn Table.combines_as_listed<Separator: Owned + Key + Copy>(
  self,
  entries: [Entry<Separator>],
) {
  require @lists_combinations(entries)

  claim every a: Separator, b: Separator, into: Separator {
    (@combination(a, b) is some(made) and made == into) == makes(entries, a, b, into)
  }

  prove every entry in entries {
    if entry is :combines(a, b, into) {
      entries.has(:combines(a, b, into)) and @in_order(a, b) is not none
    }
  }

  prove every a: Separator, b: Separator {
    if @in_order(a, b) is some(made) { entries.has(:combines(a, b, made)) }
  }
}

// The two tables give the same answer about every pair.
pub spec fn Table.agrees_with<Separator: Owned + Key + Copy>(
  self,
  other: Table<Separator>,
) -> Bool {
  every a: Separator, b: Separator {
    @absorbs(a, b) == other.absorbs(a, b) and identical(@combination(a, b), other.combination(a, b))
  }
}

pub proof fn same_entries_agree<Separator: Owned + Key + Copy>(
  one: Table<Separator>,
  other: Table<Separator>,
  entries: [Entry<Separator>],
  reordered: [Entry<Separator>],
) {
  require one.follows(entries), other.follows(reordered)
  require every entry: Entry<Separator> { entries.has(entry) == reordered.has(entry) }

  claim one.agrees_with(other)

  same_entries_make_the_same_chains(entries, reordered)
  prove every entry in entries { reordered.has(entry) }
  prove every entry in reordered { entries.has(entry) }

  prove every a: Separator, b: Separator {
    identical(one.combination(a, b), other.combination(a, b))
  } by {
    if one.combination(a, b) is some(into) { prove makes(reordered, a, b, into) }
    if other.combination(a, b) is some(into) { prove makes(entries, a, b, into) }
  }
}
