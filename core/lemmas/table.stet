// What chains of entries are like, and why a table has just the combinations that they list.

part of table

// An entry is a chain, and so are two chains that meet.
pub proof fn chains_join<Separator: Owned + Key + Copy>(entries: [Entry<Separator>]) {
  claim every a: Separator, b: Separator {
    if entries.has(:absorbs(a, b)) { is_chained(entries, a, b) }
  } by {
    prove Chain { links: [a, b] }.joins(entries, a, b)
  }

  claim every a: Separator, b: Separator, c: Separator {
    if is_chained(entries, a, b) and is_chained(entries, b, c) { is_chained(entries, a, c) }
  } by {
    prove every upper: Chain<Separator>, lower: Chain<Separator> {
      if upper.joins(entries, a, b) and lower.joins(entries, b, c) { is_chained(entries, a, c) }
    } by {
      prove Chain { links: upper.links + lower.links[1..] }.joins(entries, a, c)
    }
  }
}

// Whether an entry leads from a to b, or to another separator that has a chain to b.
spec fn has_first_entry<Separator: Owned + Key + Copy>(
  entries: [Entry<Separator>],
  a: Separator,
  b: Separator,
) -> Bool {
  any next: Separator {
    entries.has(:absorbs(a, next)) and (next == b or (next != a and is_chained(entries, next, b)))
  }
}

pub proof fn chains_start_with_an_entry<Separator: Owned + Key + Copy>(
  entries: [Entry<Separator>],
  a: Separator,
  b: Separator,
) {
  require is_chained(entries, a, b)

  claim has_first_entry(entries, a, b)

  prove every chain: Chain<Separator> {
    if chain.joins(entries, a, b) { has_first_entry(entries, a, b) }
  } by {
    chain_has_a_first_entry(entries, chain, a, b)
  }
}

proof fn chain_has_a_first_entry<Separator: Owned + Key + Copy>(
  entries: [Entry<Separator>],
  chain: Chain<Separator>,
  a: Separator,
  b: Separator,
) {
  require chain.joins(entries, a, b)
  decreases chain.links.size

  claim has_first_entry(entries, a, b)

  next = chain.links[1]
  if chain.links.size == 2 { return }
  rest = Chain { links: chain.links[1..] }
  if next == a { chain_has_a_first_entry(entries, rest, a, b) }
}

spec fn Table.lists_combinations<Separator: Owned + Key + Copy>(
  self,
  entries: [Entry<Separator>],
) -> Bool {
  every a: Separator, b: Separator, into: Separator {
    (@in_order(a, b) is some(made) and made == into) == entries.has(:combines(a, b, into))
      and not (entries.has(:combines(a, b, into))
        and (@absorptions.has(a, b) or @absorptions.has(b, a)))
  }
}

spec fn Table.refuses<Separator: Owned + Key + Copy>(
  self,
  a: Separator,
  b: Separator,
  into: Separator,
) -> Bool {
  @absorptions.has(a, b)
    or @absorptions.has(b, a)
    or (@in_order(a, b) is some(other) and other != into)
}

proof fn Table.combination_clashes<Separator: Owned + Key + Copy>(
  self,
  entries: [Entry<Separator>],
  at: Int,
) {
  require 0 <= at < entries.size, @absorptions.follows(entries), @lists_combinations(entries[..at])

  claim if entries[at] is :combines(a, b, into) and @refuses(a, b, into) {
    entries[at].clashes(entries)
  }

  if entries[at] is :combines(a, b, _) and @in_order(a, b) is some(other) {
    prove entries[..at].has(:combines(a, b, other))
    prove entries.has(:combines(a, b, other))
  }
}

proof fn Table.is_complete<Separator: Owned + Key + Copy>(self, entries: [Entry<Separator>]) {
  require @absorptions.follows(entries), @lists_combinations(entries)

  claim @follows(entries) by { @combines_as_listed(entries) }

  claim every entry in entries { not entry.clashes(entries) } by {
    chains_join(entries)
    prove entries.has(entry)
    if entry is :combines(a, b, into) { prove entries.has(:combines(a, b, into)) }
  }
}

proof fn Table.combines_as_listed<Separator: Owned + Key + Copy>(
  self,
  entries: [Entry<Separator>],
) {
  require @lists_combinations(entries)

  claim every a: Separator, b: Separator, into: Separator {
    (@combination(a, b) is some(made) and made == into) == makes(entries, a, b, into)
  }

  prove every entry in entries {
    if entry is :combines(a, b, into) {
      entries.has(:combines(a, b, into)) and @in_order(a, b) is not none
    }
  }

  prove every a: Separator, b: Separator {
    if @in_order(a, b) is some(made) { entries.has(:combines(a, b, made)) }
  }
}

// The two tables give the same answer about every pair.
pub spec fn Table.agrees_with<Separator: Owned + Key + Copy>(
  self,
  other: Table<Separator>,
) -> Bool {
  every a: Separator, b: Separator {
    @absorbs(a, b) == other.absorbs(a, b) and identical(@combination(a, b), other.combination(a, b))
  }
}

pub proof fn same_entries_agree<Separator: Owned + Key + Copy>(
  one: Table<Separator>,
  other: Table<Separator>,
  entries: [Entry<Separator>],
  reordered: [Entry<Separator>],
) {
  require one.follows(entries), other.follows(reordered)
  require every entry: Entry<Separator> { entries.has(entry) == reordered.has(entry) }

  claim one.agrees_with(other)

  prove every chain: Chain<Separator>, a: Separator, b: Separator {
    chain.joins(entries, a, b) == chain.joins(reordered, a, b)
  }

  prove every a: Separator, b: Separator {
    is_chained(entries, a, b) == is_chained(reordered, a, b)
  }

  prove every entry in entries { reordered.has(entry) }
  prove every entry in reordered { entries.has(entry) }

  prove every a: Separator, b: Separator {
    identical(one.combination(a, b), other.combination(a, b))
  } by {
    if one.combination(a, b) is some(into) { prove makes(reordered, a, b, into) }
    if other.combination(a, b) is some(into) { prove makes(entries, a, b, into) }
  }
}
