// What chains of entries are like.

part of entries

// An entry is a chain, and so are two chains that meet.
pub proof fn chains_join<Separator: Owned + Key + Copy>(entries: [Entry<Separator>]) {
  claim every a: Separator, b: Separator {
    if entries.has(:absorbs(a, b)) { is_chained(entries, a, b) }
  } by {
    prove Chain { links: [a, b] }.joins(entries, a, b)
  }

  claim every a: Separator, b: Separator, c: Separator {
    if is_chained(entries, a, b) and is_chained(entries, b, c) { is_chained(entries, a, c) }
  } by {
    prove every upper: Chain<Separator>, lower: Chain<Separator> {
      if upper.joins(entries, a, b) and lower.joins(entries, b, c) { is_chained(entries, a, c) }
    } by {
      prove Chain { links: upper.links + lower.links[1..] }.joins(entries, a, c)
    }
  }
}

// Whether an entry leads from a to b, or to another separator that has a chain to b.
spec fn has_first_entry<Separator: Owned + Key + Copy>(
  entries: [Entry<Separator>],
  a: Separator,
  b: Separator,
) -> Bool {
  any next: Separator {
    entries.has(:absorbs(a, next)) and (next == b or (next != a and is_chained(entries, next, b)))
  }
}

pub proof fn chains_start_with_an_entry<Separator: Owned + Key + Copy>(
  entries: [Entry<Separator>],
  a: Separator,
  b: Separator,
) {
  require is_chained(entries, a, b)

  claim has_first_entry(entries, a, b)

  prove every chain: Chain<Separator> {
    if chain.joins(entries, a, b) { has_first_entry(entries, a, b) }
  } by {
    chain_has_a_first_entry(entries, chain, a, b)
  }
}

proof fn chain_has_a_first_entry<Separator: Owned + Key + Copy>(
  entries: [Entry<Separator>],
  chain: Chain<Separator>,
  a: Separator,
  b: Separator,
) {
  require chain.joins(entries, a, b)
  decreases chain.links.size

  claim has_first_entry(entries, a, b)

  next = chain.links[1]
  if chain.links.size == 2 { return }
  rest = Chain { links: chain.links[1..] }
  if next == a { chain_has_a_first_entry(entries, rest, a, b) }
}

pub proof fn same_entries_make_the_same_chains<Separator: Owned + Key + Copy>(
  entries: [Entry<Separator>],
  reordered: [Entry<Separator>],
) {
  require every entry: Entry<Separator> { entries.has(entry) == reordered.has(entry) }

  claim every a: Separator, b: Separator {
    is_chained(entries, a, b) == is_chained(reordered, a, b)
  }
}
