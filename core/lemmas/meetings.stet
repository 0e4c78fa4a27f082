// Why a table that's built one entry at a time has just the chains that its entries make.

part of meetings

// The same as `is_chained`, but worked out by adding one entry at a time, as Table.new does.
spec fn leads<Separator: Owned + Key + Copy>(
  entries: [Entry<Separator>],
  a: Separator,
  b: Separator,
) -> Bool {
  last = entries.last() else return false
  rest = entries[..entries.size - 1]
  leads(rest, a, b)
    or (last is :absorbs(strong, weak)
      and (a == strong or leads(rest, a, strong))
      and (b == weak or leads(rest, weak, b)))
}

proof fn leads_is_transitive<Separator: Owned + Key + Copy>(entries: [Entry<Separator>]) {
  claim every a: Separator, b: Separator, c: Separator {
    if leads(entries, a, b) and leads(entries, b, c) { leads(entries, a, c) }
  }

  if entries.size > 0 { leads_is_transitive(entries[..entries.size - 1]) }
}

proof fn entries_lead<Separator: Owned + Key + Copy>(entries: [Entry<Separator>]) {
  claim every entry in entries {
    if entry is :absorbs(a, b) { leads(entries, a, b) }
  }

  if entries.size > 0 { entries_lead(entries[..entries.size - 1]) }
}

proof fn leads_stays<Separator: Owned + Key + Copy>(entries: [Entry<Separator>], count: Int) {
  require 0 <= count <= entries.size

  claim every a: Separator, b: Separator {
    if leads(entries[..count], a, b) { leads(entries, a, b) }
  }

  if count < entries.size { leads_stays(entries[..entries.size - 1], count) }
}

proof fn leads_by_chains<Separator: Owned + Key + Copy>(entries: [Entry<Separator>]) {
  claim every a: Separator, b: Separator { leads(entries, a, b) == is_chained(entries, a, b) }

  prove every a: Separator, b: Separator {
    if leads(entries, a, b) { is_chained(entries, a, b) }
  } by {
    prove chain_of(entries, a, b).joins(entries, a, b)
  }

  prove every a: Separator, b: Separator, chain: Chain<Separator> {
    if chain.joins(entries, a, b) { leads(entries, a, b) }
  } by {
    chain_leads(entries, chain, a, b)
  }
}

spec fn chain_of<Separator: Owned + Key + Copy>(
  entries: [Entry<Separator>],
  a: Separator,
  b: Separator,
) -> Chain<Separator> {
  claim if leads(entries, a, b) { result.joins(entries, a, b) }

  last = entries.last() else return Chain { links: [] }
  rest = entries[..entries.size - 1]
  if not leads(rest, a, b) and last is :absorbs(strong, weak) {
    upper: [Separator] = if a == strong { [a] } else { chain_of(rest, a, strong).links }
    lower: [Separator] = if b == weak { [b] } else { chain_of(rest, weak, b).links }
    return Chain { links: upper + lower }
  }

  chain_of(rest, a, b)
}

proof fn chain_leads<Separator: Owned + Key + Copy>(
  entries: [Entry<Separator>],
  chain: Chain<Separator>,
  a: Separator,
  b: Separator,
) {
  require chain.joins(entries, a, b)
  decreases chain.links.size

  claim leads(entries, a, b)

  entries_lead(entries)
  leads_is_transitive(entries)
  end = chain.links.size - 1
  if end > 1 {
    chain_leads(entries, Chain { links: chain.links[..end] }, a, chain.links[end - 1])
  }
}

proof fn Table.lists_through_others<Separator: Owned + Key + Copy>(self) {
  claim every a: Separator, b: Separator { not (@absorbs(a, b) and @absorbs(b, a)) }
  claim every a: Separator, b: Separator, c: Separator {
    if @lists_as_weaker(a, b) and @lists_as_weaker(b, c) { @lists_as_weaker(a, c) }
  }
}

spec fn Table.lists_absorptions<Separator: Owned + Key + Copy>(
  self,
  entries: [Entry<Separator>],
) -> Bool {
  every a: Separator, b: Separator {
    @lists_as_weaker(a, b) == leads(entries, a, b) and not (@absorbs(a, b) and @absorbs(b, a))
  }
}

spec fn Table.lists_combinations<Separator: Owned + Key + Copy>(
  self,
  entries: [Entry<Separator>],
) -> Bool {
  every a: Separator, b: Separator, into: Separator {
    (@in_order(a, b) is some(made) and made == into) == entries.has(:combines(a, b, into))
      and not (entries.has(:combines(a, b, into))
        and (@lists_as_weaker(a, b) or @lists_as_weaker(b, a)))
  }
}

spec fn Table.refuses<Separator: Owned + Key + Copy>(
  self,
  a: Separator,
  b: Separator,
  into: Separator,
) -> Bool {
  @lists_as_weaker(a, b)
    or @lists_as_weaker(b, a)
    or (@in_order(a, b) is some(other) and other != into)
}

proof fn Table.absorption_clashes<Separator: Owned + Key + Copy>(
  self,
  entries: [Entry<Separator>],
  at: Int,
) {
  require 0 <= at < entries.size, @lists_absorptions(entries[..at])

  claim if entries[at] is :absorbs(strong, weak) and @absorbs(weak, strong) {
    entries[at].clashes(entries)
  }

  leads_stays(entries, at)
  leads_by_chains(entries)
}

proof fn Table.combination_clashes<Separator: Owned + Key + Copy>(
  self,
  entries: [Entry<Separator>],
  at: Int,
) {
  require 0 <= at < entries.size, @lists_absorptions(entries), @lists_combinations(entries[..at])

  claim if entries[at] is :combines(a, b, into) and @refuses(a, b, into) {
    entries[at].clashes(entries)
  }

  leads_by_chains(entries)
  if entries[at] is :combines(a, b, _) and @in_order(a, b) is some(other) {
    prove entries[..at].has(:combines(a, b, other))
    prove entries.has(:combines(a, b, other))
  }
}

proof fn Table.is_complete<Separator: Owned + Key + Copy>(self, entries: [Entry<Separator>]) {
  require @lists_absorptions(entries), @lists_combinations(entries)

  claim @follows(entries) by {
    leads_by_chains(entries)
    @combines_as_listed(entries)
  }

  claim every entry in entries { not entry.clashes(entries) } by {
    entries_lead(entries)
    if entry is :combines(a, b, into) { prove entries.has(:combines(a, b, into)) }
  }
}

proof fn Table.combines_as_listed<Separator: Owned + Key + Copy>(
  self,
  entries: [Entry<Separator>],
) {
  require @lists_combinations(entries)

  claim every a: Separator, b: Separator, into: Separator {
    (@combination(a, b) is some(made) and made == into) == makes(entries, a, b, into)
  }

  prove every entry in entries {
    if entry is :combines(a, b, into) {
      entries.has(:combines(a, b, into)) and @in_order(a, b) is not none
    }
  }

  prove every a: Separator, b: Separator {
    if @in_order(a, b) is some(made) { entries.has(:combines(a, b, made)) }
  }
}

// The two tables give the same answer about every pair.
pub spec fn Table.agrees_with<Separator: Owned + Key + Copy>(
  self,
  other: Table<Separator>,
) -> Bool {
  every a: Separator, b: Separator {
    @absorbs(a, b) == other.absorbs(a, b) and identical(@combination(a, b), other.combination(a, b))
  }
}

pub proof fn same_entries_agree<Separator: Owned + Key + Copy>(
  one: Table<Separator>,
  other: Table<Separator>,
  entries: [Entry<Separator>],
  reordered: [Entry<Separator>],
) {
  require one.follows(entries), other.follows(reordered)
  require every entry: Entry<Separator> { entries.has(entry) == reordered.has(entry) }

  claim one.agrees_with(other)

  prove every chain: Chain<Separator>, a: Separator, b: Separator {
    chain.joins(entries, a, b) == chain.joins(reordered, a, b)
  }

  prove every a: Separator, b: Separator {
    is_chained(entries, a, b) == is_chained(reordered, a, b)
  }

  prove every entry in entries { reordered.has(entry) }
  prove every entry in reordered { entries.has(entry) }
  prove every a: Separator, b: Separator, into: Separator {
    makes(entries, a, b, into) == makes(reordered, a, b, into)
  }

  prove every a: Separator, b: Separator {
    identical(one.combination(a, b), other.combination(a, b))
  } by {
    if one.combination(a, b) is some(into) { prove makes(reordered, a, b, into) }
    if other.combination(a, b) is some(into) { prove makes(entries, a, b, into) }
  }
}
