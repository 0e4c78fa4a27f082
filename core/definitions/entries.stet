// What a list of entries means, as "The table" in README.md has it.

part of entries

// Whether obeying this entry would break another of the entries.
pub spec fn Entry.clashes<Separator: Owned + Key + Copy>(
  self,
  entries: [Entry<Separator>],
) -> Bool {
  opaque

  match self {
    :absorbs(strong, weak) => strong != weak and is_chained(entries, weak, strong)
    :combines(a, b, into) => is_chained(entries, a, b)
      or is_chained(entries, b, a)
      or any other: Separator { other != into and entries.has(:combines(a, b, other)) }
  }
}

// Whether the entries say that a absorbs b, directly or through others.
pub spec fn is_chained<Separator: Owned + Key + Copy>(
  entries: [Entry<Separator>],
  a: Separator,
  b: Separator,
) -> Bool {
  opaque

  any chain: Chain<Separator> { chain.joins(entries, a, b) }
}

spec data Chain<Separator: Owned> { links: List<Separator> }

spec fn Chain.joins<Separator: Owned + Key + Copy>(
  self,
  entries: [Entry<Separator>],
  a: Separator,
  b: Separator,
) -> Bool {
  @links.size >= 2
    and @links[0] == a
    and @links[@links.size - 1] == b
    and every i in 1..@links.size { entries.has(:absorbs(@links[i - 1], @links[i])) }
}

// Whether a and then b make `into`, by an entry for that order, or else by one for the other.
pub spec fn makes<Separator: Owned + Key + Copy>(
  entries: [Entry<Separator>],
  a: Separator,
  b: Separator,
  into: Separator,
) -> Bool {
  if entries.any(entry => entry is :combines(first, second, _) and first == a and second == b) {
    entries.has(:combines(a, b, into))
  } else {
    entries.has(:combines(b, a, into))
  }
}
