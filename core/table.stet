// The user's table of what happens when two separators meet.

part lemmas/table

import ./absorptions { Absorptions }

// `absorbs(a, b)` drops b wherever it meets a, in either order, along with all that b absorbs.
// `combines(a, b, c)` turns a and then b into c. It covers b and then a too, unless that order has
// an entry of its own.
pub type Entry<Separator: Owned> =
  | absorbs(Separator, Separator)
  | combines(Separator, Separator, Separator)

// The table says two things about one pair, so obeying one would break the other. `entry` is the
// index of an entry that takes part. This holds no separator, because a function that makes two
// styles couldn't fail with two versions of a generic type.
pub data Contradiction { entry: Size, clash: Clash }

pub type Clash = absorb_each_other | absorb_and_combine | combine_two_ways

pub Contradiction is Shown {
  fn text(self) -> Text {
    what = match @clash {
      :absorb_each_other => "absorb each other, directly or through others"
      :absorb_and_combine => "combine, but one absorbs the other, directly or through others"
      :combine_two_ways => "already combine into a different one"
    }

    "the separators of table entry {@entry} {what}"
  }
}

pub type Table<Separator: Owned + Key> {
  absorptions: Absorptions<Separator>,
  // By the first separator, and then the second.
  combinations: Map<Separator, Map<Separator, Separator>>,
}
  claim @is_ordered()

pub fn Table.new<Separator: Owned + Key + Copy>(entries: [Entry<Separator>]) -> Table<Separator>
    fails Contradiction {
  claim fails == entries.any(entry => entry.clashes(entries))
  claim if fails Contradiction { entry, .. } {
    entry < entries.size and entries[entry].clashes(entries)
  }

  claim if succeeds { result.follows(entries) }

  absorptions = Absorptions.new(entries)
  proof absorptions.is_an_order()
  var table = Table<Separator> { absorptions, combinations: Map() }

  // These come second, so that each is checked against every absorption.
  for index, entry in entries {
    invariant table.lists_combinations(entries[..index])

    proof table.combination_clashes(entries, index)
    :combines(first, second, into) = entry else continue
    table.add_combination(first, second, into) catch clash {
      fail Contradiction { entry: index, clash }
    }
  }

  proof table.is_complete(entries)
  table
}

fn Table.add_combination<Separator: Owned + Key + Copy>(
  edit self,
  first: Separator,
  second: Separator,
  into: Separator,
) fails Clash {
  claim fails == (old self).refuses(first, second, into)
  claim identical(@absorptions, old @absorptions)
  claim if succeeds {
    every a: Separator, b: Separator {
      identical(
        @in_order(a, b),
        if a == first and b == second { into } else { (old self).in_order(a, b) },
      )
    }
  }

  if @absorptions.has(first, second) or @absorptions.has(second, first) { fail :absorb_and_combine }
  if @in_order(first, second) is some(other) and other != into { fail :combine_two_ways }
  @combinations.get_or_insert(first, Map()).put(second, into)
}

// A separator that meets itself is a repeat, even if the table says that it absorbs itself.
pub fn Table.absorbs(self, strong: Separator, weak: Separator) -> Bool {
  strong != weak and @absorptions.has(strong, weak)
}

pub fn Table.combination(self, first: Separator, second: Separator) -> read Separator? {
  from self

  @in_order(first, second) else @in_order(second, first)
}

fn Table.in_order(self, first: Separator, second: Separator) -> read Separator? {
  from self

  (try @combinations.get(first)).get(second)
}

// The claims are written in terms of these definitions, which are never compiled.

// The table says all that the entries do, and nothing else.
pub spec fn Table.follows<Separator: Owned + Key + Copy>(
  self,
  entries: [Entry<Separator>],
) -> Bool {
  opaque

  (every a: Separator, b: Separator { @absorbs(a, b) == (a != b and is_chained(entries, a, b)) })
    and every a: Separator, b: Separator, into: Separator {
      (@combination(a, b) is some(made) and made == into) == makes(entries, a, b, into)
    }
}

// Whether obeying this entry would break another of the entries.
pub spec fn Entry.clashes<Separator: Owned + Key + Copy>(
  self,
  entries: [Entry<Separator>],
) -> Bool {
  opaque

  match self {
    :absorbs(strong, weak) => strong != weak and is_chained(entries, weak, strong)
    :combines(a, b, into) => is_chained(entries, a, b)
      or is_chained(entries, b, a)
      or any other: Separator { other != into and entries.has(:combines(a, b, other)) }
  }
}

// Whether the entries say that a absorbs b, directly or through others.
pub spec fn is_chained<Separator: Owned + Key + Copy>(
  entries: [Entry<Separator>],
  a: Separator,
  b: Separator,
) -> Bool {
  opaque

  any chain: Chain<Separator> { chain.joins(entries, a, b) }
}

spec data Chain<Separator: Owned> { links: List<Separator> }

spec fn Chain.joins<Separator: Owned + Key + Copy>(
  self,
  entries: [Entry<Separator>],
  a: Separator,
  b: Separator,
) -> Bool {
  @links.size >= 2
    and @links[0] == a
    and @links[@links.size - 1] == b
    and every i in 1..@links.size { entries.has(:absorbs(@links[i - 1], @links[i])) }
}

// Whether a and then b make `into`, by an entry for that order, or else by one for the other.
spec fn makes<Separator: Owned + Key + Copy>(
  entries: [Entry<Separator>],
  a: Separator,
  b: Separator,
  into: Separator,
) -> Bool {
  if entries.any(entry => entry is :combines(first, second, _) and first == a and second == b) {
    entries.has(:combines(a, b, into))
  } else {
    entries.has(:combines(b, a, into))
  }
}

// What a separator absorbs, those that absorb it do too. So no two absorb each other.
pub spec fn Table.is_ordered(self) -> Bool {
  opaque

  every a: Separator, b: Separator, c: Separator {
    if @absorbs(a, b) and @absorbs(b, c) { @absorbs(a, c) }
  }
}
