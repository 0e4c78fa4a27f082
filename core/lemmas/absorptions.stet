// Why the search finds just the chains that the entries make.

part of absorptions

// These are just the chains that the entries make.
pub spec fn Absorptions.follows<Separator: Owned + Key + Copy>(
  self,
  entries: [Entry<Separator>],
) -> Bool {
  every a: Separator, b: Separator { @has(a, b) == is_chained(entries, a, b) }
}

// No two separators have the same number, and each number has a set.
spec fn Absorptions.is_well_numbered<Separator: Owned + Key>(self) -> Bool {
  (every a: Separator {
    if @numbers.get(a) is some(number) { number < @absorbed_by.size }
  })
    and every a: Separator, b: Separator {
      if @numbers.has(a) and @numbers.get(a) == @numbers.get(b) { a == b }
    }
}

// A number's set has none above it, and has the sets of all that are in it.
spec fn is_closed(absorbed_by: [NumberSet]) -> Bool {
  every high in 0..absorbed_by.size {
    every low: Size {
      if absorbed_by[high].has(low) {
        low <= high and every lower: Size {
          if absorbed_by[low].has(lower) { absorbed_by[high].has(lower) }
        }
      }
    }
  }
}

spec fn links_left<Separator: Owned>(path: [Visit<Separator>]) -> Int {
  visit = path.last() else return 0
  max(visit.links.size - visit.next, 0)
}

// What a separator absorbs, those that absorb it do too, and no two absorb each other.
pub proof fn Absorptions.is_an_order<Separator: Owned + Key + Copy>(self) {
  claim every a: Separator, b: Separator { a == b or not (@has(a, b) and @has(b, a)) }
  claim every a: Separator, b: Separator, c: Separator {
    if @has(a, b) and @has(b, c) { @has(a, c) }
  }
}

// Whether n is one of these numbers, or is in the set of one.
spec fn is_below(n: Size, direct: [Size], absorbed_by: [NumberSet]) -> Bool {
  direct.any(weak => n == weak or (weak < absorbed_by.size and absorbed_by[weak].has(n)))
}

proof fn skipping_is_safe(direct: [Size], weak: Size, absorbed_by: [NumberSet]) {
  require is_closed(absorbed_by)

  claim if is_below(weak, direct, absorbed_by) and weak < absorbed_by.size {
    every n: Size {
      if absorbed_by[weak].has(n) { is_below(n, direct, absorbed_by) }
    }
  }
}

proof fn stays_closed(absorbed_by: [NumberSet], direct: [Size], all: NumberSet) {
  require is_closed(absorbed_by), every weak in direct { weak <= absorbed_by.size }
  require every n: Size { all.has(n) == is_below(n, direct, absorbed_by) }

  claim is_closed(absorbed_by + [all])
}

// `strong` now absorbs what it links to, and all that those do. Nothing else has changed.
spec fn Absorptions.has_added<Separator: Owned + Key + Copy>(
  self,
  before: Absorptions<Separator>,
  strong: Separator,
  links: [Link<Separator>],
) -> Bool {
  (every s: Separator { @numbers.has(s) == (s == strong or before.numbers.has(s)) })
    and (every a: Separator, b: Separator { a == strong or @has(a, b) == before.has(a, b) })
    and every b: Separator {
      @has(strong, b)
        == links.any(link => (link.weak == b and @numbers.has(b)) or before.has(link.weak, b))
    }
}

// These are what the entries say that `strong` absorbs, and each names its entry.
spec fn are_links_of<Separator: Owned + Key + Copy>(
  links: [Link<Separator>],
  strong: Separator,
  entries: [Entry<Separator>],
) -> Bool {
  opaque

  (every link in links {
    entries.get(link.entry) is some(:absorbs(a, b)) and a == strong and b == link.weak
  })
    and every weak: Separator {
      entries.has(:absorbs(strong, weak)) == links.any(link => link.weak == weak)
    }
}

spec fn are_all_links<Separator: Owned + Key + Copy>(
  links: Map<Separator, List<Link<Separator>>>,
  entries: [Entry<Separator>],
) -> Bool {
  opaque

  (every s: Separator {
    if links.get(s) is some(own) { are_links_of(own, s, entries) }
  })
    and every a: Separator, b: Separator {
      if entries.has(:absorbs(a, b)) { links.has(a) and links.has(b) }
    }
}

spec fn links_from<Separator: Owned + Key + Copy>(
  links: Map<Separator, List<Link<Separator>>>,
  s: Separator,
) -> [Link<Separator>] {
  if links.get(s) is some(own) { own } else { [] }
}

proof fn one_more_link<Separator: Owned + Key + Copy>(
  before: Map<Separator, List<Link<Separator>>>,
  links: Map<Separator, List<Link<Separator>>>,
  entries: [Entry<Separator>],
  entry: Entry<Separator>,
  index: Size,
) {
  require are_all_links(before, entries), index == entries.size
  require every s: Separator {
    links.has(s) == (before.has(s) or (entry is :absorbs(a, b) and (s == a or s == b)))
  }

  require every s: Separator {
    identical(
      links_from(links, s),
      if entry is :absorbs(strong, weak) and s == strong {
        links_from(before, s) + [Link { weak, entry: index }]
      } else {
        links_from(before, s)
      },
    )
  }

  claim are_all_links(links, entries + [entry])

  prove every s: Separator { are_links_of(links_from(links, s), s, entries + [entry]) } by {
    prove are_links_of(links_from(before, s), s, entries)
  }
}

// What holds before each step of the search.
spec fn is_sound<Separator: Owned + Key + Copy>(
  unseen: Map<Separator, List<Link<Separator>>>,
  path: [Visit<Separator>],
  known: Absorptions<Separator>,
  entries: [Entry<Separator>],
) -> Bool {
  opaque

  (every s: Separator {
    if unseen.get(s) is some(links) { are_links_of(links, s, entries) and not known.numbers.has(s) }
  })
    and (every visit in path {
      visit.is_sound(known, entries) and not unseen.has(visit.strong)
    })
    and is_a_chain(path, entries)
    and known.is_exact(entries)
    and every s: Separator {
      if is_named(s, entries) {
        unseen.has(s) or known.numbers.has(s) or path.any(visit => visit.strong == s)
      }
    }
}

spec fn is_named<Separator: Owned + Key + Copy>(s: Separator, entries: [Entry<Separator>]) -> Bool {
  opaque

  any other: Separator {
    entries.has(:absorbs(s, other)) or entries.has(:absorbs(other, s))
  }
}

spec fn Visit.is_sound<Separator: Owned + Key + Copy>(
  self,
  known: Absorptions<Separator>,
  entries: [Entry<Separator>],
) -> Bool {
  are_links_of(@links, @strong, entries)
    and not known.numbers.has(@strong)
    and every at, link in @links {
      at >= @next or link.weak == @strong or known.numbers.has(link.weak)
    }
}

// Each on the path absorbs all the later ones.
spec fn is_a_chain<Separator: Owned + Key + Copy>(
  path: [Visit<Separator>],
  entries: [Entry<Separator>],
) -> Bool {
  every j in 0..path.size {
    every i in 0..j {
      path[i].strong != path[j].strong and is_chained(entries, path[i].strong, path[j].strong)
    }
  }
}

// A separator that has a number has all of its chains.
spec fn Absorptions.is_exact<Separator: Owned + Key + Copy>(
  self,
  entries: [Entry<Separator>],
) -> Bool {
  opaque

  every a: Separator, b: Separator {
    @has(a, b) == (@numbers.has(a) and is_chained(entries, a, b))
  }
}

// The search has reached the stronger separator of each of these entries.
spec fn has_seen<Separator: Owned + Key + Copy>(
  entries: [Entry<Separator>],
  unseen: Map<Separator, List<Link<Separator>>>,
) -> Bool {
  every entry in entries {
    if entry is :absorbs(strong, _) { not unseen.has(strong) }
  }
}

spec fn has_entered<Separator: Owned + Key + Copy>(
  strong: Separator,
  was_unseen: Map<Separator, List<Link<Separator>>>,
  was_path: [Visit<Separator>],
  unseen: Map<Separator, List<Link<Separator>>>,
  path: [Visit<Separator>],
) -> Bool {
  not unseen.has(strong)
    and (every s: Separator { s == strong or identical(unseen.get(s), was_unseen.get(s)) })
    and if was_unseen.get(strong) is some(links) {
      identical(path, was_path + [Visit { strong, links, next: 0 }])
    } else {
      identical(path, was_path)
    }
}

proof fn search_starts<Separator: Owned + Key + Copy>(
  unseen: Map<Separator, List<Link<Separator>>>,
  known: Absorptions<Separator>,
  entries: [Entry<Separator>],
) {
  require are_all_links(unseen, entries), known.numbers.size == 0

  claim is_sound(unseen, [], known, entries)
}

proof fn search_enters<Separator: Owned + Key + Copy>(
  strong: Separator,
  was_unseen: Map<Separator, List<Link<Separator>>>,
  was_path: [Visit<Separator>],
  unseen: Map<Separator, List<Link<Separator>>>,
  path: [Visit<Separator>],
  known: Absorptions<Separator>,
  entries: [Entry<Separator>],
) {
  require is_sound(was_unseen, was_path, known, entries)
  require has_entered(strong, was_unseen, was_path, unseen, path)
  require every visit in was_path { is_chained(entries, visit.strong, strong) }

  claim is_sound(unseen, path, known, entries)
}

// The next link is an entry's, so all on the path absorb what it leads to. If that's on the path
// too, the entry closes a ring.
proof fn link_is_true<Separator: Owned + Key + Copy>(
  unseen: Map<Separator, List<Link<Separator>>>,
  path: [Visit<Separator>],
  known: Absorptions<Separator>,
  entries: [Entry<Separator>],
) {
  require is_sound(unseen, path, known, entries)
  require path.last() is some(visit) and visit.next < visit.links.size

  spec last = path[path.size - 1]
  spec link = last.links[last.next]

  claim entries.get(link.entry) is some(:absorbs(a, b)) and a == last.strong and b == link.weak
  claim every visit in path { is_chained(entries, visit.strong, link.weak) }
  claim link.weak == last.strong
    or unseen.has(link.weak)
    or known.numbers.has(link.weak)
    or is_chained(entries, link.weak, last.strong)

  chains_join(entries)
}

proof fn search_advances<Separator: Owned + Key + Copy>(
  unseen: Map<Separator, List<Link<Separator>>>,
  was_path: [Visit<Separator>],
  path: [Visit<Separator>],
  known: Absorptions<Separator>,
  entries: [Entry<Separator>],
) {
  require is_sound(unseen, was_path, known, entries)
  require was_path.last() is some(visit)
    and visit.links.get(visit.next) is some(link)
    and (link.weak == visit.strong or known.numbers.has(link.weak))
    and identical(path, was_path.with_item_at(was_path.size - 1, Visit {
      ..visit,
      next: visit.next + 1,
    }))

  claim is_sound(unseen, path, known, entries)
}

proof fn search_leaves<Separator: Owned + Key + Copy>(
  unseen: Map<Separator, List<Link<Separator>>>,
  path: [Visit<Separator>],
  was_known: Absorptions<Separator>,
  known: Absorptions<Separator>,
  entries: [Entry<Separator>],
) {
  require is_sound(unseen, path, was_known, entries)
  require path.last() is some(visit)
    and visit.next >= visit.links.size
    and if not was_known.numbers.has(visit.strong) {
      known.has_added(was_known, visit.strong, visit.links)
    }

  claim is_sound(unseen, path[..path.size - 1], known, entries)

  stays_exact(path[path.size - 1], was_known, known, entries)
}

proof fn stays_exact<Separator: Owned + Key + Copy>(
  visit: Visit<Separator>,
  before: Absorptions<Separator>,
  known: Absorptions<Separator>,
  entries: [Entry<Separator>],
) {
  require before.is_exact(entries), visit.is_sound(before, entries), visit.next >= visit.links.size
  require known.has_added(before, visit.strong, visit.links)

  claim known.is_exact(entries)

  prove every b: Separator {
    if known.has(visit.strong, b) { is_chained(entries, visit.strong, b) }
  } by {
    chains_join(entries)
    prove every link in visit.links { entries.has(:absorbs(visit.strong, link.weak)) }
  }

  prove every b: Separator {
    if is_chained(entries, visit.strong, b) { known.has(visit.strong, b) }
  } by {
    chains_start_with_an_entry(entries, visit.strong, b)
  }
}

proof fn search_ends<Separator: Owned + Key + Copy>(
  unseen: Map<Separator, List<Link<Separator>>>,
  known: Absorptions<Separator>,
  entries: [Entry<Separator>],
) {
  require is_sound(unseen, [], known, entries), has_seen(entries, unseen)

  claim known.follows(entries)

  // A chain starts with an entry, and the search has seen every entry's stronger separator.
  prove every a: Separator, b: Separator {
    if is_chained(entries, a, b) { known.numbers.has(a) }
  } by {
    chains_start_with_an_entry(entries, a, b)
  }
}
