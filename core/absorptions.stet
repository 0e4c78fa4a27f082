// Works out all that each separator absorbs, directly or through others.
//
// It takes the weakest separators first, so each one's set is made once, from sets that are
// complete. The order of the entries then hardly matters to the time.

part lemmas/absorptions

import ./entries { Contradiction, Entry, chains_join, chains_start_with_an_entry, is_chained }
import ./number_set { NumberSet }

pub type Absorptions<Separator: Owned + Key> {
  // Each separator that an `absorbs` entry names has a number, above those that it absorbs.
  numbers: Map<Separator, Size>,
  // For each number, all that its separator absorbs.
  absorbed_by: List<NumberSet>,
}
  claim @is_well_numbered()
  claim is_closed(@absorbed_by)

// What an entry says that a separator absorbs, and that entry's index.
type Link<Separator: Owned> { weak: Separator, entry: Size }

// A separator that's waiting for a number. Its first links, up to `next`, have been followed.
type Visit<Separator: Owned> { strong: Separator, links: List<Link<Separator>>, next: Size }

pub fn Absorptions.new<Separator: Owned + Key + Copy>(
  entries: [Entry<Separator>],
) -> Absorptions<Separator> fails Contradiction {
  claim if succeeds { result.follows(entries) }
  claim if fails Contradiction { entry, .. } {
    entries.get(entry) is some(:absorbs(strong, weak))
      and strong != weak
      and is_chained(entries, weak, strong)
  }

  // This is a depth-first search. A separator goes from `unseen` to `path`, and then to `known`.
  var unseen = links_in(entries), path = List<Visit<Separator>>()
  var known = Absorptions<Separator> { numbers: Map(), absorbed_by: [] }
  proof search_starts(unseen, known, entries)
  for at, entry in entries {
    invariant is_sound(unseen, path, known, entries) and path.is_empty()
    invariant has_seen(entries[..at], unseen)

    :absorbs(start, _) = entry else continue
    enter(start, edit unseen, edit path)
    while edit path.last() is some(visit) {
      invariant is_sound(unseen, path, known, entries) and has_seen(entries[..at + 1], unseen)
      decreases (unseen.size, path.size, links_left(path))

      spec (was_unseen, was_path, was_known) = (unseen, path, known)
      link = visit.links.get(visit.next) else {
        known.add(visit.strong, visit.links)
        _ = path.pop()
        proof search_leaves(unseen, was_path, was_known, known, entries)
        continue
      }

      if link.weak == visit.strong or known.numbers.has(link.weak) {
        visit.next += 1
        proof search_advances(unseen, was_path, path, known, entries)
      } else if unseen.has(link.weak) {
        spec weak = link.weak
        proof link_is_true(unseen, was_path, known, entries)
        enter(link.weak, edit unseen, edit path)
        proof search_enters(weak, was_unseen, was_path, unseen, path, known, entries)
      } else {
        // It's on the path, so it absorbs the separator that this entry says absorbs it.
        proof link_is_true(unseen, was_path, known, entries)
        fail Contradiction { entry: link.entry, clash: :absorb_each_other }
      }
    }
  }

  proof search_ends(unseen, known, entries)
  known
}

// Has a key for every separator that an `absorbs` entry names, even if it absorbs nothing.
fn links_in<Separator: Owned + Key + Copy>(
  entries: [Entry<Separator>],
) -> Map<Separator, List<Link<Separator>>> {
  claim are_all_links(result, entries)

  var links = Map<Separator, List<Link<Separator>>>()
  for index, entry in entries {
    invariant are_all_links(links, entries[..index])

    spec before = links
    if entry is :absorbs(strong, weak) {
      links.get_or_insert(strong, []).push(Link { weak, entry: index })
      _ = links.get_or_insert(weak, [])
    }

    proof one_more_link(before, links, entries[..index], entry, index)
    prove identical(entries[..index + 1], entries[..index] + [entry])
  }

  links
}

// Moves a separator to the end of the path, unless it's been seen.
fn enter<Separator: Owned + Key + Copy>(
  strong: Separator,
  edit unseen: Map<Separator, List<Link<Separator>>>,
  edit path: List<Visit<Separator>>,
) {
  claim has_entered(strong, old unseen, old path, unseen, path)
  claim unseen.size == old unseen.size - if (old unseen).has(strong) { 1 } else { 0 }

  links = unseen.swap_remove(strong) else return
  path.push(Visit { strong, links, next: 0 })
}

// Gives a separator the next number, once all the others that it links to have theirs.
fn Absorptions.add<Separator: Owned + Key + Copy>(
  edit self,
  strong: Separator,
  links: [Link<Separator>],
) {
  claim if not (old @numbers).has(strong) { @has_added(old self, strong, links) }

  // An entry may say that a separator absorbs itself, which a table needs to know so as to refuse
  // that it also combines with itself. Numbering it first lets that link be read like any other.
  @numbers.put(strong, @absorbed_by.size)

  // With the strongest first, a link that follows from the others is always skipped.
  var direct = links.filter_map(link => @numbers.get(link.weak))
  direct.sort_by_int(number => -number)
  var all = NumberSet.new()
  for at, weak in direct {
    invariant every n: Size { all.has(n) == is_below(n, direct[..at], @absorbed_by) }

    proof skipping_is_safe(direct[..at], weak, @absorbed_by)
    prove identical(direct[..at + 1], direct[..at] + [weak])
    if all.has(weak) { continue }
    all.add(weak)

    // Only a link to `strong` itself has no set yet. That's the one being made, so it adds nothing.
    if @absorbed_by.get(weak) is some(absorbed) { all.add_all(absorbed) }
  }

  prove every n: Size {
    direct.has(n) == links.any(link => @numbers.get(link.weak) == n)
  }

  proof stays_closed(@absorbed_by, direct, all)
  @absorbed_by.push(all)
}

// This is true of a separator and itself if an entry says so.
pub fn Absorptions.has(self, strong: Separator, weak: Separator) -> Bool {
  @numbers.get(strong) is some(high)
    and @absorbed_by.get(high) is some(absorbed)
    and @numbers.get(weak) is some(low)
    and absorbed.has(low)
}
