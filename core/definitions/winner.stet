// Which separator wins a boundary. The claims use two of these definitions, and the rest spell
// those out: `is_winner` follows the four steps under "The table" in README.md, and
// `keeps_the_best` says what must never happen, without looking at those steps.

part of contest

// Whether the steps in README.md, taken one at a time, leave this separator.
pub spec fn is_winner<Kind: Owned, Separator: Owned + Key + Copy>(
  separator: Separator,
  requests: [Request<Kind, Separator>],
  table: Table<Separator>,
) -> Bool {
  line = tidied(inherited(line_up(requests), table), table)
  winner(line, table) is some(last) and last == separator
}

// At first, the best request is its own and only stand-in.
spec fn line_up<Kind: Owned, Separator: Owned + Copy>(
  requests: [Request<Kind, Separator>],
) -> [Contender<Separator>] {
  line = requests.map(request => Contender {
    separator: request.wants,
    rank: (request.depth, request.rule),
    stands_for_best: false,
  })

  best = line.find_where(each => line.all(other => each.rank <= other.rank)) else return line
  line.with_item_at(best, Contender { ..line[best], stands_for_best: true })
}

// Each that absorbs a stand-in is one too.
spec fn inherited<Separator: Owned + Key + Copy>(
  line: [Contender<Separator>],
  table: Table<Separator>,
) -> [Contender<Separator>] {
  line.map(each => Contender {
    ..each,
    stands_for_best: each.stands_for_best
      or line.any(
        other => other.stands_for_best and table.absorbs(each.separator, other.separator)
      ),
  })
}

// Steps 1 and 2: what's left when nothing more can be absorbed or is repeated.
spec fn tidied<Separator: Owned + Key + Copy>(
  line: [Contender<Separator>],
  table: Table<Separator>,
) -> [Contender<Separator>] {
  opaque

  claim result.size <= line.size

  merged(unabsorbed(line, line, table), table)
}

spec fn unabsorbed<Separator: Owned + Key + Copy>(
  line: [Contender<Separator>],
  rivals: [Contender<Separator>],
  table: Table<Separator>,
) -> [Contender<Separator>] {
  line.filter(each => not is_absorbed(each.separator, rivals, table))
}

spec fn is_absorbed<Separator: Owned + Key + Copy>(
  s: Separator,
  rivals: [Contender<Separator>],
  table: Table<Separator>,
) -> Bool {
  rivals.any(rival => table.absorbs(rival.separator, s))
}

// A repeat is kept where it came first, with the best of its ranks, and is a stand-in if any was.
spec fn merged<Separator: Owned + Key + Copy>(
  line: [Contender<Separator>],
  table: Table<Separator>,
) -> [Contender<Separator>] {
  claim result.size <= line.size

  last = line.last() else return []
  earlier = merged(line[..line.size - 1], table)
  if is_repeat(last.separator, earlier, table) { promoted(earlier, last) } else { earlier + [last] }
}

spec fn is_repeat<Separator: Owned + Key + Copy>(
  s: Separator,
  earlier: [Contender<Separator>],
  table: Table<Separator>,
) -> Bool {
  earlier.any(each => each.separator == s) and table.combination(s, s) is none
}

spec fn promoted<Separator: Owned + Key + Copy>(
  line: [Contender<Separator>],
  twin: Contender<Separator>,
) -> [Contender<Separator>] {
  line.map(each => if each.separator == twin.separator {
    Contender {
      ..each,
      rank: min(each.rank, twin.rank),
      stands_for_best: each.stands_for_best or twin.stands_for_best,
    }
  } else {
    each
  })
}

// Steps 3 and 4, for a line that's been tidied.
spec fn winner<Separator: Owned + Key + Copy>(
  line: [Contender<Separator>],
  table: Table<Separator>,
) -> Separator? {
  opaque

  decreases line.size

  some(Partners { first, second, into }) =
    first_partners(line, 0, 1, table) else return best_stand_in(line)?.separator
  combined = Contender {
    separator: into,
    rank: min(line[first].rank, line[second].rank),
    stands_for_best: line[first].stands_for_best or line[second].stands_for_best,
  }

  next = inherited(line.without(second).with_item_at(first, combined), table)
  winner(tidied(next, table), table)
}

// Two contenders that combine, by their positions, and what they make.
spec data Partners<Separator: Owned> { first: Int, second: Int, into: Separator }

// The first that combines with a later one, and the nearest such partner, looking from i and j on.
spec fn first_partners<Separator: Owned + Key + Copy>(
  line: [Contender<Separator>],
  i: Int,
  j: Int,
  table: Table<Separator>,
) -> Partners<Separator>? {
  decreases (line.size - i, line.size - j)

  claim if result is some(found) { 0 <= found.first < found.second < line.size }

  if not (0 <= i < line.size and i < j) { return none }
  if j >= line.size { return first_partners(line, i + 1, i + 2, table) }
  into = table.combination(line[i].separator, line[j].separator)
    else return first_partners(line, i, j + 1, table)
  Partners { first: i, second: j, into }
}

// The first stand-in that no other stand-in outranks.
spec fn best_stand_in<Separator: Owned + Key + Copy>(
  line: [Contender<Separator>],
) -> Contender<Separator>? {
  line.first_where(
    each => each.stands_for_best
      and line.all(other => not other.stands_for_best or each.rank <= other.rank)
  )
}

// The best request isn't lost to one that it outranks: the winner comes from its separator.
pub spec fn keeps_the_best<Kind: Owned, Separator: Owned + Key + Copy>(
  steps: [Step<Separator>],
  requests: [Request<Kind, Separator>],
  winner: Separator,
  table: Table<Separator>,
) -> Bool {
  any best in requests {
    (every other in requests { (best.depth, best.rule) <= (other.depth, other.rule) })
      and comes_from(winner, best.wants, steps, table)
  }
}

// Whether s is `origin`, or comes from it by absorbing and by the combinations among these steps.
spec fn comes_from<Separator: Owned + Key + Copy>(
  s: Separator,
  origin: Separator,
  steps: [Step<Separator>],
  table: Table<Separator>,
) -> Bool {
  last = steps.last() else return s == origin or table.absorbs(s, origin)
  earlier = steps[..steps.size - 1]
  comes_from(s, origin, earlier, table)
    or (last is :combines(first, second, into)
      and (s == into or table.absorbs(s, into))
      and (comes_from(first, origin, earlier, table) or comes_from(second, origin, earlier, table)))
}
