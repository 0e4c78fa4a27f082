// Settles the requests that meet at one boundary into a single separator.

part lemmas/contest, lemmas/stand_ins, lemmas/same_winner

import ./rules { Request }
import ./table { Table }

// Each step turns two separators into one. In `absorbs` and `overrules`, the first is kept.
pub type Step<Separator: Owned> =
  | absorbs(Separator, Separator)
  | repeats(Separator)
  | combines(Separator, Separator, Separator)
  | overrules(Separator, Separator)

pub Step<Separator: Owned + Shown> is Shown {
  fn text(self) -> Text {
    match self {
      :absorbs(kept, dropped) => "'{kept}' absorbs '{dropped}'"
      :repeats(separator) => "'{separator}' is repeated"
      :combines(first, second, into) => "'{first}' and '{second}' combine into '{into}'"
      :overrules(kept, dropped) =>
        "'{kept}' overrules '{dropped}', as the table has no entry for them"
    }
  }
}

pub data Verdict<Separator: Owned> { separator: Separator, steps: List<Step<Separator>> }

// The depth and then the index of the rule that asked. The best request has the lowest.
type Rank = (Size, Size)

// A separator that's still in the contest. One that stands for the best request is a "stand-in",
// and only a stand-in can win.
type Contender<Separator: Owned> { separator: Separator, rank: Rank, stands_for_best: Bool }

// What two contenders become when they repeat or combine.
fn Contender.joined(
  self,
  other: Contender<Separator>,
  take separator: Separator,
) -> Contender<Separator> {
  Contender {
    separator,
    rank: min(@rank, other.rank),
    stands_for_best: @stands_for_best or other.stands_for_best,
  }
}

// The contenders are in reading order. None absorbs another, and a separator is there twice only
// if it combines with itself.
type Contest<Separator: Owned + Key + Copy> {
  table: read Table<Separator>,
  contenders: List<Contender<Separator>> = [],
  steps: List<Step<Separator>> = [],
}
  claim every step in @steps { step.is_allowed(@table) }
  claim is_tidy(@contenders, @table)

// Returns none if there are no requests. Absorbing comes before combining, so that a separator
// can't escape what absorbs it by first combining with a third.
pub fn settle<Kind: Owned, Separator: Owned + Key + Copy>(
  requests: [Request<Kind, Separator>],
  table: Table<Separator>,
) -> Verdict<Separator>? {
  claim (result is none) == requests.is_empty()
  claim if result is some(verdict) { explains(verdict.steps, requests, verdict.separator, table) }

  claim if result is some(verdict) { is_winner(verdict.separator, requests, table) }
  claim if result is some(verdict) {
    keeps_the_best(verdict.steps, requests, verdict.separator, table)
  }

  // A lone request is common, and this saves it an allocation.
  if requests is [only] { return Verdict { separator: only.wants, steps: [] } }

  best = try requests.find_min_by(request => (request.depth, request.rule))
  spec origin = requests[best].wants
  spec line = inherited(line_up(requests), table)
  proof first_stand_ins(requests, best, table)

  var contest = Contest<Separator> { table }
  for at, request in requests {
    // From the first request on, there's always a contender.
    invariant identical(contest.table, table) and (at == 0) == contest.contenders.is_empty()

    // Admitting requests one at a time leaves what tidying them all at once would.
    invariant sums_up(contest.contenders, line[..at], table)

    // The best request may be gone before one that absorbs it is admitted, or not be there yet.
    stands_for_best = at == best or table.absorbs(request.wants, requests[best].wants)
    contender = Contender {
      separator: request.wants,
      rank: (request.depth, request.rule),
      stands_for_best,
    }

    prove identical(line[..at + 1], line[..at] + [contender])
    proof tidying_can_wait(contest.contenders, line[..at], contender, table)
    contest.admit(contender, contest.contenders.size)
  }

  prove identical(contest.contenders, tidied(line, table))
  proof stand_ins_succeed(line_up(requests), origin, [], contest.steps, table)
  while contest.combine_once() {
    invariant identical(contest.table, table)
      and requests.is_empty() == contest.contenders.is_empty()
    invariant every s: Separator {
      contest.tally(s) == requests.count(request => request.wants == s)
    }

    invariant every s: Separator { needed(contest.steps, s) <= contest.tally(s) }
    invariant identical(winner(contest.contenders, table), winner(tidied(line, table), table))
    invariant has_true_stand_ins(contest.contenders, origin, contest.steps, table)

    decreases contest.contenders.size
  }

  spec steps = contest.steps
  verdict = try contest.finish()
  proof comes_from_stays(origin, steps, verdict.steps, table)
  verdict
}

// Puts a newcomer at a position, unless it's absorbed, and drops those that it absorbs. A repeat
// merges with its twin, at the earlier position and with the better rank.
fn Contest.admit(edit self, take newcomer: Contender<Separator>, at: Size) {
  require at <= @contenders.size

  claim 1 <= @contenders.size <= old @contenders.size + 1
  claim identical(@table, old @table)
  claim every s: Separator {
    @tally(s) == (old self).tally(s) + one_if(old newcomer.separator == s)
  }

  claim every s: Separator { needed(@steps, s) <= max(needed(old @steps, s), @tally(s)) }
  claim identical(@contenders, tidied(inserted(old @contenders, at, old newcomer), @table))
  claim (old @steps).is_prefix_of(@steps)

  separator = newcomer.separator
  if @contenders.first_where(other => @table.absorbs(other.separator, separator)) is some(strong) {
    proof tidied_when_absorbed(@contenders, at, newcomer, @table)
    @steps.push(:absorbs(strong.separator, separator))
    return
  }

  if @contenders.find_where(other => other.separator == separator) is some(twin)
      and @table.combination(separator, separator) is none {
    proof tidied_when_repeated(@contenders, at, newcomer, twin, @table)
    both = @contenders.remove(twin).joined(newcomer, separator)
    @contenders.insert(min(twin, at), both)
    @steps.push(:repeats(separator))
    return
  }

  for seen, other in @contenders {
    invariant every step in @steps { step.is_allowed(@table) }
    invariant (old @steps).is_prefix_of(@steps)
    invariant every s: Separator {
      @steps.sum(step => step.uses_up(s))
        == (old @steps).sum(step => step.uses_up(s))
          + if @table.absorbs(separator, s) {
            @contenders[..seen].count(each => each.separator == s)
          } else {
            0
          }
    }

    invariant every s: Separator {
      needed(@steps, s) <= max(needed(old @steps, s), (old self).tally(s) + one_if(separator == s))
    }

    if @table.absorbs(separator, other.separator) {
      @steps.push(:absorbs(separator, other.separator))
    }
  }

  proof tidied_when_new(@contenders, at, newcomer, @table)
  @contenders.insert(at, newcomer)

  // Without this, the tally is proved for some of a user's types and not for others.
  proof only_the_absorbed_go(@contenders, separator, @table)
  @contenders.retain(other => not @table.absorbs(separator, other.separator))
}

// Replaces the first separator that combines with a later one, and the nearest such partner, by
// their combination. Returns false if no two combine.
fn Contest.combine_once(edit self) -> Bool {
  claim result or @is_at_rest()
  claim if result {
    1 <= @contenders.size < old @contenders.size
  } else {
    identical(self, old self)
  }

  claim identical(@table, old @table)
  claim every s: Separator { @tally(s) == (old self).tally(s) }
  claim every s: Separator { needed(@steps, s) <= max(needed(old @steps, s), @tally(s)) }
  claim result == (first_partners(old @contenders, 0, 1, @table) is not none)
  claim identical(winner(@contenders, @table), winner(old @contenders, @table))
  claim every origin: Separator {
    if has_true_stand_ins(old @contenders, origin, old @steps, @table) {
      has_true_stand_ins(@contenders, origin, @steps, @table)
    }
  }

  for i in 0..@contenders.size {
    invariant identical(
      first_partners(@contenders, 0, 1, @table),
      first_partners(@contenders, i, i + 1, @table),
    )

    for j in i + 1..@contenders.size {
      into = @table.combination(@contenders[i].separator, @contenders[j].separator) else continue
      proof stays_tidy(@contenders.without(j), i, @table)
      second = @contenders.remove(j)
      first = @contenders.remove(i)
      @steps.push(:combines(first.separator, second.separator, into))
      var combined = first.joined(second, into)
      spec (line, steps) = (inserted(@contenders, i, combined), @steps)
      prove identical(line, (old @contenders).without(j).with_item_at(i, combined))
      @hand_down(edit combined)
      @admit(combined, i)
      prove identical(@contenders, tidied(inherited(line, @table), @table))
      prove every origin: Separator {
        if has_true_stand_ins(old @contenders, origin, old @steps, @table) {
          has_true_stand_ins(@contenders, origin, @steps, @table)
        }
      } by {
        stand_ins_combine(old @contenders, i, j, into, origin, old @steps, @table)
        stand_ins_succeed(line, origin, steps, @steps, @table)
      }

      return true
    }
  }

  false
}

// Before a combination is admitted, makes a stand-in of each that's about to absorb one.
fn Contest.hand_down(edit self, edit newcomer: Contender<Separator>) {
  claim identical(@table, old @table) and identical(@steps, old @steps)
  claim @contenders.size == old @contenders.size and newcomer.separator == old newcomer.separator
  claim every s: Separator { @tally(s) == (old self).tally(s) }
  claim every at in 0..=@contenders.size {
    identical(
      inserted(@contenders, at, newcomer),
      inherited(inserted(old @contenders, at, old newcomer), @table),
    )
  }

  for edit other in @contenders {
    if newcomer.stands_for_best and @table.absorbs(other.separator, newcomer.separator) {
      other.stands_for_best = true
    }
  }

  if @contenders.any(
    other => other.stands_for_best and @table.absorbs(newcomer.separator, other.separator)
  ) {
    newcomer.stands_for_best = true
  }
}

// Chooses by rank among the stand-ins, once the table has nothing more to say.
fn Contest.finish(take self) -> Verdict<Separator>? {
  claim (result is none) == (old @contenders).is_empty()
  claim if result is some(verdict) and (old self).is_at_rest() {
    every step in verdict.steps { step.is_allowed(old @table) }
  }

  claim if result is some(verdict) {
    every s: Separator {
      (old self).tally(s)
        == verdict.steps.sum(step => step.uses_up(s)) + one_if(verdict.separator == s)
    }
  }

  claim if result is some(verdict) {
    every s: Separator {
      needed(verdict.steps, s) <= max(needed(old @steps, s), (old self).tally(s))
    }
  }

  claim if result is some(verdict) and (old @contenders).any(each => each.stands_for_best) {
    best_stand_in(old @contenders) is some(best) and best.separator == verdict.separator
  }

  claim if result is some(verdict) { (old @steps).is_prefix_of(verdict.steps) }

  Contest { contenders, steps, .. } = take self
  best = try contenders.find_min_by(contender => (not contender.stands_for_best, contender.rank))
  var verdict = Verdict { separator: contenders[best].separator, steps }
  for at, loser in contenders {
    invariant every s: Separator {
      verdict.steps.sum(step => step.uses_up(s)) + one_if(at > best and verdict.separator == s)
        == (old @steps).sum(step => step.uses_up(s))
          + contenders[..at].count(each => each.separator == s)
    }

    invariant every s: Separator {
      needed(verdict.steps, s) <= max(needed(old @steps, s), (old self).tally(s))
    }

    if at != best {
      proof only_combiners_are_twice(contenders, best, at)

      // Neither of the two has been used up yet.
      proof both_are_counted(contenders, best, at)
      verdict.steps.push(:overrules(verdict.separator, loser.separator))
    }
  }

  verdict
}

// The claims are written in terms of these definitions, which are never compiled.

// Whether the steps in README.md, taken one at a time, leave this separator.
pub spec fn is_winner<Kind: Owned, Separator: Owned + Key + Copy>(
  separator: Separator,
  requests: [Request<Kind, Separator>],
  table: Table<Separator>,
) -> Bool {
  line = tidied(inherited(line_up(requests), table), table)
  winner(line, table) is some(last) and last == separator
}

// At first, the best request is its own and only stand-in.
spec fn line_up<Kind: Owned, Separator: Owned + Copy>(
  requests: [Request<Kind, Separator>],
) -> [Contender<Separator>] {
  line = requests.map(request => Contender {
    separator: request.wants,
    rank: (request.depth, request.rule),
    stands_for_best: false,
  })

  best = line.find_where(each => line.all(other => each.rank <= other.rank)) else return line
  line.with_item_at(best, Contender { ..line[best], stands_for_best: true })
}

// Each that absorbs a stand-in is one too.
spec fn inherited<Separator: Owned + Key + Copy>(
  line: [Contender<Separator>],
  table: Table<Separator>,
) -> [Contender<Separator>] {
  line.map(each => Contender {
    ..each,
    stands_for_best: each.stands_for_best
      or line.any(
        other => other.stands_for_best and table.absorbs(each.separator, other.separator)
      ),
  })
}

// Steps 1 and 2: what's left when nothing more can be absorbed or is repeated.
spec fn tidied<Separator: Owned + Key + Copy>(
  line: [Contender<Separator>],
  table: Table<Separator>,
) -> [Contender<Separator>] {
  opaque

  claim result.size <= line.size

  merged(unabsorbed(line, line, table), table)
}

spec fn unabsorbed<Separator: Owned + Key + Copy>(
  line: [Contender<Separator>],
  rivals: [Contender<Separator>],
  table: Table<Separator>,
) -> [Contender<Separator>] {
  line.filter(each => not is_absorbed(each.separator, rivals, table))
}

spec fn is_absorbed<Separator: Owned + Key + Copy>(
  s: Separator,
  rivals: [Contender<Separator>],
  table: Table<Separator>,
) -> Bool {
  rivals.any(rival => table.absorbs(rival.separator, s))
}

// A repeat is kept where it came first, with the best of its ranks, and is a stand-in if any was.
spec fn merged<Separator: Owned + Key + Copy>(
  line: [Contender<Separator>],
  table: Table<Separator>,
) -> [Contender<Separator>] {
  claim result.size <= line.size

  last = line.last() else return []
  earlier = merged(line[..line.size - 1], table)
  if is_repeat(last.separator, earlier, table) { promoted(earlier, last) } else { earlier + [last] }
}

spec fn is_repeat<Separator: Owned + Key + Copy>(
  s: Separator,
  earlier: [Contender<Separator>],
  table: Table<Separator>,
) -> Bool {
  earlier.any(each => each.separator == s) and table.combination(s, s) is none
}

spec fn promoted<Separator: Owned + Key + Copy>(
  line: [Contender<Separator>],
  twin: Contender<Separator>,
) -> [Contender<Separator>] {
  line.map(each => if each.separator == twin.separator {
    Contender {
      ..each,
      rank: min(each.rank, twin.rank),
      stands_for_best: each.stands_for_best or twin.stands_for_best,
    }
  } else {
    each
  })
}

// Steps 3 and 4, for a line that's been tidied.
spec fn winner<Separator: Owned + Key + Copy>(
  line: [Contender<Separator>],
  table: Table<Separator>,
) -> Separator? {
  opaque

  decreases line.size

  some(Partners { first, second, into }) =
    first_partners(line, 0, 1, table) else return best_stand_in(line)?.separator
  combined = Contender {
    separator: into,
    rank: min(line[first].rank, line[second].rank),
    stands_for_best: line[first].stands_for_best or line[second].stands_for_best,
  }

  next = inherited(line.without(second).with_item_at(first, combined), table)
  winner(tidied(next, table), table)
}

// Two contenders that combine, by their positions, and what they make.
spec data Partners<Separator: Owned> { first: Int, second: Int, into: Separator }

// The first that combines with a later one, and the nearest such partner, looking from i and j on.
spec fn first_partners<Separator: Owned + Key + Copy>(
  line: [Contender<Separator>],
  i: Int,
  j: Int,
  table: Table<Separator>,
) -> Partners<Separator>? {
  decreases (line.size - i, line.size - j)

  claim if result is some(found) { 0 <= found.first < found.second < line.size }

  if not (0 <= i < line.size and i < j) { return none }
  if j >= line.size { return first_partners(line, i + 1, i + 2, table) }
  into = table.combination(line[i].separator, line[j].separator)
    else return first_partners(line, i, j + 1, table)
  Partners { first: i, second: j, into }
}

// The first stand-in that no other stand-in outranks.
spec fn best_stand_in<Separator: Owned + Key + Copy>(
  line: [Contender<Separator>],
) -> Contender<Separator>? {
  line.first_where(
    each => each.stands_for_best
      and line.all(other => not other.stands_for_best or each.rank <= other.rank)
  )
}

// The best request isn't lost to one that it outranks: the winner comes from its separator.
pub spec fn keeps_the_best<Kind: Owned, Separator: Owned + Key + Copy>(
  steps: [Step<Separator>],
  requests: [Request<Kind, Separator>],
  winner: Separator,
  table: Table<Separator>,
) -> Bool {
  any best in requests {
    (every other in requests { (best.depth, best.rule) <= (other.depth, other.rule) })
      and comes_from(winner, best.wants, steps, table)
  }
}

// Whether s is `origin`, or comes from it by absorbing and by the combinations among these steps.
spec fn comes_from<Separator: Owned + Key + Copy>(
  s: Separator,
  origin: Separator,
  steps: [Step<Separator>],
  table: Table<Separator>,
) -> Bool {
  last = steps.last() else return s == origin or table.absorbs(s, origin)
  earlier = steps[..steps.size - 1]
  comes_from(s, origin, earlier, table)
    or (last is :combines(first, second, into)
      and (s == into or table.absorbs(s, into))
      and (comes_from(first, origin, earlier, table) or comes_from(second, origin, earlier, table)))
}

// The table allows each step, the two separators that it takes are there by then, and together the
// steps use up all that was requested, except for `winner`. So no request goes missing, and no
// separator comes from nowhere.
pub spec fn explains<Kind: Owned, Separator: Owned + Key + Copy>(
  steps: [Step<Separator>],
  requests: [Request<Kind, Separator>],
  winner: Separator,
  table: Table<Separator>,
) -> Bool {
  (every step in steps { step.is_allowed(table) }) and every s: Separator {
    requests.count(request => request.wants == s)
        == steps.sum(step => step.uses_up(s)) + one_if(winner == s)
      and needed(steps, s) <= requests.count(request => request.wants == s)
  }
}

// How many of one separator there have to be at the start, for each step to find what it takes.
spec fn needed<Separator: Owned + Key>(steps: [Step<Separator>], s: Separator) -> Int {
  last = steps.last() else return 0
  earlier = steps[..steps.size - 1]
  max(needed(earlier, s), earlier.sum(step => step.uses_up(s)) + last.takes(s))
}

spec fn Step.is_allowed<Separator: Owned + Key + Copy>(self, table: Table<Separator>) -> Bool {
  match self {
    :absorbs(kept, dropped) => table.absorbs(kept, dropped)
    :repeats(separator) => table.combination(separator, separator) is none
    :combines(first, second, into) =>
      table.combination(first, second) is some(listed) and listed == into
    :overrules(kept, dropped) => kept != dropped
      and table.combination(kept, dropped) is none
      and not (table.absorbs(kept, dropped) or table.absorbs(dropped, kept))
  }
}

// How many of the two separators that meet in this step are s.
spec fn Step.takes<Separator: Owned + Key>(self, s: Separator) -> Int {
  match self {
    :absorbs(a, b) | :overrules(a, b) | :combines(a, b, _) => one_if(a == s) + one_if(b == s)
    :repeats(a) => 2 * one_if(a == s)
  }
}

// How many of one separator the step takes, less how many it gives.
spec fn Step.uses_up<Separator: Owned + Key>(self, s: Separator) -> Int {
  match self {
    :absorbs(_, dropped) | :repeats(dropped) | :overrules(_, dropped) => one_if(dropped == s)
    :combines(first, second, into) => one_if(first == s) + one_if(second == s) - one_if(into == s)
  }
}

// How many of one separator are contenders or are used up.
spec fn Contest.tally(self, s: Separator) -> Int {
  @contenders.count(each => each.separator == s) + @steps.sum(step => step.uses_up(s))
}

// No two contenders combine.
spec fn Contest.is_at_rest(self) -> Bool {
  every i in 0..@contenders.size {
    every j in i + 1..@contenders.size {
      @table.combination(@contenders[i].separator, @contenders[j].separator) is none
    }
  }
}

spec fn one_if(condition: Bool) -> Int {
  if condition { 1 } else { 0 }
}
