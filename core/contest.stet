// Settles the requests that meet at one boundary into a single separator.
//
// `settle` admits the requests one at a time, which absorbs and merges them. Then it combines what
// it can, and the best of the stand-ins overrules the rest.

part definitions/winner, definitions/steps
part lemmas/tidying, lemmas/stand_ins, lemmas/steps, lemmas/same_winner

import ./rules { Request }
import ./table { Table }

// Each step turns two separators into one. In `absorbs` and `overrules`, the first is kept.
pub type Step<Separator: Owned> =
  | absorbs(Separator, Separator)
  | repeats(Separator)
  | combines(Separator, Separator, Separator)
  | overrules(Separator, Separator)

pub Step<Separator: Owned + Shown> is Shown {
  fn text(self) -> Text {
    match self {
      :absorbs(kept, dropped) => "'{kept}' absorbs '{dropped}'"
      :repeats(separator) => "'{separator}' is repeated"
      :combines(first, second, into) => "'{first}' and '{second}' combine into '{into}'"
      :overrules(kept, dropped) =>
        "'{kept}' overrules '{dropped}', as the table has no entry for them"
    }
  }
}

pub data Verdict<Separator: Owned> { separator: Separator, steps: List<Step<Separator>> }

// The depth and then the index of the rule that asked. The best request has the lowest.
type Rank = (Size, Size)

// A separator that's still in the contest. One that stands for the best request is a "stand-in",
// and only a stand-in can win. The best request is the first, and any other comes of `inherit` or
// `joined`.
type Contender<Separator: Owned> { separator: Separator, rank: Rank, stands_for_best: Bool }

// A contender that absorbs a stand-in's separator becomes a stand-in too.
fn Contender.inherit<Separator: Owned + Key>(
  edit self,
  stand_in: Separator,
  table: Table<Separator>,
) {
  if not @stands_for_best and table.absorbs(@separator, stand_in) { @stands_for_best = true }
}

// What two contenders become when they repeat or combine. It's a stand-in if either was.
fn Contender.joined(
  self,
  other: Contender<Separator>,
  take separator: Separator,
) -> Contender<Separator> {
  Contender {
    separator,
    rank: min(@rank, other.rank),
    stands_for_best: @stands_for_best or other.stands_for_best,
  }
}

// The contenders are in reading order. None absorbs another, and a separator is there twice only
// if it combines with itself.
type Contest<Separator: Owned + Key + Copy> {
  table: read Table<Separator>,
  contenders: List<Contender<Separator>> = [],
  steps: List<Step<Separator>> = [],
}
  claim every step in @steps { step.is_allowed(@table) }
  claim is_tidy(@contenders, @table)

// Returns none if there are no requests. Absorbing comes before combining, so that a separator
// can't escape what absorbs it by first combining with a third.
pub fn settle<Kind: Owned, Separator: Owned + Key + Copy>(
  requests: [Request<Kind, Separator>],
  table: Table<Separator>,
) -> Verdict<Separator>? {
  claim (result is none) == requests.is_empty()
  claim if result is some(verdict) { explains(verdict.steps, requests, verdict.separator, table) }
  claim if result is some(verdict) { is_winner(verdict.separator, requests, table) }
  claim if result is some(verdict) {
    keeps_the_best(verdict.steps, requests, verdict.separator, table)
  }

  // A lone request is common, and this saves it an allocation.
  if requests is [only] { return Verdict { separator: only.wants, steps: [] } }

  best = try requests.find_min_by(request => (request.depth, request.rule))
  spec origin = requests[best].wants
  spec line = inherited(line_up(requests), table)
  proof first_stand_ins(requests, best, table)

  var contest = Contest<Separator> { table }
  for at, request in requests {
    // From the first request on, there's always a contender.
    invariant identical(contest.table, table) and (at == 0) == contest.contenders.is_empty()

    // Admitting requests one at a time leaves what tidying them all at once would.
    invariant sums_up(contest.contenders, line[..at], table)

    var contender = Contender {
      separator: request.wants,
      rank: (request.depth, request.rule),
      stands_for_best: at == best,
    }

    // This can't look among the contenders, where the best request may be gone or not yet admitted.
    contender.inherit(requests[best].wants, table)
    prove identical(line[..at + 1], line[..at] + [contender])
    proof tidying_can_wait(contest.contenders, line[..at], contender, table)
    contest.admit(contender, contest.contenders.size)
  }

  prove identical(contest.contenders, tidied(line, table))
  proof stand_ins_succeed(line_up(requests), origin, [], contest.steps, table)
  while contest.combine_once() {
    invariant identical(contest.table, table)
      and requests.is_empty() == contest.contenders.is_empty()
    invariant every s: Separator {
      contest.accounts_for(s) == requests.count(request => request.wants == s)
    }

    invariant every s: Separator { needed(contest.steps, s) <= contest.accounts_for(s) }
    invariant identical(winner(contest.contenders, table), winner(tidied(line, table), table))
    invariant has_true_stand_ins(contest.contenders, origin, contest.steps, table)

    decreases contest.contenders.size
  }

  spec steps = contest.steps
  verdict = try contest.finish()
  proof comes_from_stays(origin, steps, verdict.steps, table)
  verdict
}

// Puts a newcomer at a position, unless it's absorbed, and drops those that it absorbs. A repeat
// merges with its twin, at the earlier position and with the better rank.
//
// A stand-in that's absorbed here is dropped like any other, so the caller first has all that
// absorb it `inherit` from it. One that merges leaves its twin a stand-in.
fn Contest.admit(edit self, take newcomer: Contender<Separator>, at: Size) {
  require at <= @contenders.size

  claim 1 <= @contenders.size <= old @contenders.size + 1
  claim identical(@table, old @table)
  claim every s: Separator {
    @accounts_for(s) == (old self).accounts_for(s) + one_if(old newcomer.separator == s)
  }

  claim every s: Separator {
    needed(@steps, s) <= max(needed(old @steps, s), @accounts_for(s))
  }

  claim identical(@contenders, tidied(inserted(old @contenders, at, old newcomer), @table))
  claim (old @steps).is_prefix_of(@steps)

  separator = newcomer.separator
  if @contenders.first_where(other => @table.absorbs(other.separator, separator)) is some(strong) {
    proof tidied_when_absorbed(@contenders, at, newcomer, @table)
    @steps.push(:absorbs(strong.separator, separator))
    return
  }

  if @contenders.find_where(other => other.separator == separator) is some(twin)
      and @table.combination(separator, separator) is none {
    proof tidied_when_repeated(@contenders, at, newcomer, twin, @table)
    both = @contenders.remove(twin).joined(newcomer, separator)
    @contenders.insert(min(twin, at), both)
    @steps.push(:repeats(separator))
    return
  }

  for seen, other in @contenders {
    invariant every step in @steps { step.is_allowed(@table) }
    invariant (old @steps).is_prefix_of(@steps)
    invariant every s: Separator {
      @steps.sum(step => step.uses_up(s))
        == (old @steps).sum(step => step.uses_up(s))
          + if @table.absorbs(separator, s) {
            @contenders[..seen].count(each => each.separator == s)
          } else {
            0
          }
    }

    invariant every s: Separator {
      needed(@steps, s)
        <= max(needed(old @steps, s), (old self).accounts_for(s) + one_if(separator == s))
    }

    if @table.absorbs(separator, other.separator) {
      @steps.push(:absorbs(separator, other.separator))
    }
  }

  proof tidied_when_new(@contenders, at, newcomer, @table)
  @contenders.insert(at, newcomer)

  // Without this, the count of each separator is proved for some of a user's types and not for
  // others.
  proof only_the_absorbed_go(@contenders, separator, @table)
  @contenders.retain(other => not @table.absorbs(separator, other.separator))
}

// Replaces the first separator that combines with a later one, and the nearest such partner, by
// their combination. Returns false if no two combine.
fn Contest.combine_once(edit self) -> Bool {
  claim result or @is_at_rest()
  claim if result {
    1 <= @contenders.size < old @contenders.size
  } else {
    identical(self, old self)
  }

  claim identical(@table, old @table)
  claim every s: Separator { @accounts_for(s) == (old self).accounts_for(s) }
  claim every s: Separator {
    needed(@steps, s) <= max(needed(old @steps, s), @accounts_for(s))
  }

  claim result == (first_partners(old @contenders, 0, 1, @table) is not none)
  claim identical(winner(@contenders, @table), winner(old @contenders, @table))
  claim every origin: Separator {
    if has_true_stand_ins(old @contenders, origin, old @steps, @table) {
      has_true_stand_ins(@contenders, origin, @steps, @table)
    }
  }

  for i in 0..@contenders.size {
    invariant identical(
      first_partners(@contenders, 0, 1, @table),
      first_partners(@contenders, i, i + 1, @table),
    )

    for j in i + 1..@contenders.size {
      into = @table.combination(@contenders[i].separator, @contenders[j].separator) else continue
      proof stays_tidy(@contenders.without(j), i, @table)
      second = @contenders.remove(j)
      first = @contenders.remove(i)
      @steps.push(:combines(first.separator, second.separator, into))
      var combined = first.joined(second, into)
      spec (line, steps) = (inserted(@contenders, i, combined), @steps)
      prove identical(line, (old @contenders).without(j).with_item_at(i, combined))
      @hand_down(edit combined)
      @admit(combined, i)
      prove identical(@contenders, tidied(inherited(line, @table), @table))
      prove every origin: Separator {
        if has_true_stand_ins(old @contenders, origin, old @steps, @table) {
          has_true_stand_ins(@contenders, origin, @steps, @table)
        }
      } by {
        stand_ins_combine(old @contenders, i, j, into, origin, old @steps, @table)
        stand_ins_succeed(line, origin, steps, @steps, @table)
      }

      return true
    }
  }

  false
}

// Before a combination is admitted, has the contenders inherit from it, and it from them.
fn Contest.hand_down(edit self, edit newcomer: Contender<Separator>) {
  claim identical(@table, old @table) and identical(@steps, old @steps)
  claim @contenders.size == old @contenders.size and newcomer.separator == old newcomer.separator
  claim every s: Separator { @accounts_for(s) == (old self).accounts_for(s) }
  claim every at in 0..=@contenders.size {
    identical(
      inserted(@contenders, at, newcomer),
      inherited(inserted(old @contenders, at, old newcomer), @table),
    )
  }

  for edit other in @contenders {
    if newcomer.stands_for_best { other.inherit(newcomer.separator, @table) }
  }

  for seen, other in @contenders {
    invariant identical(newcomer, Contender {
      ..old newcomer,
      stands_for_best: old newcomer.stands_for_best
        or @contenders[..seen].any(
          each => each.stands_for_best and @table.absorbs(newcomer.separator, each.separator)
        ),
    })

    if other.stands_for_best { newcomer.inherit(other.separator, @table) }
  }
}

// Chooses by rank among the stand-ins, once the table has nothing more to say.
fn Contest.finish(take self) -> Verdict<Separator>? {
  claim (result is none) == (old @contenders).is_empty()
  claim if result is some(verdict) and (old self).is_at_rest() {
    every step in verdict.steps { step.is_allowed(old @table) }
  }

  claim if result is some(verdict) {
    every s: Separator {
      (old self).accounts_for(s)
        == verdict.steps.sum(step => step.uses_up(s)) + one_if(verdict.separator == s)
    }
  }

  claim if result is some(verdict) {
    every s: Separator {
      needed(verdict.steps, s) <= max(needed(old @steps, s), (old self).accounts_for(s))
    }
  }

  claim if result is some(verdict) and (old @contenders).any(each => each.stands_for_best) {
    best_stand_in(old @contenders) is some(best) and best.separator == verdict.separator
  }

  claim if result is some(verdict) { (old @steps).is_prefix_of(verdict.steps) }

  Contest { contenders, steps, .. } = take self
  best = try contenders.find_min_by(contender => (not contender.stands_for_best, contender.rank))
  var verdict = Verdict { separator: contenders[best].separator, steps }
  for at, loser in contenders {
    invariant every s: Separator {
      verdict.steps.sum(step => step.uses_up(s)) + one_if(at > best and verdict.separator == s)
        == (old @steps).sum(step => step.uses_up(s))
          + contenders[..at].count(each => each.separator == s)
    }

    invariant every s: Separator {
      needed(verdict.steps, s) <= max(needed(old @steps, s), (old self).accounts_for(s))
    }

    if at != best {
      proof only_combiners_are_twice(contenders, best, at)

      // Neither of the two has been used up yet.
      proof both_are_counted(contenders, best, at)
      verdict.steps.push(:overrules(verdict.separator, loser.separator))
    }
  }

  verdict
}
