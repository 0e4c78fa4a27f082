// Settles the requests that meet at one boundary into a single separator.

import ./meetings { Table }
import ./rules { Request }

// Each step turns two separators into one. In `absorbs` and `overrules`, the first is kept.
pub type Step<Separator: Owned> =
  | absorbs(Separator, Separator)
  | repeats(Separator)
  | combines(Separator, Separator, Separator)
  | overrules(Separator, Separator)

pub Step<Separator: Owned + Shown> is Shown {
  fn text(self) -> Text {
    match self {
      :absorbs(kept, dropped) => "'{kept}' absorbs '{dropped}'"
      :repeats(separator) => "'{separator}' is repeated"
      :combines(first, second, into) => "'{first}' and '{second}' combine into '{into}'"
      :overrules(kept, dropped) =>
        "'{kept}' overrules '{dropped}', as the table has no entry for them"
    }
  }
}

pub data Verdict<Separator: Owned> { separator: Separator, steps: List<Step<Separator>> }

// The depth and then the index of the rule that asked. The lowest wins where the table is silent.
type Rank = (Size, Size)

type Contender<Separator: Owned> { separator: Separator, rank: Rank }

// `standing` is in reading order. None of it absorbs another, and a separator is there twice only
// if it combines with itself.
type Contest<Separator: Owned> {
  standing: List<Contender<Separator>> = [],
  steps: List<Step<Separator>> = [],
}

// Returns none if there are no requests. Absorbing comes before combining, so that a separator
// can't escape what absorbs it by first combining with a third.
pub fn settle<Kind: Owned, Separator: Owned + Key + Copy>(
  requests: [Request<Kind, Separator>],
  meetings: Table<Separator>,
) -> Verdict<Separator>? {
  var contest = Contest<Separator> {}
  for request in requests {
    contender = Contender { separator: request.wants, rank: (request.depth, request.rule) }
    contest.admit(contender, contest.standing.size, meetings)
  }

  while contest.combine_first_pair(meetings) { decreases contest.standing.size }

  contest.finish()
}

// Puts a newcomer at a position, unless it's absorbed, and drops those that it absorbs. A repeat
// merges with its twin, at the earlier position and with the better rank.
fn Contest.admit<Separator: Owned + Key + Copy>(
  edit self,
  take newcomer: Contender<Separator>,
  at: Size,
  meetings: Table<Separator>,
) {
  require at <= @standing.size

  separator = newcomer.separator
  if @standing.first_where(other => meetings.absorbs(other.separator, separator)) is some(strong) {
    @steps.push(:absorbs(strong.separator, separator))
    return
  }

  if @standing.find_where(other => other.separator == separator) is some(twin)
      and meetings.combination(separator, separator) is none {
    rank = min(@standing.remove(twin).rank, newcomer.rank)
    @standing.insert(min(twin, at), Contender { separator, rank })
    @steps.push(:repeats(separator))
    return
  }

  for other in @standing {
    if meetings.absorbs(separator, other.separator) {
      @steps.push(:absorbs(separator, other.separator))
    }
  }

  @standing.insert(at, newcomer)
  @standing.retain(other => not meetings.absorbs(separator, other.separator))
}

// Replaces the first separator that combines with a later one, and the nearest such partner, by
// their combination. Returns false if no two combine.
fn Contest.combine_first_pair<Separator: Owned + Key + Copy>(
  edit self,
  meetings: Table<Separator>,
) -> Bool {
  for i in 0..@standing.size {
    for j in i + 1..@standing.size {
      into = meetings.combination(@standing[i].separator, @standing[j].separator) else continue
      second = @standing.remove(j)
      first = @standing.remove(i)
      @steps.push(:combines(first.separator, second.separator, into))
      @admit(Contender { separator: into, rank: min(first.rank, second.rank) }, i, meetings)
      return true
    }
  }

  false
}

// Chooses by rank among those that the table has nothing more to say about.
fn Contest.finish<Separator: Owned + Copy>(take self) -> Verdict<Separator>? {
  Contest { standing, steps } = take self
  best = try standing.find_min_by(contender => contender.rank)
  var verdict = Verdict { separator: standing[best].separator, steps }
  for at, loser in standing {
    if at != best {
      verdict.steps.push(:overrules(verdict.separator, loser.separator))
    }
  }

  verdict
}
