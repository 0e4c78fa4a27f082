// What makes a reason's steps true. The claims use `explains`, and the rest spell that out.

part of contest

// The table allows each step, the two separators that it takes are there by then, and together the
// steps use up all that was requested, except for `winner`. So no request goes missing, and no
// separator comes from nowhere.
pub spec fn explains<Kind: Owned, Separator: Owned + Key + Copy>(
  steps: [Step<Separator>],
  requests: [Request<Kind, Separator>],
  winner: Separator,
  table: Table<Separator>,
) -> Bool {
  (every step in steps { step.is_allowed(table) }) and every s: Separator {
    requests.count(request => request.wants == s)
        == steps.sum(step => step.uses_up(s)) + one_if(winner == s)
      and needed(steps, s) <= requests.count(request => request.wants == s)
  }
}

// How many of one separator there have to be at the start, for each step to find what it takes.
spec fn needed<Separator: Owned + Key>(steps: [Step<Separator>], s: Separator) -> Int {
  last = steps.last() else return 0
  earlier = steps[..steps.size - 1]
  max(needed(earlier, s), earlier.sum(step => step.uses_up(s)) + last.takes(s))
}

spec fn Step.is_allowed<Separator: Owned + Key + Copy>(self, table: Table<Separator>) -> Bool {
  match self {
    :absorbs(kept, dropped) => table.absorbs(kept, dropped)
    :repeats(separator) => table.combination(separator, separator) is none
    :combines(first, second, into) =>
      table.combination(first, second) is some(listed) and listed == into
    :overrules(kept, dropped) => kept != dropped
      and table.combination(kept, dropped) is none
      and not (table.absorbs(kept, dropped) or table.absorbs(dropped, kept))
  }
}

// How many of the two separators that meet in this step are s.
spec fn Step.takes<Separator: Owned + Key>(self, s: Separator) -> Int {
  match self {
    :absorbs(a, b) | :overrules(a, b) | :combines(a, b, _) => one_if(a == s) + one_if(b == s)
    :repeats(a) => 2 * one_if(a == s)
  }
}

// How many of one separator the step takes, less how many it gives.
spec fn Step.uses_up<Separator: Owned + Key>(self, s: Separator) -> Int {
  match self {
    :absorbs(_, dropped) | :repeats(dropped) | :overrules(_, dropped) => one_if(dropped == s)
    :combines(first, second, into) => one_if(first == s) + one_if(second == s) - one_if(into == s)
  }
}

spec fn one_if(condition: Bool) -> Int {
  if condition { 1 } else { 0 }
}
