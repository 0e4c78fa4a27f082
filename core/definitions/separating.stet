// Which boundaries have a separator, and what has to be true of each one.

part of separating

// A piece, with a separator known only by what asked for it.
pub spec type Slot<Kind: Owned, Value: Owned> = item(Kind, Value) | separator(List<Ask>)

pub spec fn outline<Kind: Owned + Copy, Value: Owned + Copy, Separator: Owned>(
  pieces: [Piece<Kind, Value, Separator>],
) -> [Slot<Kind, Value>] {
  pieces.map(piece => match piece {
    :item(kind, value) => Slot<Kind, Value>.item(kind, value)
    :separator(_, reason) => :separator(asks_in(reason.requests))
  })
}

// The outline that the rules call for: each item, and a separator at each gap where any rule asks.
// `pairs` has one for each spot.
pub spec fn wanted<Kind: Owned + Copy + Equal, Separator: Owned + Copy, Value: Owned + Copy>(
  spots: [Spot<Kind, Value>],
  pairs: [Pair],
  rules: [Rule<Kind, Separator>],
) -> [Slot<Kind, Value>] {
  wanted_up_to_last(spots, pairs, rules)
    + wanted_at<Kind, Separator, Value>(Gap { left: last_path(spots), right: [], shared: 0 }, rules)
}

spec fn wanted_up_to_last<Kind: Owned + Copy + Equal, Separator: Owned + Copy, Value: Owned + Copy>(
  spots: [Spot<Kind, Value>],
  pairs: [Pair],
  rules: [Rule<Kind, Separator>],
) -> [Slot<Kind, Value>] {
  last = spots.last() else return []
  earlier = spots[..spots.size - 1]
  pair = pairs.get(earlier.size) else return []
  gap = Gap { left: last_path(earlier), right: last_path(spots), shared: last.shared, pair }
  wanted_up_to_last(earlier, pairs, rules)
    + wanted_at<Kind, Separator, Value>(gap, rules)
    + [Slot<Kind, Value>.item(last.kind, last.value)]
}

spec fn wanted_at<Kind: Owned + Copy + Equal, Separator: Owned + Copy, Value: Owned>(
  gap: Gap<Kind>,
  rules: [Rule<Kind, Separator>],
) -> [Slot<Kind, Value>] {
  asks = asks_at(gap, rules)
  if asks.size == 0 { [] } else { [:separator(asks)] }
}

// The kinds on the way down to the last item, ending with its own.
spec fn last_path<Kind: Owned + Copy, Value: Owned>(spots: [Spot<Kind, Value>]) -> [Kind] {
  if spots.last() is some(last) { last.groups + [last.kind] } else { [] }
}

// If the piece is a separator, some rules asked for one, it's the winner of their requests, it
// comes from the best of them, and its reason leads from those to it.
pub spec fn is_justified<Kind: Owned, Separator: Owned + Key + Copy, Value: Owned>(
  rules: [Rule<Kind, Separator>],
  table: Table<Separator>,
  piece: Piece<Kind, Value, Separator>,
  at_end: Bool,
) -> Bool {
  :separator(separator, reason) = piece else return true
  reason.requests.size > 0
    and reason.replacements.size == 0
    and (every request in reason.requests { request.is_from(rules, at_end) })
    and explains(reason.steps, reason.requests, separator, table)
    and is_winner(separator, reason.requests, table)
    and keeps_the_best(reason.steps, reason.requests, separator, table)
}
