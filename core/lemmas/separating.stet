// Why each separator of the outline has the requests of its own gap.

part of separating

// The gap that has this many items before it.
pub spec fn gap_after<Kind: Owned + Copy, Value: Owned + Copy>(
  spots: [Spot<Kind, Value>],
  pairs: [Pair],
  items: Int,
) -> Gap<Kind> {
  (some(next), some(pair)) = (spots.get(items), pairs.get(items))
    else return Gap { left: last_path(spots), right: [], shared: 0 }
  Gap {
    left: last_path(spots[..items]),
    right: last_path(spots[..items + 1]),
    shared: next.shared,
    pair,
  }
}

pub proof fn a_separator_has_its_gaps_asks<Kind: Owned + Copy + Equal, Separator: Owned + Copy, Value: Owned + Copy>(
  pieces: [Piece<Kind, Value, Separator>],
  spots: [Spot<Kind, Value>],
  pairs: [Pair],
  rules: [Rule<Kind, Separator>],
  at: Int,
) {
  require identical(outline(pieces), wanted(spots, pairs, rules)), 0 <= at < pieces.size
  require spots.size == pairs.size

  spec items = pieces[..at].count(piece => piece is :item(_, _))

  claim if pieces[at] is :separator(_, reason) {
    asks_in(reason.requests) == asks_at(gap_after(spots, pairs, items), rules)
  }

  prove items == outline(pieces[..at]).count(slot => slot is :item(_, _))
  prove identical(outline(pieces[..at]), wanted_up_to_last(spots, pairs, rules)[..at])
  a_slot_has_its_gaps_asks(spots, pairs, rules, at)
}

proof fn a_slot_has_its_gaps_asks<Kind: Owned + Copy + Equal, Separator: Owned + Copy, Value: Owned + Copy>(
  spots: [Spot<Kind, Value>],
  pairs: [Pair],
  rules: [Rule<Kind, Separator>],
  at: Int,
) {
  require spots.size <= pairs.size

  spec slots = wanted_up_to_last(spots, pairs, rules)

  claim slots.count(slot => slot is :item(_, _)) == spots.size
  claim if slots.get(at) is some(:separator(asks)) {
    items = slots[..at].count(slot => slot is :item(_, _))
    items < spots.size and asks == asks_at(gap_after(spots, pairs, items), rules)
  }

  if spots.size > 0 {
    a_slot_has_its_gaps_asks(spots[..spots.size - 1], pairs, rules, at)
  }
}
