// Which replacements a separator's reason has to list, as "Adjustments" in README.md has it.

part of adjusting

// The piece as it was before any replacement, by its reason's account.
pub spec fn unadjusted<Kind: Owned + Copy, Value: Owned + Copy, Separator: Owned + Copy>(
  piece: Piece<Kind, Value, Separator>,
) -> Piece<Kind, Value, Separator> {
  :separator(_, reason) = piece else return piece
  first = reason.replacements.first() else return piece
  :separator(first.separator, Reason { ..reason, replacements: [] })
}

// If the piece is a separator, its reason lists what the item before calls for, then what the item
// after does against the separator as it then stands, and no more. The last of those left it.
pub spec fn is_adjusted<Kind: Owned + Copy + Equal, Separator: Owned + Key + Copy, Value: Owned + Copy + Content>(
  adjuster: Adjuster<Kind, Separator>,
  piece: Piece<Kind, Value, Separator>,
  before: Piece<Kind, Value, Separator>?,
  after: Piece<Kind, Value, Separator>?,
) -> Bool {
  :separator(separator, reason) = piece else return true
  made = reason.replacements
  settled = if made.size > 0 { made[0].separator } else { separator }
  has_first = made.size > 0 and made[0].side == :ends_with
  first: Replacement<Separator>? = if has_first { made[0] } else { none }
  (current, rest) = if has_first { (made[0].becomes, made[1..]) } else { (settled, made[..]) }
  rest.size <= 1
    and neighbor_calls_for(adjuster, first, settled, :ends_with, before)
    and neighbor_calls_for(adjuster, rest.first(), current, :starts_with, after)
    and identical(separator, if rest.size > 0 { rest[0].becomes } else { current })
}

// At an end of the output there's no item on one side, and so no replacement.
spec fn neighbor_calls_for<Kind: Owned + Copy + Equal, Separator: Owned + Key + Copy, Value: Owned + Content>(
  adjuster: Adjuster<Kind, Separator>,
  replacement: Replacement<Separator>?,
  separator: Separator,
  side: Side,
  neighbor: Piece<Kind, Value, Separator>?,
) -> Bool {
  some(:item(kind, value)) = neighbor else return replacement is none
  adjuster.calls_for(replacement, Site {
    separator,
    side,
    kind,
    text: value.text_for_marks().bytes,
  })
}
