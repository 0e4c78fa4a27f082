// Which adjustments are refused, and which one makes a replacement. These follow "Adjustments" in
// README.md, and call none of the code.

part of adjustments

pub spec fn is_at_fault<Kind: Owned + Equal, Separator: Owned + Key>(
  adjustments: [Adjustment<Kind, Separator>],
  index: Int,
) -> Bool {
  0 <= index < adjustments.size
    and (adjustments[index].marks.size == 0
      or adjustments[index].marks.has("")
      or any earlier in 0..index { disagree(adjustments[earlier], adjustments[index]) })
}

pub spec fn has_flaw<Kind: Owned + Equal, Separator: Owned + Key>(
  adjustments: [Adjustment<Kind, Separator>],
  index: Int,
  flaw: Flaw,
) -> Bool {
  adjustment = adjustments.get(index) else return false
  match flaw {
    :no_marks => adjustment.marks.size == 0
    :empty_mark => adjustment.marks.has("")
    :disagrees_with(earlier) => earlier < index and disagree(adjustments[earlier], adjustment)
  }
}

spec fn disagree<Kind: Owned + Equal, Separator: Owned + Key>(
  a: Adjustment<Kind, Separator>,
  b: Adjustment<Kind, Separator>,
) -> Bool {
  a.side == b.side
    and a.separator == b.separator
    and a.kind == b.kind
    and a.becomes != b.becomes
    and any mark in a.marks { b.marks.has(mark) }
}

// A separator, and the kind and text of the item on one side of it.
pub spec data Site<Kind: Owned, Separator: Owned> {
  separator: Separator,
  side: Side,
  kind: Kind,
  text: List<u8>,
}

// One mark of one adjustment, by their indexes.
spec data Choice { adjustment: Int, mark: Int }

// There's a replacement exactly if some adjustment applies, and it's by the one that wins.
pub spec fn Adjuster.calls_for<Kind: Owned + Equal, Separator: Owned + Key>(
  self,
  replacement: Replacement<Separator>?,
  site: Site<Kind, Separator>,
) -> Bool {
  opaque

  made = replacement else return every choice: Choice { not @applies(choice, site) }
  any winner: Choice {
    @is_made_by(made, winner, site) and every other: Choice {
      if @applies(other, site) { not @beats(other, winner) }
    }
  }
}

spec fn Adjuster.applies<Kind: Owned + Equal, Separator: Owned + Key>(
  self,
  choice: Choice,
  site: Site<Kind, Separator>,
) -> Bool {
  adjustment = @adjustments.get(choice.adjustment) else return false
  mark = adjustment.marks.get(choice.mark) else return false
  adjustment.side == site.side
    and adjustment.separator == site.separator
    and (if adjustment.kind is some(kind) { kind == site.kind } else { true })
    and bears(site.text, site.side, mark, @looks_past)
}

// The choice applies, and all that the replacement says of it is so.
spec fn Adjuster.is_made_by<Kind: Owned + Equal, Separator: Owned + Key>(
  self,
  made: Replacement<Separator>,
  choice: Choice,
  site: Site<Kind, Separator>,
) -> Bool {
  @applies(choice, site)
    and made.adjustment == choice.adjustment
    and made.side == site.side
    and made.mark == @adjustments[choice.adjustment].marks[choice.mark]
    and identical(made.separator, site.separator)
    and identical(made.becomes, @adjustments[choice.adjustment].becomes)
}

// The longest mark wins, then an adjustment with a kind, and then the earliest listed.
spec fn Adjuster.beats(self, a: Choice, b: Choice) -> Bool {
  if @strength(a) != @strength(b) { return @strength(a) > @strength(b) }
  (a.adjustment, a.mark) < (b.adjustment, b.mark)
}

spec fn Adjuster.strength(self, choice: Choice) -> (Int, Bool) {
  adjustment = @adjustments.get(choice.adjustment) else return (0, false)
  mark = adjustment.marks.get(choice.mark) else return (0, false)
  (mark.bytes.char_count(), adjustment.kind is not none)
}
