// Lets a separator give way to the punctuation of an item beside it.

part definitions/adjustments, lemmas/adjustments

import ./punctuation { Side, bears, has_mark }
import ./tree { Content }

// Where the item on that side has one of the marks, `separator` is replaced.
pub data Adjustment<Kind: Owned, Separator: Owned> {
  side: Side,
  marks: List<Text>,
  separator: Separator,
  becomes: Separator,
  kind: Kind? = none,  // The item itself is of this kind, whatever its groups are.
}

// What one adjustment did at one boundary. `adjustment` is its index, and `mark` is the one that
// won.
pub data Replacement<Separator: Owned> {
  adjustment: Size,
  side: Side,
  mark: Text,
  separator: Separator,
  becomes: Separator,
}

pub Replacement<Separator: Owned + Shown> is Shown {
  fn text(self) -> Text {
    item = match @side {
      :ends_with => "the item before ends with"
      :starts_with => "the item after starts with"
    }

    "{item} '{@mark}', so '{@separator}' becomes '{@becomes}'"
  }
}

// A style can't have the adjustment at this index.
pub data BadAdjustment { adjustment: Size, flaw: Flaw }

// `disagrees_with` has the index of an earlier adjustment.
pub type Flaw = no_marks | empty_mark | disagrees_with(Size)

pub BadAdjustment is Shown {
  fn text(self) -> Text {
    what = match @flaw {
      :no_marks => "has no marks"
      :empty_mark => "has an empty mark"
      :disagrees_with(other) =>
        "has a different replacement from adjustment {other}, for the same mark and separator"
    }

    "adjustment {@adjustment} {what}"
  }
}

pub type Adjuster<Kind: Owned, Separator: Owned> {
  pub readonly adjustments: List<Adjustment<Kind, Separator>>,
  pub readonly looks_past: List<Char>,
}

// Unlike `new`, this can't fail, and asks nothing of the kinds.
pub fn Adjuster.empty<Kind: Owned, Separator: Owned>() -> Adjuster<Kind, Separator> {
  Adjuster { adjustments: [], looks_past: [] }
}

pub fn Adjuster.new<Kind: Owned + Equal, Separator: Owned + Key>(
  take adjustments: List<Adjustment<Kind, Separator>>,
  take looks_past: List<Char>,
) -> Adjuster<Kind, Separator> fails BadAdjustment {
  claim fails == any index in 0..(old adjustments).size { is_at_fault(old adjustments, index) }
  claim if fails BadAdjustment { adjustment, flaw } { has_flaw(old adjustments, adjustment, flaw) }
  claim if succeeds {
    identical(result.adjustments, old adjustments) and result.looks_past == old looks_past
  }

  for index, adjustment in adjustments {
    invariant every earlier in 0..index { not is_at_fault(adjustments, earlier) }

    if adjustment.flaw(adjustments[..index]) is some(flaw) {
      fail BadAdjustment { adjustment: index, flaw }
    }
  }

  Adjuster { adjustments, looks_past }
}

fn Adjustment.flaw<Kind: Owned + Equal, Separator: Owned + Key>(
  self,
  earlier: [Adjustment<Kind, Separator>],
) -> Flaw? {
  if @marks.is_empty() { return :no_marks }
  if @marks.any(mark => mark.is_empty()) { return :empty_mark }
  :disagrees_with(try earlier.find_where(other => {
    other.side == @side
      and other.kind == @kind
      and other.separator == @separator
      and other.becomes != @becomes
      and other.marks.any(mark => @marks.has(mark))
  }))
}

// Returns the replacement that the item on one side of a separator calls for, if any.
pub fn Adjuster.replacement<Kind: Owned + Equal, Separator: Owned + Key + Copy, Value: Content>(
  self,
  separator: Separator,
  side: Side,
  kind: Kind,
  value: Value,
) -> Replacement<Separator>? {
  spec site = Site { separator, side, kind, text: value.text_for_marks().bytes }

  claim @calls_for(result, site)

  // A value may have to build its text, so it's only asked if that could matter.
  if not @adjustments.any(adjustment => adjustment.is_for(separator, side, kind)) { return none }
  text = value.text_for_marks()

  var best: Replacement<Separator>? = none, best_strength = (-1, false)
  spec var won = Choice { adjustment: 0, mark: 0 }
  for index, adjustment in @adjustments {
    if not adjustment.is_for(separator, side, kind) { continue }
    for position, mark in adjustment.marks {
      // `best` is by a mark that applies, and none that has been tried so far beats it.
      invariant if best is some(made) {
        @is_made_by(made, won, site)
          and (won.adjustment, won.mark) < (index, position)
          and best_strength == @strength(won)
      } else {
        best_strength == (-1, false)
      }

      invariant every other: Choice {
        if (other.adjustment, other.mark) < (index, position) and @applies(other, site) {
          best is not none and not @beats(other, won)
        }
      }

      if not has_mark(text, side, mark, @looks_past) { continue }

      // A tie leaves the one that's listed earlier.
      strength = (mark.char_count(), adjustment.kind is not none)
      if strength > best_strength {
        best = Replacement { adjustment: index, side, mark, separator, becomes: adjustment.becomes }
        best_strength = strength
        spec won = Choice { adjustment: index, mark: position }
      }
    }
  }

  best
}

fn Adjustment.is_for<Kind: Owned + Equal, Separator: Owned + Key>(
  self,
  separator: Separator,
  side: Side,
  kind: Kind,
) -> Bool {
  if @kind is some(own) and own != kind { return false }
  @side == side and @separator == separator
}
