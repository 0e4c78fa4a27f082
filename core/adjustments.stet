// Lets a separator give way to the punctuation of an item beside it.

import ./punctuation { Side, has_mark }
import ./tree { Content }

// Where the item on that side has one of the marks, `separator` is replaced.
pub data Adjustment<Kind: Owned, Separator: Owned> {
  side: Side,
  marks: List<Text>,
  separator: Separator,
  becomes: Separator,
  kind: Kind? = none,  // The item itself is of this kind, whatever its groups are.
}

// What one adjustment did at one boundary. `adjustment` is its index, and `mark` is the one that
// won.
pub data Replacement<Separator: Owned> {
  adjustment: Size,
  side: Side,
  mark: Text,
  separator: Separator,
  becomes: Separator,
}

pub Replacement<Separator: Owned + Shown> is Shown {
  fn text(self) -> Text {
    item = match @side {
      :ends_with => "the item before ends with"
      :starts_with => "the item after starts with"
    }

    "{item} '{@mark}', so '{@separator}' becomes '{@becomes}'"
  }
}

pub type Adjuster<Kind: Owned, Separator: Owned> {
  pub readonly adjustments: List<Adjustment<Kind, Separator>> = [],
  pub readonly looks_past: List<Char> = [],
}

pub fn Adjuster.new<Kind: Owned, Separator: Owned>(
  take adjustments: List<Adjustment<Kind, Separator>>,
  take looks_past: List<Char>,
) -> Adjuster<Kind, Separator> {
  Adjuster { adjustments, looks_past }
}

// Returns the replacement that the item on one side of a separator calls for, if any.
pub fn Adjuster.replacement<Kind: Owned + Equal, Separator: Owned + Key + Copy, Value: Content>(
  self,
  separator: Separator,
  side: Side,
  kind: Kind,
  value: Value,
) -> Replacement<Separator>? {
  // A value may have to build its text, so it's only asked if that could matter.
  if not @adjustments.any(adjustment => adjustment.is_for(separator, side, kind)) { return none }
  text = value.text_for_marks()

  var best: Replacement<Separator>? = none, best_strength = (-1, false)
  for index, adjustment in @adjustments {
    if not adjustment.is_for(separator, side, kind) { continue }
    for mark in adjustment.marks {
      if not has_mark(text, side, mark, @looks_past) { continue }

      // A tie leaves the one that's listed earlier.
      strength = (mark.char_count(), adjustment.kind is not none)
      if strength > best_strength {
        best = Replacement { adjustment: index, side, mark, separator, becomes: adjustment.becomes }
        best_strength = strength
      }
    }
  }

  best
}

fn Adjustment.is_for<Kind: Owned + Equal, Separator: Owned + Key>(
  self,
  separator: Separator,
  side: Side,
  kind: Kind,
) -> Bool {
  if @kind is some(own) and own != kind { return false }
  @side == side and @separator == separator
}
