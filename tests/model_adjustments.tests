// A slow model of adjustments, which calls none of the package's code.

import neighbors { Adjustment, Flaw, Replacement, Side }
import ./samples { Kind, Sign }

// The only blank characters that are drawn.
const blanks: List<Char> = [' ', '\u{2069}']

fn has_mark(text: Str, side: Side, mark: Str, looks_past: [Char]) -> Bool {
  (chars, wanted) = (text.char_list(), mark.char_list())
  for start in 0..=chars.size - wanted.size {
    end = start + wanted.size
    beyond = if side == :ends_with { chars[end..] } else { chars[..start] }
    if chars[start..end] == wanted and beyond.all(char => (blanks + looks_past).has(char)) {
      return true
    }
  }

  false
}

// Lists all that apply to one item, and sorts them so that the winner is first.
pub fn replacement(
  adjustments: [Adjustment<Kind, Sign>],
  looks_past: [Char],
  separator: Sign,
  side: Side,
  item: (Kind, Text),
) -> Replacement<Sign>? {
  (kind, text) = item
  var found = List<(Int, Bool, Int, Int)>()
  for number, adjustment in adjustments {
    for position, mark in adjustment.marks {
      if (adjustment.side, adjustment.separator) == (side, separator)
          and (adjustment.kind is none or adjustment.kind == kind)
          and has_mark(text, side, mark, looks_past) {
        found.push((-mark.char_list().size, adjustment.kind is none, number, position))
      }
    }
  }

  (_, _, number, position) = try found.sorted().first()
  Adjustment { marks, becomes, .. } = adjustments[number]
  Replacement { adjustment: number, side, mark: marks[position], separator, becomes }
}

// All that's wrong with the adjustment at this index.
pub fn flaws(adjustments: [Adjustment<Kind, Sign>], index: Size) -> List<Flaw> {
  this = adjustments[index]
  var found = List<Flaw>()
  if this.marks.size == 0 { found.push(:no_marks) }
  for mark in this.marks {
    if mark == "" { found.push(:empty_mark) }
    for number, other in adjustments[..index] {
      if (this.side, this.separator, this.kind) == (other.side, other.separator, other.kind)
          and other.marks.has(mark)
          and this.becomes != other.becomes {
        found.push(:disagrees_with(number))
      }
    }
  }

  found
}
