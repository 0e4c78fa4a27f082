// Applies a style's adjustments to the settled separators of an output.

part definitions/adjusting

import ./adjustments { Adjuster, Replacement, Site }
import ./output { Piece, Reason }
import ./punctuation { Side }
import ./tree { Content }

// Empty pieces and the edges of groups are gone by now, so the pieces beside a separator are the
// nearest items that have content.
pub fn adjust<Kind: Owned + Copy + Equal, Separator: Owned + Key + Copy, Value: Owned + Copy + Content>(
  adjuster: Adjuster<Kind, Separator>,
  edit pieces: List<Piece<Kind, Value, Separator>>,
) {
  spec settled = old pieces
  spec is_fresh = every piece in settled {
    if piece is :separator(_, reason) { reason.replacements.size == 0 }
  }

  claim pieces.size == settled.size
  claim if is_fresh {
    every at, piece in pieces { identical(unadjusted(piece), settled[at]) }
  }

  claim if is_fresh {
    every at, piece in pieces {
      is_adjusted(adjuster, piece, settled.get(at - 1), settled.get(at + 1))
    }
  }

  for at in 0..pieces.size {
    invariant if is_fresh {
      every done in 0..at { identical(unadjusted(pieces[done]), settled[done]) }
    }

    invariant if is_fresh {
      every done in 0..at {
        is_adjusted(adjuster, pieces[done], settled.get(done - 1), settled.get(done + 1))
      }
    }

    if at > 0 {
      give_way(adjuster, edit pieces[at], :ends_with, pieces[at - 1])
    }

    if at + 1 < pieces.size {
      give_way(adjuster, edit pieces[at], :starts_with, pieces[at + 1])
    }
  }
}

// If the piece is a separator, makes the replacement that its neighbor on that side calls for.
fn give_way<Kind: Owned + Equal, Separator: Owned + Key + Copy, Value: Owned + Content>(
  adjuster: Adjuster<Kind, Separator>,
  edit piece: Piece<Kind, Value, Separator>,
  side: Side,
  neighbor: Piece<Kind, Value, Separator>,
) {
  if edit piece is :separator(separator, reason) and neighbor is :item(kind, value) {
    replacement = adjuster.replacement(separator, side, kind, value) else return
    separator = replacement.becomes
    reason.replacements.push(replacement)
  }
}
