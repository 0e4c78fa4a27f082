// Chooses what goes between adjacent items, from rules about their kinds and nesting.
//
// Make a Style from rules and a table, and give a tree of Nodes to its `arrange`. That drops the
// empty pieces, and returns the rest with at most one separator at each boundary.

pub module

must only panic explicitly

import ./core/adjustments
import ./core/contest
import ./core/entries
import ./core/output
import ./core/punctuation
import ./core/rules
import ./core/style
import ./core/tree

// The tree.
pub type Node<Kind: Owned, Value: Owned> = tree.Node<Kind, Value>
pub trait Content = tree.Content

// The rules and the table.
pub type Style<Kind: Owned, Separator: Owned + Key> = style.Style<Kind, Separator>
pub type Rule<Kind: Owned, Separator: Owned> = rules.Rule<Kind, Separator>
pub type Place<Kind: Owned> = rules.Place<Kind>
pub type Reach = rules.Reach
pub type Entry<Separator: Owned> = entries.Entry<Separator>
pub type Contradiction = entries.Contradiction
pub type Clash = entries.Clash

// The adjustments.
pub type Adjustment<Kind: Owned, Separator: Owned> = adjustments.Adjustment<Kind, Separator>
pub type Side = punctuation.Side
pub type BadAdjustment = adjustments.BadAdjustment
pub type Flaw = adjustments.Flaw

// The output.
pub type Piece<Kind: Owned, Value: Owned, Separator: Owned> = output.Piece<Kind, Value, Separator>
pub type Reason<Kind: Owned, Separator: Owned> = output.Reason<Kind, Separator>
pub type Request<Kind: Owned, Separator: Owned> = rules.Request<Kind, Separator>
pub type Step<Separator: Owned> = contest.Step<Separator>
pub type Replacement<Separator: Owned> = adjustments.Replacement<Separator>

// Writes the pieces as one text, with each value and separator as it prints.
pub fn join<Kind: Owned, Value: Owned + Shown, Separator: Owned + Shown>(
  pieces: [Piece<Kind, Value, Separator>],
) -> Text {
  claim result.bytes == pieces.flat_map(piece => printed(piece))

  var text = ""
  for piece in pieces {
    match piece {
      :item(_, value) => text.add("{value}")
      :separator(separator, _) => text.add("{separator}")
    }
  }

  text
}

spec fn printed<Kind: Owned, Value: Owned + Shown, Separator: Owned + Shown>(
  piece: Piece<Kind, Value, Separator>,
) -> [u8] {
  match piece {
    :item(_, value) => "{value}".bytes
    :separator(separator, _) => "{separator}".bytes
  }
}
