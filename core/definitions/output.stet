// The shape of an output, whatever the style that made it.

part of output

pub spec fn item_of<Kind: Owned + Copy, Value: Owned + Copy, Separator: Owned>(
  piece: Piece<Kind, Value, Separator>,
) -> [(Kind, Value)] {
  if piece is :item(kind, value) { [(kind, value)] } else { [] }
}

// No two separators stand side by side.
pub spec fn has_no_double<Kind: Owned, Value: Owned, Separator: Owned>(
  pieces: [Piece<Kind, Value, Separator>],
) -> Bool {
  every i in 1..pieces.size { pieces[i - 1] is :item(_, _) or pieces[i] is :item(_, _) }
}

// No two items run together.
pub spec fn keeps_items_apart<Kind: Owned, Value: Owned, Separator: Owned>(
  pieces: [Piece<Kind, Value, Separator>],
) -> Bool {
  every i in 1..pieces.size {
    pieces[i - 1] is :separator(_, _) or pieces[i] is :separator(_, _)
  }
}
