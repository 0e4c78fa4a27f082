// Walks through a tree's tokens, and puts a separator at each boundary where a rule asks for one.

part definitions/separating, lemmas/separating

import ./contest { explains, is_winner, keeps_the_best, settle }
import ./output { Piece, Reason, has_no_double, item_of, keeps_items_apart }
import ./pairs { Pair }
import ./rules {
  Ask, Boundary, Gap, Rule, asks_at, asks_in, has_fallback, other_rules_ignore_the_pair,
  requests_at,
}
import ./table { Table }
import ./tree { Spot, Token, item_in, walk }

// `pairs` has one for each item, or is empty if no rule needs them.
pub fn separate<Kind: Owned + Copy + Equal, Separator: Owned + Key + Copy, Value: Owned + Copy>(
  rules: [Rule<Kind, Separator>],
  table: Table<Separator>,
  tokens: [Token<Kind, Value>],
  pairs: [Pair],
) -> List<Piece<Kind, Value, Separator>> {
  claim identical(
    result.flat_map(piece => item_of(piece)),
    tokens.flat_map(token => item_in(token)),
  )
  claim has_no_double(result)
  claim every at, piece in result {
    is_justified(rules, table, piece, at_end: at == 0 or at == result.size - 1)
  }

  claim identical(outline(result), wanted(walk(tokens).spots, pairs, rules))
  claim if has_fallback(rules) { keeps_items_apart(result) }

  var pieces = List<Piece<Kind, Value, Separator>>(), items_done = 0

  // `left` leads down to the last item, and `right` has the groups that are open now.
  var left = List<Kind>(), right = List<Kind>(), shared: Size = 0
  for at, token in tokens {
    invariant (pieces.size == 0) == (left.size == 0)
    invariant if has_fallback(rules) { keeps_items_apart(pieces) }
    invariant every index, piece in pieces { is_justified(rules, table, piece, at_end: index == 0) }
    invariant identical(
      pieces.flat_map(piece => item_of(piece)),
      tokens[..at].flat_map(token => item_in(token)),
    )
    invariant has_no_double(pieces) and (pieces.size == 0 or pieces[pieces.size - 1] is :item(_, _))
    invariant identical(outline(pieces), wanted_up_to_last(walk(tokens[..at]).spots, pairs, rules))
    invariant items_done == walk(tokens[..at]).spots.size
    invariant identical(left, last_path(walk(tokens[..at]).spots))
    invariant identical(right, walk(tokens[..at]).groups) and shared == walk(tokens[..at]).shared
    invariant shared <= left.size and identical(left[..shared], right[..shared])

    match token {
      :open(kind) => right.push(kind)
      :close => {
        _ = right.pop()
        shared = min(shared, right.size)
      }
      :item(kind, value) => {
        right.push(kind)
        pair = pairs.get(items_done) else :other
        add_separator(rules, table, edit pieces, Boundary { left, right, shared, pair })
        pieces.push(:item(kind, value))
        items_done += 1

        left.truncate(shared)
        left.extend(right[shared..])
        _ = right.pop()
        shared = right.size
      }
    }
  }

  add_separator(rules, table, edit pieces, Boundary { left, right: [], shared: 0 })
  pieces
}

fn add_separator<Kind: Owned + Copy + Equal, Separator: Owned + Key + Copy, Value: Owned + Copy>(
  rules: [Rule<Kind, Separator>],
  table: Table<Separator>,
  edit pieces: List<Piece<Kind, Value, Separator>>,
  boundary: Boundary<Kind>,
) {
  claim identical(
    outline(pieces),
    outline(old pieces) + wanted_at<Kind, Separator, Value>(boundary.gap(), rules),
  )

  requests = requests_at(boundary, rules)
  verdict = settle(requests, table) else return
  pieces.push(:separator(verdict.separator, Reason { requests, steps: verdict.steps }))
}
