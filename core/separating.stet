// Walks through a tree's tokens, and puts a separator at each boundary where a rule asks for one.

part definitions/separating, lemmas/separating

import ./contest { explains, is_winner, keeps_the_best, settle }
import ./output { Piece, Reason, has_no_double, item_of, keeps_items_apart }
import ./pairs { Pair, find_pairs, pairs_in }
import ./rules {
  Ask, Boundary, Gap, Rule, asks_at, asks_in, has_fallback, needs_pairs,
  other_rules_ignore_the_pair, requests_at,
}
import ./table { Table }
import ./tree { Spot, Token, item_in, walk }

// The pair that meets before each item. Finding them can add a tenth to the time, so only a style
// with a rule that needs them pays for it.
type Pairs = found(List<Pair>) | not_needed

// If the pairs aren't needed, no rule can tell one answer from another.
fn Pairs.before(self, item: Size) -> Pair {
  if self is :found(pairs) and item < pairs.size { pairs[item] } else { :other }
}

// Returns the items, with the settled separator at each boundary that has one.
pub fn separate<Kind: Owned + Copy + Equal, Separator: Owned + Key + Copy, Value: Owned + Copy>(
  rules: [Rule<Kind, Separator>],
  table: Table<Separator>,
  tokens: [Token<Kind, Value>],
) -> List<Piece<Kind, Value, Separator>> {
  claim identical(
    result.flat_map(piece => item_of(piece)),
    tokens.flat_map(token => item_in(token)),
  )
  claim has_no_double(result)
  claim every at, piece in result {
    is_justified(rules, table, piece, at_end: at == 0 or at == result.size - 1)
  }

  claim if pairs_in(tokens) is some(all) and all.size == walk(tokens).spots.size {
    identical(outline(result), wanted(walk(tokens).spots, all, rules))
  }

  claim if has_fallback(rules) { keeps_items_apart(result) }

  pairs: Pairs = if needs_pairs(rules) { :found(find_pairs(tokens)) } else { :not_needed }
  var pieces = List<Piece<Kind, Value, Separator>>(), items_done: Size = 0

  // `left` leads down to the last item, and `right` has the groups that are open now.
  var left = List<Kind>(), right = List<Kind>(), shared: Size = 0
  for at, token in tokens {
    // The variables say where the tokens so far have led.
    invariant items_done == walk(tokens[..at]).spots.size
    invariant identical(left, last_path(walk(tokens[..at]).spots))
    invariant identical(right, walk(tokens[..at]).groups) and shared == walk(tokens[..at]).shared

    // Both sides start with the groups that they share, as a Boundary has to.
    invariant shared <= left.size and identical(left[..shared], right[..shared])

    // The pieces end with the last item, if there's been one, so a separator may come next.
    invariant (pieces.size == 0) == (left.size == 0)
    invariant pieces.size == 0 or pieces[pieces.size - 1] is :item(_, _)

    // The rest are this function's claims, in their order, about the pieces so far.
    invariant identical(
      pieces.flat_map(piece => item_of(piece)),
      tokens[..at].flat_map(token => item_in(token)),
    )
    invariant has_no_double(pieces)
    invariant every index, piece in pieces { is_justified(rules, table, piece, at_end: index == 0) }
    invariant if pairs_in(tokens) is some(all) and items_done <= all.size {
      identical(outline(pieces), wanted_up_to_last(walk(tokens[..at]).spots, all, rules))
    }

    invariant if has_fallback(rules) { keeps_items_apart(pieces) }

    match token {
      :open(kind) => right.push(kind)
      :close => {
        _ = right.pop()
        shared = min(shared, right.size)
      }
      :item(kind, value) => {
        right.push(kind)
        boundary = Boundary { left, right, shared, pair: pairs.before(items_done) }
        proof other_rules_ignore_the_pair(boundary.gap(), rules)
        add_separator(rules, table, edit pieces, boundary)
        pieces.push(:item(kind, value))
        items_done += 1

        left.truncate(shared)
        left.extend(right[shared..])
        _ = right.pop()
        shared = right.size
      }
    }
  }

  add_separator(rules, table, edit pieces, Boundary { left, right: [], shared: 0 })
  pieces
}

fn add_separator<Kind: Owned + Copy + Equal, Separator: Owned + Key + Copy, Value: Owned + Copy>(
  rules: [Rule<Kind, Separator>],
  table: Table<Separator>,
  edit pieces: List<Piece<Kind, Value, Separator>>,
  boundary: Boundary<Kind>,
) {
  claim identical(
    outline(pieces),
    outline(old pieces) + wanted_at<Kind, Separator, Value>(boundary.gap(), rules),
  )

  requests = requests_at(boundary, rules)
  verdict = settle(requests, table) else return
  pieces.push(:separator(verdict.separator, Reason { requests, steps: verdict.steps }))
}
