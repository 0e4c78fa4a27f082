// Finds where the last two children of each group meet, and the last two nodes at the top.

part definitions/pairs, lemmas/pairs

import ./tree { Content, Token, Node, is_empty, only_empty_has_no_tokens, spots_of, tokens_of }

// Which two children meet at a boundary, in the innermost group that holds both sides. An end of
// the output is `other`.
pub type Pair = other | last_of_several | only

// The children of a group so far, and the number of items in the output before the latest of them.
type Tally { children: Size = 0, latest_start: Size = 0 }

// Lists, for each item, the pair that meets just before it. Empty children leave no tokens, so
// they aren't counted.
pub fn find_pairs<Kind: Owned, Value: Owned>(tokens: [Token<Kind, Value>]) -> List<Pair> {
  // `flatten` is proved to leave no stray `close` and no group without an item. This doesn't panic
  // at those, or a program that must not panic would have to prove that again for its own types.
  claim if pairs_in(tokens) is some(found) { result == found }

  // `tally` is for the innermost open group. Looking ahead from each boundary would need no stack,
  // but would read a deep tree's tokens once for each level.
  var pairs = List<Pair>(), tally = Tally {}, outer = List<Tally>()
  for at, token in tokens {
    invariant pairs_in(tokens) is none
      or finished(tokens[at..], pairs, tally.count(), outer.map(level => level.count()))
        == pairs_in(tokens)
    invariant tally.children <= at and every level in outer { level.children <= at }

    match token {
      :open(_) => {
        outer.push(Tally { children: tally.children + 1, latest_start: pairs.size })
        tally = Tally {}
      }
      :item(_, _) => {
        tally = Tally { children: tally.children + 1, latest_start: pairs.size }
        pairs.push(:other)
      }
      :close => {
        end_group(edit pairs, tally)
        tally = outer.pop() else return pairs
      }
    }
  }

  end_group(edit pairs, tally)
  pairs
}

// Only when a group ends is its latest child known to be the last.
fn end_group(edit pairs: List<Pair>, tally: Tally) {
  if tally.children < 2 { return }
  edit pair = pairs.get(tally.latest_start) else return
  pair = if tally.children == 2 { :only } else { :last_of_several }
}
