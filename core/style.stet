// Walks through a tree, and puts a separator at each boundary where a rule asks for one.

part lemmas/style

import ./adjusting { adjust, is_adjusted, unadjusted }
import ./adjustments { Adjuster, Adjustment, BadAdjustment, has_flaw, is_at_fault }
import ./contest { explains, is_winner, keeps_the_best, settle }
import ./entries { Contradiction, Entry }
import ./output { Piece, Reason, has_no_double, item_of, keeps_items_apart }
import ./pairs { Pair, find_pairs, tokens_keep_pairs, pairs_of }
import ./rules {
  Ask, Boundary, Gap, Rule, asks_at, asks_in, has_fallback, needs_pairs,
  other_rules_ignore_the_pair, requests_at,
}
import ./table { Table }
import ./tree { Content, Token, Node, Spot, flatten, item_in, items_of, spots_of, walk }

// Rules, a table and any adjustments. Make one once, and use it for any number of trees.
pub type Style<Kind: Owned, Separator: Owned + Key> {
  pub readonly rules: List<Rule<Kind, Separator>>,
  table: Table<Separator>,
  adjuster: Adjuster<Kind, Separator>,
}

pub fn Style.new<Kind: Owned, Separator: Owned + Key + Copy>(
  take rules: List<Rule<Kind, Separator>>,
  entries: [Entry<Separator>] = [],
) -> Style<Kind, Separator> fails Contradiction {
  claim fails == entries.any(entry => entry.clashes(entries))
  claim if fails Contradiction { entry, .. } {
    entry < entries.size and entries[entry].clashes(entries)
  }

  claim if succeeds {
    identical(result.rules, old rules)
      and result.table.follows(entries)
      and result.adjuster.adjustments.size == 0
  }

  claim terminates
  claim never panics

  Style { rules, table: Table.new(entries), adjuster: Adjuster.empty() }
}

// Returns the style with these adjustments, in place of any that it had. Between a mark and its end
// of an item, they look past blanks and the characters in `looks_past`.
pub fn Style.with_adjustments<Kind: Owned + Equal, Separator: Owned + Key>(
  take self,
  take adjustments: List<Adjustment<Kind, Separator>>,
  take looks_past: List<Char> = [],
) -> Style<Kind, Separator> fails BadAdjustment {
  claim fails == any index in 0..(old adjustments).size { is_at_fault(old adjustments, index) }
  claim if fails BadAdjustment { adjustment, flaw } { has_flaw(old adjustments, adjustment, flaw) }
  claim if succeeds {
    identical(result.rules, old @rules)
      and identical(result.table, old @table)
      and identical(result.adjuster.adjustments, old adjustments)
      and result.adjuster.looks_past == old looks_past
  }

  claim terminates
  claim never panics

  Style { ..self, adjuster: Adjuster.new(adjustments, looks_past) }
}

// Returns the items that aren't empty, in order, with at most one separator at each boundary.
pub fn Style.arrange<Kind: Owned + Copy + Equal, Separator: Owned + Key + Copy, Value: Owned + Copy + Content>(
  self,
  nodes: [Node<Kind, Value>],
) -> List<Piece<Kind, Value, Separator>> {
  claim identical(result.flat_map(piece => item_of(piece)), nodes.flat_map(node => items_of(node)))
  claim has_no_double(result)
  claim every at, piece in result {
    @justifies(unadjusted(piece), at_end: at == 0 or at == result.size - 1)
  }

  claim every at, piece in result {
    is_adjusted(@adjuster, piece, result.get(at - 1), result.get(at + 1))
  }

  claim identical(
    outline(result),
    wanted(spots_of(nodes, [], 0), pairs_of(nodes, is_whole: true), @rules),
  )
  claim if has_fallback(@rules) { keeps_items_apart(result) }
  claim terminates
  claim never panics

  proof tokens_keep_pairs(nodes)
  proof pairs_can_be_skipped(spots_of(nodes, [], 0), pairs_of(nodes, is_whole: true), @rules)

  // Finding the pairs can add a tenth to the time, so only a style that needs them pays for it.
  tokens = flatten(nodes)
  pairs = if needs_pairs(@rules) { find_pairs(tokens) } else { [] }
  var pieces = @separate(tokens, pairs)
  if not @adjuster.adjustments.is_empty() { adjust(@adjuster, edit pieces) }
  pieces
}

// `pairs` has one for each item, or is empty if no rule needs them.
fn Style.separate<Kind: Owned + Copy + Equal, Separator: Owned + Key + Copy, Value: Owned + Copy>(
  self,
  tokens: [Token<Kind, Value>],
  pairs: [Pair],
) -> List<Piece<Kind, Value, Separator>> {
  claim identical(
    result.flat_map(piece => item_of(piece)),
    tokens.flat_map(token => item_in(token)),
  )
  claim has_no_double(result)
  claim every at, piece in result { @justifies(piece, at_end: at == 0 or at == result.size - 1) }
  claim identical(outline(result), wanted(walk(tokens).spots, pairs, @rules))
  claim if has_fallback(@rules) { keeps_items_apart(result) }

  var pieces = List<Piece<Kind, Value, Separator>>(), items_done = 0

  // `left` leads down to the last item, and `right` has the groups that are open now.
  var left = List<Kind>(), right = List<Kind>(), shared: Size = 0
  for at, token in tokens {
    invariant (pieces.size == 0) == (left.size == 0)
    invariant if has_fallback(@rules) { keeps_items_apart(pieces) }
    invariant every index, piece in pieces { @justifies(piece, at_end: index == 0) }
    invariant identical(
      pieces.flat_map(piece => item_of(piece)),
      tokens[..at].flat_map(token => item_in(token)),
    )
    invariant has_no_double(pieces) and (pieces.size == 0 or pieces[pieces.size - 1] is :item(_, _))
    invariant identical(outline(pieces), wanted_up_to_last(walk(tokens[..at]).spots, pairs, @rules))
    invariant items_done == walk(tokens[..at]).spots.size
    invariant identical(left, last_path(walk(tokens[..at]).spots))
    invariant identical(right, walk(tokens[..at]).groups) and shared == walk(tokens[..at]).shared
    invariant shared <= left.size and identical(left[..shared], right[..shared])

    match token {
      :open(kind) => right.push(kind)
      :close => {
        _ = right.pop()
        shared = min(shared, right.size)
      }
      :item(kind, value) => {
        right.push(kind)
        pair = pairs.get(items_done) else :other
        @add_separator(edit pieces, Boundary { left, right, shared, pair })
        pieces.push(:item(kind, value))
        items_done += 1

        left.truncate(shared)
        left.extend(right[shared..])
        _ = right.pop()
        shared = right.size
      }
    }
  }

  @add_separator(edit pieces, Boundary { left, right: [], shared: 0 })
  pieces
}

fn Style.add_separator<Kind: Owned + Copy + Equal, Separator: Owned + Key + Copy, Value: Owned + Copy>(
  self,
  edit pieces: List<Piece<Kind, Value, Separator>>,
  boundary: Boundary<Kind>,
) {
  claim identical(
    outline(pieces),
    outline(old pieces) + wanted_at<Kind, Separator, Value>(boundary.gap(), @rules),
  )

  requests = requests_at(boundary, @rules)
  verdict = settle(requests, @table) else return
  pieces.push(:separator(verdict.separator, Reason { requests, steps: verdict.steps }))
}

// The claims are written in terms of these definitions, which are never compiled.

// A piece, with a separator known only by what asked for it.
spec type Slot<Kind: Owned, Value: Owned> = item(Kind, Value) | separator(List<Ask>)

spec fn outline<Kind: Owned + Copy, Value: Owned + Copy, Separator: Owned>(
  pieces: [Piece<Kind, Value, Separator>],
) -> [Slot<Kind, Value>] {
  pieces.map(piece => match piece {
    :item(kind, value) => Slot<Kind, Value>.item(kind, value)
    :separator(_, reason) => :separator(asks_in(reason.requests))
  })
}

// The outline that the rules call for: each item, and a separator at each gap where any rule asks.
spec fn wanted<Kind: Owned + Copy + Equal, Separator: Owned + Copy, Value: Owned + Copy>(
  spots: [Spot<Kind, Value>],
  pairs: [Pair],
  rules: [Rule<Kind, Separator>],
) -> [Slot<Kind, Value>] {
  wanted_up_to_last(spots, pairs, rules)
    + wanted_at<Kind, Separator, Value>(Gap { left: last_path(spots), right: [], shared: 0 }, rules)
}

spec fn wanted_up_to_last<Kind: Owned + Copy + Equal, Separator: Owned + Copy, Value: Owned + Copy>(
  spots: [Spot<Kind, Value>],
  pairs: [Pair],
  rules: [Rule<Kind, Separator>],
) -> [Slot<Kind, Value>] {
  last = spots.last() else return []
  earlier = spots[..spots.size - 1]
  pair = pairs.get(earlier.size) else :other
  gap = Gap { left: last_path(earlier), right: last_path(spots), shared: last.shared, pair }
  wanted_up_to_last(earlier, pairs, rules)
    + wanted_at<Kind, Separator, Value>(gap, rules)
    + [Slot<Kind, Value>.item(last.kind, last.value)]
}

spec fn wanted_at<Kind: Owned + Copy + Equal, Separator: Owned + Copy, Value: Owned>(
  gap: Gap<Kind>,
  rules: [Rule<Kind, Separator>],
) -> [Slot<Kind, Value>] {
  asks = asks_at(gap, rules)
  if asks.size == 0 { [] } else { [:separator(asks)] }
}

// The kinds on the way down to the last item, ending with its own.
spec fn last_path<Kind: Owned + Copy, Value: Owned>(spots: [Spot<Kind, Value>]) -> [Kind] {
  if spots.last() is some(last) { last.groups + [last.kind] } else { [] }
}

// If the piece is a separator, some rules asked for one, it's the winner of their requests, it
// comes from the best of them, and its reason leads from those to it.
spec fn Style.justifies<Kind: Owned, Separator: Owned + Key + Copy, Value: Owned>(
  self,
  piece: Piece<Kind, Value, Separator>,
  at_end: Bool,
) -> Bool {
  :separator(separator, reason) = piece else return true
  reason.requests.size > 0
    and reason.replacements.size == 0
    and (every request in reason.requests { request.is_from(@rules, at_end) })
    and explains(reason.steps, reason.requests, separator, @table)
    and is_winner(separator, reason.requests, @table)
    and keeps_the_best(reason.steps, reason.requests, separator, @table)
}

// This lets proved.stet speak of the adjustments, which a user's code can't read. As a method, it
// would be part of the package's interface.
pub spec fn adjuster_of<Kind: Owned + Copy, Separator: Owned + Key + Copy>(
  style: Style<Kind, Separator>,
) -> Adjuster<Kind, Separator> {
  style.adjuster
}

// The same, for the table.
pub spec fn table_of<Kind: Owned + Copy, Separator: Owned + Key + Copy>(
  style: Style<Kind, Separator>,
) -> Table<Separator> {
  style.table
}
