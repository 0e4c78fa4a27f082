// Makes a style, and arranges a tree by it. That flattens the tree, separates its items, and then
// adjusts the separators.

import ./adjusting { adjust, is_adjusted, unadjusted }
import ./adjustments { Adjuster, Adjustment, BadAdjustment, has_flaw, is_at_fault }
import ./entries { Contradiction, Entry }
import ./output { Piece, has_no_double, item_of, keeps_items_apart }
import ./pairs { each_spot_has_a_pair, pairs_of, tokens_keep_pairs }
import ./rules { Rule, has_fallback }
import ./separating { is_justified, outline, separate, wanted }
import ./table { Table }
import ./tree { Content, Node, flatten, items_of, spots_of }

// Rules, a table and any adjustments. Make one once, and use it for any number of trees.
pub type Style<Kind: Owned, Separator: Owned + Key> {
  pub readonly rules: List<Rule<Kind, Separator>>,
  table: Table<Separator>,
  adjuster: Adjuster<Kind, Separator>,
}

pub fn Style.new<Kind: Owned, Separator: Owned + Key + Copy>(
  take rules: List<Rule<Kind, Separator>>,
  entries: [Entry<Separator>] = [],
) -> Style<Kind, Separator> fails Contradiction {
  claim fails == entries.any(entry => entry.clashes(entries))
  claim if fails Contradiction { entry, .. } {
    entry < entries.size and entries[entry].clashes(entries)
  }

  claim if succeeds {
    identical(result.rules, old rules)
      and result.table.follows(entries)
      and result.adjuster.adjustments.size == 0
  }

  claim terminates
  claim never panics

  Style { rules, table: Table.new(entries), adjuster: Adjuster.empty() }
}

// Returns the style with these adjustments, in place of any that it had. Between a mark and its end
// of an item, they look past blanks and the characters in `looks_past`.
pub fn Style.with_adjustments<Kind: Owned + Equal, Separator: Owned + Key>(
  take self,
  take adjustments: List<Adjustment<Kind, Separator>>,
  take looks_past: List<Char> = [],
) -> Style<Kind, Separator> fails BadAdjustment {
  claim fails == any index in 0..(old adjustments).size { is_at_fault(old adjustments, index) }
  claim if fails BadAdjustment { adjustment, flaw } { has_flaw(old adjustments, adjustment, flaw) }
  claim if succeeds {
    identical(result.rules, old @rules)
      and identical(result.table, old @table)
      and identical(result.adjuster.adjustments, old adjustments)
      and result.adjuster.looks_past == old looks_past
  }

  claim terminates
  claim never panics

  Style { ..self, adjuster: Adjuster.new(adjustments, looks_past) }
}

// Returns the items that aren't empty, in order, with at most one separator at each boundary.
pub fn Style.arrange<Kind: Owned + Copy + Equal, Separator: Owned + Key + Copy, Value: Owned + Copy + Content>(
  self,
  nodes: [Node<Kind, Value>],
) -> List<Piece<Kind, Value, Separator>> {
  claim identical(result.flat_map(piece => item_of(piece)), nodes.flat_map(node => items_of(node)))
  claim has_no_double(result)
  claim every at, piece in result {
    is_justified(@rules, @table, unadjusted(piece), at_end: at == 0 or at == result.size - 1)
  }

  claim every at, piece in result {
    is_adjusted(@adjuster, piece, result.get(at - 1), result.get(at + 1))
  }

  claim identical(
    outline(result),
    wanted(spots_of(nodes, [], 0), pairs_of(nodes, is_whole: true), @rules),
  )
  claim if has_fallback(@rules) { keeps_items_apart(result) }
  claim terminates
  claim never panics

  proof tokens_keep_pairs(nodes)
  proof each_spot_has_a_pair(nodes, is_whole: true, groups: [], shared: 0)

  var pieces = separate(@rules, @table, flatten(nodes))
  if not @adjuster.adjustments.is_empty() { adjust(@adjuster, edit pieces) }
  pieces
}

// This lets proved.stet speak of the adjustments, which a user's code can't read. As a method, it
// would be part of the package's interface.
pub spec fn adjuster_of<Kind: Owned + Copy, Separator: Owned + Key + Copy>(
  style: Style<Kind, Separator>,
) -> Adjuster<Kind, Separator> {
  style.adjuster
}

// The same, for the table.
pub spec fn table_of<Kind: Owned + Copy, Separator: Owned + Key + Copy>(
  style: Style<Kind, Separator>,
) -> Table<Separator> {
  style.table
}
