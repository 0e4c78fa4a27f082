// The claims that README.md relies on, apart from those that stand on a function of the package.
// It names each `pub proof fn` under "What's proved", and the headings here are the same.
// Any spec functions after one are the terms that it's stated in. The helpers are in core/lemmas/.
//
// This file is only here for its proofs, and the package's users can't import it.

part core/lemmas/empty_pieces, core/lemmas/depths, core/lemmas/last_two

import ./core/adjustments { Adjustment, Site, replaces_at_a_final_mark, replaces_at_a_real_mark }
import ./core/contest { tables_that_agree_pick_one_winner }
import ./core/entries { Entry }
import ./core/output { Piece, Reason }
import ./core/pairs { each_spot_has_a_pair, pairs_of }
import ./core/rules {
  Ask, Boundary, Gap, Request, Rule, asks_are_exact, asks_at, asks_in, requests_at,
}
import ./core/separating { a_separator_has_its_gaps_asks, gap_after }
import ./core/style { Style, adjuster_of, table_of }
import ./core/table { same_entries_agree }
import ./core/tree {
  Content, Node, is_empty, items_of, only_empty_has_no_tokens, spots_of, tokens_of,
}

type Tree = Node<Int, Text>

// Items.

// Adding an empty item or group, at any depth, changes no piece and no reason.
pub proof fn an_empty_piece_changes_nothing(
  style: Style<Int, Text>,
  before: [Tree],
  after: [Tree],
  path: [Int],
) {
  require adds_empty_at(before, after, path)

  claim identical(style.arrange(before), style.arrange(after))

  tokens_stay(before, after, path)
}

// Whether `after` is `before` with one more piece, which is empty. `path` has the index of each
// group on the way down to it, and then its own.
spec fn adds_empty_at(before: [Tree], after: [Tree], path: [Int]) -> Bool {
  decreases path.size

  at = path.first() else return false
  if not (0 <= at < after.size) { return false }
  if path.size == 1 {
    return is_empty(after[at]) and identical(before, after.without(at))
  }

  before.size == after.size
    and identical(before.without(at), after.without(at))
    and before[at] is :group(kind, children)
    and after[at] is :group(same_kind, more_children)
    and kind == same_kind
    and adds_empty_at(children, more_children, path[1..])
}

// The other claims take `has_content` as the meaning of empty, so they'd hold even if it dropped
// real items. This also covers a user's type that leaves `has_content` out, as Int does.
pub proof fn no_number_is_empty(number: Int) { claim number.has_content() }

// Where separators go.

// Among the children of the group at `path`, a rule between the last two asks at most once, and
// only just before the last that has content. Piece `at` stands between `child` and an earlier one.
pub proof fn the_last_two_meet_only_once(
  style: Style<Int, Text>,
  nodes: [Tree],
  path: [Int],
  child: Int,
  at: Size,
  rule: Size,
) {
  require follows_a_sibling(children_at(nodes, path), child)
  require rule < style.rules.size and style.rules[rule].place is :between_last_two

  spec pieces = style.arrange(nodes)
  spec is_last = children_at(nodes, path)[child + 1..].all(later => is_empty(later))

  claim if pieces.get(at) is some(:separator(_, reason))
      and pieces[..at].count(piece => piece is :item(_, _)) == items_before(nodes, path, child) {
    reason.requests.count(request => request.rule == rule) <= if is_last { 1 } else { 0 }
  }

  some(:separator(_, reason)) = pieces.get(at) else return
  requests_are_the_gaps(style, nodes, at)
  asks_once_at_a_pair(reason.requests, gap_at(nodes, pieces, at), style.rules, rule)
  only_the_last_has_a_pair(nodes, path, child, is_whole: true)
}

// The children of the group that `path` leads to, by its index at each level, or the nodes at the
// top if it's empty.
spec fn children_at(nodes: [Tree], path: [Int]) -> [Tree] {
  decreases path.size

  at = path.first() else return nodes
  if nodes.get(at) is some(:group(_, children)) { children_at(children, path[1..]) } else { [] }
}

// How many items with content come before that group's `child`, in the whole tree.
spec fn items_before(nodes: [Tree], path: [Int], child: Int) -> Int {
  decreases path.size

  at = path.first() else child
  node = nodes.get(at) else return 0
  item_count(nodes[..at])
    + if path.size > 0 and node is :group(_, children) {
      items_before(children, path[1..], child)
    } else {
      0
    }
}

spec fn item_count(nodes: [Tree]) -> Int { nodes.flat_map(node => items_of(node)).size }

spec fn follows_a_sibling(children: [Tree], child: Int) -> Bool {
  0 <= child < children.size and not is_empty(children[child]) and item_count(children[..child]) > 0
}

// Wherever a rule between the only two asks, one between the last two with its conditions does too.
pub proof fn the_only_two_are_the_last_two(
  style: Style<Int, Text>,
  nodes: [Tree],
  at: Size,
  only: Size,
  last: Size,
) {
  require are_twins(style.rules, only, last)

  spec pieces = style.arrange(nodes)

  claim if pieces.get(at) is some(:separator(_, reason))
      and reason.requests.any(request => request.rule == only) {
    reason.requests.any(request => request.rule == last)
  }

  some(:separator(_, reason)) = pieces.get(at) else return
  requests_are_the_gaps(style, nodes, at)
  asks_at_every_only_pair(reason.requests, gap_at(nodes, pieces, at), style.rules, only, last)
}

// Whether these are a rule between the only two, and one between the last two with its conditions.
spec fn are_twins(rules: [Rule<Int, Text>], only: Int, last: Int) -> Bool {
  narrow = rules.get(only) else return false
  wide = rules.get(last) else return false
  narrow.place is :between_only_two
    and wide.place is :between_last_two
    and (narrow.parent, narrow.inside, narrow.depth) == (wide.parent, wide.inside, wide.depth)
}

// Which separator you get.

// A request between two groups outranks one between kinds that are found only inside both of them,
// in whichever order the rules come. The groups are at `left_depth` and `right_depth`.
pub proof fn groups_outrank_their_contents(
  boundary: Boundary<Int>,
  rules: [Rule<Int, Text>],
  left_depth: Int,
  right_depth: Int,
) {
  require boundary.shared <= left_depth < boundary.left.size
  require boundary.shared <= right_depth < boundary.right.size

  spec requests = requests_at(boundary, rules)

  claim every outer in requests {
    every inner in requests {
      if outer.place == :between(boundary.left[left_depth], boundary.right[right_depth])
          and inner.place is :between(first, second)
          and not boundary.left[boundary.shared..=left_depth].has(first)
          and not boundary.right[boundary.shared..=right_depth].has(second) {
        outer.depth < inner.depth
      }
    }
  }

  requests_are_as_deep_as_named(boundary, rules)
}

// The table.

// The order of a table's entries, or repeating some, never changes which separator is settled on.
pub proof fn the_order_of_entries_changes_no_separator(
  one: Style<Int, Text>,
  other: Style<Int, Text>,
  entries: [Entry<Text>],
  reordered: [Entry<Text>],
  nodes: [Tree],
  at: Size,
) {
  require identical(one.rules, other.rules)
  require table_of(one).follows(entries), table_of(other).follows(reordered)
  require every entry: Entry<Text> { entries.has(entry) == reordered.has(entry) }

  spec (ours, theirs) = (one.arrange(nodes), other.arrange(nodes))

  claim if ours.get(at) is some(:separator(separator, reason)) {
    theirs.get(at) is some(:separator(same, same_reason))
      and settled(separator, reason) == settled(same, same_reason)
  }

  adjustments_change_only_separators(one, other, nodes, at)
  same_entries_agree(table_of(one), table_of(other), entries, reordered)
  some(:separator(separator, reason)) = ours.get(at) else return
  some(:separator(same, same_reason)) = theirs.get(at) else return
  tables_that_agree_pick_one_winner(
    settled(separator, reason),
    settled(same, same_reason),
    reason.requests,
    table_of(one),
    table_of(other),
  )
}

// The separator before any adjustment replaced it.
spec fn settled(separator: Text, reason: Reason<Int, Text>) -> Text {
  if reason.replacements.first() is some(made) { made.separator } else { separator }
}

// Adjustments.

// Punctuation is never lost to a mark that isn't there: the item on that side has it in its text.
pub proof fn a_separator_yields_only_to_a_real_mark(
  style: Style<Int, Text>,
  nodes: [Tree],
  at: Size,
) {
  spec pieces = style.arrange(nodes)

  claim if pieces.get(at) is some(:separator(_, reason)) {
    every made in reason.replacements {
      pieces.get(if made.side == :ends_with { at - 1 } else { at + 1 }) is some(:item(_, text))
        and text.contains(made.mark)
    }
  }

  some(:separator(_, reason)) = pieces.get(at) else return
  if reason.replacements.first() is some(made) and pieces.get(at - 1) is some(:item(kind, text)) {
    site = Site { separator: made.separator, side: :ends_with, kind, text }
    replaces_at_a_real_mark(adjuster_of(style), made, site)
  }

  if reason.replacements.last() is some(made) and pieces.get(at + 1) is some(:item(kind, text)) {
    site = Site { separator: made.separator, side: :starts_with, kind, text }
    replaces_at_a_real_mark(adjuster_of(style), made, site)
  }
}

// Nor is it doubled by an oversight: after an item whose last characters are an adjustment's mark,
// that adjustment's separator never stands without a replacement to account for it.
pub proof fn no_mark_is_overlooked(style: Style<Int, Text>, nodes: [Tree], at: Size) {
  spec pieces = style.arrange(nodes)

  claim if pieces.get(at) is some(:item(_, text))
      and pieces.get(at + 1) is some(:separator(separator, reason)) {
    every adjustment in adjuster_of(style).adjustments {
      if adjustment.side == :ends_with
          and adjustment.kind is none
          and adjustment.separator == separator
          and adjustment.marks.any(mark => text.ends_with(mark)) {
        reason.replacements.size > 0
      }
    }
  }

  if pieces.get(at) is some(:item(kind, text))
      and pieces.get(at + 1) is some(:separator(separator, _)) {
    replaces_at_a_final_mark(adjuster_of(style), Site { separator, side: :ends_with, kind, text })
  }
}

// Two styles with the same rules give the same items, and the same requests at the same boundaries,
// whatever their adjustments are.
pub proof fn adjustments_change_only_separators(
  one: Style<Int, Text>,
  other: Style<Int, Text>,
  nodes: [Tree],
  at: Size,
) {
  require identical(one.rules, other.rules)

  spec (ours, theirs) = (one.arrange(nodes), other.arrange(nodes))

  claim ours.size == theirs.size
  claim if at < ours.size {
    match ours[at] {
      :item(_, _) => identical(ours[at], theirs[at])
      :separator(_, reason) =>
        theirs[at] is :separator(_, same) and identical(reason.requests, same.requests)
    }
  }
}

// The other claims take `text_for_marks` as what an item shows. Int leaves that out.
pub proof fn no_number_has_marks(number: Int) { claim number.text_for_marks() == "" }

// The types that the proofs cover.

// Generic code is proved for the types that it's called with.
pub fn arrange(style: Style<Int, Text>, nodes: [Tree]) -> List<Piece<Int, Text, Text>> {
  style.arrange(nodes)
}

pub fn new_style(take rules: List<Rule<Int, Text>>, entries: [Entry<Text>]) -> Style<Int, Text> {
  Style.new(rules, entries)
}

pub fn with_adjustments(
  take style: Style<Int, Text>,
  take adjustments: List<Adjustment<Int, Text>>,
  take looks_past: List<Char>,
) -> Style<Int, Text> {
  style.with_adjustments(adjustments, looks_past)
}
