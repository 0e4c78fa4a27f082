// This file is only here for its proofs, and the package's users can't import it.

import ./core/adjustments { Adjustment }
import ./core/meetings { Entry }
import ./core/rules { Ask, Boundary, Request, Rule, asks_are_exact, asks_in, requests_at }
import ./core/style { Piece, Style }
import ./core/tree { Content, Node, is_empty, marks_of }

type Tree = Node<Int, Text>

// Whether `after` is `before` with one more piece, which is empty. `path` has the index of each
// group on the way down to it, and then its own.
spec fn adds_empty_at(before: [Tree], after: [Tree], path: [Int]) -> Bool {
  decreases path.size

  at = path.first() else return false
  if not (0 <= at < after.size) { return false }
  if path.size == 1 {
    return is_empty(after[at]) and identical(before, after.without(at))
  }

  before.size == after.size
    and identical(before.without(at), after.without(at))
    and before[at] is :group(kind, children)
    and after[at] is :group(same_kind, more_children)
    and kind == same_kind
    and adds_empty_at(children, more_children, path[1..])
}

pub proof fn an_empty_piece_changes_nothing(
  style: Style<Int, Text>,
  before: [Tree],
  after: [Tree],
  path: [Int],
) {
  require adds_empty_at(before, after, path)

  claim identical(style.arrange(before), style.arrange(after))

  marks_stay(before, after, path)
}

proof fn marks_stay(before: [Tree], after: [Tree], path: [Int]) {
  require adds_empty_at(before, after, path)
  decreases path.size

  claim identical(before.flat_map(node => marks_of(node)), after.flat_map(node => marks_of(node)))

  at = path[0]
  split_marks(after, at)
  if path.size == 1 {
    empty_has_no_marks(after[at])
  } else {
    split_marks(before, at)
    prove identical(before[..at], after[..at]) and identical(before[at + 1..], after[at + 1..])
    if before[at] is :group(_, children) and after[at] is :group(_, more_children) {
      marks_stay(children, more_children, path[1..])
    }
  }
}

proof fn split_marks(nodes: [Tree], at: Int) {
  require 0 <= at < nodes.size

  claim identical(
    nodes.flat_map(node => marks_of(node)),
    nodes[..at].flat_map(node => marks_of(node))
      + marks_of(nodes[at])
      + nodes[at + 1..].flat_map(node => marks_of(node)),
  )
}

proof fn empty_has_no_marks(node: Tree) {
  claim if is_empty(node) { marks_of(node).size == 0 }

  if node is :group(_, children) {
    prove every child in children {
      if is_empty(child) { marks_of(child).size == 0 }
    } by {
      empty_has_no_marks(child)
    }
  }
}

// A request between two groups outranks one between kinds that are found only inside both of them,
// in whichever order the rules come. The groups are at `left_depth` and `right_depth`.
pub proof fn groups_outrank_their_contents(
  boundary: Boundary<Int>,
  rules: [Rule<Int, Text>],
  left_depth: Int,
  right_depth: Int,
) {
  require boundary.shared <= left_depth < boundary.left.size
  require boundary.shared <= right_depth < boundary.right.size

  spec requests = requests_at(boundary, rules)

  claim every outer in requests {
    every inner in requests {
      if outer.place == :between(boundary.left[left_depth], boundary.right[right_depth])
          and inner.place is :between(first, second)
          and not boundary.left[boundary.shared..=left_depth].has(first)
          and not boundary.right[boundary.shared..=right_depth].has(second) {
        outer.depth < inner.depth
      }
    }
  }

  prove every request in requests { is_as_deep_as_named(request, boundary) } by {
    ask = Ask { rule: request.rule, depth: request.depth }
    asks_are_exact(boundary.gap(), rules, ask)
  }
}

// A request between two kinds is at the first depth where either of them touches the boundary.
spec fn is_as_deep_as_named(request: Request<Int, Text>, boundary: Boundary<Int>) -> Bool {
  :between(first, second) = request.place else return true
  Boundary { left, right, shared } = boundary
  shared <= request.depth < min(left.size, right.size)
    and (left[request.depth] == first or right[request.depth] == second)
    and every level in shared..request.depth { left[level] != first and right[level] != second }
}

// The other claims take `has_content` as the meaning of empty, so they'd hold even if it dropped
// real items. This also covers a user's type that leaves `has_content` out, as Int does.
pub proof fn no_number_is_empty(number: Int) { claim number.has_content() }

// Generic code is proved for the types that it's called with.
pub fn arrange(style: Style<Int, Text>, nodes: [Tree]) -> List<Piece<Int, Text, Text>> {
  style.arrange(nodes)
}

pub fn new_style(take rules: List<Rule<Int, Text>>, entries: [Entry<Text>]) -> Style<Int, Text> {
  Style.new(rules, entries)
}

pub fn with_adjustments(
  take style: Style<Int, Text>,
  take adjustments: List<Adjustment<Int, Text>>,
  take looks_past: List<Char>,
) -> Style<Int, Text> {
  style.with_adjustments(adjustments, looks_past)
}
