// Why the rules between the last two ask where proved.stet says that they do.

part of proved

// The gap at which piece `at` of the output stands.
spec fn gap_at(nodes: [Tree], pieces: [Piece<Int, Text, Text>], at: Int) -> Gap<Int> {
  items = pieces[..at].count(piece => piece is :item(_, _))
  gap_after(spots_of(nodes, [], 0), pairs_of(nodes, is_whole: true), items)
}

// A separator in the output has just the requests that the rules make at its gap.
proof fn requests_are_the_gaps(style: Style<Int, Text>, nodes: [Tree], at: Size) {
  spec pieces = style.arrange(nodes)

  claim if pieces.get(at) is some(:separator(_, reason)) {
    asks_in(reason.requests) == asks_at(gap_at(nodes, pieces, at), style.rules)
  }

  if at >= pieces.size { return }
  each_spot_has_a_pair(nodes, is_whole: true, groups: [], shared: 0)
  a_separator_has_its_gaps_asks(
    pieces,
    spots_of(nodes, [], 0),
    pairs_of(nodes, is_whole: true),
    style.rules,
    at,
  )
}

proof fn asks_once_at_a_pair(
  requests: [Request<Int, Text>],
  gap: Gap<Int>,
  rules: [Rule<Int, Text>],
  rule: Size,
) {
  require asks_in(requests) == asks_at(gap, rules)
  require rule < rules.size and rules[rule].place is :between_last_two

  claim requests.count(request => request.rule == rule) <= if gap.pair == :other { 0 } else { 1 }

  prove every request in requests { request.rule != rule or request.depth == gap.shared } by {
    asks_are_exact(gap, rules, Ask { rule, depth: request.depth })
  }

  asks_are_exact(gap, rules, Ask { rule, depth: gap.shared })
}

proof fn asks_at_every_only_pair(
  requests: [Request<Int, Text>],
  gap: Gap<Int>,
  rules: [Rule<Int, Text>],
  only: Size,
  last: Size,
) {
  require asks_in(requests) == asks_at(gap, rules), are_twins(rules, only, last)

  claim if requests.any(request => request.rule == only) {
    requests.any(request => request.rule == last)
  }

  asked = requests.first_where(request => request.rule == only) else return
  asks_are_exact(gap, rules, Ask { rule: only, depth: asked.depth })
  asks_are_exact(gap, rules, Ask { rule: last, depth: asked.depth })
  prove asks_in(requests).has(Ask { rule: only, depth: asked.depth })
  prove asks_in(requests).has(Ask { rule: last, depth: asked.depth })
}

proof fn each_item_has_a_pair(nodes: [Tree], is_whole: Bool) {
  claim pairs_of(nodes, is_whole).size == item_count(nodes)

  last = nodes.last() else return
  each_item_has_a_pair(nodes[..nodes.size - 1], is_whole and is_empty(last))
  if last is :group(_, children) { each_item_has_a_pair(children, is_whole: true) }
}

proof fn only_the_last_has_a_pair(nodes: [Tree], path: [Int], child: Int, is_whole: Bool) {
  require follows_a_sibling(children_at(nodes, path), child)
  decreases (path.size, nodes.size)

  spec pairs = pairs_of(nodes, is_whole)
  spec items = items_before(nodes, path, child)
  spec is_last = children_at(nodes, path)[child + 1..].all(later => is_empty(later))

  claim 0 < items < pairs.size
    and (pairs[items] == :other or (is_last and (is_whole or path.size > 0)))

  last = nodes.last() else return
  earlier = nodes[..nodes.size - 1]
  each_item_has_a_pair(earlier, is_whole: false)
  if (path.first() else child) < earlier.size {
    only_the_last_has_a_pair(earlier, path, child, is_whole and is_empty(last))
  } else if path.size > 0 and last is :group(_, children) {
    only_the_last_has_a_pair(children, path[1..], child, is_whole: true)
  }
}
