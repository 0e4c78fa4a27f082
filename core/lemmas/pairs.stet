// Why one pass over the tokens finds the pairs of the tree.

part of pairs

// A Tally, as a proof sees it.
spec data Count { children: Int = 0, latest_start: Int = 0 }

spec fn Tally.count(self) -> Count { Count { children: @children, latest_start: @latest_start } }

// What `find_pairs` returns, or none if it meets a stray `close` or a last child with no item.
pub spec fn pairs_in<Kind: Owned, Value: Owned>(tokens: [Token<Kind, Value>]) -> List<Pair>? {
  finished(tokens, [], Count {}, [])
}

// The same, if it goes on from here with these tokens left to read.
spec fn finished<Kind: Owned, Value: Owned>(
  tokens: [Token<Kind, Value>],
  pairs: [Pair],
  count: Count,
  outer: [Count],
) -> List<Pair>? {
  first = tokens.first() else return ended(pairs, count)
  one_more = Count { children: count.children + 1, latest_start: pairs.size }
  match first {
    :open(_) => finished(tokens[1..], pairs, Count {}, outer + [one_more])
    :item(_, _) => finished(tokens[1..], pairs + [Pair.other], one_more, outer)
    :close => {
      around = try outer.last()
      finished(tokens[1..], try ended(pairs, count), around, outer[..outer.size - 1])
    }
  }
}

spec fn ended(pairs: [Pair], count: Count) -> List<Pair>? {
  if count.children < 2 { return pairs }
  if not (0 <= count.latest_start < pairs.size) { return none }
  pairs.with_item_at(count.latest_start, if count.children == 2 { :only } else { :last_of_several })
}

// The count once these children of a group are read, if `start` items come before the group.
spec fn count_after<Kind: Owned, Value: Owned + Content>(
  nodes: [Node<Kind, Value>],
  start: Int,
) -> Count {
  claim result.children == nodes.count(node => not is_empty(node))

  last = nodes.last() else return Count {}
  earlier = nodes[..nodes.size - 1]
  before = count_after(earlier, start)
  if is_empty(last) { return before }
  Count {
    children: before.children + 1,
    latest_start: start + pairs_of(earlier, is_whole: false).size,
  }
}

pub proof fn tokens_keep_pairs<Kind: Owned + Copy, Value: Owned + Copy + Content>(
  nodes: [Node<Kind, Value>],
) {
  claim pairs_in(nodes.flat_map(node => tokens_of(node))) is some(found)
    and found == pairs_of(nodes, is_whole: true)

  reading_children(nodes, [], [], [])
  ending_a_group(nodes, [])
}

proof fn ending_a_group<Kind: Owned, Value: Owned + Content>(
  nodes: [Node<Kind, Value>],
  before: [Pair],
) {
  claim ended(before + pairs_of(nodes, is_whole: false), count_after(nodes, before.size))
      is some(pairs)
    and pairs == before + pairs_of(nodes, is_whole: true)

  if nodes.size > 0 { ending_a_group(nodes[..nodes.size - 1], before) }
}

// The tokens of a group's first children add their pairs, and leave the same groups open.
proof fn reading_children<Kind: Owned + Copy, Value: Owned + Copy + Content>(
  nodes: [Node<Kind, Value>],
  rest: [Token<Kind, Value>],
  before: [Pair],
  outer: [Count],
) {
  claim finished(nodes.flat_map(node => tokens_of(node)) + rest, before, Count {}, outer)
    == finished(
      rest,
      before + pairs_of(nodes, is_whole: false),
      count_after(nodes, before.size),
      outer,
    )

  last = nodes.last() else return
  earlier = nodes[..nodes.size - 1]
  reading_children(earlier, tokens_of(last) + rest, before, outer)
  only_empty_has_no_tokens(last)
  prove identical(
    nodes.flat_map(node => tokens_of(node)) + rest,
    earlier.flat_map(node => tokens_of(node)) + (tokens_of(last) + rest),
  )

  if last is :group(_, children) and not is_empty(last) {
    middle = before + pairs_of(earlier, is_whole: false)
    closing = [Token<Kind, Value>.close] + rest
    reading_children(children, closing, middle, outer + [count_after(nodes, before.size)])
    ending_a_group(children, middle)
    prove identical(
      (tokens_of(last) + rest)[1..],
      children.flat_map(node => tokens_of(node)) + closing,
    )
  }
}

pub proof fn each_spot_has_a_pair<Kind: Owned + Copy, Value: Owned + Copy + Content>(
  nodes: [Node<Kind, Value>],
  is_whole: Bool,
  groups: [Kind],
  shared: Int,
) {
  claim pairs_of(nodes, is_whole).size == spots_of(nodes, groups, shared).size

  last = nodes.last() else return
  earlier = nodes[..nodes.size - 1]
  each_spot_has_a_pair(earlier, is_whole and is_empty(last), groups, shared)
  if last is :group(kind, children) {
    common = if spots_of(earlier, groups, shared).size == 0 { shared } else { groups.size }
    each_spot_has_a_pair(children, is_whole: true, groups: groups + [kind], shared: common)
  }
}
