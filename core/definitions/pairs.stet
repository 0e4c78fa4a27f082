// Where the last two children of a group meet, as "A list of names" in README.md has it.

part of pairs

// For each item with content in these nodes, the pair that meets just before it. The nodes are the
// first children of a group, or all of them if `is_whole`. Nothing here is before their first item.
pub spec fn pairs_of<Kind: Owned, Value: Owned + Content>(
  nodes: [Node<Kind, Value>],
  is_whole: Bool,
) -> [Pair] {
  claim (result.size == 0) == nodes.all(node => is_empty(node))
  claim result.size == 0 or result[0] == :other

  last = nodes.last() else return []
  earlier = nodes[..nodes.size - 1]
  if is_empty(last) { return pairs_of(earlier, is_whole) }

  within: [Pair] = if last is :group(_, children) {
    pairs_of(children, is_whole: true)
  } else {
    [:other]
  }

  count = nodes.count(node => not is_empty(node))
  pairs_of(earlier, is_whole: false)
    + if is_whole and count >= 2 {
      within.with_item_at(0, if count == 2 { :only } else { :last_of_several })
    } else {
      within
    }
}
