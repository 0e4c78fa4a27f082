// Why an empty piece leaves a tree's tokens as they were.

part of proved

proof fn tokens_stay(before: [Tree], after: [Tree], path: [Int]) {
  require adds_empty_at(before, after, path)
  decreases path.size

  claim identical(before.flat_map(node => tokens_of(node)), after.flat_map(node => tokens_of(node)))

  at = path[0]
  split_tokens(after, at)
  if path.size == 1 {
    only_empty_has_no_tokens(after[at])
  } else {
    split_tokens(before, at)
    prove identical(before[..at], after[..at]) and identical(before[at + 1..], after[at + 1..])
    if before[at] is :group(_, children) and after[at] is :group(_, more_children) {
      tokens_stay(children, more_children, path[1..])
    }
  }
}

proof fn split_tokens(nodes: [Tree], at: Int) {
  require 0 <= at < nodes.size

  claim identical(
    nodes.flat_map(node => tokens_of(node)),
    nodes[..at].flat_map(node => tokens_of(node))
      + tokens_of(nodes[at])
      + nodes[at + 1..].flat_map(node => tokens_of(node)),
  )
}
