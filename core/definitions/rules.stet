// What the rules ask for at a boundary. These follow the tables under "Rules" in README.md and its
// table of depths, and call none of the code.

part of rules

// A Boundary, as a proof sees it.
pub spec data Gap<Kind: Owned> {
  left: List<Kind>,
  right: List<Kind>,
  shared: Int,
  pair: Pair = :other,
}

pub spec fn Boundary.gap<Kind: Owned + Copy>(self) -> Gap<Kind> {
  Gap { left: @left, right: @right, shared: @shared, pair: @pair }
}

// A request, by the index of its rule and its depth.
pub spec data Ask { rule: Int, depth: Int }

pub spec fn asks_in<Kind: Owned, Separator: Owned>(requests: [Request<Kind, Separator>]) -> [Ask] {
  requests.map(request => Ask { rule: request.rule, depth: request.depth })
}

// All that the rules ask for at a gap, in reading order.
pub spec fn asks_at<Kind: Owned + Copy + Equal, Separator: Owned + Copy>(
  gap: Gap<Kind>,
  rules: [Rule<Kind, Separator>],
) -> [Ask] {
  opaque

  asks_after(gap, rules, gap.shared)
    + asks_of(gap, rules, :middle, gap.shared)
    + asks_before(gap, rules, gap.right.size)
}

// After what ends at the gap, from the item out to `depth`.
spec fn asks_after<Kind: Owned + Copy + Equal, Separator: Owned + Copy>(
  gap: Gap<Kind>,
  rules: [Rule<Kind, Separator>],
  depth: Int,
) -> [Ask] {
  decreases gap.left.size - depth

  if depth >= gap.left.size { return [] }
  asks_after(gap, rules, depth + 1) + asks_of(gap, rules, :left, depth)
}

// Before what starts at the gap, from the outside in, and stopping short of `depth`.
spec fn asks_before<Kind: Owned + Copy + Equal, Separator: Owned + Copy>(
  gap: Gap<Kind>,
  rules: [Rule<Kind, Separator>],
  depth: Int,
) -> [Ask] {
  decreases depth - gap.shared

  if depth <= gap.shared { return [] }
  asks_before(gap, rules, depth - 1) + asks_of(gap, rules, :right, depth - 1)
}

// In one zone and at one depth, in the order of the rules.
spec fn asks_of<Kind: Owned + Copy + Equal, Separator: Owned + Copy>(
  gap: Gap<Kind>,
  rules: [Rule<Kind, Separator>],
  zone: Zone,
  depth: Int,
) -> [Ask] {
  last = rules.last() else return []
  earlier = asks_of(gap, rules[..rules.size - 1], zone, depth)
  if last.zone() == zone and last.asks(gap, depth) {
    earlier + [Ask { rule: rules.size - 1, depth: last.ranks_at(gap, depth) }]
  } else {
    earlier
  }
}

spec fn Rule.zone(self) -> Zone {
  match @place {
    :after(_) => :left
    :between(_, _) | :between_any | :between_last_two | :between_only_two => :middle
    :before(_) => :right
  }
}

// Whether the rule asks at this gap, for something that has `depth` groups around it.
spec fn Rule.asks<Kind: Owned + Copy + Equal, Separator: Owned>(
  self,
  gap: Gap<Kind>,
  depth: Int,
) -> Bool {
  is_between_two = gap.left.size > 0 and gap.right.size > 0 and depth == gap.shared
  match @place {
    :after(kind) => @finds(kind, gap, gap.left, depth) and @allows(gap.left, depth)
    :before(kind) => @finds(kind, gap, gap.right, depth) and @allows(gap.right, depth)
    :between(first, second) => is_between_two
      and (any level in 0..gap.left.size { @finds(first, gap, gap.left, level) })
      and (any level in 0..gap.right.size { @finds(second, gap, gap.right, level) })
      and @allows(gap.left, depth)
    :between_any => is_between_two and @allows(gap.left, depth)
    :between_last_two => is_between_two and gap.pair != :other and @allows(gap.left, depth)
    :between_only_two => is_between_two and gap.pair == :only and @allows(gap.left, depth)
  }
}

// The depth of the request that the rule makes, if it asks at `depth`. Between two kinds, that's
// the first on the way in at which it finds either of them.
spec fn Rule.ranks_at<Kind: Owned + Copy + Equal, Separator: Owned>(
  self,
  gap: Gap<Kind>,
  depth: Int,
) -> Int {
  decreases gap.left.size - depth

  claim result >= depth
  claim if @place is :between(first, second) {
    (result >= gap.left.size
        or @finds(first, gap, gap.left, result)
        or @finds(second, gap, gap.right, result))
      and every level in depth..result {
        not (@finds(first, gap, gap.left, level) or @finds(second, gap, gap.right, level))
      }
  }

  :between(first, second) = @place else return depth
  is_found = @finds(first, gap, gap.left, depth) or @finds(second, gap, gap.right, depth)
  if is_found or depth >= gap.left.size { depth } else { @ranks_at(gap, depth + 1) }
}

// Whether what's at this depth of `path` is of that kind, touches the gap, and is within reach.
spec fn Rule.finds<Kind: Owned + Copy + Equal, Separator: Owned>(
  self,
  kind: Kind,
  gap: Gap<Kind>,
  path: [Kind],
  depth: Int,
) -> Bool {
  is_inner = gap.left.size > 0 and gap.right.size > 0
  0 <= gap.shared <= depth < path.size
    and path[depth] == kind
    and (is_inner or @reach == :ends)
    and (depth == gap.shared or @reach != :siblings)
}

// Whether `parent`, `inside` and `depth` hold of the first groups of `path`.
spec fn Rule.allows<Kind: Owned + Copy + Equal, Separator: Owned>(
  self,
  path: [Kind],
  groups: Int,
) -> Bool {
  0 <= groups <= path.size
    and (if @depth is some(wanted) { groups == wanted } else { true })
    and (if @parent is some(kind) { groups > 0 and path[groups - 1] == kind } else { true })
    and (if @inside is some(kind) {
      any level in 0..groups { path[level] == kind }
    } else {
      true
    })
}

// Whether some rule asks between any two items, wherever they are.
pub spec fn has_fallback<Kind: Owned, Separator: Owned>(rules: [Rule<Kind, Separator>]) -> Bool {
  rules.any(rule => is_fallback(rule))
}

spec fn is_fallback<Kind: Owned, Separator: Owned>(rule: Rule<Kind, Separator>) -> Bool {
  rule.place is :between_any and rule.parent is none and rule.inside is none and rule.depth is none
}

// Whether the request repeats the rule that it names, and that rule may ask at an end if this is
// one.
pub spec fn Request.is_from<Kind: Owned, Separator: Owned>(
  self,
  rules: [Rule<Kind, Separator>],
  at_end: Bool,
) -> Bool {
  rules.get(@rule) is some(rule)
    and identical(@place, rule.place)
    and identical(@wants, rule.wants)
    and (not at_end or rule.reach == :ends)
}
