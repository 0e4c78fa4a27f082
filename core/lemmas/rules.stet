// Why the code finds just the requests that `Rule.asks` defines.

part of rules

// A gap has one request for each rule and depth at which that rule asks, and no others. Each has
// the depth that `Rule.ranks_at` gives.
pub proof fn asks_are_exact<Kind: Owned + Copy + Equal, Separator: Owned + Copy>(
  gap: Gap<Kind>,
  rules: [Rule<Kind, Separator>],
  ask: Ask,
) {
  claim asks_at(gap, rules).count_of(ask)
    == if rules.get(ask.rule) is some(rule) and rule.requests(gap, ask.depth) { 1 } else { 0 }

  count_after(gap, rules, ask, gap.shared)
  count_at_level(gap, rules, ask, :middle, gap.shared)
  count_before(gap, rules, ask, gap.right.size)
}

// Whether the rule makes a request of this depth.
spec fn Rule.requests<Kind: Owned + Copy + Equal, Separator: Owned>(
  self,
  gap: Gap<Kind>,
  depth: Int,
) -> Bool {
  level = asking_level(gap, @zone(), depth)
  @asks(gap, level) and @ranks_at(gap, level) == depth
}

// Where a request of this depth was made.
spec fn asking_level<Kind: Owned>(gap: Gap<Kind>, zone: Zone, depth: Int) -> Int {
  if zone == :middle { gap.shared } else { depth }
}

spec fn is_asked<Kind: Owned + Copy + Equal, Separator: Owned + Copy>(
  gap: Gap<Kind>,
  rules: [Rule<Kind, Separator>],
  ask: Ask,
  zone: Zone,
) -> Bool {
  rules.get(ask.rule) is some(rule) and rule.zone() == zone and rule.requests(gap, ask.depth)
}

proof fn count_at_level<Kind: Owned + Copy + Equal, Separator: Owned + Copy>(
  gap: Gap<Kind>,
  rules: [Rule<Kind, Separator>],
  ask: Ask,
  zone: Zone,
  depth: Int,
) {
  claim asks_of(gap, rules, zone, depth).count_of(ask)
    == if asking_level(gap, zone, ask.depth) == depth and is_asked(gap, rules, ask, zone) {
      1
    } else {
      0
    }

  if rules.size > 0 {
    count_at_level(gap, rules[..rules.size - 1], ask, zone, depth)
  }
}

proof fn count_after<Kind: Owned + Copy + Equal, Separator: Owned + Copy>(
  gap: Gap<Kind>,
  rules: [Rule<Kind, Separator>],
  ask: Ask,
  depth: Int,
) {
  decreases gap.left.size - depth

  claim asks_after(gap, rules, depth).count_of(ask)
    == if depth <= ask.depth < gap.left.size and is_asked(gap, rules, ask, :left) { 1 } else { 0 }

  if depth < gap.left.size {
    count_after(gap, rules, ask, depth + 1)
    count_at_level(gap, rules, ask, :left, depth)
  }
}

proof fn count_before<Kind: Owned + Copy + Equal, Separator: Owned + Copy>(
  gap: Gap<Kind>,
  rules: [Rule<Kind, Separator>],
  ask: Ask,
  depth: Int,
) {
  decreases depth - gap.shared

  claim asks_before(gap, rules, depth).count_of(ask)
    == if gap.shared <= ask.depth < depth and is_asked(gap, rules, ask, :right) { 1 } else { 0 }

  if depth > gap.shared {
    count_before(gap, rules, ask, depth - 1)
    count_at_level(gap, rules, ask, :right, depth - 1)
  }
}

pub proof fn other_rules_ignore_the_pair<Kind: Owned + Copy + Equal, Separator: Owned + Copy>(
  gap: Gap<Kind>,
  rules: [Rule<Kind, Separator>],
) {
  claim if not rules.any(rule => rule.place is :between_last_two | :between_only_two) {
    every pair: Pair { asks_at(gap, rules) == asks_at(Gap { ..gap, pair }, rules) }
  }
}
