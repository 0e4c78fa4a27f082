// How the pairs bear on the outline that the rules call for.

part of style

proof fn pairs_can_be_skipped<Kind: Owned + Copy + Equal, Separator: Owned + Copy, Value: Owned + Copy>(
  spots: [Spot<Kind, Value>],
  pairs: [Pair],
  rules: [Rule<Kind, Separator>],
) {
  claim if not rules.any(rule => rule.place is :between_last_two | :between_only_two) {
    identical(wanted_up_to_last(spots, [], rules), wanted_up_to_last(spots, pairs, rules))
  }

  last = spots.last() else return
  earlier = spots[..spots.size - 1]
  pairs_can_be_skipped(earlier, pairs, rules)
  gap = Gap { left: last_path(earlier), right: last_path(spots), shared: last.shared }
  other_rules_ignore_the_pair(gap, pairs.get(earlier.size) else :other, rules)
}
