// Why there's always an heir, and why each comes from the best request.

part of contest

// The line has an heir, and each of its heirs comes from `origin`.
spec fn has_true_heirs<Separator: Owned + Key + Copy>(
  line: [Contender<Separator>],
  origin: Separator,
  steps: [Step<Separator>],
  meetings: Table<Separator>,
) -> Bool {
  opaque

  line.any(each => each.is_heir) and every each in line {
    if each.is_heir { comes_from(each.separator, origin, steps, meetings) }
  }
}

proof fn first_heirs<Kind: Owned, Separator: Owned + Key + Copy>(
  requests: [Request<Kind, Separator>],
  best: Int,
  meetings: Table<Separator>,
) {
  require 0 <= best < requests.size
  require every at, other in requests {
    (requests[best].depth, requests[best].rule) <= (other.depth, other.rule)
      and (at >= best or (requests[best].depth, requests[best].rule) < (other.depth, other.rule))
  }

  spec line = inherited(line_up(requests), meetings)

  claim has_true_heirs(line_up(requests), requests[best].wants, [], meetings)
  claim line.size == requests.size and every at, request in requests {
    identical(line[at], Contender {
      separator: request.wants,
      rank: (request.depth, request.rule),
      is_heir: at == best or meetings.absorbs(request.wants, requests[best].wants),
    })
  }
}

proof fn heirs_combine<Separator: Owned + Key + Copy>(
  line: [Contender<Separator>],
  i: Int,
  j: Int,
  into: Separator,
  origin: Separator,
  steps: [Step<Separator>],
  meetings: Table<Separator>,
) {
  require 0 <= i < j < line.size, has_true_heirs(line, origin, steps, meetings)

  spec next = line.without(j).with_item_at(i, line[i].joined(line[j], into))
  spec step = Step<Separator>.combines(line[i].separator, line[j].separator, into)

  claim has_true_heirs(next, origin, steps + [step], meetings)
}

// Absorbing and repeating leave an heir, and only ones that come from an earlier heir.
proof fn heirs_succeed<Separator: Owned + Key + Copy>(
  line: [Contender<Separator>],
  origin: Separator,
  steps: [Step<Separator>],
  later: [Step<Separator>],
  meetings: Table<Separator>,
) {
  require has_true_heirs(line, origin, steps, meetings), steps.is_prefix_of(later)

  claim has_true_heirs(tidied(inherited(line, meetings), meetings), origin, later, meetings)

  all = inherited(line, meetings)
  left = unabsorbed(all, all, meetings)
  comes_from_stays(origin, steps, later, meetings)
  comes_from_by_absorbing(origin, later, meetings)
  prove every each in all {
    if each.is_heir { comes_from(each.separator, origin, later, meetings) }
  }

  heir = line.find_where(each => each.is_heir) else return
  top = strongest_over(all, heir, all.size, meetings)
  prove all[top].is_heir and not is_absorbed(all[top].separator, all, meetings)
  merged_keeps_heirs(left, meetings)
  prove has_heir(left, all[top].separator) and has_heir(merged(left, meetings), all[top].separator)
  prove every each in merged(left, meetings) {
    if each.is_heir { comes_from(each.separator, origin, later, meetings) }
  } by {
    prove has_heir(merged(left, meetings), each.separator)
  }
}

// Finds one that's the contender at `start` or absorbs it, and that none of the first few absorbs.
spec fn strongest_over<Separator: Owned + Key + Copy>(
  line: [Contender<Separator>],
  start: Int,
  few: Int,
  meetings: Table<Separator>,
) -> Int {
  require 0 <= start < line.size, 0 <= few <= line.size
  decreases few

  claim 0 <= result < line.size
    and (result == start or meetings.absorbs(line[result].separator, line[start].separator))
    and every at in 0..few {
      not meetings.absorbs(line[at].separator, line[result].separator)
    }

  if few == 0 { return start }
  top = strongest_over(line, start, few - 1, meetings)
  if meetings.absorbs(line[few - 1].separator, line[top].separator) { few - 1 } else { top }
}

spec fn has_heir<Separator: Owned + Key + Copy>(
  line: [Contender<Separator>],
  s: Separator,
) -> Bool {
  line.any(each => each.is_heir and each.separator == s)
}

proof fn merged_keeps_heirs<Separator: Owned + Key + Copy>(
  line: [Contender<Separator>],
  meetings: Table<Separator>,
) {
  claim every s: Separator { has_heir(merged(line, meetings), s) == has_heir(line, s) }

  if line.size > 0 { merged_keeps_heirs(line[..line.size - 1], meetings) }
}

proof fn comes_from_stays<Separator: Owned + Key + Copy>(
  origin: Separator,
  steps: [Step<Separator>],
  later: [Step<Separator>],
  meetings: Table<Separator>,
) {
  require steps.is_prefix_of(later)

  claim every s: Separator {
    if comes_from(s, origin, steps, meetings) { comes_from(s, origin, later, meetings) }
  }

  if steps.size < later.size {
    comes_from_stays(origin, steps, later[..later.size - 1], meetings)
  }
}

proof fn comes_from_by_absorbing<Separator: Owned + Key + Copy>(
  origin: Separator,
  steps: [Step<Separator>],
  meetings: Table<Separator>,
) {
  claim every strong: Separator, weak: Separator {
    if comes_from(weak, origin, steps, meetings) and meetings.absorbs(strong, weak) {
      comes_from(strong, origin, steps, meetings)
    }
  }

  if steps.size > 0 {
    comes_from_by_absorbing(origin, steps[..steps.size - 1], meetings)
  }
}
