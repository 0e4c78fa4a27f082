// Why there's always a stand-in, and why each comes from the best request.

part of contest

// The line has a stand-in, and each of its stand-ins comes from `origin`.
spec fn has_true_stand_ins<Separator: Owned + Key + Copy>(
  line: [Contender<Separator>],
  origin: Separator,
  steps: [Step<Separator>],
  table: Table<Separator>,
) -> Bool {
  opaque

  line.any(each => each.stands_for_best) and every each in line {
    if each.stands_for_best { comes_from(each.separator, origin, steps, table) }
  }
}

proof fn first_stand_ins<Kind: Owned, Separator: Owned + Key + Copy>(
  requests: [Request<Kind, Separator>],
  best: Int,
  table: Table<Separator>,
) {
  require 0 <= best < requests.size
  require every at, other in requests {
    (requests[best].depth, requests[best].rule) <= (other.depth, other.rule)
      and (at >= best or (requests[best].depth, requests[best].rule) < (other.depth, other.rule))
  }

  spec line = inherited(line_up(requests), table)

  claim has_true_stand_ins(line_up(requests), requests[best].wants, [], table)
  claim line.size == requests.size and every at, request in requests {
    identical(line[at], Contender {
      separator: request.wants,
      rank: (request.depth, request.rule),
      stands_for_best: at == best or table.absorbs(request.wants, requests[best].wants),
    })
  }
}

proof fn stand_ins_combine<Separator: Owned + Key + Copy>(
  line: [Contender<Separator>],
  i: Int,
  j: Int,
  into: Separator,
  origin: Separator,
  steps: [Step<Separator>],
  table: Table<Separator>,
) {
  require 0 <= i < j < line.size, has_true_stand_ins(line, origin, steps, table)

  spec next = line.without(j).with_item_at(i, line[i].joined(line[j], into))
  spec step = Step<Separator>.combines(line[i].separator, line[j].separator, into)

  claim has_true_stand_ins(next, origin, steps + [step], table)
}

// Absorbing and repeating leave a stand-in, and only ones that come from an earlier stand-in.
proof fn stand_ins_succeed<Separator: Owned + Key + Copy>(
  line: [Contender<Separator>],
  origin: Separator,
  steps: [Step<Separator>],
  later: [Step<Separator>],
  table: Table<Separator>,
) {
  require has_true_stand_ins(line, origin, steps, table), steps.is_prefix_of(later)

  claim has_true_stand_ins(tidied(inherited(line, table), table), origin, later, table)

  all = inherited(line, table)
  left = unabsorbed(all, all, table)
  comes_from_stays(origin, steps, later, table)
  comes_from_by_absorbing(origin, later, table)
  prove every each in all {
    if each.stands_for_best { comes_from(each.separator, origin, later, table) }
  }

  stand_in = line.find_where(each => each.stands_for_best) else return
  top = strongest_over(all, stand_in, all.size, table)
  prove all[top].stands_for_best and not is_absorbed(all[top].separator, all, table)
  merged_keeps_stand_ins(left, table)
  prove has_stand_in(left, all[top].separator)
    and has_stand_in(merged(left, table), all[top].separator)
  prove every each in merged(left, table) {
    if each.stands_for_best { comes_from(each.separator, origin, later, table) }
  } by {
    prove has_stand_in(merged(left, table), each.separator)
  }
}

// Finds one that's the contender at `start` or absorbs it, and that none of the first few absorbs.
spec fn strongest_over<Separator: Owned + Key + Copy>(
  line: [Contender<Separator>],
  start: Int,
  few: Int,
  table: Table<Separator>,
) -> Int {
  require 0 <= start < line.size, 0 <= few <= line.size
  decreases few

  claim 0 <= result < line.size
    and (result == start or table.absorbs(line[result].separator, line[start].separator))
    and every at in 0..few {
      not table.absorbs(line[at].separator, line[result].separator)
    }

  if few == 0 { return start }
  top = strongest_over(line, start, few - 1, table)
  if table.absorbs(line[few - 1].separator, line[top].separator) { few - 1 } else { top }
}

spec fn has_stand_in<Separator: Owned + Key + Copy>(
  line: [Contender<Separator>],
  s: Separator,
) -> Bool {
  line.any(each => each.stands_for_best and each.separator == s)
}

proof fn merged_keeps_stand_ins<Separator: Owned + Key + Copy>(
  line: [Contender<Separator>],
  table: Table<Separator>,
) {
  claim every s: Separator {
    has_stand_in(merged(line, table), s) == has_stand_in(line, s)
  }

  if line.size > 0 { merged_keeps_stand_ins(line[..line.size - 1], table) }
}

proof fn comes_from_stays<Separator: Owned + Key + Copy>(
  origin: Separator,
  steps: [Step<Separator>],
  later: [Step<Separator>],
  table: Table<Separator>,
) {
  require steps.is_prefix_of(later)

  claim every s: Separator {
    if comes_from(s, origin, steps, table) { comes_from(s, origin, later, table) }
  }

  if steps.size < later.size {
    comes_from_stays(origin, steps, later[..later.size - 1], table)
  }
}

proof fn comes_from_by_absorbing<Separator: Owned + Key + Copy>(
  origin: Separator,
  steps: [Step<Separator>],
  table: Table<Separator>,
) {
  claim every strong: Separator, weak: Separator {
    if comes_from(weak, origin, steps, table) and table.absorbs(strong, weak) {
      comes_from(strong, origin, steps, table)
    }
  }

  if steps.size > 0 {
    comes_from_by_absorbing(origin, steps[..steps.size - 1], table)
  }
}
