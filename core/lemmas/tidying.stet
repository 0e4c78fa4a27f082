// Why admitting requests one at a time leaves what the README's steps do, which look at them all.

part of contest

spec fn inserted<Separator: Owned + Key + Copy>(
  line: [Contender<Separator>],
  at: Int,
  newcomer: Contender<Separator>,
) -> [Contender<Separator>] {
  if 0 <= at <= line.size { line[..at] + [newcomer] + line[at..] } else { line }
}

// Nothing in the line is absorbed or repeated.
spec fn is_tidy<Separator: Owned + Key + Copy>(
  line: [Contender<Separator>],
  table: Table<Separator>,
) -> Bool {
  opaque

  has_no_repeat(line, table) and every a in line {
    every b in line { not table.absorbs(a.separator, b.separator) }
  }
}

spec fn has_no_repeat<Separator: Owned + Key + Copy>(
  line: [Contender<Separator>],
  table: Table<Separator>,
) -> Bool {
  every s: Separator {
    table.combination(s, s) is not none or line.count(each => each.separator == s) <= 1
  }
}

// The contenders are the line when tidied, and absorb all that the whole line does.
spec fn sums_up<Separator: Owned + Key + Copy>(
  contenders: [Contender<Separator>],
  line: [Contender<Separator>],
  table: Table<Separator>,
) -> Bool {
  opaque

  identical(contenders, tidied(line, table)) and every s: Separator {
    is_absorbed(s, contenders, table) == is_absorbed(s, line, table)
  }
}

proof fn stays_tidy<Separator: Owned + Key + Copy>(
  line: [Contender<Separator>],
  at: Int,
  table: Table<Separator>,
) {
  require is_tidy(line, table), 0 <= at < line.size

  claim is_tidy(line.without(at), table)
}

proof fn merged_without_repeats<Separator: Owned + Key + Copy>(
  line: [Contender<Separator>],
  table: Table<Separator>,
) {
  require has_no_repeat(line, table)

  claim identical(merged(line, table), line)

  if line.size > 0 { merged_without_repeats(line[..line.size - 1], table) }
}

proof fn tidied_when_absorbed<Separator: Owned + Key + Copy>(
  line: [Contender<Separator>],
  at: Int,
  newcomer: Contender<Separator>,
  table: Table<Separator>,
) {
  require is_tidy(line, table)
  require 0 <= at <= line.size, is_absorbed(newcomer.separator, line, table)

  claim identical(tidied(inserted(line, at, newcomer), table), line)

  all = inserted(line, at, newcomer)
  prove is_absorbed(newcomer.separator, all, table)
  prove every each in line { not is_absorbed(each.separator, all, table) }
  prove identical(unabsorbed(line[..at], all, table), line[..at])
  prove identical(unabsorbed(line[at..], all, table), line[at..])
  merged_without_repeats(line, table)
}

proof fn tidied_when_new<Separator: Owned + Key + Copy>(
  line: [Contender<Separator>],
  at: Int,
  newcomer: Contender<Separator>,
  table: Table<Separator>,
) {
  require is_tidy(line, table)
  require 0 <= at <= line.size
  require not is_absorbed(newcomer.separator, line, table),
    not is_repeat(newcomer.separator, line, table)

  spec all = inserted(line, at, newcomer)
  spec kept = all.filter(other => not table.absorbs(newcomer.separator, other.separator))

  claim is_tidy(kept, table) and identical(tidied(all, table), kept)

  prove every each in all {
    is_absorbed(each.separator, all, table) == table.absorbs(newcomer.separator, each.separator)
  }

  prove identical(unabsorbed(all, all, table), kept)
  prove has_no_repeat(all, table)
  merged_without_repeats(kept, table)
}

proof fn tidied_when_repeated<Separator: Owned + Key + Copy>(
  line: [Contender<Separator>],
  at: Int,
  newcomer: Contender<Separator>,
  twin: Int,
  table: Table<Separator>,
) {
  require is_tidy(line, table)
  require 0 <= at <= line.size, 0 <= twin < line.size, line[twin].separator == newcomer.separator
  require table.combination(newcomer.separator, newcomer.separator) is none

  spec all = inserted(line, at, newcomer)
  spec both = line[twin].joined(newcomer, newcomer.separator)
  spec kept = inserted(line.without(twin), min(twin, at), both)

  claim is_tidy(kept, table) and identical(tidied(all, table), kept)

  prove every each in all { not is_absorbed(each.separator, all, table) }
  prove identical(unabsorbed(all, all, table), all)
  prove has_no_repeat(kept, table)
  (i, j) = if twin < at { (twin, at) } else { (at, twin + 1) }
  prove identical(kept, all.without(j).with_item_at(i, both))
  merged_with_one_repeat(all, i, j, table)
}

proof fn merged_with_one_repeat<Separator: Owned + Key + Copy>(
  line: [Contender<Separator>],
  i: Int,
  j: Int,
  table: Table<Separator>,
) {
  require 0 <= i < j < line.size, line[i].separator == line[j].separator
  require table.combination(line[i].separator, line[i].separator) is none
  require has_no_repeat(line.without(j), table)

  spec both = line[i].joined(line[j], line[i].separator)

  claim identical(merged(line, table), line.without(j).with_item_at(i, both))

  earlier = line[..line.size - 1]
  if j == line.size - 1 {
    merged_without_repeats(earlier, table)
    prove every k in 0..j { k == i or earlier[k].separator != line[j].separator }
  } else {
    prove identical(line.without(j), earlier.without(j) + [line[line.size - 1]])
    merged_with_one_repeat(earlier, i, j, table)
    prove not is_repeat(line[line.size - 1].separator, earlier.without(j), table)
  }
}

// Tidying before a newcomer is added makes no difference to what's left afterward.
proof fn tidying_can_wait<Separator: Owned + Key + Copy>(
  contenders: [Contender<Separator>],
  line: [Contender<Separator>],
  newcomer: Contender<Separator>,
  table: Table<Separator>,
) {
  require is_tidy(contenders, table), sums_up(contenders, line, table)

  claim sums_up(
    tidied(inserted(contenders, contenders.size, newcomer), table),
    line + [newcomer],
    table,
  )

  few = contenders + [newcomer]
  all = line + [newcomer]
  prove every s: Separator { is_absorbed(s, few, table) == is_absorbed(s, all, table) }

  absorbed_twice(few, few, all, table)
  absorbed_twice(line, line, all, table)
  absorbs_as_much(contenders, newcomer, table)
  merged_then_absorbed(unabsorbed(line, line, table), all, table)
  prove identical(unabsorbed(contenders, all, table), merged(unabsorbed(line, all, table), table))
  merged_without_repeats(unabsorbed(contenders, all, table), table)
  prove identical(tidied(few, table), tidied(all, table))
}

proof fn absorbed_twice<Separator: Owned + Key + Copy>(
  line: [Contender<Separator>],
  weaker: [Contender<Separator>],
  stronger: [Contender<Separator>],
  table: Table<Separator>,
) {
  require every s: Separator {
    if is_absorbed(s, weaker, table) { is_absorbed(s, stronger, table) }
  }

  claim identical(
    unabsorbed(unabsorbed(line, weaker, table), stronger, table),
    unabsorbed(line, stronger, table),
  )
  claim if every s: Separator {
    if is_absorbed(s, stronger, table) { is_absorbed(s, weaker, table) }
  } {
    identical(unabsorbed(line, weaker, table), unabsorbed(line, stronger, table))
  }

  if line.size > 0 {
    absorbed_twice(line[..line.size - 1], weaker, stronger, table)
  }
}

// Whatever a dropped separator would have absorbed, one that's left does too.
proof fn absorbs_as_much<Separator: Owned + Key + Copy>(
  line: [Contender<Separator>],
  newcomer: Contender<Separator>,
  table: Table<Separator>,
) {
  require is_tidy(line, table)

  spec all = inserted(line, line.size, newcomer)

  claim every s: Separator {
    is_absorbed(s, tidied(all, table), table) == is_absorbed(s, all, table)
  }

  if is_absorbed(newcomer.separator, line, table) {
    tidied_when_absorbed(line, line.size, newcomer, table)
  } else if is_repeat(newcomer.separator, line, table) {
    twin = line.find_where(each => each.separator == newcomer.separator) else return
    tidied_when_repeated(line, line.size, newcomer, twin, table)
  } else {
    tidied_when_new(line, line.size, newcomer, table)
    prove tidied(all, table).has(newcomer)
    prove every each in all {
      tidied(all, table).has(each) or table.absorbs(newcomer.separator, each.separator)
    }
  }
}

proof fn merged_then_absorbed<Separator: Owned + Key + Copy>(
  line: [Contender<Separator>],
  rivals: [Contender<Separator>],
  table: Table<Separator>,
) {
  claim identical(
    unabsorbed(merged(line, table), rivals, table),
    merged(unabsorbed(line, rivals, table), table),
  )

  last = line.last() else return
  earlier = line[..line.size - 1]
  merged_then_absorbed(earlier, rivals, table)
  promoted_then_absorbed(merged(earlier, table), last, rivals, table)
}

proof fn promoted_then_absorbed<Separator: Owned + Key + Copy>(
  line: [Contender<Separator>],
  twin: Contender<Separator>,
  rivals: [Contender<Separator>],
  table: Table<Separator>,
) {
  spec kept = unabsorbed(line, rivals, table)

  claim identical(
    unabsorbed(promoted(line, twin), rivals, table),
    if is_absorbed(twin.separator, rivals, table) { kept } else { promoted(kept, twin) },
  )

  if line.size > 0 {
    promoted_then_absorbed(line[..line.size - 1], twin, rivals, table)
  }
}
