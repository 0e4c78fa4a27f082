// Why admitting requests one at a time leaves what the README's steps do, which look at them all.

part of contest

spec fn inserted<Separator: Owned + Key + Copy>(
  line: [Contender<Separator>],
  at: Int,
  newcomer: Contender<Separator>,
) -> [Contender<Separator>] {
  if 0 <= at <= line.size { line[..at] + [newcomer] + line[at..] } else { line }
}

// Nothing in the line is absorbed or repeated.
spec fn is_tidy<Separator: Owned + Key + Copy>(
  line: [Contender<Separator>],
  meetings: Table<Separator>,
) -> Bool {
  opaque

  has_no_repeat(line, meetings) and every a in line {
    every b in line { not meetings.absorbs(a.separator, b.separator) }
  }
}

spec fn has_no_repeat<Separator: Owned + Key + Copy>(
  line: [Contender<Separator>],
  meetings: Table<Separator>,
) -> Bool {
  every s: Separator {
    meetings.combination(s, s) is not none or line.count(each => each.separator == s) <= 1
  }
}

// What's standing is the line when tidied, and absorbs all that the whole line does.
spec fn stands_for<Separator: Owned + Key + Copy>(
  standing: [Contender<Separator>],
  line: [Contender<Separator>],
  meetings: Table<Separator>,
) -> Bool {
  opaque

  identical(standing, tidied(line, meetings)) and every s: Separator {
    is_absorbed(s, standing, meetings) == is_absorbed(s, line, meetings)
  }
}

proof fn stays_tidy<Separator: Owned + Key + Copy>(
  line: [Contender<Separator>],
  at: Int,
  meetings: Table<Separator>,
) {
  require is_tidy(line, meetings), 0 <= at < line.size

  claim is_tidy(line.without(at), meetings)
}

proof fn each_stands_once<Separator: Owned + Key + Copy>(
  line: [Contender<Separator>],
  i: Int,
  j: Int,
) {
  require 0 <= i < line.size, 0 <= j < line.size, i != j

  claim every meetings: Table<Separator> {
    if is_tidy(line, meetings) and line[i].separator == line[j].separator {
      meetings.combination(line[i].separator, line[j].separator) is not none
    }
  }
}

proof fn both_are_counted<Separator: Owned + Key + Copy>(
  line: [Contender<Separator>],
  best: Int,
  at: Int,
) {
  require 0 <= best < line.size, 0 <= at < line.size

  claim every s: Separator {
    line[..at].count(each => each.separator == s)
        + one_if(line[at].separator == s)
        + one_if(at < best and line[best].separator == s)
      <= line.count(each => each.separator == s)
  }
}

proof fn only_the_absorbed_go<Separator: Owned + Key + Copy>(
  line: [Contender<Separator>],
  strong: Separator,
  meetings: Table<Separator>,
) {
  spec kept = line.filter(other => not meetings.absorbs(strong, other.separator))

  claim every s: Separator {
    kept.count(each => each.separator == s)
      == if meetings.absorbs(strong, s) { 0 } else { line.count(each => each.separator == s) }
  }

  if line.size > 0 {
    only_the_absorbed_go(line[..line.size - 1], strong, meetings)
  }
}

proof fn merged_without_repeats<Separator: Owned + Key + Copy>(
  line: [Contender<Separator>],
  meetings: Table<Separator>,
) {
  require has_no_repeat(line, meetings)

  claim identical(merged(line, meetings), line)

  if line.size > 0 { merged_without_repeats(line[..line.size - 1], meetings) }
}

proof fn tidied_when_absorbed<Separator: Owned + Key + Copy>(
  line: [Contender<Separator>],
  at: Int,
  newcomer: Contender<Separator>,
  meetings: Table<Separator>,
) {
  require is_tidy(line, meetings)
  require 0 <= at <= line.size, is_absorbed(newcomer.separator, line, meetings)

  claim identical(tidied(inserted(line, at, newcomer), meetings), line)

  all = inserted(line, at, newcomer)
  prove is_absorbed(newcomer.separator, all, meetings)
  prove every each in line { not is_absorbed(each.separator, all, meetings) }
  prove identical(unabsorbed(line[..at], all, meetings), line[..at])
  prove identical(unabsorbed(line[at..], all, meetings), line[at..])
  merged_without_repeats(line, meetings)
}

proof fn tidied_when_new<Separator: Owned + Key + Copy>(
  line: [Contender<Separator>],
  at: Int,
  newcomer: Contender<Separator>,
  meetings: Table<Separator>,
) {
  require is_tidy(line, meetings)
  require 0 <= at <= line.size
  require not is_absorbed(newcomer.separator, line, meetings),
    not is_repeat(newcomer.separator, line, meetings)

  spec all = inserted(line, at, newcomer)
  spec kept = all.filter(other => not meetings.absorbs(newcomer.separator, other.separator))

  claim is_tidy(kept, meetings) and identical(tidied(all, meetings), kept)

  prove every each in all {
    is_absorbed(each.separator, all, meetings)
      == meetings.absorbs(newcomer.separator, each.separator)
  }

  prove identical(unabsorbed(all, all, meetings), kept)
  prove has_no_repeat(all, meetings)
  merged_without_repeats(kept, meetings)
}

proof fn tidied_when_repeated<Separator: Owned + Key + Copy>(
  line: [Contender<Separator>],
  at: Int,
  newcomer: Contender<Separator>,
  twin: Int,
  meetings: Table<Separator>,
) {
  require is_tidy(line, meetings)
  require 0 <= at <= line.size, 0 <= twin < line.size, line[twin].separator == newcomer.separator
  require meetings.combination(newcomer.separator, newcomer.separator) is none

  spec all = inserted(line, at, newcomer)
  spec both = line[twin].joined(newcomer, newcomer.separator)
  spec kept = inserted(line.without(twin), min(twin, at), both)

  claim is_tidy(kept, meetings) and identical(tidied(all, meetings), kept)

  prove every each in all { not is_absorbed(each.separator, all, meetings) }
  prove identical(unabsorbed(all, all, meetings), all)
  prove has_no_repeat(kept, meetings)
  (i, j) = if twin < at { (twin, at) } else { (at, twin + 1) }
  prove identical(kept, all.without(j).with_item_at(i, both))
  merged_with_one_repeat(all, i, j, meetings)
}

proof fn merged_with_one_repeat<Separator: Owned + Key + Copy>(
  line: [Contender<Separator>],
  i: Int,
  j: Int,
  meetings: Table<Separator>,
) {
  require 0 <= i < j < line.size, line[i].separator == line[j].separator
  require meetings.combination(line[i].separator, line[i].separator) is none
  require has_no_repeat(line.without(j), meetings)

  spec both = line[i].joined(line[j], line[i].separator)

  claim identical(merged(line, meetings), line.without(j).with_item_at(i, both))

  earlier = line[..line.size - 1]
  if j == line.size - 1 {
    merged_without_repeats(earlier, meetings)
    prove every k in 0..j { k == i or earlier[k].separator != line[j].separator }
  } else {
    prove identical(line.without(j), earlier.without(j) + [line[line.size - 1]])
    merged_with_one_repeat(earlier, i, j, meetings)
    prove not is_repeat(line[line.size - 1].separator, earlier.without(j), meetings)
  }
}

// Tidying before a newcomer is added makes no difference to what's left afterward.
proof fn tidying_can_wait<Separator: Owned + Key + Copy>(
  standing: [Contender<Separator>],
  line: [Contender<Separator>],
  newcomer: Contender<Separator>,
  meetings: Table<Separator>,
) {
  require is_tidy(standing, meetings), stands_for(standing, line, meetings)

  claim stands_for(
    tidied(inserted(standing, standing.size, newcomer), meetings),
    line + [newcomer],
    meetings,
  )

  few = standing + [newcomer]
  all = line + [newcomer]
  prove every s: Separator {
    is_absorbed(s, few, meetings) == is_absorbed(s, all, meetings)
  }

  absorbed_twice(few, few, all, meetings)
  absorbed_twice(line, line, all, meetings)
  absorbs_as_much(standing, newcomer, meetings)
  merged_then_absorbed(unabsorbed(line, line, meetings), all, meetings)
  prove identical(
    unabsorbed(standing, all, meetings),
    merged(unabsorbed(line, all, meetings), meetings),
  )
  merged_without_repeats(unabsorbed(standing, all, meetings), meetings)
  prove identical(tidied(few, meetings), tidied(all, meetings))
}

proof fn absorbed_twice<Separator: Owned + Key + Copy>(
  line: [Contender<Separator>],
  weaker: [Contender<Separator>],
  stronger: [Contender<Separator>],
  meetings: Table<Separator>,
) {
  require every s: Separator {
    if is_absorbed(s, weaker, meetings) { is_absorbed(s, stronger, meetings) }
  }

  claim identical(
    unabsorbed(unabsorbed(line, weaker, meetings), stronger, meetings),
    unabsorbed(line, stronger, meetings),
  )
  claim if every s: Separator {
    if is_absorbed(s, stronger, meetings) { is_absorbed(s, weaker, meetings) }
  } {
    identical(unabsorbed(line, weaker, meetings), unabsorbed(line, stronger, meetings))
  }

  if line.size > 0 {
    absorbed_twice(line[..line.size - 1], weaker, stronger, meetings)
  }
}

// Whatever a dropped separator would have absorbed, one that's left does too.
proof fn absorbs_as_much<Separator: Owned + Key + Copy>(
  line: [Contender<Separator>],
  newcomer: Contender<Separator>,
  meetings: Table<Separator>,
) {
  require is_tidy(line, meetings)

  spec all = inserted(line, line.size, newcomer)

  claim every s: Separator {
    is_absorbed(s, tidied(all, meetings), meetings) == is_absorbed(s, all, meetings)
  }

  if is_absorbed(newcomer.separator, line, meetings) {
    tidied_when_absorbed(line, line.size, newcomer, meetings)
  } else if is_repeat(newcomer.separator, line, meetings) {
    twin = line.find_where(each => each.separator == newcomer.separator) else return
    tidied_when_repeated(line, line.size, newcomer, twin, meetings)
  } else {
    tidied_when_new(line, line.size, newcomer, meetings)
    prove tidied(all, meetings).has(newcomer)
    prove every each in all {
      tidied(all, meetings).has(each) or meetings.absorbs(newcomer.separator, each.separator)
    }
  }
}

proof fn merged_then_absorbed<Separator: Owned + Key + Copy>(
  line: [Contender<Separator>],
  rivals: [Contender<Separator>],
  meetings: Table<Separator>,
) {
  claim identical(
    unabsorbed(merged(line, meetings), rivals, meetings),
    merged(unabsorbed(line, rivals, meetings), meetings),
  )

  last = line.last() else return
  earlier = line[..line.size - 1]
  merged_then_absorbed(earlier, rivals, meetings)
  promoted_then_absorbed(merged(earlier, meetings), last, rivals, meetings)
}

proof fn promoted_then_absorbed<Separator: Owned + Key + Copy>(
  line: [Contender<Separator>],
  twin: Contender<Separator>,
  rivals: [Contender<Separator>],
  meetings: Table<Separator>,
) {
  spec kept = unabsorbed(line, rivals, meetings)

  claim identical(
    unabsorbed(promoted(line, twin), rivals, meetings),
    if is_absorbed(twin.separator, rivals, meetings) { kept } else { promoted(kept, twin) },
  )

  if line.size > 0 {
    promoted_then_absorbed(line[..line.size - 1], twin, rivals, meetings)
  }
}
