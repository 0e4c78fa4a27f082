// Why the winner depends only on what a table says of each pair, and not on how it was built.

part of contest

pub proof fn tables_that_agree_pick_one_winner<Kind: Owned, Separator: Owned + Key + Copy>(
  ours: Separator,
  theirs: Separator,
  requests: [Request<Kind, Separator>],
  one: Table<Separator>,
  other: Table<Separator>,
) {
  require one.agrees_with(other)
  require is_winner(ours, requests, one), is_winner(theirs, requests, other)

  claim ours == theirs

  same_tidied(line_up(requests), one, other)
  same_winner(tidied(inherited(line_up(requests), one), one), one, other)
}

proof fn same_winner<Separator: Owned + Key + Copy>(
  line: [Contender<Separator>],
  one: Table<Separator>,
  other: Table<Separator>,
) {
  require one.agrees_with(other)
  decreases line.size

  claim identical(winner(line, one), winner(line, other))

  same_first_partners(line, 0, 1, one, other)
  some(Partners { first, second, into }) = first_partners(line, 0, 1, one) else return
  next = line.without(second).with_item_at(first, line[first].joined(line[second], into))
  same_tidied(next, one, other)
  same_winner(tidied(inherited(next, one), one), one, other)
}

proof fn same_first_partners<Separator: Owned + Key + Copy>(
  line: [Contender<Separator>],
  i: Int,
  j: Int,
  one: Table<Separator>,
  other: Table<Separator>,
) {
  require one.agrees_with(other)
  decreases (line.size - i, line.size - j)

  claim identical(first_partners(line, i, j, one), first_partners(line, i, j, other))

  if not (0 <= i < line.size and i < j) { return }
  if j >= line.size {
    same_first_partners(line, i + 1, i + 2, one, other)
  } else {
    same_first_partners(line, i, j + 1, one, other)
  }
}

proof fn same_tidied<Separator: Owned + Key + Copy>(
  line: [Contender<Separator>],
  one: Table<Separator>,
  other: Table<Separator>,
) {
  require one.agrees_with(other)

  claim identical(tidied(inherited(line, one), one), tidied(inherited(line, other), other))

  all = inherited(line, one)
  prove identical(all, inherited(line, other))
  same_unabsorbed(all, all, one, other)
  same_merged(unabsorbed(all, all, one), one, other)
}

proof fn same_unabsorbed<Separator: Owned + Key + Copy>(
  line: [Contender<Separator>],
  rivals: [Contender<Separator>],
  one: Table<Separator>,
  other: Table<Separator>,
) {
  require one.agrees_with(other)

  claim identical(unabsorbed(line, rivals, one), unabsorbed(line, rivals, other))

  if line.size > 0 { same_unabsorbed(line[..line.size - 1], rivals, one, other) }
}

proof fn same_merged<Separator: Owned + Key + Copy>(
  line: [Contender<Separator>],
  one: Table<Separator>,
  other: Table<Separator>,
) {
  require one.agrees_with(other)

  claim identical(merged(line, one), merged(line, other))

  if line.size > 0 { same_merged(line[..line.size - 1], one, other) }
}
