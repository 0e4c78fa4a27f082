// Why a contest's steps account for every request.

part of contest

// How many of one separator are contenders or are used up.
spec fn Contest.accounts_for(self, s: Separator) -> Int {
  @contenders.count(each => each.separator == s) + @steps.sum(step => step.uses_up(s))
}

// No two contenders combine.
spec fn Contest.is_at_rest(self) -> Bool {
  every i in 0..@contenders.size {
    every j in i + 1..@contenders.size {
      @table.combination(@contenders[i].separator, @contenders[j].separator) is none
    }
  }
}

proof fn only_combiners_are_twice<Separator: Owned + Key + Copy>(
  line: [Contender<Separator>],
  i: Int,
  j: Int,
) {
  require 0 <= i < line.size, 0 <= j < line.size, i != j

  claim every table: Table<Separator> {
    if is_tidy(line, table) and line[i].separator == line[j].separator {
      table.combination(line[i].separator, line[j].separator) is not none
    }
  }
}

proof fn both_are_counted<Separator: Owned + Key + Copy>(
  line: [Contender<Separator>],
  best: Int,
  at: Int,
) {
  require 0 <= best < line.size, 0 <= at < line.size

  claim every s: Separator {
    line[..at].count(each => each.separator == s)
        + one_if(line[at].separator == s)
        + one_if(at < best and line[best].separator == s)
      <= line.count(each => each.separator == s)
  }
}

proof fn only_the_absorbed_go<Separator: Owned + Key + Copy>(
  line: [Contender<Separator>],
  strong: Separator,
  table: Table<Separator>,
) {
  spec kept = line.filter(other => not table.absorbs(strong, other.separator))

  claim every s: Separator {
    kept.count(each => each.separator == s)
      == if table.absorbs(strong, s) { 0 } else { line.count(each => each.separator == s) }
  }

  if line.size > 0 { only_the_absorbed_go(line[..line.size - 1], strong, table) }
}
