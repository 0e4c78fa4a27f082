// What a table does for a style, however long it is. test/tables.stet times much larger ones.

import neighbors { Contradiction, Entry, Node, Rule, Style, join }
import random
import ./helpers { arranged, printed_reasons, separators, written }

type Kind = phrase | word | star | note

const words: List<Node<Kind, Text>> = [:item(:word, "Ada"), :item(:word, "Tides")]

test "a style needs no table, and refuses one that contradicts itself" {
  rules: List<Rule<Kind, Text>> = [Rule { place: :between_any, wants: " " }]
  expect join(Style.new(rules).arrange(words + [:group(:phrase, [:item(:word, "7")])]))
    == "Ada Tides 7"
  expect Style.new(rules, [:absorbs(",", "."), :absorbs(".", ",")]) fails Contradiction {
    entry: 1,
    clash: :absorb_each_other,
  }
}

test "a separator that prints nothing forbids those that it absorbs" {
  rules: List<Rule<Kind, Text>> = [
    Rule { place: :between_any, wants: ", " },
    Rule { place: :before(:star), wants: "" },
  ]

  entries = [Entry<Text>.absorbs("", ", ")]
  starred: List<Node<Kind, Text>> = [:item(:word, "Tides"), :item(:star, "*"), :item(:word, "Salt")]
  pieces = arranged(rules, starred, entries)
  expect join(pieces) == "Tides*, Salt" and separators(pieces) == ["", ", "]
  expect printed_reasons(pieces)[0]
    == "rule 0 wants ', ' between any two; rule 1 wants '' before star; '' absorbs ', '"
  expect written(rules, [starred[0], :item(:star, none), starred[2]], entries) == "Tides, Salt"
  expect written(rules, starred) == "Tides, *, Salt"
}

type Em = Decimal(2)

test "a separator may be a decimal width" {
  style = Style<Kind, Em>.new(
    [Rule { place: :between_any, wants: 0.5 }, Rule { place: :before(:note), wants: 1.25 }],
    [:absorbs(1.25, 0.5)],
  )

  nodes: List<Node<Kind, Text>> = [:item(:word, "a"), :item(:word, "b"), :item(:note, "c")]
  pieces = style.arrange(nodes)
  expect separators(pieces).map(width => "{width}") == ["0.50", "1.25"]
  expect printed_reasons(pieces)[1].ends_with("'1.25' absorbs '0.50'")
}

test "every entry of a long table counts, in whatever order they're listed" (seed: u64) {
  // Each number below 100 absorbs the one before it, and combines with its own negative.
  var entries = List<Entry<Int>>()
  for n in 1..100 {
    entries.push(:absorbs(n, n - 1))
    entries.push(:combines(n, -n, 1000 + n))
  }

  var rng = random.new(seed)
  rng.shuffle(edit entries)
  n = 1 + rng.below(99)
  rules = [0, -n, n].map(wants => Rule<Kind, Int> { place: :between_any, wants })
  pieces = Style.new(rules, entries).arrange(words)
  expect join(pieces) == "Ada{1000 + n}Tides"
}

type Order = ascending | descending | shuffled

// A test that takes too many steps fails, which is what limits the time here.
test "a table is quick to build, in any order, and however much of it follows from the rest" {
  // Each width absorbs this many of the next smaller ones, and so all that are smaller.
  listed = each(1, 50, 500)
  var entries = List<Entry<Int>>()
  for wide in 0..500 {
    for narrow in max(wide - listed, 0)..wide { entries.push(:absorbs(wide, narrow)) }
  }

  var rng = random.new(1)
  match each(Order.all) {
    :ascending => {}
    :descending => entries.reverse()
    :shuffled => rng.shuffle(edit entries)
  }

  rules = [8, 499, 16].map(wants => Rule<Kind, Int> { place: :between_any, wants })
  pieces = Style.new(rules, entries).arrange(words)
  expect join(pieces) == "Ada499Tides"
}
