// Makes large tables, each in several orders of its entries, and times that in a built program.

import neighbors { Entry, Node, Rule, Step, Style }
import random

type Entries = List<Entry<Int>>
type Order = listed | reversed | shuffled

const time_limit = 5s

fn reordered(listed: [Entry<Int>], order: Order) -> Entries {
  var entries = copy listed, rng = random.new(1)
  match order {
    :listed => {}
    :reversed => entries.reverse()
    :shuffled => rng.shuffle(edit entries)
  }

  entries
}

// Returns none if the table is refused.
fn timed_style(name: Str, wishes: [Int], entries: [Entry<Int>]) -> Style<Int, Int>? {
  rules = wishes.map(wants => Rule<Int, Int> { place: :between_any, wants })
  start = Clock.monotonic()
  style: Style<Int, Int>? = Style.new(rules, entries) catch _ { none }
  time = Clock.monotonic() - start
  if time > time_limit { panic("{name} took {time}") }
  style
}

// Rules want these separators between two items, and the one step settles them on `winner`.
fn check(name: Str, entries: Entries, wishes: [Int], winner: Int, step: Step<Int>) {
  nodes: List<Node<Int, Text>> = [:item(0, "a"), :item(0, "b")]
  for order in Order.all {
    style = timed_style("{name}, {order},", wishes, reordered(entries, order))
      else panic("{name}, {order}, was refused")
    :separator(separator, reason) = style.arrange(nodes)[1] else panic("a separator is missing")
    if separator != winner or reason.steps != [step] { panic("{name}, {order}, gave {reason}") }
  }
}

fn check_absorbs(name: Str, entries: Entries, strong: Int, weak: Int) {
  check(name, entries, [weak, strong], strong, :absorbs(strong, weak))
}

fn check_refused(name: Str, entries: Entries) {
  for order in Order.all {
    if timed_style("{name}, {order},", [], reordered(entries, order)) is not none {
      panic("{name}, {order}, was accepted")
    }
  }
}

// For each step in turn, each width absorbs the one that's so far below it.
fn ladder(widths: Int, steps: [Int]) -> Entries {
  var entries = Entries()
  for step in steps {
    for wide in step..widths { entries.push(:absorbs(wide, wide - step)) }
  }

  entries
}

fn every_pair(widths: Int) -> Entries {
  var entries = Entries()
  for wide in 0..widths {
    for narrow in 0..wide { entries.push(:absorbs(wide, narrow)) }
  }

  entries
}

fn all_absorb(strong: [Int], weak: [Int]) -> Entries {
  strong.flat_map(a => weak.map(b => Entry<Int>.absorbs(a, b)))
}

fn range(first: Int, count: Size) -> List<Int> { List.filled_by(count, at => first + at) }

fn main() {
  check_absorbs("two steps", ladder(4000, [2, 1]), 3999, 0)
  check_refused("two steps in a ring", ladder(4000, [2, 1]) + [Entry.absorbs(0, 3999)])
  check_absorbs("every pair", every_pair(2000), 1999, 0)

  (a, b, c) = (range(0, 1000), range(1000, 1000), range(2000, 1000))
  (x, y) = ([3000], [3001])
  funnels = all_absorb(a, x) + all_absorb(y, c) + all_absorb(b, y) + all_absorb(x, b)
  check_absorbs("two funnels", funnels, 7, 2007)
  check("two funnels", funnels, [1900, 1100], 1900, :overrules(1900, 1100))
}
