// Makes large tables, each in several orders of its entries, and times that in a built program.

import neighbors { Entry, Node, Rule, Step, Style }
import random

type Entries = List<Entry<Int>>
type Order = listed | reversed | shuffled

const time_limit = 5s

fn reordered(listed: [Entry<Int>], order: Order) -> Entries {
  var entries = copy listed, rng = random.new(1)
  match order {
    :listed => {}
    :reversed => entries.reverse()
    :shuffled => rng.shuffle(edit entries)
  }

  entries
}

// Returns none if the table is refused.
fn timed_style(name: Str, wishes: [Int], entries: [Entry<Int>]) -> Style<Int, Int>? {
  rules = wishes.map(wants => Rule<Int, Int> { place: :between_any, wants })
  start = Clock.monotonic()
  style: Style<Int, Int>? = Style.new(rules, entries) catch _ { none }
  time = Clock.monotonic() - start
  if time > time_limit { panic("{name} took {time}") }
  style
}

// Rules want these separators between two items, and the one step settles them on `winner`.
fn check(name: Str, entries: Entries, wishes: [Int], winner: Int, step: Step<Int>) {
  nodes: List<Node<Int, Text>> = [:item(0, "a"), :item(0, "b")]
  for order in Order.all {
    style = timed_style("{name}, {order},", wishes, reordered(entries, order))
      else panic("{name}, {order}, was refused")
    :separator(separator, reason) = style.arrange(nodes)[1] else panic("a separator is missing")
    if separator != winner or reason.steps != [step] { panic("{name}, {order}, gave {reason}") }
  }
}

fn check_absorbs(name: Str, entries: Entries, strong: Int, weak: Int) {
  check(name, entries, [weak, strong], strong, :absorbs(strong, weak))
}

fn check_refused(name: Str, entries: Entries) {
  for order in Order.all {
    if timed_style("{name}, {order},", [], reordered(entries, order)) is not none {
      panic("{name}, {order}, was accepted")
    }
  }
}

// For each step in turn, each width absorbs the one that's so far below it.
fn ladder(widths: Int, steps: [Int]) -> Entries {
  var entries = Entries()
  for step in steps {
    for wide in step..widths { entries.push(:absorbs(wide, wide - step)) }
  }

  entries
}

fn every_pair(widths: Int) -> Entries {
  var entries = Entries()
  for wide in 0..widths {
    for narrow in 0..wide { entries.push(:absorbs(wide, narrow)) }
  }

  entries
}

fn all_absorb(strong: [Int], weak: [Int]) -> Entries {
  strong.flat_map(a => weak.map(b => Entry<Int>.absorbs(a, b)))
}

fn range(first: Int, count: Size) -> List<Int> { List.filled_by(count, at => first + at) }

// A chain of up to 4,000 widths, and runs of entries that each skip a drawn number of them.
fn check_drawn_ladder(seed: u64) {
  var rng = random.new(seed)
  widths = 2000 + rng.below(2001)
  var steps = List.filled_by(1 + rng.below(100), _ => 1 + rng.below(1 << rng.below(11))) + [1]
  rng.shuffle(edit steps)
  entries = ladder(widths, steps)
  check_absorbs("ladder {seed}", entries, widths - 1, 0)
  check_refused("ring {seed}", entries + [Entry.absorbs(rng.below(1000), widths - 1)])
}

// Layers of drawn sizes, in which each separator absorbs all of the next layer. No entry follows
// from the others.
fn check_drawn_layers(seed: u64) {
  var rng = random.new(seed), layers = List.filled(1, range(0, 1)), used = 1
  for _ in 0..6 {
    layers.push(range(used, 1 + rng.below(1 << (4 + rng.below(7)))))
    used += layers[layers.size - 1].size
  }

  var runs = List.filled_by(6, at => all_absorb(layers[at], layers[at + 1]))
  rng.shuffle(edit runs)
  check_absorbs("layers {seed}", runs.flat_map(run => run), 0, used - 1)
}

// These have so many separators that even a bit for every two wouldn't fit in memory.
fn check_sparse_tables() {
  check_absorbs("one over a million", all_absorb([-1], range(0, 1_000_000)), -1, 999_999)
  check_absorbs("a million over one", all_absorb(range(0, 1_000_000), [-1]), 999_999, -1)

  pairs = range(1, 500_000).map(n => Entry<Int>.absorbs(n, -n))
  check_absorbs("separate pairs", pairs, 500_000, -500_000)
  check_refused("a long ring", ladder(1_000_000, [1]) + [Entry.absorbs(0, 999_999)])

  sums = range(1, 1_000_000).map(n => Entry<Int>.combines(n, 1, n + 1))
  check("sums", sums, [7, 1], 8, :combines(7, 1, 8))
}

fn main() {
  for seed in 0..8 {
    check_drawn_ladder(u64(seed))
    check_drawn_layers(u64(seed))
  }

  check_sparse_tables()
  check_absorbs("two steps", ladder(4000, [2, 1]), 3999, 0)
  check_refused("two steps in a ring", ladder(4000, [2, 1]) + [Entry.absorbs(0, 3999)])
  check_absorbs("every pair", every_pair(2000), 1999, 0)

  (a, b, c) = (range(0, 1000), range(1000, 1000), range(2000, 1000))
  (x, y) = ([3000], [3001])
  funnels = all_absorb(a, x) + all_absorb(y, c) + all_absorb(b, y) + all_absorb(x, b)
  check_absorbs("two funnels", funnels, 7, 2007)
  check("two funnels", funnels, [1900, 1100], 1900, :overrules(1900, 1100))
  check_absorbs("three layers", all_absorb(a, b) + all_absorb(b, c), 7, 2007)
}
