import graph
import random

type Sign = space | comma | semicolon | period

fn table_of(entries: [Entry<Sign>]) -> Table<Sign> { Table.new(entries) }

test "a separator absorbs all that the ones it absorbs do, in whatever order they're listed" {
  var entries: List<Entry<Sign>> = [
    :absorbs(:period, :semicolon),
    :absorbs(:semicolon, :comma),
    :absorbs(:comma, :space),
  ]

  entries.swap(0, each(0..3))
  entries.swap(1, each(1..3))
  (a, b) = (each(Sign.all), each(Sign.all))
  expect table_of(entries).absorbs(a, b) == (Int(a) > Int(b))
}

test "a combination covers both orders, unless each has its own entry" {
  one = table_of([:combines(:comma, :period, :semicolon)])
  expect one.combination(:comma, :period) == :semicolon
  expect one.combination(:period, :comma) == :semicolon
  expect one.combination(:comma, :space) is none

  both = table_of([:combines(:comma, :period, :semicolon), :combines(:period, :comma, :period)])
  expect both.combination(:comma, :period) == :semicolon
  expect both.combination(:period, :comma) == :period
}

test "a table that contradicts itself is refused" {
  expect table_of([
    :absorbs(:period, :comma),
    :absorbs(:comma, :space),
    :absorbs(:space, :period),
  ]) fails Contradiction { entry: 2, clash: :absorb_each_other }
  expect table_of([
    :combines(:space, :period, :comma),
    :absorbs(:period, :comma),
    :absorbs(:comma, :space),
  ]) fails Contradiction { entry: 0, clash: :absorb_and_combine }
  expect table_of([
    :absorbs(:comma, :comma),
    :combines(:comma, :comma, :period),
  ]) fails Contradiction { entry: 1, clash: :absorb_and_combine }
  expect table_of([
    :combines(:comma, :space, :comma),
    :combines(:comma, :space, :period),
  ]) fails Contradiction { entry: 1, clash: :combine_two_ways }
}

test "an entry that only repeats what's known is accepted" {
  entries: List<Entry<Sign>> = [
    :absorbs(:comma, :comma),
    :absorbs(:comma, :space),
    :combines(:comma, :period, :semicolon),
  ]

  expect table_of(entries + entries).absorbs(:comma, :space)
}

test "a contradiction names its entry" {
  expect Clash.all.map(clash => "{Contradiction { entry: 3, clash }}") == [
    "the separators of table entry 3 absorb each other, directly or through others",
    "the separators of table entry 3 combine, but one absorbs the other, directly or through others",
    "the separators of table entry 3 already combine into a different one",
  ]
}

test "a table of hundreds of separators has just the chains that its entries make" (seed: u64) {
  var rng = random.new(seed)
  count = 1 + rng.below(200)

  // Half of the tables have an entry that goes upward, which may close a ring.
  var links = List.filled_by(rng.below(3 * count), _ => {
    strong = rng.below(count)
    (strong, max(strong - rng.below(20), 0))
  })

  if rng.below(2) == 0 { links.push((rng.below(count), rng.below(count))) }
  rng.shuffle(edit links)

  below = List.filled_by(count, strong => {
    graph.reachable([strong], next => links.filter(link => link.0 == next).map(link => link.1))
  })

  is_in_ring = links.map(((strong, weak)) => strong != weak and below[weak].has(strong))
  built = Table<Int>.new(links.map(((strong, weak)) => Entry<Int>.absorbs(strong, weak))) catch e {
    expect is_in_ring[e.entry] and e.clash == :absorb_each_other
    return
  }

  expect not is_in_ring.has(true)
  for a in 0..count {
    for b in 0..count { expect built.absorbs(a, b) == (a != b and below[a].has(b)) }
  }
}
