type Sign = space | comma | semicolon | period

fn table_of(entries: [Entry<Sign>]) -> Table<Sign> { Table.new(entries) }

test "a separator absorbs all that the ones it absorbs do, in whatever order they're listed" {
  var entries: List<Entry<Sign>> = [
    :absorbs(:period, :semicolon),
    :absorbs(:semicolon, :comma),
    :absorbs(:comma, :space),
  ]

  entries.swap(0, each(0..3))
  entries.swap(1, each(1..3))
  (a, b) = (each(Sign.all), each(Sign.all))
  expect table_of(entries).absorbs(a, b) == (Int(a) > Int(b))
}

test "a combination covers both orders, unless each has its own entry" {
  one = table_of([:combines(:comma, :period, :semicolon)])
  expect one.combination(:comma, :period) == :semicolon
  expect one.combination(:period, :comma) == :semicolon
  expect one.combination(:comma, :space) is none

  both = table_of([:combines(:comma, :period, :semicolon), :combines(:period, :comma, :period)])
  expect both.combination(:comma, :period) == :semicolon
  expect both.combination(:period, :comma) == :period
}

test "a table that contradicts itself is refused" {
  expect table_of([
    :absorbs(:period, :comma),
    :absorbs(:comma, :space),
    :absorbs(:space, :period),
  ]) fails :absorb_each_other(:space, :period)
  expect table_of([
    :combines(:space, :period, :comma),
    :absorbs(:period, :comma),
    :absorbs(:comma, :space),
  ]) fails :absorbs_and_combines(:period, :space)
  expect table_of([
    :absorbs(:comma, :comma),
    :combines(:comma, :comma, :period),
  ]) fails :absorbs_and_combines(:comma, :comma)
  expect table_of([
    :combines(:comma, :space, :comma),
    :combines(:comma, :space, :period),
  ]) fails :combines_two_ways(:comma, :space)
}

test "an entry that only repeats what's known is accepted" {
  entries: List<Entry<Sign>> = [
    :absorbs(:comma, :comma),
    :absorbs(:comma, :space),
    :combines(:comma, :period, :semicolon),
  ]

  expect table_of(entries + entries).absorbs(:comma, :space)
}

test "a contradiction names its pair" {
  expect "{Contradiction<Text>.combines_two_ways(", ", " ")}"
    == "', ' and ' ' combine into two different separators"
}
