// The user's table of what happens when two separators meet.

// `absorbs(a, b)` drops b wherever it meets a, in either order, along with all that b absorbs.
// `combines(a, b, c)` turns a and then b into c. It covers b and then a too, unless that order has
// an entry of its own.
pub type Entry<Separator: Owned> =
  | absorbs(Separator, Separator)
  | combines(Separator, Separator, Separator)

// Two things that a table says about one pair. It's refused, since obeying one would break the
// other.
pub type Contradiction<Separator: Owned> =
  | absorb_each_other(Separator, Separator)
  | absorbs_and_combines(Separator, Separator)
  | combines_two_ways(Separator, Separator)

pub Contradiction<Separator: Owned + Shown> is Shown {
  fn text(self) -> Text {
    match self {
      :absorb_each_other(a, b) => "'{a}' and '{b}' absorb each other, directly or through others"
      :absorbs_and_combines(a, b) =>
        "'{a}' absorbs '{b}', directly or through others, so they can't also combine"
      :combines_two_ways(a, b) => "'{a}' and '{b}' combine into two different separators"
    }
  }
}

pub type Table<Separator: Owned + Key> {
  // For each separator, all that it absorbs, directly or through others.
  weaker: Map<Separator, Set<Separator>>,
  // By the first separator, and then the second.
  combinations: Map<Separator, Map<Separator, Separator>>,
}

pub fn Table.new<Separator: Owned + Key + Copy>(entries: [Entry<Separator>]) -> Table<Separator>
    fails Contradiction<Separator> {
  var built = Table<Separator> { weaker: Map(), combinations: Map() }
  for entry in entries {
    if entry is :absorbs(strong, weak) { built.add_absorption(strong, weak) }
  }

  // These come second, so that each is checked against every absorption.
  for entry in entries {
    if entry is :combines(first, second, into) { built.add_combination(first, second, into) }
  }

  built
}

fn Table.add_absorption<Separator: Owned + Key + Copy>(
  edit self,
  strong: Separator,
  weak: Separator,
) fails Contradiction<Separator> {
  if @absorbs(weak, strong) { fail :absorb_each_other(strong, weak) }

  var gained = Set.of([weak])
  if @weaker.get(weak) is some(weakest) { gained.add_all(weakest) }
  _ = @weaker.get_or_insert(strong, Set())
  for separator, edit absorbed in @weaker {
    if separator == strong or absorbed.has(strong) { absorbed.add_all(gained) }
  }
}

fn Table.add_combination<Separator: Owned + Key + Copy>(
  edit self,
  first: Separator,
  second: Separator,
  into: Separator,
) fails Contradiction<Separator> {
  if @lists_as_weaker(first, second) { fail :absorbs_and_combines(first, second) }
  if @lists_as_weaker(second, first) { fail :absorbs_and_combines(second, first) }
  if @in_order(first, second) is some(other) and other != into {
    fail :combines_two_ways(first, second)
  }

  @combinations.get_or_insert(first, Map()).put(second, into)
}

// A separator that meets itself is a repeat, even if the table says that it absorbs itself.
pub fn Table.absorbs(self, strong: Separator, weak: Separator) -> Bool {
  strong != weak and @lists_as_weaker(strong, weak)
}

fn Table.lists_as_weaker(self, strong: Separator, weak: Separator) -> Bool {
  @weaker.get(strong) is some(absorbed) and absorbed.has(weak)
}

pub fn Table.combination(self, first: Separator, second: Separator) -> read Separator? {
  from self

  @in_order(first, second) else @in_order(second, first)
}

fn Table.in_order(self, first: Separator, second: Separator) -> read Separator? {
  from self

  (try @combinations.get(first)).get(second)
}
