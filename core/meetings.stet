// The user's table of what happens when two separators meet.

// `absorbs(a, b)` drops b wherever it meets a, in either order, along with all that b absorbs.
// `combines(a, b, c)` turns a and then b into c. It covers b and then a too, unless that order has
// an entry of its own.
pub type Entry<Separator: Owned> =
  | absorbs(Separator, Separator)
  | combines(Separator, Separator, Separator)

// The table says two things about one pair, so obeying one would break the other. `entry` is the
// index of an entry that takes part. This holds no separator, because a function that makes two
// styles couldn't fail with two versions of a generic type.
pub data Contradiction { entry: Size, clash: Clash }

pub type Clash = absorb_each_other | absorb_and_combine | combine_two_ways

pub Contradiction is Shown {
  fn text(self) -> Text {
    what = match @clash {
      :absorb_each_other => "absorb each other, directly or through others"
      :absorb_and_combine => "combine, but one absorbs the other, directly or through others"
      :combine_two_ways => "already combine into a different one"
    }

    "the separators of table entry {@entry} {what}"
  }
}

pub type Table<Separator: Owned + Key> {
  // For each separator, all that it absorbs, directly or through others.
  weaker: Map<Separator, Set<Separator>>,
  // By the first separator, and then the second.
  combinations: Map<Separator, Map<Separator, Separator>>,
}

pub fn Table.new<Separator: Owned + Key + Copy>(entries: [Entry<Separator>]) -> Table<Separator>
    fails Contradiction {
  var built = Table<Separator> { weaker: Map(), combinations: Map() }
  for index, entry in entries {
    :absorbs(strong, weak) = entry else continue
    built.add_absorption(strong, weak) catch clash { fail Contradiction { entry: index, clash } }
  }

  // These come second, so that each is checked against every absorption.
  for index, entry in entries {
    :combines(first, second, into) = entry else continue
    built.add_combination(first, second, into) catch clash {
      fail Contradiction { entry: index, clash }
    }
  }

  built
}

fn Table.add_absorption<Separator: Owned + Key + Copy>(
  edit self,
  strong: Separator,
  weak: Separator,
) fails Clash {
  if @absorbs(weak, strong) { fail :absorb_each_other }

  var gained = Set.of([weak])
  if @weaker.get(weak) is some(weakest) { gained.add_all(weakest) }
  _ = @weaker.get_or_insert(strong, Set())
  for separator, edit absorbed in @weaker {
    if separator == strong or absorbed.has(strong) { absorbed.add_all(gained) }
  }
}

fn Table.add_combination<Separator: Owned + Key + Copy>(
  edit self,
  first: Separator,
  second: Separator,
  into: Separator,
) fails Clash {
  if @lists_as_weaker(first, second) or @lists_as_weaker(second, first) { fail :absorb_and_combine }
  if @in_order(first, second) is some(other) and other != into { fail :combine_two_ways }
  @combinations.get_or_insert(first, Map()).put(second, into)
}

// A separator that meets itself is a repeat, even if the table says that it absorbs itself.
pub fn Table.absorbs(self, strong: Separator, weak: Separator) -> Bool {
  strong != weak and @lists_as_weaker(strong, weak)
}

fn Table.lists_as_weaker(self, strong: Separator, weak: Separator) -> Bool {
  @weaker.get(strong) is some(absorbed) and absorbed.has(weak)
}

pub fn Table.combination(self, first: Separator, second: Separator) -> read Separator? {
  from self

  @in_order(first, second) else @in_order(second, first)
}

fn Table.in_order(self, first: Separator, second: Separator) -> read Separator? {
  from self

  (try @combinations.get(first)).get(second)
}
