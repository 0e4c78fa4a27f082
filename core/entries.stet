// The entries of a user's table, and the ways in which they can contradict each other.

part definitions/entries, lemmas/entries

// `absorbs(a, b)` drops b wherever it meets a, in either order, along with all that b absorbs.
// `combines(a, b, c)` turns a and then b into c. It covers b and then a too, unless that order has
// an entry of its own.
pub type Entry<Separator: Owned> =
  | absorbs(Separator, Separator)
  | combines(Separator, Separator, Separator)

// The table says two things about one pair, so obeying one would break the other. `entry` is the
// index of an entry that takes part. This holds no separator, because a function that makes two
// styles couldn't fail with two versions of a generic type.
pub data Contradiction { entry: Size, clash: Clash }

pub type Clash = absorb_each_other | absorb_and_combine | combine_two_ways

pub Contradiction is Shown {
  fn text(self) -> Text {
    what = match @clash {
      :absorb_each_other => "absorb each other, directly or through others"
      :absorb_and_combine => "combine, but one absorbs the other, directly or through others"
      :combine_two_ways => "already combine into a different one"
    }

    "the separators of table entry {@entry} {what}"
  }
}
