# neighbors
This package chooses the separator or spacing between adjacent items, so that citations, toolbars and
generated documents don't sprout doubled commas and stray dividers when optional parts vanish.

You give it a tree of items and groups. Each has a **kind**, which is a label of your own, such as
`author` or `citation`. The package drops whatever is empty, and then looks at each **boundary**: the
place between two items that are left, or the start or the end of the output.

Your **rules** say which separator is wanted before, after or between kinds. A rule that matches at a
boundary makes a **request** there for its separator. Several requests often meet, so your **table**
says which separators absorb or combine with others. The rules and the table make up a **style**.

You get back a flat list of the items, with at most one separator at each boundary, and the reason for
each separator.

## A first example
Add the package to your project with `stet add PATH/TO/THIS/FOLDER local/neighbors`. Then save this as
main.stet, and run it with `stet run main.stet`.

```stet
import local/neighbors { Node, Rule, Style }

type Field = citation | author | title | year

fn citation_style() -> Style<Field, Text> {
  Style.new(
    [
      Rule { place: :after(:author), wants: ", " },
      Rule { place: :before(:title), wants: ". " },
      Rule { place: :before(:year), wants: ", " },
      Rule { place: :after(:citation), wants: ".", reach: :ends },
      Rule { place: :between(:citation, :citation), wants: ". " },
    ],
    [:absorbs(". ", "."), :absorbs(".", ", ")],
  )
}

fn main() {
  okafor = Node<Field, Text>.group(:citation, [
    :item(:author, "Okafor"),
    :item(:author, ""),
    :item(:title, "On tides"),
    :item(:year, none),
  ])

  lind = Node<Field, Text>.group(:citation, [:item(:author, "Lind"), :item(:title, "Salt")])
  pieces = citation_style().arrange([okafor, lind])
  Console.print(neighbors.join(pieces))
  for piece in pieces {
    if piece is :separator(_, reason) { Console.print("{reason}") }
  }
}
```

It prints the two citations, and then the reason for each of their four separators.

```text
Okafor. On tides. Lind. Salt.
rule 0 wants ', ' after author; rule 1 wants '. ' before title; '. ' absorbs ', '
rule 3 wants '.' after citation; rule 4 wants '. ' between citation and citation; '. ' absorbs '.'
rule 0 wants ', ' after author; rule 1 wants '. ' before title; '. ' absorbs ', '
rule 3 wants '.' after citation
```

The second author and the year are empty, so they're dropped, and no rule asks for anything on their
account. That leaves four items, and five boundaries. Rules are numbered from 0.
1. At the start, no rule asks, so there's no separator.
2. After "Okafor", rule 0 requests ", " because an author ends, and rule 1 requests ". " because a title
   starts. The table says that ". " absorbs ".", which absorbs ", ", so ". " is left.
3. After "On tides", one citation ends and another starts. Rule 3 requests "." and rule 4 requests
   ". ", which absorbs it.
4. After "Lind", the same happens as after "Okafor".
5. At the end, rule 3 requests "." alone. It can ask there because it says `reach: :ends`.

Kinds, values and separators can all be your own types. A separator has to be able to key a Map, so
give a width as an Int or a Decimal, and not as a float. demo/main.stet also draws a toolbar. If an
item may have punctuation of its own, as "Why tides?" does, see "Adjustments".

## What to watch for
- **A repeat is merged even with another separator between the two, which can lose a bracket.** If
  ")", "]" and ")" meet, the second ")" is dropped, unless your table combines ")" with itself.
- **Some invisible characters are content,** such as U+FE0F and U+3164. An item that has only those
  stays, with a separator on each side. "The tree" lists the characters that are blank.
- **Marks aren't normalized.** They're the punctuation that an adjustment looks for. One for "é" misses
  an "e" with a combining accent, and one for "…" misses "...".
- **An adjustment misses a separator that has combined.** If "." and " " combine into ". ", an
  adjustment for "." doesn't apply, so write one for ". " too.
- **A `distinct Text` is never empty unless its `has_content` says so.** To drop blank ones, have that
  return `Text(self).has_content()`.
- **An `export fn` that wraps this package has to catch its failures,** since a `Contradiction` or a
  `BadAdjustment` can't be passed to another language. It can then fail with a type of its own.

## The tree
A `Node` is `:item(kind, value)` or `:group(kind, children)`. An item is empty if its value is `none`
or blank text, and a group is empty if all its children are. No rule asks for an empty one.

Text is blank if it has no characters but these. Other text comes out unchanged, blanks and all.

| Blank characters | Code points |
|-|-|
| Whitespace | U+0009 to U+000D, U+0020, U+0085, U+00A0, U+1680, U+2000 to U+200A, U+2028, U+2029, U+202F, U+205F, U+3000 |
| Zero-width characters | U+200B to U+200D, U+2060, U+FEFF |
| The soft hyphen | U+00AD |
| Direction controls | U+061C, U+200E, U+200F, U+202A to U+202E, U+2066 to U+2069 |

A value is a Text, an Int, or a type of yours with the line `Button is Content {}`. If that type can
be empty, put `fn has_content(self) -> Bool { … }` in the braces. To let adjustments see the text
that it shows, put `fn text_for_marks(self) -> Text { … }` there.

## Rules
A `Rule` has a `place` and the separator that it `wants`. A kind may be an item's or a group's.

| `place` | It asks |
|-|-|
| `:before(kind)`, `:after(kind)` | where an item or a group of that kind starts, or ends |
| `:between(a, b)` | where an `a` ends and a `b` starts |
| `:between_any` | between any two adjacent items |
| `:between_last_two` | where a group's next-to-last child ends and its last child starts |
| `:between_only_two` | there too, but only if the group has exactly two children |

These fields are optional, and all that you give have to hold. They're about the groups around what
the rule names, or for a rule between two, the groups around both.

| Field | The rule applies only if |
|-|-|
| `parent: kind` | the nearest group is of that kind |
| `inside: kind` | some group, however far out, is of that kind |
| `depth: n` | there are exactly n groups, so the nodes that you pass to `arrange` are at 0 |

`reach` says what has to be on the other side of the separator.

| `reach` | The rule asks |
|-|-|
| `:siblings` | only between children of one group, or between nodes at the top |
| `:neighbors`, the default | through the edges of groups too, but not at the ends of the output |
| `:ends` | at the start or the end of the output too. A rule between two never asks there |

So `:between(:author, :author)` also asks between the last author of one citation and the first of
the next, unless it says `:siblings`. `reach` makes no difference to the three places that name no
kind. To keep one of those to the children of one kind of group, give it a `parent`.

### A list of names
```stet
import local/neighbors { Node, Rule, Style }

type Field = names | name

fn main() {
  style = Style<Field, Text>.new([
    Rule { place: :between_only_two, wants: " and ", parent: :names },
    Rule { place: :between_last_two, wants: ", and ", parent: :names },
    Rule { place: :between_any, wants: ", ", parent: :names },
  ])

  for texts in [["Ada", "Bo", "Cy"], ["Ada", "Bo", ""]] {
    names = Node<Field, Text>.group(:names, texts.map(text => :item(:name, text)))
    Console.print(neighbors.join(style.arrange([names])))
  }
}
```

It prints this:

```text
Ada, Bo, and Cy
Ada and Bo
```

**Where the table is silent, list the narrower rule first.** All three of these ask in a list of two,
at the same depth, so the earliest wins. With `:between_any` first, you'd get "Ada, Bo, Cy".

A child may be an item or a group, of any kind. A group counts as one child however large it is, and
an empty child doesn't count. Each group is counted by itself. The nodes that you pass to `arrange`
count as the children of one list too, at depth 0 and with no parent.

### A bracket at the start
To keep an opening bracket at the start of the output without its space, ask for it twice: with the
space at the default reach, and without it at `reach: :ends`. Have the first absorb the second.

```stet
import local/neighbors { Node, Rule, Style }

type Field = author | year

fn main() {
  style = Style<Field, Text>.new(
    [
      Rule { place: :before(:year), wants: " (" },
      Rule { place: :before(:year), wants: "(", reach: :ends },
      Rule { place: :after(:year), wants: ")", reach: :ends },
    ],
    [:absorbs(" (", "(")],
  )

  for author in ["Okafor", ""] {
    nodes: List<Node<Field, Text>> = [:item(:author, author), :item(:year, "2004")]
    Console.print(neighbors.join(style.arrange(nodes)))
  }
}
```

It prints this:

```text
Okafor (2004)
(2004)
```

## The table
The table is a list of entries, each of which says what happens when two separators meet.
- `:absorbs(a, b)` drops b when it meets a, in either order. What b absorbs, a absorbs too.
- `:combines(a, b, c)` turns a and then b into c. It covers b and then a as well, unless that order
  has its own entry. A separator may combine with itself, as in `:combines(")", ")", "))")`.

`Style.new` fails with a `Contradiction` if two separators absorb each other, both absorb and
combine, or combine in two ways.

The requests at a boundary line up in reading order: after what ends there, from the inside out, then
between, then before what starts, from the outside in. Until one is left, the first of these that
applies is done:
1. **Absorb.** A separator that another absorbs is dropped.
2. **Repeat.** A separator that's there twice is kept once, unless it combines with itself.
3. **Combine.** The first that combines with a later one does so, with the nearest.
4. **Overrule.** The table has no more to say, so the one that stands for the best request wins. The
   rest are dropped. If you can't lose a separator, such as a closing bracket, give it an entry with
   each one that it can meet. That includes itself, and what it combines into: three brackets need an
   entry for `")"` and `")"`, and one for `"))"` and `")"`.

**The best request** is the one at the least depth, and of those, the one from the earliest rule. At
first, its own separator stands for it. When one that stands for it is absorbed, every separator
that's there at that point and absorbs it stands for it instead. When one is merged as a repeat, or
combines, the result stands for it. So if the best request is for "; " and ". " absorbs that, you get
". ", and not a ", " that's there too.

If several are left that stand for it, their own requests are ranked in the same way, by depth and
then by rule. A repeated or combined separator ranks as the best of its parts.

A request is as deep as what its rule names:

| `place` | The request's depth is |
|-|-|
| `:before(kind)`, `:after(kind)` | the number of groups around that item or group |
| `:between(a, b)` | the lesser depth of the outermost `a` that ends there and the outermost `b` that starts there |
| `:between_any`, `:between_last_two`, `:between_only_two` | the number of groups around both sides |

So where the table is silent, a rule between citations wins over one between their authors, in
whichever order you list them. And a rule that reaches into groups on both sides loses to a
`:between_any` that asks there. The `depth` field of a rule between two counts the groups around
both sides, so it can be less than the depth of its request.

To forbid a separator somewhere, ask there for one that prints nothing, and have it absorb the others.

## Adjustments
An adjustment replaces a separator where the item beside it has punctuation of its own, which is
called a **mark**. Without adjustments, this citation would be
"Lind, B.. “Why tides?”. Coasts Inc..".

```stet
import local/neighbors { Adjustment, Node, Rule, Style }

type Field = citation | author | title | publisher

fn main() {
  plain = Style<Field, Text>.new([
    Rule { place: :between_any, wants: ". " },
    Rule { place: :after(:citation), wants: ".", reach: :ends },
  ])

  style = plain.with_adjustments(
    [
      Adjustment { side: :ends_with, marks: [".", "?", "!"], separator: ". ", becomes: " " },
      Adjustment { side: :ends_with, marks: [".", "?", "!"], separator: ".", becomes: "" },
    ],
    looks_past: ['”'],
  )

  citation = Node<Field, Text>.group(:citation, [
    :item(:author, "Lind, B."),
    :item(:title, "“Why tides?”"),
    :item(:publisher, "Coasts Inc."),
  ])

  pieces = style.arrange([citation])
  Console.print(neighbors.join(pieces))
  for piece in pieces {
    if piece is :separator(_, reason) { Console.print("{reason}") }
  }
}
```

It prints this:

```text
Lind, B. “Why tides?” Coasts Inc.
rule 0 wants '. ' between any two; the item before ends with '.', so '. ' becomes ' '
rule 0 wants '. ' between any two; the item before ends with '?', so '. ' becomes ' '
rule 1 wants '.' after citation; the item before ends with '.', so '.' becomes ''
```

**Text is never trimmed,** so a title that ends in a stray comma keeps it. A separator is only ever
replaced: none is added, and one that becomes `""` keeps its piece and its reason.

| Field | The adjustment applies only if |
|-|-|
| `separator` | that's the separator there, once the requests are settled |
| `side`, `marks` | the item before `:ends_with` one of the marks, or the item after `:starts_with` one |
| `kind`, which is optional | that item is itself of this kind, whatever its groups are |

An item ends with a mark when its text has the mark, followed by nothing but blank characters and
those in `looks_past`, which has none by default. Starting with one is the mirror of that. A mark
matches exactly, and may have such characters itself. Only the nearest item with content counts,
through the edges of any groups, and an end of the output has one side. A number has no marks, and
nor does a type of yours without `text_for_marks`.

The item before goes first, and then the item after, against the separator as it then stands. Each
makes one replacement at most, which doesn't go back through the table. Where several apply on one
side, the longest mark wins, in characters, then an adjustment with a kind, and then the earliest
listed, of adjustments and then of marks. To make an exception, have a separator become itself.

`with_adjustments` replaces any that the style had. It fails with a `BadAdjustment`, which has the
index of one, if that has no marks or an empty mark. It also fails if two have the same `side`,
`separator` and `kind` (or both no kind), share a mark, and differ in `becomes`. A repeat is fine.

## The output
`arrange` returns pieces, each `:item(kind, value)` or `:separator(separator, reason)`. `join` writes
them as one text. A `Reason` has the `requests` that met there, each with its rule's index and its
depth, and the `steps` that settled them. Then come its `replacements`, each with its adjustment's
index, the side, the mark that won, and both separators. It prints as in the examples.

## Time and memory
A million items take about a second. Only memory limits the nesting, but time can grow with the
square of the depth, which shows at about ten thousand levels. Every adjustment is tried at every
separator, and checking them takes time that grows with the square of their marks: 10,000 take about
a quarter of a second.

A table's time and memory can grow with the square of its separators, in any order of its entries. A
chain of 16,000, each absorbing the next, takes about 120 MB, and an entry for every pair of 2,000
takes about a tenth of a second. **Time can grow with the cube** if most separators have entries for
many others that don't absorb one another. Three layers of 1,000, in which each separator absorbs all
of the next layer, take about a tenth of a second, and three of 4,000 take about five seconds.

## What's proved
These hold for every tree, set of rules, table and list of adjustments, of any size. They're proved
only for a few types of kinds, values and separators: see "Where the proofs stop".

Each says where to find its claim. "`Style.arrange`, by `items_of`" means a claim at the top of that
function, which rests on that definition in core/definitions/. `Style`'s functions are in
core/style.stet, and `has_content` and `text_for_marks` are in core/tree.stet. The definitions
`is_winner`, `keeps_the_best` and `explains` are claimed through `is_justified`.

**Items**
- The items that have content all come out unchanged, once each and in order, and no others do.
  (See `Style.arrange`, by `items_of`.)
- A Text has content exactly when it has a character that isn't listed as blank under "The tree", and
  an Int always does.
  (See `has_content`, by `is_listed_as_blank`, and `no_number_is_empty` in proved.stet.)
- Adding an empty item or group, at any depth, changes nothing in the output, including the reasons.
  (See `an_empty_piece_changes_nothing` in proved.stet.)

**Where separators go**
- A boundary has a separator exactly when one of your rules asks for one there, as "Rules" describes.
  Its reason has the requests of all the rules that match there, in reading order, and no others.
  (See `Style.arrange`, by `wanted`.)
- No two separators stand side by side, and at either end of the output, only rules with
  `reach: :ends` ask.
  (See `Style.arrange`, by `has_no_double` and `is_justified`.)
- If you have a `:between_any` rule with no `parent`, `inside` or `depth`, there's a separator
  between every two items, though an adjustment may make it one that prints nothing.
  (See `Style.arrange`, by `keeps_items_apart`.)
- A `:between_last_two` rule asks at most once among the children of one group, and only just before
  the last of them that isn't empty.
  (See `the_last_two_meet_only_once` in proved.stet.)
- Wherever a `:between_only_two` rule asks, so does a `:between_last_two` rule with the same `parent`,
  `inside` and `depth`.
  (See `the_only_two_are_the_last_two` in proved.stet.)

**Which separator you get**
- Each request has the depth that "The table" gives it. A request between two groups is less deep
  than one between kinds that are found only inside both of them, in any order of the rules. Depth
  only decides what the table leaves unsettled.
  (See `Style.arrange`, by `wanted`, and `groups_outrank_their_contents` in proved.stet.)
- Requests are settled by the four steps under "The table", including who wins the last of them. You
  get the separator that's left, unless the reason shows that an adjustment replaced it.
  (See `Style.arrange`, by `is_winner`.)
- The best request is never lost to one that it outranks. The settled separator is its own, or comes
  from it by absorbing, and by combinations that the reason lists.
  (See `Style.arrange`, by `keeps_the_best`.)
- A reason's steps are true. Start with all that was requested, take the steps in order, and just the
  settled separator is left. Each step uses two separators that are there by then, in a way that your
  table allows. One overrules another only if they differ, and your table neither absorbs nor combines
  them.
  (See `Style.arrange`, by `explains`.)

**The table**
- One separator absorbs another exactly when a chain of your entries says so, and two combine exactly
  as your entries say.
  (See `Style.new`, by `Table.follows`.)
- The order of your entries never changes which separator is settled on.
  (See `the_order_of_entries_changes_no_separator` in proved.stet.)
- `Style.new` fails exactly when your entries contradict each other, and names one that takes part.
  (See `Style.new`, by `Entry.clashes`.)

**Adjustments**
- On each side, a separator is replaced exactly when an adjustment applies there, and by the one that
  wins, as "Adjustments" describes. The reason's replacements lead from the settled separator to the
  one that you get, and each has the true adjustment, side, mark and separators.
  (See `Style.arrange`, by `is_adjusted`.)
- A mark that a reason names is in the text of the item on that side.
  (See `a_separator_yields_only_to_a_real_mark` in proved.stet.)
- An `:ends_with` adjustment with no kind is never overlooked. If an item's last characters are one
  of its marks, you get its `separator` after that item only as the result of a replacement.
  (See `no_mark_is_overlooked` in proved.stet.)
- Adjustments never change an item, which boundaries have a separator, or what was requested there.
  (See `adjustments_change_only_separators` in proved.stet.)
- Adjustments see a Text just as you gave it, and find no marks in an Int.
  (See `text_for_marks`, and `no_number_has_marks` in proved.stet.)
- `with_adjustments` fails exactly when "Adjustments" says so, and names an adjustment and a flaw
  that it really has. Otherwise it keeps your rules and table.
  (See `Style.with_adjustments`, by `is_at_fault` and `has_flaw`.)

**Writing the output, and finishing**
- `join` writes every piece as it prints, in order, and nothing else.
  (See `join` in neighbors.stet.)
- `Style.new`, `with_adjustments` and `arrange` can't loop forever or panic, and no depth of nesting
  overflows the stack.
  (See `claim terminates` and `claim never panics` on each.)

### Where the proofs stop
- The proofs are for Int kinds, with Text values and separators, and most also cover the demo's types.
  `join` is proved for the demo's citations. Other types run the same generic code, but it isn't
  proved for them.
- To have a rule proved for your own types, state it as a claim on a function of yours that calls the
  package. The prover may not find the proof for every type. If you state no claim, you have nothing
  to prove.
- The proofs trust your own `has_content` and `text_for_marks`: that they say what's empty and what a
  value shows, and that they neither panic nor loop forever.
- The blank characters, "Rules", "The table" and "Adjustments" are restated for the prover, in the
  definitions in core/definitions/. That those, and the terms in proved.stet, say what this page does
  is for a reader to judge. What's in core/lemmas/ only helps the prover.
- Nothing is proved about time or memory, and running out of memory is still a panic.

## What's only tested
The tests check these, but no proof covers them.
- The defaults of a rule's optional fields, an adjustment's `kind` and `looks_past`.
- Which steps a reason lists, where several lists would be true, and that adjustments don't change
  that choice.
- Which `clash` a `Contradiction` reports, which adjustment is named if several are at fault, and the
  wording of failures and reasons.
- The examples on this page, which test/readme.sh runs from an empty project.
- The warnings under "What to watch for", apart from the one about `export fn`, which no test checks.
- That a program with its own types can be released, and can prove a claim of its own.
- A million items, and three million levels.
- That tables of many shapes, with up to two million entries, are each made or refused within five
  seconds, as listed, reversed and shuffled.

The output is also compared with a separate, slow model on random trees, rules and tables, with up to
hundreds of rules, hundreds of items and dozens of levels. Adjustments have a slow model too, which is
tried on short random texts.
