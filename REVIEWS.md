# Reviews

## 2027-01-09, at a59d71b
No wrong output was found. There's one bug, about time.

### Bug: a table that lists every pair takes cubic time
**Input.** Int widths, with an entry for each wider one absorbing each narrower one. This is the table
of the test "a table is quick to build, in any order…", with more than its 500 widths.

```stet
var entries = List<Entry<Int>>()
for wide in 0..4000 {
  for narrow in 0..wide { entries.push(:absorbs(wide, narrow)) }
}

style = Style<Int, Int>.new([Rule { place: :between_any, wants: 1 }], entries)
```

**The right answer** is a style within seconds. README.md says that a table's time "can grow with the
square of its separators", and NOTES.md holds thousands of separators to that. Doubling them should
take about four times as long. As a chain, in which each absorbs only the next, the same table takes
0.5 s.

**What it did.** In a built program, doubling them takes at least eight times as long, and
`Style.new` ran for over five minutes. Few users will have so large a table.

| Widths | Entries | `Style.new` |
|-|-|-|
| 500 | 124,750 | 0.5 s |
| 1,000 | 499,500 | 4.1 s |
| 2,000 | 1,999,000 | 35 s |
| 4,000 | 7,998,000 | 338 s |

### For the owner to decide
README.md or NOTES.md allows each of these, but a user could be hurt.
- **A bracket can be lost as a "repeat", even with another between the two.** Close three nested
  groups with ")", "]" and ")", and let the table combine ")" and "]" into ")]", and that and ")" into
  ")])". The output is "x)]", and only the reason tells. It takes an entry for ")" and ")" to get
  "x)])", though that entry is never used.
- **Absorbing the winner can hand the boundary to a third rule.** The rules are "; " between
  citations, ", " between authors, and ". " after an author. Two citations of one author each give
  "A; B". Add `:absorbs(". ", "; ")`, and they give "A, B", which has neither of those two. Only
  NOTES.md says that a separator gains no rank by absorbing.
- **Some invisible text counts as content.** An item that's only U+FE0F (a variation selector) or
  U+3164 (the Hangul filler) gets a separator on each side, which looks like a doubled comma.
- **Marks aren't normalized.** The mark "é" misses an item that ends in "e" and a combining accent.
  Only NOTES.md says so.

### What was tried
All of it ran from an empty project that added the package.
- 150,000 random styles and trees, against a new model in Python. They had all six places, every
  condition and reach, contradictory tables, bad adjustments, ties, and blank and non-ASCII text.
  Every item, separator, request, depth, replacement and refusal agreed.
- Every code point as a whole item. Just those that README.md lists are dropped.
- Decimal, Char, optional and variant separators; Text and optional kinds; Int values; an empty tree;
  control characters; and empty children in a list of names.
- Callers with `must not panic` and `must only panic explicitly` that use a table, adjustments, `join`
  and reasons. Neither had anything to prove.
- A million items (0.2 s), the same under 10,000 levels with an `inside` rule (0.7 s), 20,000 levels
  that each ask for two separators that combine with themselves (16 s, growing with the square, as
  README.md says), 10,000 marks (0.15 s), and tables in several shapes and orders.

## 2027-01-09, a second review, at 8c88565
No wrong output was found. There's one more bug about a table's time. The code is the same as at the
first review, whose findings all stand.

### Bug: a small table takes minutes, depending on the order of its entries
**Input.** Int widths, each absorbing the width two below it, and then each absorbing the next below.
The first review's table had millions of entries, but this has only two for each separator.

```stet
var entries = List<Entry<Int>>()
for step in [2, 1] {
  for wide in step..4000 { entries.push(:absorbs(wide, wide - step)) }
}

style = Style<Int, Int>.new([Rule { place: :between_any, wants: 1 }], entries)
```

**The right answer** is a style in about a second, which is what the same entries take with
`[1, 2]`. README.md says that a table's time can grow with the square of its separators, so doubling
them should take about four times as long.

**What it did.** In a built program, going from 2,000 widths to 4,000 took nine times as long. The
style that it returned chose the right separator. Few users will have so many separators.

| Widths | Entries | With `[2, 1]` | With `[1, 2]` |
|-|-|-|-|
| 1,000 | 1,997 | 0.4 s | 0.05 s |
| 2,000 | 3,997 | 10 s | 0.2 s |
| 4,000 | 7,997 | 87 s | 0.9 s |
| 6,000 | 11,997 | 287 s | 2.2 s |

Another shape is slow too, though none of its entries follows from the others. Take separators x and
y, and three sets A, B and C of 1,000 each. List that each of A absorbs x, y absorbs each of C, each
of B absorbs y, and last that x absorbs each of B. Those 4,000 entries take 20 s, and with sets of
500 they take 0.6 s.

### For the owner to decide
None of these breaks a rule of README.md, but a user could be hurt.
- **An empty item can cost a bracket its partner.** The rules are " (" before a year, and ")" after it
  with `reach: :ends`. If all that's before the year is empty, the output starts "1999)", and no
  reason mentions the lost bracket. The demo gives both rules `:ends`, and so a paper that has only a
  year starts with a stray space: " (2004).".
- **README.md's first style runs two citations together.** Passed in one call, they give
  "Okafor. On tides.Lind. Salt.". Users are likely to copy that style.
- **An adjustment misses a separator that has combined.** The rules are "." after an author and " "
  between any two, the table combines them into ". ", and an adjustment makes "." into "" after an
  item that ends with ".". "Lind, B." and "T" give "Lind, B.. T".
- **A user's own kind of text is never empty by default.** With `type Name = distinct Text` and
  README.md's line `Name is Content {}`, the names "A", "" and "B" give "A, , B".
- **A wrapper can't pass the package's failures to Python.** An `export fn` that fails with
  `neighbors.Contradiction | neighbors.BadAdjustment` is refused as `not-exportable`, for a type "in a
  private module". It works if it catches them.

### What was tried
- Other targets: the package's 101 tests as JavaScript and as Wasm, and a caller with 100,000 levels
  in each. Also a second package that wraps this one, released for Stet and called from Python with
  emoji, a NUL and a million names.
- A style as a `const`, one style in eight tasks, and the package's output as the values of another
  tree.
- Duration, tuple, List, Bool and Frozen separators; float kinds with NaN and -0.0; a kind with its
  own `equals`; and values with a `where`.
- A user's own claim for two more sets of types, and `stet prove deps`. All were proved.
- Copying a tree of three million levels, and comparing two of a million. Neither overflowed.
- A million items with 200 rules, 200 marks or 1,000 characters to look past (1.2 s at most), 500
  rules that all ask at each of 1,000 boundaries (2 s), 50 MB of blanks beside an adjustment (0.4 s),
  a million combining entries (0.03 s), and a table that's a 64 by 64 grid (0.6 s).
