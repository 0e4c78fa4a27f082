# Reviews

## 2027-01-09, at a59d71b
No wrong output was found. There's one bug, about time.

### Bug: a table that lists every pair takes cubic time
**Input.** Int widths, with an entry for each wider one absorbing each narrower one. This is the table
of the test "a table is quick to build, in any order…", with more than its 500 widths.

```stet
var entries = List<Entry<Int>>()
for wide in 0..4000 {
  for narrow in 0..wide { entries.push(:absorbs(wide, narrow)) }
}

style = Style<Int, Int>.new([Rule { place: :between_any, wants: 1 }], entries)
```

**The right answer** is a style within seconds. README.md says that a table's time "can grow with the
square of its separators", and NOTES.md holds thousands of separators to that. Doubling them should
take about four times as long. As a chain, in which each absorbs only the next, the same table takes
0.5 s.

**What it did.** In a built program, doubling them takes at least eight times as long, and
`Style.new` ran for over five minutes. Few users will have so large a table.

| Widths | Entries | `Style.new` |
|-|-|-|
| 500 | 124,750 | 0.5 s |
| 1,000 | 499,500 | 4.1 s |
| 2,000 | 1,999,000 | 35 s |
| 4,000 | 7,998,000 | 338 s |

### For the owner to decide
README.md or NOTES.md allows each of these, but a user could be hurt.
- **A bracket can be lost as a "repeat", even with another between the two.** Close three nested
  groups with ")", "]" and ")", and let the table combine ")" and "]" into ")]", and that and ")" into
  ")])". The output is "x)]", and only the reason tells. It takes an entry for ")" and ")" to get
  "x)])", though that entry is never used.
- **Absorbing the winner can hand the boundary to a third rule.** The rules are "; " between
  citations, ", " between authors, and ". " after an author. Two citations of one author each give
  "A; B". Add `:absorbs(". ", "; ")`, and they give "A, B", which has neither of those two. Only
  NOTES.md says that a separator gains no rank by absorbing.
- **Some invisible text counts as content.** An item that's only U+FE0F (a variation selector) or
  U+3164 (the Hangul filler) gets a separator on each side, which looks like a doubled comma.
- **Marks aren't normalized.** The mark "é" misses an item that ends in "e" and a combining accent.
  Only NOTES.md says so.

### What was tried
All of it ran from an empty project that added the package.
- 150,000 random styles and trees, against a new model in Python. They had all six places, every
  condition and reach, contradictory tables, bad adjustments, ties, and blank and non-ASCII text.
  Every item, separator, request, depth, replacement and refusal agreed.
- Every code point as a whole item. Just those that README.md lists are dropped.
- Decimal, Char, optional and variant separators; Text and optional kinds; Int values; an empty tree;
  control characters; and empty children in a list of names.
- Callers with `must not panic` and `must only panic explicitly` that use a table, adjustments, `join`
  and reasons. Neither had anything to prove.
- A million items (0.2 s), the same under 10,000 levels with an `inside` rule (0.7 s), 20,000 levels
  that each ask for two separators that combine with themselves (16 s, growing with the square, as
  README.md says), 10,000 marks (0.15 s), and tables in several shapes and orders.
