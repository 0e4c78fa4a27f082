// What it means for a table to be made from a list of entries.

part of table

// The table says all that the entries do, and nothing else.
pub spec fn Table.follows<Separator: Owned + Key + Copy>(
  self,
  entries: [Entry<Separator>],
) -> Bool {
  opaque

  (every a: Separator, b: Separator { @absorbs(a, b) == (a != b and is_chained(entries, a, b)) })
    and every a: Separator, b: Separator, into: Separator {
      (@combination(a, b) is some(made) and made == into) == makes(entries, a, b, into)
    }
}
