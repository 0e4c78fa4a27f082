# Notes

## Open questions
None.

## Rules that must always hold
1. Every item that has content comes out once, in the order in which I gave it.
2. Two separators never stand side by side.
3. Nothing comes before the first item or after the last, unless a rule asks to reach the ends.
4. Adding an empty item or group, anywhere, changes nothing: not even a reason.
5. A boundary has a separator exactly when one of my rules asks for one there.
6. A separator is one that a rule asked for there, or one that my table made from those, or one that
   my adjustments made from the settled one.
7. A reason is true: it names my rules, and each of its steps is one that my table allows.
8. Using the package leaves me nothing to prove, whatever my types are. So its code has no
   `proved require`, which my release would have to prove again.
9. A request between two groups outranks one between kinds that are found only inside both of those
   groups, in whichever order I list the rules.
10. An item that's only blank characters changes nothing, not even a reason, and no other text is ever
    dropped or altered.
11. A separator is replaced exactly when one of my adjustments applies to the item beside it, and its
    reason says which, truly.
12. Adjustments never change an item, or which boundaries have a separator, or what was requested
    there.
13. A rule between the last two asks at most once among the children of one group, and only just
    before the last of them. By rule 4, an empty child doesn't count.
14. Wherever a rule between the only two asks, one between the last two with the same conditions asks
    too.
15. The best request is never lost to one that it outranks: the settled separator is its own, or comes
    from it by absorbing and combining alone.
16. The order of my table's entries never changes which separator I get.

## Other rules
- A character is a Unicode code point, in a mark's length too. Nothing is normalized, so "…" isn't
  "...", and an "e" with a combining accent starts with the mark "e".
- If several adjustments are at fault, the failure names the earliest. Of two that disagree, the later
  one is at fault.
- A rule between two kinds makes one request at a boundary, however many nested pairs match there.
- A repeated or combined separator keeps the earliest position of its parts.
- If several separators absorb one, a reason names just one of them as doing so. They all stand for
  the best request if it did, so another of them may win.
- A table may repeat an entry, or say that a separator absorbs itself. Neither changes anything,
  though a separator can't both absorb and combine with itself.
- A reason lists absorptions and repeats as the requests arrive, so a separator may be "repeated" and
  then absorbed. The separator that's left is the same as by the README's order.
- Tens of thousands of levels, or thousands of separators, needn't be faster or smaller than README.md
  says.
