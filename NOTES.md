# Notes

## Rules that must always hold
1. Every item that has content comes out once, unaltered, and in the order in which I gave it. A text
   has content unless it's only blank characters.
2. Adding an empty item or group, anywhere, changes nothing: not even a reason.
3. A boundary has one separator if any of my rules asks there, and otherwise none. So two never stand
   side by side, and an end of the output has one only if a rule asks to reach the ends.
4. A rule between the last two asks at most once among the children of one group, and only just
   before the last of them that isn't empty.
5. Wherever a rule between the only two asks, one between the last two with the same conditions asks
   too.
6. A request between two groups outranks one between kinds that are found only inside both of those
   groups, in whichever order I list the rules.
7. The settled separator is one that a rule asked for there, or one that my table made from those. It
   is the best request's own, or comes from that by absorbing and combining alone, so the best request
   is never lost to one that it outranks.
8. The order of my table's entries never changes which separator I get.
9. I get the settled separator, or what my adjustments made from it. It's replaced exactly when one
   of them applies to the item beside it. They never change an item, which boundaries have a
   separator, or what was requested there.
10. A reason is true: it names my rules, each of its steps is one that my table allows, and it says
    which adjustment made each replacement.
11. Using the package leaves me nothing to prove, whatever my types are. So its code has no
    `proved require`, which my release would have to prove again.

## Other rules
- A character is a Unicode code point, in a mark's length too. So an "e" with a combining accent is
  two characters, and starts with the mark "e".
- If several adjustments are at fault, the failure names the earliest. Of two that disagree, the later
  one is at fault.
- A rule between two kinds makes one request at a boundary, however many nested pairs match there.
- A repeated or combined separator keeps the earliest position of its parts.
- If several separators absorb one, a reason names just one of them as doing so. Another of them may
  be the one that wins.
- A table may repeat an entry, or say that a separator absorbs itself. Neither changes anything,
  though a separator can't both absorb and combine with itself.
- A reason lists absorptions and repeats as the requests arrive, so a separator may be "repeated" and
  then absorbed.
