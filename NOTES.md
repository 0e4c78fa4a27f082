# Notes

## Open questions
- **What if the table says nothing about two separators that meet?** The spec is silent. Failing
  would break a page just because an optional piece vanished, so the one that was asked for
  further out in the tree wins, and then the one from the earlier rule. The reason records it.
- **Does an empty item still make requests?** The spec speaks of "requests left when items are
  empty", but also says that an empty item never changes the output. So it makes none, and the
  requests that compete are those of the items that it leaves side by side.

## Rules that must always hold
1. Every item that has content comes out once, in the order in which I gave it.
2. Two separators never stand side by side.
3. Nothing comes before the first item or after the last, unless a rule asks to reach the ends.
4. Adding an empty item or group, anywhere, changes nothing: not even a reason.
5. A boundary has a separator exactly when one of my rules asks for one there.
6. A separator is one that a rule asked for there, or one that my table made from those.
7. A reason is true: it names my rules, and each of its steps is one that my table allows.
