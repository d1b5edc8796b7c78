# Notes

## Open questions
- **May a boat that is over on one species lend another?** "A boat's own catch is covered before any of its quota is lent" could forbid it. In a mixed fishery that would shut most members out of the pool, so a boat may lend, but only quota that can't cover what it's still short of.
- **How strong is "favoring"?** Accidental catch is served in full before any targeted catch. Frequent borrowers aren't shut out: a boat that has borrowed n times gets 1/(n + 1) of a newcomer's share.
- **Who says that a catch was accidental?** The cooperative does, on each landing. Nothing here judges it.

## Rules that must always hold
1. Every kilogram landed is either covered once or reported as uncovered.
2. No quota is spent twice: what a boat used, lent and has left adds up to what it held.
3. A boat's own catch is covered before any quota that could cover it is lent.
4. Quota never covers another species or area unless a supplied rule allows it, and then only at that rule's rate.
5. Nobody lends more than they offered, and lenders earn what borrowers are charged, at the price offered.
6. When quota is scarce, accidental catch comes first, and infrequent borrowers get the larger shares.
