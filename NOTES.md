# Notes

## Open questions
- **May a boat that is over on one species lend another?** "A boat's own catch is covered before any of its quota is lent" could forbid it. In a mixed fishery that would shut most members out of the pool, so a boat may lend, but only quota that's no use for what it's still short of.
- **How strong is "favoring"?** Accidental catch is served in full before any targeted catch. Frequent borrowers aren't shut out: a boat that has borrowed n times gets 1/(n + 1) of a newcomer's share.
- **Who says that a catch was accidental?** The cooperative does, on each landing. Nothing here judges it.
- **May a boat's swaps link two conversions?** If cod may cover hake, and saithe cod, a boat that's short of hake puts its saithe on its cod, and its cod on its hake. Each step follows a rule, and otherwise the boat would lend its saithe while it's short. But the effect is that saithe pays for hake, which no one rule allows.
- **Should a boat swap just for better rates?** It swaps only to use quota that it has to spare. If poor rates are listed first and use up its quota, it stays short, though better ones might have covered it. So list the better rates first.
- **Should borrowing history fade, or count by weight?** It never resets, even at the year's end, unless the cooperative edits it. A morning's loan of one gram counts as much as one of ten tonnes.
- **Should a boat keep quota back for later in the year?** Only the landings in the book are known, so quota that's lent today is gone tomorrow. A member keeps a reserve by offering less.

## Rules that must always hold
1. Every kilogram landed is either covered once or reported as uncovered.
2. No quota is spent twice: what a boat used, lent and has left adds up to what it held.
3. A boat's own catch is covered before any quota that could cover it, or free other quota for it, is lent.
4. Quota never covers another species or area unless a supplied rule allows it, and then only at that rule's rate.
5. Nobody lends more than they offered, and lenders earn what borrowers are charged, at the price offered.
6. When quota is scarce, accidental catch comes first, and infrequent borrowers get the larger shares.
7. Weight, quota and offers still add up over a run of mornings, and each borrowing is counted once.
8. A book isn't refused unless it has one of the faults listed below.
9. Nothing is settled under a name that the cooperative's lists rule out, or above its highest price.
10. Apart from grams too few to move, no accidental catch is left uncovered while quota that could cover it, or free pooled quota for it, goes to targeted catch or stays on offer.

## Other rules
- Each gutted landing's live weight is rounded up to the gram. If its species has no factor, the whole book is refused.
- A boat's quota covers its own stock before it's converted, and a stock's targeted catch before its accidental catch.
- A boat that's still short then swaps: spare quota takes over some of that morning's covered catch, to free quota that can cover the shortage. It swaps no more than it needs, by the shortest chain first, and takes its shortages in order of stock, with a stock's targeted catch first. No covered catch becomes uncovered.
- The pool swaps in the same way, first for accidental catch, and then for targeted catch from what's left. No stock ends with less of that kind of catch covered than the listed order gave it. A swap never moves a boat's own cover, and one for targeted catch never moves a loan for accidental catch. If no swap covers more, the listed order stands.
- The pool's swaps only decide how much each conversion covers. The loans are then made in the usual order, so an earlier conversion gets a stock's cheaper offers, and a borrower pays the price of the quota that it ends up with.
- A chain that's too steep to move a gram doesn't hide a better one to the same quota, unless the better one saves too little to matter: less than half for the pool, or a factor under 1,000 for a boat.
- A conversion works one way, and each cover uses just one. Two rules for one pair of stocks, or a rule from a stock to itself, are refused.
- Catch is covered in whole grams, so a conversion can leave a sliver of quota that's too small to use. A swap can free a little more than it needs in each offer. That covers uncovered catch if it can, but no loan is moved back to use it up.
- Rows for the same boat and stock are added up. A boat may make offers at several prices.
- A boat needn't hold any quota to borrow.
- An odd gram goes to the boat whose name sorts first. Each loan's fee is rounded by itself, and half a cent goes to the even cent.
- Uncovered catch stays in the next book until it's covered, so it's a running balance, not to be added up across mornings.
- What's left of an offer stays open in the next book. A morning with any loans counts as one borrowing.
- If `boats` or `stocks` isn't empty, a book that names any other is refused, with the first such name and its part. A name may be listed twice, or never used. With no list, a misspelt name is a new boat or stock.
- A book with an offer above its stock's price in `max_prices` is refused, even if nobody would borrow it. Up to that price, a boat that's over its limit borrows without being asked.
- Names are compared exactly, so capitals count. A name is refused if it's blank, begins or ends with a space, or has an invisible character (a joiner too), a special space such as a no-break one, or an accent that's typed apart from its letter (it must be in Unicode's NFC form).
- An unknown field, a factor below 1, a rate of 0, a negative amount and a total too large for 64 bits are refused.
