# Notes

## Open questions
None.

## Rules that must always hold
1. Every kilogram landed is either covered once or reported as uncovered.
2. No quota is spent twice: what a boat used, lent and has left adds up to what it held, counting what handovers brought and took.
3. A boat's own catch is covered before any quota that could cover it, or free its other quota for it, is lent, through the pool or by a handover.
4. Quota never covers another species or area unless a supplied rule allows it, and then only at that rule's rate.
5. Nobody lends the pool more than they offered, and lenders earn what borrowers are charged, at the price offered.
6. When quota is scarce, accidental catch comes first, and infrequent borrowers get the larger shares. Between stocks that compete for one quota, the listed order decides, and not history.
7. Weight, quota and offers still add up over a run of mornings, and each borrowing is counted once.
8. A book isn't refused unless it has one of the faults listed below.
9. Nothing is settled under a name that the cooperative's lists rule out, or above its highest price.
10. Apart from grams too few to move, no accidental catch is left uncovered while quota that could cover it, or free pooled quota for it, goes to targeted catch or stays on offer.
11. Apart from slivers that the pool's swaps leave, no catch borrows by a later conversion while an earlier stock stays on offer, nor accidental catch while that stock covers targeted catch.
12. Over any run of mornings and corrections, every kilogram that still counts as landed is recorded once or uncovered, and each boat's quota used, lent and left adds up to what it held, counting what handovers brought and took.
13. Refunds never exceed what was paid, and members' balances add up to zero.
14. A correction undoes no cover of any other catch, and comes off this morning's landings only when nothing is left of that catch from earlier mornings.
15. A handover never makes or loses quota: the boat gets just what the lender gives up, and never more than `kg`.
16. A handover that moves nothing changes nothing but its own row, and a book with no handovers settles as if there were no such thing.
17. Apart from grams too few to move, no boat has this morning's catch on its own converted quota while that stock's own quota is left over or lent to the pool.

## Other rules
The owner has settled the first six.
- A lender can give what its own catch leaves, and makes no conversion just to give more.
- A short boat may lend quota that's no use for its shortage.
- Accidental catch is served in full before any targeted catch, and a boat that has borrowed n times gets 1/(n + 1) of a newcomer's share. The cooperative says on each landing whether it's accidental.
- Swaps may link conversions: if cod may cover hake, and saithe cod, then saithe can in effect pay for hake. Neither a boat nor the pool swaps just for better rates, so list the better rates first.
- The listed order, not history, decides between stocks that compete for one quota. What swaps then free goes to the shortages in order of stock.
- History counts the mornings with any loans, whatever weight was borrowed, and doesn't fade. Quota that's lent today is gone tomorrow, unless a correction returns it, so a member keeps a reserve by offering less.
- Each gutted landing's live weight is rounded up to the gram. If its species has no factor, the whole book is refused.
- A book is refused if a name in `factors` has a slash anywhere, even if nothing is landed gutted. The message gives the first such name.
- A boat's quota covers its own stock before it's converted, and a stock's targeted catch before its accidental catch.
- A boat that's still short then swaps: spare quota takes over some of that morning's covered catch, to free quota that can cover the shortage. It swaps no more than it needs, by the shortest chain first, and takes its shortages in order of stock, with a stock's targeted catch first. No covered catch becomes uncovered.
- If a boat's swaps leave 10 g or more of a stock spare while that stock's catch is on converted quota, its covers go back to the usual order as far as they can, and it swaps again. The chains of each such round must cover twice as much as the last round's. Less than 10 g stays spare.
- The pool swaps in the same way, first for accidental catch, and then for targeted catch from what's left. No stock ends with less of that kind of catch covered than the listed order gave it. A swap never moves a boat's own cover, and one for targeted catch never moves a loan for accidental catch. If no swap covers more, the listed order stands.
- The pool's swaps only decide how much each conversion covers. The loans are then made in the usual order, so an earlier conversion gets a stock's cheaper offers, and a borrower pays the price of the quota that it ends up with.
- If a chain is too steep to move a gram, another to the same quota is only tried if it needs at most half as much, or for a boat's own quota, a thousandth. Once a boat's chains must cover more than a gram, it's half for those too.
- Each time that one chain is needed again for a shortage, that shortage's later chains must cover twice as much, starting from a gram, or else all that's left of it. So slivers aren't used over and over to swap for better rates.
- A conversion works one way, and each cover uses just one. Two rules for one pair of stocks, or a rule from a stock to itself, are refused.
- Catch is covered in whole grams, so a conversion can leave a sliver of quota that's too small to use. A swap can free a few grams more than it needs, and those cover uncovered catch if they can.
- Rows for the same boat and stock are added up. A boat may make offers at several prices.
- A boat needn't hold any quota to borrow.
- An odd gram goes to the boat whose name sorts first. Each loan's fee is rounded by itself, and half a cent goes to the even cent.
- Uncovered catch stays in the next book until it's covered, so it's a running balance, not to be added up across mornings.
- What's left of an offer stays open in the next book.
- The next book's record has the year's own covers and loans, in order of boat and catch. Rows that differ only in `kg` and `fee` are added together, also before a correction undoes any.
- A recorded row is refused if it has no weight, only some of `lender`, `price` and `fee`, or a stock that covers itself at a rate other than 1. Its rate and price stand, whatever today's conversions and highest prices are.
- Each correction is weighed by itself, like a landing and by today's factor, and those for one boat, stock and kind are then added up. If they exceed that catch, the book is refused.
- A correction comes off catch left uncovered from earlier mornings, then loans, dearest first by price times rate, then converted own covers, highest rate first, then the stock's own quota, and this morning's landings last. Ties go by the quota's stock, then the lender's name, then the lower rate.
- Undone quota returns to its holder at the recorded rate, before the morning is settled. A lender's goes back on offer at the recorded price, unless that's now above the stock's highest price.
- A refund is the row's fee in proportion to the weight undone, and half a cent goes to the even cent. `earnings` and `charges` leave refunds out, and the statement is net of them.
- What a handover can't move lapses, even if a later one brings its lender more. Lenders whose handovers move any quota come first among the settlement's own covers.
- A boat that's handed quota spends it in the usual order, as if it had held it all morning. If it has already handed some over that morning, the new quota takes over from its later conversions, and so does the quota that this frees, to the gram. None of its covered catch becomes uncovered.
- Handed quota is the boat's own, so it may meet that boat's offers, and isn't kept for another boat's accidental catch. A correction returns it to that boat, and not to the lender.
- A handover from a boat to itself is refused, even of 0 kg.
- The statement adds a stock's accidental and targeted catch together. It leaves out a boat that has caught, lent to the pool and holds nothing, even if it handed quota over, and knows nothing of mornings from before the book had a record.
- If `boats` or `stocks` isn't empty, a book that names any other is refused, with the first such name and its part. A name may be listed twice, or never used. With no list, a misspelt name is a new boat or stock.
- A book with an offer above its stock's price in `max_prices` is refused, even if nobody would borrow it. Up to that price, a boat that's over its limit borrows without being asked.
- Names are compared exactly, so capitals count. A name is refused if it's blank, begins or ends with a space, or has an invisible character (a joiner too), a control character such as a tab or a line break, U+2028 or U+2029, a special space such as a no-break one, or an accent that's typed apart from its letter (it must be in Unicode's NFC form).
- An unknown field, a factor below 1, a rate of 0, a negative amount and a total too large for 64 bits are refused.
