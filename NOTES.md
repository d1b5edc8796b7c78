# Notes

README.md explains the words that are used here.

## Rules that must always hold
1. Everything adds up, on each morning and over any run of mornings and corrections. Every kilogram that still counts as landed is either covered and recorded once, or reported as uncovered. What a boat used, lent and has left adds up to what it held, counting handovers, each of which gives its boat just what the lender gives up, and never more than `kg`. All that was offered is lent or still open, and each borrowing is counted once.
2. Nobody lends the pool more than they offered, and lenders earn what borrowers are charged, at the price offered. Refunds never exceed what was paid, and members' balances add up to zero.
3. Quota never covers another species or area unless a supplied conversion allows it, and then only at that conversion's rate.
4. A boat's own catch is covered before any quota that could cover it, or free its other quota for it, is lent, through the pool or by a handover.
5. Apart from grams too few to move, no boat has this morning's catch on its own converted quota while that stock's own quota is left over or lent to the pool.
6. When quota is scarce, accidental catch comes first. Apart from grams too few to move, none of it is left uncovered while quota that could cover it, or free pooled quota for it, goes to targeted catch or stays on offer. Infrequent borrowers get the larger shares, but between stocks that compete for one quota, the listed order decides, and not history.
7. Apart from slivers that the pool's swaps leave, no catch borrows by a later conversion while an earlier stock stays on offer, nor accidental catch while that stock covers targeted catch.
8. A correction undoes no cover of any other catch, and comes off this morning's landings only when nothing is left of that catch from earlier mornings.
9. A handover that moves nothing changes nothing but its own row.
10. Nothing is settled under a name that the cooperative's lists rule out, or above its highest price. A book isn't refused unless it has one of the faults that README.md or this page gives.

## Other rules

### Reading a book
- Names are compared exactly, so capitals count. A name is refused if it's blank, begins or ends with a space, or has an invisible character (a joiner too), a control character such as a tab or a line break, U+2028 or U+2029, a special space such as a no-break one, or an accent that's typed apart from its letter (it must be in Unicode's NFC form).
- An unknown field, a factor below 1, a rate of 0, a negative amount and a total too large for 64 bits are refused.
- A fault is refused even if it wouldn't matter that morning, such as an offer above the highest price that nobody would borrow, a slash in `factors` when nothing is landed gutted, or a handover of 0 kg from a boat to itself.
- The message gives the first name in `factors` that has a slash, or the first unlisted name and its part. A name may be listed twice, or never used.
- Rows for the same boat and stock are added up. A boat may make offers at several prices.
- Each gutted landing or correction is weighed by itself, and rounded up to the gram. Corrections for one boat, stock and kind are then added up.

### Covering catch
- A conversion works one way, and each cover uses just one.
- A boat's quota covers a stock's targeted catch before its accidental catch, and the boat swaps for them in that order too.
- Catch is covered in whole grams, so a conversion can leave quota that's too little to use.
- A short boat may lend quota that's no use for its shortage.
- A boat that's over its limit borrows without being asked, and needn't hold any quota to do so.
- An odd gram goes to the boat whose name sorts first. Each loan's fee is rounded by itself, and half a cent goes to the even cent.

### Swaps
- Neither a boat nor the pool swaps just for better rates, so list the better rates first.
- A boat's swaps leave none of its covered catch uncovered.
- If a boat's swaps leave 10 g or more of a stock spare while that stock's catch is on converted quota, its covers go back to the usual order as far as they can, and it swaps again. The chains of each such round must cover twice as much as the last round's. Less than 10 g stays spare.
- The pool's swaps leave no stock with less of that kind of catch covered than the listed order gave it. They never move a boat's own cover, and one for targeted catch never moves a loan for accidental catch. If no swap covers more, the listed order stands.
- The pool's swaps only decide how much each conversion covers. The loans are then made in the usual order, so an earlier conversion gets a stock's cheaper offers.
- If a chain is too steep to move a gram, another to the same quota is only tried if it needs at most half as much, or for a boat's own quota, a thousandth. Once a boat's chains must cover more than a gram, it's half for those too.
- Each time that one chain is needed again for a shortage, that shortage's later chains must cover twice as much, starting from a gram, or else all that's left of it.
- A swap can free a few grams more than it needs, and those cover uncovered catch if they can.

### Handovers
- A boat that's handed quota spends it in the usual order, as if it had held it all morning. If it has already handed some over that morning, the new quota takes over from its later conversions, and so does the quota that this frees, to the gram. None of its covered catch becomes uncovered.
- Handed quota isn't kept for another boat's accidental catch. A correction returns it to the boat that was handed it, and not to the lender.
- Lenders whose handovers move any quota come first among the settlement's own covers.

### From one morning to the next
- Uncovered catch is a running balance, not to be added up across mornings.
- Quota that's lent today is gone tomorrow, unless a correction returns it, so a member keeps a reserve by offering less.
- History counts the mornings with any loans, whatever weight was borrowed, and doesn't fade.
- The record is in order of boat and catch. Rows that differ only in `kg` and `fee` are added together, also before a correction undoes any.
- A recorded row's rate and price stand, whatever today's conversions and highest prices are.
- Among rows that a correction could undo equally early, it goes by the quota's stock, then the lender's name, then the lower rate. Half a cent of a refund goes to the even cent.
- The statement adds a stock's accidental and targeted catch together. It leaves out a boat that has caught, lent to the pool and holds nothing, even if it handed quota over, and knows nothing of mornings from before the book had a record.
