# Harbor catch quota pool

A library, with a small command, that settles a harbor's landings against its boats' quota. Each boat's own quota covers its catch first, and is rearranged if its spare quota can then cover more. Members may hand what's left straight to another boat. What they offer to lend is then shared among the boats that are over their limit, favoring accidental catch and infrequent borrowers. The result lists the loans, what lenders earn, and the weight that's still uncovered. The book keeps a record of the year, from which landings can be corrected and each member's statement totaled.

## The command

    stet build
    tmp/main example/monday.json                  # prints example/monday.txt
    tmp/main example/monday.json --output json    # the same settlement, for programs
    tmp/main example/monday.json --output next > tmp/tuesday.json
    tmp/main example/monday.json --output statement    # each member's year so far

`next` is the next morning's book, to which you add the landings and any corrections or handovers. With no file, the command reads standard input. It exits with 1 if it refuses the book, 2 for a wrong option or a file that it can't read, and 3 if output was lost.

A book is a JSON object, as in [example/monday.json](example/monday.json). Any of its parts may be left out. A stock is a species and an area, such as `"cod/4a"`. Landings are weighed to the gram, and quota is in live weight.

| Part | What it holds |
|-|-|
| `holdings` | Rows of `boat`, `stock` and the `kg` of quota that it has left |
| `landings` | Rows of `boat`, `stock`, `kg`, `form` (`"whole"` or `"gutted"`), and optionally `"accidental": true` |
| `uncovered` | Rows of `boat`, `stock`, live `kg` and `accidental`, left from earlier mornings |
| `factors` | For each species, its live kg for each gutted kg, to 4 places. A factor can't be for one area, so a name with a slash is refused |
| `offers` | Rows of `boat`, `stock`, the most `kg` to lend, and a `price` for each kg of quota, to 4 places |
| `conversions` | Rows of `from`, `to` and `rate`: `rate` kg of `from` quota covers 1 kg of `to` catch, to 3 places |
| `times_borrowed` | For each boat, the number of earlier settlements in which it borrowed |
| `boats`, `stocks` | The names that the book may use. If a list isn't empty, a book that names any other boat, or stock, in any part is refused. The species in `factors` needn't be listed |
| `max_prices` | For each stock, the highest `price` that an offer may ask. A book with a dearer offer is refused. A stock that's left out has no ceiling |
| `record` | The year's own covers and loans, to which each next book adds. Rows of `boat`, `stock`, `accidental`, live `kg`, the stock that the quota was `from`, and its `rate`. A loan also has `lender`, `price` and `fee` |
| `corrections` | Rows like those of `landings`, with the weight to take off that boat's catch of that stock and kind |
| `handovers` | Rows of `lender`, `boat`, `stock` and the `kg` of quota to lend straight to that boat, written as in a holding |

## The library

Add it to your project with `stet add DIR harbor/quota_pool`, where DIR is this folder, and write `import harbor/quota_pool`. [quota_pool.stet](quota_pool.stet) lists all that it offers.

`settle(book)` returns a `Settlement`, and `next_book(book, settled)` carries it forward. `statement(book, settled)` totals the year so far. None of them does any input or output. [example/demo.stet](example/demo.stet) is a whole program to start from.

## How the pool is shared

1. Accidental catch is served first, and then targeted catch.
2. For each of those, every stock's quota goes to its own stock, and then the conversions are tried in their listed order.
3. If that would leave some of it uncovered, spare pooled quota takes over other catch of the same kind, to free quota for the shortage. These swaps go by the shortest chain, take shortages in order of stock, and move no more than is needed. If they pass over more than a sliver of an earlier stock, loans are moved back to it.
4. The cheapest offers go first, and each price is shared out by itself.
5. Borrowers get equal shares, up to what they need, but a boat that has borrowed n times gets 1/(n + 1) of a share. Lenders at the same price lend equal amounts, up to what they can spare.

## Handovers

A handover lends quota straight to another boat for the rest of the year, outside the pool. Handovers are made after corrections, one at a time, in their listed order. Each moves its `kg`, or as much as the lender can give, and the rest lapses. **A lender's own catch comes first:** if Pia holds 100 cod and lands 70, she can give 30. She makes no conversion just to give more. Her offers hold nothing back, and stay open as they were.

The boat then holds that quota as its own. It covers the boat's catch that morning, before the boat borrows or hands any on, and what's left stays in its holdings. If that ends a conversion, the quota it frees is there for the boat's later handovers. A handover has no fee, isn't in the record or the statement's quota lent, and doesn't count in `times_borrowed`. One from a boat to itself is refused.

The settlement's `handed_over` has a row for each handover, whose `kg` is what moved, even if that's 0. One that moves nothing changes nothing else. The report shows them if there are any. The next book has no handovers.

## Corrections and statements

If a landing of 200 kg was typed as 2,000, add a correction of 1,800 to the next book. Before anything is covered, the weight comes off:

1. Catch left uncovered from earlier mornings.
2. Its recorded loans, dearest first by price times rate.
3. Its recorded own covers: converted ones first, highest rate first, and the stock's own quota last.
4. This morning's landings.

A correction doesn't say which landing it means, so **it's taken to mean earlier mornings.** A landing in this morning's book is best mended by editing its row.

Undone quota returns to its holder at the recorded rate. A lender refunds that share of the fee, and its quota goes back on offer at the recorded price, unless that's now above the stock's highest price. The morning is then settled as usual, so returned quota covers its holder's catch before it's lent again. A book that corrects more than was caught is refused. Catch that was covered before the book had a record can't be corrected.

**Nothing else in the record moves, and `times_borrowed` doesn't fall.** A boat's loan for another catch stands, even if it now has the quota to cover that catch itself.

The settlement lists what was `undone`, with each refund as its `fee`. Its `earnings` and `charges` are for this morning's loans alone.

The statement includes this morning. For each stock that a boat has caught, lent or still holds, it gives the live catch, how much of that is on the boat's own quota, borrowed and uncovered, and the quota lent to the pool and left. It then gives each boat's earnings and charges, net of refunds, and its balance, which is negative if the boat owes.

NOTES.md has the smaller rules.

## What's proved

### Each morning

These hold for every book that `settle` accepts. "Could cover" means directly or by one conversion. **Finding the swaps that cover more, a boat's or the pool's, is only tested.**

Weight, quota and money:

- Every gram of live weight that isn't corrected is either covered once or reported as uncovered, for each boat and stock. Gutted weight is converted by its species' factor.
- No quota is made or lost. What a boat used, lent and has left adds up to what it held, counting corrections and handovers. None of those three is negative.
- Quota covers another species or area only by a supplied rule, and at exactly its rate.
- Nobody lends the pool more than they offered or a correction put back on offer, or at another price.
- Each fee is the quota times its price, to the nearest cent. Earnings and charges are the sums of those fees.
- No catch or quota is settled under a name that the book's lists rule out, and no loan is above its stock's highest price.

A boat's own catch, handovers and corrections:

- No boat lends or hands over quota that could cover a gram that it had to borrow or leave uncovered. **Which of its quota it spends is only tested.**
- Each handover has its row, in order. The boat gets just what the lender gives up, and never more than `kg`.
- A lender with no catch to cover gives all of `kg`, or all that it holds by then. That a lender with catch gives all that it can spare is only tested.
- A correction undoes covers of its own catch alone, and exactly the weight that can't come off earlier mornings' uncovered catch, up to all that's recorded. Which rows go first is only tested.
- A correction comes off this morning's landings only when nothing is left of that catch from earlier mornings.
- No row has more undone or refunded than was recorded. Each refund is in proportion to the weight undone, to the nearest cent.

The pool:

- No loan for targeted catch could cover a gram of the accidental catch that's left uncovered.
- No catch is left uncovered while quota that could cover it is still held and on offer.
- Nobody borrows while a better offer could still cover a gram of their catch. A better offer is the same stock for less, or an earlier stock: one that comes first in [the pool's order](#how-the-pool-is-shared). Nor does a better offer go to targeted catch while accidental catch takes a worse one.
- **Once the pool has made a swap, it may pass over a sliver of an earlier stock.** A sliver is an offer, or a loan for targeted catch, that's too small to cover 100 g at its stock's steepest rate. The pool's swaps are also [checked on every call](#whats-checked-at-run-time), and the two rules above rest on that check.
- Infrequent borrowers get the larger shares. Each time one stock's quota is shared out at one price, a boat that's left short gets its due, to within a gram: 1/(n + 1) of a share, if it has borrowed n times. Those odd grams can add up over a morning.
- A boat that's left with uncovered catch borrowed at least as much for it as any more frequent borrower did. **History is only compared within one stock and kind of catch,** and not between stocks that compete for the same quota.

### Which books are accepted

- A book is refused if:
  - it names a boat or a stock that its lists rule out
  - an offer is above its stock's highest price
  - a gutted landing or correction has no factor, or a factor's name has a slash
  - a pair of stocks has two conversions, or a stock converts to itself
  - a boat hands quota to itself
  - corrections exceed a catch
  - a recorded row has no weight, only some of a loan's fields, or a stock covering itself at a rate other than 1
- Any other book is accepted, up to these limits. A larger one may be accepted too, or refused as too large.
  - Its live catch, corrections, holdings and offers each total at most ten million tonnes. Recorded quota counts as both held and offered.
  - No price is above 1,000,000 a kg, and its recorded fees add up within 64 bits.
- `settle`, `next_book` and `statement` always finish and never panic, unless memory runs out.

### From one morning to the next

- The next book has the uncovered catch, the quota and the offers that were left. It has the same factors, conversions, lists of names and highest prices, and no landings, corrections or handovers.
- Its record is the old one, less what was undone, plus the morning's covers and loans. No row of it would be refused for its weight, fields or rate. That a recorded loan keeps the `price` that it was made at is only tested.
- Each boat that borrowed has one more borrowing, and no other history changes.
- `next_book` accepts a book with its own settlement, unless a count or a recorded row would outgrow 64 bits.
- A statement's amounts are the totals of that record, and of the catch and quota that are left. It leaves out no boat or stock that has any, and its balances add up to zero.

### Over any run of mornings

Each morning may add landings, corrections, handovers, holdings and offers, and change factors, conversions and highest prices. **The proof doesn't cover any other edit to a book, or saving and reading it as JSON.**

- Every gram that was landed and not corrected is in the last book's record once, or is still uncovered.
- Each boat's quota, counting handovers, is recorded as used or lent, or is still held.
- Every fee is either refunded or still in the record, so refunds never exceed what was paid.
- All offers, including those put back, are lent or still open.
- Each boat's history has grown by the mornings on which it borrowed.

That a boat's own catch comes first, and who gets what share, are proved for each morning by itself. Quota that a boat lent on Monday isn't there for its own catch on Tuesday.

## What's checked at run time

Each name, amount, factor and rate is checked as it's read, by the rules in NOTES.md. A total or a fee that doesn't fit in 64 bits makes the book too large.

The pool's swaps are checked on every call that has any: no catch may be left uncovered while an offer could still cover a gram of it, or borrow while the same stock is on offer for less, or borrow by a later conversion while more than a sliver of an earlier stock is on offer. Swaps that failed would be dropped, and the listed order used, which is why those three rules hold for every book. That they pass is only tested.

## What's only tested

- That a short boat lends or hands over no quota that would free other quota for its shortage, apart from grams too few to swap. Books are generated from a known way to cover everything, and with rates from 0.5 to 3.
- That no boat has this morning's catch on its own converted quota while 10 g or more of that stock's own quota is left over or lent to the pool. Books are generated with and without handovers, at ordinary and very steep rates.
- That no catch is left uncovered while quota that could free pooled quota for it stays on offer, or goes to targeted catch if the shortage is accidental, apart from grams too few to move. Targeted catch does stay uncovered if freeing quota for it would move a loan for accidental catch. Books are generated with rates from 0.5 to 3 and several lenders, and anything under 100 kg is let off.
- That a rule too steep to use doesn't change the swaps, and that slivers don't lead to swaps for better rates.
- That a book of two boats and four stocks settles within a second, whatever its weights and rates. A script tries 2,000 of them.
- Which swaps a boat and the pool make: the order of shortages, the shortest chain first, no more than is needed, and the prices paid. Generated books are compared with a model that finds its own swaps, at rates that leave nothing to round.
- The order in which a boat spends its own quota, which of two stocks gets pooled quota that could cover either, that lenders at one price lend equal amounts, and who gets an odd gram among equals. Also that the pool's swaps leave no stock with less covered, and are only made to cover more. Generated harbors are compared with a second model, which has odd rates and moves one gram at a time, for one morning and for a run of four. It takes the swaps from `settle`, with each lender's part in the pool's, and only if they cover more.
- How much a lender with catch gives, and the order in which a boat spends what it's handed. Generated harbors are compared with a model that edits two holdings by hand. For a boat that's handed quota after it has lent, that's only with rules that need no swaps or rounding.
- That a handover which moves nothing changes only its own row. That the step which makes handovers changes nothing in a book with none is proved.
- That the order of holdings, landings and offers doesn't matter, and that a morning with nothing new changes nothing.
- The order in which a correction undoes rows, that rows are merged and sorted, and that a statement is in order, has no empty or repeated lines and isn't refused. Runs of four mornings are compared with a model that undoes one gram at a time.
- That half a cent goes to the even cent, in a fee or a refund.
- That names which differ only by invisible or control characters, special spaces or how an accent was typed can't both be accepted.
- The command: reading, printing, messages and exit codes, and that a book reads back unchanged from its JSON. A script audits its output for 200 boats and 200,000 landings, another the pool's swaps among 400 boats and 100 conversions, a third 50,000 corrections to a record of 200,000 rows, and a fourth 10,000 handovers.
- That another project can add the library and call it.
