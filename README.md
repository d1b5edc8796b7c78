# Harbor catch quota pool

This is a library, with a small command, for a harbor cooperative. Each boat has a yearly allowance of fish, called quota, and every kilogram that it lands has to be covered by quota. Each morning, the program covers a boat's catch from its own quota first. It then shares out what members have offered to the common pool among the boats that are short. It reports the loans, what lenders earn and borrowers owe, and the weight that's still uncovered.

## A first morning

The cooperative writes each morning's facts in a JSON file, called the *book*. In this one, Ada holds quota for 100 kg of cod in area 4a, and lands 150 kg. Pia offers to lend 80 kg of hers, at 1.50 a kg. From this folder, run `stet build`, which writes the command to tmp/main, and then run this:

```sh
cat > tmp/monday.json <<'END'
{
  "holdings": [
    {"boat": "Ada", "stock": "cod/4a", "kg": 100},
    {"boat": "Pia", "stock": "cod/4a", "kg": 200}
  ],
  "offers": [{"boat": "Pia", "stock": "cod/4a", "kg": 80, "price": 1.50}],
  "landings": [{"boat": "Ada", "stock": "cod/4a", "kg": 150, "form": "whole"}]
}
END
tmp/main tmp/monday.json
```

It prints the morning's *settlement*. Ada's own quota covers 100 kg, and she borrows the other 50 from Pia.

```text
Covered by own quota
Boat  Catch   Live kg  Quota   Quota kg
Ada   cod/4a  100.000  cod/4a   100.000

Loans
Borrower  Catch   Live kg  Quota   Quota kg  Lender  Price    Fee
Ada       cod/4a   50.000  cod/4a    50.000  Pia      1.50  75.00

Uncovered: none

Lenders earn
Boat  Amount
Pia    75.00

Borrowers owe
Boat  Amount
Ada    75.00

Quota left
Boat  Quota   Quota kg
Pia   cod/4a   150.000
```

## The next morning

`--output next` prints the next morning's book. It has the quota and offers that are left, any uncovered catch, and a record of the year so far. You add the new landings, in an editor or as `sed` does here. On Tuesday, Bea lands 40 kg of cod, and holds no quota.

```sh
tmp/main tmp/monday.json --output next > tmp/next.json
landing='{"boat": "Bea", "stock": "cod/4a", "kg": 40, "form": "whole"}'
sed "s|\"landings\": \[|&$landing|" tmp/next.json > tmp/tuesday.json
tmp/main tmp/tuesday.json --output statement
```

Tuesday's book is settled like Monday's, but `--output statement` prints each member's year so far. Only 30 kg of Pia's offer was left, so 10 kg of Bea's catch is uncovered. It stays in the book until there's quota for it.

```text
Catch and quota so far this year
Boat  Stock   Live kg  Own quota  Borrowed  Uncovered  Quota lent  Quota left
Ada   cod/4a  150.000    100.000    50.000      0.000       0.000       0.000
Bea   cod/4a   40.000      0.000    30.000     10.000       0.000       0.000
Pia   cod/4a    0.000      0.000     0.000      0.000      80.000     120.000

Balances
Boat  Earnings  Charges  Balance
Ada       0.00    75.00   -75.00
Bea       0.00    45.00   -45.00
Pia     120.00     0.00   120.00
```

`--output json` prints the settlement for other programs to read. With no file, the command reads standard input. It exits with 1 if it refuses the book, 2 for a wrong option or a file that it can't read, and 3 if output was lost. [example/monday.json](example/monday.json) is a fuller book, and [example/monday.txt](example/monday.txt) is its settlement.

## Words

- A **stock** is a species in an area, such as `"cod/4a"`. Quota and catch are counted by stock.
- **Live weight** is what the fish weighed whole, and is what quota is counted in. A species' **factor** turns gutted weight into live weight.
- Catch is either **accidental** or **targeted**. The cooperative says which on each landing, and the two kinds are counted apart.
- A **conversion** lets one stock's quota cover another stock's catch, at a **rate**. At a rate of 2, it takes 2 kg of quota to cover 1 kg of catch. A high rate is called **steep**.
- The **listed order** is the order in which quota is tried. Each stock's quota goes to its own catch, and then the conversions are tried as the book lists them. An **earlier stock** is one that's tried sooner for the same catch.
- A **swap** moves covered catch onto other quota, to free quota for catch that's uncovered. Say that cod may cover hake, and saithe may cover cod. If all of the cod quota went to cod, a swap covers some of that catch with spare saithe, and the cod that it frees covers the hake. One swap may free the quota for another, which makes a **chain**.
- A **sliver** is an offer, or a loan for targeted catch, that's too small to cover 100 g at its stock's steepest rate. Swaps move whole grams, so they can leave slivers.
- A **handover** lends quota straight to another boat for the rest of the year, outside the pool.
- A **correction** takes weight off a catch that was entered by mistake.

## The book

Any part of a book may be left out. Landings are weighed to the gram.

| Part | What it holds |
|-|-|
| `holdings` | Rows of `boat`, `stock` and the `kg` of quota that it has left |
| `landings` | Rows of `boat`, `stock`, `kg`, `form` (`"whole"` or `"gutted"`), and optionally `"accidental": true` |
| `uncovered` | Rows of `boat`, `stock`, live `kg` and `accidental`, left from earlier mornings |
| `factors` | For each species, its live kg for each gutted kg, to 4 places |
| `offers` | Rows of `boat`, `stock`, the most `kg` to lend, and a `price` for each kg of quota, to 4 places |
| `conversions` | Rows of `from`, `to` and `rate`: `rate` kg of `from` quota covers 1 kg of `to` catch, to 3 places |
| `times_borrowed` | For each boat, the number of earlier settlements in which it borrowed |
| `boats`, `stocks` | The names that the book may use. An empty list allows any, and the species in `factors` needn't be listed |
| `max_prices` | For each stock, the highest `price` that an offer may ask. A stock that's left out has no ceiling |
| `record` | The year's own covers and loans, to which each next book adds. Rows of `boat`, `stock`, `accidental`, live `kg`, the stock that the quota was `from`, and its `rate`. A loan also has `lender`, `price` and `fee` |
| `corrections` | Rows like those of `landings`, with the weight to take off that boat's catch of that stock and kind |
| `handovers` | Rows of `lender`, `boat`, `stock` and the `kg` of quota to hand to that boat, written as in a holding |

The whole book is refused if it has any of these faults:

- It names a boat or a stock that its lists rule out, in any part.
- An offer is above its stock's highest price.
- A gutted landing or correction has no factor. Or a factor's name has a slash, since a factor can't be for one area.
- A pair of stocks has two conversions, or a stock converts to itself.
- A boat hands quota to itself.
- Corrections take off more than was caught.
- A recorded row has no weight, has only some of a loan's fields, or covers a stock by itself at a rate other than 1.

A name or an amount that can't be read is refused too. [NOTES.md](NOTES.md) says which those are, and has the smaller rules for all that follows.

## How a morning is settled

### 1. Corrections

If a landing of 200 kg was typed as 2,000, add a correction of 1,800 to the next book. The weight comes off that catch in this order:

1. Catch left uncovered from earlier mornings.
2. Its recorded loans, dearest first by price times rate.
3. Its recorded own covers: converted ones first, highest rate first, and the stock's own quota last.
4. This morning's landings.

A correction doesn't say which landing it means, so it's taken to mean earlier mornings. A landing in this morning's book is best mended by editing its row. Catch that was covered before the book had a record can't be corrected.

Undone quota returns to its holder at the recorded rate, and covers that boat's catch before it's lent again. A lender refunds that share of the fee, and its quota goes back on offer at the recorded price, unless that's now above the stock's highest price. Nothing else in the record moves, and `times_borrowed` doesn't fall. A boat's loan for another catch stands, even if it now has the quota to cover that catch itself.

The settlement lists what was `undone`, with each refund as its `fee`. Its `earnings` and `charges` are for this morning's loans alone, while the statement's are for the year, net of refunds.

### 2. Handovers

Handovers are made one at a time, as the book lists them. Each moves its `kg`, or as much as the lender can give, and the rest lapses. A lender's own catch comes first, so if Pia holds 100 cod and lands 70, she can give 30. She makes no conversion just to give more. Her offers hold nothing back, and stay open as they were.

The boat then holds that quota as its own. It covers the boat's catch before the boat borrows or hands any on, and what's left stays in its holdings. If that ends a conversion, the quota that it frees is there for the boat's later handovers.

A handover has no fee, isn't in the record or the statement's quota lent, and doesn't count in `times_borrowed`. The settlement's `handed_over` has a row for each, whose `kg` is what moved, even if that's 0. The report shows them if there are any.

### 3. Each boat's own quota

A boat's quota covers its catch in the listed order. If the boat is still short, it swaps where its spare quota can then cover more.

### 4. The pool

1. Accidental catch is served in full first, and then targeted catch. For each kind, quota is lent in the listed order.
2. If that would leave some of it uncovered, the pool swaps among that kind's loans. If its swaps pass over more than a sliver of an earlier stock, loans are moved back to it.
3. A stock's cheapest offers go first, and each price is shared out by itself.
4. Borrowers get equal shares, up to what they need, but a boat that has borrowed n times gets 1/(n + 1) of a share. Lenders at the same price lend equal amounts, up to what they can spare.

A boat and the pool both take shortages in order of stock, swap by the shortest chain, and move no more than is needed.

## Limits that a member should know

- A trade by two handovers can go through on one side only, since a boat can't give quota that its catch still needs. So list first what a short boat is to get.
- With no `boats` list, a misspelt handover gives quota to a new boat. Any other misspelt name is a new boat or stock too, unless the book has that list.
- An offer stays open until it's used, so an old offer lends out quota that its boat is later handed. Quota that a correction returns goes back on offer at its old price, even if its lender now asks more.
- A gutted correction is weighed by today's factor. If the factor has changed since the landing, give the correction as `"whole"`, in live weight.
- A correction that only clears uncovered catch isn't listed in the settlement.
- A highest price limits what a kg of quota costs, and not what a kg of catch costs. If ling at 5.00 covers cod at a rate of 4, a kg of cod costs 20.00, whatever cod's highest price is.
- A pool swap can raise another borrower's fee, since each pays for the quota that it ends up with.
- Swaps never move an earlier morning's covers. So a boat can be left short by two mornings' landings that it could have covered on one.

## The library

Add it to your project with `stet add DIR harbor/quota_pool`, where DIR is this folder, and write `import harbor/quota_pool`. `settle(book)` returns a `Settlement`, `next_book(book, settled)` carries it forward, and `statement(book, settled)` totals the year so far. None of them does any input or output. [quota_pool.stet](quota_pool.stet) lists all that it offers, and [example/demo.stet](example/demo.stet) is a whole program to start from.

## What's proved

`stet prove` proves these rules for every book, and not just for examples. Here, quota "could cover" catch if it's enough for a gram, directly or by one conversion. Finding the swaps that cover more is only tested.

**Everything adds up.** Every gram of live weight that isn't corrected is covered once or reported as uncovered, and gutted weight is converted by its species' factor. What a boat used, lent and has left adds up to what it held, counting corrections and handovers, and none of those is negative. Each fee is the quota times its price, to the nearest cent, and earnings and charges are the sums of the fees.

**The cooperative's rules are kept.** Quota covers another stock only by a conversion, at exactly its rate. Nobody lends the pool more than they offered or a correction put back on offer, or at another price. Nothing is settled under a name that the lists rule out, and no loan is above its stock's highest price.

**A boat's own catch comes first.** No boat lends or hands over quota that could cover catch which it had to borrow for or leave uncovered that morning. Each handover has its row, in order, and the boat gets just what the lender gives up, never more than `kg`. A lender with no catch to cover gives all of `kg`, or all that it holds by then.

**A correction undoes only its own catch.** It clears what earlier mornings left uncovered, then undoes exactly the rest, up to all that's recorded, and only then reaches this morning's landings. No row has more undone or refunded than was recorded, and each refund is in proportion, to the nearest cent.

**The pool keeps to its order.** No catch is left uncovered while quota that could cover it is held and on offer, nor accidental catch while such quota is lent for targeted catch. Nobody borrows while a better offer could cover their catch, and no better offer goes to targeted catch while accidental catch takes a worse one. A better offer is the same stock for less, or an earlier stock, but once the pool has swapped, it may pass over a sliver of an earlier stock. Where the pool has swapped, these rules rest on a check that runs on every call. Swaps that failed it would be dropped, and the listed order used.

**Infrequent borrowers get the larger shares.** Each time that a stock's quota is shared out at one price, a boat that's left short gets its 1/(n + 1) of a share, to within a gram. Those grams can add up over a morning. A boat that's left with uncovered catch borrowed at least as much for it as any more frequent borrower did. History is only compared within one stock and kind of catch.

**The next book carries the morning forward.** It has the uncovered catch, quota and offers that were left, the same factors, conversions, lists and highest prices, and no landings, corrections or handovers. Each boat that borrowed has one more borrowing, and no other history changes. Its record is the old one, less what was undone, plus the morning's covers and loans, and no row would be refused for its weight, fields or rate. A statement has the totals of that record and of what's left, leaves out no boat or stock that has any, and its balances add up to zero.

**A run of mornings adds up too.** Every gram that still counts as landed is recorded once or uncovered. All quota is recorded or still held, every offer is lent or still open, and every fee is refunded or still recorded. Each boat's history counts the mornings on which it borrowed. Each morning may add landings, corrections, handovers, holdings and offers, and change factors, conversions and highest prices. The proof doesn't cover any other edit to a book, or saving and reading it as JSON.

**`settle` refuses a book if it has one of [the faults above](#the-book), and otherwise only if it's too large.** It isn't too large if its live catch, corrections, holdings and offers each total at most ten million tonnes, no price is above 1,000,000 a kg, and its recorded fees add up within 64 bits. Recorded quota counts as both held and offered. `next_book` accepts a book with its own settlement, unless a count or a recorded row would outgrow 64 bits. The library's three functions always finish and never panic, unless memory runs out.

## What's only tested

`stet test --scripts` runs the tests. Many draw books at random, and compare the answers with slow, plain models.

**That swaps are found.** A short boat doesn't lend or hand over quota that could free its other quota for the shortage. Pooled quota that could do the same doesn't stay on offer, or go to targeted catch while accidental catch is short. Targeted catch does stay uncovered if covering it would move a loan for accidental catch. These books have rates from 0.5 to 3, and amounts under 10 kg, or 100 kg for the pool, are let off. At steep rates too, no boat keeps this morning's catch on converted quota while 10 g or more of that stock is left over or lent to the pool.

**Which swaps are made.** A model finds its own swaps and their prices, at rates that leave nothing to round. Other tests check that the pool's swaps pass their check, cover more, and leave no stock with less covered. A conversion that's too steep to use changes no swaps, and slivers don't lead to swaps for better rates.

**Who gets what.** A model that moves a gram at a time checks the order in which a boat spends its quota, which of two stocks gets pooled quota, that lenders at one price lend equal amounts, and who gets an odd gram. It takes its swaps from `settle`. The order of holdings, landings and offers doesn't matter, and a morning with nothing new changes nothing.

**Handovers.** A model that edits two holdings by hand checks how much a lender with catch gives, and how a boat spends what it's handed. For a boat that has already handed some over, that's only where nothing needs swaps or rounding. A handover that moves nothing changes only its own row.

**Corrections, the record and statements.** A model that undoes a gram at a time checks which rows go first, that rows are merged and keep their prices, and that a statement is in order, has no empty or repeated lines and isn't refused. Other tests check that the record is sorted, and that half a cent goes to the even cent.

**The command.** The tests cover reading, printing, messages, exit codes and the examples on this page, and that a book reads back unchanged from its JSON. Names and amounts are checked as they're read, and two names can't both be accepted if they differ only by invisible or control characters, special spaces or how an accent was typed. A script adds the library to another project and calls it.

**Size and speed.** Scripts audit 200,000 landings, the pool's swaps among 400 boats, 50,000 corrections to a record of 200,000 rows, and 10,000 handovers. Another expects each of 2,000 books of two boats and four stocks, at any weights and rates, to settle within a second.
