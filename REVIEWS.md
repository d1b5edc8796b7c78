# Reviews

## 2027-01-09, at a2f0304

Two bugs. In the examples, stocks are in area 4a, and landings are whole and targeted.

### Tried
- 60,000 random books with up to 35 boats, odd and steep rates, and handovers, each carried into a second morning. They were audited for quota that was lent, handed over or left idle while a chain of swaps could have used it. None broke rule 3 or 10, beyond grams too few to move, and none panicked or took a second.
- 20,000 books, each with and without a first handover of 0 kg. That found bug 1.
- Odd names and numbers, repeated keys, a byte order mark, a book cut short, a folder, a link, the next book piped back in, and the library's demo.
- Large harbors. With 40 stocks, 100 conversions and 200 prices, 200 lenders take about 5 s, and 500 take 18 s. Among 200 boats with a rule for every pair of 40 stocks, 1,000 handovers take 6 s, and 10,000 take 64 s. I don't count that, since no real morning has so many.

### Bug 1: a lender that's later handed quota can keep a conversion that it no longer needs
```json
{
  "holdings": [
    {"boat": "Ada", "stock": "cod/4a", "kg": 100},
    {"boat": "Ada", "stock": "saithe/4a", "kg": 200},
    {"boat": "Ada", "stock": "tusk/4a", "kg": 10},
    {"boat": "Pia", "stock": "hake/4a", "kg": 100}
  ],
  "landings": [
    {"boat": "Ada", "stock": "cod/4a", "kg": 100, "form": "whole"},
    {"boat": "Ada", "stock": "hake/4a", "kg": 100, "form": "whole"},
    {"boat": "Bea", "stock": "saithe/4a", "kg": 200, "form": "whole"}
  ],
  "conversions": [
    {"from": "cod/4a", "to": "hake/4a", "rate": 1},
    {"from": "saithe/4a", "to": "cod/4a", "rate": 2}
  ],
  "handovers": [
    {"lender": "Ada", "boat": "Bea", "stock": "tusk/4a", "kg": 10},
    {"lender": "Pia", "boat": "Ada", "stock": "hake/4a", "kg": 100},
    {"lender": "Ada", "boat": "Bea", "stock": "saithe/4a", "kg": 200}
  ]
}
```
**Right answer:** Ada's cod covers her cod, and the handed hake covers her hake. The handovers move 10, 100 and 200, and nothing is uncovered. NOTES.md says that a boat's quota covers its own stock before it's converted, that it swaps no more than it needs, and that it spends handed quota "as if it had held it all morning". The program gives this answer if the first two handovers change places.

**What it did:** it covered Ada's 100 cod with 200 saithe, and left her 100 kg of cod quota unused. The third handover moved 0, and Bea's 200 saithe was uncovered. If Ada also offers that cod and Cleo lands 100 cod, the pool lends it to Cleo.

A first handover of 0 kg is enough to set this off. Such a row changed the quota left or the catch uncovered, by more than a kilogram, in 137 of the 20,000 books.

### Bug 2 (minor): names with control characters are accepted
```json
{
  "holdings": [{"boat": "Ada", "stock": "cod/4a", "kg": 100}],
  "offers": [{"boat": "Ada", "stock": "cod/4a", "kg": 100, "price": 2}],
  "landings": [
    {"boat": "Ada\u007f", "stock": "cod/4a", "kg": 100, "form": "whole"},
    {"boat": "Bea", "stock": "cod/4a", "kg": 100, "form": "whole"}
  ]
}
```
**Right answer:** the book is refused, with exit code 1. NOTES.md refuses a name with an invisible character.

**What it did:** it exited with 0, and settled the landing as a second boat's. That boat and Bea each borrowed 50 of Ada's cod, for 100.00. U+0001 and U+0090 are accepted too, and so are a tab, a line break and U+2028 inside a name. The report does show each of them as �, and a `boats` list would catch them.

### For the owner to decide
These follow README.md or NOTES.md, but could hurt a member.
1. **A trade can go through on one side only.** Haddock covers cod at rate 2. Ada holds 100 haddock and lands 50 cod. She hands Pia the haddock, and then Pia hands her 50 cod. The first moves 0 and lapses, and the second moves 50. Ada ends with all her haddock, and Pia with nothing. Should a lapsed handover be tried again after the later ones?
2. **An old offer lends handed quota away.** Ada holds nothing, but has an offer of 100 cod at 0.50 still open. Pia hands her 100 cod for the rest of the year, and Bea lands 100 cod. The pool lends Bea all of it that morning, for 50.00. A lender's offers stay open after a handover, so such offers will be common.
3. **A lender doesn't convert to give more,** which is NOTES.md's open question. Haddock covers cod at rate 2. Pia holds 100 cod and 500 haddock, lands 70 cod, and hands Ada 100 cod. Only 30 moves, so 70 of Ada's 100 is uncovered while the haddock is idle.
4. **Having been a lender can leave a boat with more uncovered,** since its earlier covers stand. Ada holds 200 ling and 100 saithe, and lands 100 cod, 200 hake and 200 sole. The rules are saithe to sole and to hake at 1, and then ling to sole and hake to cod at 0.5. Pia hands her 100 hake, and 50 hake is uncovered. If Ada first hands Bea 0 kg, 100 cod is uncovered instead.
5. **A correction is weighed by today's factor.** Ada lands 100 gutted cod at 1.17, and that same row is later corrected. If the factor is now 1.15, she keeps 2 kg of catch that she never landed, with no warning. At 1.2, the book is refused.
6. **With no `boats` list, a misspelt handover gives quota to a new boat.** Pia hands "ada" 100 cod, and loses it, while Ada's 100 is uncovered. The next book keeps no trace of the handover, so it has to be undone by another.

## 2027-01-09, a second review, at baef0b6

One new bug. The code hasn't changed, so the two above are still open. The examples follow the same conventions.

### Tried
- 2,000 runs of 20 mornings through the command, with corrections, handovers, gutted fish, and changing conversions and highest prices. Each morning's undone rows, refunds, history, statement and printed loans matched a separate audit. Shuffling the rows changed no settlement, and a morning with nothing new changed no book.
- 200,000 books, each at two sizes, one 1,000 times the other. With rates from 0.2 to 5, or set by the stocks' relative values, the answers agreed to 2 kg. Steeper rates differed by more, and the cases that I traced came from slivers.
- The time taken by 130,000 books with up to 500 tonnes a holding. That found bug 3. Rates set by the stocks' relative values were never slow, and each slow book that I saw was the pool's.
- 2,000 boats with 200 stocks each, and a record of 250,000 loans that was read back, totaled and all corrected. None took over 4 s.
- Wrong options, a pipe as the file, a settlement or two books as the input, UTF-16, and a closed output.

### Bug 3: the pool's swaps can take minutes on a book with two boats and four stocks
```json
{
  "holdings": [
    {"boat": "Pia", "stock": "ling/4a", "kg": 1000},
    {"boat": "Pia", "stock": "cod/4a", "kg": 8000},
    {"boat": "Pia", "stock": "saithe/4a", "kg": 200}
  ],
  "offers": [
    {"boat": "Pia", "stock": "ling/4a", "kg": 1000, "price": 1},
    {"boat": "Pia", "stock": "cod/4a", "kg": 8000, "price": 1},
    {"boat": "Pia", "stock": "saithe/4a", "kg": 200, "price": 1}
  ],
  "landings": [
    {"boat": "Ada", "stock": "cod/4a", "kg": 8300, "form": "whole"},
    {"boat": "Ada", "stock": "hake/4a", "kg": 5000, "form": "whole"},
    {"boat": "Ada", "stock": "saithe/4a", "kg": 5000, "form": "whole"}
  ],
  "conversions": [
    {"from": "ling/4a", "to": "cod/4a", "rate": 1},
    {"from": "ling/4a", "to": "hake/4a", "rate": 3},
    {"from": "cod/4a", "to": "saithe/4a", "rate": 0.2},
    {"from": "saithe/4a", "to": "cod/4a", "rate": 0.25},
    {"from": "cod/4a", "to": "hake/4a", "rate": 0.8}
  ]
}
```
**Right answer:** the listed order's loans, give or take a few grams, at once. They use all of Pia's quota but a sliver, and leave 4,766.667 hake and 4,800 saithe uncovered. NOTES.md says that the pool doesn't swap just for better rates. With the last rate at 0.9, the program gives that answer in a millisecond.

**What it did:** it ran for 100 s. The time grows with the weights: a tenth of them takes 6 s, and ten times them was stopped after 400 s. It also swapped for better rates. It covered 400 kg of cod with saithe quota and 100 kg of saithe with cod quota, and left 4,566.666 hake uncovered.

It's rare, and these rates are generous both ways between cod and saithe. Of 80,000 books with up to 20 stocks and random rates, at most from 0.1 to 10, seven were stopped after 2 s. A cut-down copy of one took 267 s. Books with no two-way rule can be slow too, though the small ones that I timed took only seconds.

### For the owner to decide
These follow README.md or NOTES.md, but could hurt a member.
1. **A correction can miss the loan that the mistake caused.** On Monday, Ada's 200 cod is typed as 2,000, and she borrows 1,800 for 9,000.00. On Tuesday she buys 1,800 kg of quota and lands 1,800 cod. A correction in Tuesday's book cancels that landing, so she still owes 9,000.00 and her quota is idle. In a book of its own before the landing, it refunds everything.
2. **Another boat's typing mistake counts against a borrower.** Ada holds 300 cod, and her 200 is typed as 2,000. She takes half of the 100 kg on offer, which Bea needed. After the correction Bea borrows the other half, so she has borrowed twice for one landing. Ada, who was never over her limit, has borrowed once.
3. **A swap can multiply what a bystander pays.** Cod covers hake at 1, and saithe covers cod at 2. On offer are 100 cod at 1.00 and 200 saithe at 5.00. Ada lands 100 cod, and would pay 100.00. If Bea also lands 100 hake, Ada pays 1,000.00, and Bea 100.00.
4. **A stock's highest price doesn't limit what its catch costs.** Cod's is 2.00, and ling covers cod at rate 4. With ling on offer at 5.00, Ada is charged 2,000.00 for 100 cod, without being asked.
5. **Returned quota is lent again at its old price.** Pia lent 100 cod at 1.00, and now asks 4.00. A correction returns it, and Bea borrows it that morning at 1.00.
6. **A boat can lend quota that would have freed an earlier morning's.** Ling and then saithe cover cod, and ling covers hake, all at 1. Ada holds 100 ling and 100 saithe, and offers the saithe. She lands 100 cod on Monday, and 100 hake on Tuesday. The hake is uncovered while the pool lends her saithe to Bea. Landed on one morning, both would be covered.
7. **A factor for one area is ignored without warning.** With `"factors": {"cod": 1.17, "cod/4b": 1.5}`, 100 gutted kg of cod/4b counts as 117, even with a `stocks` list.
8. **A correction of uncovered catch isn't shown anywhere.** If Ada has 2,000 uncovered and a correction of 900 is entered twice, the report just says 200.
