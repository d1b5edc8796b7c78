# Reviews

## 2027-01-09, at a2f0304

Two bugs. In the examples, stocks are in area 4a, and landings are whole and targeted.

### Tried
- 60,000 random books with up to 35 boats, odd and steep rates, and handovers, each carried into a second morning. They were audited for quota that was lent, handed over or left idle while a chain of swaps could have used it. None broke rule 3 or 10, beyond grams too few to move, and none panicked or took a second.
- 20,000 books, each with and without a first handover of 0 kg. That found bug 1.
- Odd names and numbers, repeated keys, a byte order mark, a book cut short, a folder, a link, the next book piped back in, and the library's demo.
- Large harbors. With 40 stocks, 100 conversions and 200 prices, 200 lenders take about 5 s, and 500 take 18 s. Among 200 boats with a rule for every pair of 40 stocks, 1,000 handovers take 6 s, and 10,000 take 64 s. I don't count that, since no real morning has so many.

### Bug 1: a lender that's later handed quota can keep a conversion that it no longer needs
```json
{
  "holdings": [
    {"boat": "Ada", "stock": "cod/4a", "kg": 100},
    {"boat": "Ada", "stock": "saithe/4a", "kg": 200},
    {"boat": "Ada", "stock": "tusk/4a", "kg": 10},
    {"boat": "Pia", "stock": "hake/4a", "kg": 100}
  ],
  "landings": [
    {"boat": "Ada", "stock": "cod/4a", "kg": 100, "form": "whole"},
    {"boat": "Ada", "stock": "hake/4a", "kg": 100, "form": "whole"},
    {"boat": "Bea", "stock": "saithe/4a", "kg": 200, "form": "whole"}
  ],
  "conversions": [
    {"from": "cod/4a", "to": "hake/4a", "rate": 1},
    {"from": "saithe/4a", "to": "cod/4a", "rate": 2}
  ],
  "handovers": [
    {"lender": "Ada", "boat": "Bea", "stock": "tusk/4a", "kg": 10},
    {"lender": "Pia", "boat": "Ada", "stock": "hake/4a", "kg": 100},
    {"lender": "Ada", "boat": "Bea", "stock": "saithe/4a", "kg": 200}
  ]
}
```
**Right answer:** Ada's cod covers her cod, and the handed hake covers her hake. The handovers move 10, 100 and 200, and nothing is uncovered. NOTES.md says that a boat's quota covers its own stock before it's converted, that it swaps no more than it needs, and that it spends handed quota "as if it had held it all morning". The program gives this answer if the first two handovers change places.

**What it did:** it covered Ada's 100 cod with 200 saithe, and left her 100 kg of cod quota unused. The third handover moved 0, and Bea's 200 saithe was uncovered. If Ada also offers that cod and Cleo lands 100 cod, the pool lends it to Cleo.

A first handover of 0 kg is enough to set this off. Such a row changed the quota left or the catch uncovered, by more than a kilogram, in 137 of the 20,000 books.

### Bug 2 (minor): names with control characters are accepted
```json
{
  "holdings": [{"boat": "Ada", "stock": "cod/4a", "kg": 100}],
  "offers": [{"boat": "Ada", "stock": "cod/4a", "kg": 100, "price": 2}],
  "landings": [
    {"boat": "Ada\u007f", "stock": "cod/4a", "kg": 100, "form": "whole"},
    {"boat": "Bea", "stock": "cod/4a", "kg": 100, "form": "whole"}
  ]
}
```
**Right answer:** the book is refused, with exit code 1. NOTES.md refuses a name with an invisible character.

**What it did:** it exited with 0, and settled the landing as a second boat's. That boat and Bea each borrowed 50 of Ada's cod, for 100.00. U+0001 and U+0090 are accepted too, and so are a tab, a line break and U+2028 inside a name. The report does show each of them as �, and a `boats` list would catch them.

### For the owner to decide
These follow README.md or NOTES.md, but could hurt a member.
1. **A trade can go through on one side only.** Haddock covers cod at rate 2. Ada holds 100 haddock and lands 50 cod. She hands Pia the haddock, and then Pia hands her 50 cod. The first moves 0 and lapses, and the second moves 50. Ada ends with all her haddock, and Pia with nothing. Should a lapsed handover be tried again after the later ones?
2. **An old offer lends handed quota away.** Ada holds nothing, but has an offer of 100 cod at 0.50 still open. Pia hands her 100 cod for the rest of the year, and Bea lands 100 cod. The pool lends Bea all of it that morning, for 50.00. A lender's offers stay open after a handover, so such offers will be common.
3. **A lender doesn't convert to give more,** which is NOTES.md's open question. Haddock covers cod at rate 2. Pia holds 100 cod and 500 haddock, lands 70 cod, and hands Ada 100 cod. Only 30 moves, so 70 of Ada's 100 is uncovered while the haddock is idle.
4. **Having been a lender can leave a boat with more uncovered,** since its earlier covers stand. Ada holds 200 ling and 100 saithe, and lands 100 cod, 200 hake and 200 sole. The rules are saithe to sole and to hake at 1, and then ling to sole and hake to cod at 0.5. Pia hands her 100 hake, and 50 hake is uncovered. If Ada first hands Bea 0 kg, 100 cod is uncovered instead.
5. **A correction is weighed by today's factor.** Ada lands 100 gutted cod at 1.17, and that same row is later corrected. If the factor is now 1.15, she keeps 2 kg of catch that she never landed, with no warning. At 1.2, the book is refused.
6. **With no `boats` list, a misspelt handover gives quota to a new boat.** Pia hands "ada" 100 cod, and loses it, while Ada's 100 is uncovered. The next book keeps no trace of the handover, so it has to be undone by another.
