Covered by own quota
Boat  Catch                Live kg  Quota       Quota kg
Ada   cod/4a               100.000  cod/4a       100.000
Pia   cod/4a               250.000  cod/4a       250.000
Bea   haddock/4a           440.000  haddock/4a   440.000
Bea   cod/4a (accidental)   30.000  haddock/4a    60.000

Loans
Borrower  Catch                Live kg  Quota   Quota kg  Lender  Price     Fee
Bea       cod/4a (accidental)   30.000  cod/4a    30.000  Pia      1.50   45.00
Ada       cod/4a                30.000  cod/4a    30.000  Pia      1.50   45.00
Cleo      cod/4a                90.000  cod/4a    90.000  Pia      1.50  135.00

Uncovered
Boat  Catch   Live kg
Ada   cod/4a  104.000
Cleo  cod/4a   60.000

Lenders earn
Boat  Amount
Pia   225.00

Borrowers owe
Boat  Amount
Ada    45.00
Bea    45.00
Cleo  135.00

Quota left: none
