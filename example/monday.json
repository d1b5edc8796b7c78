{
  "holdings": [
    {"boat": "Ada", "stock": "cod/4a", "kg": 100},
    {"boat": "Bea", "stock": "haddock/4a", "kg": 500},
    {"boat": "Pia", "stock": "cod/4a", "kg": 400}
  ],
  "landings": [
    {"boat": "Ada", "stock": "cod/4a", "kg": 200, "form": "gutted"},
    {"boat": "Bea", "stock": "haddock/4a", "kg": 440, "form": "whole"},
    {"boat": "Bea", "stock": "cod/4a", "kg": 60, "form": "whole", "accidental": true},
    {"boat": "Cleo", "stock": "cod/4a", "kg": 150, "form": "whole"},
    {"boat": "Pia", "stock": "cod/4a", "kg": 250, "form": "whole"}
  ],
  "factors": {"cod": 1.17},
  "offers": [{"boat": "Pia", "stock": "cod/4a", "kg": 300, "price": 1.50}],
  "conversions": [{"from": "haddock/4a", "to": "cod/4a", "rate": 2}],
  "times_borrowed": {"Ada": 2}
}
