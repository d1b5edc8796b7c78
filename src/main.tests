// These tests run the real main on a simulated machine.
import server/scenarios { CommandResult, run_command }

fn with_tool(scene: fn()) { scenarios.run(main, autostart: false, scene) }

// Returns the message with which the command refuses a book.
fn refusal(input: Str) -> Text {
  outcome = run_command("", input: input)
  expect outcome.exit_code == 1 and outcome.stdout == ""
  outcome.stderr.trim_prefix("quota-pool: ").trim_end()
}

fn landing_with(fields: Str) -> Text { `{"landings": [{` + fields + `}]}` }

const monday: [u8] = embed "../example/monday.json"
const monday_report: [u8] = embed "../example/monday.txt"

test "the example's report" with scenarios {
  with_tool(() => {
    expect run_command("", input: monday) == CommandResult { stdout: monday_report.utf8_lossy() }
  })
}

test "the next morning's book reads back, and settles nothing twice" with scenarios {
  with_tool(() => {
    tuesday = run_command("--output next", input: monday).stdout
    expect tuesday.contains(`"Ada": 3`)
    expect run_command("--output next", input: tuesday) == CommandResult { stdout: tuesday }
  })
}

test "a factor or a rate that makes fish vanish is refused" with scenarios {
  with_tool(() => {
    expect refusal(`{"factors": {"cod": 0.9}}`).ends_with("must be at least 1")
    expect refusal(`{"conversions": [{"from": "a/1", "to": "b/1", "rate": 0}]}`)
      == `"conversions[0].rate": must be above 0`
    expect refusal(`{"factors": {"cod": 1.1, "cod": 1.2}}`) == `"factors.cod": appears twice`
  })
}

const gutted_cod = `
  "holdings": [{"boat": "Ada", "stock": "cod/4b", "kg": 500}],
  "landings": [{"boat": "Ada", "stock": "cod/4b", "kg": 100, "form": "gutted"}],
  `

test "a factor for one area is refused, even if nothing is landed gutted" with scenarios {
  with_tool(() => {
    factors = each(`"factors": {"cod": 1.17, "cod/4b": 1.5}}`, `"factors": {"cod/4b": 1.5}}`)
    expect refusal("\{" + each(gutted_cod, "") + factors)
      == `the name "cod/4b" in factors has a slash, but a factor is for a species`
  })
}

test "a factor for a species that isn't landed is accepted" with scenarios {
  with_tool(() => {
    book = "\{" + gutted_cod + `"factors": {"cod": 1.17, "ling": 1.5}}`
    expect carried_forward(book).at("holdings").json()
      == `[{"boat":"Ada","stock":"cod/4b","kg":383.000000}]`
  })
}

test "unclear rules and oversized totals are refused in plain words" with scenarios {
  with_tool(() => {
    rule = `{"from": "a/1", "to": "b/1", "rate": 2}`
    expect refusal(`{"conversions": [` + rule.replace("b/1", "a/1") + "]}")
      == "a conversion turns a/1 into itself"
    expect refusal(`{"conversions": [` + "{rule}, {rule}]}")
      == "there are two conversions from a/1 to b/1"

    holding = `{"boat": "Ada", "stock": "a/1", "kg": 9000000000000}`
    expect refusal(`{"holdings": [` + "{holding}, {holding}]}")
      == "the amounts are too large to add up"
  })
}

test "a stray space can't hide a boat's earlier borrowing" with scenarios {
  with_tool(() => {
    // A spreadsheet or a web page often leaves a no-break space.
    name = each("Ada ", `Ada\u00a0`, `\u3000Ada`, `\u00a0`)
    expect refusal(`{"times_borrowed": {"` + name + `": 4}}`)
      .ends_with("or begin or end with a space")
  })
}

test "the settlement is printed as JSON" with scenarios {
  with_tool(() => {
    input = landing_with(`"boat": "Ada", "stock": "cod/4a", "kg": 12.5, "form": "whole"`)
    printed = json.parse(run_command("--output json", input: input).stdout)
    expect printed.at("uncovered").json()
      == `[{"boat":"Ada","stock":"cod/4a","kg":12.500,"accidental":false}]`
  })
}

test "a bad landing is refused, with the place and the reason" with scenarios {
  with_tool(() => {
    good = landing_with(`"boat": "Ada", "stock": "cod/4a", "kg": 5, "form": "whole"`)
    expect refusal(good.replace("5", "-5")) == `"landings[0].kg": can't be negative`
    expect refusal(good.replace("Ada", "Ada "))
      == `"landings[0].boat": can't be blank, or begin or end with a space`
    expect refusal(good.replace("cod/4a", "cod"))
      == `"landings[0].stock": must be a species and an area, as in cod/4a, with no stray space, invisible character or separate accent`
    expect refusal(good.replace("whole", "gutted")) == "cod was landed gutted, but has no factor"
    expect refusal(good.replace("5", "5.0001")).starts_with(`"landings[0].kg"`)
    expect refusal(good.replace("5", `5, "acidental": true`)).contains("acidental")
  })
}

test "a file that can't be read exits with 2" with scenarios {
  with_tool(() => {
    expect run_command("x")
      == CommandResult { exit_code: 2, stderr: "quota-pool: \"x\": no such file or folder\n" }
  })
}

test "a wrong option exits with 2, and settles nothing" with scenarios {
  with_tool(() => {
    outcome = run_command("--output tomorrow", input: monday)
    expect outcome.exit_code == 2 and outcome.stdout == ""
  })
}

test "a name that only looks like a boat's own isn't settled as a second boat" with scenarios {
  with_tool(() => {
    name = each(`Bla\u030a Måke`, `Blå\u00a0Måke`, `Blå Måke\u200b`, `\ufeffBlå Måke`)
    book = `
      {
        "holdings": [{"boat": "Blå Måke", "stock": "cod/4a", "kg": 10}],
        "offers": [{"boat": "Blå Måke", "stock": "cod/4a", "kg": 10, "price": 1}],
        "landings": [{"boat": "NAME", "stock": "cod/4a", "kg": 10, "form": "whole"}]
      }
      `
    expect refusal(book.replace("NAME", name))
      == `"landings[0].boat": can't have an invisible character, a special space or a separate accent`
  })
}

test "a stray control character doesn't make a second boat, to borrow from the first"
    with scenarios {
  with_tool(() => {
    book = `
      {
        "holdings": [{"boat": "Ada", "stock": "cod/4a", "kg": 100}],
        "offers": [{"boat": "Ada", "stock": "cod/4a", "kg": 100, "price": 2.00}],
        "landings": [
          {"boat": "Ada\u007f", "stock": "cod/4a", "kg": 100, "form": "whole"},
          {"boat": "Bea", "stock": "cod/4a", "kg": 100, "form": "whole"}
        ]
      }
      `
    expect refusal(book)
      == `"landings[0].boat": can't have an invisible character, a special space or a separate accent`
  })
}

// Each part of a book, with a ? inside each of its names.
const parts_with_names: List<(Text, Text)> = [
  ("holdings", `[{"boat": "Sea? Star", "stock": "blå? lange/4?a", "kg": 1}]`),
  ("landings", `[{"boat": "Å?se", "stock": "co?d/4?a", "kg": 1, "form": "whole"}]`),
  ("uncovered", `[{"boat": "A?da", "stock": "co?d/4?a", "kg": 1}]`),
  ("factors", `{"co?d": 1}`),
  ("offers", `[{"boat": "A?da", "stock": "co?d/4?a", "kg": 1, "price": 1}]`),
  ("conversions", `[{"from": "lin?g/4?a", "to": "co?d/4?a", "rate": 1}]`),
  ("times_borrowed", `{"A?da": 1}`),
  ("boats", `["A?da"]`),
  ("stocks", `["co?d/4?a"]`),
  ("max_prices", `{"co?d/4?a": 1}`),
  (
    "record",
    `[{"boat": "A?da", "stock": "co?d/4?a", "kg": 1, "from": "lin?g/4?a", "rate": 1, "lender": "P?ia", "price": 1, "fee": 1}]`,
  ),
  ("corrections", `[{"boat": "A?da", "stock": "co?d/4?a", "kg": 0, "form": "whole"}]`),
  ("handovers", `[{"lender": "P?ia", "boat": "A?da", "stock": "co?d/4?a", "kg": 1}]`),
]

test "a control character is refused inside any name, in every part" with scenarios {
  with_tool(() => {
    (place, rows) = each(parts_with_names)
    pieces = "\{\"{place}\": {rows}}".split('?').list()
    expect run_command("", input: pieces.join("")).exit_code == 0
    for at in 1..pieces.size {
      for hidden in [`\t`, `\n`, `\u0001`, `\u0090`, `\u2028`] {
        message = refusal(pieces[..at].join("") + hidden + pieces[at..].join(""))
        expect message.starts_with("\"{place}") and message.contains("invisible character")
      }
    }
  })
}

// Returns the next morning's book.
fn carried_forward(input: Str) -> json.Doc {
  outcome = run_command("--output next", input: input)
  expect outcome.stderr == "" and outcome.exit_code == 0
  json.parse(outcome.stdout)
}

test "a misspelt name doesn't lend a listed boat's quota away" with scenarios {
  with_tool(() => {
    book = `
      {
        "boats": ["Ada", "Bea"],
        "holdings": [{"boat": "Ada", "stock": "cod/4a", "kg": 100}],
        "offers": [{"boat": "Ada", "stock": "cod/4a", "kg": 100, "price": 2.00}],
        "landings": [
          {"boat": "ada", "stock": "cod/4a", "kg": 100, "form": "whole"},
          {"boat": "Bea", "stock": "cod/4a", "kg": 100, "form": "whole"}
        ]
      }
      `
    expect refusal(book) == `the boat "ada" in landings isn't listed in boats`

    next = carried_forward(book.replace("ada", "Ada")).root()
    expect next.at("uncovered").json()
      == `[{"boat":"Bea","stock":"cod/4a","kg":100.000,"accidental":false}]`
    expect next.at("boats").items().map(boat => boat.text()) == ["Ada", "Bea"]
    expect refusal(next.json().replace(`"times_borrowed":{}`, `"times_borrowed":{"Adda":1}`))
      == `the boat "Adda" in times_borrowed isn't listed in boats`
  })
}

test "a stock that isn't listed is refused, unless the list is empty" with scenarios {
  with_tool(() => {
    (rows, message) = each(
      (
        `"landings": [{"boat": "Ada", "stock": "Cod/4a", "kg": 5, "form": "whole"}]`,
        `the stock "Cod/4a" in landings isn't listed in stocks`,
      ),
      (
        `"conversions": [{"from": "ling/4a", "to": "cod/4a", "rate": 1}]`,
        `the stock "ling/4a" in conversions isn't listed in stocks`,
      ),
    )

    expect refusal(`{"stocks": ["cod/4a", "hake/4a"], ` + rows + "}") == message
    expect run_command("", input: `{"stocks": [], ` + rows + "}")
      == run_command("", input: "\{" + rows + "}")
  })
}

// Pia offers her 100 kg of cod, which may cost at most 5 a kg, and ling, which has no ceiling.
fn cod_at(price: Str, landings: Str) -> Text {
  book = `
    {
      "max_prices": {"cod/4a": 5},
      "holdings": [{"boat": "Pia", "stock": "cod/4a", "kg": 100}],
      "offers": [
        {"boat": "Pia", "stock": "ling/4a", "kg": 100, "price": 1000},
        {"boat": "Pia", "stock": "cod/4a", "kg": 100, "price": PRICE}
      ],
      "landings": [LANDINGS]
    }
    `
  book.replace("PRICE", price).replace("LANDINGS", landings)
}

const adas_cod = `{"boat": "Ada", "stock": "cod/4a", "kg": 100, "form": "whole"}`

test "an offer above its stock's highest price is refused, even if nobody needs it" with scenarios {
  with_tool(() => {
    expect refusal(cod_at("5.0001", each(adas_cod, "")))
      == "Pia offers cod/4a at 5.0001, above its highest price of 5.0000"
  })
}

test "an offer at the highest price is lent, and the next book keeps that price" with scenarios {
  with_tool(() => {
    book = cod_at("5", adas_cod)
    expect carried_forward(book).at("max_prices").json() == `{"cod/4a":5.0000}`
    expect json.parse(run_command("--output json", input: book).stdout).at("charges").json()
      == `[{"boat":"Ada","amount":500.00}]`
  })
}

const adas_cover = `"boat": "Ada", "stock": "cod/4a", "kg": 5, "from": "cod/4a", "rate": 1`

fn record_with(fields: Str) -> Text { `{"boats": ["Ada", "Pia"], "record": [{` + fields + `}]}` }

test "a recorded row with no weight, or a stock's own quota at another rate, is refused"
    with scenarios {
  with_tool(() => {
    good = record_with(adas_cover)
    expect run_command("", input: good).exit_code == 0
    expect refusal(good.replace("5", "0")) == "record[0] has no weight"
    expect refusal(good.replace("1", each("2", "0.999")))
      == "record[0] covers a stock by itself at a rate other than 1"
  })
}

test "a recorded row with only some of a loan's fields is refused" with scenarios {
  with_tool(() => {
    fields = [each("", `, "lender": "Pia"`), each("", `, "price": 1`), each("", `, "fee": 5`)]
    book = record_with(adas_cover + fields.join(""))
    if fields.count(field => field.is_empty()) is 0 | 3 {
      expect run_command("", input: book).exit_code == 0
    } else {
      expect refusal(book) == "record[0] must have all of lender, price and fee, or none of them"
    }
  })
}

test "a recorded loan from an unlisted boat, or with a negative fee, is refused" with scenarios {
  with_tool(() => {
    good = record_with(adas_cover + `, "lender": "Pia", "price": 1, "fee": 7`)
    expect refusal(good.replace(`"Pia",`, `"Una",`))
      == `the boat "Una" in record isn't listed in boats`
    expect refusal(good.replace("7", "-7")) == `"record[0].fee": can't be negative`
  })
}

test "the next book's record has a loan's fields only for a loan" with scenarios {
  with_tool(() => {
    pias_cod = adas_cod.replace("Ada", "Pia").replace("100", "40")
    expect carried_forward(cod_at("2", "{adas_cod}, {pias_cod}"))
        .at("record")
        .items()
        .map(row => row.json())
      == [
        `{"boat":"Ada","stock":"cod/4a","accidental":false,"kg":60.000,"from":"cod/4a","rate":1.000,"lender":"Pia","price":2.0000,"fee":120.00}`,
        `{"boat":"Pia","stock":"cod/4a","accidental":false,"kg":40.000,"from":"cod/4a","rate":1.000}`,
      ]
  })
}

test "a correction for an unlisted boat, or of more than was caught, is refused" with scenarios {
  with_tool(() => {
    book = `{"boats": ["Ada", "Pia"], "record": [{COVER}], "corrections": [LANDING]}`.replace(
      "COVER",
      adas_cover.replace("5", "2000"),
    )
    expect refusal(book.replace("LANDING", adas_cod.replace("Ada", "ada")))
      == `the boat "ada" in corrections isn't listed in boats`
    expect refusal(book.replace("LANDING", adas_cod.replace("100", "2000.001")))
      == "corrections take 2000.001 kg off Ada's targeted catch of cod/4a, which is only 2000.000 kg"
  })
}

test "the statement totals the year, after this morning's correction" with scenarios {
  with_tool(() => {
    first = `
      {
        "holdings": [
          {"boat": "Pia", "stock": "cod/4a", "kg": 1000},
          {"boat": "Ada", "stock": "cod/4a", "kg": 300}
        ],
        "offers": [{"boat": "Pia", "stock": "cod/4a", "kg": 1000, "price": 2.00}],
        "landings": [
          {"boat": "Bea", "stock": "cod/4a", "kg": 700, "form": "whole"},
          {"boat": "Ada", "stock": "cod/4a", "kg": 2000, "form": "whole"}
        ]
      }
      `
    second = carried_forward(first)
      .root()
      .json()
      .replace(`"corrections":[`, `"corrections":[` + adas_cod.replace("100", "1800"))
    expect run_command("--output statement", input: second).stdout == """
      Catch and quota so far this year
      Boat  Stock   Live kg  Own quota  Borrowed  Uncovered  Quota lent  Quota left
      Ada   cod/4a  200.000    200.000     0.000      0.000       0.000     100.000
      Bea   cod/4a  700.000      0.000   700.000      0.000       0.000       0.000
      Pia   cod/4a    0.000      0.000     0.000      0.000     700.000     300.000

      Balances
      Boat  Earnings  Charges   Balance
      Ada       0.00     0.00      0.00
      Bea       0.00  1400.00  -1400.00
      Pia    1400.00     0.00   1400.00

      """

    undone = json.parse(run_command("--output json", input: second).stdout).at("undone").json()
    expect undone.contains(
      `"kg":500.000,"from":"cod/4a","rate":1.000,"lender":"Pia","price":2.0000,"fee":1000.00}`
    )
  })
}

const pias_handover = `{"lender": "Pia", "boat": "Ada", "stock": "cod/4a", "kg": 200}`

fn handover_book(row: Str) -> Text { `{"boats": ["Ada", "Pia"], "handovers": [` + row + "]}" }

test "a handover to the same boat, with an unlisted name or of less than nothing is refused"
    with scenarios {
  with_tool(() => {
    good = handover_book(pias_handover)
    expect run_command("", input: good).exit_code == 0
    expect refusal(
      handover_book(pias_handover.replace("Pia", "Ada").replace("200", each("200", "0")))
    ) == "a handover goes from Ada to itself"
    expect refusal(handover_book(pias_handover.replace("Pia", "pia")))
      == `the boat "pia" in handovers isn't listed in boats`
    expect refusal(handover_book(pias_handover.replace("Ada", "Una")))
      == `the boat "Una" in handovers isn't listed in boats`
    expect refusal(good.replace("200", "-200")) == `"handovers[0].kg": can't be negative`
  })
}

test "a handover is printed with its own fields, and isn't in the next book" with scenarios {
  with_tool(() => {
    book = `{"holdings": [{"boat": "Pia", "stock": "cod/4a", "kg": 150.000001}], "handovers": [ROW]}`.replace(
      "ROW",
      pias_handover,
    )
    expect json.parse(run_command("--output json", input: book).stdout).at("handed_over").json()
      == `[{"lender":"Pia","boat":"Ada","stock":"cod/4a","kg":150.000001}]`
    expect run_command("", input: book).stdout.starts_with("Handed over\n")
    expect carried_forward(book).at("handovers").json() == "[]"
  })
}
