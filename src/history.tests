// Reading a history. Why the ledger refuses an entry that was read is in refusal.tests.
import ./events {
  Cap, Consent, Custody, Cut, Enrollment, Extension, Join, Limit, Loan, Part, Permit, Results,
  Specimen, Uncap, Withdrawal, WriteOff,
}
import ./helpers {
  cap, complaint, custody, date, dated, day, demo, demo_permit, extension, limit, line, researcher,
  specimen, uncap, withdrawal,
}

const jaw: Str =
  `{"on":"2026-01-01","type":"specimen","id":"jaw","limit_mg":100,"custodians":["museum"]}`

// A write-off of the jaw, with its mass as it's spelled in the line.
fn lost(on: Int, mg: Str) -> Text {
  line("{day(on)}", `"type":"write_off","specimen":"jaw","mg":` + mg).trim_end()
}

test "a history is folded through the end of a day" {
  folded = fold("{jaw}\r\n\n{lost(5, "0.25")}\n{lost(6, "10")}\n{lost(7, "1")}", day(5))
  expect folded.ledger.collection.individual("jaw").sampled == 0.25
  expect folded.later_entries == 2
  expect fold("", day(5)).ledger.latest is none
}

test "an entry that's out of order isn't lost behind a later one" {
  expect complaint("{jaw}\n\n{lost(9, "1")}\n{lost(2, "1")}")
    == "line 4: the history has already reached 2026-01-09"
}

test "a mass is exact and above zero" {
  expect complaint("{jaw}\n{lost(2, each("0", "-1"))}") == `line 2: "mg": must be more than 0`
  expect complaint("{jaw}\n{lost(2, "0.0001")}")
    == `line 2: "mg": must have at most 3 digits after the point`
}

test "a malformed line is reported with its number" {
  expect complaint("\n" + jaw.replace(`"museum"`, ""))
    == `line 2: "custodians": must name a custodian`
  expect complaint("\n" + jaw.replace("jaw", "jaw ")) == `line 2: "id": isn't a valid name`
  expect complaint("\n" + jaw.replace(`"id"`, `"note":1,"id"`))
    == "line 2: the name at column 38 isn't allowed here"
}

test "a damaged history is read or refused, and never causes a panic" (position: u8, byte: u8?) {
  var history = copy "{jaw}\n{lost(2, "1.5")}".bytes
  at = Int(position) % history.size
  if byte is some(other) { history[at] = other } else { history.truncate(at) }
  expect complaint(history.utf8_lossy()).cut(' ').0 is "none" | "line"
}

test "a field that's given twice is refused, since either value could be the one meant" {
  expect complaint("{jaw}\n{lost(2, `100,"mg":1`)}") == `line 2: "mg": appears twice`
}

// What's read from a line, given all that follows "type".
fn event(rest: Str) -> Event { parse(line("2026-01-01", `"type":` + rest)).event }

test "each kind of entry is read into its own fields" {
  expect parse(line("2026-01-07", `"type":"researcher","id":"r"`))
    == Entry { on: day(7), event: :researcher(Enrollment { id: "r" }) }
  expect event(`"specimen","id":"f","limit_mg":0,"custodians":["c","d"]`)
    == :specimen(Specimen { id: "f", limit_mg: 0, custodians: ["c", "d"] })
  expect event(`"limit","specimen":"f","limit_mg":2.5`)
    == :limit(Limit { specimen: "f", limit_mg: 2.5 })
  expect event(`"cap","specimen":"f","material":"m","limit_mg":0`)
    == :cap(Cap { specimen: "f", material: "m", limit_mg: 0 })
  expect event(`"cap","specimen":"f","limit_mg":2.5` + each("", `,"material":null`))
    == :cap(Cap { specimen: "f", material: none, limit_mg: 2.5 })
  expect event(`"uncap","specimen":"f","material":"m"`)
    == :uncap(Uncap { specimen: "f", material: "m" })
  expect event(`"uncap","specimen":"f"`) == :uncap(Uncap { specimen: "f", material: none })
  expect event(`"custody","specimen":"f","custodians":["d"]`)
    == :custody(Custody { specimen: "f", custodians: ["d"] })
  expect event(`"join","specimen":"f","other":"g"`) == :join(Join { specimen: "f", other: "g" })
  expect event(`"consent","custodian":"c","researcher":"r","specimen":"f","until":"2026-01-09"`)
    == :consent(Consent { custodian: "c", researcher: "r", specimen: "f", until: day(9) })
  expect event(`"withdrawal","custodian":"c","researcher":"r","specimen":"f"`)
    == :withdrawal(Withdrawal { custodian: "c", researcher: "r", specimen: "f" })
  expect event(
    `"permit","id":"p","researcher":"r","specimen":"f","material":"m","mg":3,`
      + `"expires":"2026-01-08","report_due":"2026-01-09"`
  )
    == :permit(Permit {
      id: "p",
      researcher: "r",
      specimen: "f",
      material: "m",
      mg: 3,
      expires: day(8),
      report_due: day(9),
    })

  expect event(`"extension","permit":"p","expires":"2026-01-08","report_due":"2026-01-09"`)
    == :extension(Extension { permit: "p", expires: day(8), report_due: day(9) })
  expect event(`"extension","permit":"p","expires":"2026-01-08"` + each("", `,"report_due":null`))
    == :extension(Extension { permit: "p", expires: day(8), report_due: none })
  expect event(`"cut","permit":"p","sample":"s","mg":0.001`)
    == :cut(Cut { permit: "p", sample: "s", mg: 0.001 })
  expect event(`"consumed","sample":"s","mg":1`) == :consumed(Part { sample: "s", mg: 1 })
  expect event(`"returned","sample":"s","mg":1`) == :returned(Part { sample: "s", mg: 1 })
  expect event(
    `"loan","leftover":"s","sample":"t","researcher":"r","mg":1,"report_due":"2026-01-09"`
  ) == :loan(Loan { leftover: "s", sample: "t", researcher: "r", mg: 1, report_due: day(9) })
  expect event(`"results","sample":"s"`) == :results(Results { sample: "s" })
  expect event(`"write_off","specimen":"f","mg":1e2`)
    == :write_off(WriteOff { specimen: "f", mg: 100 })
  expect event(`"write_off","specimen":"f","material":"m","mg":1`)
    == :write_off(WriteOff { specimen: "f", material: "m", mg: 1 })
}

test "whichever field of whichever entry is given twice, the refusal names it" {
  history = demo + dated("2027-01-02", [
    limit("f", 1),
    cap("f", "m", 1),
    uncap("f", "m"),
    extension("P2", date("2027-06-30"), report_due: date("2027-12-31")),
    custody("f", ["c"]),
    withdrawal("c", "r", "f"),
  ])
  for line in history.lines() {
    doc = json.parse(line)
    for field in doc.root().entries() {
      again = "\"{field.name}\":{field.value.json()}"
      expected = "line 1: \"{field.name}\": appears twice"
      expect complaint("\{{again},{line[1..]}") == expected
      expect complaint("{line[..line.size - 1]},{again}}") == expected
    }
  }
}

// Why the demo's history is refused if a line with these fields is added to it.
fn fault(fields: Str) -> Text {
  copy complaint(demo + line("2027-01-02", fields)).trim_prefix("line 18: ")
}

test "an extension can't set any other term of its permit" {
  dates = `"expires":"2027-06-30","report_due":"2027-09-30"`
  expect fault(`"type":"extension","permit":"P2",` + dates + `,"mg":400`)
    .contains("isn't allowed here")
}

test "a cap or an uncap that's malformed is never taken for one of the whole specimen" {
  start = each(`"type":"cap","specimen":"jaw-1","limit_mg":1`, `"type":"uncap","specimen":"jaw-1"`)
  expect fault(start + `,"material":""`) == `"material": isn't a valid name`
  expect fault(start + `,"materal":"bone"`) == "materal isn't allowed here. Did you mean material?"
  expect fault(`"type":"cap","specimen":"jaw-1","limit_mg":-1`) == `"limit_mg": can't be negative`
}

// Why the demo's history is refused if these entries follow it, once NAME in them is respelled.
fn misspelled(events: [Event], name: Str) -> Text {
  text = demo + dated("2027-01-02", events).replace("NAME", name)
  copy complaint(text).trim_prefix("line {17 + events.size}: ")
}

test "a difference that can't be seen gives no fresh allowance, and lifts no block" {
  reason = `"id": has an invisible character or an odd space`
  fossil = specimen("NAME", 500)
  expect misspelled([fossil], "jaw-1\u{200b}") == reason
  expect misspelled([researcher("NAME")], "Bruno\u{feff}") == reason
  expect misspelled([specimen("KNM-ER 1470", 500), fossil], "KNM-ER\u{a0}1470") == reason
  expect misspelled([researcher("G\u{f3}mez"), researcher("NAME")], "Go\u{301}mez")
    == `"id": has to be converted to Unicode's NFC form`
}

test "a format character gets no permit past a cap, and a braille blank lifts no block" {
  reason = "has an invisible character or an odd space"
  past_cap = [cap("femur-3", "enamel", 0), demo_permit("P3", 500, material: "NAME")]
  expect misspelled(past_cap, `enamel\ufff9`) == `"material": ` + reason
  expect misspelled([researcher("NAME")], `Bruno\u2800`) == `"id": ` + reason
}

test "a name with a letter that NFC takes apart is told to be converted, and is then accepted" {
  converted = researcher("\u{9b0}\u{9be}\u{9af}\u{9bc}")
  expect misspelled([converted, researcher("NAME")], `\u09b0\u09be\u09df`)
    == `"id": has to be converted to Unicode's NFC form`
}
