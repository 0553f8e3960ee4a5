import ./events {
  Cap, Consent, Custody, Cut, Enrollment, Extension, Join, Limit, Loan, Part, Permit, Results,
  Specimen, Uncap, Withdrawal, WriteOff,
}
import ./helpers { day }

const jaw: Str =
  `{"on":"2026-01-01","type":"specimen","id":"jaw","limit_mg":100,"custodians":["museum"]}`

fn write_off(on: Int, mg: Str) -> Text {
  "\{\"on\":\"{day(on)}\",\"type\":\"write_off\",\"specimen\":\"jaw\",\"mg\":{mg}}"
}

fn complaint(history: Str) -> Text {
  _ = fold(history, day(5)) catch e { return "{e}" }
  "none"
}

test "a history is folded through the end of a day" {
  folded =
    fold("{jaw}\r\n\n{write_off(5, "0.25")}\n{write_off(6, "10")}\n{write_off(7, "1")}", day(5))
  expect folded.ledger.collection.individual("jaw").sampled == 0.25
  expect folded.later_entries == 2
  expect fold("", day(5)).ledger.latest is none
}

test "an entry that's out of order isn't lost behind a later one" {
  expect complaint("{jaw}\n\n{write_off(9, "1")}\n{write_off(2, "1")}")
    == "line 4: the history has already reached 2026-01-09"
}

test "a mass is exact and above zero" {
  expect complaint("{jaw}\n{write_off(2, each("0", "-1"))}") == `line 2: "mg": must be more than 0`
  expect complaint("{jaw}\n{write_off(2, "0.0001")}")
    == `line 2: "mg": must have at most 3 digits after the point`
}

test "a malformed line is reported with its number" {
  expect complaint("\n" + jaw.replace(`"museum"`, ""))
    == `line 2: "custodians": must name a custodian`
  expect complaint("\n" + jaw.replace("jaw", "jaw ")) == `line 2: "id": isn't a valid name`
  expect complaint("\n" + jaw.replace(`"id"`, `"note":1,"id"`))
    == "line 2: the name at column 38 isn't allowed here"
}

test "a damaged history is read or refused, and never causes a panic" (position: u8, byte: u8?) {
  var history = copy "{jaw}\n{write_off(2, "1.5")}".bytes
  at = Int(position) % history.size
  if byte is some(other) { history[at] = other } else { history.truncate(at) }
  expect complaint(history.utf8_lossy()).cut(' ').0 is "none" | "line"
}

test "a field that's given twice is refused, since either value could be the one meant" {
  expect complaint("{jaw}\n{write_off(2, `100,"mg":1`)}") == `line 2: "mg": appears twice`
}

// An entry's line, given all that follows its date.
fn dated(on: Str, rest: Str) -> Text { "\{\"on\":\"{on}\",\"type\":{rest}}" }

fn event(rest: Str) -> Event { parse(dated("2026-01-01", rest)).event }

test "each kind of entry is read into its own fields" {
  expect parse(dated("2026-01-07", `"researcher","id":"r"`))
    == Entry { on: day(7), event: :researcher(Enrollment { id: "r" }) }
  expect event(`"specimen","id":"f","limit_mg":0,"custodians":["c","d"]`)
    == :specimen(Specimen { id: "f", limit_mg: 0, custodians: ["c", "d"] })
  expect event(`"limit","specimen":"f","limit_mg":2.5`)
    == :limit(Limit { specimen: "f", limit_mg: 2.5 })
  expect event(`"cap","specimen":"f","material":"m","limit_mg":0`)
    == :cap(Cap { specimen: "f", material: "m", limit_mg: 0 })
  expect event(`"cap","specimen":"f","limit_mg":2.5` + each("", `,"material":null`))
    == :cap(Cap { specimen: "f", material: none, limit_mg: 2.5 })
  expect event(`"uncap","specimen":"f","material":"m"`)
    == :uncap(Uncap { specimen: "f", material: "m" })
  expect event(`"uncap","specimen":"f"`) == :uncap(Uncap { specimen: "f", material: none })
  expect event(`"custody","specimen":"f","custodians":["d"]`)
    == :custody(Custody { specimen: "f", custodians: ["d"] })
  expect event(`"join","specimen":"f","other":"g"`) == :join(Join { specimen: "f", other: "g" })
  expect event(`"consent","custodian":"c","researcher":"r","specimen":"f","until":"2026-01-09"`)
    == :consent(Consent { custodian: "c", researcher: "r", specimen: "f", until: day(9) })
  expect event(`"withdrawal","custodian":"c","researcher":"r","specimen":"f"`)
    == :withdrawal(Withdrawal { custodian: "c", researcher: "r", specimen: "f" })
  expect event(
    `"permit","id":"p","researcher":"r","specimen":"f","material":"m","mg":3,`
      + `"expires":"2026-01-08","report_due":"2026-01-09"`
  )
    == :permit(Permit {
      id: "p",
      researcher: "r",
      specimen: "f",
      material: "m",
      mg: 3,
      expires: day(8),
      report_due: day(9),
    })

  expect event(`"extension","permit":"p","expires":"2026-01-08","report_due":"2026-01-09"`)
    == :extension(Extension { permit: "p", expires: day(8), report_due: day(9) })
  expect event(`"extension","permit":"p","expires":"2026-01-08"` + each("", `,"report_due":null`))
    == :extension(Extension { permit: "p", expires: day(8), report_due: none })
  expect event(`"cut","permit":"p","sample":"s","mg":0.001`)
    == :cut(Cut { permit: "p", sample: "s", mg: 0.001 })
  expect event(`"consumed","sample":"s","mg":1`) == :consumed(Part { sample: "s", mg: 1 })
  expect event(`"returned","sample":"s","mg":1`) == :returned(Part { sample: "s", mg: 1 })
  expect event(
    `"loan","leftover":"s","sample":"t","researcher":"r","mg":1,"report_due":"2026-01-09"`
  ) == :loan(Loan { leftover: "s", sample: "t", researcher: "r", mg: 1, report_due: day(9) })
  expect event(`"results","sample":"s"`) == :results(Results { sample: "s" })
  expect event(`"write_off","specimen":"f","mg":1e2`)
    == :write_off(WriteOff { specimen: "f", mg: 100 })
  expect event(`"write_off","specimen":"f","material":"m","mg":1`)
    == :write_off(WriteOff { specimen: "f", material: "m", mg: 1 })
}

const demo: [u8] = embed "../demo/history.jsonl"

test "whichever field of whichever entry is given twice, the refusal names it" {
  lines = demo.utf8_lossy().lines().map(line => Text(line)) + [
    dated("2027-01-02", `"limit","specimen":"f","limit_mg":1`),
    dated("2027-01-02", `"cap","specimen":"f","material":"m","limit_mg":1`),
    dated("2027-01-02", `"uncap","specimen":"f","material":"m"`),
    dated("2027-01-02", extension("2027-06-30", report_due: "2027-12-31")),
    dated("2027-01-02", `"custody","specimen":"f","custodians":["c"]`),
    dated("2027-01-02", `"withdrawal","custodian":"c","researcher":"r","specimen":"f"`),
  ]
  for line in lines {
    doc = json.parse(line)
    for field in doc.root().entries() {
      again = "\"{field.name}\":{field.value.json()}"
      expected = "line 1: \"{field.name}\": appears twice"
      expect complaint("\{{again},{line[1..]}") == expected
      expect complaint("{line[..line.size - 1]},{again}}") == expected
    }
  }
}

// Why the demo's history is refused if these entries are added to it on one day.
fn refusal(on: Str, entries: [Str]) -> Text {
  history = demo.utf8_lossy() + entries.map(rest => dated(on, rest)).join("\n")
  copy complaint(history).trim_prefix("line {17 + entries.size}: ")
}

fn permit(researcher: Str, specimen: Str, mg: Int, report_due: Str = "2027-03-01") -> Text {
  `"permit","id":"P3","material":"bone","expires":"2027-02-01",`
    + "\"researcher\":\"{researcher}\",\"specimen\":\"{specimen}\",\"mg\":{mg},"
    + "\"report_due\":\"{report_due}\""
}

test "a refused permit says what stands in its way" {
  on = "2027-01-02"
  expect refusal(on, [permit("Amara", "femur-3", 600)]) == "none"
  expect refusal(on, [permit("Amara", "femur-3", 601)]) == "the allowance has only 600 mg available"
  expect refusal(on, [permit("Amara", "molar-7", 1)])
    == "consent is missing from National Museum, Valley Elders"
  expect refusal(on, [permit("Bruno", "jaw-1", 1)]) == "the researcher's results are overdue for S2"
  expect refusal(on, [permit("Amara", "femur-3", 1, "2027-01-31")])
    == "the report would be due before the permit expires"
  expect refusal("2027-02-02", [permit("Amara", "femur-3", 1)]) == "2027-02-01 has already passed"
}

test "a refused cut says what stands in its way" {
  on = "2027-01-02"
  cut = `"cut","permit":"P2","sample":"S3","mg":300`
  expect refusal("2027-03-31", [cut]) == "none"
  expect refusal("2027-04-01", [cut]) == "the permit's last day was 2027-03-31"
  expect refusal(on, [cut, cut]) == "the name S3 is already in use"
  expect refusal(on, [cut.replace("P2", "P9")]) == "there is no permit P9"
  expect refusal(on, [`"limit","specimen":"femur-3","limit_mg":299`, cut])
    == "the lifetime limit leaves only 299 mg"
  expect refusal(on, [`"custody","specimen":"femur-3","custodians":["College"]`, cut])
    == "consent is missing from College"
}

// P2 is for 300 mg of the femur's bone through 2027-03-31, with its report due on 2027-09-30.
fn extension(expires: Str, report_due: Str = "2027-09-30") -> Text {
  `"extension","permit":"P2",` + "\"expires\":\"{expires}\",\"report_due\":\"{report_due}\""
}

test "a refused extension gives the first of the reasons that apply" {
  // Amara borrows a leftover whose report is due at once, and loses her consent for the femur.
  history = demo.utf8_lossy()
    + [
      `"consent","custodian":"Valley Elders","researcher":"Amara","specimen":"jaw-1","until":"2027-02-01"`,
      `"loan","leftover":"S1","sample":"S3","researcher":"Amara","mg":1,"report_due":"2027-01-02"`,
      `"withdrawal","custodian":"National Museum","researcher":"Amara","specimen":"femur-3"`,
    ]
      .map(rest => dated("2027-01-02", rest) + "\n")
      .join("")
  early = "2027-01-01"
  (rest, reason) = each(
    (extension("2027-03-31", early).replace("P2", "P9"), "there is no permit P9"),
    (extension("2027-03-30", early), "the permit's last day is already 2027-03-31"),
    (extension("2027-03-31", early), "the permit's last day is already 2027-03-31"),
    (extension("2027-04-10", early), "2027-04-10 has already passed"),
    (extension("2027-04-11", "2027-04-10"), "the report would be due before the permit expires"),
    (extension("2027-04-11", "2027-04-11"), "the researcher's results are overdue for S3"),
  )

  expect complaint(history + dated("2027-04-11", rest)) == "line 21: {reason}"
}

test "an extension can't set any other term of its permit" {
  expect refusal("2027-01-02", [extension("2027-06-30") + `,"mg":400`])
    .contains("isn't allowed here")
}

// A cap on the femur, given its other fields.
fn femur_cap(fields: Str) -> Text { `"cap","specimen":"femur-3",` + fields }

test "a cut that lacks room names the tightest bound, with ties to the limit and then the whole" {
  on = "2027-01-02"
  cut = `"cut","permit":"P2","sample":"S3","mg":300`
  limit = `"limit","specimen":"femur-3","limit_mg":200`
  whole = femur_cap(`"limit_mg":200`)
  bone = femur_cap(`"material":"Bone","limit_mg":200`)
  expect refusal(on, [bone, cut]) == "the cap on femur-3 (Bone) leaves only 200 mg"
  expect refusal(on, [bone, whole, cut]) == "the cap on femur-3 leaves only 200 mg"
  expect refusal(on, [bone, whole, limit, cut]) == "the lifetime limit leaves only 200 mg"
  expect refusal(on, [bone.replace("200", "199.999"), whole, limit, cut])
    == "the cap on femur-3 (Bone) leaves only 199.999 mg"

  // Less than 0 counts as 0, so being further over doesn't make a bound tighter.
  lost = `"write_off","specimen":"femur-3","mg":250`
  expect refusal(on, [femur_cap(`"limit_mg":0`), limit, lost, cut])
    == "the lifetime limit leaves only 0 mg"
}

test "a permit that lacks room names the tightest bound, with the same ties" {
  on = "2027-01-02"
  large = permit("Amara", "femur-3", 1000)
  whole = femur_cap(`"limit_mg":400`)
  bone = femur_cap(`"material":"Bone","limit_mg":400`)
  expect refusal(on, [bone, large]) == "the cap on femur-3 (Bone) has only 100 mg available"
  expect refusal(on, [bone, whole, large]) == "the cap on femur-3 has only 100 mg available"
  expect refusal(on, [bone, whole, `"limit","specimen":"femur-3","limit_mg":400`, large])
    == "the allowance has only 100 mg available"
}

test "a late extension that lacks room names the tightest bound, with the same ties" {
  on = "2027-04-01"
  late = extension("2027-06-30")
  limit = `"limit","specimen":"femur-3","limit_mg":200`
  whole = femur_cap(`"limit_mg":200`)
  bone = femur_cap(`"material":"Bone","limit_mg":200`)
  expect refusal(on, [bone, late]) == "the cap on femur-3 (Bone) has only 200 mg available"
  expect refusal(on, [bone, whole, late]) == "the cap on femur-3 has only 200 mg available"
  expect refusal(on, [bone, whole, limit, late]) == "the allowance has only 200 mg available"
  expect refusal(on, [bone.replace("Bone", "enamel"), late]) == "none"

  // Missing consent, the last of the other reasons, comes first.
  custody = `"custody","specimen":"femur-3","custodians":["College"]`
  expect refusal(on, [bone, limit, custody, late]) == "consent is missing from College"
}

test "any other reason to refuse a permit or a cut comes before a cap" {
  none_left = femur_cap(`"limit_mg":0`)
  expect refusal("2027-01-02", [none_left, permit("Bruno", "femur-3", 1)])
    == "the researcher's results are overdue for S2"
  cut = `"cut","permit":"P2","sample":"S3","mg":301`
  expect refusal("2027-04-01", [none_left, cut]) == "the permit's last day was 2027-03-31"
  expect refusal("2027-01-02", [none_left, cut]) == "the permit has only 300 mg left"
}

test "any other refused entry says what is wrong with it" {
  on = "2027-01-02"
  scope = `"custodian":"College","researcher":"Amara","specimen":"femur-3"`
  expect refusal(on, [`"consent","until":"2027-02-01",` + scope])
    == "College isn't a custodian of that individual"
  expect refusal(on, [`"withdrawal",` + scope]) == "there is no such consent to withdraw"
  expect refusal(on, [`"join","specimen":"molar-7","other":"jaw-1"`])
    == "those specimens are already one individual"
  expect refusal(on, [`"results","sample":"S9"`]) == "there is no sample S9"
  expect refusal(on, [`"returned","sample":"S2","mg":21`])
    == "the researcher holds only 20 mg of that sample"
  expect refusal(on, [`"write_off","specimen":"femur-3","mg":9223372036854775`])
    == "the individual's total mass would be too large to count"
  expect refusal(on, [
    `"consent","custodian":"Valley Elders","researcher":"Amara","specimen":"jaw-1","until":"2027-02-01"`,
    `"loan","leftover":"S1","sample":"S3","researcher":"Amara","mg":50,"report_due":"2027-02-01"`,
  ]) == "that sample has only 49.5 mg left over"
}

test "a cap or an uncap that's malformed is never taken for one of the whole specimen" {
  on = "2027-01-02"
  start = each(`"cap","specimen":"jaw-1","limit_mg":1`, `"uncap","specimen":"jaw-1"`)
  expect refusal(on, [start + `,"material":""`]) == `"material": isn't a valid name`
  expect refusal(on, [start + `,"materal":"bone"`])
    == "materal isn't allowed here. Did you mean material?"
  expect refusal(on, [`"cap","specimen":"jaw-1","limit_mg":-1`]) == `"limit_mg": can't be negative`
}

fn specimen(id: Str) -> Text {
  `"specimen","limit_mg":500,"custodians":["National Museum"],` + "\"id\":\"{id}\""
}

fn researcher(id: Str) -> Text { "\"researcher\",\"id\":\"{id}\"" }

test "a difference that can't be seen gives no fresh allowance, and lifts no block" {
  reason = `"id": has an invisible character or an odd space`
  on = "2027-01-02"
  expect refusal(on, [specimen("jaw-1\u{200b}")]) == reason
  expect refusal(on, [researcher("Bruno\u{feff}")]) == reason
  expect refusal(on, [specimen("KNM-ER 1470"), specimen("KNM-ER\u{a0}1470")]) == reason
  expect refusal(on, [researcher("G\u{f3}mez"), researcher("Go\u{301}mez")])
    == `"id": has to be converted to Unicode's NFC form`
}

test "a format character gets no permit past a cap, and a braille blank lifts no block" {
  reason = "has an invisible character or an odd space"
  on = "2027-01-05"
  none_left = femur_cap(`"material":"enamel","limit_mg":0`)
  hidden = permit("Amara", "femur-3", 500).replace("bone", `enamel\ufff9`)
  expect refusal(on, [none_left, hidden]) == `"material": ` + reason
  expect refusal(on, [researcher(`Bruno\u2800`)]) == `"id": ` + reason
}

test "a name with a letter that NFC takes apart is told to be converted, and is then accepted" {
  expect refusal("2027-01-05", [
    researcher(`\u09b0\u09be\u09af\u09bc`),
    researcher(`\u09b0\u09be\u09df`),
  ]) == `"id": has to be converted to Unicode's NFC form`
}
