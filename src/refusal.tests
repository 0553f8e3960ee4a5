// The words of each refusal, and which one is given when several apply.
import ./events { Event }
import ./helpers {
  cap, complaint, custody, cut, date, dated, demo, demo_consent, demo_permit, extension, join,
  limit, loan, results, returned, withdrawal, write_off,
}

// Why the demo's history is refused if these entries are added to it on one day.
fn refusal(on: Str, events: [Event]) -> Text {
  copy complaint(demo + dated(on, events)).trim_prefix("line {17 + events.size}: ")
}

// Permits

test "a refused permit says what stands in its way" {
  on = "2027-01-02"
  expect refusal(on, [demo_permit("P3", 600)]) == "none"
  expect refusal(on, [demo_permit("P3", 601)]) == "the allowance has only 600 mg available"
  expect refusal(on, [demo_permit("P3", 1, "molar-7")])
    == "consent is missing from National Museum, Valley Elders"
  expect refusal(on, [demo_permit("P3", 1, "jaw-1", researcher: "Bruno")])
    == "the researcher's results are overdue for S2"
  expect refusal(on, [demo_permit("P3", 1, report_due: date("2027-03-30"))])
    == "the report would be due before the permit expires"
  expect refusal("2027-04-01", [demo_permit("P3", 1)]) == "2027-03-31 has already passed"
}

test "a permit that lacks room names the tightest bound, with ties as for a cut" {
  on = "2027-01-02"
  large = demo_permit("P3", 1000)
  whole = cap("femur-3", none, 400)
  bone = cap("femur-3", "Bone", 400)
  expect refusal(on, [bone, large]) == "the cap on femur-3 (Bone) has only 100 mg available"
  expect refusal(on, [bone, whole, large]) == "the cap on femur-3 has only 100 mg available"
  expect refusal(on, [bone, whole, limit("femur-3", 400), large])
    == "the allowance has only 100 mg available"
}

// Cuts

test "a refused cut says what stands in its way" {
  on = "2027-01-02"
  all_of_it = cut("P2", "S3", 300)
  expect refusal("2027-03-31", [all_of_it]) == "none"
  expect refusal("2027-04-01", [all_of_it]) == "the permit's last day was 2027-03-31"
  expect refusal(on, [all_of_it, all_of_it]) == "the name S3 is already in use"
  expect refusal(on, [cut("P9", "S3", 300)]) == "there is no permit P9"
  expect refusal(on, [limit("femur-3", 299), all_of_it]) == "the lifetime limit leaves only 299 mg"
  expect refusal(on, [custody("femur-3", ["College"]), all_of_it])
    == "consent is missing from College"
}

test "a cut that lacks room names the tightest bound, with ties to the limit and then the whole" {
  on = "2027-01-02"
  large = cut("P2", "S3", 300)
  lowered = limit("femur-3", 200)
  whole = cap("femur-3", none, 200)
  bone = cap("femur-3", "Bone", 200)
  expect refusal(on, [bone, large]) == "the cap on femur-3 (Bone) leaves only 200 mg"
  expect refusal(on, [bone, whole, large]) == "the cap on femur-3 leaves only 200 mg"
  expect refusal(on, [bone, whole, lowered, large]) == "the lifetime limit leaves only 200 mg"
  expect refusal(on, [cap("femur-3", "Bone", 199.999), whole, lowered, large])
    == "the cap on femur-3 (Bone) leaves only 199.999 mg"

  // Less than 0 counts as 0, so being further over doesn't make a bound tighter.
  expect refusal(on, [cap("femur-3", none, 0), lowered, write_off("femur-3", 250), large])
    == "the lifetime limit leaves only 0 mg"
}

test "any other reason to refuse a permit or a cut comes before a cap" {
  none_left = cap("femur-3", none, 0)
  expect refusal("2027-01-02", [none_left, demo_permit("P3", 1, researcher: "Bruno")])
    == "the researcher's results are overdue for S2"
  large = cut("P2", "S3", 301)
  expect refusal("2027-04-01", [none_left, large]) == "the permit's last day was 2027-03-31"
  expect refusal("2027-01-02", [none_left, large]) == "the permit has only 300 mg left"
}

// Extensions

test "a refused extension gives the first of the reasons that apply" {
  // Amara borrows a leftover whose report is due at once, and loses her consent for the femur.
  history = demo + dated("2027-01-02", [
    demo_consent("Valley Elders", "Amara", "jaw-1"),
    loan("S1", "S3", 1, "Amara", report_due: date("2027-01-02")),
    withdrawal("National Museum", "Amara", "femur-3"),
  ])
  early = "2027-01-01"
  (id, expires, report_due, reason) = each(
    ("P9", "2027-03-31", early, "there is no permit P9"),
    ("P2", "2027-03-30", early, "the permit's last day is already 2027-03-31"),
    ("P2", "2027-03-31", early, "the permit's last day is already 2027-03-31"),
    ("P2", "2027-04-10", early, "2027-04-10 has already passed"),
    ("P2", "2027-04-11", "2027-04-10", "the report would be due before the permit expires"),
    ("P2", "2027-04-11", "2027-04-11", "the researcher's results are overdue for S3"),
  )

  refused = extension(PermitId(id), date(expires), date(report_due))
  expect complaint(history + dated("2027-04-11", [refused])) == "line 21: {reason}"
}

test "a late extension that lacks room names the tightest bound, with the same ties" {
  on = "2027-04-01"
  late = extension("P2", date("2027-06-30"), report_due: date("2027-09-30"))
  lowered = limit("femur-3", 200)
  whole = cap("femur-3", none, 200)
  bone = cap("femur-3", "Bone", 200)
  expect refusal(on, [bone, late]) == "the cap on femur-3 (Bone) has only 200 mg available"
  expect refusal(on, [bone, whole, late]) == "the cap on femur-3 has only 200 mg available"
  expect refusal(on, [bone, whole, lowered, late]) == "the allowance has only 200 mg available"
  expect refusal(on, [cap("femur-3", "enamel", 200), late]) == "none"

  // Missing consent, the last of the other reasons, comes first.
  expect refusal(on, [bone, lowered, custody("femur-3", ["College"]), late])
    == "consent is missing from College"
}

// Other entries

test "any other refused entry says what is wrong with it" {
  on = "2027-01-02"
  expect refusal(on, [demo_consent("College", "Amara", "femur-3")])
    == "College isn't a custodian of that individual"
  expect refusal(on, [withdrawal("College", "Amara", "femur-3")])
    == "there is no such consent to withdraw"
  expect refusal(on, [join("molar-7", "jaw-1")]) == "those specimens are already one individual"
  expect refusal(on, [results("S9")]) == "there is no sample S9"
  expect refusal(on, [returned("S2", 21)]) == "the researcher holds only 20 mg of that sample"
  expect refusal(on, [write_off("femur-3", 9223372036854775)])
    == "the individual's total mass would be too large to count"
  expect refusal(on, [
    demo_consent("Valley Elders", "Amara", "jaw-1"),
    loan("S1", "S3", 50, "Amara", report_due: date("2027-02-01")),
  ]) == "that sample has only 49.5 mg left over"
}
