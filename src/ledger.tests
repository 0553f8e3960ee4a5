import ./helpers {
  after_sampling, cap, consent, custody, cut, day, extension, institute, join, limit, loan, permit,
  record, researcher, results, withdrawal,
}

// Permits

test "a permit is granted once, and reserves its allowance against the next" {
  var ledger = institute()
  record(edit ledger, 2, permit("p1", 60))
  expect record(edit ledger, 2, permit("p1", 1)) fails :name_taken("p1")
  expect record(edit ledger, 10, permit("p2", 60)) fails :permit_over_limit(40)
  record(edit ledger, 11, permit("p2", 100, expires: day(15)))
}

test "dates that can't be right are refused" {
  var ledger = institute()
  record(edit ledger, 11, consent("museum"))
  expect record(edit ledger, 10, consent("museum")) fails :out_of_order(_)
  expect record(edit ledger, 31, consent("museum")) fails :already_past(_)
  expect record(edit ledger, 11, permit("p1", 1)) fails :already_past(_)
  expect record(edit ledger, 11, permit("p1", 1, expires: day(21))) fails :report_due_before_expiry
}

test "a join brings in the other fragment's custodians and limit" {
  var ledger = institute()
  record(edit ledger, 2, join("jaw", "tooth"))
  expect record(edit ledger, 2, permit("p1", 90)) fails :consent_missing(["elders"])
  record(edit ledger, 2, consent("elders"))
  expect record(edit ledger, 2, permit("p1", 90)) fails :permit_over_limit(80)
  record(edit ledger, 2, limit("tooth", 150))
  record(edit ledger, 2, permit("p1", 90))
}

// Consent

test "no permit is granted after a withdrawal" {
  var ledger = institute()
  record(edit ledger, 2, withdrawal("museum", "ada", "jaw"))
  expect record(edit ledger, 2, permit("p1", 1)) fails :consent_missing(["museum"])
}

test "a new custodian has to consent for itself" {
  var ledger = institute()
  expect record(edit ledger, 2, consent("elders")) fails :not_a_custodian("elders")
  record(edit ledger, 2, custody("jaw", ["elders"]))
  expect record(edit ledger, 2, permit("p1", 1)) fails :consent_missing(["elders"])
}

test "a permit that was granted before a join waits for the new custodians" {
  var ledger = after_sampling()
  record(edit ledger, 4, join("tooth", "jaw"))
  expect record(edit ledger, 4, cut("p1", "s2", 1)) fails :consent_missing(["elders"])
  record(edit ledger, 4, consent("elders"))
  record(edit ledger, 4, cut("p1", "s2", 1))
}

test "a loan needs consent, and its borrower owes the report" {
  var ledger = after_sampling()
  expect record(edit ledger, 4, loan("s1", "s2", 10, "bo")) fails :consent_missing(["museum"])
  record(edit ledger, 4, consent("museum", "bo"))
  record(edit ledger, 4, loan("s1", "s2", 10, "bo"))
  record(edit ledger, 5, results("s1"))
  expect ledger.researchers.overdue("ada", day(26)).is_empty()
  expect ledger.researchers.overdue("bo", day(26))
    == [Report { sample: "s2", due: day(25), permit: none }]
}

// Overdue reports

test "an overdue report blocks permits and loans until it's delivered" {
  var ledger = after_sampling()
  next = permit("p2", 1, expires: day(25), report_due: day(25))
  expect record(edit ledger, 21, next) fails :reports_overdue(["s1"])
  expect record(edit ledger, 21, loan("s1", "s2", 10)) fails :reports_overdue(["s1"])
  record(edit ledger, 21, results("s1"))
  record(edit ledger, 21, next)
}

test "a cut that's held up by its permit's overdue report is refused for that before most else" {
  var ledger = after_sampling()
  record(edit ledger, 4, extension("p1", day(25), report_due: day(30)))
  record(edit ledger, 20, cut("p1", "s2", 1))
  before = copy ledger
  expect record(edit ledger, 21, cut("p1", "s3", 1)) fails :reports_overdue(["s1"])
  expect ledger == before and ledger.collection.individual("jaw").reserved(day(21)) == 9

  // It comes before the permit's last day and its mass, a cap and the limit.
  record(edit ledger, 21, cap("jaw", "bone", 0))
  record(edit ledger, 21, limit("jaw", 0))
  large = cut("p1", "s3", 10)
  expect record(edit ledger, each(21, 26), large) fails :reports_overdue(["s1"])

  record(edit ledger, 21, custody("jaw", ["elders"]))
  expect record(edit ledger, 21, cut("p1", "s3", 1)) fails :consent_missing(["elders"])
  expect record(edit ledger, 21, cut("p1", "s1", 1)) fails :name_taken("s1")
}

test "an overdue loan of a permit's own leftover doesn't stop its cuts" {
  var ledger = after_sampling()
  record(edit ledger, 4, extension("p1", day(30), report_due: day(30)))
  record(edit ledger, 4, loan("s1", "s2", 10))
  record(edit ledger, 4, results("s1"))
  expect record(edit ledger, 26, cut("p1", "s3", 1)) succeeds
}

// Extensions

test "an extended permit is reserved, and can be cut, through its new last day" {
  var ledger = after_sampling()
  record(edit ledger, each(4, 10, 11, 15), extension("p1", day(15)))
  jaw = ledger.collection.individual("jaw")
  expect jaw.sampled == 50 and jaw.reserved(day(15)) == 10 and jaw.reserved(day(16)) == 0
  expect record(edit ledger, 16, cut("p1", "s2", 1)) fails Refusal.permit_expired(day(15))
  expect record(edit ledger, 15, cut("p1", "s2", 10.001)) fails :cut_over_permit(10)
  record(edit ledger, 15, cut("p1", "s2", 10))
}

test "an extension's report date is for later samples, and stays until another is given" {
  var ledger = after_sampling()
  due = each(15, 25)
  record(edit ledger, 4, extension("p1", day(12), report_due: day(due)))
  record(edit ledger, 4, cut("p1", "s2", 1))
  expect record(edit ledger, 4, extension("p1", day(due + 1))) fails :report_due_before_expiry
  record(edit ledger, 4, extension("p1", day(due)))
  record(edit ledger, 4, cut("p1", "s3", 1))
  expect ledger.researchers.overdue("ada", day(31)).map(it => it.due)
    == [day(20), day(due), day(due)]
}

test "an extension needs consent from the custodians that a join has brought in" {
  var ledger = after_sampling()
  record(edit ledger, 4, join("tooth", "jaw"))
  expect record(edit ledger, 4, extension("p1", day(15))) fails :consent_missing(["elders"])
  record(edit ledger, 4, consent("elders"))
  record(edit ledger, 4, extension("p1", day(15)))
}

test "a late extension can't take back allowance that has gone to another permit" {
  var ledger = after_sampling()
  record(edit ledger, 11, permit("p2", 40.001, expires: day(12)))
  before = copy ledger
  expect record(
    edit ledger,
    12,
    extension("p1", day(15), report_due: day(25)),
  ) fails :permit_over_limit(9.999)
  expect ledger == before

  // Only the 10 mg that weren't cut have to fit.
  record(edit ledger, 12, limit("jaw", 100.001))
  record(edit ledger, 12, extension("p1", day(15)))
  expect ledger.collection.individual("jaw").available(day(12)) == 0
}

test "a late extension can't take back room under a cap that has gone to another permit" {
  var ledger = after_sampling()
  material: Material? = each(none, "Bone")
  record(edit ledger, 4, cap("jaw", material, 65))
  record(edit ledger, 11, permit("p2", 5.001, expires: day(15)))
  expect record(edit ledger, 11, extension("p1", day(15))) fails :permit_over_cap(_, 9.999)
  record(edit ledger, 11, cap("jaw", material, 65.001))
  record(edit ledger, 11, extension("p1", day(15)))
}

test "a permit in force needs no room to be extended, and neither does one that's fully cut" {
  var ledger = after_sampling()
  (on, reserved) = each((10, 10), (11, 0))
  if reserved == 0 { record(edit ledger, 4, cut("p1", "s2", 10)) }
  record(edit ledger, 4, limit("jaw", 0))
  record(edit ledger, 4, cap("jaw", "bone", 0))
  record(edit ledger, on, extension("p1", day(15)))
  expect ledger.collection.individual("jaw").reserved(day(15)) == Mass(reserved)
}

// Names

test "a sample's name is used once" {
  var ledger = after_sampling()
  expect record(edit ledger, 4, cut("p1", "s1", 1)) fails :name_taken("s1")
  expect record(edit ledger, 4, loan("s1", "s1", 10)) fails :name_taken("s1")
}

test "an entry has to spell a specimen or a researcher as it was entered" {
  var ledger = institute()
  expect record(edit ledger, 2, consent("museum", "Ada")) fails :unknown_researcher("Ada")
  expect record(edit ledger, 2, permit("p1", 1, "Jaw")) fails :unknown_specimen("Jaw")
}

test "a researcher's name may be alike to a specimen's" {
  var ledger = institute()
  expect record(edit ledger, 2, researcher("Jaw")) succeeds
}

test "custodians, permits and samples are compared exactly" {
  var ledger = after_sampling()
  expect record(edit ledger, 4, consent("Museum")) fails :not_a_custodian("Museum")
  expect record(edit ledger, 4, permit("P1", 1)) succeeds
  expect record(edit ledger, 4, cut("p1", "S1", 1)) succeeds
}
