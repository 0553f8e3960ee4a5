import ./helpers { after_sampling, consent, cut, day, join, record, returned }

fn request(mg: Portion) -> Request {
  Request { researcher: "ada", specimen: "jaw", material: "bone", mg }
}

test "a request may take all that's available" {
  expect assess(after_sampling(), request(40), day(10)).can_proceed
  expect assess(after_sampling(), request(40.001), day(10)).shortfall_mg == 0.001
  expect assess(after_sampling(), request(50), day(11)).can_proceed
}

test "every obstacle is reported at once" {
  expect assess(after_sampling(), request(70), day(31)) == Assessment {
    can_proceed: false,
    missing_consent: ["museum"],
    overdue: [Report { sample: "s1", due: day(20), permit: "p1" }],
    available_mg: 50,
    limited_by: none,
    other_capped_materials: [],
    shortfall_mg: 20,
    leftovers: [Leftover { sample: "s1", specimen: "jaw", mg: 15 }],
    leftovers_would_serve: false,
    missing_for_leftovers: [],
  }
}

test "leftovers serve if enough of the same material has come back" {
  var ledger = after_sampling()
  record(edit ledger, 4, cut("p1", "s2", 10))
  record(edit ledger, 4, returned("s2", 4))
  expect assess(ledger, request(19), day(4)).leftovers_would_serve
  expect not assess(ledger, request(19.001), day(4)).leftovers_would_serve
  expect assess(ledger, Request { ..request(1), material: "enamel" }, day(4)).leftovers.is_empty()
}

test "after a join, one fragment's leftovers serve for another, but its consents don't" {
  var ledger = after_sampling()
  on_tooth = Request { ..request(10), specimen: "tooth" }
  expect not assess(ledger, on_tooth, day(4)).leftovers_would_serve
  record(edit ledger, 4, join("jaw", "tooth"))
  record(edit ledger, 4, consent("elders", "ada", "tooth"))
  assessment = assess(ledger, on_tooth, day(4))
  expect assessment.leftovers_would_serve and assessment.missing_consent == ["museum"]
  expect assessment.missing_for_leftovers
    == [MissingConsent { specimen: "jaw", custodians: ["elders"] }]
}

test "an unknown name or a day before the latest entry gets no answer" {
  ledger = after_sampling()
  expect assess(
    ledger,
    Request { ..request(1), researcher: "cy" },
    day(4),
  ) fails :unknown_researcher("cy")
  expect assess(ledger, Request { ..request(1), specimen: "rib" }, day(4)) fails :unknown_specimen(
    "rib"
  )
  expect assess(ledger, request(1), day(2)) fails :out_of_order(_)
}
