import ./helpers { cap, institute, record, uncap }

test "materials that are alike share one cap, which is spelled as its latest entry has it" {
  var ledger = institute()
  record(edit ledger, 2, cap("jaw", "root-tip", 10))
  record(edit ledger, 2, cap("jaw", "Root\u{2013}tip", 20))
  expect ledger.caps.by_target.values()
    == [Cap { specimen: "jaw", material: "Root\u{2013}tip", limit_mg: 20 }]
}

test "an uncap removes just the cap that it names" {
  var ledger = institute()
  record(edit ledger, 2, cap("jaw", none, 10))
  record(edit ledger, 2, cap("jaw", "bone", 20))
  expect record(edit ledger, 2, uncap("jaw", "enamel")) fails :no_such_cap
  expect record(edit ledger, 2, uncap("tooth", "bone")) fails :no_such_cap
  record(edit ledger, 2, uncap("jaw", none))
  expect record(edit ledger, 2, uncap("jaw", none)) fails :no_such_cap
  record(edit ledger, 2, uncap("jaw", "BONE"))
  expect ledger.caps.by_target.is_empty()
}

test "a cap and an uncap have to spell their specimen as it was entered" {
  var ledger = institute()
  event = each(cap("Jaw", none, 10), uncap("Jaw", none))
  expect record(edit ledger, 2, event) fails :unknown_specimen("Jaw")
}
