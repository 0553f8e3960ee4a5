import ./events { Cut, Event, Loan, Permit, WriteOff }
import ./helpers { after_sampling, cap, day, institute, permit, record, uncap }
import ./values { PermitId, Portion, SampleId }

test "materials that are alike share one cap, which is spelled as its latest entry has it" {
  var ledger = institute()
  record(edit ledger, 2, cap("jaw", "root-tip", 10))
  record(edit ledger, 2, cap("jaw", "Root\u{2013}tip", 20))
  expect ledger.caps.by_target.values()
    == [Cap { specimen: "jaw", material: "Root\u{2013}tip", limit_mg: 20 }]
}

test "an uncap removes just the cap that it names" {
  var ledger = institute()
  record(edit ledger, 2, cap("jaw", none, 10))
  record(edit ledger, 2, cap("jaw", "bone", 20))
  expect record(edit ledger, 2, uncap("jaw", "enamel")) fails :no_such_cap
  expect record(edit ledger, 2, uncap("tooth", "bone")) fails :no_such_cap
  record(edit ledger, 2, uncap("jaw", none))
  expect record(edit ledger, 2, uncap("jaw", none)) fails :no_such_cap
  record(edit ledger, 2, uncap("jaw", "BONE"))
  expect ledger.caps.by_target.is_empty()
}

test "a cap and an uncap have to spell their specimen as it was entered" {
  var ledger = institute()
  event = each(cap("Jaw", none, 10), uncap("Jaw", none))
  expect record(edit ledger, 2, event) fails :unknown_specimen("Jaw")
}

fn cut(id: PermitId, sample: SampleId, mg: Portion) -> Event {
  :cut(Cut { permit: id, sample, mg })
}

test "a cap counts earlier cuts, even what came back, and doesn't stop or count a loan" {
  var ledger = after_sampling()
  material: Material? = each(none, "Bone")
  record(edit ledger, 4, cap("jaw", material, 54))
  loan = Loan { leftover: "s1", sample: "s2", researcher: "ada", mg: 15, report_due: day(20) }
  record(edit ledger, 4, :loan(loan))
  expect record(edit ledger, 4, cut("p1", "s3", 4.001)) fails :over_cap(_, 4)
  record(edit ledger, 4, cut("p1", "s3", 4))
}

test "a write-off counts against a material's cap unless it names another material" {
  var ledger = after_sampling()
  record(edit ledger, 4, :write_off(WriteOff { specimen: "jaw", mg: 1 }))
  record(edit ledger, 4, :write_off(WriteOff { specimen: "jaw", material: "BONE", mg: 2 }))
  record(edit ledger, 4, :write_off(WriteOff { specimen: "jaw", material: "enamel", mg: 4 }))
  record(edit ledger, 4, :write_off(WriteOff { specimen: "tooth", mg: 8 }))
  record(edit ledger, 4, cap("jaw", "bone", 60))
  expect record(edit ledger, 4, cut("p1", "s2", 10)) fails :over_cap(_, 7)
  record(edit ledger, 4, cap("jaw", none, 60))
  expect record(edit ledger, 4, cut("p1", "s2", 10)) fails :over_cap(_, 3)
}

test "permits that a low cap has overcommitted are cut first come, first served" {
  var ledger = institute()
  record(edit ledger, 2, :permit(permit("p1", 30)))
  record(edit ledger, 2, :permit(permit("p2", 20)))
  record(edit ledger, 2, cap("jaw", "bone", 35))
  record(edit ledger, 3, cut("p2", "s1", 20))
  expect record(edit ledger, 3, cut("p1", "s2", 30)) fails :over_cap(_, 15)
  record(edit ledger, 3, cut("p1", "s2", 15))
}

test "a permit's uncut mass counts against the caps on its material, through its last day" {
  var ledger = after_sampling()
  record(edit ledger, 4, cap("jaw", "BONE", 65))
  record(edit ledger, 4, :permit(Permit { ..permit("p2", 20), material: "enamel" }))
  next = Permit { ..permit("p3", 15), expires: day(15) }
  expect record(edit ledger, 10, :permit(next)) fails :over_cap_allowance(_, 5)
  record(edit ledger, 11, :permit(next))
}
