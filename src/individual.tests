import ./helpers { day, permit }

fn fossil(id: SpecimenId, limit: Mass) -> Individual {
  Individual.new(Fragment { id, custodians: ["museum"] }, limit)
}

// The limit is 100 mg, and the permit p1 is for 60 mg.
fn permitted_jaw() -> Individual {
  var jaw = fossil("jaw", 100)
  jaw.reserve(permit("p1", 60), day(1))
  jaw
}

test "an unused permit reserves its allowance through its last day" {
  jaw = permitted_jaw()
  expect jaw.available(day(10)) == 40
  expect jaw.available(day(11)) == 100
}

test "a permit may take the last of the allowance, and not a microgram more" {
  var jaw = permitted_jaw()
  expect jaw.reserve(permit("p2", 40.001), day(2)) fails :over_allowance(40)
  jaw.reserve(permit("p2", 40), day(2))
  expect jaw.available(day(2)) == 0
}

test "only the part of a permit that wasn't cut is freed when it expires" {
  var jaw = permitted_jaw()
  jaw.cut(Cut { permit: "p1", sample: "s1", mg: 25 }, day(2))
  expect jaw.sampled == 25 and jaw.reserved(day(10)) == 35 and jaw.available(day(10)) == 40
  expect jaw.available(day(11)) == 75
}

test "cuts stay within their permit's mass and days" {
  var jaw = permitted_jaw()
  jaw.cut(Cut { permit: "p1", sample: "s1", mg: 25 }, day(2))
  expect jaw.cut(Cut { permit: "p1", sample: "s2", mg: 35.001 }, day(3)) fails :over_permit(35)
  expect jaw.cut(Cut { permit: "p1", sample: "s2", mg: 1 }, day(11)) fails :permit_expired(_)
  expect jaw.cut(Cut { permit: "p9", sample: "s2", mg: 1 }, day(3)) fails :unknown_permit("p9")
  jaw.cut(Cut { permit: "p1", sample: "s2", mg: 35 }, day(10))
  expect jaw.sampled == 60
}

test "a lowered limit binds a permit that was already granted" {
  var jaw = permitted_jaw()
  jaw.set_limit(50)
  expect jaw.available(day(2)) == 0
  expect jaw.cut(Cut { permit: "p1", sample: "s1", mg: 60 }, day(2)) fails :over_limit(50)
  jaw.cut(Cut { permit: "p1", sample: "s1", mg: 50 }, day(2))
}

// Of the 50 mg sample s1, 30 mg were consumed, 15 mg came back and 5 mg are still held.
fn sampled_jaw() -> Individual {
  var jaw = permitted_jaw()
  jaw.cut(Cut { permit: "p1", sample: "s1", mg: 50 }, day(2))
  jaw.consume(Part { sample: "s1", mg: 30 })
  jaw.take_back(Part { sample: "s1", mg: 15 })
  jaw
}

fn Individual.totals(self) -> (Mg, Mg, Mg) { (@consumed(), @held(), @returned()) }

test "returned material doesn't give allowance back" {
  jaw = sampled_jaw()
  expect jaw.totals() == (30, 5, 15)
  expect jaw.available(day(11)) == 50
}

test "only what is held can be consumed or returned" {
  var jaw = sampled_jaw()
  expect jaw.consume(Part { sample: "s1", mg: 5.001 }) fails :over_held(5)
  expect jaw.take_back(Part { sample: "s1", mg: 5.001 }) fails :over_held(5)
  expect jaw.consume(Part { sample: "s9", mg: 1 }) fails :unknown_sample("s9")
}

test "a leftover is lent once, and takes no allowance" {
  var jaw = sampled_jaw()
  loan = Loan { leftover: "s1", sample: "s2", researcher: "bo", mg: 10, report_due: day(20) }
  jaw.lend(loan)
  expect jaw.totals() == (30, 15, 5) and jaw.sampled == 50
  expect jaw.lend(Loan { ..loan, sample: "s3" }) fails :over_leftover(5)
}

test "a write-off counts as consumed, even past the limit" {
  var jaw = sampled_jaw()
  jaw.write_off(70, day(3))
  expect jaw.totals() == (100, 5, 15) and jaw.available(day(11)) == 0
  expect jaw.cut(Cut { permit: "p1", sample: "s2", mg: 1 }, day(3)) fails :over_limit(0)
}

test "a write-off that would overflow the totals is refused" {
  var jaw = permitted_jaw()
  expect jaw.write_off(Mg.units(Int.max_value()), day(2)) fails :too_much_to_count
}

test "joined fragments share their histories and the smaller limit" {
  var skull = fossil("skull", 500)
  skull.write_off(20, day(1))
  skull.absorb(sampled_jaw(), day(3))
  expect skull.fragments.map(it => it.id) == ["skull", "jaw"]
  expect skull.limit == 100 and skull.sampled == 70 and skull.totals() == (50, 5, 15)
  expect skull.reserved(day(3)) == 10 and skull.available(day(3)) == 20

  // The jaw's permit and sample carry on.
  skull.cut(Cut { permit: "p1", sample: "s2", mg: 10 }, day(4))
  skull.consume(Part { sample: "s1", mg: 5 })
}

test "permits that a join has overcommitted are cut first come, first served" {
  var jaw = permitted_jaw(), tooth = fossil("tooth", 100)
  tooth.reserve(permit("p2", 70, "tooth"), day(1))
  jaw.absorb(tooth, day(2))
  jaw.cut(Cut { permit: "p2", sample: "s1", mg: 70 }, day(3))
  expect jaw.cut(Cut { permit: "p1", sample: "s2", mg: 60 }, day(3)) fails :over_limit(30)
}

test "a join that would overflow the totals is refused" {
  most = Mg.units(Int.max_value())
  var jaw = permitted_jaw(), tooth = fossil("tooth", most)
  tooth.reserve(permit("p2", most, "tooth"), day(1))
  expect jaw.absorb(tooth, day(2)) fails :too_much_to_count
}
