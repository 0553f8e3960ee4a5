import ./helpers { day, permit }

fn fossil(id: SpecimenId, limit: Mass) -> Individual {
  Individual.new(Fragment { id, custodians: ["museum"] }, limit)
}

// The limit is 100 mg, and the permit p1 is for 60 mg.
fn permitted_jaw() -> Individual {
  var jaw = fossil("jaw", 100)
  jaw.reserve(permit("p1", 60), day(1))
  jaw
}

test "an unused permit reserves its allowance through its last day" {
  jaw = permitted_jaw()
  expect jaw.available(day(10)) == 40
  expect jaw.available(day(11)) == 100
}

test "a permit may take the last of the allowance, and not a microgram more" {
  var jaw = permitted_jaw()
  expect jaw.reserve(permit("p2", 40.001), day(2)) fails :over_allowance(40)
  jaw.reserve(permit("p2", 40), day(2))
  expect jaw.available(day(2)) == 0
}

test "only the part of a permit that wasn't cut is freed when it expires" {
  var jaw = permitted_jaw()
  jaw.cut(Cut { permit: "p1", sample: "s1", mg: 25 }, day(2))
  expect jaw.sampled == 25 and jaw.reserved(day(10)) == 35 and jaw.available(day(10)) == 40
  expect jaw.available(day(11)) == 75
}

test "cuts stay within their permit's mass and days" {
  var jaw = permitted_jaw()
  jaw.cut(Cut { permit: "p1", sample: "s1", mg: 25 }, day(2))
  expect jaw.cut(Cut { permit: "p1", sample: "s2", mg: 35.001 }, day(3)) fails :over_permit(35)
  expect jaw.cut(Cut { permit: "p1", sample: "s2", mg: 1 }, day(11)) fails :permit_expired(_)
  expect jaw.cut(Cut { permit: "p9", sample: "s2", mg: 1 }, day(3)) fails :unknown_permit("p9")
  jaw.cut(Cut { permit: "p1", sample: "s2", mg: 35 }, day(10))
  expect jaw.sampled == 60
}

test "a lowered limit binds a permit that was already granted" {
  var jaw = permitted_jaw()
  jaw.set_limit(50)
  expect jaw.available(day(2)) == 0
  expect jaw.cut(Cut { permit: "p1", sample: "s1", mg: 60 }, day(2)) fails :over_limit(50)
  jaw.cut(Cut { permit: "p1", sample: "s1", mg: 50 }, day(2))
}
