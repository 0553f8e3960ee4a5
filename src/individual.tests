import ./helpers {
  after_sampling, consent, consumed, cut, day, institute, join, limit, loan, permit, record,
  returned, specimen, write_off,
}
import ./ledger { Ledger }

// The jaw's limit is 100 mg, and the permit p1 is for 60 mg of it.
fn after_permit() -> Ledger {
  var ledger = institute()
  record(edit ledger, 1, permit("p1", 60))
  ledger
}

fn jaw(ledger: Ledger) -> Individual { ledger.collection.individual("jaw") }

test "an unused permit reserves its allowance through its last day" {
  expect jaw(after_permit()).available(day(10)) == 40
  expect jaw(after_permit()).available(day(11)) == 100
}

test "a permit may take the last of the allowance, and not a microgram more" {
  var ledger = after_permit()
  expect record(edit ledger, 2, permit("p2", 40.001)) fails :permit_over_limit(40)
  record(edit ledger, 2, permit("p2", 40))
  expect jaw(ledger).available(day(2)) == 0
}

test "only the part of a permit that wasn't cut is freed when it expires" {
  var ledger = after_permit()
  record(edit ledger, 2, cut("p1", "s1", 25))
  fossil = jaw(ledger)
  expect fossil.sampled == 25 and fossil.reserved(day(10)) == 35 and fossil.available(day(10)) == 40
  expect fossil.available(day(11)) == 75
}

test "cuts stay within their permit's mass and days" {
  var ledger = after_permit()
  record(edit ledger, 2, cut("p1", "s1", 25))
  expect record(edit ledger, 3, cut("p1", "s2", 35.001)) fails :cut_over_permit(35)
  expect record(edit ledger, 11, cut("p1", "s2", 1)) fails :permit_expired(_)
  expect record(edit ledger, 3, cut("p9", "s2", 1)) fails :unknown_permit("p9")
  expect jaw(ledger).find_reservation("p9") fails :unknown_permit("p9")
  record(edit ledger, 10, cut("p1", "s2", 35))
  expect jaw(ledger).sampled == 60
}

test "a lowered limit binds a permit that was already granted" {
  var ledger = after_permit()
  record(edit ledger, 2, limit("jaw", 50))
  expect jaw(ledger).available(day(2)) == 0
  expect record(edit ledger, 2, cut("p1", "s1", 60)) fails :cut_over_limit(50)
  record(edit ledger, 2, cut("p1", "s1", 50))
}

fn Individual.totals(self) -> (Mg, Mg, Mg) { (@consumed(), @held(), @returned()) }

test "returned material doesn't give allowance back" {
  expect jaw(after_sampling()).totals() == (30, 5, 15)
  expect jaw(after_sampling()).available(day(11)) == 50
}

test "only what is held can be consumed or returned" {
  var ledger = after_sampling()
  expect record(edit ledger, 4, consumed("s1", 5.001)) fails :over_held(5)
  expect record(edit ledger, 4, returned("s1", 5.001)) fails :over_held(5)
  expect record(edit ledger, 4, consumed("s9", 1)) fails :unknown_sample("s9")
  expect jaw(ledger).find_sample("s9") fails :unknown_sample("s9")
}

test "a leftover is lent once, and takes no allowance" {
  var ledger = after_sampling()
  record(edit ledger, 4, loan("s1", "s2", 10))
  expect jaw(ledger).totals() == (30, 15, 5) and jaw(ledger).sampled == 50
  expect record(edit ledger, 4, loan("s1", "s3", 10)) fails :over_leftover(5)
}

test "a write-off counts as consumed, even past the limit" {
  var ledger = after_sampling()
  record(edit ledger, 3, write_off("jaw", 70))
  expect jaw(ledger).totals() == (100, 5, 15) and jaw(ledger).available(day(11)) == 0
  expect record(edit ledger, 3, cut("p1", "s2", 1)) fails :cut_over_limit(0)
}

test "a write-off that would overflow the totals is refused" {
  var ledger = after_permit()
  most = Mg.units(Int.max_value())
  expect record(edit ledger, 2, write_off("jaw", most)) fails :too_much_to_count
}

test "joined fragments share their histories and the smaller limit" {
  var ledger = after_sampling()
  record(edit ledger, 3, specimen("skull", 500))
  record(edit ledger, 3, write_off("skull", 20))
  record(edit ledger, 3, join("skull", "jaw"))
  whole = jaw(ledger)
  expect whole.fragments.map(it => it.id) == ["skull", "jaw"]
  expect whole.limit == 100 and whole.sampled == 70 and whole.totals() == (50, 5, 15)
  expect whole.reserved(day(3)) == 10 and whole.available(day(3)) == 20

  // The jaw's permit and sample carry on.
  record(edit ledger, 4, cut("p1", "s2", 10))
  record(edit ledger, 4, consumed("s1", 5))
}

// The rib has that limit, and the permit p2 is for this much of it.
fn with_permitted_rib(limit_mg: Mass, mg: Portion) -> Ledger {
  var ledger = after_permit()
  record(edit ledger, 1, specimen("rib", limit_mg))
  record(edit ledger, 1, consent("museum", "ada", "rib"))
  record(edit ledger, 1, permit("p2", mg, "rib"))
  ledger
}

test "permits that a join has overcommitted are cut first come, first served" {
  var ledger = with_permitted_rib(100, 70)
  record(edit ledger, 2, join("jaw", "rib"))
  record(edit ledger, 3, cut("p2", "s1", 70))
  expect record(edit ledger, 3, cut("p1", "s2", 60)) fails :cut_over_limit(30)
}

test "a join that would overflow the totals is refused" {
  most = Mg.units(Int.max_value())
  var ledger = with_permitted_rib(most, most)
  expect record(edit ledger, 2, join("jaw", "rib")) fails :too_much_to_count
}
