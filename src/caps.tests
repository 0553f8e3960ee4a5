import ./helpers {
  after_sampling, cap, cut, day, institute, join, limit, loan, permit, record, specimen, uncap,
  write_off,
}
import ./ledger { Ledger }

test "materials that are alike share one cap, which is spelled as its latest entry has it" {
  var ledger = institute()
  record(edit ledger, 2, cap("jaw", "root-tip", 10))
  record(edit ledger, 2, cap("jaw", "Root\u{2013}tip", 20))
  expect ledger.caps.by_target.values()
    == [Cap { specimen: "jaw", material: "Root\u{2013}tip", limit_mg: 20 }]
}

test "an uncap removes just the cap that it names" {
  var ledger = institute()
  record(edit ledger, 2, cap("jaw", none, 10))
  record(edit ledger, 2, cap("jaw", "bone", 20))
  expect record(edit ledger, 2, uncap("jaw", "enamel")) fails :no_such_cap
  expect record(edit ledger, 2, uncap("tooth", "bone")) fails :no_such_cap
  record(edit ledger, 2, uncap("jaw", none))
  expect record(edit ledger, 2, uncap("jaw", none)) fails :no_such_cap
  record(edit ledger, 2, uncap("jaw", "BONE"))
  expect ledger.caps.by_target.is_empty()
}

test "a cap and an uncap have to spell their specimen as it was entered" {
  var ledger = institute()
  event = each(cap("Jaw", none, 10), uncap("Jaw", none))
  expect record(edit ledger, 2, event) fails :unknown_specimen("Jaw")
}

test "a cap counts earlier cuts, even what came back, and doesn't stop or count a loan" {
  var ledger = after_sampling()
  material: Material? = each(none, "Bone")
  record(edit ledger, 4, cap("jaw", material, 54))
  record(edit ledger, 4, loan("s1", "s2", 15, report_due: day(20)))
  expect record(edit ledger, 4, cut("p1", "s3", 4.001)) fails :cut_over_cap(_, 4)
  record(edit ledger, 4, cut("p1", "s3", 4))
}

test "a write-off counts against a material's cap unless it names another material" {
  var ledger = after_sampling()
  record(edit ledger, 4, write_off("jaw", 1))
  record(edit ledger, 4, write_off("jaw", 2, "BONE"))
  record(edit ledger, 4, write_off("jaw", 4, "enamel"))
  record(edit ledger, 4, write_off("tooth", 8))
  record(edit ledger, 4, cap("jaw", "bone", 60))
  expect record(edit ledger, 4, cut("p1", "s2", 10)) fails :cut_over_cap(_, 7)
  record(edit ledger, 4, cap("jaw", none, 60))
  expect record(edit ledger, 4, cut("p1", "s2", 10)) fails :cut_over_cap(_, 3)
}

test "permits that a low cap has overcommitted are cut first come, first served" {
  var ledger = institute()
  record(edit ledger, 2, permit("p1", 30))
  record(edit ledger, 2, permit("p2", 20))
  record(edit ledger, 2, cap("jaw", "bone", 35))
  record(edit ledger, 3, cut("p2", "s1", 20))
  expect record(edit ledger, 3, cut("p1", "s2", 30)) fails :cut_over_cap(_, 15)
  record(edit ledger, 3, cut("p1", "s2", 15))
}

test "a permit's uncut mass counts against the caps on its material, through its last day" {
  var ledger = after_sampling()
  record(edit ledger, 4, cap("jaw", "BONE", 65))
  record(edit ledger, 4, permit("p2", 20, material: "enamel"))
  next = permit("p3", 15, expires: day(15))
  expect record(edit ledger, 10, next) fails :permit_over_cap(_, 5)
  record(edit ledger, 11, next)
}

fn limits(ledger: Ledger) -> List<Text> {
  ledger.caps.by_target.map((_, it) => "{it.label()} {it.limit_mg}").sorted()
}

test "a first join caps each specimen at its limit of that moment, unless its cap is lower" {
  var ledger = institute()
  record(edit ledger, 2, limit("jaw", 150))
  record(edit ledger, 2, cap("jaw", "bone", 500))
  (earlier, kept) = each((79, "tooth 79.000"), (81, "tooth 80.000"))
  record(edit ledger, 2, cap("tooth", none, Mass(earlier)))
  record(edit ledger, 3, each(join("jaw", "tooth"), join("tooth", "jaw")))
  expect limits(ledger) == ["jaw (bone) 500.000", "jaw 150.000", kept]
}

test "a refused join, a later join and a new limit leave caps alone" {
  var ledger = institute()
  expect record(edit ledger, 2, join("jaw", "jaw")) fails :already_joined
  expect record(edit ledger, 2, join("jaw", "rib")) fails :unknown_specimen("rib")
  expect limits(ledger).is_empty()

  record(edit ledger, 2, join("jaw", "tooth"))
  record(edit ledger, 2, uncap("tooth", none))
  record(edit ledger, 2, limit("jaw", 10))
  record(edit ledger, 2, specimen("rib", 30))
  record(edit ledger, 2, join(each("jaw", "tooth"), "rib"))
  expect limits(ledger) == ["jaw 100.000", "rib 30.000"]
}
