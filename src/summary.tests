import ./helpers { after_sampling, cap, day, join, record, write_off }

test "a joined individual has one line, which shows by how much it's over its limit" {
  var ledger = after_sampling()
  record(edit ledger, 4, write_off("tooth", 25))
  expect allowances(ledger, day(4)).map(it => it.available_mg) == [40, 55]
  record(edit ledger, 4, join("tooth", "jaw"))
  expect allowances(ledger, day(4)) == [
    Allowance {
      specimens: ["jaw", "tooth"],
      limit_mg: 80,
      consumed_mg: 55,
      held_mg: 5,
      returned_mg: 15,
      reserved_mg: 10,
      available_mg: 0,
      excess_mg: 5,
    },
  ]
}

fn figures(row: CapAllowance) -> (Mass, Mass, Mass, Mass) {
  (row.sampled_mg, row.reserved_mg, row.available_mg, row.excess_mg)
}

test "a cap's row has the least that it, the whole specimen's cap and the limit leave" {
  var ledger = after_sampling()
  record(edit ledger, 4, cap("jaw", none, 90))
  record(edit ledger, 4, cap("jaw", "bone", 55))
  record(edit ledger, 4, cap("jaw", "enamel", 35))
  record(edit ledger, 4, cap("tooth", "bone", 500))
  expect cap_allowances(ledger, day(10)).map(figures)
    == [(50, 10, 30, 0), (50, 10, 0, 5), (0, 0, 30, 0), (0, 0, 80, 0)]
  expect cap_allowances(ledger, day(11)).map(figures)
    == [(50, 0, 40, 0), (50, 0, 5, 0), (0, 0, 35, 0), (0, 0, 80, 0)]
}

test "caps are in order of specimen, and then of material with capitals and dashes folded" {
  var ledger = after_sampling()
  record(edit ledger, 4, cap("tooth", none, 1))
  record(edit ledger, 4, cap("jaw", "roots", 1))
  record(edit ledger, 4, cap("jaw", "Root\u{2013}tip", 1))
  record(edit ledger, 4, cap("jaw", "bone", 1))
  record(edit ledger, 4, cap("jaw", none, 1))
  expect cap_allowances(ledger, day(4)).map(it => it.cap.label())
    == ["jaw", "jaw (bone)", "jaw (Root\u{2013}tip)", "jaw (roots)", "tooth"]
}

test "only the researcher who is late is blocked" {
  expect standings(after_sampling(), day(20)).all(it => it.may_apply)
  expect standings(after_sampling(), day(21)) == [
    Standing {
      researcher: "ada",
      may_apply: false,
      overdue: [Report { sample: "s1", due: day(20), permit: "p1" }],
    },
    Standing { researcher: "bo", may_apply: true, overdue: [] },
  ]
}

test "a day before the latest entry gets no answer" {
  expect allowances(after_sampling(), day(2)) fails :out_of_order(_)
  expect cap_allowances(after_sampling(), day(2)) fails :out_of_order(_)
  expect standings(after_sampling(), day(2)) fails :out_of_order(_)
}
