import ./events { Join, WriteOff }
import ./helpers { after_sampling, day, record }

test "a joined individual has one line, which shows by how much it's over its limit" {
  var ledger = after_sampling()
  record(edit ledger, 4, :write_off(WriteOff { specimen: "tooth", mg: 25 }))
  expect allowances(ledger, day(4)).map(it => it.available_mg) == [40, 55]
  record(edit ledger, 4, :join(Join { specimen: "tooth", other: "jaw" }))
  expect allowances(ledger, day(4)) == [
    Allowance {
      specimens: ["jaw", "tooth"],
      limit_mg: 80,
      consumed_mg: 55,
      held_mg: 5,
      returned_mg: 15,
      reserved_mg: 10,
      available_mg: 0,
      excess_mg: 5,
    },
  ]
}

test "only the researcher who is late is blocked" {
  expect standings(after_sampling(), day(20)).all(it => it.may_apply)
  expect standings(after_sampling(), day(21)) == [
    Standing {
      researcher: "ada",
      may_apply: false,
      overdue: [Report { sample: "s1", due: day(20) }],
    },
    Standing { researcher: "bo", may_apply: true, overdue: [] },
  ]
}

test "a day before the latest entry gets no answer" {
  expect allowances(after_sampling(), day(2)) fails :out_of_order(_)
  expect standings(after_sampling(), day(2)) fails :out_of_order(_)
}
