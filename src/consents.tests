import ./helpers { day }

fn fragments() -> List<Fragment> {
  [
    Fragment { id: "jaw", custodians: ["museum", "elders"] },
    Fragment { id: "tooth", custodians: ["museum", "college"] },
  ]
}

fn museum_until(last_day: Int) -> Consent {
  Consent { custodian: "museum", researcher: "ada", specimen: "jaw", until: day(last_day) }
}

fn Consents.lacks_museum(self, on: Date) -> Bool {
  @missing(fragments(), "ada", "jaw", on).has("museum")
}

test "every fragment's custodians are required, and each is named once" {
  expect Consents().missing(fragments(), "ada", "jaw", day(1)) == ["college", "elders", "museum"]
}

test "a consent lasts through its last day, and the latest one stands" {
  var consents = Consents()
  consents.give(museum_until(10))
  expect not consents.lacks_museum(day(10)) and consents.lacks_museum(day(11))
  consents.give(museum_until(5))
  expect consents.lacks_museum(day(6))
}

test "a consent covers one researcher and one specimen" {
  var consents = Consents()
  consents.give(museum_until(10))
  expect consents.missing(fragments(), "bo", "jaw", day(1)).has("museum")
  expect consents.missing(fragments(), "ada", "tooth", day(1)).has("museum")
}

test "a withdrawal ends a consent, and is refused if it matches none" {
  var consents = Consents()
  consents.give(museum_until(10))
  withdrawal = Withdrawal { custodian: "museum", researcher: "ada", specimen: "jaw" }
  expect consents.withdraw(Withdrawal { ..withdrawal, custodian: "musuem" }) fails :no_such_consent
  consents.withdraw(withdrawal)
  expect consents.lacks_museum(day(1))
}
