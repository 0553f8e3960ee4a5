// Who has agreed to which sampling, and until when.
import time { Date }
import ./events { Consent, Withdrawal }
import ./individual { Fragment }
import ./refusal { Refusal }
import ./values { Custodian, Researcher, SpecimenId }

pub type Scope = (Custodian, Researcher, SpecimenId)

pub type Consents { pub readonly last_days: Map<Scope, Date> }

pub fn Consents.new() -> Consents { Consents { last_days: Map() } }

// The latest word stands, even if it ends sooner than an earlier one.
pub fn Consents.give(edit self, consent: Consent) {
  spec scope = (consent.custodian, consent.researcher, consent.specimen)

  claim @last_days.get(scope) == consent.until
  claim every other: Scope {
    other == scope or @last_days.get(other) == (old @last_days).get(other)
  }

  @last_days[(consent.custodian, consent.researcher, consent.specimen)] = consent.until
}

pub fn Consents.withdraw(edit self, withdrawal: Withdrawal) {
  spec scope = (withdrawal.custodian, withdrawal.researcher, withdrawal.specimen)

  claim not @last_days.has(scope)
  claim every other: Scope {
    other == scope or @last_days.get(other) == (old @last_days).get(other)
  }

  claim if fails { identical(self, old self) }

  // If a misspelled withdrawal were accepted, the consent that it meant would stay in force.
  removed =
    @last_days.swap_remove((withdrawal.custodian, withdrawal.researcher, withdrawal.specimen))
  if removed is none { fail Refusal.no_such_consent }
}

pub spec fn is_current(consents: Consents, scope: Scope, on: Date) -> Bool {
  consents.last_days.get(scope) is some(last_day) and on <= last_day
}

pub fn Consents.covers(self, scope: Scope, on: Date) -> Bool {
  claim result == is_current(self, scope, on)

  @last_days.get(scope) is some(last_day) and on <= last_day
}

// The custodians of any of an individual's fragments who haven't agreed to this sampling, by name.
pub fn Consents.missing(
  self,
  fragments: [Fragment],
  researcher: Researcher,
  specimen: SpecimenId,
  on: Date,
) -> List<Custodian> {
  claim every fragment in fragments {
    every custodian in fragment.custodians {
      result.has(custodian) or is_current(self, (custodian, researcher, specimen), on)
    }
  }

  claim every custodian in result {
    not is_current(self, (custodian, researcher, specimen), on)
      and any fragment in fragments { fragment.custodians.has(custodian) }
  }

  var missing = List<Custodian>()
  for fragment in fragments {
    for custodian in fragment.custodians {
      if not @covers((custodian, researcher, specimen), on) { missing.push_unique(custodian) }
    }
  }

  missing.sorted()
}
