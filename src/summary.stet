// How much of each fossil may still be sampled, and which researchers may apply again.
import time { Date }
import ./individual { Individual, promised }
import ./ledger { Ledger, may_apply }
import ./researchers { Report }
import ./values { Mass, Researcher, SpecimenId }

// One individual's accounts.
pub data Allowance {
  specimens: List<SpecimenId>,
  limit_mg: Mass,
  consumed_mg: Mass,
  held_mg: Mass,
  returned_mg: Mass,
  reserved_mg: Mass,
  available_mg: Mass,
  // By how much a join, a write-off or a lowered limit has left sampling and permits over the
  // limit.
  excess_mg: Mass,
}

pub data Standing { researcher: Researcher, may_apply: Bool, overdue: List<Report> }

// One for each individual, in order of their specimens' ids.
pub fn allowances(ledger: Ledger, on: Date) -> List<Allowance> {
  ledger.check_date(on)
  ledger.collection.individuals
    .map((_, fossil) => allowance(fossil, on))
    .sorted_by(it => it.specimens[0])
}

// One for each researcher, in order of name.
pub fn standings(ledger: Ledger, on: Date) -> List<Standing> {
  ledger.check_date(on)
  ledger.researchers.owed.keys().sorted().map(researcher => standing(ledger, researcher, on))
}

fn allowance(fossil: Individual, on: Date) -> Allowance {
  claim result.consumed_mg + result.held_mg + result.returned_mg == fossil.sampled
  claim result.reserved_mg == promised(fossil.reservations, on)
  claim fossil.sampled + result.reserved_mg + result.available_mg
    == result.limit_mg + result.excess_mg

  reserved_mg = fossil.reserved(on)
  Allowance {
    specimens: fossil.fragments.map(fragment => fragment.id).sorted(),
    limit_mg: fossil.limit,
    consumed_mg: fossil.consumed(),
    held_mg: fossil.held(),
    returned_mg: fossil.returned(),
    reserved_mg,
    available_mg: fossil.available(on),
    excess_mg: max(fossil.sampled + reserved_mg - fossil.limit, 0),
  }
}

fn standing(ledger: Ledger, researcher: Researcher, on: Date) -> Standing {
  claim if succeeds { result.may_apply == may_apply(ledger, researcher, on) }

  overdue = ledger.researchers.overdue(researcher, on)
  Standing { researcher, may_apply: overdue.is_empty(), overdue }
}
