// How much of each fossil may still be sampled, and which researchers may apply again.
import time { Date }
import ./bounds { Room, tightest }
import ./caps { Caps, promised_under }
import ./events { Cap }
import ./individual { Individual, promised, spare }
import ./ledger { Ledger, is_in_order, may_apply }
import ./researchers { Report, overdue_reports }
import ./tally { Tally, Target, whole_of }
import ./values { Mass, Researcher, SpecimenId }

// One individual's accounts.
pub data Allowance {
  specimens: List<SpecimenId>,
  limit_mg: Mass,
  consumed_mg: Mass,
  held_mg: Mass,
  returned_mg: Mass,
  reserved_mg: Mass,
  available_mg: Mass,
  // By how much a join, a write-off or a lowered limit has left sampling and permits over the
  // limit.
  excess_mg: Mass,
}

// One cap's accounts.
pub data CapAllowance {
  cap: Cap,
  sampled_mg: Mass,
  reserved_mg: Mass,
  // The least that this cap, its specimen's whole cap and the individual's limit leave.
  available_mg: Mass,
  // By how much sampling and permits pass this cap.
  excess_mg: Mass,
}

pub data Standing { researcher: Researcher, may_apply: Bool, overdue: List<Report> }

// The row is a true account of that individual on that day.
pub spec fn describes(row: Allowance, fossil: Individual, on: Date) -> Bool {
  opaque
  is_permutation(row.specimens, fossil.fragments.map(it => it.id))
    and row.limit_mg == fossil.limit
    and row.consumed_mg == fossil.written_off + fossil.samples.sum(it => it.consumed)
    and row.held_mg == fossil.samples.sum(it => it.held)
    and row.returned_mg == fossil.samples.sum(it => it.returned)
    and row.reserved_mg == promised(fossil.reservations, on)
    and row.available_mg == spare(fossil, on)
    and row.excess_mg == max(fossil.sampled + row.reserved_mg - fossil.limit, 0)
}

// The row is a true account of the cap on that target, which is part of that individual.
pub spec fn describes_cap(
  row: CapAllowance,
  caps: Caps,
  target: Target,
  fossil: Individual,
  on: Date,
) -> Bool {
  opaque
  limit = spare(fossil, on)
  own = caps.spare(target, fossil.reservations, on) else limit
  whole = caps.spare(Target { ..target, extent: :whole }, fossil.reservations, on) else limit
  caps.by_target.get(target) == row.cap
    and row.sampled_mg == caps.sampled.total(target)
    and row.reserved_mg == promised_under(target, fossil.reservations, on)
    and row.available_mg == min(limit, min(whole, own))
    and row.excess_mg == max(row.sampled_mg + row.reserved_mg - row.cap.limit_mg, 0)
}

// One for each individual, in order of their specimens' ids.
pub fn allowances(ledger: Ledger, on: Date) -> List<Allowance> {
  claim succeeds == is_in_order(ledger, on)
  claim if succeeds { result.size == ledger.collection.individuals.size }
  claim if succeeds {
    every _, fossil in ledger.collection.individuals {
      any row in result { describes(row, fossil, on) }
    }
  }

  ledger.check_date(on)
  ledger.collection.individuals
    .map((_, fossil) => allowance(fossil, on))
    .sorted_by(it => it.specimens[0])
}

// One for each cap, in order of specimen. A whole specimen's comes first, and then its materials'.
pub fn cap_allowances(ledger: Ledger, on: Date) -> List<CapAllowance> {
  claim succeeds == is_in_order(ledger, on)
  claim if succeeds { result.size == ledger.caps.by_target.size }
  claim if succeeds {
    every target, _ in ledger.caps.by_target {
      ledger.collection.account(target.specimen) is some(fossil)
        and any row in result { describes_cap(row, ledger.caps, target, fossil, on) }
    }
  }

  ledger.check_date(on)

  // An individual's permits are added up once, however many caps its fragments have.
  var by_home = Map<SpecimenId, Commitments>(), rows = List<CapAllowance>()
  targets = ledger.caps.by_target.keys()
    .sorted_by(it => (it.specimen, if it.extent is :material(key) { key } else { [] }))
  for at, target in targets {
    invariant every home, it in by_home {
      ledger.collection.individuals.get(home) is some(fossil) and it.are_of(fossil, on)
    }

    invariant rows.size == at and every done in 0..at {
      ledger.collection.account(targets[done].specimen) is some(fossil)
        and describes_cap(rows[done], ledger.caps, targets[done], fossil, on)
    }

    home = ledger.collection.home(target.specimen)
    if not by_home.has(home) {
      by_home[home] = commitments(ledger.collection.individuals[home], on)
    }

    rows.push(cap_allowance(ledger.caps, target, by_home[home]))
  }

  rows
}

// One for each researcher, in order of name.
pub fn standings(ledger: Ledger, on: Date) -> List<Standing> {
  claim succeeds == is_in_order(ledger, on)
  claim if succeeds {
    is_permutation(result.map(it => it.researcher), ledger.researchers.owed.keys())
  }

  claim if succeeds {
    every it in result {
      it.may_apply == may_apply(ledger, it.researcher, on)
        and ledger.researchers.owed.get(it.researcher) is some(owed)
        and it.overdue == overdue_reports(owed, on)
    }
  }

  ledger.check_date(on)
  ledger.researchers.owed.keys().sorted().map(researcher => standing(ledger, researcher, on))
}

fn allowance(fossil: Individual, on: Date) -> Allowance {
  claim describes(result, fossil, on)

  reserved_mg = fossil.reserved(on)
  Allowance {
    specimens: fossil.fragments.map(fragment => fragment.id).sorted(),
    limit_mg: fossil.limit,
    consumed_mg: fossil.consumed(),
    held_mg: fossil.held(),
    returned_mg: fossil.returned(),
    reserved_mg,
    available_mg: fossil.available(on),
    excess_mg: max(fossil.sampled + reserved_mg - fossil.limit, 0),
  }
}

// What an individual's permits hold on one day, and what its limit leaves after that.
data Commitments { reserved: Tally, available: Mass }

spec fn Commitments.are_of(self, fossil: Individual, on: Date) -> Bool {
  @available == spare(fossil, on) and every target: Target {
    @reserved.total(target) == promised_under(target, fossil.reservations, on)
  }
}

fn commitments(fossil: Individual, on: Date) -> Commitments {
  claim result.are_of(fossil, on)

  var reserved = Tally()
  for at, it in fossil.reservations {
    invariant every target: Target {
      reserved.total(target) == promised_under(target, fossil.reservations[..at], on)
    }

    if on <= it.permit.expires {
      reserved.add(it.permit.specimen, it.permit.material, it.unused)
    }
  }

  Commitments { reserved, available: fossil.available(on) }
}

fn Commitments.available_under(self, caps: Caps, target: Target) -> Room? {
  from caps

  cap = try caps.by_target.get(target)
  Room { mg: max(cap.limit_mg - caps.sampled.against(target) - @reserved.against(target), 0), cap }
}

fn cap_allowance(caps: Caps, target: Target, commitments: Commitments) -> CapAllowance {
  claim every fossil: Individual {
    every on: Date {
      if commitments.are_of(fossil, on) { describes_cap(result, caps, target, fossil, on) }
    }
  }

  cap = caps.by_target[target]
  sampled_mg = caps.sampled.against(target)
  reserved_mg = commitments.reserved.against(target)
  own = Room { mg: max(cap.limit_mg - sampled_mg - reserved_mg, 0), cap }
  whole = commitments.available_under(caps, whole_of(target.specimen))
  CapAllowance {
    cap,
    sampled_mg,
    reserved_mg,
    available_mg: tightest(commitments.available, whole, own).mg,
    excess_mg: max(sampled_mg + reserved_mg - cap.limit_mg, 0),
  }
}

fn standing(ledger: Ledger, researcher: Researcher, on: Date) -> Standing {
  claim if succeeds { result.may_apply == may_apply(ledger, researcher, on) }

  overdue = ledger.researchers.overdue(researcher, on)
  Standing { researcher, may_apply: overdue.is_empty(), overdue }
}
