// The accounts of one fossil individual: its limit, what has been cut, and what has been promised.
// The ledger decides whether a permit, an extension or a cut is allowed, before it's entered here.
import time { Date }
import ./events { Custody, Cut, Extension, Loan, Part, Permit }
import ./refusal { Refusal }
import ./values {
  Custodian, Custodians, Mass, Material, Mg, PermitId, Portion, SampleId, SpecimenId,
}

pub data Fragment { id: SpecimenId, custodians: Custodians }

// A permit and the part of it that hasn't been cut. This is the only record of the permit's dates,
// which an extension changes.
pub data Reservation { permit: Permit, unused: Mass }

// `held` is still with the researcher, and `returned` is back with the curators.
pub data Sample {
  id: SampleId,
  specimen: SpecimenId,
  material: Material,
  held: Mass,
  consumed: Mass = 0,
  returned: Mass = 0,
}

pub type Individual {
  pub readonly fragments: List<Fragment>,
  pub readonly limit: Mass,
  // All that has ever left the fossil.
  pub readonly sampled: Mass = 0,
  pub readonly written_off: Mass = 0,
  pub readonly reservations: List<Reservation> = [],
  pub readonly samples: List<Sample> = [],
}
  // Every sampled milligram is consumed, held or returned. A write-off counts as consumed.
  claim @sampled == @written_off + @samples.sum(it => it.consumed + it.held + it.returned)

  // Nothing undoes a cut.
  claim every method { @sampled >= old @sampled }

  // Nothing but a cut or the calendar releases a reservation. An extension only moves its dates.
  claim every method except [reserve, extend, cut, absorb] { @reservations == old @reservations }

pub fn Individual.new(take fragment: Fragment, limit: Mass) -> Individual {
  Individual { fragments: [fragment], limit }
}

// The custodians of all of its fragments, by name and each once.
pub fn Individual.custodians(self) -> List<Custodian> {
  claim every custodian: Custodian {
    result.has(custodian) == any fragment in @fragments { fragment.custodians.has(custodian) }
  }

  Set.of(@fragments.flat_map(fragment => fragment.custodians)).keys().sorted()
}

pub fn Individual.consumed(self) -> Mass { @written_off + @samples.sum(it => it.consumed) }
pub fn Individual.held(self) -> Mass { @samples.sum(it => it.held) }
pub fn Individual.returned(self) -> Mass { @samples.sum(it => it.returned) }

// What the permits that are still in force on a day could yet take.
pub spec fn promised(reservations: [Reservation], on: Date) -> Mg {
  reservations.sum(it => if on <= it.permit.expires { it.unused } else { 0 })
}

pub fn Individual.reserved(self, on: Date) -> Mass {
  claim result == promised(@reservations, on)

  @reservations.sum(it => if it.permit.expires < on { 0 } else { it.unused })
}

// What the limit would leave if every permit in force on a day were used in full.
pub spec fn spare(fossil: Individual, on: Date) -> Mg {
  max(fossil.limit - fossil.sampled - promised(fossil.reservations, on), 0)
}

// What the limit leaves for a new permit.
pub fn Individual.available(self, on: Date) -> Mass {
  claim result == spare(self, on)

  max(@limit - @sampled - @reserved(on), 0)
}

// What the limit leaves for a cut, which takes no account of what's reserved.
pub fn Individual.unsampled(self) -> Mass { max(@limit - @sampled, 0) }

// The limit may be set below what has been sampled or promised. Permits that were already granted
// can then be cut until what's sampled reaches it.
pub fn Individual.set_limit(edit self, limit: Mass) { @limit = limit }

// The fragment that's named has its new custodians, and the others keep theirs.
pub spec fn changes_custody(custody: Custody, was: [Fragment], now: [Fragment]) -> Bool {
  opaque
  now.size == was.size and every at, it in was {
    now[at].id == it.id
      and now[at].custodians
        == if it.id == custody.specimen { custody.custodians } else { it.custodians }
  }
}

pub fn Individual.set_custodians(edit self, custody: Custody) {
  claim changes_custody(custody, old @fragments, @fragments)

  for edit fragment in @fragments {
    if fragment.id == custody.specimen { fragment.custodians = custody.custodians }
  }
}

pub fn Individual.reserve(edit self, take permit: Permit, on: Date) {
  proved require @sampled + promised(@reservations, on) + permit.mg <= @limit

  claim @reservations == old @reservations + [Reservation { permit, unused: permit.mg }]

  // The fossil could bear it if every permit in force were used in full.
  claim @sampled + promised(@reservations, on) <= @limit

  @reservations.push(Reservation { unused: permit.mg, permit })
}

// The permit has a later last day and any new report date, and nothing else in the list has
// changed.
pub spec fn extends(extension: Extension, was: [Reservation], now: [Reservation]) -> Bool {
  opaque
  any at, it in was {
    permit = Permit {
      ..it.permit,
      expires: extension.expires,
      report_due: extension.report_due else it.permit.report_due,
    }

    it.permit.id == extension.permit
      and it.permit.expires < extension.expires
      and now == was.with_item_at(at, Reservation { ..it, permit })
  }
}

// `at` is where `find_reservation` found the permit.
pub fn Individual.extend(edit self, at: Int, extension: Extension) {
  proved require @reservations.get(at) is some(it)
    and it.permit.id == extension.permit
    and it.permit.expires < extension.expires

  claim extends(extension, old @reservations, @reservations)

  edit permit = @reservations[at].permit
  permit.expires = extension.expires
  if extension.report_due is some(due) { permit.report_due = due }
}

// The mass moves from the permit's reservation to a new sample, which is held.
pub spec fn cuts(cut: Cut, was: Individual, now: Individual) -> Bool {
  opaque
  any at, it in was.reservations {
    it.permit.id == cut.permit
      and cut.mg <= it.unused
      and now.reservations
        == was.reservations.with_item_at(at, Reservation { ..it, unused: it.unused - cut.mg })
      and now.samples
        == was.samples + [new_sample(cut.sample, it.permit.specimen, it.permit.material, cut.mg)]
  }
}

spec fn new_sample(id: SampleId, specimen: SpecimenId, material: Material, mg: Portion) -> Sample {
  Sample { id, specimen, material, held: mg, consumed: 0, returned: 0 }
}

// `at` is where `find_reservation` found the permit.
pub fn Individual.cut(edit self, at: Int, cut: Cut, on: Date) {
  proved require @reservations.get(at) is some(it)
    and it.permit.id == cut.permit
    and on <= it.permit.expires
    and cut.mg <= it.unused
  proved require @sampled + cut.mg <= @limit

  claim cuts(cut, old self, self)
  claim @sampled == old @sampled + cut.mg and @sampled <= old @limit

  // A cut uses up as much of its reservation as it takes, and no more.
  claim promised(@reservations, on) == promised(old @reservations, on) - cut.mg

  claim @reservations.size == (old @reservations).size
  claim every index, was in old @reservations {
    @reservations[index].permit == was.permit
      and (was.permit.id == cut.permit or @reservations[index].unused == was.unused)
  }

  permit = @reservations[at].permit
  @samples.push(Sample {
    id: cut.sample,
    specimen: permit.specimen,
    material: permit.material,
    held: cut.mg,
  })

  @sampled += cut.mg
  @reservations[at].unused -= cut.mg
}

// This records what has already happened, so the limit doesn't apply.
pub fn Individual.write_off(edit self, mg: Portion, on: Date) {
  claim if succeeds {
    @sampled == old @sampled + mg and @written_off == old @written_off + mg
  }

  claim if fails { identical(self, old self) }

  @check_countable(mg, on)
  @sampled += mg
  @written_off += mg
}

// The sample at one position has gained these masses, and nothing else in the list has changed.
spec fn shifts(
  was: [Sample],
  now: [Sample],
  at: Int,
  held: Mg,
  consumed: Mg,
  returned: Mg,
) -> Bool {
  0 <= at < was.size
    and now.size == was.size
    and now == was.with_item_at(at, now[at])
    and (now[at].id, now[at].specimen, now[at].material)
      == (was[at].id, was[at].specimen, was[at].material)
    and now[at].held == was[at].held + held
    and now[at].consumed == was[at].consumed + consumed
    and now[at].returned == was[at].returned + returned
}

pub spec fn consumes(part: Part, was: [Sample], now: [Sample]) -> Bool {
  opaque
  any at, it in was {
    it.id == part.sample and shifts(was, now, at, held: -part.mg, consumed: part.mg, returned: 0)
  }
}

pub fn Individual.consume(edit self, part: Part) {
  claim if succeeds { consumes(part, old @samples, @samples) }
  claim @sampled == old @sampled
  claim if fails { identical(self, old self) }

  edit sample = @samples[@find_sample(part.sample)]
  if part.mg > sample.held { fail Refusal.over_held(sample.held) }
  sample.held -= part.mg
  sample.consumed += part.mg
}

pub spec fn takes_back(part: Part, was: [Sample], now: [Sample]) -> Bool {
  opaque
  any at, it in was {
    it.id == part.sample and shifts(was, now, at, held: -part.mg, consumed: 0, returned: part.mg)
  }
}

pub fn Individual.take_back(edit self, part: Part) {
  claim if succeeds { takes_back(part, old @samples, @samples) }
  claim @sampled == old @sampled
  claim if fails { identical(self, old self) }

  edit sample = @samples[@find_sample(part.sample)]
  if part.mg > sample.held { fail Refusal.over_held(sample.held) }
  sample.held -= part.mg
  sample.returned += part.mg
}

// The mass moves from the leftover to the new sample, so it's never counted twice.
pub spec fn lends(loan: Loan, was: [Sample], now: [Sample]) -> Bool {
  opaque
  now.size == was.size + 1 and any at, it in was {
    it.id == loan.leftover
      and shifts(was, now[..was.size], at, held: 0, consumed: 0, returned: -loan.mg)
      and now[was.size] == new_sample(loan.sample, it.specimen, it.material, loan.mg)
  }
}

pub fn Individual.lend(edit self, loan: Loan) {
  claim if succeeds { lends(loan, old @samples, @samples) }
  claim @sampled == old @sampled
  claim if fails { identical(self, old self) }

  at = @find_sample(loan.leftover)
  Sample { specimen, material, returned, .. } = @samples[at]
  if loan.mg > returned { fail Refusal.over_leftover(returned) }
  @samples.push(Sample { id: loan.sample, specimen, material, held: loan.mg })
  @samples[at].returned -= loan.mg
}

// The whole has both parts' fragments and histories, under the smaller of their limits.
pub spec fn combines(whole: Individual, first: Individual, second: Individual) -> Bool {
  whole.fragments == first.fragments + second.fragments
    and whole.reservations == first.reservations + second.reservations
    and whole.samples == first.samples + second.samples
    and whole.sampled == first.sampled + second.sampled
    and whole.written_off == first.written_off + second.written_off
    and whole.limit == min(first.limit, second.limit)
}

// Takes over the fragments and the history of what has turned out to be the same individual.
pub fn Individual.absorb(edit self, other: Individual, on: Date) {
  claim succeeds == can_count(old self, other.sampled + promised(other.reservations, on), on)
  claim if succeeds { combines(self, old self, other) }
  claim if fails { identical(self, old self) }

  // Neither side gains any allowance by it, on that day or any other.
  claim if succeeds {
    every day: Date {
      spare(self, day) <= min(spare(old self, day), spare(other, day))
    }
  }

  @check_countable(other.sampled + other.reserved(on), on)
  @fragments.extend(other.fragments)
  @reservations.extend(other.reservations)
  @samples.extend(other.samples)
  @sampled += other.sampled
  @written_off += other.written_off
  @limit = min(@limit, other.limit)
}

// This much more still leaves what's sampled and reserved within the range of a mass.
pub spec fn can_count(fossil: Individual, more: Mg, on: Date) -> Bool {
  fossil.sampled + promised(fossil.reservations, on) + more <= Mg.units(Int.max_value())
}

// Every total is at most what's sampled plus what's reserved. A permit or a late extension keeps
// that within the limit, and whatever else adds to it has to pass this check, so that no total can
// overflow.
fn Individual.check_countable(self, more: Mass, on: Date) {
  claim succeeds == can_count(self, more, on)

  if more.checked_add(@sampled + @reserved(on)) is none { fail Refusal.too_much_to_count }
}

fn Individual.find_sample(self, id: SampleId) -> Int {
  @samples.find_last_where(it => it.id == id) else fail Refusal.unknown_sample(id)
}

pub fn Individual.find_reservation(self, id: PermitId) -> Int {
  @reservations.find_last_where(it => it.permit.id == id) else fail Refusal.unknown_permit(id)
}
