// The library's front door. A Ledger takes a history one entry at a time, in order of date, and
// answers questions about the day of its latest entry or any day after it.
//
// To change a rule, also change admission.stet, which says which entries are accepted, or
// effects.stet, which says what they do. guarantees.stet then checks that it does no harm.
import time { Date }
import ./admission
import ./bounds
import ./caps { Caps }
import ./collection { Collection, is_joined }
import ./consents { Consents, is_current }
import ./effects
import ./events {
  Cap, Consent, Cut, Entry, Extension, Join, Loan, Part, Permit, Specimen, Uncap, WriteOff,
}
import ./filing
import ./individual { Reservation, promised }
import ./refusal { Refusal }
import ./researchers { Report, Researchers }
import ./tally { Target }
import ./values { Mass, Material, PermitId, Portion, Researcher, SampleId, SpecimenId }

pub type Ledger {
  pub readonly latest: Date? = none,
  pub readonly collection: Collection,
  pub readonly caps: Caps,
  pub readonly consents: Consents,
  pub readonly researchers: Researchers,
  pub readonly permits: Map<PermitId, Terms> = Map(),
  pub readonly samples: Map<SampleId, Terms> = Map(),
}
  claim @collection.is_consistent()
  claim filing.lists_caps(@collection, @caps)
  claim filing.lists_reports(@researchers, @samples)
  claim filing.lists_permits(@collection, @permits)
  claim filing.lists_samples(@collection, @samples)

  // A ledger only changes as an entry would change it, so guarantees.stet covers any new method.
  claim every pub method {
    identical(self, old self) or any entry: Entry {
      admission.admits(old self, entry)
        and effects.applies(old self, entry.event, self)
        and @latest == entry.on
    }
  }

// Who was given a permit or a sample, and of which specimen and material. These never change, and
// let an entry that only gives an id find its individual without a search.
//
// No date is kept here. A permit's dates are in its Reservation, and a sample's is in its Report. A
// Reservation's Permit has these three fields too, and it's that which rules: filing.lists_permits
// holds this copy to it.
pub data Terms { researcher: Researcher, specimen: SpecimenId, material: Material }

pub spec fn terms_of(permit: Permit) -> Terms {
  Terms { researcher: permit.researcher, specimen: permit.specimen, material: permit.material }
}

// The permit with that id, with the dates that it has now.
pub spec fn permit_of(ledger: Ledger, id: PermitId) -> Permit? {
  reservations = (try ledger.collection.account((try ledger.permits.get(id)).specimen)).reservations
  reservations[try reservations.find_last_where(it => it.permit.id == id)].permit
}

// Nothing has been recorded in it.
pub spec fn is_new(ledger: Ledger) -> Bool {
  ledger.latest is none
    and ledger.collection.individuals.is_empty()
    and ledger.caps.by_target.is_empty()
    and (every target: Target { ledger.caps.sampled.total(target) == 0 })
    and ledger.consents.last_days.is_empty()
    and ledger.researchers.owed.is_empty()
    and ledger.permits.is_empty()
    and ledger.samples.is_empty()
}

pub fn Ledger.new() -> Ledger {
  claim is_new(result)

  Ledger {
    collection: Collection(),
    caps: Caps(),
    consents: Consents(),
    researchers: Researchers(),
  }
}

// Every custodian of every fragment of the individual has agreed, and still does on that day.
pub spec fn has_consent(
  ledger: Ledger,
  researcher: Researcher,
  specimen: SpecimenId,
  on: Date,
) -> Bool {
  ledger.collection.account(specimen) is some(fossil) and every fragment in fossil.fragments {
    every custodian in fragment.custodians {
      is_current(ledger.consents, (custodian, researcher, specimen), on)
    }
  }
}

pub spec fn may_apply(ledger: Ledger, researcher: Researcher, on: Date) -> Bool {
  ledger.researchers.owed.get(researcher) is some(reports)
    and every report in reports { on <= report.due }
}

// No sample that the researcher cut under that permit has an overdue report.
pub spec fn may_cut(ledger: Ledger, researcher: Researcher, permit: PermitId, on: Date) -> Bool {
  ledger.researchers.owed.get(researcher) is some(reports)
    and every report in reports { report.permit != permit or on <= report.due }
}

// The individual could bear this much more, even if every permit in force were used in full.
pub spec fn has_allowance(ledger: Ledger, specimen: SpecimenId, mg: Portion, on: Date) -> Bool {
  ledger.collection.account(specimen) is some(fossil)
    and fossil.sampled + promised(fossil.reservations, on) + mg <= fossil.limit
}

// So could each cap on that specimen and material.
pub spec fn fits_caps(
  ledger: Ledger,
  specimen: SpecimenId,
  material: Material,
  mg: Portion,
  on: Date,
) -> Bool {
  ledger.collection.account(specimen) is some(fossil)
    and ledger.caps.can_bear(specimen, material, mg, fossil.reservations, on)
}

// No entry so far is dated after that day.
pub spec fn is_in_order(ledger: Ledger, on: Date) -> Bool {
  not (ledger.latest is some(latest) and latest > on)
}

// Adds the next entry of the history, or fails with a Refusal and changes nothing. The rules
// themselves are in admission.stet and effects.stet, and guarantees.stet has what follows from
// them.
pub fn Ledger.record(edit self, entry: Entry) {
  claim succeeds == admission.admits(old self, entry)
  claim if fails { identical(self, old self) }
  claim if succeeds { effects.applies(old self, entry.event, self) }

  // Entries are in order of date, so only an extension brings an expired permit back into force.
  claim if succeeds { is_in_order(old self, entry.on) and @latest == entry.on }

  on = entry.on
  @check_date(on)
  match entry.event {
    :researcher(enrollment) => @researchers.enroll(enrollment.id)
    :specimen(specimen) => @add_specimen(specimen)
    :limit(limit) => @collection.individual(limit.specimen).set_limit(limit.limit_mg)
    :cap(cap) => @set_cap(cap)
    :uncap(uncap) => @remove_cap(uncap)
    :custody(custody) => @collection.individual(custody.specimen).set_custodians(custody)
    :join(join) => @join(join, on)
    :consent(consent) => @accept_consent(consent, on)
    :withdrawal(withdrawal) => @consents.withdraw(withdrawal)
    :permit(permit) => @grant(permit, on)
    :extension(extension) => @extend(extension, on)
    :cut(cut) => @cut(cut, on)
    :consumed(part) => @consume(part)
    :returned(part) => @take_back(part)
    :loan(loan) => @lend(loan, on)
    :results(results) =>
      @researchers.receive_results(@sample_terms(results.sample).researcher, results.sample)
    :write_off(lost) => @write_off(lost, on)
  }

  @latest = on

  // This names the entry that the claim on every pub method asks for.
  prove admission.admits(old self, entry) and effects.applies(old self, entry.event, self)
}

// An earlier day is refused, since a permit that had expired by the latest entry would come back
// into force after its allowance had been given to another.
pub fn Ledger.check_date(self, on: Date) {
  if @latest is some(latest) and on < latest { fail Refusal.out_of_order(latest) }
}

fn Ledger.add_specimen(edit self, specimen: Specimen) {
  claim succeeds == admission.is_new_specimen(old self, specimen.id)
  claim if succeeds {
    effects.applies(old self, :specimen(specimen), self)
  } else {
    identical(self, old self)
  }

  @collection.add(specimen)
}

fn Ledger.set_cap(edit self, cap: Cap) {
  claim succeeds == ((old @collection).account(cap.specimen) is not none)
  claim if succeeds {
    effects.applies(old self, :cap(cap), self)
  } else {
    identical(self, old self)
  }

  @collection.check_entered(cap.specimen)
  @caps.set(cap)
}

fn Ledger.remove_cap(edit self, uncap: Uncap) {
  claim succeeds == admission.admits_uncap(old self, uncap)
  claim if succeeds {
    effects.applies(old self, :uncap(uncap), self)
  } else {
    identical(self, old self)
  }

  @collection.check_entered(uncap.specimen)
  @caps.remove(uncap)
}

fn Ledger.join(edit self, join: Join, on: Date) {
  claim succeeds == admission.admits_join(old self, join, on)
  claim if succeeds {
    effects.applies(old self, :join(join), self)
  } else {
    identical(self, old self)
  }

  claim if succeeds { is_joined(old @collection, join, @collection) }

  first_limit = @own_limit(join.specimen)
  second_limit = @own_limit(join.other)
  @collection.join(join, on)

  // Otherwise a limit that suits the whole individual would let a small fragment be used up.
  if first_limit is some(limit) { @caps.lower(join.specimen, limit) }
  if second_limit is some(limit) { @caps.lower(join.other, limit) }
  proof filing.join_keeps_permits_listed(old @collection, join, @collection, @permits)
  proof filing.join_keeps_samples_listed(old @collection, join, @collection, @samples)
}

// A specimen's limit, if it has never been joined.
fn Ledger.own_limit(self, specimen: SpecimenId) -> Mass? {
  claim succeeds == (@collection.account(specimen) is not none)
  claim if succeeds and @collection.account(specimen) is some(fossil) {
    result == if fossil.fragments.size == 1 { some(fossil.limit) } else { none }
  }

  fossil = @collection.individual(specimen)
  if fossil.fragments.size == 1 { fossil.limit } else { none }
}

fn Ledger.accept_consent(edit self, consent: Consent, on: Date) {
  claim succeeds == admission.admits_consent(old self, consent, on)
  claim if succeeds {
    effects.applies(old self, :consent(consent), self)
  } else {
    identical(self, old self)
  }

  @researchers.check_enrolled(consent.researcher)
  fragments = @collection.individual(consent.specimen).fragments
  if not fragments.any(fragment => fragment.custodians.has(consent.custodian)) {
    fail Refusal.not_a_custodian(consent.custodian)
  }

  if consent.until < on { fail Refusal.already_past(consent.until) }
  @consents.give(consent)
}

fn Ledger.grant(edit self, permit: Permit, on: Date) {
  claim succeeds == admission.admits_permit(old self, permit, on)
  claim if succeeds {
    effects.applies(old self, :permit(permit), self)
  } else {
    identical(self, old self)
  }

  if @permits.has(permit.id) { fail Refusal.name_taken(Text(permit.id)) }
  if permit.expires < on { fail Refusal.already_past(permit.expires) }
  if permit.report_due < permit.expires { fail Refusal.report_due_before_expiry }

  terms = Terms {
    researcher: permit.researcher,
    specimen: permit.specimen,
    material: permit.material,
  }

  @check_standing(terms.researcher, on)
  @check_consent(terms, on)
  edit fossil = @collection.individual(permit.specimen)
  bounds.check_reservation(fossil, @caps, permit, permit.mg, on)

  fossil.reserve(permit, on)
  @permits[permit.id] = terms
  proof filing.new_permit_is_listed(old self, permit, @collection, @permits)
}

// Each sample's Report has its own date, so those that were already cut keep theirs.
fn Ledger.extend(edit self, extension: Extension, on: Date) {
  claim succeeds == admission.admits_extension(old self, extension, on)
  claim if succeeds {
    effects.applies(old self, :extension(extension), self)
  } else {
    identical(self, old self)
  }

  terms = @permits.get(extension.permit) else fail Refusal.unknown_permit(extension.permit)
  fossil = @collection.individual(terms.specimen)
  at = fossil.find_reservation(extension.permit)
  Reservation { permit, unused } = fossil.reservations[at]
  proof filing.finds_the_permit(self, extension.permit, at)
  report_due = extension.report_due else permit.report_due
  if extension.expires <= permit.expires { fail Refusal.not_later(permit.expires) }
  if extension.expires < on { fail Refusal.already_past(extension.expires) }
  if report_due < extension.expires { fail Refusal.report_due_before_expiry }

  @check_standing(terms.researcher, on)
  @check_consent(terms, on)

  // What an expired permit let go of may have gone to others since, so it has to fit again.
  if permit.expires < on and unused > 0 {
    bounds.check_reservation(fossil, @caps, permit, unused, on)
  }

  @collection.individual(terms.specimen).extend(at, extension)
  proof filing.extended_permit_is_listed(old self, extension, @collection)
}

// Consent has to be current at every cut. An overdue report only stops one if it's for a sample of
// the same permit.
fn Ledger.cut(edit self, cut: Cut, on: Date) {
  claim succeeds == admission.admits_cut(old self, cut, on)
  claim if succeeds {
    effects.applies(old self, :cut(cut), self)
  } else {
    identical(self, old self)
  }

  @check_new_sample(cut.sample)
  terms = @permits.get(cut.permit) else fail Refusal.unknown_permit(cut.permit)
  @check_consent(terms, on)
  overdue = @researchers.overdue_under(terms.researcher, cut.permit, on)
  if not overdue.is_empty() { fail Refusal.reports_overdue(overdue) }

  fossil = @collection.individual(terms.specimen)
  at = fossil.find_reservation(cut.permit)
  Reservation { permit, unused } = fossil.reservations[at]
  proof filing.finds_the_permit(self, cut.permit, at)
  if permit.expires < on { fail Refusal.permit_expired(permit.expires) }
  if cut.mg > unused { fail Refusal.cut_over_permit(unused) }

  // The permit fitted when it was granted, but the limit or a cap may have left less room since.
  bounds.check_cut(fossil, @caps, permit, cut.mg)

  report = Report { sample: cut.sample, due: permit.report_due, permit: cut.permit }
  @collection.individual(terms.specimen).cut(at, cut, on)
  @caps.count_cut(terms.specimen, terms.material, cut.mg)
  proof filing.permits_stay_listed(old self, terms.specimen, @collection)
  prove filing.adds_sample(old @collection, @collection, cut.sample, terms.specimen)
  hand_out(edit @researchers, edit @samples, terms, report)
  proof filing.new_sample_is_listed(old self, cut.sample, terms.specimen, @collection, @samples)
}

fn Ledger.consume(edit self, part: Part) {
  claim succeeds == admission.is_held(old self, part)
  claim if succeeds {
    effects.applies(old self, :consumed(part), self)
  } else {
    identical(self, old self)
  }

  @collection.individual(@sample_terms(part.sample).specimen).consume(part)
}

fn Ledger.take_back(edit self, part: Part) {
  claim succeeds == admission.is_held(old self, part)
  claim if succeeds {
    effects.applies(old self, :returned(part), self)
  } else {
    identical(self, old self)
  }

  @collection.individual(@sample_terms(part.sample).specimen).take_back(part)
}

// Leftovers get destroyed too, so a loan needs all that a permit does, except for allowance.
fn Ledger.lend(edit self, loan: Loan, on: Date) {
  claim succeeds == admission.admits_loan(old self, loan, on)
  claim if succeeds {
    effects.applies(old self, :loan(loan), self)
  } else {
    identical(self, old self)
  }

  @check_new_sample(loan.sample)
  if loan.report_due < on { fail Refusal.already_past(loan.report_due) }

  Terms { specimen, material, .. } = @sample_terms(loan.leftover)
  terms = Terms { researcher: loan.researcher, specimen, material }
  @check_standing(terms.researcher, on)
  @check_consent(terms, on)
  proof filing.sample_ids_differ(self, specimen)
  @collection.individual(specimen).lend(loan)
  proof filing.permits_stay_listed(old self, specimen, @collection)
  prove filing.adds_sample(old @collection, @collection, loan.sample, specimen)
  report = Report { sample: loan.sample, due: loan.report_due, permit: none }
  hand_out(edit @researchers, edit @samples, terms, report)
  proof filing.new_sample_is_listed(old self, loan.sample, specimen, @collection, @samples)
}

fn Ledger.write_off(edit self, lost: WriteOff, on: Date) {
  claim succeeds == admission.admits_write_off(old self, lost, on)
  claim if succeeds {
    effects.applies(old self, :write_off(lost), self)
  } else {
    identical(self, old self)
  }

  @collection.individual(lost.specimen).write_off(lost.mg, on)
  @caps.count_write_off(lost)
}

// This takes fields, since the Ledger's claims don't hold until it has filed the new sample.
fn hand_out(
  edit researchers: Researchers,
  edit samples: Map<SampleId, Terms>,
  terms: Terms,
  take report: Report,
) {
  proved require not samples.has(report.sample), filing.lists_reports(researchers, samples)
  claim filing.lists_reports(researchers, samples)

  samples[report.sample] = terms
  researchers.expect_report(terms.researcher, report)
}

fn Ledger.sample_terms(self, sample: SampleId) -> Terms {
  @samples.get(sample) else fail Refusal.unknown_sample(sample)
}

fn Ledger.check_new_sample(self, sample: SampleId) {
  if @samples.has(sample) { fail Refusal.name_taken(Text(sample)) }
}

fn Ledger.check_standing(self, researcher: Researcher, on: Date) {
  claim succeeds == may_apply(self, researcher, on)

  overdue = @researchers.overdue(researcher, on)
  if not overdue.is_empty() {
    fail Refusal.reports_overdue(overdue.map(report => report.sample))
  }
}

fn Ledger.check_consent(self, terms: Terms, on: Date) {
  claim succeeds == has_consent(self, terms.researcher, terms.specimen, on)

  fragments = @collection.individual(terms.specimen).fragments
  missing = @consents.missing(fragments, terms.researcher, terms.specimen, on)
  if not missing.is_empty() {
    prove not is_current(@consents, (missing[0], terms.researcher, terms.specimen), on)
    fail Refusal.consent_missing(missing)
  }
}
