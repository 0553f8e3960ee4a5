// The library's front door. A Ledger takes a history one entry at a time, in order of date, and
// answers questions about the day of its latest entry or any day after it.
import time { Date }
import ./collection { Collection }
import ./consents { Consents }
import ./events { Consent, Entry, Permit }
import ./refusal { Refusal }
import ./researchers { Researchers }
import ./values { PermitId, Researcher, SpecimenId }

pub type Ledger {
  pub readonly latest: Date? = none,
  pub readonly collection: Collection,
  pub readonly consents: Consents,
  pub readonly researchers: Researchers,
  permits: Map<PermitId, Origin> = Map(),
}

// The specimen that a permit or a sample belongs to, and the researcher who was given it.
data Origin { specimen: SpecimenId, researcher: Researcher }

pub fn Ledger.new() -> Ledger {
  Ledger { collection: Collection(), consents: Consents(), researchers: Researchers() }
}

// Adds the next entry of the history, or fails with a Refusal and changes nothing.
pub fn Ledger.record(edit self, entry: Entry) {
  claim if fails { identical(self, old self) }

  on = entry.on
  @check_date(on)
  match entry.event {
    :researcher(enrollment) => @researchers.enroll(enrollment.id)
    :specimen(specimen) => @collection.add(specimen)
    :limit(limit) => @collection.individual(limit.specimen).set_limit(limit.limit_mg)
    :custody(custody) => @collection.individual(custody.specimen).set_custodians(custody)
    :join(join) => @collection.join(join, on)
    :consent(consent) => @accept_consent(consent, on)
    :withdrawal(withdrawal) => @consents.withdraw(withdrawal)
    :permit(permit) => @grant(permit, on)
    :write_off(lost) => @collection.individual(lost.specimen).write_off(lost.mg, on)
  }

  @latest = on
}

// An earlier day is refused, since a permit that had expired by the latest entry would come back
// into force after its allowance had been given to another.
pub fn Ledger.check_date(self, on: Date) {
  if @latest is some(latest) and on < latest { fail Refusal.out_of_order(latest) }
}

fn Ledger.accept_consent(edit self, consent: Consent, on: Date) {
  @researchers.check_enrolled(consent.researcher)
  fragments = @collection.individual(consent.specimen).fragments
  if not fragments.any(fragment => fragment.custodians.has(consent.custodian)) {
    fail Refusal.not_a_custodian(consent.custodian)
  }

  if consent.until < on { fail Refusal.already_past(consent.until) }
  @consents.give(consent)
}

fn Ledger.grant(edit self, permit: Permit, on: Date) {
  if @permits.has(permit.id) { fail Refusal.name_taken(Text(permit.id)) }
  if permit.expires < on { fail Refusal.already_past(permit.expires) }
  if permit.report_due < permit.expires { fail Refusal.report_due_before_expiry }

  origin = Origin { specimen: permit.specimen, researcher: permit.researcher }
  @check_standing(origin.researcher, on)
  @check_consent(origin, on)
  @collection.individual(origin.specimen).reserve(permit, on)
  @permits[permit.id] = origin
}

fn Ledger.check_standing(self, researcher: Researcher, on: Date) {
  overdue = @researchers.overdue(researcher, on)
  if not overdue.is_empty() {
    fail Refusal.reports_overdue(overdue.map(report => report.sample))
  }
}

fn Ledger.check_consent(self, origin: Origin, on: Date) {
  fragments = @collection.individual(origin.specimen).fragments
  missing = @consents.missing(fragments, origin.researcher, origin.specimen, on)
  if not missing.is_empty() { fail Refusal.consent_missing(missing) }
}
