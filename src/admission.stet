// Which entries a ledger accepts. Ledger.record is proved to accept these and no others. None of
// this is compiled, and it mustn't call the code that makes these checks.
import time { Date }
import ./events { Consent, Cut, Entry, Extension, Join, Loan, Part, Permit, Uncap, WriteOff }
import ./individual { Individual, can_count, promised }
import ./ledger { Ledger, fits_caps, has_allowance, has_consent, is_in_order, may_apply, may_cut }
import ./tally { is_target }
import ./values { Researcher, SpecimenId, are_alike }

pub spec fn admits(ledger: Ledger, entry: Entry) -> Bool {
  on = entry.on
  collection = ledger.collection
  is_in_order(ledger, on) and match entry.event {
    :researcher(it) => is_new_researcher(ledger, it.id)
    :specimen(it) => is_new_specimen(ledger, it.id)
    :limit(it) => collection.account(it.specimen) is not none
    :cap(it) => collection.account(it.specimen) is not none
    :uncap(it) => admits_uncap(ledger, it)
    :custody(it) => collection.account(it.specimen) is not none
    :join(it) => admits_join(ledger, it, on)
    :consent(it) => admits_consent(ledger, it, on)
    :withdrawal(it) => ledger.consents.last_days.has((it.custodian, it.researcher, it.specimen))
    :permit(it) => admits_permit(ledger, it, on)
    :extension(it) => admits_extension(ledger, it, on)
    :cut(it) => admits_cut(ledger, it, on)
    :consumed(it) | :returned(it) => is_held(ledger, it)
    :loan(it) => admits_loan(ledger, it, on)
    :results(it) => ledger.samples.has(it.sample)
    :write_off(it) => admits_write_off(ledger, it, on)
  }
}

spec fn is_new_researcher(ledger: Ledger, name: Researcher) -> Bool {
  every earlier, _ in ledger.researchers.owed { not are_alike(Str(earlier), Str(name)) }
}

pub spec fn is_new_specimen(ledger: Ledger, id: SpecimenId) -> Bool {
  every earlier: SpecimenId {
    ledger.collection.account(earlier) is none or not are_alike(Str(earlier), Str(id))
  }
}

pub spec fn admits_uncap(ledger: Ledger, uncap: Uncap) -> Bool {
  opaque
  any target, _ in ledger.caps.by_target { is_target(target, uncap.specimen, uncap.material) }
}

pub spec fn admits_join(ledger: Ledger, join: Join, on: Date) -> Bool {
  opaque
  not ledger.collection.are_one(join.specimen, join.other)
    and ledger.collection.account(join.specimen) is some(first)
    and ledger.collection.account(join.other) is some(second)
    and can_count(first, second.sampled + promised(second.reservations, on), on)
}

pub spec fn admits_consent(ledger: Ledger, consent: Consent, on: Date) -> Bool {
  opaque
  on <= consent.until
    and ledger.researchers.owed.has(consent.researcher)
    and ledger.collection.account(consent.specimen) is some(fossil)
    and any fragment in fossil.fragments { fragment.custodians.has(consent.custodian) }
}

pub spec fn admits_permit(ledger: Ledger, permit: Permit, on: Date) -> Bool {
  opaque
  not ledger.permits.has(permit.id)
    and on <= permit.expires <= permit.report_due
    and has_consent(ledger, permit.researcher, permit.specimen, on)
    and may_apply(ledger, permit.researcher, on)
    and has_allowance(ledger, permit.specimen, permit.mg, on)
    and fits_caps(ledger, permit.specimen, permit.material, permit.mg, on)
}

// A permit that has expired has to find room for its uncut mass, as a new one would.
pub spec fn admits_extension(ledger: Ledger, extension: Extension, on: Date) -> Bool {
  opaque
  ledger.permits.get(extension.permit) is some(terms)
    and has_consent(ledger, terms.researcher, terms.specimen, on)
    and may_apply(ledger, terms.researcher, on)
    and ledger.collection.account(terms.specimen) is some(fossil)
    and any it in fossil.reservations {
      it.permit.id == extension.permit
        and it.permit.expires < extension.expires
        and on <= extension.expires <= (extension.report_due else it.permit.report_due)
        and if it.permit.expires < on and it.unused > 0 {
          has_allowance(ledger, terms.specimen, it.unused, on)
            and fits_caps(ledger, terms.specimen, terms.material, it.unused, on)
        }
    }
}

pub spec fn admits_cut(ledger: Ledger, cut: Cut, on: Date) -> Bool {
  opaque
  not ledger.samples.has(cut.sample)
    and ledger.permits.get(cut.permit) is some(terms)
    and has_consent(ledger, terms.researcher, terms.specimen, on)
    and may_cut(ledger, terms.researcher, cut.permit, on)
    and ledger.collection.account(terms.specimen) is some(fossil)
    and fossil.sampled + cut.mg <= fossil.limit
    and ledger.caps.can_bear_cut(terms.specimen, terms.material, cut.mg)
    and any it in fossil.reservations {
      it.permit.id == cut.permit and on <= it.permit.expires and cut.mg <= it.unused
    }
}

pub spec fn is_held(ledger: Ledger, part: Part) -> Bool {
  opaque
  ledger.samples.get(part.sample) is some(terms)
    and ledger.collection.account(terms.specimen) is some(fossil)
    and any it in fossil.samples { it.id == part.sample and part.mg <= it.held }
}

pub spec fn admits_loan(ledger: Ledger, loan: Loan, on: Date) -> Bool {
  opaque
  not ledger.samples.has(loan.sample)
    and on <= loan.report_due
    and ledger.samples.get(loan.leftover) is some(terms)
    and has_consent(ledger, loan.researcher, terms.specimen, on)
    and may_apply(ledger, loan.researcher, on)
    and ledger.collection.account(terms.specimen) is some(fossil)
    and any it in fossil.samples { it.id == loan.leftover and loan.mg <= it.returned }
}

pub spec fn admits_write_off(ledger: Ledger, lost: WriteOff, on: Date) -> Bool {
  ledger.collection.account(lost.specimen) is some(fossil) and can_count(fossil, lost.mg, on)
}
