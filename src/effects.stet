// What an accepted entry does to a ledger, and what it leaves alone. Ledger.record is proved to do
// just this. None of it is compiled, and it mustn't call the code that makes these changes.
import time { Date }
import ./caps { Caps }
import ./collection { Collection }
import ./consents { Consents, Scope }
import ./events { Cap, Event }
import ./individual {
  Fragment, Individual, Reservation, changes_custody, consumes, cuts, extends, lends, takes_back,
}
import ./ledger { Ledger, Terms, permit_of }
import ./researchers { Report, Researchers }
import ./tally { Target, covers, is_target }
import ./values { Mg, PermitId, Researcher, SampleId, SpecimenId }

// The entry is filed where it belongs, and every other record stays as it was.
pub spec fn applies(before: Ledger, event: Event, after: Ledger) -> Bool {
  files_consents(before, event, after.consents)
    and files_terms(before, event, after.permits, after.samples)
    and files_reports(before, event, after.researchers)
    and files_accounts(before, event, after.collection)
    and files_caps(before, event, after.caps)
}

spec fn files_consents(before: Ledger, event: Event, after: Consents) -> Bool {
  opaque
  every scope: Scope {
    after.last_days.get(scope) == consent_after(before, event, scope)
  }
}

spec fn files_terms(
  before: Ledger,
  event: Event,
  permits: Map<PermitId, Terms>,
  samples: Map<SampleId, Terms>,
) -> Bool {
  opaque
  (every id: PermitId { permits.get(id) == permit_after(before, event, id) })
    and every id: SampleId { samples.get(id) == sample_after(before, event, id) }
}

spec fn files_reports(before: Ledger, event: Event, after: Researchers) -> Bool {
  opaque
  every name: Researcher {
    if before.researchers.owed.has(name) or (event is :researcher(it) and it.id == name) {
      after.owed.get(name) is some(reports) and reports == reports_after(before, event, name)
    } else {
      not after.owed.has(name)
    }
  }
}

spec fn files_accounts(before: Ledger, event: Event, after: Collection) -> Bool {
  opaque
  every id: SpecimenId { is_account_after(before, event, id, after.account(id)) }
}

spec fn files_caps(before: Ledger, event: Event, after: Caps) -> Bool {
  opaque
  every target: Target {
    after.by_target.get(target) == cap_after(before, event, target)
      and after.sampled.total(target)
        == before.caps.sampled.total(target) + taken(before, event, target)
  }
}

// A specimen's first join caps all of it at its limit, unless it has a lower cap.
spec fn cap_after(before: Ledger, event: Event, target: Target) -> Cap? {
  was = before.caps.by_target.get(target)
  match event {
    :cap(it) if is_target(target, it.specimen, it.material) => it
    :uncap(it) if is_target(target, it.specimen, it.material) => none
    :join(it)
      if target.extent is :whole
        and (target.specimen == it.specimen or target.specimen == it.other)
        and before.collection.account(target.specimen) is some(fossil)
        and fossil.fragments.size == 1
        and not (was is some(cap) and cap.limit_mg < fossil.limit) => Cap {
          specimen: target.specimen,
          material: none,
          limit_mg: fossil.limit,
        }
    else => was
  }
}

// What an entry adds to the mass that a cap on the target counts as sampled, even if there's no
// such cap yet.
spec fn taken(before: Ledger, event: Event, target: Target) -> Mg {
  match event {
    :cut(it)
      if before.permits.get(it.permit) is some(terms)
        and covers(target, terms.specimen, terms.material) => it.mg
    :write_off(it) if it.material is some(material) and covers(target, it.specimen, material) =>
      it.mg
    // If its material isn't known, it could have been any.
    :write_off(it) if it.material is none and target.specimen == it.specimen => it.mg
    else => 0
  }
}

// The last day of a consent, or none if it was never given or has been withdrawn.
spec fn consent_after(before: Ledger, event: Event, scope: Scope) -> Date? {
  match event {
    :consent(it) if (it.custodian, it.researcher, it.specimen) == scope => it.until
    :withdrawal(it) if (it.custodian, it.researcher, it.specimen) == scope => none
    else => before.consents.last_days.get(scope)
  }
}

spec fn permit_after(before: Ledger, event: Event, id: PermitId) -> Terms? {
  match event {
    :permit(it) if it.id == id => Terms {
      researcher: it.researcher,
      specimen: it.specimen,
      material: it.material,
    }
    else => before.permits.get(id)
  }
}

// A cut's sample is on its permit's terms. A loan's is of the leftover's specimen and material.
spec fn sample_after(before: Ledger, event: Event, id: SampleId) -> Terms? {
  match event {
    :cut(it) if it.sample == id => before.permits.get(it.permit)
    :loan(it) if it.sample == id => Terms {
      researcher: it.researcher,
      specimen: (try before.samples.get(it.leftover)).specimen,
      material: (try before.samples.get(it.leftover)).material,
    }
    else => before.samples.get(id)
  }
}

// The reports that an enrolled researcher owes. Each new sample adds one, and only its results
// take it away.
spec fn reports_after(before: Ledger, event: Event, name: Researcher) -> [Report] {
  owed = before.researchers.owed.get(name) else []
  match event {
    :cut(it) if permit_of(before, it.permit) is some(permit) and permit.researcher == name =>
      owed + [Report { sample: it.sample, due: permit.report_due, permit: it.permit }]
    :loan(it) if it.researcher == name =>
      owed + [Report { sample: it.sample, due: it.report_due, permit: none }]
    :results(it) if before.samples.get(it.sample) is some(terms) and terms.researcher == name =>
      owed.filter(report => report.sample != it.sample)
    else => owed
  }
}

// The specimen whose individual's accounts an entry changes, unless it adds or joins specimens.
spec fn subject(before: Ledger, event: Event) -> SpecimenId? {
  match event {
    :limit(it) => it.specimen
    :custody(it) => it.specimen
    :permit(it) => it.specimen
    :write_off(it) => it.specimen
    :extension(it) => before.permits.get(it.permit)?.specimen
    :cut(it) => before.permits.get(it.permit)?.specimen
    :consumed(it) | :returned(it) => before.samples.get(it.sample)?.specimen
    :loan(it) => before.samples.get(it.leftover)?.specimen
    :cap(_) | :uncap(_) => none
    :researcher(_) | :specimen(_) | :join(_) | :consent(_) | :withdrawal(_) | :results(_) => none
  }
}

// How an entry changes the accounts of its subject. The last three lines leave the rest alone.
spec fn updates(event: Event, was: Individual, now: Individual) -> Bool {
  cut_mg = if event is :cut(it) { Mg(it.mg) } else { 0 }
  lost_mg = if event is :write_off(it) { Mg(it.mg) } else { 0 }
  is_applied = match event {
    :custody(custody) => changes_custody(custody, was.fragments, now.fragments)
    :permit(permit) =>
      now.reservations == was.reservations + [Reservation { permit, unused: permit.mg }]
    :extension(extension) => extends(extension, was.reservations, now.reservations)
    :cut(cut) => cuts(cut, was, now)
    :consumed(part) => consumes(part, was.samples, now.samples)
    :returned(part) => takes_back(part, was.samples, now.samples)
    :loan(loan) => lends(loan, was.samples, now.samples)
    else => true
  }

  is_applied
    and now.sampled == was.sampled + cut_mg + lost_mg
    and now.written_off == was.written_off + lost_mg
    and now.limit == (if event is :limit(it) { it.limit_mg } else { was.limit })
    and (event is :custody(_) or now.fragments == was.fragments)
    and (event is :permit(_) | :extension(_) | :cut(_) or now.reservations == was.reservations)
    and (event is :cut(_) | :consumed(_) | :returned(_) | :loan(_) or now.samples == was.samples)
}

// What a specimen leads to after an entry, which is none if it still hasn't been entered.
spec fn is_account_after(
  before: Ledger,
  event: Event,
  id: SpecimenId,
  account: Individual?,
) -> Bool {
  collection = before.collection
  if event is :specimen(it) and it.id == id {
    collection.account(id) is none
      and account is some(now)
      and now.fragments == [Fragment { id, custodians: it.custodians }]
      and now.limit == it.limit_mg
      and now.sampled == 0
      and now.reservations.is_empty()
      and now.samples.is_empty()
  } else if event is :join(join) and collection.is_joined_by(join, id) {
    account is some(whole) and collection.joins_into(join, whole)
  } else if subject(before, event) is some(specimen) and collection.are_one(id, specimen) {
    collection.account(id) is some(was) and account is some(now) and updates(event, was, now)
  } else {
    account == collection.account(id)
  }
}
