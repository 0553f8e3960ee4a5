// The harm that no entry can do. Ledger.record either changes nothing or does what effects.applies
// says, so each of these holds of it. They would catch a mistake made in both the code and that
// spec.
import time { Date }
import ./admission { admits }
import ./caps { promised_under }
import ./effects { applies }
import ./events { Cap, Cut, Entry, Event, Extension, Join, Permit, Withdrawal }
import ./filing
import ./individual { Individual, Reservation, combines, cuts, extends, promised, spare }
import ./ledger { Ledger, has_consent, is_in_order, may_apply, may_cut, permit_of, terms_of }
import ./researchers { Report }
import ./tally { Target, covers, whole_of }
import ./values { Material, Researcher, SampleId, SpecimenId, are_alike }

// No specimen is lost, or made less sampled than it was.
pub proof fn sampling_is_never_undone(before: Ledger, event: Event, after: Ledger, id: SpecimenId) {
  require applies(before, event, after)

  claim if before.collection.account(id) is some(was) {
    after.collection.account(id) is some(now) and now.sampled >= was.sampled
  }
}

// Only a curator's new limit frees any of a specimen's allowance, for any day.
pub proof fn allowance_is_never_freed(
  before: Ledger,
  event: Event,
  after: Ledger,
  id: SpecimenId,
  day: Date,
) {
  require applies(before, event, after), event is not :limit(_)

  claim if before.collection.account(id) is some(was) {
    after.collection.account(id) is some(now) and spare(now, day) <= spare(was, day)
  }

  if event is :join(join)
      and before.collection.account(join.specimen) is some(first)
      and before.collection.account(join.other) is some(second)
      and after.collection.account(id) is some(whole) {
    combining_frees_nothing(whole, first, second, day)
    combining_frees_nothing(whole, second, first, day)
  }
}

// A reservation stays with its specimen, and only a cut or an extension of that permit changes it.
pub proof fn reservations_stay(before: Ledger, event: Event, after: Ledger, id: SpecimenId) {
  require applies(before, event, after)

  claim if before.collection.account(id) is some(was) {
    after.collection.account(id) is some(now) and every it in was.reservations {
      now.reservations.has(it)
        or (event is :cut(cut) and cut.permit == it.permit.id)
        or (event is :extension(extension) and extension.permit == it.permit.id)
    }
  }
}

// A permit counts against every fragment of its individual, through its last day and no longer.
pub proof fn a_permit_is_counted(
  before: Ledger,
  permit: Permit,
  after: Ledger,
  id: SpecimenId,
  day: Date,
) {
  require applies(before, :permit(permit), after), before.collection.are_one(id, permit.specimen)

  claim before.collection.account(id) is some(was)
    and after.collection.account(id) is some(now)
    and promised(now.reservations, day)
      == promised(was.reservations, day) + if day <= permit.expires { permit.mg } else { 0 }
}

// An extension changes nothing of any permit but its dates, and nothing that has been cut.
pub proof fn an_extension_moves_no_mass(
  before: Ledger,
  extension: Extension,
  after: Ledger,
  id: SpecimenId,
) {
  require applies(before, :extension(extension), after)

  claim if before.collection.account(id) is some(was) {
    after.collection.account(id) is some(now)
      and now.sampled == was.sampled
      and now.samples == was.samples
      and now.reservations.size == was.reservations.size
      and every at, it in now.reservations {
        Reservation { permit, unused } = was.reservations[at]
        it.unused == unused
          and it.permit
            == Permit { ..permit, expires: it.permit.expires, report_due: it.permit.report_due }
      }
  }
}

// Every sample keeps its terms, and every researcher owes just what they did, by the same days.
pub proof fn an_extension_moves_no_report(before: Ledger, extension: Extension, after: Ledger) {
  require applies(before, :extension(extension), after)

  claim every id: SampleId { after.samples.get(id) == before.samples.get(id) }
  claim every name: Researcher {
    after.researchers.owed.get(name) == before.researchers.owed.get(name)
  }
}

// An extension reserves its permit's uncut mass once, and for just the days that it adds.
pub proof fn an_extension_is_counted(
  before: Ledger,
  extension: Extension,
  after: Ledger,
  id: SpecimenId,
  it: Reservation,
  day: Date,
) {
  require applies(before, :extension(extension), after), it.permit.id == extension.permit
  require before.collection.account(id) is some(fossil) and fossil.reservations.has(it)

  claim before.collection.account(id) is some(was)
    and after.collection.account(id) is some(now)
    and promised(now.reservations, day)
      == promised(was.reservations, day)
        + if it.permit.expires < day <= extension.expires { it.unused } else { 0 }

  was = before.collection.account(id) else never
  now = after.collection.account(id) else never
  filing.permit_ids_differ(before, id)
  prove before.permits.get(extension.permit) == terms_of(it.permit)
  prove before.collection.are_one(id, it.permit.specimen)
  extending_adds_days(extension, was.reservations, now.reservations, it, whole_of(id), day)
}

// However late it comes, an extension promises nothing that has gone to others. If it adds to
// what's reserved that day under the limit or a cap, then that can still bear all its permits.
pub proof fn no_extension_overcommits(
  before: Ledger,
  extension: Extension,
  on: Date,
  after: Ledger,
  id: SpecimenId,
  target: Target,
) {
  require admits(before, Entry { on, event: :extension(extension) }),
    applies(before, :extension(extension), after)

  claim if before.collection.account(id) is some(was)
      and after.collection.account(id) is some(now) {
    promised(now.reservations, on) == promised(was.reservations, on) or is_within_limit(now, on)
  }

  claim if before.collection.account(id) is some(was)
      and after.collection.account(id) is some(now)
      and after.caps.by_target.get(target) is some(cap) {
    committed = after.caps.committed(target, now.reservations, on)
    committed == before.caps.committed(target, was.reservations, on) or committed <= cap.limit_mg
  }

  terms = before.permits.get(extension.permit) else never
  if before.collection.are_one(id, terms.specimen) {
    was = before.collection.account(id) else never
    now = after.collection.account(id) else never
    it = was.reservations.first_where(it => it.permit.id == extension.permit) else never
    filing.permit_ids_differ(before, id)
    prove terms == terms_of(it.permit)
    extending_adds_days(extension, was.reservations, now.reservations, it, target, on)
    prove after.caps.by_target.get(target) == before.caps.by_target.get(target)
    prove after.caps.sampled.total(target) == before.caps.sampled.total(target)
    prove if it.permit.expires < on and it.unused > 0 {
      before.caps.can_bear(it.permit.specimen, it.permit.material, it.unused, was.reservations, on)
    }
  }
}

// A cut counts against every fragment of the individual that its permit was for.
pub proof fn a_cut_is_counted(before: Ledger, cut: Cut, after: Ledger, id: SpecimenId) {
  require applies(before, :cut(cut), after)
  require before.permits.get(cut.permit) is some(terms)
    and before.collection.are_one(id, terms.specimen)

  claim before.collection.account(id) is some(was)
    and after.collection.account(id) is some(now)
    and now.sampled == was.sampled + cut.mg
}

// If a specimen can bear all its permits, it still can after the entry and on every later day. Only
// a new limit, a join or a write-off can overcommit it.
pub proof fn the_limit_is_kept(
  before: Ledger,
  entry: Entry,
  after: Ledger,
  id: SpecimenId,
  day: Date,
) {
  require admits(before, entry), applies(before, entry.event, after), day >= entry.on
  require entry.event is not :limit(_) | :join(_) | :write_off(_)
  require before.collection.account(id) is some(was) and is_within_limit(was, entry.on)

  claim after.collection.account(id) is some(now) and is_within_limit(now, day)

  was = before.collection.account(id) else never
  now = after.collection.account(id) else never
  prove promised(now.reservations, day) <= promised(now.reservations, entry.on)
  if entry.event is :extension(extension) {
    no_extension_overcommits(before, extension, entry.on, after, id, whole_of(id))
  }

  if entry.event is :cut(cut)
      and before.permits.get(cut.permit) is some(terms)
      and before.collection.are_one(id, terms.specimen) {
    prove cuts(cut, was, now)
    prove every it in was.reservations {
      if it.permit.id == cut.permit { entry.on <= it.permit.expires }
    }

    prove promised(now.reservations, entry.on) == promised(was.reservations, entry.on) - cut.mg
  }
}

pub spec fn is_within_limit(fossil: Individual, on: Date) -> Bool {
  fossil.sampled + promised(fossil.reservations, on) <= fossil.limit
}

// A reservation is good: unless its individual or one of its caps is overcommitted, all of it can
// be cut through its last day, while there's consent and none of its own reports is overdue.
pub proof fn a_reservation_can_be_cut(
  ledger: Ledger,
  id: SpecimenId,
  it: Reservation,
  cut: Cut,
  on: Date,
) {
  require ledger.collection.account(id) is some(fossil)
    and fossil.reservations.has(it)
    and is_within_limit(fossil, on)
    and ledger.caps.can_bear(it.permit.specimen, it.permit.material, 0, fossil.reservations, on)
  require cut.permit == it.permit.id, cut.mg <= it.unused, not ledger.samples.has(cut.sample)
  require is_in_order(ledger, on), on <= it.permit.expires
  require has_consent(ledger, it.permit.researcher, it.permit.specimen, on)
  require may_cut(ledger, it.permit.researcher, it.permit.id, on)

  claim admits(ledger, Entry { on, event: :cut(cut) })

  // These steps keep the search short: the permit's terms, and room under the limit.
  fossil = ledger.collection.account(id) else never
  prove ledger.permits.get(cut.permit) == terms_of(it.permit)
  prove ledger.collection.account(it.permit.specimen) == fossil
  prove fossil.sampled + cut.mg <= fossil.limit
}

// The cap is on all of that specimen, or on a material of it that's alike to this one.
spec fn protects(cap: Cap, specimen: SpecimenId, material: Material) -> Bool {
  cap.specimen == specimen
    and not (cap.material is some(it) and not are_alike(Str(it), Str(material)))
}

// A permit counts against each cap that protects its material, which could still bear all its
// permits. No other cap is touched by it.
pub proof fn no_permit_passes_a_cap(
  before: Ledger,
  permit: Permit,
  on: Date,
  after: Ledger,
  target: Target,
) {
  require admits(before, Entry { on, event: :permit(permit) }),
    applies(before, :permit(permit), after)

  claim if before.caps.by_target.get(target) is some(cap)
      and before.collection.account(permit.specimen) is some(was)
      and after.collection.account(permit.specimen) is some(now) {
    committed = after.caps.committed(target, now.reservations, on)
    added = committed - before.caps.committed(target, was.reservations, on)
    if protects(cap, permit.specimen, permit.material) {
      added == permit.mg and committed <= cap.limit_mg
    } else {
      added == 0
    }
  }
}

// The same is true of a cut, and of what's sampled. The material is that of the permit as granted.
pub proof fn no_cut_passes_a_cap(
  before: Ledger,
  cut: Cut,
  on: Date,
  after: Ledger,
  id: SpecimenId,
  it: Reservation,
  target: Target,
) {
  require admits(before, Entry { on, event: :cut(cut) }), applies(before, :cut(cut), after)
  require before.collection.account(id) is some(fossil) and fossil.reservations.has(it)
  require it.permit.id == cut.permit

  claim if before.caps.by_target.get(target) is some(cap) {
    sampled = after.caps.sampled.total(target)
    added = sampled - before.caps.sampled.total(target)
    if protects(cap, it.permit.specimen, it.permit.material) {
      added == cut.mg and sampled <= cap.limit_mg
    } else {
      added == 0
    }
  }

  prove before.permits.get(cut.permit) == terms_of(it.permit)
  prove before.caps.can_bear_cut(it.permit.specimen, it.permit.material, cut.mg)
  prove if before.caps.by_target.get(target) is some(cap) {
    protects(cap, it.permit.specimen, it.permit.material)
      == covers(target, it.permit.specimen, it.permit.material)
  }
}

// Only a cap or an uncap raises or removes a cap, and nothing takes back what it counts as sampled.
pub proof fn caps_are_never_loosened(before: Ledger, event: Event, after: Ledger, target: Target) {
  require applies(before, event, after)

  claim after.caps.sampled.total(target) >= before.caps.sampled.total(target)
  claim if before.caps.by_target.get(target) is some(was) and event is not :cap(_) | :uncap(_) {
    after.caps.by_target.get(target) is some(now) and now.limit_mg <= was.limit_mg
  }
}

// However its individual's limit is raised later, a lone specimen that's joined keeps its own.
pub proof fn a_joined_specimen_stays_protected(
  before: Ledger,
  join: Join,
  after: Ledger,
  id: SpecimenId,
) {
  require applies(before, :join(join), after), id == join.specimen or id == join.other

  claim if before.collection.account(id) is some(was) and was.fragments.size == 1 {
    after.caps.by_target.get(whole_of(id)) is some(cap) and cap.limit_mg <= was.limit
  }
}

// Once one of an individual's custodians withdraws, the researcher has no consent on any day.
pub proof fn a_withdrawal_stops_sampling(before: Ledger, it: Withdrawal, after: Ledger, day: Date) {
  require applies(before, :withdrawal(it), after)
  require before.collection.account(it.specimen) is some(fossil)
    and any fragment in fossil.fragments { fragment.custodians.has(it.custodian) }

  claim not has_consent(after, it.researcher, it.specimen, day)
}

// Nothing but its own results gets a researcher out of a report, and they always do.
pub proof fn only_results_clear_a_report(
  before: Ledger,
  event: Event,
  after: Ledger,
  name: Researcher,
  report: Report,
) {
  require applies(before, event, after)
  require before.researchers.owed.get(name) is some(reports) and reports.has(report)

  claim after.researchers.owed.get(name) is some(owed)
    and owed.has(report) == not (event is :results(it) and it.sample == report.sample)
}

// The report date that a cut's or a loan's sample is given.
spec fn given_due(before: Ledger, event: Event) -> Date? {
  match event {
    :cut(cut) => permit_of(before, cut.permit)?.report_due
    :loan(loan) => loan.report_due
    else => none
  }
}

// Whoever is given a sample can't apply after its report is due, until the results come.
pub proof fn a_new_sample_owes_a_report(
  before: Ledger,
  event: Event,
  after: Ledger,
  id: SampleId,
  day: Date,
) {
  require applies(before, event, after), not before.samples.has(id)

  claim if after.samples.get(id) is some(terms) {
    given_due(before, event) is some(due)
      and if day > due { not may_apply(after, terms.researcher, day) }
  }
}

// The report is for a sample that was cut under a permit, whose researcher still owes it.
spec fn is_awaited(ledger: Ledger, report: Report) -> Bool {
  report.permit is some(id)
    and ledger.permits.get(id) is some(terms)
    and ledger.researchers.owed.get(terms.researcher) is some(reports)
    and reports.has(report)
}

// Nobody goes on cutting under a permit while its results are late, whatever has happened to the
// permit since. That takes three steps. First, every cut leaves a report awaited under its permit.
pub proof fn a_cut_awaits_its_report(before: Ledger, cut: Cut, on: Date, after: Ledger) {
  require admits(before, Entry { on, event: :cut(cut) }), applies(before, :cut(cut), after)

  claim permit_of(before, cut.permit) is some(permit)
    and is_awaited(after, Report { sample: cut.sample, due: permit.report_due, permit: cut.permit })
}

// It's then awaited, by the same day, until its own results come.
pub proof fn a_report_stays_awaited(before: Ledger, entry: Entry, after: Ledger, report: Report) {
  require admits(before, entry), applies(before, entry.event, after), is_awaited(before, report)

  claim is_awaited(after, report)
    == not (entry.event is :results(it) and it.sample == report.sample)
}

// And after that day, no cut under the permit is accepted.
pub proof fn no_cut_while_a_report_is_late(ledger: Ledger, report: Report, cut: Cut, on: Date) {
  require is_awaited(ledger, report), report.permit == cut.permit, on > report.due

  claim not admits(ledger, Entry { on, event: :cut(cut) })
}

proof fn combining_frees_nothing(
  whole: Individual,
  first: Individual,
  second: Individual,
  day: Date,
) {
  claim if combines(whole, first, second) {
    spare(whole, day) <= min(spare(first, day), spare(second, day))
  }
}

proof fn extending_adds_days(
  extension: Extension,
  was: [Reservation],
  now: [Reservation],
  it: Reservation,
  target: Target,
  day: Date,
) {
  require extends(extension, was, now)
  require every other in was { other.permit.id != extension.permit or other == it }

  spec added = if it.permit.expires < day <= extension.expires { it.unused } else { 0 }

  claim promised(now, day) == promised(was, day) + added
  claim promised_under(target, now, day)
    == promised_under(target, was, day)
      + if covers(target, it.permit.specimen, it.permit.material) { added } else { 0 }
}
