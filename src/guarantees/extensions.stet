// What an extension may change.
part of guarantees

// An extension changes nothing of any permit but its dates, and nothing that has been cut.
pub proof fn an_extension_moves_no_mass(
  before: Ledger,
  extension: Extension,
  after: Ledger,
  id: SpecimenId,
) {
  require applies(before, :extension(extension), after)

  claim if before.collection.account(id) is some(was) {
    after.collection.account(id) is some(now)
      and now.sampled == was.sampled
      and now.samples == was.samples
      and now.reservations.size == was.reservations.size
      and every at, it in now.reservations {
        Reservation { permit, unused } = was.reservations[at]
        it.unused == unused
          and it.permit
            == Permit { ..permit, expires: it.permit.expires, report_due: it.permit.report_due }
      }
  }
}

// Every sample keeps its terms, and every researcher owes just what they did, by the same days.
pub proof fn an_extension_moves_no_report(before: Ledger, extension: Extension, after: Ledger) {
  require applies(before, :extension(extension), after)

  claim every id: SampleId { after.samples.get(id) == before.samples.get(id) }
  claim every name: Researcher {
    after.researchers.owed.get(name) == before.researchers.owed.get(name)
  }
}

// An extension reserves its permit's uncut mass once, and for just the days that it adds.
pub proof fn an_extension_is_counted(
  before: Ledger,
  extension: Extension,
  after: Ledger,
  id: SpecimenId,
  it: Reservation,
  day: Date,
) {
  require applies(before, :extension(extension), after), it.permit.id == extension.permit
  require before.collection.account(id) is some(fossil) and fossil.reservations.has(it)

  claim before.collection.account(id) is some(was)
    and after.collection.account(id) is some(now)
    and promised(now.reservations, day)
      == promised(was.reservations, day)
        + if it.permit.expires < day <= extension.expires { it.unused } else { 0 }

  was = before.collection.account(id) else never
  now = after.collection.account(id) else never
  filing.permit_ids_differ(before, id)
  prove before.permits.get(extension.permit) == terms_of(it.permit)
  prove before.collection.are_one(id, it.permit.specimen)
  extending_adds_days(
    extension,
    was.reservations,
    now.reservations,
    it,
    Target { specimen: id, extent: :whole },
    day,
  )
}

// However late it comes, an extension promises nothing that has gone to others. If it adds to
// what's reserved that day under the limit or a cap, then that can still bear all its permits.
pub proof fn no_extension_overcommits(
  before: Ledger,
  extension: Extension,
  on: Date,
  after: Ledger,
  id: SpecimenId,
  target: Target,
) {
  require admits(before, Entry { on, event: :extension(extension) }),
    applies(before, :extension(extension), after)

  claim if before.collection.account(id) is some(was)
      and after.collection.account(id) is some(now) {
    promised(now.reservations, on) == promised(was.reservations, on) or is_within_limit(now, on)
  }

  claim if before.collection.account(id) is some(was)
      and after.collection.account(id) is some(now)
      and after.caps.by_target.get(target) is some(cap) {
    committed = after.caps.committed(target, now.reservations, on)
    committed == before.caps.committed(target, was.reservations, on) or committed <= cap.limit_mg
  }

  terms = before.permits.get(extension.permit) else never
  if before.collection.are_one(id, terms.specimen) {
    was = before.collection.account(id) else never
    now = after.collection.account(id) else never
    it = was.reservations.first_where(it => it.permit.id == extension.permit) else never
    filing.permit_ids_differ(before, id)
    prove terms == terms_of(it.permit)
    extending_adds_days(extension, was.reservations, now.reservations, it, target, on)
    prove after.caps.by_target.get(target) == before.caps.by_target.get(target)
    prove after.caps.sampled.total(target) == before.caps.sampled.total(target)
    prove if it.permit.expires < on and it.unused > 0 {
      before.caps.can_bear(it.permit.specimen, it.permit.material, it.unused, was.reservations, on)
    }
  }
}

proof fn extending_adds_days(
  extension: Extension,
  was: [Reservation],
  now: [Reservation],
  it: Reservation,
  target: Target,
  day: Date,
) {
  require extends(extension, was, now)
  require every other in was { other.permit.id != extension.permit or other == it }

  spec added = if it.permit.expires < day <= extension.expires { it.unused } else { 0 }

  claim promised(now, day) == promised(was, day) + added
  claim promised_under(target, now, day)
    == promised_under(target, was, day)
      + if covers(target, it.permit.specimen, it.permit.material) { added } else { 0 }
}
