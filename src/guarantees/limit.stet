// What has been sampled, and the lifetime limit on it.
part of guarantees

// No specimen is lost, or made less sampled than it was.
pub proof fn sampling_is_never_undone(before: Ledger, event: Event, after: Ledger, id: SpecimenId) {
  require applies(before, event, after)

  claim if before.collection.account(id) is some(was) {
    after.collection.account(id) is some(now) and now.sampled >= was.sampled
  }
}

// A cut counts against every fragment of the individual that its permit was for.
pub proof fn a_cut_is_counted(before: Ledger, cut: Cut, after: Ledger, id: SpecimenId) {
  require applies(before, :cut(cut), after)
  require before.permits.get(cut.permit) is some(terms)
    and before.collection.are_one(id, terms.specimen)

  claim before.collection.account(id) is some(was)
    and after.collection.account(id) is some(now)
    and now.sampled == was.sampled + cut.mg
}

// No permit is granted unless its individual could bear it along with all the others in force.
pub proof fn no_permit_passes_the_limit(before: Ledger, permit: Permit, on: Date) {
  require admits(before, Entry { on, event: :permit(permit) })

  claim has_allowance(before, permit.specimen, permit.mg, on)
}

// No cut leaves its individual sampled past the limit.
pub proof fn no_cut_passes_the_limit(before: Ledger, cut: Cut, on: Date, after: Ledger) {
  require admits(before, Entry { on, event: :cut(cut) }), applies(before, :cut(cut), after)

  claim before.permits.get(cut.permit) is some(terms)
    and after.collection.account(terms.specimen) is some(fossil)
    and fossil.sampled <= fossil.limit
}

pub spec fn is_within_limit(fossil: Individual, on: Date) -> Bool {
  fossil.sampled + promised(fossil.reservations, on) <= fossil.limit
}

// If a specimen can bear all its permits, it still can after the entry and on every later day. Only
// a new limit, a join or a write-off can overcommit it.
pub proof fn the_limit_is_kept(
  before: Ledger,
  entry: Entry,
  after: Ledger,
  id: SpecimenId,
  day: Date,
) {
  require admits(before, entry), applies(before, entry.event, after), day >= entry.on
  require entry.event is not :limit(_) | :join(_) | :write_off(_)
  require before.collection.account(id) is some(was) and is_within_limit(was, entry.on)

  claim after.collection.account(id) is some(now) and is_within_limit(now, day)

  was = before.collection.account(id) else never
  now = after.collection.account(id) else never
  prove promised(now.reservations, day) <= promised(now.reservations, entry.on)
  if entry.event is :extension(extension) {
    no_extension_overcommits(before, extension, entry.on, after, id, Target {
      specimen: id,
      extent: :whole,
    })
  }

  if entry.event is :cut(cut)
      and before.permits.get(cut.permit) is some(terms)
      and before.collection.are_one(id, terms.specimen) {
    prove cuts(cut, was, now)
    prove every it in was.reservations {
      if it.permit.id == cut.permit { entry.on <= it.permit.expires }
    }

    prove promised(now.reservations, entry.on) == promised(was.reservations, entry.on) - cut.mg
  }
}

// Only a curator's new limit frees any of a specimen's allowance, for any day.
pub proof fn allowance_is_never_freed(
  before: Ledger,
  event: Event,
  after: Ledger,
  id: SpecimenId,
  day: Date,
) {
  require applies(before, event, after), event is not :limit(_)

  claim if before.collection.account(id) is some(was) {
    after.collection.account(id) is some(now) and spare(now, day) <= spare(was, day)
  }

  if event is :join(join)
      and before.collection.account(join.specimen) is some(first)
      and before.collection.account(join.other) is some(second)
      and after.collection.account(id) is some(whole) {
    combining_frees_nothing(whole, first, second, day)
    combining_frees_nothing(whole, second, first, day)
  }
}
