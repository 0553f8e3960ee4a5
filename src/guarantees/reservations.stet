// What a permit holds until it's cut or expires.
part of guarantees

// A permit counts against every fragment of its individual, through its last day and no longer.
pub proof fn a_permit_is_counted(
  before: Ledger,
  permit: Permit,
  after: Ledger,
  id: SpecimenId,
  day: Date,
) {
  require applies(before, :permit(permit), after), before.collection.are_one(id, permit.specimen)

  claim before.collection.account(id) is some(was)
    and after.collection.account(id) is some(now)
    and promised(now.reservations, day)
      == promised(was.reservations, day) + if day <= permit.expires { permit.mg } else { 0 }
}

// A reservation stays with its specimen, and only a cut or an extension of that permit changes it.
pub proof fn reservations_stay(before: Ledger, event: Event, after: Ledger, id: SpecimenId) {
  require applies(before, event, after)

  claim if before.collection.account(id) is some(was) {
    after.collection.account(id) is some(now) and every it in was.reservations {
      now.reservations.has(it)
        or (event is :cut(cut) and cut.permit == it.permit.id)
        or (event is :extension(extension) and extension.permit == it.permit.id)
    }
  }
}

// A reservation is good: unless its individual or one of its caps is overcommitted, all of it can
// be cut through its last day, while there's consent and none of its own reports is overdue.
pub proof fn a_reservation_can_be_cut(
  ledger: Ledger,
  id: SpecimenId,
  it: Reservation,
  cut: Cut,
  on: Date,
) {
  require ledger.collection.account(id) is some(fossil)
    and fossil.reservations.has(it)
    and is_within_limit(fossil, on)
    and ledger.caps.can_bear(it.permit.specimen, it.permit.material, 0, fossil.reservations, on)
  require cut.permit == it.permit.id, cut.mg <= it.unused, not ledger.samples.has(cut.sample)
  require is_in_order(ledger, on), on <= it.permit.expires
  require has_consent(ledger, it.permit.researcher, it.permit.specimen, on)
  require may_cut(ledger, it.permit.researcher, it.permit.id, on)

  claim admits(ledger, Entry { on, event: :cut(cut) })

  // These steps keep the search short: the permit's terms, and room under the limit.
  fossil = ledger.collection.account(id) else never
  prove ledger.permits.get(cut.permit) == terms_of(it.permit)
  prove ledger.collection.account(it.permit.specimen) == fossil
  prove fossil.sampled + cut.mg <= fossil.limit
}
