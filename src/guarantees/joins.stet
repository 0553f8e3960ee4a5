// What becomes of two specimens that are found to be one individual.
part of guarantees

// All that was part of either individual is then one individual, with the accounts of both. Every
// other specimen keeps its accounts.
pub proof fn a_join_makes_one_account(
  before: Ledger,
  join: Join,
  on: Date,
  after: Ledger,
  id: SpecimenId,
) {
  require admits(before, Entry { on, event: :join(join) }), applies(before, :join(join), after)

  claim not before.collection.are_one(join.specimen, join.other)
  claim if before.collection.is_joined_by(join, id) {
    after.collection.are_one(id, join.specimen)
      and after.collection.account(id) is some(whole)
      and before.collection.joins_into(join, whole)
  } else {
    after.collection.account(id) == before.collection.account(id)
  }
}

// However its individual's limit is raised later, a lone specimen that's joined keeps its own.
pub proof fn a_joined_specimen_stays_protected(
  before: Ledger,
  join: Join,
  after: Ledger,
  id: SpecimenId,
) {
  require applies(before, :join(join), after), id == join.specimen or id == join.other

  claim if before.collection.account(id) is some(was) and was.fragments.size == 1 {
    after.caps.by_target.get(Target { specimen: id, extent: :whole }) is some(cap)
      and cap.limit_mg <= was.limit
  }
}

proof fn combining_frees_nothing(
  whole: Individual,
  first: Individual,
  second: Individual,
  day: Date,
) {
  claim if combines(whole, first, second) {
    spare(whole, day) <= min(spare(first, day), spare(second, day))
  }
}
