// Follows each specimen to the individual that it's now known to be part of.
import time { Date }
import ./events { Join, Specimen }
import ./individual { Fragment, Individual, can_count, combines, promised }
import ./refusal { Refusal }
import ./values { Likeness, SpecimenId, are_alike, likeness }

pub type Collection {
  // Each individual is kept under the id of one of its fragments, which is its home.
  pub readonly individuals: Map<SpecimenId, Individual>,
  homes: Map<SpecimenId, SpecimenId>,
  // How each specimen's id was spelled when it was entered.
  spellings: Map<Likeness, SpecimenId>,
}
  // No fossil is on record under two names that are alike.
  claim every a, _ in @homes {
    every b, _ in @homes { a == b or not are_alike(Str(a), Str(b)) }
  }

  claim every id, _ in @homes { @spellings.get(likeness(Str(id))) == id }
  claim every key, id in @spellings { @homes.has(id) and likeness(Str(id)) == key }

// Every specimen leads to an individual that lists it as a fragment, and to no other. This is
// claimed by the Ledger, since a Collection lends out its individuals to be edited.
pub spec fn Collection.is_consistent(self) -> Bool {
  (every id, home in @homes {
    @individuals.get(home) is some(fossil)
      and any fragment in fossil.fragments { fragment.id == id }
  })
    and every home, fossil in @individuals {
      @homes.get(home) == home
        and every fragment in fossil.fragments { @homes.get(fragment.id) == home }
    }
}

// The accounts that a specimen leads to, or none if it hasn't been entered.
pub spec fn Collection.account(self, specimen: SpecimenId) -> Individual? {
  @individuals.get(try @homes.get(specimen))
}

// Both specimens have been entered, and are parts of the same individual.
pub spec fn Collection.are_one(self, a: SpecimenId, b: SpecimenId) -> Bool {
  @homes.has(a) and @homes.get(a) == @homes.get(b)
}

pub fn Collection.new() -> Collection {
  Collection { individuals: Map(), homes: Map(), spellings: Map() }
}

pub fn Collection.add(edit self, specimen: Specimen) {
  claim if (old self).is_consistent() { @is_consistent() }
  claim if fails { identical(self, old self) }

  // Adding it again would give a sampled fossil a fresh allowance.
  Specimen { id, limit_mg, custodians } = specimen
  if @homes.has(id) { fail Refusal.name_taken(Text(id)) }
  key = likeness(Str(id))
  if @spellings.get(key) is some(earlier) { fail Refusal.name_too_like(Text(id), Text(earlier)) }
  @spellings[key] = id
  @homes[id] = id
  @individuals[id] = Individual.new(Fragment { id, custodians }, limit_mg)
}

pub fn Collection.check_entered(self, specimen: SpecimenId) { _ = @home(specimen) }

pub fn Collection.individual(self, specimen: SpecimenId) -> edit Individual fails Refusal {
  @individuals[@home(specimen)]
}

// The specimen is part of one of the two individuals that a join names.
pub spec fn Collection.is_joined_by(self, join: Join, id: SpecimenId) -> Bool {
  @are_one(id, join.specimen) or @are_one(id, join.other)
}

// These accounts combine those of the two individuals that a join names, in either order.
pub spec fn Collection.joins_into(self, join: Join, whole: Individual) -> Bool {
  @account(join.specimen) is some(first)
    and @account(join.other) is some(second)
    and (combines(whole, first, second) or combines(whole, second, first))
}

// All that was part of either individual now leads to the combined accounts. Every other specimen
// stays where it was, with the same accounts.
pub spec fn is_joined(before: Collection, join: Join, after: Collection) -> Bool {
  not before.are_one(join.specimen, join.other) and every id: SpecimenId {
    if before.is_joined_by(join, id) {
      after.are_one(id, join.specimen)
        and after.account(id) is some(whole)
        and before.joins_into(join, whole)
    } else {
      after.homes.get(id) == before.homes.get(id) and after.account(id) == before.account(id)
    }
  }
}

pub fn Collection.join(edit self, join: Join, on: Date) {
  proved require @is_consistent()
  spec before = old self

  claim @is_consistent()
  claim succeeds
    == (not before.are_one(join.specimen, join.other)
      and before.account(join.specimen) is some(one)
      and before.account(join.other) is some(another)
      and can_count(one, another.sampled + promised(another.reservations, on), on))
  claim if succeeds { is_joined(before, join, self) }
  claim if fails { identical(self, old self) }

  first = @home(join.specimen)
  second = @home(join.other)
  if first == second { fail Refusal.already_joined }

  // Moving the one with fewer fragments keeps a long run of joins fast.
  is_first_larger = @individuals[first].fragments.size >= @individuals[second].fragments.size
  (kept, moved) = if is_first_larger { (first, second) } else { (second, first) }
  other = copy @individuals[moved]

  // Whether the two can be counted together doesn't depend on which one moves.
  spec stays = @individuals[kept]
  prove can_count(stays, other.sampled + promised(other.reservations, on), on)
    == can_count(other, stays.sampled + promised(stays.reservations, on), on)
  @individuals[kept].absorb(other, on)
  @individuals.swap_remove(moved)
  for at, fragment in other.fragments {
    invariant every id: SpecimenId {
      @homes.get(id)
        == if other.fragments[..at].any(it => it.id == id) {
          some(kept)
        } else {
          before.homes.get(id)
        }
    }

    @homes[fragment.id] = kept
  }

  prove every id: SpecimenId {
    @homes.get(id) == if before.homes.get(id) == moved { some(kept) } else { before.homes.get(id) }
  }

  prove every id, home in @homes {
    before.homes.has(id) and home != moved and @individuals.has(home)
  }

  prove every fragment in other.fragments { @individuals[kept].fragments.has(fragment) }
  prove every fragment in before.individuals[kept].fragments {
    @individuals[kept].fragments.has(fragment)
  }

  prove every id, home in @homes {
    any fragment in @individuals[home].fragments { fragment.id == id }
  } by {
    cases before.homes.get(id) == moved
    cases before.homes.get(id) == kept
  }
}

pub fn Collection.home(self, specimen: SpecimenId) -> SpecimenId {
  @homes.get(specimen) else fail Refusal.unknown_specimen(specimen)
}
