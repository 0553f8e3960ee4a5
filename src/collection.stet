// Follows each specimen to the individual that it's now known to be part of.
import time { Date }
import ./events { Join, Specimen }
import ./individual { Fragment, Individual }
import ./refusal { Refusal }
import ./values { SpecimenId }

pub type Collection {
  // Each individual is kept under the id of one of its fragments, which is its home.
  pub readonly individuals: Map<SpecimenId, Individual>,
  homes: Map<SpecimenId, SpecimenId>,
}

pub fn Collection.new() -> Collection { Collection { individuals: Map(), homes: Map() } }

pub fn Collection.add(edit self, specimen: Specimen) {
  claim if fails { identical(self, old self) }

  // Adding it again would give a sampled fossil a fresh allowance.
  Specimen { id, limit_mg, custodians } = specimen
  if @homes.has(id) { fail Refusal.name_taken(Text(id)) }
  @homes[id] = id
  @individuals[id] = Individual.new(Fragment { id, custodians }, limit_mg)
}

pub fn Collection.individual(self, specimen: SpecimenId) -> edit Individual fails Refusal {
  @individuals[@home(specimen)]
}

pub fn Collection.join(edit self, join: Join, on: Date) {
  claim if fails { identical(self, old self) }

  first = @home(join.specimen)
  second = @home(join.other)
  if first == second { fail Refusal.already_joined }

  // Moving the one with fewer fragments keeps a long run of joins fast.
  is_first_larger = @individuals[first].fragments.size >= @individuals[second].fragments.size
  (kept, moved) = if is_first_larger { (first, second) } else { (second, first) }
  other = copy @individuals[moved]
  @individuals[kept].absorb(other, on)
  @individuals.swap_remove(moved)
  for fragment in other.fragments { @homes[fragment.id] = kept }
}

fn Collection.home(self, specimen: SpecimenId) -> SpecimenId {
  @homes.get(specimen) else fail Refusal.unknown_specimen(specimen)
}
