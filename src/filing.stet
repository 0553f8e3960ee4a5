// Says that a ledger's permits and samples agree with its accounts, so that an entry which names
// one is checked against the right terms and reaches the right record. None of this is compiled.
import ./caps { Caps }
import ./collection { Collection, is_joined }
import ./events { Extension, Join, Permit }
import ./individual { Individual, Reservation, combines, extends }
import ./ledger { Ledger, Terms, permit_of, terms_of }
import ./researchers { Researchers }
import ./values { PermitId, SampleId, SpecimenId }

// Each reservation is in the accounts once, with its own specimen's individual and with its terms.
pub spec fn lists_permits(collection: Collection, permits: Map<PermitId, Terms>) -> Bool {
  opaque
  every home, fossil in collection.individuals {
    has_own_permits(collection, home, fossil, permits)
  }
}

spec fn has_own_permits(
  collection: Collection,
  home: SpecimenId,
  fossil: Individual,
  permits: Map<PermitId, Terms>,
) -> Bool {
  every at, it in fossil.reservations {
    permits.get(it.permit.id) == terms_of(it.permit)
      and collection.are_one(it.permit.specimen, home)
      and every earlier in 0..at { fossil.reservations[earlier].permit.id != it.permit.id }
  }
}

// The same is true of each sample.
pub spec fn lists_samples(collection: Collection, samples: Map<SampleId, Terms>) -> Bool {
  opaque
  every home, fossil in collection.individuals {
    has_own_samples(collection, home, fossil, samples)
  }
}

spec fn has_own_samples(
  collection: Collection,
  home: SpecimenId,
  fossil: Individual,
  samples: Map<SampleId, Terms>,
) -> Bool {
  every at, it in fossil.samples {
    samples.get(it.id) is some(terms)
      and terms.specimen == it.specimen
      and collection.are_one(it.specimen, home)
      and every earlier in 0..at { fossil.samples[earlier].id != it.id }
  }
}

// Only a specimen that has been entered has caps.
pub spec fn lists_caps(collection: Collection, caps: Caps) -> Bool {
  every target, _ in caps.by_target { collection.account(target.specimen) is not none }
}

// A report is only owed for a sample that the researcher was given.
pub spec fn lists_reports(researchers: Researchers, samples: Map<SampleId, Terms>) -> Bool {
  opaque
  every name, reports in researchers.owed {
    every report in reports {
      samples.get(report.sample) is some(terms) and terms.researcher == name
    }
  }
}

pub proof fn join_keeps_permits_listed(
  before: Collection,
  join: Join,
  after: Collection,
  permits: Map<PermitId, Terms>,
) {
  require before.is_consistent(), after.is_consistent(), is_joined(before, join, after)
  require lists_permits(before, permits)

  claim lists_permits(after, permits)

  prove every id: SpecimenId {
    if before.account(id) is some(fossil) { has_own_permits(before, id, fossil, permits) }
  }

  prove every home, fossil in after.individuals {
    has_own_permits(after, home, fossil, permits)
  } by {
    prove after.account(home) == fossil
    if before.is_joined_by(join, home) {
      first = before.account(join.specimen) else never
      second = before.account(join.other) else never
      prove has_own_permits(before, join.specimen, first, permits)
        and has_own_permits(before, join.other, second, permits)
      prove has_own_permits(after, home, first, permits)
        and has_own_permits(after, home, second, permits)
      prove every a in first.reservations {
        every b in second.reservations { a.permit.id != b.permit.id }
      }
    } else {
      prove has_own_permits(before, home, fossil, permits)
    }
  }
}

pub proof fn join_keeps_samples_listed(
  before: Collection,
  join: Join,
  after: Collection,
  samples: Map<SampleId, Terms>,
) {
  require before.is_consistent(), after.is_consistent(), is_joined(before, join, after)
  require lists_samples(before, samples)

  claim lists_samples(after, samples)

  prove every id: SpecimenId {
    if before.account(id) is some(fossil) { has_own_samples(before, id, fossil, samples) }
  }

  prove every home, fossil in after.individuals {
    has_own_samples(after, home, fossil, samples)
  } by {
    prove after.account(home) == fossil
    if before.is_joined_by(join, home) {
      first = before.account(join.specimen) else never
      second = before.account(join.other) else never
      prove has_own_samples(before, join.specimen, first, samples)
        and has_own_samples(before, join.other, second, samples)
      prove has_own_samples(after, home, first, samples)
        and has_own_samples(after, home, second, samples)
      prove every a in first.samples {
        every b in second.samples { a.id != b.id }
      }

      cases combines(fossil, first, second)
    } else {
      prove has_own_samples(before, home, fossil, samples)
    }
  }
}

// So the sample that's found by an id is the only one that an entry could mean.
pub proof fn sample_ids_differ(ledger: Ledger, specimen: SpecimenId) {
  claim if ledger.collection.account(specimen) is some(fossil) {
    every at, it in fossil.samples {
      every earlier in 0..at { fossil.samples[earlier].id != it.id }
    }
  }
}

// The same is true of a permit.
pub proof fn permit_ids_differ(ledger: Ledger, specimen: SpecimenId) {
  claim if ledger.collection.account(specimen) is some(fossil) {
    every at, it in fossil.reservations {
      every earlier in 0..at { fossil.reservations[earlier].permit.id != it.permit.id }
    }
  }
}

// So the reservation that's found by a permit's id is that permit, on the terms that the id has.
pub proof fn finds_the_permit(ledger: Ledger, id: PermitId, at: Int) {
  require ledger.permits.get(id) is some(terms)
    and ledger.collection.account(terms.specimen) is some(fossil)
    and fossil.reservations.get(at) is some(it)
    and it.permit.id == id

  spec reservations =
    (ledger.collection.account(ledger.permits[id].specimen) else never).reservations

  claim ledger.permits.get(id) == terms_of(reservations[at].permit)
  claim permit_of(ledger, id) == reservations[at].permit
  claim every it in reservations { it.permit.id != id or it == reservations[at] }

  permit_ids_differ(ledger, ledger.permits[id].specimen)
}

// A cut or a loan has added the sample `id`, of this specimen, to the end of the individual's list.
pub spec fn adds_sample(
  before: Collection,
  after: Collection,
  id: SampleId,
  specimen: SpecimenId,
) -> Bool {
  before.account(specimen) is some(was)
    and after.account(specimen) is some(now)
    and now.samples.size == was.samples.size + 1
    and now.samples[was.samples.size].id == id
    and now.samples[was.samples.size].specimen == specimen
    and every at, it in was.samples {
      now.samples[at].id == it.id and now.samples[at].specimen == it.specimen
    }
}

pub proof fn new_sample_is_listed(
  before: Ledger,
  id: SampleId,
  specimen: SpecimenId,
  after: Collection,
  samples: Map<SampleId, Terms>,
) {
  require after.is_consistent(), adds_sample(before.collection, after, id, specimen)
  require keeps_others(before.collection, after, specimen)
  require not before.samples.has(id), samples.get(id)?.specimen == specimen
  require every other, terms in before.samples { samples.get(other) == terms }

  claim lists_samples(after, samples)

  prove every other: SpecimenId {
    if before.collection.account(other) is some(fossil) {
      has_own_samples(before.collection, other, fossil, before.samples)
    }
  }

  prove every home, fossil in after.individuals {
    has_own_samples(after, home, fossil, samples)
  } by {
    was = before.collection.account(home) else never
    prove has_own_samples(before.collection, home, was, before.samples)
    if before.collection.are_one(home, specimen) {
      prove fossil.samples.size == was.samples.size + 1
      prove every at, it in was.samples {
        fossil.samples[at].id == it.id
          and fossil.samples[at].specimen == it.specimen
          and it.id != id
      }
    }
  }
}

// A cut or a loan leaves each permit where it was.
pub proof fn permits_stay_listed(before: Ledger, specimen: SpecimenId, after: Collection) {
  require after.is_consistent()
  require keeps_others(before.collection, after, specimen)
  require before.collection.account(specimen) is some(was)
    and after.account(specimen) is some(now)
    and now.reservations.size == was.reservations.size
    and every at, it in was.reservations { now.reservations[at].permit == it.permit }

  claim lists_permits(after, before.permits)

  prove every home, fossil in after.individuals {
    has_own_permits(after, home, fossil, before.permits)
  } by {
    was = before.collection.account(home) else never
    prove has_own_permits(before.collection, home, was, before.permits)
    prove fossil.reservations.size == was.reservations.size
    prove every at, it in fossil.reservations { it.permit == was.reservations[at].permit }
  }
}

pub proof fn new_permit_is_listed(
  before: Ledger,
  permit: Permit,
  after: Collection,
  permits: Map<PermitId, Terms>,
) {
  require after.is_consistent(), keeps_others(before.collection, after, permit.specimen)
  require before.collection.account(permit.specimen) is some(was)
    and after.account(permit.specimen) is some(now)
    and now.reservations == was.reservations + [Reservation { permit, unused: permit.mg }]
  require not before.permits.has(permit.id), permits.get(permit.id) == terms_of(permit)
  require every id, terms in before.permits { permits.get(id) == terms }

  claim lists_permits(after, permits)

  prove every home, fossil in after.individuals {
    has_own_permits(after, home, fossil, permits)
  } by {
    was = before.collection.account(home) else never
    prove has_own_permits(before.collection, home, was, before.permits)
    prove has_own_permits(after, home, was, permits)
  }
}

pub proof fn extended_permit_is_listed(before: Ledger, extension: Extension, after: Collection) {
  require after.is_consistent()
  require before.permits.get(extension.permit) is some(terms)
    and keeps_others(before.collection, after, terms.specimen)
    and before.collection.account(terms.specimen) is some(was)
    and after.account(terms.specimen) is some(now)
    and extends(extension, was.reservations, now.reservations)

  claim lists_permits(after, before.permits)

  prove every home, fossil in after.individuals {
    has_own_permits(after, home, fossil, before.permits)
  } by {
    was = before.collection.account(home) else never
    prove has_own_permits(before.collection, home, was, before.permits)
  }
}

// Every specimen is in the same individual as before, and only this one's accounts may differ.
pub spec fn keeps_others(before: Collection, after: Collection, specimen: SpecimenId) -> Bool {
  (every a: SpecimenId {
    every b: SpecimenId { after.are_one(a, b) == before.are_one(a, b) }
  })
    and every id: SpecimenId {
      before.are_one(id, specimen) or after.account(id) == before.account(id)
    }
}
