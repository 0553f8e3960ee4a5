// The accounts of one fossil individual: its limit, what has been cut, and what has been promised.
import time { Date }
import ./events { Cut, Permit }
import ./refusal { Refusal }
import ./values { Custodians, Mass, Material, Mg, PermitId, SampleId, SpecimenId }

pub data Fragment { id: SpecimenId, custodians: Custodians }

// A permit that was granted, and the part of it that hasn't been cut.
pub data Reservation { permit: Permit, unused: Mass }

// `held` is still with the researcher, and `returned` is back with the curators.
pub data Sample {
  id: SampleId,
  specimen: SpecimenId,
  material: Material,
  held: Mass,
  consumed: Mass = 0,
  returned: Mass = 0,
}

pub type Individual {
  pub readonly fragments: List<Fragment>,
  pub readonly limit: Mass,
  // All that has ever left the fossil.
  pub readonly sampled: Mass = 0,
  pub readonly reservations: List<Reservation> = [],
  pub readonly samples: List<Sample> = [],
}
  // Every sampled milligram is consumed, held or returned.
  claim @sampled == @samples.sum(sample => sample.consumed + sample.held + sample.returned)

pub fn Individual.new(take fragment: Fragment, limit: Mass) -> Individual {
  Individual { fragments: [fragment], limit }
}

// What the permits that are still in force on a day could yet take.
pub spec fn promised(reservations: [Reservation], on: Date) -> Mg {
  reservations.sum(it => if on <= it.permit.expires { it.unused } else { 0 })
}

pub fn Individual.reserved(self, on: Date) -> Mass {
  claim result == promised(@reservations, on)

  @reservations.sum(it => if it.permit.expires < on { 0 } else { it.unused })
}

// What a new permit could be granted for.
pub fn Individual.available(self, on: Date) -> Mass {
  claim result == max(@limit - @sampled - promised(@reservations, on), 0)

  max(@limit - @sampled - @reserved(on), 0)
}

// The limit may be set below what has been sampled or promised, which stops further cuts.
pub fn Individual.set_limit(edit self, limit: Mass) { @limit = limit }

pub fn Individual.reserve(edit self, take permit: Permit, on: Date) {
  claim succeeds == (old @sampled + promised(old @reservations, on) + permit.mg <= @limit)
  claim if succeeds {
    @reservations == old @reservations + [Reservation { permit, unused: permit.mg }]
  }

  claim if fails { identical(self, old self) }

  // The fossil could bear it if every permit in force were used in full.
  claim if succeeds { @sampled + promised(@reservations, on) <= @limit }

  available = @available(on)
  if permit.mg > available { fail Refusal.over_allowance(available) }
  @reservations.push(Reservation { unused: permit.mg, permit })
}

pub fn Individual.cut(edit self, cut: Cut, on: Date) {
  claim if succeeds { @sampled == old @sampled + cut.mg and @sampled <= old @limit }
  claim if succeeds {
    any it in old @reservations {
      it.permit.id == cut.permit and on <= it.permit.expires and cut.mg <= it.unused
    }
  }

  // A cut uses up as much of its reservation as it takes, and no more.
  claim if succeeds {
    promised(@reservations, on) == promised(old @reservations, on) - cut.mg
  }

  claim if fails { identical(self, old self) }

  at = @find_reservation(cut.permit)
  Reservation { permit, unused } = @reservations[at]
  if permit.expires < on { fail Refusal.permit_expired(permit.expires) }
  if cut.mg > unused { fail Refusal.over_permit(unused) }

  // The permit fitted when it was granted, but the limit may have left less room since.
  room = max(@limit - @sampled, 0)
  if cut.mg > room { fail Refusal.over_limit(room) }

  @samples.push(Sample {
    id: cut.sample,
    specimen: permit.specimen,
    material: permit.material,
    held: cut.mg,
  })

  @sampled += cut.mg
  @reservations[at].unused -= cut.mg
}

fn Individual.find_reservation(self, id: PermitId) -> Int {
  @reservations.find_last_where(it => it.permit.id == id) else fail Refusal.unknown_permit(id)
}
