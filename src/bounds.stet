// Whether a mass fits. Up to three bounds apply to it: its individual's limit, a cap on its whole
// specimen, and a cap on its material.
//
// A permit has to fit what they leave *available*, after what's sampled and what's reserved. Cuts
// are first come, first served, so a cut only has to fit what they leave *unsampled*.
import time { Date }
import ./caps { Caps, reserved_under }
import ./events { Cap, Permit }
import ./individual { Individual, Reservation, spare }
import ./refusal { Refusal }
import ./tally { Target, material_of, whole_of }
import ./values { Mass, Material, Portion, SpecimenId, likeness }

// How much a bound leaves, and its cap, or none if the bound is the individual's limit.
pub data Room { mg: Mass, cap: read Cap? }

// The bound that leaves the least, of the limit and whichever caps exist. Ties go to the limit, and
// then to the whole specimen.
pub fn tightest(limit_leaves: Mass, whole: Room?, material: Room?) -> Room {
  var least = Room { mg: limit_leaves, cap: none }
  if whole is some(it) and it.mg < least.mg { least = it }
  if material is some(it) and it.mg < least.mg { least = it }
  least
}

// For a permit on that day, the bound leaves that mass, and none leaves less. Ties go to the limit,
// which is none, and then to the whole specimen.
pub spec fn is_tightest(
  mg: Mass,
  bound: Cap?,
  fossil: Individual,
  caps: Caps,
  specimen: SpecimenId,
  material: Material,
  on: Date,
) -> Bool {
  limit = spare(fossil, on)
  whole = Target { specimen, extent: :whole }
  part = Target { specimen, extent: :material(likeness(Str(material))) }

  // A cap that isn't there is no tighter than the limit.
  whole_mg = caps.spare(whole, fossil.reservations, on) else limit
  part_mg = caps.spare(part, fossil.reservations, on) else limit
  mg == min(limit, min(whole_mg, part_mg))
    and if mg == limit {
      bound is none
    } else {
      bound == caps.by_target.get(if mg == whole_mg { whole } else { part })
    }
}

// The most that a permit for that specimen and material could have on that day.
pub fn available(
  fossil: Individual,
  caps: Caps,
  specimen: SpecimenId,
  material: Material,
  on: Date,
) -> Room {
  claim is_tightest(result.mg, result.cap, fossil, caps, specimen, material, on)
  claim every mg: Portion {
    (mg <= result.mg)
      == (mg <= spare(fossil, on)
        and caps.can_bear(specimen, material, mg, fossil.reservations, on))
  }

  tightest(
    fossil.available(on),
    available_under(caps, whole_of(specimen), fossil.reservations, on),
    available_under(caps, material_of(specimen, material), fossil.reservations, on),
  )
}

// Fails, in the name of the tightest bound, unless this much could be reserved for the permit.
pub fn check_reservation(fossil: Individual, caps: Caps, permit: Permit, mg: Portion, on: Date) {
  claim succeeds
    == (mg <= spare(fossil, on)
      and caps.can_bear(permit.specimen, permit.material, mg, fossil.reservations, on))

  room = available(fossil, caps, permit.specimen, permit.material, on)
  if mg <= room.mg { return }
  if room.cap is some(cap) { fail Refusal.permit_over_cap(cap, room.mg) }
  fail Refusal.permit_over_limit(room.mg)
}

// Fails, in the name of the tightest bound, unless this much could be cut under the permit.
pub fn check_cut(fossil: Individual, caps: Caps, permit: Permit, mg: Portion) {
  claim succeeds
    == (fossil.sampled + mg <= fossil.limit
      and caps.can_bear_cut(permit.specimen, permit.material, mg))

  room = tightest(
    fossil.unsampled(),
    unsampled_under(caps, whole_of(permit.specimen)),
    unsampled_under(caps, material_of(permit.specimen, permit.material)),
  )

  if mg <= room.mg { return }
  if room.cap is some(cap) { fail Refusal.cut_over_cap(cap, room.mg) }
  fail Refusal.cut_over_limit(room.mg)
}

fn available_under(caps: Caps, target: Target, reservations: [Reservation], on: Date) -> Room? {
  from caps
  claim result?.cap == caps.by_target.get(target)
  claim result?.mg == caps.spare(target, reservations, on)

  cap = try caps.by_target.get(target)
  reserved = reserved_under(target, reservations, on)
  Room { mg: max(cap.limit_mg - caps.sampled.against(target) - reserved, 0), cap }
}

fn unsampled_under(caps: Caps, target: Target) -> Room? {
  from caps

  cap = try caps.by_target.get(target)
  Room { mg: max(cap.limit_mg - caps.sampled.against(target), 0), cap }
}
