// Caps on what may be taken from one specimen, or one material of it. They apply besides the limit
// of the specimen's individual, and bounds.stet says whether a mass fits them all.
import time { Date }
import ./events { Cap, Uncap, WriteOff }
import ./individual { Reservation }
import ./refusal { Refusal }
import ./tally { Tally, Target, covers, is_target, material_of, target_of, whole_of }
import ./values { Mass, Material, Mg, Portion, SpecimenId, likeness }

pub type Caps {
  pub readonly by_target: Map<Target, Cap>,
  // Every cut and write-off, since a cap counts those from before it was set.
  pub readonly sampled: Tally,
}
  claim every target, cap in @by_target { is_target(target, cap.specimen, cap.material) }

pub fn Caps.new() -> Caps { Caps { by_target: Map(), sampled: Tally() } }

pub fn Caps.set(edit self, take cap: Cap) {
  target = target_of(cap.specimen, cap.material)
  @by_target[target] = cap
}

pub fn Caps.remove(edit self, uncap: Uncap) {
  removed = @by_target.swap_remove(target_of(uncap.specimen, uncap.material))
  if removed is none { fail Refusal.no_such_cap }
}

// Caps the whole specimen at this mass, unless its cap is lower already.
pub fn Caps.lower(edit self, specimen: SpecimenId, limit_mg: Mass) {
  claim identical(@sampled, old @sampled)
  claim every target: Target {
    was = (old @by_target).get(target)
    @by_target.get(target)
      == if is_target(target, specimen, none)
          and not (was is some(cap) and cap.limit_mg < limit_mg) {
            some(Cap { specimen, limit_mg })
          } else {
            was
          }
  }

  if @by_target.get(whole_of(specimen)) is some(cap) and cap.limit_mg < limit_mg { return }
  @set(Cap { specimen, limit_mg })
}

pub fn Caps.count_cut(edit self, specimen: SpecimenId, material: Material, mg: Mass) {
  @sampled.add(specimen, material, mg)
}

pub fn Caps.count_write_off(edit self, lost: WriteOff) {
  if lost.material is some(material) {
    @sampled.add(lost.specimen, material, lost.mg)
  } else {
    @sampled.add_unknown(lost.specimen, lost.mg)
  }
}

// What those of the permits that a cap on the target covers could yet take, on a day.
pub spec fn promised_under(target: Target, reservations: [Reservation], on: Date) -> Mg {
  reservations.sum(
    it => if on <= it.permit.expires and covers(target, it.permit.specimen, it.permit.material) {
      it.unused
    } else {
      0
    }
  )
}

pub fn reserved_under(target: Target, reservations: [Reservation], on: Date) -> Mass {
  claim result == promised_under(target, reservations, on)

  reservations.sum(it => if holds_back(it, target, on) { it.unused } else { 0 })
}

// The cheap tests come first, as this is asked of every permit that the individual has had.
fn holds_back(it: Reservation, target: Target, on: Date) -> Bool {
  it.unused > 0
    and on <= it.permit.expires
    and it.permit.specimen == target.specimen
    and match target.extent {
      :whole => true
      :material(key) => key == likeness(Str(it.permit.material))
    }
}

// What counts against a cap on the target, if these permits were all used in full.
pub spec fn Caps.committed(self, target: Target, reservations: [Reservation], on: Date) -> Mg {
  @sampled.total(target) + promised_under(target, reservations, on)
}

// Every cap on that specimen and material could bear this much more, besides those reservations.
pub spec fn Caps.can_bear(
  self,
  specimen: SpecimenId,
  material: Material,
  mg: Mg,
  reservations: [Reservation],
  on: Date,
) -> Bool {
  every target, cap in @by_target {
    if covers(target, specimen, material) {
      @committed(target, reservations, on) + mg <= cap.limit_mg
    }
  }
}

// What the cap on a target leaves available, or none if there's no such cap.
pub spec fn Caps.spare(self, target: Target, reservations: [Reservation], on: Date) -> Mg? {
  max((try @by_target.get(target)).limit_mg - @committed(target, reservations, on), 0)
}

// Every cap on that specimen and material could bear a cut of this much, whatever is reserved.
pub spec fn Caps.can_bear_cut(self, specimen: SpecimenId, material: Material, mg: Mg) -> Bool {
  every target, cap in @by_target {
    if covers(target, specimen, material) { @sampled.total(target) + mg <= cap.limit_mg }
  }
}
