// Adds up masses by the caps that they would count against, whether or not those have been set.
import ./values { Likeness, Mass, Material, Mg, SpecimenId, likeness }

// What a cap is on: one material of a specimen, however that's spelled, or with none all of it.
pub type Target = (SpecimenId, Likeness?)

// This is what a cap on that specimen and material would be on.
pub spec fn is_target(target: Target, specimen: SpecimenId, material: Material?) -> Bool {
  target.0 == specimen
    and if material is some(it) { target.1 == likeness(Str(it)) } else { target.1 is none }
}

// A mass of that specimen and material counts against a cap on the target.
pub spec fn covers(target: Target, specimen: SpecimenId, material: Material?) -> Bool {
  target.0 == specimen
    and (target.1 is none or material is none or is_target(target, specimen, material))
}

pub fn target_of(specimen: SpecimenId, material: Material?) -> Target {
  claim is_target(result, specimen, material)

  (specimen, material.map(it => likeness(Str(it))))
}

pub type Tally {
  // A mass whose material is known is under that material, and under the whole specimen too.
  known: Map<Target, Mass>,
  // Any other could be of any material, so it counts against all of its specimen's caps.
  unknown: Map<SpecimenId, Mass>,
}

pub spec fn Tally.total(self, target: Target) -> Mg {
  (@known.get(target) else 0) + (@unknown.get(target.0) else 0)
}

pub fn Tally.new() -> Tally {
  claim every target: Target { result.total(target) == 0 }

  Tally { known: Map(), unknown: Map() }
}

pub fn Tally.add(edit self, specimen: SpecimenId, material: Material?, mg: Mass) {
  claim every target: Target {
    @total(target)
      == (old self).total(target) + if covers(target, specimen, material) { mg } else { 0 }
  }

  if material is none {
    @unknown.get_or_insert(specimen, 0) += mg
  } else {
    @known.get_or_insert(target_of(specimen, material), 0) += mg
    @known.get_or_insert(target_of(specimen, none), 0) += mg
  }
}

pub fn Tally.against(self, target: Target) -> Mass {
  claim result == @total(target)

  (@known.get(target) else 0) + (@unknown.get(target.0) else 0)
}
