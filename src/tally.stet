// Adds up masses by the caps that they would count against, whether or not those have been set.
import ./values { Likeness, Mass, Material, SpecimenId, likeness }

// What a cap is on: one material of a specimen, however that's spelled, or with none all of it.
pub type Target = (SpecimenId, Likeness?)

pub fn target_of(specimen: SpecimenId, material: Material?) -> Target {
  (specimen, material.map(it => likeness(Str(it))))
}

pub type Tally {
  // A mass whose material is known is under that material, and under the whole specimen too.
  known: Map<Target, Mass>,
  // Any other could be of any material, so it counts against all of its specimen's caps.
  unknown: Map<SpecimenId, Mass>,
}

pub fn Tally.new() -> Tally { Tally { known: Map(), unknown: Map() } }

pub fn Tally.add(edit self, specimen: SpecimenId, material: Material?, mg: Mass) {
  if material is none {
    @unknown.get_or_insert(specimen, 0) += mg
  } else {
    @known.get_or_insert(target_of(specimen, material), 0) += mg
    @known.get_or_insert(target_of(specimen, none), 0) += mg
  }
}

pub fn Tally.against(self, target: Target) -> Mass {
  (@known.get(target) else 0) + (@unknown.get(target.0) else 0)
}
