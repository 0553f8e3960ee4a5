// Caps on what may be taken from one specimen, or one material of it. They apply besides the limit
// of the specimen's individual.
import ./events { Cap, Uncap }
import ./refusal { Refusal }
import ./values { Likeness, Material, SpecimenId, likeness }

// What a cap is on: one material of a specimen, however that's spelled, or with none all of it.
pub type Target = (SpecimenId, Likeness?)

pub fn target_of(specimen: SpecimenId, material: Material?) -> Target {
  (specimen, material.map(it => likeness(Str(it))))
}

pub type Caps { pub readonly by_target: Map<Target, Cap> }

pub fn Caps.new() -> Caps { Caps { by_target: Map() } }

pub fn Caps.set(edit self, take cap: Cap) {
  target = target_of(cap.specimen, cap.material)
  @by_target[target] = cap
}

pub fn Caps.remove(edit self, uncap: Uncap) {
  removed = @by_target.swap_remove(target_of(uncap.specimen, uncap.material))
  if removed is none { fail Refusal.no_such_cap }
}
