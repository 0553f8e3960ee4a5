// Adds up masses by the caps that they would count against, whether or not those have been set.
import ./values { Likeness, Mass, Material, Mg, SpecimenId, likeness }

// What a cap is on: a whole specimen, or one material of it, however that's spelled.
pub data Target { specimen: SpecimenId, extent: Extent }
pub type Extent = whole | material(Likeness)

pub fn whole_of(specimen: SpecimenId) -> Target { Target { specimen, extent: :whole } }

pub fn material_of(specimen: SpecimenId, material: Material) -> Target {
  claim is_target(result, specimen, material)

  Target { specimen, extent: :material(likeness(Str(material))) }
}

// This is what a `cap` or an `uncap` entry is on. One that names no material is on the whole.
pub spec fn is_target(target: Target, specimen: SpecimenId, named: Material?) -> Bool {
  target.specimen == specimen and match target.extent {
    :whole => named is none
    :material(key) => named is some(it) and key == likeness(Str(it))
  }
}

pub fn target_of(specimen: SpecimenId, named: Material?) -> Target {
  claim is_target(result, specimen, named)

  if named is some(material) { material_of(specimen, material) } else { whole_of(specimen) }
}

// A mass of that specimen and material counts against a cap on the target.
pub spec fn covers(target: Target, specimen: SpecimenId, material: Material) -> Bool {
  target.specimen == specimen and (target.extent is :whole or is_target(target, specimen, material))
}

pub type Tally {
  // A mass whose material is known is under that material, and under the whole specimen too.
  known: Map<Target, Mass>,
  // Any other could be of any material, so it counts against all of its specimen's caps.
  unknown: Map<SpecimenId, Mass>,
}

pub spec fn Tally.total(self, target: Target) -> Mg {
  (@known.get(target) else 0) + (@unknown.get(target.specimen) else 0)
}

pub fn Tally.new() -> Tally {
  claim every target: Target { result.total(target) == 0 }

  Tally { known: Map(), unknown: Map() }
}

pub fn Tally.add(edit self, specimen: SpecimenId, material: Material, mg: Mass) {
  claim every target: Target {
    @total(target)
      == (old self).total(target) + if covers(target, specimen, material) { mg } else { 0 }
  }

  @known.get_or_insert(material_of(specimen, material), 0) += mg
  @known.get_or_insert(whole_of(specimen), 0) += mg
}

// Adds a mass whose material isn't known.
pub fn Tally.add_unknown(edit self, specimen: SpecimenId, mg: Mass) {
  claim every target: Target {
    @total(target) == (old self).total(target) + if target.specimen == specimen { mg } else { 0 }
  }

  @unknown.get_or_insert(specimen, 0) += mg
}

pub fn Tally.against(self, target: Target) -> Mass {
  claim result == @total(target)

  (@known.get(target) else 0) + (@unknown.get(target.specimen) else 0)
}
