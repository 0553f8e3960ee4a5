// What curators record.
import time { Date }
import ./values { Material, PermitId, Portion, Researcher, SampleId, SpecimenId }

// Lets a researcher cut up to `mg` from a specimen, in one cut or several, through the day
// `expires`. The results for each of those samples are owed by `report_due`.
pub data Permit {
  id: PermitId,
  researcher: Researcher,
  specimen: SpecimenId,
  material: Material,
  mg: Portion,
  expires: Date,
  report_due: Date,
}

// Takes a new sample from the fossil. The permit's researcher then holds all of it.
pub data Cut { permit: PermitId, sample: SampleId, mg: Portion }
