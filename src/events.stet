// What curators record.
import json { Json }
import time { Date }
import ./values {
  Custodian, Custodians, Mass, Material, PermitId, Portion, Researcher, SampleId, SpecimenId,
}

pub data Entry { on: Date, event: Event }

pub type Event =
  | researcher(Enrollment)
  | specimen(Specimen)
  | limit(Limit)
  | cap(Cap)
  | uncap(Uncap)
  | custody(Custody)
  | join(Join)
  | consent(Consent)
  | withdrawal(Withdrawal)
  | permit(Permit)
  | extension(Extension)
  | cut(Cut)
  | consumed(Part)
  | returned(Part)
  | loan(Loan)
  | results(Results)
  | write_off(WriteOff)

pub Event is Json { tag = :member("type") }

pub data Enrollment { id: Researcher }

// `limit_mg` is the most that may be sampled over the specimen's lifetime.
pub data Specimen { id: SpecimenId, limit_mg: Mass, custodians: Custodians }

// Replaces the limit of the whole individual that the specimen is part of.
pub data Limit { specimen: SpecimenId, limit_mg: Mass }

// Sets or replaces the most that may be taken from one material of a specimen, or with no material
// from all of it. It never covers the individual's other fragments.
pub data Cap { specimen: SpecimenId, material: Material? = none, limit_mg: Mass }

// What the cap is on, as in "tooth-2" or "tooth-2 (enamel)".
pub fn Cap.label(self) -> Text {
  if @material is some(material) { "{@specimen} ({material})" } else { Text(@specimen) }
}

// Removes just that cap.
pub data Uncap { specimen: SpecimenId, material: Material? = none }

// Replaces one specimen's custodians.
pub data Custody { specimen: SpecimenId, custodians: Custodians }

// Recognizes two specimens, and all that's already joined to either, as one individual.
pub data Join { specimen: SpecimenId, other: SpecimenId }

// A custodian agrees that a researcher may sample a specimen, through the day `until`.
pub data Consent { custodian: Custodian, researcher: Researcher, specimen: SpecimenId, until: Date }

pub data Withdrawal { custodian: Custodian, researcher: Researcher, specimen: SpecimenId }

// Lets a researcher cut up to `mg` from a specimen, in one cut or several, through the day
// `expires`. The results for each of those samples are owed by `report_due`.
pub data Permit {
  id: PermitId,
  researcher: Researcher,
  specimen: SpecimenId,
  material: Material,
  mg: Portion,
  expires: Date,
  report_due: Date,
}

// Gives a permit a later last day. `report_due` replaces the permit's, for the samples that are cut
// from then on.
pub data Extension { permit: PermitId, expires: Date, report_due: Date? = none }

// Takes a new sample from the fossil. The permit's researcher then holds all of it.
pub data Cut { permit: PermitId, sample: SampleId, mg: Portion }

// Part of a sample that leaves its researcher's hands, by being consumed or returned.
pub data Part { sample: SampleId, mg: Portion }

// Hands out returned material as a new sample, with no cut.
pub data Loan {
  leftover: SampleId,
  sample: SampleId,
  researcher: Researcher,
  mg: Portion,
  report_due: Date,
}

// The report on a sample has been delivered.
pub data Results { sample: SampleId }

// Material that was destroyed outside any permit, as by sampling from before the records began.
// With no material, it counts against every cap of its specimen.
pub data WriteOff { specimen: SpecimenId, material: Material? = none, mg: Portion }
