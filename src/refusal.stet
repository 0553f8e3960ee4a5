import time { Date }
import ./values { Mass, PermitId, Researcher, SampleId, SpecimenId }

// Why an entry or a question was refused.
pub type Refusal =
  | unknown_specimen(SpecimenId)
  | unknown_permit(PermitId)
  | unknown_sample(SampleId)
  | unknown_researcher(Researcher)
  | name_taken(Text)
  | already_joined
  | no_such_consent
  | over_allowance(available: Mass)
  | permit_expired(last_day: Date)
  | over_permit(unused: Mass)
  | over_limit(room: Mass)
  | over_held(held: Mass)
  | over_leftover(returned: Mass)
  | too_much_to_count
