import time { Date }
import ./values { Custodian, Mass, PermitId, Researcher, SampleId, SpecimenId }

// Why an entry or a question was refused.
pub type Refusal =
  | out_of_order(latest: Date)
  | already_past(Date)
  | report_due_before_expiry
  | unknown_specimen(SpecimenId)
  | unknown_permit(PermitId)
  | unknown_sample(SampleId)
  | unknown_researcher(Researcher)
  | name_taken(Text)
  | already_joined
  | not_a_custodian(Custodian)
  | no_such_consent
  | consent_missing(List<Custodian>)
  | reports_overdue(List<SampleId>)
  | over_allowance(available: Mass)
  | permit_expired(last_day: Date)
  | over_permit(unused: Mass)
  | over_limit(room: Mass)
  | over_held(held: Mass)
  | over_leftover(returned: Mass)
  | too_much_to_count
