import time { Date }
import ./events { Cap }
import ./values { Custodian, Mass, PermitId, Researcher, SampleId, SpecimenId, listed, milligrams }

// Why an entry or a question was refused.
pub type Refusal =
  | out_of_order(latest: Date)
  | already_past(Date)
  | report_due_before_expiry
  | not_later(last_day: Date)
  | unknown_specimen(SpecimenId)
  | unknown_permit(PermitId)
  | unknown_sample(SampleId)
  | unknown_researcher(Researcher)
  | name_taken(Text)
  | name_too_like(name: Text, earlier: Text)
  | already_joined
  | not_a_custodian(Custodian)
  | no_such_consent
  | no_such_cap
  | consent_missing(List<Custodian>)
  | reports_overdue(List<SampleId>)
  // These two are also for an extension of a permit that has expired.
  | permit_over_limit(available: Mass)
  | permit_over_cap(cap: Cap, available: Mass)
  | permit_expired(last_day: Date)
  | cut_over_permit(unused: Mass)
  | cut_over_limit(unsampled: Mass)
  | cut_over_cap(cap: Cap, unsampled: Mass)
  | over_held(held: Mass)
  | over_leftover(returned: Mass)
  | too_much_to_count

pub Refusal is Shown {
  fn text(self) -> Text {
    match self {
      :out_of_order(latest) => "the history has already reached {latest}"
      :already_past(day) => "{day} has already passed"
      :report_due_before_expiry => "the report would be due before the permit expires"
      :not_later(last_day) => "the permit's last day is already {last_day}"
      :unknown_specimen(id) => "there is no specimen {id}"
      :unknown_permit(id) => "there is no permit {id}"
      :unknown_sample(id) => "there is no sample {id}"
      :unknown_researcher(name) => "there is no researcher {name}"
      :name_taken(name) => "the name {name} is already in use"
      :name_too_like(name, earlier) => "the name {name} is too like {earlier}"
      :already_joined => "those specimens are already one individual"
      :not_a_custodian(name) => "{name} isn't a custodian of that individual"
      :no_such_consent => "there is no such consent to withdraw"
      :no_such_cap => "there is no such cap"
      :consent_missing(names) => "consent is missing from {listed(names)}"
      :reports_overdue(ids) => "the researcher's results are overdue for {listed(ids)}"
      :permit_over_limit(mass) => "the allowance has only {milligrams(mass)} available"
      :permit_over_cap(cap, mass) =>
        "the cap on {cap.label()} has only {milligrams(mass)} available"
      :permit_expired(last_day) => "the permit's last day was {last_day}"
      :cut_over_permit(mass) => "the permit has only {milligrams(mass)} left"
      :cut_over_limit(mass) => "the lifetime limit leaves only {milligrams(mass)}"
      :cut_over_cap(cap, mass) => "the cap on {cap.label()} leaves only {milligrams(mass)}"
      :over_held(mass) => "the researcher holds only {milligrams(mass)} of that sample"
      :over_leftover(mass) => "that sample has only {milligrams(mass)} left over"
      :too_much_to_count => "the individual's total mass would be too large to count"
    }
  }
}
