import time { Date }
import ./values { Mass, PermitId }

// Why an entry or a question was refused.
pub type Refusal =
  | unknown_permit(PermitId)
  | over_allowance(available: Mass)
  | permit_expired(last_day: Date)
  | over_permit(unused: Mass)
  | over_limit(room: Mass)
