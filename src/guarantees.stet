// The rules stated a second time, as the harm that no entry can do. Each is proved from
// admission.stet and effects.stet, and not from the code, so it would catch a mistake made in both
// the code and those. Ledger.record does just what they say, so each of these holds of it too.
//
// The claims are in guarantees/, with a file for each subject.
part guarantees/limit
part guarantees/caps
part guarantees/reservations
part guarantees/extensions
part guarantees/joins
part guarantees/consent
part guarantees/reports

import time { Date }
import ./admission { admits }
import ./caps { promised_under }
import ./effects { applies }
import ./events { Cap, Cut, Entry, Event, Extension, Join, Permit, Withdrawal }
import ./filing
import ./individual { Individual, Reservation, combines, cuts, extends, promised, spare }
import ./ledger {
  Ledger, fits_caps, has_allowance, has_consent, is_in_order, may_apply, may_cut, permit_of,
  terms_of,
}
import ./researchers { Report }
import ./tally { Target, covers }
import ./values { Material, Researcher, SampleId, SpecimenId, are_alike }
