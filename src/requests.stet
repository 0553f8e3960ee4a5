// Says whether a new request can proceed, and if not, all that stands in its way.
import time { Date }
import ./consents { is_current }
import ./ledger { Ledger, has_allowance, has_consent, may_apply }
import ./researchers { Report }
import ./values { Custodian, Mass, Material, Portion, Researcher, SampleId, SpecimenId }

pub data Request { researcher: Researcher, specimen: SpecimenId, material: Material, mg: Portion }

// Returned material that could be lent.
pub data Leftover { sample: SampleId, specimen: SpecimenId, mg: Mass }

pub data Assessment {
  can_proceed: Bool,
  missing_consent: List<Custodian>,
  overdue: List<Report>,
  available_mg: Mass,
  // By how much the request exceeds what's available.
  shortfall_mg: Mass,
  // Those of the requested material, from any fragment of the individual, largest first.
  leftovers: List<Leftover>,
  leftovers_would_serve: Bool,
}

// This reserves nothing. To grant the request, record a permit.
pub fn assess(ledger: Ledger, request: Request, on: Date) -> Assessment {
  claim if succeeds {
    result.can_proceed
      == (has_consent(ledger, request.researcher, request.specimen, on)
        and may_apply(ledger, request.researcher, on)
        and has_allowance(ledger, request.specimen, request.mg, on))
  }

  ledger.check_date(on)
  fossil = ledger.collection.individual(request.specimen)
  overdue = ledger.researchers.overdue(request.researcher, on)
  missing_consent =
    ledger.consents.missing(fossil.fragments, request.researcher, request.specimen, on)
  prove if not missing_consent.is_empty() {
    not is_current(ledger.consents, (missing_consent[0], request.researcher, request.specimen), on)
      and not has_consent(ledger, request.researcher, request.specimen, on)
  }

  available_mg = fossil.available(on)
  leftovers = fossil.samples
    .filter(sample => sample.material == request.material and sample.returned > 0)
    .map(sample => Leftover { sample: sample.id, specimen: sample.specimen, mg: sample.returned })
    .sorted_by(leftover => (-leftover.mg, leftover.sample))

  Assessment {
    can_proceed: missing_consent.is_empty() and overdue.is_empty() and request.mg <= available_mg,
    missing_consent,
    overdue,
    available_mg,
    shortfall_mg: max(request.mg - available_mg, 0),
    leftovers_would_serve: leftovers.sum(leftover => leftover.mg) >= request.mg,
    leftovers,
  }
}
