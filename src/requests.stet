// Says whether a new request can proceed, and if not, all that stands in its way.
import time { Date }
import ./admission { admits }
import ./bounds { is_tightest }
import ./caps { Caps }
import ./consents { Consents, is_current }
import ./events { Cap, Entry, Loan }
import ./individual { Individual, Sample, spare }
import ./ledger { Ledger, fits_caps, has_allowance, has_consent, is_in_order, may_apply }
import ./researchers { Report, overdue_reports }
import ./values {
  Custodian, Mass, Material, Mg, Portion, Researcher, SampleId, SpecimenId, are_alike, likeness,
}

pub data Request { researcher: Researcher, specimen: SpecimenId, material: Material, mg: Portion }

// Returned material that could be lent.
pub data Leftover { sample: SampleId, specimen: SpecimenId, mg: Mass }

// The custodians who have yet to agree to the researcher's sampling one fragment, by name.
pub data MissingConsent { specimen: SpecimenId, custodians: List<Custodian> }

pub data Assessment {
  can_proceed: Bool,
  missing_consent: List<Custodian>,
  overdue: List<Report>,
  // The most that the limit and the caps would let a permit have.
  available_mg: Mass,
  // The tightest of those bounds, or none if that's the individual's limit.
  limited_by: Cap?,
  // The specimen's other materials that have caps, in case the request misspells one of them.
  other_capped_materials: List<Material>,
  // By how much the request exceeds what's available.
  shortfall_mg: Mass,
  // Those of the requested material, from any fragment of the individual, largest first.
  leftovers: List<Leftover>,
  leftovers_would_serve: Bool,
  // What a loan of those leftovers would lack, in order of the fragments that they came from.
  // `missing_consent` covers the requested specimen, so that isn't here.
  missing_for_leftovers: List<MissingConsent>,
}

// Materials that are alike are one material.
spec fn is_of(sample: Sample, material: Material) -> Bool {
  are_alike(Str(sample.material), Str(material))
}

// How much of a material has come back from all of an individual's samples, and not been lent.
pub spec fn returned_of(fossil: Individual, material: Material) -> Mg {
  fossil.samples.sum(it => if is_of(it, material) { it.returned } else { 0 })
}

// These are the samples of that material that have something left, and no others.
pub spec fn lists_leftovers(leftovers: [Leftover], fossil: Individual, material: Material) -> Bool {
  (every it in fossil.samples {
    if is_of(it, material) and it.returned > 0 {
      leftovers.has(Leftover { sample: it.id, specimen: it.specimen, mg: it.returned })
    }
  })
    and every leftover in leftovers {
      leftover.mg > 0 and any it in fossil.samples {
        is_of(it, material)
          and leftover == Leftover { sample: it.id, specimen: it.specimen, mg: it.returned }
      }
    }
}

// These are the consents that are missing for the leftovers of other fragments, and no others.
spec fn lists_missing(
  missing: [MissingConsent],
  leftovers: [Leftover],
  fossil: Individual,
  consents: Consents,
  request: Request,
  on: Date,
) -> Bool {
  (every it in missing { not it.custodians.is_empty() }) and every specimen: SpecimenId {
    every custodian: Custodian {
      (any it in missing { it.specimen == specimen and it.custodians.has(custodian) })
        == (specimen != request.specimen
          and (any leftover in leftovers { leftover.specimen == specimen })
          and (any fragment in fossil.fragments { fragment.custodians.has(custodian) })
          and not is_current(consents, (custodian, request.researcher, specimen), on))
    }
  }
}

// These are the materials that have caps on the specimen, as their caps spell them, except for the
// requested one.
spec fn lists_other_caps(materials: [Material], caps: Caps, request: Request) -> Bool {
  opaque
  every material: Material {
    materials.has(material)
      == (not are_alike(Str(material), Str(request.material)) and any _, cap in caps.by_target {
        cap.specimen == request.specimen and cap.material == material
      })
  }
}

// This reserves nothing. To grant the request, record a permit.
pub fn assess(ledger: Ledger, request: Request, on: Date) -> Assessment {
  claim succeeds
    == (is_in_order(ledger, on)
      and ledger.collection.account(request.specimen) is not none
      and ledger.researchers.owed.has(request.researcher))
  claim if succeeds {
    result.can_proceed
      == (has_consent(ledger, request.researcher, request.specimen, on)
        and may_apply(ledger, request.researcher, on)
        and has_allowance(ledger, request.specimen, request.mg, on)
        and fits_caps(ledger, request.specimen, request.material, request.mg, on))
  }

  // It names every custodian who has yet to agree, and nobody else.
  claim if succeeds and ledger.collection.account(request.specimen) is some(fossil) {
    every custodian: Custodian {
      result.missing_consent.has(custodian)
        == ((any fragment in fossil.fragments { fragment.custodians.has(custodian) })
          and not is_current(
            ledger.consents,
            (custodian, request.researcher, request.specimen),
            on,
          ))
    }
  }

  claim if succeeds {
    result.overdue == overdue_reports(ledger.researchers.owed[request.researcher], on)
  }

  // What's available is exactly the most that the limit and the caps let a permit have.
  claim if succeeds {
    every mg: Portion {
      (mg <= result.available_mg)
        == (has_allowance(ledger, request.specimen, mg, on)
          and fits_caps(ledger, request.specimen, request.material, mg, on))
    }
  }

  claim if succeeds and ledger.collection.account(request.specimen) is some(fossil) {
    is_tightest(
      result.available_mg, result.limited_by, fossil, ledger.caps, request.specimen,
      request.material, on,
    )
      and result.shortfall_mg == max(request.mg - result.available_mg, 0)
      and result.leftovers_would_serve == (returned_of(fossil, request.material) >= request.mg)
      and lists_leftovers(result.leftovers, fossil, request.material)
  }

  // However the material is spelled, no cap on one of the specimen's materials goes unnoticed. It
  // either bounds what's available, or is named.
  claim if succeeds {
    lists_other_caps(result.other_capped_materials, ledger.caps, request)
  }

  // Together the leftovers weigh just what came back, so none is offered twice.
  claim if succeeds and ledger.collection.account(request.specimen) is some(fossil) {
    result.leftovers.sum(leftover => leftover.mg) == returned_of(fossil, request.material)
  }

  claim if succeeds and ledger.collection.account(request.specimen) is some(fossil) {
    lists_missing(
      result.missing_for_leftovers, result.leftovers, fossil, ledger.consents, request, on,
    )
  }

  ledger.check_date(on)
  fossil = ledger.collection.individual(request.specimen)
  overdue = ledger.researchers.overdue(request.researcher, on)
  missing_consent =
    ledger.consents.missing(fossil.fragments, request.researcher, request.specimen, on)
  prove if not missing_consent.is_empty() {
    not is_current(ledger.consents, (missing_consent[0], request.researcher, request.specimen), on)
      and not has_consent(ledger, request.researcher, request.specimen, on)
  }

  room = bounds.available(fossil, ledger.caps, request.specimen, request.material, on)
  leftovers = find_leftovers(fossil, request.material)
  Assessment {
    can_proceed: missing_consent.is_empty() and overdue.is_empty() and request.mg <= room.mg,
    missing_consent,
    overdue,
    available_mg: room.mg,
    limited_by: room.cap,
    other_capped_materials: find_other_caps(ledger.caps, request),
    shortfall_mg: max(request.mg - room.mg, 0),
    leftovers_would_serve: leftovers.sum(leftover => leftover.mg) >= request.mg,
    missing_for_leftovers: find_missing(leftovers, fossil, ledger.consents, request, on),
    leftovers,
  }
}

// Writing a request's material in a way that's alike never changes the answer.
pub proof fn alike_materials_get_one_answer(
  ledger: Ledger,
  request: Request,
  material: Material,
  on: Date,
) {
  require are_alike(Str(material), Str(request.material))

  claim if assess(ledger, request, on) returns answer {
    assess(ledger, Request { ..request, material }, on) == answer
  }
}

// If an answer names no missing consent and no overdue report, any part of any leftover that it
// lists can be lent to that researcher on that day.
pub proof fn listed_leftovers_can_be_lent(ledger: Ledger, request: Request, loan: Loan, on: Date) {
  require loan.researcher == request.researcher
  require not ledger.samples.has(loan.sample), on <= loan.report_due

  claim if assess(ledger, request, on) returns answer
      and answer.missing_consent.is_empty()
      and answer.missing_for_leftovers.is_empty()
      and answer.overdue.is_empty()
      and any it in answer.leftovers { it.sample == loan.leftover and loan.mg <= it.mg } {
    admits(ledger, Entry { on, event: :loan(loan) })
  }

  // This step keeps the search short: a loan is checked against the sample's own specimen.
  prove if ledger.collection.account(request.specimen) is some(fossil) {
    every it in fossil.samples {
      ledger.samples.get(it.id)?.specimen == it.specimen
        and ledger.collection.account(it.specimen) == fossil
    }
  }
}

// In the order that summary.cap_allowances has them.
fn find_other_caps(caps: Caps, request: Request) -> List<Material> {
  claim lists_other_caps(result, caps, request)

  wanted = likeness(Str(request.material))
  caps.by_target
    .filter_map((_, cap) => if cap.specimen == request.specimen { cap.material } else { none })
    .filter(material => likeness(Str(material)) != wanted)
    .sorted_by(material => likeness(Str(material)))
}

fn find_leftovers(fossil: Individual, material: Material) -> List<Leftover> {
  claim lists_leftovers(result, fossil, material)
  claim result.sum(leftover => leftover.mg) == returned_of(fossil, material)

  wanted = likeness(Str(material))
  fossil.samples
    .filter(sample => sample.returned > 0 and likeness(Str(sample.material)) == wanted)
    .map(sample => Leftover { sample: sample.id, specimen: sample.specimen, mg: sample.returned })
    .sorted_by(leftover => (-leftover.mg, leftover.sample))
}

fn find_missing(
  leftovers: [Leftover],
  fossil: Individual,
  consents: Consents,
  request: Request,
  on: Date,
) -> List<MissingConsent> {
  claim lists_missing(result, leftovers, fossil, consents, request, on)

  // These are gathered once, as a skeleton may have many fragments and only a few custodians.
  required = fossil.custodians()
  sources = Set.of(leftovers.map(leftover => leftover.specimen)).keys().sorted()
  var missing = List<MissingConsent>()
  for at, specimen in sources {
    invariant every it in missing { not it.custodians.is_empty() }
    invariant every it in missing {
      it.specimen != request.specimen
        and sources.has(it.specimen)
        and every custodian in it.custodians {
          required.has(custodian)
            and not is_current(consents, (custodian, request.researcher, it.specimen), on)
        }
    }

    invariant every id in sources[..at] {
      every custodian in required {
        id == request.specimen
          or is_current(consents, (custodian, request.researcher, id), on)
          or any it in missing { it.specimen == id and it.custodians.has(custodian) }
      }
    }

    if specimen == request.specimen { continue }
    custodians = required.filter(it => not consents.covers((it, request.researcher, specimen), on))
    if not custodians.is_empty() { missing.push(MissingConsent { specimen, custodians }) }
  }

  missing
}
