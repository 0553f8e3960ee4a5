// What an accepted entry does to a ledger, and what it leaves alone. Ledger.record is proved to do
// just this. None of it is compiled, and it mustn't call the code that makes these changes.
import time { Date }
import ./consents { Scope }
import ./events { Event }
import ./ledger { Ledger, Terms }
import ./researchers { Report }
import ./values { PermitId, Researcher, SampleId }

// The last day of a consent, or none if it was never given or has been withdrawn.
pub spec fn consent_after(before: Ledger, event: Event, scope: Scope) -> Date? {
  match event {
    :consent(it) if (it.custodian, it.researcher, it.specimen) == scope => it.until
    :withdrawal(it) if (it.custodian, it.researcher, it.specimen) == scope => none
    else => before.consents.last_days.get(scope)
  }
}

pub spec fn permit_after(before: Ledger, event: Event, id: PermitId) -> Terms? {
  if event is :permit(it) and it.id == id {
    Terms { researcher: it.researcher, specimen: it.specimen, report_due: it.report_due }
  } else {
    before.permits.get(id)
  }
}

// A cut's sample is on its permit's terms. A loan's is of the specimen that the leftover came from.
pub spec fn sample_after(before: Ledger, event: Event, id: SampleId) -> Terms? {
  match event {
    :cut(it) if it.sample == id => before.permits.get(it.permit)
    :loan(it) if it.sample == id => Terms {
      researcher: it.researcher,
      specimen: (try before.samples.get(it.leftover)).specimen,
      report_due: it.report_due,
    }
    else => before.samples.get(id)
  }
}

// The reports that an enrolled researcher owes. Each new sample adds one, and only its results
// take it away.
pub spec fn reports_after(before: Ledger, event: Event, name: Researcher) -> [Report] {
  owed = before.researchers.owed.get(name) else []
  match event {
    :cut(it) if before.permits.get(it.permit) is some(terms) and terms.researcher == name =>
      owed + [Report { sample: it.sample, due: terms.report_due }]
    :loan(it) if it.researcher == name => owed + [Report { sample: it.sample, due: it.report_due }]
    :results(it) if before.samples.get(it.sample) is some(terms) and terms.researcher == name =>
      owed.filter(report => report.sample != it.sample)
    else => owed
  }
}
