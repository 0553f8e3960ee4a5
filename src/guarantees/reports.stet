// What a researcher owes, and what being late stops.
part of guarantees

// No permit, extension or loan goes to a researcher who has an overdue report.
pub proof fn an_overdue_researcher_is_blocked(ledger: Ledger, entry: Entry) {
  require admits(ledger, entry)

  claim if entry.event is :permit(permit) { may_apply(ledger, permit.researcher, entry.on) }
  claim if entry.event is :loan(loan) { may_apply(ledger, loan.researcher, entry.on) }
  claim if entry.event is :extension(extension) {
    ledger.permits.get(extension.permit) is some(terms)
      and may_apply(ledger, terms.researcher, entry.on)
  }
}

// The report date that a cut's or a loan's sample is given.
spec fn given_due(before: Ledger, event: Event) -> Date? {
  match event {
    :cut(cut) => permit_of(before, cut.permit)?.report_due
    :loan(loan) => loan.report_due
    else => none
  }
}

// Whoever is given a sample can't apply after its report is due, until the results come.
pub proof fn a_new_sample_owes_a_report(
  before: Ledger,
  entry: Entry,
  after: Ledger,
  id: SampleId,
  day: Date,
) {
  require admits(before, entry), applies(before, entry.event, after), not before.samples.has(id)

  claim if after.samples.get(id) is some(terms) {
    given_due(before, entry.event) is some(due)
      and if day > due { not may_apply(after, terms.researcher, day) }
  }

  if entry.event is :cut(cut) { a_cut_awaits_its_report(before, cut, entry.on, after) }
}

// Nothing but its own results gets a researcher out of a report, and they always do.
pub proof fn only_results_clear_a_report(
  before: Ledger,
  event: Event,
  after: Ledger,
  name: Researcher,
  report: Report,
) {
  require applies(before, event, after)
  require before.researchers.owed.get(name) is some(reports) and reports.has(report)

  claim after.researchers.owed.get(name) is some(owed)
    and owed.has(report) == not (event is :results(it) and it.sample == report.sample)
}

// The report is for a sample that was cut under a permit, whose researcher still owes it.
spec fn is_awaited(ledger: Ledger, report: Report) -> Bool {
  report.permit is some(id)
    and ledger.permits.get(id) is some(terms)
    and ledger.researchers.owed.get(terms.researcher) is some(reports)
    and reports.has(report)
}

// Nobody goes on cutting under a permit while its results are late, whatever has happened to the
// permit since. That takes three steps. First, every cut leaves a report awaited under its permit.
pub proof fn a_cut_awaits_its_report(before: Ledger, cut: Cut, on: Date, after: Ledger) {
  require admits(before, Entry { on, event: :cut(cut) }), applies(before, :cut(cut), after)

  claim permit_of(before, cut.permit) is some(permit)
    and is_awaited(after, Report { sample: cut.sample, due: permit.report_due, permit: cut.permit })
}

// It's then awaited, by the same day, until its own results come.
pub proof fn a_report_stays_awaited(before: Ledger, entry: Entry, after: Ledger, report: Report) {
  require admits(before, entry), applies(before, entry.event, after), is_awaited(before, report)

  claim is_awaited(after, report)
    == not (entry.event is :results(it) and it.sample == report.sample)
}

// And after that day, no cut under the permit is accepted.
pub proof fn no_cut_while_a_report_is_late(ledger: Ledger, report: Report, cut: Cut, on: Date) {
  require is_awaited(ledger, report), report.permit == cut.permit, on > report.due

  claim not admits(ledger, Entry { on, event: :cut(cut) })
}
