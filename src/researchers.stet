// The researchers, and the reports that each of them still owes.
import time { Date }
import ./refusal { Refusal }
import ./values { Likeness, PermitId, Researcher, SampleId, are_alike, likeness }

// `permit` is the one that the sample was cut under, or none if it was lent.
pub data Report { sample: SampleId, due: Date, permit: PermitId? }

pub type Researchers {
  pub readonly owed: Map<Researcher, List<Report>>,
  // How each researcher's name was spelled when it was entered.
  spellings: Map<Likeness, Researcher>,
  // The earliest report date that any of a permit's samples has had. Until it passes, a cut needn't
  // look through all that its researcher owes.
  earliest_due: Map<PermitId, Date>,
}
  // Nobody is on record under two names that are alike.
  claim every a, _ in @owed {
    every b, _ in @owed { a == b or not are_alike(Str(a), Str(b)) }
  }

  claim every name, _ in @owed { @spellings.get(likeness(Str(name))) == name }
  claim every key, name in @spellings { @owed.has(name) and likeness(Str(name)) == key }
  claim every _, reports in @owed {
    every report in reports {
      if report.permit is some(id) { @earliest_due.get(id) is some(day) and day <= report.due }
    }
  }

pub fn Researchers.new() -> Researchers {
  Researchers { owed: Map(), spellings: Map(), earliest_due: Map() }
}

pub fn Researchers.enroll(edit self, name: Researcher) {
  // Enrolling again can't wipe out what someone owes, or get them past a block.
  claim fails == any earlier, _ in old @owed { are_alike(Str(earlier), Str(name)) }
  claim if fails { identical(self, old self) }

  if @owed.has(name) { fail Refusal.name_taken(Text(name)) }
  key = likeness(Str(name))
  if @spellings.get(key) is some(earlier) { fail Refusal.name_too_like(Text(name), Text(earlier)) }
  @spellings[key] = name
  @owed[name] = []
}

// An unknown name is never taken for a newcomer, or a misspelling would get past a block.
pub fn Researchers.check_enrolled(self, name: Researcher) {
  if not @owed.has(name) { fail Refusal.unknown_researcher(name) }
}

pub fn Researchers.expect_report(edit self, name: Researcher, take report: Report) {
  require @owed.has(name)
  claim @owed[name] == (old @owed)[name] + [report]
  claim every other: Researcher { other == name or @owed.get(other) == (old @owed).get(other) }

  if report.permit is some(id) {
    edit earliest = @earliest_due.get_or_insert(id, report.due)
    if report.due < earliest { earliest = report.due }
  }

  @owed[name].push(report)
}

// Further results for a sample that has been reported on are welcome, and change nothing.
pub fn Researchers.receive_results(edit self, name: Researcher, sample: SampleId) {
  require @owed.has(name)
  claim @owed[name] == (old @owed)[name].filter(report => report.sample != sample)
  claim every other: Researcher { other == name or @owed.get(other) == (old @owed).get(other) }

  @owed[name].retain(report => report.sample != sample)
}

pub spec fn overdue_reports(owed: [Report], on: Date) -> [Report] { owed.filter(it => on > it.due) }

// The reports that block a researcher on a day, in the order that the samples were taken.
pub fn Researchers.overdue(self, name: Researcher, on: Date) -> List<Report> {
  claim succeeds == @owed.has(name)
  claim if succeeds { result == overdue_reports(@owed[name], on) }

  @check_enrolled(name)
  @owed[name].filter(report => report.due < on)
}

// Those of them that are for samples cut under one permit.
pub fn Researchers.overdue_under(
  self,
  name: Researcher,
  permit: PermitId,
  on: Date,
) -> List<SampleId> {
  claim succeeds == @owed.has(name)
  claim if succeeds {
    result.is_empty() == every report in @owed[name] { report.permit != permit or on <= report.due }
  }

  @check_enrolled(name)
  earliest = @earliest_due.get(permit) else return []
  if on <= earliest { return [] }
  @owed[name].filter(it => it.due < on and it.permit == permit).map(it => it.sample)
}
