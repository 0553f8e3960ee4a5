import ./helpers { day }

fn with_ada_owing() -> Researchers {
  var researchers = Researchers()
  researchers.enroll("ada")
  researchers.expect_report("ada", Report { sample: "s1", due: day(20), permit: "p1" })
  researchers.expect_report("ada", Report { sample: "s2", due: day(25), permit: none })
  researchers
}

fn Researchers.late_samples(self, on: Date) -> List<SampleId> {
  @overdue("ada", on).map(report => report.sample)
}

test "a report is overdue from the day after it's due" {
  researchers = with_ada_owing()
  expect researchers.late_samples(day(20)).is_empty()
  expect researchers.late_samples(day(21)) == ["s1"]
  expect researchers.late_samples(day(26)) == ["s1", "s2"]
}

test "results clear only their own sample" {
  var researchers = with_ada_owing()
  researchers.receive_results("ada", "s1")
  researchers.receive_results("ada", "s1")
  expect researchers.late_samples(day(26)) == ["s2"]
}

test "a block can't be escaped by enrolling again or by another spelling" {
  var researchers = with_ada_owing()
  expect researchers.enroll("ada") fails :name_taken("ada")
  expect researchers.overdue("Ada", day(26)) fails :unknown_researcher("Ada")
}
