// Words the library's answers for the command's user.
import unicode
import ./requests { Assessment }
import ./researchers { Report }
import ./summary { Allowance, CapAllowance, Standing }
import ./values { SpecimenId, listed, milligrams }

// The most that a table's first column may take, which is half of a plain terminal.
const max_label_columns = 40

pub fn status(allowances: [Allowance], caps: [CapAllowance], standings: [Standing]) -> Text {
  var fossils: List<List<Text>> = [
    ["Fossil (mg)", "Limit", "Consumed", "Held", "Returned", "Reserved", "Available"],
  ]
  for allowance in allowances { fossils.push(allowance_row(allowance)) }

  var researchers: List<List<Text>> = [["Researcher", "May apply"]]
  for standing in standings {
    verdict = if standing.may_apply { "yes" } else { "no, overdue: {reports(standing.overdue)}" }
    researchers.push([Text(standing.researcher), verdict])
  }

  labeled_table(fossils, [:left, :right, :right, :right, :right, :right, :right])
    + "\n"
    + (if caps.is_empty() { "" } else { cap_table(caps) + "\n" })
    + labeled_table(researchers, [])
}

pub fn assessment(answer: Assessment, specimen: SpecimenId) -> Text {
  var text = if answer.can_proceed {
    "The request can proceed.\n"
  } else {
    "The request can't proceed.\n"
  }

  text += "Available: {milligrams(answer.available_mg)}"
  if answer.shortfall_mg > 0 { text += ", which is {milligrams(answer.shortfall_mg)} short" }
  text += "\n"
  if answer.limited_by is some(cap) { text += "Limited by the cap on {cap.label()}\n" }
  if not answer.other_capped_materials.is_empty() {
    text += "Other materials capped on {specimen}: {listed(answer.other_capped_materials)}\n"
  }

  if not answer.missing_consent.is_empty() {
    text += "Consent missing: {listed(answer.missing_consent)}\n"
  }

  if not answer.overdue.is_empty() { text += "Reports overdue: {reports(answer.overdue)}\n" }
  if answer.leftovers.is_empty() { return text + "Leftovers: none of that material\n" }

  verdict = if answer.leftovers_would_serve { "would serve" } else { "wouldn't be enough" }
  leftovers = answer.leftovers.map(it => "{milligrams(it.mg)} of {it.sample} (from {it.specimen})")
  text += "Leftovers {verdict}: {leftovers.join(", ")}\n"
  for it in answer.missing_for_leftovers {
    text += "Consent missing for leftovers from {it.specimen}: {listed(it.custodians)}\n"
  }

  text
}

// Each row begins with its label. One that's too wide goes on a line of its own, above the rest of
// its row, since every other row would have to be padded to match it.
fn labeled_table(rows: [List<Text>], alignments: [unicode.Align]) -> Text {
  var narrowed = copy rows
  for edit row in narrowed {
    if is_too_wide(row[0]) { row[0] = "" }
  }

  var text = ""
  for at, line in unicode.format_table(narrowed, alignments).lines() {
    if is_too_wide(rows[at][0]) { text += "{rows[at][0]}\n" }
    text += "{line}\n"
  }

  text
}

fn is_too_wide(label: Str) -> Bool { unicode.display_width(label) > max_label_columns }

fn allowance_row(it: Allowance) -> List<Text> {
  var row: List<Text> = [it.specimens.map(id => Text(id)).join(" + ")]
  for mass in [
    it.limit_mg,
    it.consumed_mg,
    it.held_mg,
    it.returned_mg,
    it.reserved_mg,
    it.available_mg,
  ] {
    row.push(mass.text())
  }

  if it.excess_mg > 0 { row.push("over the limit by {milligrams(it.excess_mg)}") }
  row
}

fn cap_table(caps: [CapAllowance]) -> Text {
  var rows: List<List<Text>> = [["Cap (mg)", "Limit", "Sampled", "Reserved", "Available"]]
  for it in caps { rows.push(cap_row(it)) }
  labeled_table(rows, [:left, :right, :right, :right, :right])
}

fn cap_row(it: CapAllowance) -> List<Text> {
  var row: List<Text> = [it.cap.label()]
  for mass in [it.cap.limit_mg, it.sampled_mg, it.reserved_mg, it.available_mg] {
    row.push(mass.text())
  }

  if it.excess_mg > 0 { row.push("over the cap by {milligrams(it.excess_mg)}") }
  row
}

fn reports(overdue: [Report]) -> Text { overdue.map(it => "{it.sample} (due {it.due})").join(", ") }
