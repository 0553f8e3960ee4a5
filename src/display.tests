import random { Rng }
import ./events { Cap }
import ./helpers { cap, day, institute, join, record, uncap }
import ./requests { Request, assess }
import ./summary { cap_allowances }
import ./values { Material, Mg, Researcher }

// Most lists and names are short, and a few are very long.
fn uneven_size(edit rng: Rng) -> Int {
  1 + rng.below(if rng.below(6) == 0 { 300 } else { 12 })
}

fn random_name(edit rng: Rng) -> Text {
  letters = ["x", "é", "骨"]
  letters[rng.below(letters.size)].repeat(uneven_size(edit rng))
}

fn random_allowance(edit rng: Rng) -> Allowance {
  count = if rng.below(2) == 0 { 1 } else { uneven_size(edit rng) }
  Allowance {
    specimens: List.filled_by(count, _ => SpecimenId(random_name(edit rng))),
    limit_mg: Mg(rng.below(100_000)),
    consumed_mg: Mg(rng.below(1000)),
    held_mg: Mg(rng.below(1000)),
    returned_mg: Mg(rng.below(1000)),
    reserved_mg: Mg(rng.below(1000)),
    available_mg: Mg(rng.below(1000)),
    excess_mg: 0,
  }
}

fn random_standing(edit rng: Rng) -> Standing {
  count = if rng.below(2) == 0 { 0 } else { uneven_size(edit rng) }
  Standing {
    researcher: Researcher(random_name(edit rng)),
    may_apply: count == 0,
    overdue: List.filled(count, Report { sample: "s", due: day(1), permit: none }),
  }
}

// All that a reader should find, with single spaces between the words.
fn contents(allowances: [Allowance], standings: [Standing]) -> Text {
  var text = "Fossil (mg) Limit Consumed Held Returned Reserved Available"
  for it in allowances {
    text += " " + it.specimens.map(id => Text(id)).join(" + ")
    text += " {it.limit_mg} {it.consumed_mg} {it.held_mg} {it.returned_mg}"
    text += " {it.reserved_mg} {it.available_mg}"
  }

  text += " Researcher May apply"
  for it in standings {
    late = it.overdue.map(report => "{report.sample} (due {report.due})").join(", ")
    text += " {it.researcher} " + if it.may_apply { "yes" } else { "no, overdue: {late}" }
  }

  text
}

test "status says everything, in line and with little padding, however uneven its rows are" {
  for seed in 0..200 {
    var rng = random.new(u64(seed))
    allowances = List.filled_by(rng.below(6), _ => random_allowance(edit rng))
    standings = List.filled_by(rng.below(6), _ => random_standing(edit rng))
    text = status(allowances, [], standings)
    expect text.words().list().join(" ") == contents(allowances, standings)

    // Each fossil's figures end under the last heading.
    lines = text.lines()
    expect lines.filter(line => line.ends_with(".000")).map(unicode.display_width)
      == List.filled(allowances.size, unicode.display_width(lines[0]))

    // No row pays for the length of another.
    expect lines.all(line => not line.contains(" ".repeat(60)))
  }
}

test "a cap's label that's too wide has a line of its own" {
  cap = Cap { specimen: "jaw", material: "enamel from the crown of the third molar", limit_mg: 5 }
  row = CapAllowance { cap, sampled_mg: 1, reserved_mg: 0, available_mg: 4, excess_mg: 0 }
  expect cap_table([row]) == """
    Cap (mg)  Limit  Sampled  Reserved  Available
    jaw (enamel from the crown of the third molar)
              5.000    1.000     0.000      4.000

    """
}

// A few materials, which capitals and dashes would put in another order if they weren't folded.
const spellings: List<List<Material>> = [
  ["bone", "Bone"],
  ["bone-ash", "bone\u{2013}ash"],
  ["bones", "BONES"],
  ["dentine", "Dentine"],
  ["émail", "Émail"],
]

fn random_material(edit rng: Rng) -> Material { spellings[rng.below(spellings.size)][rng.below(2)] }

test "an answer names the other materials that status shows capped on its specimen, in that order" {
  for seed in 0..200 {
    var rng = random.new(u64(seed)), ledger = institute()
    record(edit ledger, 1, join("jaw", "tooth"))
    for _ in 0..rng.below(20) {
      specimen: SpecimenId = if rng.below(2) == 0 { "jaw" } else { "tooth" }
      material = random_material(edit rng)
      record(edit ledger, 1, cap(specimen, material, Mg(rng.below(200))))
      if rng.below(4) == 0 { record(edit ledger, 1, uncap(specimen, material)) }
    }

    rows = cap_table(cap_allowances(ledger, day(1)))
    capped = rows.lines().filter_map(row => Material((try row.strip_prefix("jaw (")).cut(')').0))
    for alike in spellings {
      request = Request { researcher: "ada", specimen: "jaw", material: alike[rng.below(2)], mg: 1 }
      others = capped.filter(it => not alike.has(it))
      lines = assessment(assess(ledger, request, day(1)), "jaw").lines().map(line => Text(line))
      expect lines.filter_map(line => copy try line.strip_prefix("Other materials capped on jaw: "))
        == if others.is_empty() { [] } else { [listed(others)] }
    }
  }
}
