// Runs random histories through the library and the model, and compares every answer.
import random { Rng }
import time { Date }
import ./events { Entry, Event, Specimen }
import ./helpers {
  cap, consent, consumed, custody, cut, day, extension, join, limit, loan, permit, researcher,
  results, returned, specimen, uncap, withdrawal, write_off,
}
import ./ledger { Ledger }
import ./model { Model }
import ./refusal { Refusal }
import ./requests { Assessment, Leftover, Request, assess }
import ./summary { allowances, cap_allowances, standings }
import ./values { Custodian, Material, Mg, PermitId, Researcher, SampleId, SpecimenId }

fn near(edit rng: Rng, on: Date, most_days: Int) -> Date {
  on.plus_days(rng.below(most_days + 2) - 1) else panic("the histories are short")
}

// One of two materials, each of which is written in several ways.
fn random_material(edit rng: Rng) -> Material {
  spellings = ["é-", "É-", "é\u{2013}", "É\u{2212}"]
  Material("{spellings[rng.below(spellings.size)]}{rng.below(2)}")
}

// One of a few names, which is now and then written in another way that's alike.
fn random_name(edit rng: Rng, prefix: Str, count: Int) -> Text {
  name = "{prefix}-{rng.below(count)}"
  match rng.below(60) {
    0 => name.upper_ascii()
    1 => name.replace("-", "\u{2010}")
    else => name
  }
}

// There are few names and masses, so that entries often collide or land exactly on a limit. Those
// for permits and samples move on as they get used.
fn random_event(edit rng: Rng, ledger: Ledger, on: Date) -> Event {
  specimen = SpecimenId(random_name(edit rng, "f", 4))
  name = Researcher(random_name(edit rng, "r", 2))
  custodian = Custodian("c{rng.below(2)}")
  custodians = [custodian, Custodian("c{rng.below(2)}")]
  material = random_material(edit rng)
  id = PermitId("p{ledger.permits.size - rng.below(4)}")
  sample = SampleId("s{ledger.samples.size - rng.below(4)}")
  new_sample = SampleId("s{ledger.samples.size - rng.below(8) / 7}")
  mg = Mg.units(500 * (1 + rng.below(3)))
  limit_mg = Mg(rng.below(30))
  expires = near(edit rng, on, 5)
  report_due = near(edit rng, expires, 3)
  part: Material? = if rng.below(3) == 0 { none } else { material }
  match rng.below(70) {
    0..=3 => researcher(name)
    4..=8 => :specimen(Specimen { id: specimen, limit_mg, custodians })
    9 => limit(specimen, limit_mg)
    10 => custody(specimen, custodians)
    11 => join(specimen, SpecimenId(random_name(edit rng, "f", 4)))
    12 => withdrawal(custodian, name, specimen)
    13 => write_off(specimen, mg, part)
    14..=27 => consent(custodian, name, specimen, until: near(edit rng, on, 30))
    28..=37 => permit(id, mg * 3, specimen, material, name, expires, report_due)
    38..=46 => cut(id, new_sample, mg + 0.5)
    47..=49 => consumed(sample, mg)
    50..=54 => returned(sample, mg)
    55..=58 => loan(sample, new_sample, mg, name, report_due)
    59 => results(sample)
    60..=61 => cap(specimen, part, Mg.units(500 * rng.below(30)))
    62..=65 => extension(id, expires, report_due)
    66..=67 => extension(id, expires)
    else => uncap(specimen, part)
  }
}

// A loan of each leftover is refused for just the reason that the answer gives, if it gives one.
fn try_loans(ledger: Ledger, request: Request, answer: Assessment, on: Date) {
  for Leftover { sample, specimen, mg } in answer.leftovers {
    missing = if specimen == request.specimen {
      answer.missing_consent
    } else {
      answer.missing_for_leftovers.first_where(it => it.specimen == specimen)?.custodians else []
    }

    entry = Entry { on, event: loan(sample, "new", mg, request.researcher, report_due: on) }
    var trial = copy ledger
    if not answer.overdue.is_empty() {
      expect trial.record(entry) fails :reports_overdue(_)
    } else if not missing.is_empty() {
      expect trial.record(entry) fails Refusal.consent_missing(missing)
    } else {
      expect trial.record(entry) succeeds
    }
  }
}

// A permit may have all that the answer calls available. One for a microgram more is refused, in
// the name of the bound that the answer gives.
fn try_permits(ledger: Ledger, request: Request, answer: Assessment, on: Date) {
  if not (answer.missing_consent.is_empty() and answer.overdue.is_empty()) { return }

  Request { researcher, specimen, material, .. } = request
  mg = answer.available_mg
  over = permit("new", mg + 0.001, specimen, material, researcher, expires: on, report_due: on)
  refusal = if answer.limited_by is some(it) {
    Refusal.permit_over_cap(it, mg)
  } else {
    :permit_over_limit(mg)
  }

  var trial = copy ledger
  expect trial.record(Entry { on, event: over }) fails refusal
  if mg > 0 {
    all_of_it = permit("new", mg, specimen, material, researcher, expires: on, report_due: on)
    expect trial.record(Entry { on, event: all_of_it }) succeeds
  }
}

fn compare_answers(edit rng: Rng, ledger: Ledger, model: Model, on: Date) {
  specimens = model.specimens()
  expected = specimens.map(id => model.allowance(id, on)).sorted_by(it => it.specimens)
  expect allowances(ledger, on) == expected.chunks_by(it => it.specimens[0]).map(same => same[0])

  expect cap_allowances(ledger, on).sorted_by(it => it.cap.label())
    == model.cap_allowances(on).sorted_by(it => it.cap.label())

  names = model.researchers().sorted()
  expect standings(ledger, on).map(it => (it.researcher, it.overdue))
    == names.map(name => (name, model.overdue(name, on)))

  request = Request {
    researcher: rng.choice(names) else return,
    specimen: rng.choice(specimens) else return,
    material: random_material(edit rng),
    mg: Mg.units(500 * (1 + rng.below(6))),
  }

  answer = assess(ledger, request, on)
  try_loans(ledger, request, answer, on)
  try_permits(ledger, request, answer, on)
  expect answer == model.assess(request, on)
}

// Returns the entries that were accepted.
fn compare_history(seed: u64) -> List<Entry> {
  var rng = random.new(seed), ledger = Ledger(), model = Model {}, on = day(1)
  for _ in 0..500 {
    if rng.below(15) == 0 { on = near(edit rng, ledger.latest else on, 2) }
    entry = Entry { on, event: random_event(edit rng, ledger, on) }
    is_accepted = {
      ledger.record(entry)
      true
    } catch _ {
      false
    }

    expect is_accepted == model.accepts(entry)
    if not is_accepted { continue }
    model.log.push(entry)
    compare_answers(edit rng, ledger, model, on.plus_days(rng.below(3)) else on)
  }

  model.log
}

test "the library agrees with the model on histories that have every kind of entry" {
  set_time_limit(480s)
  entries = List.filled_by(200, seed => u64(seed)).flat_map(compare_history)

  // Loans need the most to have gone before them, so they show that the histories go deep.
  expect entries.count(entry => entry.event is :loan(_)) >= 50
  expect entries.count(entry => entry.event is :join(_)) >= 50
  expect entries.count(entry => entry.event is :results(_)) >= 50
  expect entries.count(entry => entry.event is :uncap(_)) >= 50
  expect entries.count(entry => entry.event is :extension(_)) >= 50
}

// One researcher's permits are cut, extended and reported on, and their leftovers are lent.
fn reporting_event(edit rng: Rng, ledger: Ledger, on: Date) -> Event {
  id = PermitId("p{rng.below(3)}")
  sample = SampleId("s{ledger.samples.size - rng.below(6)}")
  new_sample = SampleId("s{ledger.samples.size}")
  expires = near(edit rng, on, 6)
  report_due = near(edit rng, expires, 2)
  match rng.below(12) {
    0..=1 => permit(id, 10, expires: expires, report_due: report_due)
    2..=4 => extension(id, expires, report_due)
    5..=7 => cut(id, new_sample, 1)
    8 => returned(sample, 1)
    9 => loan(sample, new_sample, 1, report_due: report_due)
    else => results(sample)
  }
}

// The histories above seldom keep a permit in force past a report date.
test "a cut is refused for just the overdue samples of its own permit, in the order they were cut" {
  var held_up = 0, cut_while_overdue = 0
  for seed in 0..100 {
    var rng = random.new(u64(seed)), ledger = Ledger(), model = Model {}
    events = [researcher("ada"), specimen("jaw", 100), consent("museum")]
    for event in events { model.log.push(Entry { on: day(1), event }) }
    for entry in model.log { ledger.record(entry) }

    for step in 0..120 {
      on = day(1 + step / 8)
      entry = Entry { on, event: reporting_event(edit rng, ledger, on) }
      overdue = model.overdue("ada", on)
      late = overdue
        .filter(it => entry.event is :cut(cut) and it.permit == cut.permit)
        .map(it => it.sample)
      if not late.is_empty() {
        expect ledger.record(entry) fails Refusal.reports_overdue(late)
        held_up += 1
      } else if model.accepts(entry) {
        expect ledger.record(entry) succeeds
        model.log.push(entry)
        if entry.event is :cut(_) and not overdue.is_empty() { cut_while_overdue += 1 }
      } else {
        expect ledger.record(entry) fails _
      }
    }
  }

  expect held_up >= 50 and cut_while_overdue >= 50
}
