// Histories that are longer, or whose masses are larger, than the random ones. The claims only
// cover calls that return, so it's these tests that would find an overflow.
import random { Rng }
import ./events { Event }
import ./helpers {
  cap, consent, consumed, custody, cut, day, extension, institute, join, limit, permit, record,
  returned, withdrawal, write_off,
}
import ./ledger { Ledger }
import ./requests { Request, assess }
import ./summary { allowances, cap_allowances, standings }
import ./values { Material, Mg, PermitId, SampleId, SpecimenId }

// The museum has both specimens, and has agreed to Ada's sampling either.
fn open_institute() -> Ledger {
  var ledger = institute()
  ids: List<SpecimenId> = ["jaw", "tooth"]
  for specimen in ids {
    record(edit ledger, 1, custody(specimen, ["museum"]))
    record(edit ledger, 1, consent("museum", "ada", specimen))
  }

  ledger
}

test "a join, a withdrawal and a report all count after thousands of samples" {
  var ledger = open_institute()
  record(edit ledger, 2, permit("jaw", 20, "jaw"))
  record(edit ledger, 2, permit("tooth", 20, "tooth"))
  for number in 0..3000 {
    id: PermitId = if number % 2 == 0 { "jaw" } else { "tooth" }
    record(edit ledger, 2, cut(id, SampleId("s{number}"), 0.01))
  }

  record(edit ledger, 3, join("jaw", "tooth"))
  record(edit ledger, 3, withdrawal("museum", "ada", "tooth"))
  expect allowances(ledger, day(3)).map(it => (it.held_mg, it.reserved_mg, it.available_mg))
    == [(30, 10, 40)]
  expect record(edit ledger, 3, cut("tooth", "last", 1)) fails :consent_missing(["museum"])
  expect standings(ledger, day(21)).map(it => it.overdue.size) == [3000, 0]
}

fn huge_event(edit rng: Rng, ledger: Ledger) -> Event {
  most = Int.max_value()
  units = [1, most / 2, most / 2 + 1, most - 1, most]
  mg = Mg.units(units[rng.below(units.size)])
  specimen: SpecimenId = if rng.below(2) == 0 { "jaw" } else { "tooth" }
  sample = SampleId("s{rng.below(ledger.samples.size + 1)}")
  material: Material? = if rng.below(2) == 0 { none } else { "bone" }
  match rng.below(14) {
    0..=1 => limit(specimen, mg)
    2..=4 => permit(PermitId("p{ledger.permits.size}"), mg, specimen)
    5..=7 => cut(PermitId("p{rng.below(ledger.permits.size + 1)}"), sample, mg)
    8 => consumed(sample, mg)
    9 => returned(sample, mg)
    10 => write_off(specimen, mg, material)
    11..=12 => cap(specimen, material, mg)
    else => join("jaw", "tooth")
  }
}

test "a late extension can't make the totals overflow" {
  most = Mg.units(Int.max_value())
  var ledger = open_institute()
  record(edit ledger, 2, limit("jaw", most))
  record(edit ledger, 2, permit("p1", most))
  record(edit ledger, 10, extension("p1", day(11)))
  record(edit ledger, 12, write_off("jaw", most))
  expect record(edit ledger, 12, extension("p1", day(15))) fails :permit_over_limit(0)
}

test "no total overflows, however large the masses are" {
  var huge_samples = 0, huge_joins = 0
  for seed in 0..1000 {
    var rng = random.new(u64(seed)), ledger = open_institute()

    // The permits expire on the 10th, so the last entries come after that.
    for step in 0..40 {
      on = 1 + step / 3
      event = huge_event(edit rng, ledger)
      record(edit ledger, on, event) catch _ { continue }
      rows = allowances(ledger, day(on))
      request = Request {
        researcher: "ada",
        specimen: "jaw",
        material: "bone",
        mg: Mg.units(Int.max_value()),
      }

      jaw_caps = cap_allowances(ledger, day(on)).filter(it => it.cap.specimen == "jaw")
      expect assess(ledger, request, day(on)).available_mg
        == (jaw_caps.last()?.available_mg else rows[0].available_mg)
      if event is :cut(cut) and cut.mg > 1 { huge_samples += 1 }
      if event is :join(_) and rows[0].excess_mg > 1 { huge_joins += 1 }
    }
  }

  expect huge_samples >= 30 and huge_joins >= 30
}
