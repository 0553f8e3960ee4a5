import time { Date }
import ./events {
  Cap, Consent, Cut, Enrollment, Entry, Event, Extension, Part, Permit, Specimen, Uncap,
}
import ./ledger { Ledger }
import ./values { Custodian, Mass, Material, PermitId, Portion, Researcher, SpecimenId }

// A day of January 2026.
pub fn day(number: Int) -> Date { Date.of(2026, 1, number) else panic("January has 31 days") }

// Ada's permit for bone, which expires on the 10th, with results due on the 20th.
pub fn permit(id: PermitId, mg: Portion, specimen: SpecimenId = "jaw") -> Permit {
  Permit {
    id,
    researcher: "ada",
    specimen,
    material: "bone",
    mg,
    expires: day(10),
    report_due: day(20),
  }
}

pub fn extension(id: PermitId, expires: Int, report_due: Int? = none) -> Event {
  :extension(Extension { permit: id, expires: day(expires), report_due: report_due.map(day) })
}

// A consent that lasts through the 30th.
pub fn consent(
  custodian: Custodian,
  researcher: Researcher = "ada",
  specimen: SpecimenId = "jaw",
) -> Event {
  :consent(Consent { custodian, researcher, specimen, until: day(30) })
}

pub fn cap(specimen: SpecimenId, material: Material?, limit_mg: Mass) -> Event {
  :cap(Cap { specimen, material, limit_mg })
}

pub fn uncap(specimen: SpecimenId, material: Material?) -> Event {
  :uncap(Uncap { specimen, material })
}

pub fn record(edit ledger: Ledger, on: Int, event: Event) {
  ledger.record(Entry { on: day(on), event })
}

// The museum has the jaw and has agreed to Ada's sampling it. The elders have the tooth.
pub fn institute() -> Ledger {
  var ledger = Ledger()
  record(edit ledger, 1, :researcher(Enrollment { id: "ada" }))
  record(edit ledger, 1, :researcher(Enrollment { id: "bo" }))
  record(edit ledger, 1, :specimen(Specimen { id: "jaw", limit_mg: 100, custodians: ["museum"] }))
  record(edit ledger, 1, :specimen(Specimen { id: "tooth", limit_mg: 80, custodians: ["elders"] }))
  record(edit ledger, 1, consent("museum"))
  ledger
}

// By the 3rd, Ada has cut 50 mg of her 60 as s1, consumed 30 mg of it and returned 15 mg.
pub fn after_sampling() -> Ledger {
  var ledger = institute()
  record(edit ledger, 2, :permit(permit("p1", 60)))
  record(edit ledger, 2, :cut(Cut { permit: "p1", sample: "s1", mg: 50 }))
  record(edit ledger, 3, :consumed(Part { sample: "s1", mg: 30 }))
  record(edit ledger, 3, :returned(Part { sample: "s1", mg: 15 }))
  ledger
}
