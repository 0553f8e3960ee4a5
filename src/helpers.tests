// How every test writes a history. There's a function for each kind of entry, and `record` adds one
// to a ledger.
//
// What a call leaves out is as it is in `institute`: Ada samples the jaw's bone in January 2026.
import time { Date }
import ./events {
  Cap, Consent, Custody, Cut, Enrollment, Entry, Event, Extension, Join, Limit, Loan, Part, Permit,
  Results, Specimen, Uncap, Withdrawal, WriteOff,
}
import ./ledger { Ledger }
import ./values {
  Custodian, Custodians, Mass, Material, PermitId, Portion, Researcher, SampleId, SpecimenId,
}

// A day of January 2026.
pub fn day(number: Int) -> Date { Date.of(2026, 1, number) else panic("January has 31 days") }

pub fn researcher(id: Researcher) -> Event { :researcher(Enrollment { id }) }

pub fn specimen(id: SpecimenId, limit_mg: Mass, custodian: Custodian = "museum") -> Event {
  :specimen(Specimen { id, limit_mg, custodians: [custodian] })
}

pub fn limit(specimen: SpecimenId, limit_mg: Mass) -> Event { :limit(Limit { specimen, limit_mg }) }

pub fn cap(specimen: SpecimenId, material: Material?, limit_mg: Mass) -> Event {
  :cap(Cap { specimen, material, limit_mg })
}

pub fn uncap(specimen: SpecimenId, material: Material?) -> Event {
  :uncap(Uncap { specimen, material })
}

pub fn custody(specimen: SpecimenId, custodians: Custodians) -> Event {
  :custody(Custody { specimen, custodians })
}

pub fn join(specimen: SpecimenId, other: SpecimenId) -> Event { :join(Join { specimen, other }) }

pub fn consent(
  custodian: Custodian,
  researcher: Researcher = "ada",
  specimen: SpecimenId = "jaw",
  until: Date = day(30),
) -> Event {
  :consent(Consent { custodian, researcher, specimen, until })
}

pub fn withdrawal(custodian: Custodian, researcher: Researcher, specimen: SpecimenId) -> Event {
  :withdrawal(Withdrawal { custodian, researcher, specimen })
}

pub fn permit(
  id: PermitId,
  mg: Portion,
  specimen: SpecimenId = "jaw",
  material: Material = "bone",
  researcher: Researcher = "ada",
  expires: Date = day(10),
  report_due: Date = day(20),
) -> Event {
  :permit(Permit { id, researcher, specimen, material, mg, expires, report_due })
}

pub fn extension(permit: PermitId, expires: Date, report_due: Date? = none) -> Event {
  :extension(Extension { permit, expires, report_due })
}

pub fn cut(permit: PermitId, sample: SampleId, mg: Portion) -> Event {
  :cut(Cut { permit, sample, mg })
}

pub fn consumed(sample: SampleId, mg: Portion) -> Event { :consumed(Part { sample, mg }) }
pub fn returned(sample: SampleId, mg: Portion) -> Event { :returned(Part { sample, mg }) }

pub fn loan(
  leftover: SampleId,
  sample: SampleId,
  mg: Portion,
  researcher: Researcher = "ada",
  report_due: Date = day(25),
) -> Event {
  :loan(Loan { leftover, sample, researcher, mg, report_due })
}

pub fn results(sample: SampleId) -> Event { :results(Results { sample }) }

pub fn write_off(specimen: SpecimenId, mg: Portion, material: Material? = none) -> Event {
  :write_off(WriteOff { specimen, material, mg })
}

pub fn record(edit ledger: Ledger, on: Int, event: Event) {
  ledger.record(Entry { on: day(on), event })
}

// The museum has the jaw and has agreed to Ada's sampling it. The elders have the tooth.
pub fn institute() -> Ledger {
  var ledger = Ledger()
  record(edit ledger, 1, researcher("ada"))
  record(edit ledger, 1, researcher("bo"))
  record(edit ledger, 1, specimen("jaw", 100))
  record(edit ledger, 1, specimen("tooth", 80, "elders"))
  record(edit ledger, 1, consent("museum"))
  ledger
}

// By the 3rd, Ada has cut 50 mg of her 60 as s1, consumed 30 mg of it and returned 15 mg.
pub fn after_sampling() -> Ledger {
  var ledger = institute()
  record(edit ledger, 2, permit("p1", 60))
  record(edit ledger, 2, cut("p1", "s1", 50))
  record(edit ledger, 3, consumed("s1", 30))
  record(edit ledger, 3, returned("s1", 15))
  ledger
}
