// How every test writes a history. There's a function for each kind of entry. `record` adds one to
// a ledger, and `dated` writes some as lines of a file.
//
// A history starts from `institute` or from `demo`. What a call leaves out is as it is in
// `institute`, where Ada samples the jaw's bone in January 2026.
import json
import time { Date }
import ./events {
  Cap, Consent, Custody, Cut, Enrollment, Entry, Event, Extension, Join, Limit, Loan, Part, Permit,
  Results, Specimen, Uncap, Withdrawal, WriteOff,
}
import ./history
import ./ledger { Ledger }
import ./values {
  Custodian, Custodians, Mass, Material, PermitId, Portion, Researcher, SampleId, SpecimenId,
}

// A day of January 2026.
pub fn day(number: Int) -> Date { Date.of(2026, 1, number) else panic("January has 31 days") }

pub fn date(text: Str) -> Date { Date.parse(text) else panic("a test's date is YYYY-MM-DD") }

pub fn researcher(id: Researcher) -> Event { :researcher(Enrollment { id }) }

pub fn specimen(id: SpecimenId, limit_mg: Mass, custodian: Custodian = "museum") -> Event {
  :specimen(Specimen { id, limit_mg, custodians: [custodian] })
}

pub fn limit(specimen: SpecimenId, limit_mg: Mass) -> Event { :limit(Limit { specimen, limit_mg }) }

pub fn cap(specimen: SpecimenId, material: Material?, limit_mg: Mass) -> Event {
  :cap(Cap { specimen, material, limit_mg })
}

pub fn uncap(specimen: SpecimenId, material: Material?) -> Event {
  :uncap(Uncap { specimen, material })
}

pub fn custody(specimen: SpecimenId, custodians: Custodians) -> Event {
  :custody(Custody { specimen, custodians })
}

pub fn join(specimen: SpecimenId, other: SpecimenId) -> Event { :join(Join { specimen, other }) }

pub fn consent(
  custodian: Custodian,
  researcher: Researcher = "ada",
  specimen: SpecimenId = "jaw",
  until: Date = day(30),
) -> Event {
  :consent(Consent { custodian, researcher, specimen, until })
}

pub fn withdrawal(custodian: Custodian, researcher: Researcher, specimen: SpecimenId) -> Event {
  :withdrawal(Withdrawal { custodian, researcher, specimen })
}

pub fn permit(
  id: PermitId,
  mg: Portion,
  specimen: SpecimenId = "jaw",
  material: Material = "bone",
  researcher: Researcher = "ada",
  expires: Date = day(10),
  report_due: Date = day(20),
) -> Event {
  :permit(Permit { id, researcher, specimen, material, mg, expires, report_due })
}

pub fn extension(permit: PermitId, expires: Date, report_due: Date? = none) -> Event {
  :extension(Extension { permit, expires, report_due })
}

pub fn cut(permit: PermitId, sample: SampleId, mg: Portion) -> Event {
  :cut(Cut { permit, sample, mg })
}

pub fn consumed(sample: SampleId, mg: Portion) -> Event { :consumed(Part { sample, mg }) }
pub fn returned(sample: SampleId, mg: Portion) -> Event { :returned(Part { sample, mg }) }

pub fn loan(
  leftover: SampleId,
  sample: SampleId,
  mg: Portion,
  researcher: Researcher = "ada",
  report_due: Date = day(25),
) -> Event {
  :loan(Loan { leftover, sample, researcher, mg, report_due })
}

pub fn results(sample: SampleId) -> Event { :results(Results { sample }) }

pub fn write_off(specimen: SpecimenId, mg: Portion, material: Material? = none) -> Event {
  :write_off(WriteOff { specimen, material, mg })
}

pub fn record(edit ledger: Ledger, on: Int, event: Event) {
  ledger.record(Entry { on: day(on), event })
}

// The lines for one day's entries.
pub fn dated(on: Str, events: [Event]) -> Text {
  events.map(event => line(on, json.encode(event).trim_prefix("\{").trim_suffix("}"))).join("")
}

// A line with its fields spelled out, for what an Event can't hold, such as a name that isn't
// valid.
pub fn line(on: Str, fields: Str) -> Text { "\{\"on\":\"{on}\",{fields}}\n" }

// Why a history is refused, as "line 2: …", or "none".
pub fn complaint(text: Str) -> Text {
  _ = history.fold(text, day(5)) catch e { return "{e}" }
  "none"
}

// The museum has the jaw and has agreed to Ada's sampling it. The elders have the tooth.
pub fn institute() -> Ledger {
  var ledger = Ledger()
  record(edit ledger, 1, researcher("ada"))
  record(edit ledger, 1, researcher("bo"))
  record(edit ledger, 1, specimen("jaw", 100))
  record(edit ledger, 1, specimen("tooth", 80, "elders"))
  record(edit ledger, 1, consent("museum"))
  ledger
}

// By the 3rd, Ada has cut 50 mg of her 60 as s1, consumed 30 mg of it and returned 15 mg.
pub fn after_sampling() -> Ledger {
  var ledger = institute()
  record(edit ledger, 2, permit("p1", 60))
  record(edit ledger, 2, cut("p1", "s1", 50))
  record(edit ledger, 3, consumed("s1", 30))
  record(edit ledger, 3, returned("s1", 15))
  ledger
}

// It has 17 lines, and ends in 2026. P2 is for 300 mg of femur-3's bone through 2027-03-31, with
// its report due on 2027-09-30. Bruno's report on S2 is overdue.
pub const demo: Str = embed "../demo/history.jsonl"

// A permit on P2's terms, unless the call gives others.
pub fn demo_permit(
  id: PermitId,
  mg: Portion,
  specimen: SpecimenId = "femur-3",
  material: Material = "bone",
  researcher: Researcher = "Amara",
  expires: Date = date("2027-03-31"),
  report_due: Date = date("2027-09-30"),
) -> Event {
  permit(id, mg, specimen, material, researcher, expires, report_due)
}

// A consent that lasts through 2027.
pub fn demo_consent(custodian: Custodian, researcher: Researcher, specimen: SpecimenId) -> Event {
  consent(custodian, researcher, specimen, date("2027-12-31"))
}
