import time { Date }
import ./events { Permit }
import ./values { PermitId, Portion, SpecimenId }

// A day of January 2026.
pub fn day(number: Int) -> Date { Date.of(2026, 1, number) else panic("January has 31 days") }

// Ada's permit for bone, which expires on the 10th, with results due on the 20th.
pub fn permit(id: PermitId, mg: Portion, specimen: SpecimenId = "jaw") -> Permit {
  Permit {
    id,
    researcher: "ada",
    specimen,
    material: "bone",
    mg,
    expires: day(10),
    report_due: day(20),
  }
}
