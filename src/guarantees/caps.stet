// The caps on a specimen and its materials.
part of guarantees

// The cap is on all of that specimen, or on a material of it that's alike to this one.
spec fn protects(cap: Cap, specimen: SpecimenId, material: Material) -> Bool {
  cap.specimen == specimen
    and not (cap.material is some(it) and not are_alike(Str(it), Str(material)))
}

// A permit counts against each cap that protects its material, which could still bear all its
// permits. No other cap is touched by it.
pub proof fn no_permit_passes_a_cap(
  before: Ledger,
  permit: Permit,
  on: Date,
  after: Ledger,
  target: Target,
) {
  require admits(before, Entry { on, event: :permit(permit) }),
    applies(before, :permit(permit), after)

  claim fits_caps(before, permit.specimen, permit.material, permit.mg, on)
  claim if before.caps.by_target.get(target) is some(cap)
      and before.collection.account(permit.specimen) is some(was)
      and after.collection.account(permit.specimen) is some(now) {
    committed = after.caps.committed(target, now.reservations, on)
    added = committed - before.caps.committed(target, was.reservations, on)
    if protects(cap, permit.specimen, permit.material) {
      added == permit.mg and committed <= cap.limit_mg
    } else {
      added == 0
    }
  }
}

// The same is true of a cut, and of what's sampled. The material is that of the permit as granted.
pub proof fn no_cut_passes_a_cap(
  before: Ledger,
  cut: Cut,
  on: Date,
  after: Ledger,
  id: SpecimenId,
  it: Reservation,
  target: Target,
) {
  require admits(before, Entry { on, event: :cut(cut) }), applies(before, :cut(cut), after)
  require before.collection.account(id) is some(fossil) and fossil.reservations.has(it)
  require it.permit.id == cut.permit

  claim if before.caps.by_target.get(target) is some(cap) {
    sampled = after.caps.sampled.total(target)
    added = sampled - before.caps.sampled.total(target)
    if protects(cap, it.permit.specimen, it.permit.material) {
      added == cut.mg and sampled <= cap.limit_mg
    } else {
      added == 0
    }
  }

  prove before.permits.get(cut.permit) == terms_of(it.permit)
  prove before.caps.can_bear_cut(it.permit.specimen, it.permit.material, cut.mg)
  prove if before.caps.by_target.get(target) is some(cap) {
    protects(cap, it.permit.specimen, it.permit.material)
      == covers(target, it.permit.specimen, it.permit.material)
  }
}

// Only a cap or an uncap raises or removes a cap, and nothing takes back what it counts as sampled.
pub proof fn caps_are_never_loosened(before: Ledger, event: Event, after: Ledger, target: Target) {
  require applies(before, event, after)

  claim after.caps.sampled.total(target) >= before.caps.sampled.total(target)
  claim if before.caps.by_target.get(target) is some(was) and event is not :cap(_) | :uncap(_) {
    after.caps.by_target.get(target) is some(now) and now.limit_mg <= was.limit_mg
  }
}
