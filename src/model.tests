// A slow, plain reading of the rules, to compare the library with. It keeps no accounts, and works
// out each answer from the list of entries. It must not call any of the library's code.
import time { Date }
import unicode
import ./events { Cap, Entry, Permit }
import ./requests { Assessment, Leftover, MissingConsent, Request }
import ./researchers { Report }
import ./summary { Allowance, CapAllowance }
import ./values { Custodian, Material, Mg, PermitId, Researcher, SampleId, SpecimenId }

pub data Model { log: List<Entry> = [] }

data Issue {
  id: SampleId,
  to: Researcher,
  specimen: SpecimenId,
  material: Material,
  mg: Mg,
  due: Date,
  permit: PermitId?,
}

fn with_hyphens(name: Str) -> Text {
  var text = copy name
  for dash in "\u{2010}\u{2011}\u{2012}\u{2013}\u{2014}\u{2015}\u{2212}".chars {
    text = text.replace("{dash}", "-")
  }

  text
}

fn are_alike(a: Str, b: Str) -> Bool { unicode.equals_no_case(with_hyphens(a), with_hyphens(b)) }

fn Model.total(self, mass: fn(Entry) -> Mg?) -> Mg { @log.sum(entry => mass(entry) else 0) }

pub fn Model.researchers(self) -> List<Researcher> {
  @log.filter_map(entry => if entry.event is :researcher(it) { it.id } else { none })
}

pub fn Model.specimens(self) -> List<SpecimenId> {
  @log.filter_map(entry => if entry.event is :specimen(it) { it.id } else { none })
}

fn Model.has_researcher(self, name: Researcher) -> Bool {
  @log.any(entry => entry.event is :researcher(it) and it.id == name)
}

fn Model.has_specimen(self, id: SpecimenId) -> Bool {
  @log.any(entry => entry.event is :specimen(it) and it.id == id)
}

// Each has the dates that its extensions have left it with.
fn Model.permits(self) -> List<Permit> {
  var permits = List<Permit>()
  for entry in @log {
    if entry.event is :permit(it) { permits.push(it) }
    if entry.event is :extension(it) {
      edit permit = permits.first_where(granted => granted.id == it.permit)
        else panic("an extension was accepted with no permit")
      permit.expires = it.expires
      permit.report_due = it.report_due else permit.report_due
    }
  }

  permits
}

fn Model.permit(self, id: PermitId) -> Permit? { @permits().first_where(it => it.id == id) }

// The last report date that was given for a permit in the log's first entries.
fn Model.report_due(self, id: PermitId, entries: Int) -> Date? {
  for _, entry in reverse @log[..entries] {
    if entry.event is :extension(it) and it.permit == id and it.report_due is some(due) {
      return due
    }

    if entry.event is :permit(it) and it.id == id { return it.report_due }
  }

  none
}

fn Model.issue(self, id: SampleId) -> Issue? {
  for at, entry in @log {
    if entry.event is :cut(cut) and cut.sample == id {
      Permit { researcher, specimen, material, .. } = try @permit(cut.permit)
      due = try @report_due(cut.permit, entries: at)
      return Issue { id, to: researcher, specimen, material, mg: cut.mg, due, permit: cut.permit }
    }

    if entry.event is :loan(loan) and loan.sample == id {
      return Issue {
        ..try @issue(loan.leftover),
        id,
        to: loan.researcher,
        mg: loan.mg,
        due: loan.report_due,
        permit: none,
      }
    }
  }

  none
}

fn Model.issues(self) -> List<Issue> {
  @log.filter_map(entry => match entry.event {
    :cut(cut) => @issue(cut.sample)
    :loan(loan) => @issue(loan.sample)
    else => none
  })
}

// The specimens that joins connect to this one.
fn Model.kin(self, id: SpecimenId) -> List<SpecimenId> {
  var kin: List<SpecimenId> = [id], size = 0
  while size < kin.size {
    size = kin.size
    for entry in @log {
      if entry.event is :join(join) and (kin.has(join.specimen) or kin.has(join.other)) {
        kin.push_unique(join.specimen)
        kin.push_unique(join.other)
      }
    }
  }

  kin.sorted()
}

fn Model.limit(self, id: SpecimenId) -> Mg {
  earlier = Model { log: copy @log[..@log.size - 1] }
  match @log[@log.size - 1].event {
    :specimen(it) if it.id == id => it.limit_mg
    :limit(it) if @kin(id).has(it.specimen) => it.limit_mg
    :join(it) if @kin(id).has(it.specimen) =>
      min(earlier.limit(it.specimen), earlier.limit(it.other))
    else => earlier.limit(id)
  }
}

// Both are the whole specimen, or both are one material.
fn are_same(a: Material?, b: Material?) -> Bool {
  if a is some(first) and b is some(second) { are_alike(Str(first), Str(second)) } else { a == b }
}

fn Model.cap(self, id: SpecimenId, material: Material?) -> Cap? {
  for at, entry in reverse @log {
    match entry.event {
      :cap(it) if it.specimen == id and are_same(it.material, material) => return it
      :uncap(it) if it.specimen == id and are_same(it.material, material) => return none
      :join(it) if material is none and (it.specimen == id or it.other == id) => {
        earlier = Model { log: copy @log[..at] }
        if earlier.kin(id).size > 1 { continue }
        limit_mg = earlier.limit(id)
        if earlier.cap(id, none) is some(cap) and cap.limit_mg < limit_mg { return cap }
        return Cap { specimen: id, limit_mg }
      }
      else => {}
    }
  }

  none
}

fn Model.custodians(self, id: SpecimenId) -> List<Custodian> {
  for _, entry in reverse @log {
    if entry.event is :custody(it) and it.specimen == id { return it.custodians }
    if entry.event is :specimen(it) and it.id == id { return it.custodians }
  }

  []
}

fn Model.consent(self, custodian: Custodian, researcher: Researcher, id: SpecimenId) -> Date? {
  scope = (custodian, researcher, id)
  for _, entry in reverse @log {
    if entry.event is :consent(it) and (it.custodian, it.researcher, it.specimen) == scope {
      return it.until
    }

    if entry.event is :withdrawal(it) and (it.custodian, it.researcher, it.specimen) == scope {
      return none
    }
  }

  none
}

fn Model.missing(self, researcher: Researcher, id: SpecimenId, on: Date) -> List<Custodian> {
  required = Set.of(@kin(id).flat_map(it => @custodians(it))).keys().sorted()
  required.filter(it => not (@consent(it, researcher, id) is some(until) and until >= on))
}

pub fn Model.overdue(self, researcher: Researcher, on: Date) -> List<Report> {
  @issues()
    .filter(it => it.to == researcher and on > it.due)
    .filter(
      it => not @log.any(entry => entry.event is :results(results) and results.sample == it.id)
    )
    .map(it => Report { sample: it.id, due: it.due, permit: it.permit })
}

fn Model.cut_under(self, id: PermitId) -> Mg {
  @total(entry => if entry.event is :cut(it) and it.permit == id { it.mg } else { none })
}

fn Model.consumed(self, id: SampleId) -> Mg {
  @total(entry => if entry.event is :consumed(it) and it.sample == id { it.mg } else { none })
}

fn Model.given_back(self, id: SampleId) -> Mg {
  @total(entry => if entry.event is :returned(it) and it.sample == id { it.mg } else { none })
}

fn Model.held(self, issue: Issue) -> Mg { issue.mg - @consumed(issue.id) - @given_back(issue.id) }

fn Model.left_over(self, id: SampleId) -> Mg {
  @given_back(id)
    - @total(entry => if entry.event is :loan(it) and it.leftover == id { it.mg } else { none })
}

fn Model.written_off(self, kin: [SpecimenId]) -> Mg {
  @total(entry => if entry.event is :write_off(it) and kin.has(it.specimen) { it.mg } else { none })
}

fn Model.sampled(self, id: SpecimenId) -> Mg {
  kin = @kin(id)
  @written_off(kin) + @permits().filter(it => kin.has(it.specimen)).sum(it => @cut_under(it.id))
}

// A cap with no material is on them all, and a write-off with none may be of any.
fn counts(cap: Cap, id: SpecimenId, material: Material?) -> Bool {
  id == cap.specimen
    and (cap.material is none or material is none or are_same(cap.material, material))
}

fn Model.sampled_under(self, cap: Cap) -> Mg {
  @total(entry => match entry.event {
    :write_off(it) if counts(cap, it.specimen, it.material) => it.mg
    :cut(it)
      if @permit(it.permit) is some(permit) and counts(cap, permit.specimen, permit.material) =>
        it.mg
    else => none
  })
}

fn Model.reserved_under(self, cap: Cap, on: Date) -> Mg {
  @permits()
    .filter(it => counts(cap, it.specimen, it.material) and it.expires >= on)
    .sum(it => it.mg - @cut_under(it.id))
}

fn Model.left_under(self, cap: Cap, on: Date) -> Mg {
  max(cap.limit_mg - @sampled_under(cap) - @reserved_under(cap, on), 0)
}

// The caps on a specimen and a material, the whole specimen's first.
fn Model.caps_on(self, id: SpecimenId, material: Material?) -> List<Cap> {
  [@cap(id, none), @cap(id, material)].filter_map(it => it)
}

pub fn Model.allowance(self, id: SpecimenId, on: Date) -> Allowance {
  kin = @kin(id)
  issues = @issues().filter(it => kin.has(it.specimen))
  in_force = @permits().filter(it => kin.has(it.specimen) and it.expires >= on)
  reserved_mg = in_force.sum(it => it.mg - @cut_under(it.id))
  limit_mg = @limit(id)
  balance = limit_mg - @sampled(id) - reserved_mg
  Allowance {
    specimens: kin,
    limit_mg,
    consumed_mg: @written_off(kin) + issues.sum(it => @consumed(it.id)),
    held_mg: issues.sum(it => @held(it)),
    returned_mg: issues.sum(it => @left_over(it.id)),
    reserved_mg,
    available_mg: if balance > 0 { balance } else { 0 },
    excess_mg: if balance < 0 { -balance } else { 0 },
  }
}

// What the tightest bound leaves for a permit, and its cap. Of those that tie, it's the first.
fn Model.tightest(self, id: SpecimenId, material: Material?, on: Date) -> (Mg, Cap?) {
  var bounds: List<(Mg, Cap?)> = [(@allowance(id, on).available_mg, none)]
  for cap in @caps_on(id, material) { bounds.push((@left_under(cap, on), cap)) }
  bounds.sorted_by(it => it.0)[0]
}

fn Model.caps_of(self, id: SpecimenId) -> List<Cap> {
  var caps = List<Cap>()
  if @cap(id, none) is some(whole) { caps.push(whole) }
  for entry in @log {
    if entry.event is :cap(it) and it.specimen == id and @cap(id, it.material) is some(cap) {
      caps.push_unique(cap)
    }
  }

  caps
}

// In no particular order.
pub fn Model.cap_allowances(self, on: Date) -> List<CapAllowance> {
  @specimens().flat_map(id => @caps_of(id)).map(cap => CapAllowance {
    cap,
    sampled_mg: @sampled_under(cap),
    reserved_mg: @reserved_under(cap, on),
    available_mg: @tightest(cap.specimen, cap.material, on).0,
    excess_mg: max(@sampled_under(cap) + @reserved_under(cap, on) - cap.limit_mg, 0),
  })
}

pub fn Model.assess(self, request: Request, on: Date) -> Assessment {
  allowance = @allowance(request.specimen, on)
  missing_consent = @missing(request.researcher, request.specimen, on)
  overdue = @overdue(request.researcher, on)
  (available_mg, limited_by) = @tightest(request.specimen, request.material, on)
  fits = request.mg <= available_mg
  leftovers = @issues()
    .filter(it => allowance.specimens.has(it.specimen))
    .filter(it => are_alike(Str(it.material), Str(request.material)))
    .map(it => Leftover { sample: it.id, specimen: it.specimen, mg: @left_over(it.id) })
    .filter(it => it.mg != 0)
  Assessment {
    can_proceed: fits and missing_consent.size + overdue.size == 0,
    missing_consent,
    overdue,
    available_mg,
    limited_by,
    other_capped_materials: @caps_of(request.specimen)
      .filter_map(it => it.material)
      .filter(it => not are_alike(Str(it), Str(request.material)))
      .sorted_by(it => unicode.fold_simple(with_hyphens(Str(it)))),
    shortfall_mg: if fits { 0 } else { request.mg - available_mg },
    leftovers: leftovers.sorted_by(it => it.sample).sorted_by(it => -it.mg),
    leftovers_would_serve: request.mg <= leftovers.sum(it => it.mg),
    missing_for_leftovers: allowance.specimens
      .filter(id => id != request.specimen and leftovers.any(it => it.specimen == id))
      .map(id => MissingConsent { specimen: id, custodians: @missing(request.researcher, id, on) })
      .filter(it => it.custodians.size > 0),
  }
}

pub fn Model.accepts(self, entry: Entry) -> Bool {
  on = entry.on
  if @log.any(earlier => earlier.on > on) { return false }
  match entry.event {
    :researcher(it) => not @researchers().any(name => are_alike(Str(name), Str(it.id)))
    :specimen(it) => not @specimens().any(id => are_alike(Str(id), Str(it.id)))
    :limit(it) => @has_specimen(it.specimen)
    :cap(it) => @has_specimen(it.specimen)
    :uncap(it) => @cap(it.specimen, it.material) is not none
    :custody(it) => @has_specimen(it.specimen)
    :write_off(it) => @has_specimen(it.specimen)
    :join(it) =>
      @has_specimen(it.specimen) and @has_specimen(it.other) and not @kin(it.specimen).has(it.other)
    :consent(it) => @has_researcher(it.researcher)
      and it.until >= on
      and @kin(it.specimen).any(id => @custodians(id).has(it.custodian))
    :withdrawal(it) => @consent(it.custodian, it.researcher, it.specimen) is not none
    :permit(it) => @permit(it.id) is none
      and on <= it.expires <= it.report_due
      and @has_specimen(it.specimen)
      and @assess(
        Request {
          researcher: it.researcher,
          specimen: it.specimen,
          material: it.material,
          mg: it.mg,
        },
        on,
      ).can_proceed
    :extension(it) => @permit(it.permit) is some(permit)
      and permit.expires < it.expires
      and on <= it.expires <= (it.report_due else permit.report_due)
      and @overdue(permit.researcher, on).is_empty()
      and @missing(permit.researcher, permit.specimen, on).is_empty()
      and (on <= permit.expires
        or permit.mg - @cut_under(permit.id) <= @tightest(permit.specimen, permit.material, on).0)
    :cut(it) => @issue(it.sample) is none
      and @permit(it.permit) is some(permit)
      and on <= permit.expires
      and @missing(permit.researcher, permit.specimen, on).is_empty()
      and not @overdue(permit.researcher, on).any(report => report.permit == permit.id)
      and @cut_under(permit.id) + it.mg <= permit.mg
      and @sampled(permit.specimen) + it.mg <= @limit(permit.specimen)
      and @caps_on(permit.specimen, permit.material)
        .all(cap => @sampled_under(cap) + it.mg <= cap.limit_mg)
    :consumed(it) | :returned(it) => @issue(it.sample) is some(issue) and it.mg <= @held(issue)
    :loan(it) => @issue(it.sample) is none
      and @issue(it.leftover) is some(issue)
      and on <= it.report_due
      and it.mg <= @left_over(issue.id)
      and @missing(it.researcher, issue.specimen, on).is_empty()
      and @overdue(it.researcher, on).is_empty()
    :results(it) => @issue(it.sample) is not none
  }
}
