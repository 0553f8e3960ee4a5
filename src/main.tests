// These tests run the real main on a simulated machine.
import server/scenarios { CommandResult, run_command, write_file }
import ./helpers {
  cap, custody, cut, date, dated, demo, demo_consent, demo_permit, extension, join, limit, line,
  loan, researcher, results, returned, specimen, uncap, withdrawal, write_off,
}
import ./values { PermitId, SampleId }

// Runs a command line, in which `history` names a file with that text.
fn run_on(history: Str, command: Str) -> CommandResult {
  var result: CommandResult? = none
  scenarios.run(main, autostart: false, () => {
    write_file("history", history)
    result = run_command(command)
  })

  result else panic("the scene always runs")
}

fn status(history: Str, on: Str = "2027-01-08") -> CommandResult {
  run_on(history, "status history --on {on}")
}

fn ask(history: Str, options: Str, on: Str = "2027-01-08") -> CommandResult {
  run_on(history, "request history --on {on} {options}")
}

fn refused(reason: Str) -> CommandResult {
  CommandResult { exit_code: 2, stderr: "allowances: {reason}\n" }
}

test "README.md's example: a request gets its consent, and is then granted and cut" with scenarios {
  options = "--researcher Amara --specimen jaw-1 --material enamel --mg 100"
  leftovers = "Leftovers wouldn't be enough: 49.5 mg of S1 (from jaw-1)\n"
  expect ask(demo, options) == CommandResult {
    exit_code: 1,
    stdout: "The request can't proceed.\nAvailable: 160 mg\nConsent missing: Valley Elders\n"
      + leftovers,
  }

  var history = demo + dated("2027-01-08", [demo_consent("Valley Elders", "Amara", "jaw-1")])
  expect ask(history, options)
    == CommandResult { stdout: "The request can proceed.\nAvailable: 160 mg\n" + leftovers }

  history += dated("2027-01-08", [demo_permit("P3", 100, "jaw-1", "enamel")])
  history += dated("2027-01-12", [cut("P3", "S3", 60)])
  stdout = """
    Fossil (mg)        Limit  Consumed    Held  Returned  Reserved  Available
    femur-3          900.000     0.000   0.000     0.000   300.000    600.000
    jaw-1 + molar-7  400.000   170.500  80.000    49.500    40.000     60.000

    Cap (mg)    Limit  Sampled  Reserved  Available
    jaw-1     500.000  240.000    40.000     60.000
    molar-7   400.000   60.000     0.000     60.000

    Researcher  May apply
    Amara       yes
    Bruno       no, overdue: S2 (due 2026-12-15)

    """
  expect status(history, on: "2027-01-12") == CommandResult { stdout }
}

// Status

test "status shows every fossil and every researcher" with scenarios {
  stdout = """
    Fossil (mg)        Limit  Consumed    Held  Returned  Reserved  Available
    femur-3          900.000     0.000   0.000     0.000   300.000    600.000
    jaw-1 + molar-7  400.000   170.500  20.000    49.500     0.000    160.000

    Cap (mg)    Limit  Sampled  Reserved  Available
    jaw-1     500.000  180.000     0.000    160.000
    molar-7   400.000   60.000     0.000    160.000

    Researcher  May apply
    Amara       yes
    Bruno       no, overdue: S2 (due 2026-12-15)

    """
  expect status(demo) == CommandResult { stdout }
}

test "status points out a fossil that's over its limit" with scenarios {
  history = demo + dated("2027-01-02", [limit("molar-7", 200)])
  expect status(history).stdout.contains("0.000  over the limit by 40 mg\n")
}

test "the smallest excess is pointed out, and so is a single entry left out" with scenarios {
  history =
    demo + dated("2027-01-08", [limit("molar-7", 239.999)]) + dated("2027-01-09", [results("S2")])
  stdout = """
    Fossil (mg)        Limit  Consumed    Held  Returned  Reserved  Available
    femur-3          900.000     0.000   0.000     0.000   300.000    600.000
    jaw-1 + molar-7  239.999   170.500  20.000    49.500     0.000      0.000  over the limit by 0.001 mg

    Cap (mg)    Limit  Sampled  Reserved  Available
    jaw-1     500.000  180.000     0.000      0.000
    molar-7   400.000   60.000     0.000      0.000

    Researcher  May apply
    Amara       yes
    Bruno       no, overdue: S2 (due 2026-12-15)

    """
  stderr = "allowances: left out 1 entry dated after 2027-01-08\n"
  expect status(history) == CommandResult { stdout, stderr }
  expect ask(history, "--researcher Amara --specimen femur-3 --material bone --mg 1").stderr
    == stderr
}

test "an answer for an earlier day says that entries were left out" with scenarios {
  result = status(demo, on: "2026-03-08")
  expect result.exit_code == 0 and result.stdout.contains("\nmolar-7 ")
  expect result.stderr == "allowances: left out 8 entries dated after 2026-03-08\n"
}

test "a skeleton of many fragments doesn't widen the other fossils' rows" with scenarios {
  var history = copy demo
  for number in 0..125 {
    id = SpecimenId("ARA-VP-6/500-{number}")
    history += dated("2027-01-02", [specimen(id, 900, "Authority"), join("femur-3", id)])
  }

  expect status(history).stdout
    .contains("\njaw-1 + molar-7  400.000   170.500  20.000    49.500     0.000    160.000\n")
}

// Requests

test "a request that can proceed exits with 0" with scenarios {
  expect ask(demo, "--researcher Amara --specimen femur-3 --material bone --mg 600")
    == CommandResult {
      stdout: "The request can proceed.\nAvailable: 600 mg\nLeftovers: none of that material\n",
    }
}

test "a request that can't proceed exits with 1, and says why" with scenarios {
  stdout = """
    The request can't proceed.
    Available: 160 mg, which is 40 mg short
    Consent missing: National Museum, Valley Elders
    Reports overdue: S2 (due 2026-12-15)
    Leftovers wouldn't be enough: 49.5 mg of S1 (from jaw-1)
    Consent missing for leftovers from jaw-1: Valley Elders

    """
  expect ask(demo, "--researcher Bruno --specimen molar-7 --material enamel --mg 200")
    == CommandResult { exit_code: 1, stdout }
  expect ask(demo, "--researcher Amara --specimen jaw-1 --material enamel --mg 40").stdout
    .ends_with("\nLeftovers would serve: 49.5 mg of S1 (from jaw-1)\n")
}

test "the smallest shortfall is pointed out" with scenarios {
  stdout = """
    The request can't proceed.
    Available: 600 mg, which is 0.001 mg short
    Leftovers: none of that material

    """
  expect ask(demo, "--researcher Amara --specimen femur-3 --material bone --mg 600.001")
    == CommandResult { exit_code: 1, stdout }
}

test "an answer that has every kind of line gives them in order" with scenarios {
  history = demo + dated("2027-01-05", [
    cap("molar-7", "Enamel", 100),
    cap("molar-7", "dentine", 0),
    withdrawal("National Museum", "Bruno", "jaw-1"),
  ])
  stdout = """
    The request can't proceed.
    Available: 40 mg, which is 9.501 mg short
    Limited by the cap on molar-7 (Enamel)
    Other materials capped on molar-7: dentine
    Consent missing: National Museum, Valley Elders
    Reports overdue: S2 (due 2026-12-15)
    Leftovers wouldn't be enough: 49.5 mg of S1 (from jaw-1)
    Consent missing for leftovers from jaw-1: National Museum, Valley Elders

    """
  expect ask(history, "--researcher Bruno --specimen molar-7 --material enamel --mg 49.501")
    == CommandResult { exit_code: 1, stdout }
}

// Leftovers

// Amara is granted a permit, cuts all of it as one sample and returns that untouched.
fn leftover(
  id: PermitId,
  sample: SampleId,
  specimen: SpecimenId,
  material: Material,
  mg: Portion,
) -> Text {
  dated("2027-01-08", [
    demo_permit(id, mg, specimen, material),
    cut(id, sample, mg),
    returned(sample, mg),
  ])
}

test "an answer lists every leftover, largest first, with ties by sample" with scenarios {
  history = demo
    + dated("2027-01-08", [demo_consent("Valley Elders", "Amara", "jaw-1")])
    + leftover("P3", "S4", "jaw-1", "enamel", 10.25)
    + leftover("P4", "S3", "jaw-1", "enamel", 10.25)
  stdout = """
    The request can proceed.
    Available: 139.5 mg
    Leftovers would serve: 49.5 mg of S1 (from jaw-1), 10.25 mg of S3 (from jaw-1), 10.25 mg of S4 (from jaw-1)

    """
  expect ask(history, "--researcher Amara --specimen jaw-1 --material enamel --mg 70")
    == CommandResult { stdout }
}

test "a capital doesn't hide a material's leftovers" with scenarios {
  history = demo + dated("2027-01-08", [demo_consent("Valley Elders", "Amara", "jaw-1")])
  stdout = """
    The request can proceed.
    Available: 160 mg
    Leftovers would serve: 49.5 mg of S1 (from jaw-1)

    """
  expect ask(history, "--researcher Amara --specimen jaw-1 --material Enamel --mg 40")
    == CommandResult { stdout }
}

test "an answer names the consent that a loan of its leftovers would lack" with scenarios {
  history = demo + dated("2027-01-08", [
    demo_consent("Valley Elders", "Amara", "molar-7"),
    demo_consent("National Museum", "Amara", "molar-7"),
  ])
  stdout = """
    The request can proceed.
    Available: 160 mg
    Leftovers would serve: 49.5 mg of S1 (from jaw-1)
    Consent missing for leftovers from jaw-1: Valley Elders

    """
  expect ask(history, "--researcher Amara --specimen molar-7 --material enamel --mg 40")
    == CommandResult { stdout }
}

test "each other fragment with leftovers gets one line of missing consent" with scenarios {
  var history = demo + dated("2027-01-08", [
    researcher("Chen"),
    specimen("canine-2", 400, "National Museum"),
    demo_consent("National Museum", "Amara", "canine-2"),
  ])
  history += leftover("P3", "S3", "canine-2", "ENAMEL", 10)
  history += leftover("P4", "S4", "canine-2", "Enamel", 5)
  history += dated("2027-01-08", [
    join("canine-2", "jaw-1"),
    demo_consent("National Museum", "Amara", "molar-7"),
    demo_consent("Valley Elders", "Amara", "molar-7"),
  ])
  history += leftover("P5", "S5", "molar-7", "enamel", 20)
  history += dated("2027-01-08", [
    demo_consent("National Museum", "Chen", "molar-7"),
    demo_consent("Valley Elders", "Chen", "jaw-1"),
  ])
  stdout = """
    The request can't proceed.
    Available: 125 mg
    Consent missing: Valley Elders
    Leftovers wouldn't be enough: 49.5 mg of S1 (from jaw-1), 20 mg of S5 (from molar-7), 10 mg of S3 (from canine-2), 5 mg of S4 (from canine-2)
    Consent missing for leftovers from canine-2: National Museum, Valley Elders
    Consent missing for leftovers from jaw-1: National Museum

    """
  expect ask(history, "--researcher Chen --specimen molar-7 --material enamel --mg 100")
    == CommandResult { exit_code: 1, stdout }
}

// Caps

test "status lists the caps that entries and joins have made" with scenarios {
  history = demo + dated("2027-01-08", [
    write_off("molar-7", 5, "dentine"),
    cap("molar-7", "Enamel", 70),
    cap("molar-7", "dentine", 64.999),
    cap("femur-3", "bone", 800),
    cap("femur-3", none, 350),
  ])
  stdout = """
    Fossil (mg)        Limit  Consumed    Held  Returned  Reserved  Available
    femur-3          900.000     0.000   0.000     0.000   300.000    600.000
    jaw-1 + molar-7  400.000   175.500  20.000    49.500     0.000    155.000

    Cap (mg)             Limit  Sampled  Reserved  Available
    femur-3            350.000    0.000   300.000     50.000
    femur-3 (bone)     800.000    0.000   300.000     50.000
    jaw-1              500.000  180.000     0.000    155.000
    molar-7            400.000   65.000     0.000    155.000
    molar-7 (dentine)   64.999   65.000     0.000      0.000  over the cap by 0.001 mg
    molar-7 (Enamel)    70.000   60.000     0.000     10.000

    Researcher  May apply
    Amara       yes
    Bruno       no, overdue: S2 (due 2026-12-15)

    """
  expect status(history) == CommandResult { stdout }
}

test "an answer names the cap that limits it, as its latest entry spelled it" with scenarios {
  history = demo + dated("2027-01-08", [
    cap("jaw-1", "enamel", 190),
    cap("jaw-1", "Enamel", 200),
    cap("jaw-1", "bone", 0),
  ])
  stdout = """
    The request can't proceed.
    Available: 20 mg, which is 20 mg short
    Limited by the cap on jaw-1 (Enamel)
    Other materials capped on jaw-1: bone
    Consent missing: Valley Elders
    Leftovers would serve: 49.5 mg of S1 (from jaw-1)

    """
  expect ask(history, "--researcher Amara --specimen jaw-1 --material ENAMEL --mg 40")
    == CommandResult { exit_code: 1, stdout }
}

test "a request that can proceed is told of a cap only if that leaves less than the limit"
    with scenarios {
  (whole, mg, bound) = each(
    (cap("femur-3", none, 900), "600", "Available: 600 mg\n"),
    (
      cap("femur-3", none, 899.999),
      "599.999",
      "Available: 599.999 mg\nLimited by the cap on femur-3\n",
    ),
  )

  history =
    demo + dated("2027-01-08", [cap("femur-3", "bone", 100), uncap("femur-3", "Bone"), whole])
  expect ask(history, "--researcher Amara --specimen femur-3 --material bone --mg {mg}")
    == CommandResult {
      stdout: "The request can proceed.\n{bound}Leftovers: none of that material\n",
    }
}

test "a request for a misspelled material is told which materials are capped" with scenarios {
  history = demo + dated("2027-01-05", [
    cap("femur-3", "enamel", 50),
    cap("femur-3", "dentine", 0),
    cap("femur-3", "Enamel", 40),
    cap("femur-3", "cementum", 0),
    uncap("femur-3", "cementum"),
    cap("femur-3", none, 900),
  ])
  stdout = """
    The request can proceed.
    Available: 600 mg
    Other materials capped on femur-3: dentine, Enamel
    Leftovers: none of that material

    """
  expect ask(history, "--researcher Amara --specimen femur-3 --material dentin --mg 500")
    == CommandResult { stdout }
}

test "a request's own cap, and other specimens' caps, aren't listed as other materials"
    with scenarios {
  history = demo + dated("2027-01-05", [
    cap("jaw-1", "enamel", 200),
    cap("molar-7", "bone", 0),
    cap("femur-3", "dentine", 0),
  ])
  stdout = """
    The request can't proceed.
    Available: 20 mg, which is 20 mg short
    Limited by the cap on jaw-1 (enamel)
    Consent missing: Valley Elders
    Leftovers would serve: 49.5 mg of S1 (from jaw-1)

    """
  expect ask(history, "--researcher Amara --specimen jaw-1 --material ENAMEL --mg 40")
    == CommandResult { exit_code: 1, stdout }
}

test "an uncap of a whole specimen is refused if only a material of it is capped" with scenarios {
  history = demo + dated("2027-01-08", [cap("femur-3", "bone", 500), uncap("femur-3", none)])
  expect status(history) == refused("line 19: there is no such cap")
}

// The tightest bound

test "a permit is refused in the limit's name if both its caps leave as much" with scenarios {
  history = demo + dated("2027-01-05", [
    cap("femur-3", "Bone", 400),
    cap("femur-3", none, 400),
    limit("femur-3", 400),
    demo_permit("P3", 100.001, expires: date("2027-06-30")),
  ])
  expect status(history) == refused("line 21: the allowance has only 100 mg available")
}

test "a cut's tightest bound is found without counting what's reserved" with scenarios {
  history = demo + dated("2027-01-05", [
    demo_permit("P3", 500, expires: date("2027-06-30")),
    cap("femur-3", "Bone", 200),
    cap("femur-3", none, 200),
    limit("femur-3", 200.001),
    cut("P2", "S3", 300),
  ])
  expect status(history) == refused("line 22: the cap on femur-3 leaves only 200 mg")
}

test "a cut is refused for its permit's mass before the limit or a cap" with scenarios {
  history = demo
    + dated("2027-01-05", [cap("femur-3", none, 0), limit("femur-3", 0), cut("P2", "S3", 300.001)])
  expect status(history) == refused("line 20: the permit has only 300 mg left")
}

// The caps that joins make

// In seven lines a tooth is joined to a femur, whose limit is then restored.
fn joined_tooth() -> Text {
  dated("2027-01-05", [
    researcher("Amara"),
    specimen("tooth-2", 50, "National Museum"),
    specimen("femur-9", 2000, "National Museum"),
    write_off("femur-9", 300),
    demo_consent("National Museum", "Amara", "tooth-2"),
    join("tooth-2", "femur-9"),
    limit("femur-9", 2000),
  ])
}

test "a femur's limit doesn't open up the tooth that's joined to it" with scenarios {
  stdout = """
    The request can't proceed.
    Available: 50 mg, which is 1450 mg short
    Limited by the cap on tooth-2
    Leftovers: none of that material

    """
  expect ask(joined_tooth(), "--researcher Amara --specimen tooth-2 --material enamel --mg 1500")
    == CommandResult { exit_code: 1, stdout }
}

test "a permit is refused a microgram over its material's cap" with scenarios {
  history = joined_tooth() + dated("2027-01-05", [
    cap("tooth-2", "enamel", 20),
    demo_permit("P1", 15, "tooth-2", "enamel"),
    demo_permit("P2", 25, "tooth-2", "dentine"),
    demo_permit("P3", 5.001, "tooth-2", "Enamel"),
  ])
  expect status(history) == refused("line 11: the cap on tooth-2 (enamel) has only 5 mg available")
}

test "a cut is refused over a lowered cap, even after material has come back" with scenarios {
  history = joined_tooth() + dated("2027-01-05", [
    demo_permit("P1", 30, "tooth-2", "enamel"),
    demo_permit("P2", 20, "tooth-2", "dentine"),
    cap("tooth-2", none, 35),
    cut("P1", "S1", 30),
    returned("S1", 30),
    cut("P2", "S2", 6),
  ])
  expect status(history) == refused("line 13: the cap on tooth-2 leaves only 5 mg")
}

test "only a specimen's first join caps it, and an expired permit is let go" with scenarios {
  history = joined_tooth() + dated("2027-01-05", [
    uncap("femur-9", none),
    specimen("rib-4", 1000, "National Museum"),
    cap("rib-4", none, 100),
    specimen("ulna-5", 700, "National Museum"),
    cap("ulna-5", none, 900),
    join("femur-9", "rib-4"),
    join("ulna-5", "tooth-2"),
    demo_permit("P1", 30, "tooth-2", "enamel", expires: date("2027-01-07")),
    demo_permit("P2", 12.5, "tooth-2", "enamel", expires: date("2027-01-08")),
  ])
  stdout = """
    Fossil (mg)                           Limit  Consumed   Held  Returned  Reserved  Available
    femur-9 + rib-4 + tooth-2 + ulna-5  700.000   300.000  0.000     0.000    12.500    387.500

    Cap (mg)    Limit  Sampled  Reserved  Available
    rib-4     100.000    0.000     0.000    100.000
    tooth-2    50.000    0.000    12.500     37.500
    ulna-5    700.000    0.000     0.000    387.500

    Researcher  May apply
    Amara       yes

    """
  expect status(history) == CommandResult { stdout }
}

// Extensions

// In six lines, Amara cuts 100 mg of P2's 500 as S1. P2's last day is 2027-03-31, and its report is
// due on 2027-09-30.
fn cut_femur() -> Text {
  entered = dated("2027-01-04", [
    researcher("Amara"),
    specimen("femur-3", 900, "National Museum"),
    cap("femur-3", "bone", 600),
    demo_consent("National Museum", "Amara", "femur-3"),
  ])
  entered
    + dated("2027-01-11", [demo_permit("P2", 500)])
    + dated("2027-02-01", [cut("P2", "S1", 100)])
}

test "an extended permit is still reserved on its new last day" with scenarios {
  history = cut_femur() + dated("2027-03-20", [extension("P2", date("2027-06-30"))])
  stdout = """
    Fossil (mg)    Limit  Consumed     Held  Returned  Reserved  Available
    femur-3      900.000     0.000  100.000     0.000   400.000    400.000

    Cap (mg)          Limit  Sampled  Reserved  Available
    femur-3 (bone)  600.000  100.000   400.000    100.000

    Researcher  May apply
    Amara       yes

    """
  expect status(history, on: "2027-06-30") == CommandResult { stdout }
}

test "a permit that's extended twice is cut on its last day, and let go on the next"
    with scenarios {
  history = cut_femur()
    + line(
      "2027-03-31",
      `"type":"extension","permit":"P2","expires":"2027-05-31","report_due":null`,
    )
    + line("2027-05-20", `"type":"extension","permit":"P2","expires":"2027-06-30"`)
    + dated("2027-06-30", [cut("P2", "S2", 150)])
  stdout = """
    The request can proceed.
    Available: 350 mg
    Limited by the cap on femur-3 (bone)
    Leftovers: none of that material

    """
  options = "--researcher Amara --specimen femur-3 --material bone --mg 350"
  expect ask(history, options, on: "2027-07-01") == CommandResult { stdout }
}

test "a late extension's report date is only for the sample that's cut after it" with scenarios {
  history = cut_femur()
    + dated("2027-04-06", [extension("P2", date("2027-06-30"), report_due: date("2027-12-31"))])
    + dated("2027-05-03", [cut("P2", "S2", 150)])
  stdout = """
    Fossil (mg)    Limit  Consumed     Held  Returned  Reserved  Available
    femur-3      900.000     0.000  250.000     0.000     0.000    650.000

    Cap (mg)          Limit  Sampled  Reserved  Available
    femur-3 (bone)  600.000  250.000     0.000    350.000

    Researcher  May apply
    Amara       no, overdue: S1 (due 2027-09-30), S2 (due 2027-12-31)

    """
  expect status(history, on: "2028-01-01") == CommandResult { stdout }
}

test "a late extension doesn't change the answer for a day before it" with scenarios {
  history = cut_femur() + dated("2027-04-06", [extension("P2", date("2027-06-30"))])
  stdout = """
    The request can proceed.
    Available: 500 mg
    Limited by the cap on femur-3 (bone)
    Leftovers: none of that material

    """
  stderr = "allowances: left out 1 entry dated after 2027-04-05\n"
  options = "--researcher Amara --specimen femur-3 --material bone --mg 500"
  expect ask(history, options, on: "2027-04-05") == CommandResult { stdout, stderr }
}

test "a late extension is refused if its uncut mass is a microgram too much" with scenarios {
  history = demo
    + dated("2027-01-05", [cut("P2", "S3", 100)])
    + dated("2027-04-01", [demo_permit("P3", 600.001, expires: date("2027-06-30"))])
    + dated("2027-04-06", [extension("P2", date("2027-06-30"))])
  expect status(history, on: "2027-04-06")
    == refused("line 20: the allowance has only 199.999 mg available")
}

test "an overcommitted permit is extended on its last day, and cut up to its cap" with scenarios {
  history = demo
    + dated("2027-01-05", [limit("femur-3", 100), cap("femur-3", "bone", 80)])
    + dated("2027-03-31", [extension("P2", date("2027-06-30"))])
    + dated("2027-06-30", [cut("P2", "S3", 80)])
  stdout = """
    Fossil (mg)        Limit  Consumed    Held  Returned  Reserved  Available
    femur-3          100.000     0.000  80.000     0.000   220.000      0.000  over the limit by 200 mg
    jaw-1 + molar-7  400.000   170.500  20.000    49.500     0.000    160.000

    Cap (mg)          Limit  Sampled  Reserved  Available
    femur-3 (bone)   80.000   80.000   220.000      0.000  over the cap by 220 mg
    jaw-1           500.000  180.000     0.000    160.000
    molar-7         400.000   60.000     0.000    160.000

    Researcher  May apply
    Amara       yes
    Bruno       no, overdue: S2 (due 2026-12-15)

    """
  expect status(history, on: "2027-06-30") == CommandResult { stdout }
}

test "a refused extension, or a cut after its last day, gives no answer" with scenarios {
  to_june = dated("2027-03-20", [extension("P2", date("2027-06-30"))])
  (earlier, on, last, reason) = each(
    (to_june, "2027-07-01", cut("P2", "S2", 1), "line 8: the permit's last day was 2027-06-30"),
    (
      to_june,
      "2027-03-22",
      extension("P2", date("2027-06-30"), report_due: date("2027-12-31")),
      "line 8: the permit's last day is already 2027-06-30",
    ),
    (
      Text(""),
      "2027-03-20",
      extension("P2", date("2027-10-01")),
      "line 7: the report would be due before the permit expires",
    ),
    (
      dated("2027-09-01", [withdrawal("National Museum", "Amara", "femur-3")]),
      "2027-10-01",
      extension("P2", date("2027-11-30"), report_due: date("2028-03-31")),
      "line 8: the researcher's results are overdue for S1",
    ),
    (
      dated("2027-03-01", [custody("femur-3", ["National Museum", "Valley Elders"])]),
      "2027-03-20",
      extension("P2", date("2027-06-30")),
      "line 8: consent is missing from Valley Elders",
    ),
  )

  expect status(cut_femur() + earlier + dated(on, [last]), on) == refused(reason)
}

// Overdue reports

// Amara cuts S4 and then S3 under P2, which is extended past their report date of 2027-09-30. She
// also owes S5 by then under another permit, and S6 by 2027-06-30 for a loan.
fn extended_past_reports() -> Text {
  demo + dated("2027-01-05", [
    cut("P2", "S4", 5),
    demo_permit("P3", 10, material: "enamel"),
    cut("P3", "S5", 10),
    demo_consent("Valley Elders", "Amara", "jaw-1"),
    loan("S1", "S6", 9.5, "Amara", report_due: date("2027-06-30")),
    cut("P2", "S3", 5),
    extension("P2", date("2027-12-31"), report_due: date("2028-06-30")),
  ])
}

test "an extended permit can't be cut while its own samples' reports are overdue" with scenarios {
  history = extended_past_reports() + dated("2027-10-01", [cut("P2", "S7", 290)])
  expect status(history, on: "2027-10-01")
    == refused("line 25: the researcher's results are overdue for S4, S3")
}

test "a later sample stops its permit's cuts if an extension made its report due sooner"
    with scenarios {
  history = demo
    + dated("2027-01-05", [cut("P2", "S3", 5)])
    + dated("2027-02-01", [extension("P2", date("2027-04-30"), report_due: date("2027-06-30"))])
    + dated("2027-04-01", [extension("P2", date("2027-05-31"))])
    + dated("2027-05-31", [cut("P2", "S4", 5)])
    + dated("2027-05-31", [extension("P2", date("2027-12-31"), report_due: date("2028-06-30"))])
    + dated("2027-07-01", [cut("P2", "S5", 5)])
  expect status(history, on: "2027-07-01")
    == refused("line 23: the researcher's results are overdue for S4")
}

test "a permit is cut again once its results are in, whatever else is overdue" with scenarios {
  history = extended_past_reports()
    + dated("2027-09-30", [cut("P2", "S7", 90)])
    + dated("2027-11-01", [results("S3"), results("S4"), cut("P2", "S8", 150)])
  stdout = """
    Fossil (mg)        Limit  Consumed     Held  Returned  Reserved  Available
    femur-3          900.000     0.000  260.000     0.000    50.000    590.000
    jaw-1 + molar-7  400.000   170.500   29.500    40.000     0.000    160.000

    Cap (mg)    Limit  Sampled  Reserved  Available
    jaw-1     500.000  180.000     0.000    160.000
    molar-7   400.000   60.000     0.000    160.000

    Researcher  May apply
    Amara       no, overdue: S5 (due 2027-09-30), S6 (due 2027-06-30)
    Bruno       no, overdue: S2 (due 2026-12-15)

    """
  expect status(history, on: "2027-11-01") == CommandResult { stdout }
}

// Names

test "a fossil or a researcher can't be entered again under a name that's alike" with scenarios {
  (again, reason) = each(
    (specimen("JAW\u{2013}1", 500), "JAW\u{2013}1 is too like jaw-1"),
    (specimen("Molar-7", 500), "Molar-7 is too like molar-7"),
    (specimen("jaw-1", 500), "jaw-1 is already in use"),
    (researcher("bruno"), "bruno is too like Bruno"),
    (researcher("Bruno"), "Bruno is already in use"),
  )

  expect status(demo + dated("2027-01-08", [again])) == refused("line 18: the name {reason}")
}

test "a difference that can't be seen doesn't hide a material's leftovers" with scenarios {
  expect ask(demo, "--researcher Amara --specimen jaw-1 --material enamel\u{200b} --mg 40")
    == refused("--material: has an invisible character or an odd space (see --help)")
}

test "no option takes a name with a format character or a blank symbol" with scenarios {
  (option, name) =
    each(("--researcher", "Amara"), ("--specimen", "jaw-1"), ("--material", "enamel"))
  options = "--researcher Amara --specimen jaw-1 --material enamel --mg 40"
  hidden = name + each("\u{fff9}", "\u{2800}")
  expect ask(demo, options.replace(name, hidden))
    == refused("{option}: has an invisible character or an odd space (see --help)")
}

test "a custodian's name with a direction mark isn't a valid name" with scenarios {
  fields = `"type":"custody","specimen":"femur-3","custodians":["Valley Elders\u200f"]`
  expect status(demo + line("2027-01-05", fields))
    == refused(`line 18: "custodians[0]": isn't a valid name`)
}

// Wrong options and lines

test "a wrong option or history exits with 2, and gives no answer" with scenarios {
  expect ask(demo, "--researcher Amara --specimen femur-3 --material bone --mg 0").exit_code == 2
  expect ask(demo, "--researcher amara --specimen femur-3 --material bone --mg 1")
    == refused("there is no researcher amara")
  expect run_on(demo, "status nothing --on 2027-01-08")
    == refused(`"nothing": no such file or folder`)
  expect status(demo + dated("2027-01-02", [cut("P2", "S3", 301)]))
    == refused("line 18: the permit has only 300 mg left")
}

test "a request for two specimens isn't answered for just the last" with scenarios {
  expect ask(
    demo,
    "--researcher Amara --specimen jaw-1 --material bone --mg 200 --specimen femur-3",
  ) == refused("--specimen was given twice (see --help)")
}

test "any option of either command is refused if it's given twice, even with one value"
    with scenarios {
  request =
    "request history --on 2027-01-08 --researcher Amara --specimen femur-3 --material bone --mg 1"
  (command, name, value) = each(
    ("status history --on 2027-01-08", "--on", "2027-01-08"),
    (request, "--on", "2027-01-08"),
    (request, "--researcher", "Amara"),
    (request, "--specimen", "femur-3"),
    (request, "--material", "bone"),
    (request, "--mg", "1"),
  )

  again = name + each(" ", "=") + value
  expect run_on(demo, "{command} {again}") == refused("{name} was given twice (see --help)")
}

test "a line that gives its type twice is refused with that field's name" with scenarios {
  history = demo + line("2027-01-08", `"type":"researcher","type":"researcher","id":"Chen"`)
  expect status(history) == refused(`line 18: "type": appears twice`)
}
