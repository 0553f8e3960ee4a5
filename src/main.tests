// These tests run the real main on a simulated machine.
import server/scenarios { CommandResult, run_command, write_file }

const demo: [u8] = embed "../demo/history.jsonl"

fn with_demo(scene: fn()) {
  scenarios.run(main, autostart: false, () => {
    write_file("demo", demo)
    scene()
  })
}

fn append(line: Str) { write_file("demo", concat([demo, line])) }

fn ask(options: Str) -> CommandResult { run_command("request demo --on 2027-01-08 {options}") }

test "status shows every fossil and every researcher" with scenarios {
  expected = """
    Fossil (mg)        Limit  Consumed    Held  Returned  Reserved  Available
    femur-3          900.000     0.000   0.000     0.000   300.000    600.000
    jaw-1 + molar-7  400.000   170.500  20.000    49.500     0.000    160.000

    Cap (mg)    Limit  Sampled  Reserved  Available
    jaw-1     500.000  180.000     0.000    160.000
    molar-7   400.000   60.000     0.000    160.000

    Researcher  May apply
    Amara       yes
    Bruno       no, overdue: S2 (due 2026-12-15)

    """
  with_demo(() => {
    expect run_command("status demo --on 2027-01-08") == CommandResult { stdout: expected }
  })
}

test "status points out a fossil that's over its limit" with scenarios {
  with_demo(() => {
    append(`{"on":"2027-01-02","type":"limit","specimen":"molar-7","limit_mg":200}`)
    expect run_command("status demo --on 2027-01-08").stdout
      .contains("0.000  over the limit by 40 mg\n")
  })
}

test "a skeleton of many fragments doesn't widen the other fossils' rows" with scenarios {
  var lines = ""
  for number in 0..125 {
    start = `{"on":"2027-01-02","type":`
    id = "\"ARA-VP-6/500-{number}\""
    lines += start + `"specimen","limit_mg":900,"custodians":["Authority"],"id":` + id + "}\n"
    lines += start + `"join","specimen":"femur-3","other":` + id + "}\n"
  }

  with_demo(() => {
    append(lines)
    expect run_command("status demo --on 2027-01-08").stdout
      .contains("\njaw-1 + molar-7  400.000   170.500  20.000    49.500     0.000    160.000\n")
  })
}

test "an answer for an earlier day says that entries were left out" with scenarios {
  with_demo(() => {
    result = run_command("status demo --on 2026-03-08")
    expect result.exit_code == 0 and result.stdout.contains("\nmolar-7 ")
    expect result.stderr == "allowances: left out 8 entries dated after 2026-03-08\n"
  })
}

test "a request that can proceed exits with 0" with scenarios {
  with_demo(() => {
    expect ask("--researcher Amara --specimen femur-3 --material bone --mg 600") == CommandResult {
      stdout: "The request can proceed.\nAvailable: 600 mg\nLeftovers: none of that material\n",
    }
  })
}

test "a request that can't proceed exits with 1, and says why" with scenarios {
  expected = """
    The request can't proceed.
    Available: 160 mg, which is 40 mg short
    Consent missing: National Museum, Valley Elders
    Reports overdue: S2 (due 2026-12-15)
    Leftovers wouldn't be enough: 49.5 mg of S1 (from jaw-1)
    Consent missing for leftovers from jaw-1: Valley Elders

    """
  with_demo(() => {
    expect ask("--researcher Bruno --specimen molar-7 --material enamel --mg 200")
      == CommandResult { exit_code: 1, stdout: expected }
    expect ask("--researcher Amara --specimen jaw-1 --material enamel --mg 40").stdout
      .ends_with("\nLeftovers would serve: 49.5 mg of S1 (from jaw-1)\n")
  })
}

test "a difference that can't be seen doesn't hide a material's leftovers" with scenarios {
  with_demo(() => {
    expect ask("--researcher Amara --specimen jaw-1 --material enamel\u{200b} --mg 40")
      == CommandResult {
        exit_code: 2,
        stderr: "allowances: --material: has an invisible character or an odd space (see --help)\n",
      }
  })
}

test "no option takes a name with a format character or a blank symbol" with scenarios {
  (option, name) =
    each(("--researcher", "Amara"), ("--specimen", "jaw-1"), ("--material", "enamel"))
  options = "--researcher Amara --specimen jaw-1 --material enamel --mg 40"
  reason = "has an invisible character or an odd space"
  hidden = name + each("\u{fff9}", "\u{2800}")
  with_demo(() => {
    expect ask(options.replace(name, hidden))
      == CommandResult { exit_code: 2, stderr: "allowances: {option}: {reason} (see --help)\n" }
  })
}

test "a wrong option or history exits with 2, and gives no answer" with scenarios {
  with_demo(() => {
    expect ask("--researcher Amara --specimen femur-3 --material bone --mg 0").exit_code == 2
    expect ask("--researcher amara --specimen femur-3 --material bone --mg 1")
      == CommandResult { exit_code: 2, stderr: "allowances: there is no researcher amara\n" }
    expect run_command("status nothing --on 2027-01-08")
      == CommandResult { exit_code: 2, stderr: "allowances: \"nothing\": no such file or folder\n" }

    append(`{"on":"2027-01-02","type":"cut","permit":"P2","sample":"S3","mg":301}`)
    expect run_command("status demo --on 2027-01-08") == CommandResult {
      exit_code: 2,
      stderr: "allowances: line 18: the permit has only 300 mg left\n",
    }
  })
}

test "a request for two specimens isn't answered for just the last" with scenarios {
  with_demo(() => {
    expect ask("--researcher Amara --specimen jaw-1 --material bone --mg 200 --specimen femur-3")
      == CommandResult {
        exit_code: 2,
        stderr: "allowances: --specimen was given twice (see --help)\n",
      }
  })
}

test "any option of either command is refused if it's given twice, even with one value"
    with scenarios {
  request =
    "request demo --on 2027-01-08 --researcher Amara --specimen femur-3 --material bone --mg 1"
  (command, name, value) = each(
    ("status demo --on 2027-01-08", "--on", "2027-01-08"),
    (request, "--on", "2027-01-08"),
    (request, "--researcher", "Amara"),
    (request, "--specimen", "femur-3"),
    (request, "--material", "bone"),
    (request, "--mg", "1"),
  )

  again = name + each(" ", "=") + value
  with_demo(() => {
    expect run_command("{command} {again}")
      == CommandResult { exit_code: 2, stderr: "allowances: {name} was given twice (see --help)\n" }
  })
}

// The line for an entry of the day that's asked about, given all that follows "type".
fn entry(rest: Str) -> Text { `{"on":"2027-01-08","type":` + rest + "}\n" }

fn consent(custodian: Str, researcher: Str, specimen: Str) -> Text {
  entry(
    `"consent","until":"2027-12-31",`
      + "\"custodian\":\"{custodian}\",\"researcher\":\"{researcher}\",\"specimen\":\"{specimen}\""
  )
}

test "a capital doesn't hide a material's leftovers" with scenarios {
  expected = """
    The request can proceed.
    Available: 160 mg
    Leftovers would serve: 49.5 mg of S1 (from jaw-1)

    """
  with_demo(() => {
    append(consent("Valley Elders", "Amara", "jaw-1"))
    expect ask("--researcher Amara --specimen jaw-1 --material Enamel --mg 40")
      == CommandResult { stdout: expected }
  })
}

test "a fossil or a researcher can't be entered again under a name that's alike" with scenarios {
  specimen = `"specimen","limit_mg":500,"custodians":["National Museum"]`
  (kind, id, reason) = each(
    (specimen, "JAW\u{2013}1", "is too like jaw-1"),
    (specimen, "Molar-7", "is too like molar-7"),
    (specimen, "jaw-1", "is already in use"),
    (`"researcher"`, "bruno", "is too like Bruno"),
    (`"researcher"`, "Bruno", "is already in use"),
  )

  with_demo(() => {
    append(entry("{kind},\"id\":\"{id}\""))
    expect run_command("status demo --on 2027-01-08")
      == CommandResult { exit_code: 2, stderr: "allowances: line 18: the name {id} {reason}\n" }
  })
}

test "an answer names the consent that a loan of its leftovers would lack" with scenarios {
  expected = """
    The request can proceed.
    Available: 160 mg
    Leftovers would serve: 49.5 mg of S1 (from jaw-1)
    Consent missing for leftovers from jaw-1: Valley Elders

    """
  with_demo(() => {
    append(
      consent("Valley Elders", "Amara", "molar-7") + consent("National Museum", "Amara", "molar-7")
    )
    expect ask("--researcher Amara --specimen molar-7 --material enamel --mg 40")
      == CommandResult { stdout: expected }
  })
}

// Amara is granted a permit, cuts all of it as one sample and returns that untouched.
fn leftover(permit: Str, sample: Str, specimen: Str, material: Str, mg: Str) -> Text {
  part = "\"sample\":\"{sample}\",\"mg\":{mg}"
  entry(
    `"permit","researcher":"Amara","expires":"2027-03-31","report_due":"2027-09-30",`
      + "\"id\":\"{permit}\",\"specimen\":\"{specimen}\",\"material\":\"{material}\",\"mg\":{mg}"
  )
    + entry("\"cut\",\"permit\":\"{permit}\",{part}")
    + entry("\"returned\",{part}")
}

test "each other fragment with leftovers gets one line of missing consent" with scenarios {
  lines = entry(`"researcher","id":"Chen"`)
    + entry(`"specimen","id":"canine-2","limit_mg":400,"custodians":["National Museum"]`)
    + consent("National Museum", "Amara", "canine-2")
    + leftover("P3", "S3", "canine-2", "ENAMEL", "10")
    + leftover("P4", "S4", "canine-2", "Enamel", "5")
    + entry(`"join","specimen":"canine-2","other":"jaw-1"`)
    + consent("National Museum", "Amara", "molar-7")
    + consent("Valley Elders", "Amara", "molar-7")
    + leftover("P5", "S5", "molar-7", "enamel", "20")
    + consent("National Museum", "Chen", "molar-7")
    + consent("Valley Elders", "Chen", "jaw-1")
  expected = """
    The request can't proceed.
    Available: 125 mg
    Consent missing: Valley Elders
    Leftovers wouldn't be enough: 49.5 mg of S1 (from jaw-1), 20 mg of S5 (from molar-7), 10 mg of S3 (from canine-2), 5 mg of S4 (from canine-2)
    Consent missing for leftovers from canine-2: National Museum, Valley Elders
    Consent missing for leftovers from jaw-1: National Museum

    """
  with_demo(() => {
    append(lines)
    expect ask("--researcher Chen --specimen molar-7 --material enamel --mg 100")
      == CommandResult { exit_code: 1, stdout: expected }
  })
}

test "a line that gives its type twice is refused with that field's name" with scenarios {
  with_demo(() => {
    append(entry(`"researcher","type":"researcher","id":"Chen"`))
    expect run_command("status demo --on 2027-01-08")
      == CommandResult { exit_code: 2, stderr: "allowances: line 18: \"type\": appears twice\n" }
  })
}

test "an answer lists every leftover, largest first, with ties by sample" with scenarios {
  lines = consent("Valley Elders", "Amara", "jaw-1")
    + leftover("P3", "S4", "jaw-1", "enamel", "10.25")
    + leftover("P4", "S3", "jaw-1", "enamel", "10.25")
  expected = """
    The request can proceed.
    Available: 139.5 mg
    Leftovers would serve: 49.5 mg of S1 (from jaw-1), 10.25 mg of S3 (from jaw-1), 10.25 mg of S4 (from jaw-1)

    """
  with_demo(() => {
    append(lines)
    expect ask("--researcher Amara --specimen jaw-1 --material enamel --mg 70")
      == CommandResult { stdout: expected }
  })
}

test "the smallest shortfall is pointed out" with scenarios {
  expected = """
    The request can't proceed.
    Available: 600 mg, which is 0.001 mg short
    Leftovers: none of that material

    """
  with_demo(() => {
    expect ask("--researcher Amara --specimen femur-3 --material bone --mg 600.001")
      == CommandResult { exit_code: 1, stdout: expected }
  })
}

test "the smallest excess is pointed out, and so is a single entry left out" with scenarios {
  lines = entry(`"limit","specimen":"molar-7","limit_mg":239.999`)
    + `{"on":"2027-01-09","type":"results","sample":"S2"}`
  expected = """
    Fossil (mg)        Limit  Consumed    Held  Returned  Reserved  Available
    femur-3          900.000     0.000   0.000     0.000   300.000    600.000
    jaw-1 + molar-7  239.999   170.500  20.000    49.500     0.000      0.000  over the limit by 0.001 mg

    Cap (mg)    Limit  Sampled  Reserved  Available
    jaw-1     500.000  180.000     0.000      0.000
    molar-7   400.000   60.000     0.000      0.000

    Researcher  May apply
    Amara       yes
    Bruno       no, overdue: S2 (due 2026-12-15)

    """
  warning = "allowances: left out 1 entry dated after 2027-01-08\n"
  with_demo(() => {
    append(lines)
    expect run_command("status demo --on 2027-01-08")
      == CommandResult { stdout: expected, stderr: warning }
    expect ask("--researcher Amara --specimen femur-3 --material bone --mg 1").stderr == warning
  })
}

test "an uncap of a whole specimen is refused if only a material of it is capped" with scenarios {
  with_demo(() => {
    append(
      entry(`"cap","specimen":"femur-3","material":"bone","limit_mg":500`)
        + entry(`"uncap","specimen":"femur-3"`)
    )
    expect run_command("status demo --on 2027-01-08")
      == CommandResult { exit_code: 2, stderr: "allowances: line 19: there is no such cap\n" }
  })
}

test "an answer names the cap that limits it, as its latest entry spelled it" with scenarios {
  lines = entry(`"cap","specimen":"jaw-1","material":"enamel","limit_mg":190`)
    + entry(`"cap","specimen":"jaw-1","material":"Enamel","limit_mg":200`)
    + entry(`"cap","specimen":"jaw-1","material":"bone","limit_mg":0`)
  expected = """
    The request can't proceed.
    Available: 20 mg, which is 20 mg short
    Limited by the cap on jaw-1 (Enamel)
    Other materials capped on jaw-1: bone
    Consent missing: Valley Elders
    Leftovers would serve: 49.5 mg of S1 (from jaw-1)

    """
  with_demo(() => {
    append(lines)
    expect ask("--researcher Amara --specimen jaw-1 --material ENAMEL --mg 40")
      == CommandResult { exit_code: 1, stdout: expected }
  })
}

test "a request that can proceed is told of a cap only if that leaves less than the limit"
    with scenarios {
  (limit_mg, mg, bound) = each(
    ("900", "600", "Available: 600 mg\n"),
    ("899.999", "599.999", "Available: 599.999 mg\nLimited by the cap on femur-3\n"),
  )

  lines = entry(`"cap","specimen":"femur-3","material":"bone","limit_mg":100`)
    + entry(`"uncap","specimen":"femur-3","material":"Bone"`)
    + entry(`"cap","specimen":"femur-3","limit_mg":` + limit_mg)
  with_demo(() => {
    append(lines)
    expect ask("--researcher Amara --specimen femur-3 --material bone --mg {mg}") == CommandResult {
      stdout: "The request can proceed.\n{bound}Leftovers: none of that material\n",
    }
  })
}

test "status lists the caps that entries and joins have made" with scenarios {
  lines = entry(`"write_off","specimen":"molar-7","material":"dentine","mg":5`)
    + entry(`"cap","specimen":"molar-7","material":"Enamel","limit_mg":70`)
    + entry(`"cap","specimen":"molar-7","material":"dentine","limit_mg":64.999`)
    + entry(`"cap","specimen":"femur-3","material":"bone","limit_mg":800`)
    + entry(`"cap","specimen":"femur-3","limit_mg":350`)
  expected = """
    Fossil (mg)        Limit  Consumed    Held  Returned  Reserved  Available
    femur-3          900.000     0.000   0.000     0.000   300.000    600.000
    jaw-1 + molar-7  400.000   175.500  20.000    49.500     0.000    155.000

    Cap (mg)             Limit  Sampled  Reserved  Available
    femur-3            350.000    0.000   300.000     50.000
    femur-3 (bone)     800.000    0.000   300.000     50.000
    jaw-1              500.000  180.000     0.000    155.000
    molar-7            400.000   65.000     0.000    155.000
    molar-7 (dentine)   64.999   65.000     0.000      0.000  over the cap by 0.001 mg
    molar-7 (Enamel)    70.000   60.000     0.000     10.000

    Researcher  May apply
    Amara       yes
    Bruno       no, overdue: S2 (due 2026-12-15)

    """
  with_demo(() => {
    append(lines)
    expect run_command("status demo --on 2027-01-08") == CommandResult { stdout: expected }
  })
}

// An entry of three days before the one that's asked about.
fn earlier(rest: Str) -> Text {
  entry(rest).replace(`"on":"2027-01-08"`, `"on":"2027-01-05"`)
}

fn material_cap(specimen: Str, material: Str, limit_mg: Int) -> Text {
  earlier("\"cap\",\"specimen\":\"{specimen}\",\"material\":\"{material}\",\"limit_mg\":{limit_mg}")
}

test "a request for a misspelled material is told which materials are capped" with scenarios {
  lines = material_cap("femur-3", "enamel", 50)
    + material_cap("femur-3", "dentine", 0)
    + material_cap("femur-3", "Enamel", 40)
    + material_cap("femur-3", "cementum", 0)
    + earlier(`"uncap","specimen":"femur-3","material":"cementum"`)
    + earlier(`"cap","specimen":"femur-3","limit_mg":900`)
  expected = """
    The request can proceed.
    Available: 600 mg
    Other materials capped on femur-3: dentine, Enamel
    Leftovers: none of that material

    """
  with_demo(() => {
    append(lines)
    expect ask("--researcher Amara --specimen femur-3 --material dentin --mg 500")
      == CommandResult { stdout: expected }
  })
}

test "a request's own cap, and other specimens' caps, aren't listed as other materials"
    with scenarios {
  lines = material_cap("jaw-1", "enamel", 200)
    + material_cap("molar-7", "bone", 0)
    + material_cap("femur-3", "dentine", 0)
  expected = """
    The request can't proceed.
    Available: 20 mg, which is 20 mg short
    Limited by the cap on jaw-1 (enamel)
    Consent missing: Valley Elders
    Leftovers would serve: 49.5 mg of S1 (from jaw-1)

    """
  with_demo(() => {
    append(lines)
    expect ask("--researcher Amara --specimen jaw-1 --material ENAMEL --mg 40")
      == CommandResult { exit_code: 1, stdout: expected }
  })
}

fn specimen(id: Str, limit_mg: Int) -> Text {
  earlier(
    `"specimen","custodians":["National Museum"],` + "\"id\":\"{id}\",\"limit_mg\":{limit_mg}"
  )
}

fn tooth_permit(id: Str, material: Str, mg: Str, expires: Str = "2027-03-31") -> Text {
  earlier(
    `"permit","researcher":"Amara","specimen":"tooth-2","report_due":"2027-09-30",`
      + "\"id\":\"{id}\",\"material\":\"{material}\",\"mg\":{mg},\"expires\":\"{expires}\""
  )
}

// In seven lines a tooth is joined to a femur, whose limit is then restored. These lines follow.
fn run_on_tooth(lines: Str, command: Str, check: fn(CommandResult)) {
  history = earlier(`"researcher","id":"Amara"`)
    + specimen("tooth-2", 50)
    + specimen("femur-9", 2000)
    + earlier(`"write_off","specimen":"femur-9","mg":300`)
    + consent("National Museum", "Amara", "tooth-2").replace("2027-01-08", "2027-01-05")
    + earlier(`"join","specimen":"tooth-2","other":"femur-9"`)
    + earlier(`"limit","specimen":"femur-9","limit_mg":2000`)
  scenarios.run(main, autostart: false, () => {
    write_file("history", history + lines)
    check(run_command("{command} history --on 2027-01-08"))
  })
}

test "a femur's limit doesn't open up the tooth that's joined to it" with scenarios {
  expected = """
    The request can't proceed.
    Available: 50 mg, which is 1450 mg short
    Limited by the cap on tooth-2
    Leftovers: none of that material

    """
  command = "request --researcher Amara --specimen tooth-2 --material enamel --mg 1500"
  run_on_tooth("", command, result => {
    expect result == CommandResult { exit_code: 1, stdout: expected }
  })
}

test "a permit is refused a microgram over its material's cap" with scenarios {
  lines = earlier(`"cap","specimen":"tooth-2","material":"enamel","limit_mg":20`)
    + tooth_permit("P1", "enamel", "15")
    + tooth_permit("P2", "dentine", "25")
    + tooth_permit("P3", "Enamel", "5.001")
  stderr = "allowances: line 11: the cap on tooth-2 (enamel) has only 5 mg available\n"
  run_on_tooth(lines, "status", result => {
    expect result == CommandResult { exit_code: 2, stderr }
  })
}

test "a cut is refused over a lowered cap, even after material has come back" with scenarios {
  lines = tooth_permit("P1", "enamel", "30")
    + tooth_permit("P2", "dentine", "20")
    + earlier(`"cap","specimen":"tooth-2","limit_mg":35`)
    + earlier(`"cut","permit":"P1","sample":"S1","mg":30`)
    + earlier(`"returned","sample":"S1","mg":30`)
    + earlier(`"cut","permit":"P2","sample":"S2","mg":6`)
  stderr = "allowances: line 13: the cap on tooth-2 leaves only 5 mg\n"
  run_on_tooth(lines, "status", result => {
    expect result == CommandResult { exit_code: 2, stderr }
  })
}

test "only a specimen's first join caps it, and an expired permit is let go" with scenarios {
  lines = earlier(`"uncap","specimen":"femur-9"`)
    + specimen("rib-4", 1000)
    + earlier(`"cap","specimen":"rib-4","limit_mg":100`)
    + specimen("ulna-5", 700)
    + earlier(`"cap","specimen":"ulna-5","limit_mg":900`)
    + earlier(`"join","specimen":"femur-9","other":"rib-4"`)
    + earlier(`"join","specimen":"ulna-5","other":"tooth-2"`)
    + tooth_permit("P1", "enamel", "30", expires: "2027-01-07")
    + tooth_permit("P2", "enamel", "12.5", expires: "2027-01-08")
  expected = """
    Fossil (mg)                           Limit  Consumed   Held  Returned  Reserved  Available
    femur-9 + rib-4 + tooth-2 + ulna-5  700.000   300.000  0.000     0.000    12.500    387.500

    Cap (mg)    Limit  Sampled  Reserved  Available
    rib-4     100.000    0.000     0.000    100.000
    tooth-2    50.000    0.000    12.500     37.500
    ulna-5    700.000    0.000     0.000    387.500

    Researcher  May apply
    Amara       yes

    """
  run_on_tooth(lines, "status", result => { expect result == CommandResult { stdout: expected } })
}

// In six lines, Amara cuts 100 mg of P2's 500 as S1. P2's last day is 2027-03-31, and its report is
// due on 2027-09-30.
const femur_history: Str = """
  \{"on":"2027-01-04","type":"researcher","id":"Amara"}
  \{"on":"2027-01-04","type":"specimen","id":"femur-3","limit_mg":900,"custodians":["National Museum"]}
  \{"on":"2027-01-04","type":"cap","specimen":"femur-3","material":"bone","limit_mg":600}
  \{"on":"2027-01-04","type":"consent","custodian":"National Museum","researcher":"Amara","specimen":"femur-3","until":"2027-12-31"}
  \{"on":"2027-01-11","type":"permit","id":"P2","researcher":"Amara","specimen":"femur-3","material":"bone","mg":500,"expires":"2027-03-31","report_due":"2027-09-30"}
  \{"on":"2027-02-01","type":"cut","permit":"P2","sample":"S1","mg":100}

  """

fn run_on_femur(lines: Str, command: Str, expected: CommandResult) {
  scenarios.run(main, autostart: false, () => {
    write_file("history", femur_history + lines)
    expect run_command("{command} history") == expected
  })
}

fn dated(on: Str, rest: Str) -> Text { "\{\"on\":\"{on}\",\"type\":{rest}}\n" }

fn extension(on: Str, expires: Str, more: Str = "") -> Text {
  dated(on, `"extension","permit":"P2",` + "\"expires\":\"{expires}\"{more}")
}

fn second_cut(on: Str, mg: Int) -> Text { cut(on, "P2", "S2", mg) }

test "an extended permit is still reserved on its new last day" with scenarios {
  stdout = """
    Fossil (mg)    Limit  Consumed     Held  Returned  Reserved  Available
    femur-3      900.000     0.000  100.000     0.000   400.000    400.000

    Cap (mg)          Limit  Sampled  Reserved  Available
    femur-3 (bone)  600.000  100.000   400.000    100.000

    Researcher  May apply
    Amara       yes

    """
  lines = extension("2027-03-20", "2027-06-30")
  run_on_femur(lines, "status --on 2027-06-30", CommandResult { stdout })
}

test "a permit that's extended twice is cut on its last day, and let go on the next"
    with scenarios {
  lines = extension("2027-03-31", "2027-05-31", `,"report_due":null`)
    + extension("2027-05-20", "2027-06-30")
    + second_cut("2027-06-30", 150)
  stdout = """
    The request can proceed.
    Available: 350 mg
    Limited by the cap on femur-3 (bone)
    Leftovers: none of that material

    """
  command = "request --on 2027-07-01 --researcher Amara --specimen femur-3 --material bone --mg 350"
  run_on_femur(lines, command, CommandResult { stdout })
}

test "a late extension's report date is only for the sample that's cut after it" with scenarios {
  lines = extension("2027-04-06", "2027-06-30", `,"report_due":"2027-12-31"`)
    + second_cut("2027-05-03", 150)
  stdout = """
    Fossil (mg)    Limit  Consumed     Held  Returned  Reserved  Available
    femur-3      900.000     0.000  250.000     0.000     0.000    650.000

    Cap (mg)          Limit  Sampled  Reserved  Available
    femur-3 (bone)  600.000  250.000     0.000    350.000

    Researcher  May apply
    Amara       no, overdue: S1 (due 2027-09-30), S2 (due 2027-12-31)

    """
  run_on_femur(lines, "status --on 2028-01-01", CommandResult { stdout })
}

test "a late extension doesn't change the answer for a day before it" with scenarios {
  stdout = """
    The request can proceed.
    Available: 500 mg
    Limited by the cap on femur-3 (bone)
    Leftovers: none of that material

    """
  stderr = "allowances: left out 1 entry dated after 2027-04-05\n"
  command = "request --on 2027-04-05 --researcher Amara --specimen femur-3 --material bone --mg 500"
  run_on_femur(extension("2027-04-06", "2027-06-30"), command, CommandResult { stdout, stderr })
}

test "a refused extension, or a cut after its last day, gives no answer" with scenarios {
  to_june = extension("2027-03-20", "2027-06-30")
  withdrawal =
    `"withdrawal","custodian":"National Museum","researcher":"Amara","specimen":"femur-3"`
  custody = `"custody","specimen":"femur-3","custodians":["National Museum","Valley Elders"]`
  (lines, on, reason) = each(
    (
      to_june + second_cut("2027-07-01", 1),
      "2027-07-01",
      "line 8: the permit's last day was 2027-06-30",
    ),
    (
      to_june + extension("2027-03-22", "2027-06-30", `,"report_due":"2027-12-31"`),
      "2027-03-22",
      "line 8: the permit's last day is already 2027-06-30",
    ),
    (
      extension("2027-03-20", "2027-10-01"),
      "2027-03-20",
      "line 7: the report would be due before the permit expires",
    ),
    (
      dated("2027-09-01", withdrawal)
        + extension("2027-10-01", "2027-11-30", `,"report_due":"2028-03-31"`),
      "2027-10-01",
      "line 8: the researcher's results are overdue for S1",
    ),
    (
      dated("2027-03-01", custody) + to_june,
      "2027-03-20",
      "line 8: consent is missing from Valley Elders",
    ),
  )

  stderr = "allowances: {reason}\n"
  run_on_femur(lines, "status --on {on}", CommandResult { exit_code: 2, stderr })
}

fn cut(on: Str, permit: Str, sample: Str, mg: Int) -> Text {
  dated(on, "\"cut\",\"permit\":\"{permit}\",\"sample\":\"{sample}\",\"mg\":{mg}")
}

// Amara cuts S4 and then S3 under P2, which is extended past their report date of 2027-09-30. She
// also owes S5 by then under another permit, and S6 by 2027-06-30 for a loan.
fn extended_past_reports() -> Text {
  on = "2027-01-05"
  cut(on, "P2", "S4", 5)
    + earlier(
      `"permit","id":"P3","researcher":"Amara","specimen":"femur-3","material":"enamel","mg":10,`
        + `"expires":"2027-03-31","report_due":"2027-09-30"`
    )
    + cut(on, "P3", "S5", 10)
    + consent("Valley Elders", "Amara", "jaw-1").replace("2027-01-08", on)
    + earlier(
      `"loan","leftover":"S1","sample":"S6","researcher":"Amara","mg":9.5,"report_due":"2027-06-30"`
    )
    + cut(on, "P2", "S3", 5)
    + extension(on, "2027-12-31", `,"report_due":"2028-06-30"`)
}

test "an extended permit can't be cut while its own samples' reports are overdue" with scenarios {
  with_demo(() => {
    append(extended_past_reports() + cut("2027-10-01", "P2", "S7", 290))
    expect run_command("status demo --on 2027-10-01") == CommandResult {
      exit_code: 2,
      stderr: "allowances: line 25: the researcher's results are overdue for S4, S3\n",
    }
  })
}

test "a permit is cut again once its results are in, whatever else is overdue" with scenarios {
  lines = extended_past_reports()
    + cut("2027-09-30", "P2", "S7", 90)
    + dated("2027-11-01", `"results","sample":"S3"`)
    + dated("2027-11-01", `"results","sample":"S4"`)
    + cut("2027-11-01", "P2", "S8", 150)
  expected = """
    Fossil (mg)        Limit  Consumed     Held  Returned  Reserved  Available
    femur-3          900.000     0.000  260.000     0.000    50.000    590.000
    jaw-1 + molar-7  400.000   170.500   29.500    40.000     0.000    160.000

    Cap (mg)    Limit  Sampled  Reserved  Available
    jaw-1     500.000  180.000     0.000    160.000
    molar-7   400.000   60.000     0.000    160.000

    Researcher  May apply
    Amara       no, overdue: S5 (due 2027-09-30), S6 (due 2027-06-30)
    Bruno       no, overdue: S2 (due 2026-12-15)

    """
  with_demo(() => {
    append(lines)
    expect run_command("status demo --on 2027-11-01") == CommandResult { stdout: expected }
  })
}
