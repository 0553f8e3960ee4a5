// The command that drives the library. It only reads the history, which curators edit themselves.
import cli
import io
import system
import time { Date }
import ./display
import ./history
import ./ledger { Ledger }
import ./requests { Request }
import ./summary
import ./values { Material, Portion, Researcher, SpecimenId }

// Works out fossil sampling allowances from a history.
type Command =
  | status(history: cli.File, Status)  // show each fossil's allowance, and who may apply
  | request(history: cli.File, Asked)  // say whether a new request can proceed

data Status {
  on: Date,  // the day to answer for, as YYYY-MM-DD
}

data Asked {
  on: Date,                // the day to answer for, as YYYY-MM-DD
  researcher: Researcher,  // who is asking
  specimen: SpecimenId,    // what they would sample
  material: Material,      // the kind of tissue, such as enamel
  mg: Portion,             // how many milligrams they need
}

Command is cli.Cli

fn load(file: cli.File, on: Date) -> Ledger {
  folded = history.fold(io.read_text(file.path()), on)
  if folded.later_entries > 0 {
    io.print_error(
      "allowances: left out {folded.later_entries.with_noun("entry", "entries")} dated after {on}"
    )
  }

  folded.ledger
}

fn run(command: Command) -> u8 {
  match command {
    :status(file, Status { on }) => {
      ledger = load(file, on)
      io.write_stdout(
        display.status(
          summary.allowances(ledger, on),
          summary.cap_allowances(ledger, on),
          summary.standings(ledger, on),
        )
      )
      0
    }
    :request(file, Asked { on, researcher, specimen, material, mg }) => {
      answer = requests.assess(load(file, on), Request { researcher, specimen, material, mg }, on)
      io.write_stdout(display.assessment(answer, specimen))
      if answer.can_proceed { 0 } else { 1 }
    }
  }
}

fn main() -> u8 {
  command = cli.read<Command>("allowances", reject_repeats: true) catch e { return cli.report(e) }
  run(command) catch e { io.report(2, "allowances: {system.unquoted_line("{e}")}") }
}
