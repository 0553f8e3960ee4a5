// Reads a history that has one JSON object on each line.
import format
import json { Json }
import time { Date }
import ./events { Entry, Event }
import ./ledger { Ledger, is_in_order, is_new }
import ./refusal { Refusal }

pub data Folded { ledger: Ledger, later_entries: Size }

// Lines are numbered from 1.
pub data BadLine { number: Int, cause: Cause }
pub type Cause = malformed(Text) | refused(Refusal)

pub BadLine is Shown {
  fn text(self) -> Text {
    match @cause {
      :malformed(reason) => "line {@number}: {reason}"
      :refused(refusal) => "line {@number}: {refusal}"
    }
  }
}

data Line is Json { on: Date, event: format.Flat<Event> }

// Returns the ledger as it stood at the end of a day, or fails with the first BadLine. The entries
// after that day are checked too, since one that's out of order among them may belong before it.
pub fn fold(history: Str, through: Date) -> Folded {
  spec lines = history.lines().filter(line => not line.is_blank())

  // Every line that isn't blank is recorded as it was read, in order, and no refusal is passed
  // over.
  claim before Ledger.record(_, entry) {
    lines.get(Ledger.record.calls.size) is some(line)
      and last parse(text) returned parsed
      and text == line
      and parsed == entry
  }

  claim if succeeds {
    Ledger.record.calls.size == lines.size and Ledger.record never failed
  }

  // No later entry gets into the answer.
  claim if succeeds { is_in_order(result.ledger, through) }

  // The first entry goes into a new ledger, and each other into the one that the last entry left.
  // After `returned`, a call's ledger is as that call left it.
  claim before Ledger.record(ledger, _) {
    if Ledger.record called {
      last Ledger.record(left, _) returned _ and identical(ledger, left)
    } else {
      is_new(ledger)
    }
  }

  // The answer is what the last entry up to that day left, or a new ledger if there's none.
  claim if succeeds {
    after Ledger.record(left, entry) returned _ {
      if entry.on <= through and are_all_later(through) { identical(result.ledger, left) }
    }
  }

  claim if succeeds and are_all_later(through) { is_new(result.ledger) }

  var ledger = Ledger(), snapshot: Ledger? = none, later_entries: Size = 0
  for index, line in history.lines() {
    invariant Ledger.record.calls.size
      == history.lines()[..index].filter(it => not it.is_blank()).size
    invariant (snapshot is none) == is_in_order(ledger, through)

    if line.is_blank() { continue }
    number = index + 1
    entry = parse(line) catch e { fail BadLine { number, cause: :malformed(describe(e)) } }
    if entry.on > through {
      if snapshot is none { snapshot = copy ledger }
      later_entries += 1
    }

    ledger.record(entry) catch refusal { fail BadLine { number, cause: :refused(refusal) } }
  }

  Folded { ledger: snapshot else ledger, later_entries }
}

// Each of the entries that have been recorded is dated after that day.
spec fn are_all_later(day: Date) -> Bool {
  every Ledger.record(_, entry) returned _ { entry.on > day }
}

// An unknown field is refused, since it may be a condition that its author expects to be kept.
fn parse(line: Str) -> Entry {
  Line { on, event } = json.decode_strict<Line>(line)
  Entry { on, event: event.value }
}

fn describe(error: json.Error) -> Text {
  // An error's own text is meant for a log, and may show a repeated name as "*".
  if error.cause is :duplicate_name { return error.public_message() }

  // The JSON reader sees one line at a time, so its own line number would mislead.
  copy "{error}".trim_prefix("line 1: ")
}
