import ./helpers { day }

const jaw: Str =
  `{"on":"2026-01-01","type":"specimen","id":"jaw","limit_mg":100,"custodians":["museum"]}`

fn write_off(on: Int, mg: Str) -> Text {
  "\{\"on\":\"{day(on)}\",\"type\":\"write_off\",\"specimen\":\"jaw\",\"mg\":{mg}}"
}

fn complaint(history: Str) -> Text {
  _ = fold(history, day(5)) catch e { return "{e}" }
  "none"
}

test "a history is folded through the end of a day" {
  folded =
    fold("{jaw}\r\n\n{write_off(5, "0.25")}\n{write_off(6, "10")}\n{write_off(7, "1")}", day(5))
  expect folded.ledger.collection.individual("jaw").sampled == 0.25
  expect folded.later_entries == 2
  expect fold("", day(5)).ledger.latest is none
}

test "an entry that's out of order isn't lost behind a later one" {
  expect complaint("{jaw}\n\n{write_off(9, "1")}\n{write_off(2, "1")}")
    == "line 4: the history has already reached 2026-01-09"
}

test "a mass is exact and above zero" {
  expect complaint("{jaw}\n{write_off(2, each("0", "-1"))}") == `line 2: "mg": must be more than 0`
  expect complaint("{jaw}\n{write_off(2, "0.0001")}")
    == `line 2: "mg": must have at most 3 digits after the point`
}

test "a malformed line is reported with its number" {
  expect complaint("\n" + jaw.replace(`"museum"`, ""))
    == `line 2: "custodians": must name a custodian`
  expect complaint("\n" + jaw.replace("jaw", "jaw ")) == `line 2: "id": isn't a valid name`
  expect complaint("\n" + jaw.replace(`"id"`, `"note":1,"id"`))
    == "line 2: the name at column 38 isn't allowed here"
}

test "a damaged history is read or refused, and never causes a panic" (position: u8, byte: u8?) {
  var history = copy "{jaw}\n{write_off(2, "1.5")}".bytes
  at = Int(position) % history.size
  if byte is some(other) { history[at] = other } else { history.truncate(at) }
  expect complaint(history.utf8_lossy()).cut(' ').0 is "none" | "line"
}
