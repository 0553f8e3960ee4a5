import json { Json }

test "a name is plain text with nothing around it" {
  expect is_name(each("KNM-ER 1470", "Gómez", "x"))
  expect not is_name(each("", " ", " ada", "ada ", "ada\u{a0}", "a\nb", "a\u{1b}[2Jb"))
}

test "a mass is printed without trailing zeros" {
  expect milligrams(120) == "120 mg"
  expect milligrams(0.25) == "0.25 mg"
  expect milligrams(0) == "0 mg"
}

// Whether the text is a name. Every kind of name has to agree.
fn is_accepted(text: Str) -> Bool {
  verdict = SpecimenId.of(text) is not none
  expect [
    PermitId.of(text) is not none,
    SampleId.of(text) is not none,
    Researcher.of(text) is not none,
    Custodian.of(text) is not none,
    Material.of(text) is not none,
  ].all(other => other == verdict)

  verdict
}

// Every format character, and the others that are drawn as nothing or as a blank.
const blanks: Set<Int> = list_blanks()

fn list_blanks() -> Set<Int> {
  var codes = Set.of([0x2800, 0xfffc, 0x13441, 0x13442, 0x16fe4, 0x1d159])
  for range in (unicode.category_ranges("Cf") else panic("Cf is a category")).chunks(2) {
    for code in range[0]..=range[1] { codes.add(code) }
  }

  codes
}

fn cannot_be_seen(c: Char) -> Bool { unicode.is_default_ignorable(c) or blanks.has(Int(c)) }

// What a reader sees.
fn appearance(text: Str) -> Text {
  var seen = ""
  for c in text.chars {
    if not cannot_be_seen(c) {
      seen.push_char(if c.is_space() { ' ' } else { c })
    }
  }

  unicode.nfd(seen)
}

test "whatever character is in a name, just one of the spellings that look like it is accepted" {
  for code in 0..=0x10ffff {
    c = Char.of(u32(code)) else continue
    if c.is_unsafe_to_print() { continue }
    if not (unicode.is_printable(c) or c.is_space() or cannot_be_seen(c)) { continue }

    typed = "a{c}b"
    seen = appearance(typed)
    spellings = Set.of([typed, seen, unicode.nfc(typed), unicode.nfd(typed), unicode.nfc(seen)])
    expect (code, spellings.count(it => is_accepted(it))) == (code, 1)
  }
}

test "no invisible character is accepted anywhere in a name, but for a joiner inside a word" {
  for code in 0..=0x10ffff {
    c = Char.of(u32(code)) else continue
    if not cannot_be_seen(c) { continue }

    names = [
      "{c}",
      "{c}ab",
      "a{c}b",
      "ab{c}",
      "{c}علی",
      "علی{c}",
      "a{c}ر",
      "ی{c}b",
      "ی{c}\u{200c}ر",
    ]
    expect (code, names.count(it => is_accepted(it))) == (code, 0)
    expect (code, is_accepted("علی{c}رضا")) == (code, code is 0x200c | 0x200d)
  }
}

fn reason_as<T: Json + Owned>(text: Str) -> Text {
  _ = json.decode_strict<T>(json.encode(Text(text))) catch e { return "{e.reason}" }
  "none"
}

// Why the text isn't a name. Every kind of name has to agree.
fn reason(text: Str) -> Text {
  verdict = reason_as<SpecimenId>(text)
  expect [
    reason_as<PermitId>(text),
    reason_as<SampleId>(text),
    reason_as<Researcher>(text),
    reason_as<Custodian>(text),
    reason_as<Material>(text),
  ].all(other => other == verdict)

  verdict
}

test "whatever character spoils a name, the reason is true, and doing as it says mends the name" {
  unseen = "has an invisible character or an odd space"
  for code in 0..=0x10ffff {
    c = Char.of(u32(code)) else continue
    if c.is_unsafe_to_print() { continue }

    typed = "a{c}b"
    if cannot_be_seen(c) or (c.is_space() and c != ' ') {
      expect (code, reason(typed), reason(typed + "e\u{301}")) == (code, unseen, unseen)
    } else if unicode.nfc(typed) != typed {
      expect (code, reason(typed)) == (code, "has to be converted to Unicode's NFC form")
      expect (code, reason(unicode.nfc(typed))) == (code, "none")
    }
  }
}

test "names in scripts that need a joiner are accepted" {
  expect is_accepted(each("علی\u{200c}رضا", "ශ්\u{200d}රී ලංකා"))
  expect not is_accepted(each("علی\u{200c}", "\u{200c}علی", "علی\u{200c}\u{200c}رضا"))
}

test "names that differ only in capitals and dashes are alike" {
  expect likeness(each("JAW-1", "jaw\u{2013}1", "Jaw\u{2212}1")) == likeness("jaw-1")
  expect likeness("ΟΔΟΣ") == likeness(each("οδος", "οδοσ"))
  expect likeness("STRA\u{1e9e}E") == likeness("straße")
}

test "any other difference makes a different name" {
  expect likeness(each("jaw1", "jaw 1", "jaw_1", "jaw--1", "jaw-01", "jaw-", "jáw-1", "ｊaw-1"))
    != likeness("jaw-1")
  expect likeness("strasse") != likeness("straße")
  expect likeness(each("\u{130}", "\u{131}")) != likeness("i")
}

test "every character is alike to its other cases, or to the other dashes, and to nothing else" {
  var expected = Set<(Int, Int)>()
  for pair in unicode.case_pairs().chunks(2) { expected.add((pair[0], pair[1])) }
  dashes = [0x2d, 0x2010, 0x2011, 0x2012, 0x2013, 0x2014, 0x2015, 0x2212]
  for a in dashes { expected.extend(dashes.filter(b => b != a).map(b => (a, b))) }

  var groups = Map<Likeness, List<Int>>(), found = Set<(Int, Int)>()
  for code in 0..=0x10ffff {
    c = Char.of(u32(code)) else continue
    edit group = groups.get_or_insert(likeness("{c}"), [])
    for other in group { found.extend([(code, other), (other, code)]) }
    group.push(code)
  }

  expect found.difference(expected).is_empty() and expected.difference(found).is_empty()
}
