// The masses and names that the rest of the library is written in.
import unicode

// Milligrams, exact to the microgram.
pub type Mg = Decimal(3)
pub type Mass = Mg where it >= 0, "can't be negative"
pub type Portion = Mg where it > 0, "must be more than 0"

// Every kind of name follows the same rules. `Kind` only keeps one from being used as another.
pub type Name<Kind> = distinct Text
  where is_name(Str(it)), "isn't a valid name",
    hides_nothing(Str(it)), "has an invisible character or an odd space",
    is_nfc(Str(it)), "has to be converted to Unicode's NFC form"

pub data OfSpecimen {}
pub data OfPermit {}
pub data OfSample {}
pub data OfResearcher {}
pub data OfCustodian {}
pub data OfMaterial {}

pub type SpecimenId = Name<OfSpecimen>
pub type PermitId = Name<OfPermit>
pub type SampleId = Name<OfSample>
pub type Researcher = Name<OfResearcher>
pub type Custodian = Name<OfCustodian>

// A kind of tissue, such as enamel or bone.
pub type Material = Name<OfMaterial>

pub type Custodians = List<Custodian> where it.size > 0, "must name a custodian"

pub fn milligrams(mass: Mg) -> Text { "{mass.text().without_trailing_zeros()} mg" }

pub fn listed<T: Shown>(names: [T]) -> Text { names.map(name => "{name}").join(", ") }

// What's left of a name once capitals are ignored and the common dashes are read as `-`. It's only
// for comparing, and needn't be a valid name itself.
pub type Likeness = List<Char>

pub fn likeness(name: Str) -> Likeness {
  name.chars.map(c => match c {
    '\u{2010}'..='\u{2015}' | '\u{2212}' => '-'
    else => unicode.fold_char(c)
  })
}

pub spec fn are_alike(a: Str, b: Str) -> Bool { likeness(a) == likeness(b) }

// Spaces count when names are compared, so a stray one mustn't be able to make a second name. Names
// are also printed, so they can't hold a line break or a terminal's control code.
fn is_name(text: Str) -> Bool {
  not text.is_empty()
    and unicode.trim(text) == text
    and not text.chars.any(c => c.is_unsafe_to_print())
}

// Nor may any other difference that a reader can't see. The second name would have a fresh
// allowance, no overdue reports or no leftovers.
fn hides_nothing(text: Str) -> Bool {
  if text.is_ascii() { return true }

  chars = text.char_list()
  for at, c in chars {
    if c.is_space() and c != ' ' { return false }
    if is_invisible(c) and not shapes_letters(chars, at) { return false }
  }

  true
}

// Unicode has several ways to write some letters, and a name may use only one of them.
fn is_nfc(text: Str) -> Bool { text.is_ascii() or unicode.nfc(text) == text }

// The last six are symbols, letters or marks to Unicode, but are drawn as a blank or as nothing.
fn is_invisible(c: Char) -> Bool {
  unicode.is_default_ignorable(c)
    or unicode.category(c) is :format
    or c is '\u{2800}' | '\u{fffc}' | '\u{13441}' | '\u{13442}' | '\u{16fe4}' | '\u{1d159}'
}

// The scripts from Arabic to Sinhala are spelled with a joiner or a non-joiner inside some words.
fn shapes_letters(chars: [Char], at: Int) -> Bool {
  chars[at] is '\u{200c}' | '\u{200d}'
    and chars.get(at - 1) is some('\u{600}'..='\u{dff}')
    and chars.get(at + 1) is some('\u{600}'..='\u{dff}')
}
