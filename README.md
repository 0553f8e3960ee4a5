# Fossil sampling allowances

A Stet library, with a small command, that folds a history of consents, permits, cuts and results into how much of each fossil may still be sampled and which researchers may apply again. It says whether a new request can proceed, whose consent is missing, and whether leftover material would serve. NOTES.md has the choices that were made where SPEC.md is silent.

## The command
Build it with `stet release -o out/allowances`.

    $ out/allowances status demo/history.jsonl --on 2027-01-08
    Fossil (mg)        Limit  Consumed    Held  Returned  Reserved  Available
    femur-3          900.000     0.000   0.000     0.000   300.000    600.000
    jaw-1 + molar-7  400.000   170.500  20.000    49.500     0.000    160.000

    Cap (mg)    Limit  Sampled  Reserved  Available
    jaw-1     500.000  180.000     0.000    160.000
    molar-7   400.000   60.000     0.000    160.000

    Researcher  May apply
    Amara       yes
    Bruno       no, overdue: S2 (due 2026-12-15)

    $ out/allowances request demo/history.jsonl --on 2027-01-08 --researcher Amara --specimen jaw-1 --material enamel --mg 40
    The request can't proceed.
    Available: 160 mg
    Consent missing: Valley Elders
    Leftovers would serve: 49.5 mg of S1 (from jaw-1)

Leftovers are listed largest first, with ties in order of sample. A loan of one needs consent for the fragment that it came from. So whether or not they are enough, each fragment other than the requested one gets a line if the researcher lacks that consent, in order of fragment. These lines don't change whether the request can proceed. If Amara asks about molar-7, the answer ends:

    Leftovers would serve: 49.5 mg of S1 (from jaw-1)
    Consent missing for leftovers from jaw-1: Valley Elders

The command answers for the end of the day `--on`, and says on standard error if that left out later entries. It exits with 1 if a request can't proceed, and with 2 for a wrong history, or an option that's wrong or given twice. It writes no file, so to grant a request, add a permit to the history.

## The history
Each line is a JSON object with a date `on`, a `type`, and that type's fields, as in demo/history.jsonl. Lines are in order of date. Masses are milligrams, with up to three decimal places.

| `type` | Fields | What it records |
|-|-|-|
| `researcher` | `id` | Someone who may apply |
| `specimen` | `id`, `limit_mg`, `custodians` | A fossil, and the most that may ever be sampled from it |
| `limit` | `specimen`, `limit_mg` | A new limit for the specimen's whole individual |
| `cap` | `specimen`, `limit_mg`, and optionally `material` | The most that may be taken from that specimen alone, or from that material of it. It replaces any earlier cap on the same thing |
| `uncap` | `specimen`, and optionally `material` | The end of just that cap, which has to exist |
| `custody` | `specimen`, `custodians` | The specimen's new list of custodians |
| `join` | `specimen`, `other` | That two specimens are one individual |
| `consent` | `custodian`, `researcher`, `specimen`, `until` | A custodian's agreement |
| `withdrawal` | `custodian`, `researcher`, `specimen` | The end of that agreement |
| `permit` | `id`, `researcher`, `specimen`, `material`, `mg`, `expires`, `report_due` | A granted request, which reserves its mass |
| `extension` | `permit`, `expires`, and optionally `report_due` | A later last day for a permit, and a new report date for the samples that are cut after it |
| `cut` | `permit`, `sample`, `mg` | A new sample, which the researcher now holds |
| `consumed` | `sample`, `mg` | Held material that was destroyed |
| `returned` | `sample`, `mg` | Held material that came back, and is now a leftover |
| `loan` | `leftover`, `sample`, `researcher`, `mg`, `report_due` | A new sample, handed out from the returned part of the sample `leftover` |
| `results` | `sample` | That the sample's report was delivered |
| `write_off` | `specimen`, `mg`, and optionally `material` | Material destroyed outside any permit, such as before the records began. It counts as consumed |

No name, in an entry or an option, can hold an invisible character or any space but the plain one. The invisible characters are Unicode's default ignorable code points, its format characters (category Cf), and U+2800, U+FFFC, U+13441, U+13442, U+16FE4 and U+1D159. A joiner or a non-joiner is allowed inside a word in the Arabic and Indic scripts, which need them.

A name also has to be in Unicode's NFC form. NFC joins most accents to their letters, so `o` and a separate accent have to be written as `ó`. But it takes some letters apart. The Bengali name `\u09b0\u09be\u09df` is refused, and its accepted spelling is `\u09b0\u09be\u09af\u09bc`, in which the last letter's dot is separate. A refusal gives the first of these that applies:

- `has an invisible character or an odd space`
- `has to be converted to Unicode's NFC form`

Two names are *alike* if they are equal once capitals are ignored (Unicode's simple case folding) and the dashes U+2010 to U+2015 and U+2212 are read as `-`. Any other difference makes a different name, even if the two look the same. So `O'Neil` and `O’Neil` are two researchers, as are `Bruno` and the same name with a Cyrillic о, and one's overdue reports don't block the other.

- Materials that are alike are one material, in entries and in requests. They share one cap, and their leftovers are pooled.
- A new specimen is refused if its id is alike to an earlier specimen's, and likewise a new researcher. Entries and requests have to spell a specimen or a researcher as it was entered.
- Custodians, permits and samples are compared exactly.

## Caps
A cap applies besides the individual's limit, and never covers other fragments. When a specimen is first joined, its limit at that moment becomes its whole-specimen cap, unless it has a lower one. An older history that breaks such a cap is refused until a `cap` or an `uncap` is added after the join.

A cap counts the cuts and write-offs of its specimen and material as sampled, even earlier ones, and the uncut mass of such permits as reserved until they expire. A write-off with no material counts against every cap of its specimen. Returns and loans change neither figure, and no cap stops a loan.

A permit has to fit what the limit and each of its caps leave after what's sampled and reserved. A cut has to fit what they leave after what's sampled, so the permits under an overcommitted cap are cut first come, first served. The *tightest* bound is the one that leaves the least, counting less than 0 as 0, with ties going to the limit and then to the whole specimen. A refusal for lack of room names it, and `request` answers by it. If it's a cap, the answer says so, with the material spelled as in that cap's latest entry:

    Available: 20 mg, which is 20 mg short
    Limited by the cap on jaw-1 (Enamel)

A cap on a material only holds back spellings that are alike to it, and the program doesn't guess what was meant. So if the requested specimen has caps on other materials, the answer lists them next, spelled and ordered as in `status`. With femur-3's `dentine` and `Enamel` capped, a request for `dentin` is told:

    Available: 600 mg
    Other materials capped on femur-3: dentine, Enamel

That line is only a warning. It doesn't change whether the request can proceed, and a permit for `dentin` is accepted, and can be cut, whatever the cap on `dentine` is. So read it before you grant a permit.

If there are caps, `status` lists them by specimen, with the whole specimen's first and then by material, with capitals and dashes folded. A row's Available is the least that this cap, its specimen's whole cap and the limit leave. It ends with `over the cap by …` if what's sampled and reserved passes its own cap. The table of fossils takes no account of caps.

## Extensions
An extension keeps the permit's id, researcher, specimen, material and mass. The uncut mass is reserved, and can be cut, through the new last day. Samples that were already cut keep their report dates. It may be entered after the permit has expired, and is refused with the first of these that applies:

1. The permit is unknown.
2. `expires` isn't after the permit's present last day.
3. `expires` is before the entry's own date.
4. The permit's report would be due before `expires`.
5. The researcher has an overdue report.
6. A consent is missing.
7. The permit has expired, and its uncut mass no longer fits what the limit and its caps leave. The refusal names the tightest bound, as it does for a new permit.

An extension can keep a permit in force after its samples' reports are due. A cut is refused while any sample that was cut under the same permit has an overdue report, and the refusal names just those samples, in the order they were cut. Of a cut's own faults, only a sample id that's in use, an unknown permit and missing consent are named first. The permit keeps its reservation, and can be cut again once the results are in. Overdue reports from other permits or from loans don't stop a cut. An older history that has such a cut is refused.

## The library
`history.fold` reads that format into a `Ledger`, or you can start from `Ledger()` and `record` each of src/events.stet's entries yourself. Then ask `requests.assess`, `summary.allowances`, `summary.cap_allowances` or `summary.standings`. They fail with a `Refusal`, and none of them reads a file or the clock. It isn't a package that another project can add, so call it from a module in src/:

```stet
import time { Date }
import ./history
import ./requests { Request }

pub fn whom_to_ask(text: Str, today: Date) -> List<Text> {
  ledger = history.fold(text, through: today).ledger
  request = Request { researcher: "Amara", specimen: "jaw-1", material: "enamel", mg: 40 }
  requests.assess(ledger, request, today).missing_consent.map(custodian => Text(custodian))
}
```

An entry takes time in proportion to its own individual's history and its researcher's unreported samples. 350,000 entries on 50,000 fossils fold in under a second. A request also looks once through all the caps.

## What's proved
These hold of the library, for a ledger of any size. The proofs assume the claims of Stet's own libraries, and nothing about this project's code except that its calls return.

The proofs take names as they're written. If one fossil, researcher or material is spelled in two ways that aren't alike, it counts as two, so a cap on `dentine` doesn't hold back a permit for `dentin`. Which names are valid, and which are alike, is only tested.

**Entries.** src/admission.stet states which entries are accepted, and src/effects.stet states what each one changes. The ledger is proved to do exactly that. A refused entry changes nothing, and one that's out of order is refused. These rules are proved too:

- **Names.** No two specimens, and no two researchers, are ever on record under names that are alike. Any other new one is accepted if it's in order of date.
- **Mass.** An individual's consumed, held and returned milligrams always add up to what was sampled. An entry moves just its own mass, in the samples that it names. A cut counts against every fragment of its permit's individual, and no entry makes a specimen less sampled than it was.
- **The limit.** No permit is granted unless what's sampled, what's reserved and the new permit fit within the limit. No cut goes past the limit, or its permit's mass or last day. Only a join, a write-off or a new limit can put an individual over its limit, which means that what's sampled and reserved no longer fits. What the limit leaves only rises when a permit expires or a new limit is set.
- **Caps.** No permit is granted unless it fits each cap on its specimen and material, along with what's sampled and reserved under that cap. No cut takes what's sampled past one. A permit, a cut or a write-off counts against just the caps that cover it, and nothing lowers what a cap counts as sampled. Only a `cap` or an `uncap` raises or removes a cap, and then just the one that it names. A specimen's first join leaves it capped at no more than its own limit.
- **Reservations.** A permit's uncut mass counts against its whole individual through its last day, and only a cut under that permit reduces it. All of it can be cut until then, if there's consent, none of the permit's own reports is overdue, and neither the limit nor any of the permit's caps is overcommitted.
- **Extensions.** An extension changes only its permit's dates, and never its mass, what was cut under it, or the report date of a sample that was already cut. The uncut mass is reserved once, through the new last day. An expired permit is only extended if any uncut mass still fits the limit and its caps. One that's still in force needs no room, so extending it can keep an individual over its limit, or a cap overcommitted, for longer.
- **Joins.** After a join both specimens, and all that was joined to either, share one account. It has every fragment, permit, sample and write-off of both, under the smaller limit. Other specimens are left alone.
- **Consent.** No permit, extension, cut or loan is accepted unless every custodian of every fragment has a current consent for that researcher and the specimen that's sampled. A consent stays on record until it's replaced or withdrawn. A withdrawal that matches a consent is always accepted if it's in order of date. It ends just that consent, and not those for other fragments.
- **Reports.** Every cut and loan makes its researcher owe a report, which that sample's results clear and nothing else does. No permit, extension or loan goes to a researcher with an overdue report. No cut is accepted while a sample cut under the same permit has an overdue report, and no other report stops a cut.

**Answers.** A request and the summaries are answered unless a name is unknown or the day is before the ledger's latest entry. An answer knows only the entries in that ledger, so a request may proceed on mass that a later line of the history reserves.

- **Requests.** A request can proceed exactly when consent, reports, the limit and the caps all allow it. What's called available is exactly the most that the limit and caps let a permit have that day, and a cap is said to limit it just when that's the tightest bound. The answer gives the right shortfall, and names exactly the missing custodians, the overdue reports and the other materials that are capped on its specimen.
- **Leftovers.** The answer lists exactly the individual's leftovers of that material, with their masses, and says that they would serve just when together they weigh enough. Asking for the material by a spelling that's alike gives the same answer.
- **Loans.** The answer names exactly the consents that are missing for those leftovers. If it names no missing consent and no overdue report, any of them can be lent to that researcher on that day, given a new sample id and a report date that hasn't passed.
- **Summaries.** There's one row for each individual, each cap and each researcher, and it agrees with the ledger.

**Reading a history.** If `history.fold` succeeds, every line that isn't blank was recorded, in order, and none was refused. The ledger that it returns has exactly the entries up to the day asked for. Turning a line's text into an entry is only tested.

## What's only tested
- That nothing panics, as an overflow would. The proofs only cover calls that return. src/extremes.tests tries the largest masses.
- Reading a line into an entry, that `history.fold` accepts a valid history, and its count of the later entries.
- Which names are valid, and which are alike. Both are tried on every character.
- Which reason a refusal gives, including which bound or which samples it names, the order of rows, fragments, custodians, capped materials and leftovers, and that a missing custodian, a capped material or a fragment that lacks consent is named only once.
- The command: its options, its output and its exit codes.

The library is also compared with a separate, plain model on random histories, which checks src/admission.stet and src/effects.stet against a second reading of the rules. test/large.sh runs the built program on 450,000 entries, which make one individual of 50,000 capped fragments, and then extends 200 of its permits. It also runs 200,000 cuts by one researcher who delivers no results.

At run time, masses and names are checked as they're read, and an entry is refused if it would make a total too large to count.
