# Fossil sampling allowances

Dating a fossil can mean destroying a little of it, so an institute limits how much may ever be taken from each one. Its curators keep a *history*, which is a text file of consents, permits, cuts and results. This program reads that file, and says how much of each fossil may still be sampled and which researchers may apply again. For a new request, it says whether it can proceed, whose consent is missing, and whether leftover material would serve.

It's a Stet library with a small command. NOTES.md has the rules that must always hold, and the smaller choices that were made where SPEC.md is silent.

## An example
Build the command, and make a copy of the demo's history to work on.

    $ stet release -o out/allowances
    $ cp demo/history.jsonl out/history.jsonl

Amara asks for 100 mg of enamel from jaw-1. That jaw and molar-7 have turned out to be from one individual, so she also needs the consent of the molar's custodians.

    $ out/allowances request out/history.jsonl --on 2027-01-08 --researcher Amara --specimen jaw-1 --material enamel --mg 100
    The request can't proceed.
    Available: 160 mg
    Consent missing: Valley Elders
    Leftovers wouldn't be enough: 49.5 mg of S1 (from jaw-1)

The Valley Elders agree. The program never writes to the history, so you add the line yourself, and then ask again.

    $ echo '{"on":"2027-01-08","type":"consent","custodian":"Valley Elders","researcher":"Amara","specimen":"jaw-1","until":"2027-12-31"}' >> out/history.jsonl
    $ out/allowances request out/history.jsonl --on 2027-01-08 --researcher Amara --specimen jaw-1 --material enamel --mg 100
    The request can proceed.
    Available: 160 mg
    Leftovers wouldn't be enough: 49.5 mg of S1 (from jaw-1)

To grant the request, enter a permit, which reserves the 100 mg. A few days later, Amara cuts 60 mg of it.

    $ echo '{"on":"2027-01-08","type":"permit","id":"P3","researcher":"Amara","specimen":"jaw-1","material":"enamel","mg":100,"expires":"2027-03-31","report_due":"2027-09-30"}' >> out/history.jsonl
    $ echo '{"on":"2027-01-12","type":"cut","permit":"P3","sample":"S3","mg":60}' >> out/history.jsonl
    $ out/allowances status out/history.jsonl --on 2027-01-12
    Fossil (mg)        Limit  Consumed    Held  Returned  Reserved  Available
    femur-3          900.000     0.000   0.000     0.000   300.000    600.000
    jaw-1 + molar-7  400.000   170.500  80.000    49.500    40.000     60.000

    Cap (mg)    Limit  Sampled  Reserved  Available
    jaw-1     500.000  240.000    40.000     60.000
    molar-7   400.000   60.000     0.000     60.000

    Researcher  May apply
    Amara       yes
    Bruno       no, overdue: S2 (due 2026-12-15)

Amara holds 60 of the 80 mg under Held, and the other 40 mg of her permit are still reserved. That leaves 60 mg available for a new permit. Bruno can't apply until he delivers his results for the sample S2.

## The history
Each line is a JSON object with a date `on`, a `type`, and that type's fields. Lines are in order of date. Masses are milligrams, with up to three decimal places.

| `type` | Fields | What it records |
|-|-|-|
| `researcher` | `id` | Someone who may apply |
| `specimen` | `id`, `limit_mg`, `custodians` | A fossil, and the most that may ever be sampled from it |
| `limit` | `specimen`, `limit_mg` | A new limit for the specimen's whole individual |
| `cap` | `specimen`, `limit_mg`, and optionally `material` | The most that may be taken from that specimen alone, or from that material of it. It replaces any earlier cap on the same thing |
| `uncap` | `specimen`, and optionally `material` | The end of just that cap, which has to exist |
| `custody` | `specimen`, `custodians` | The specimen's new list of custodians |
| `join` | `specimen`, `other` | That two specimens are one individual |
| `consent` | `custodian`, `researcher`, `specimen`, `until` | A custodian's agreement |
| `withdrawal` | `custodian`, `researcher`, `specimen` | The end of that agreement |
| `permit` | `id`, `researcher`, `specimen`, `material`, `mg`, `expires`, `report_due` | A granted request, which reserves its mass |
| `extension` | `permit`, `expires`, and optionally `report_due` | A later last day for a permit, and a new report date for the samples that are cut after it |
| `cut` | `permit`, `sample`, `mg` | A new sample, which the researcher now holds |
| `consumed` | `sample`, `mg` | Held material that was destroyed |
| `returned` | `sample`, `mg` | Held material that came back, and is now a leftover |
| `loan` | `leftover`, `sample`, `researcher`, `mg`, `report_due` | A new sample, handed out from the returned part of the sample `leftover` |
| `results` | `sample` | That the sample's report was delivered |
| `write_off` | `specimen`, `mg`, and optionally `material` | Material destroyed outside any permit, such as before the records began. It counts as consumed |

Every milligram that has been sampled is *held* by a researcher, *consumed* or *returned*. Returned material is a *leftover*, which can be lent. It gives no allowance back, since it can't be put back into the fossil.

A *join* records that two specimens are fragments of one *individual*. From then on they share one account, under the smaller of their limits, until a curator sets another. Sampling any fragment then needs the consent of every fragment's custodians.

If a line breaks a rule, the command says which line and why, and gives no answer until it's mended. Material that really was taken without a permit is entered as a write-off, which may pass the limit or a cap.

## The command
`status` and `request` answer for the end of the day `--on`, and say on standard error if that left out later entries. The command exits with 1 if a request can't proceed, and with 2 for a wrong history, or an option that's wrong or given twice.

A request's answer lists the individual's leftovers of that material, largest first, with ties in order of sample. They would serve if together they weigh at least what was asked for. A loan of one needs consent for the fragment that it came from. So whether or not they are enough, each fragment other than the requested one gets a line if the researcher lacks that consent, in order of fragment. None of this changes whether the request can proceed. If Amara asks for 40 mg of molar-7's enamel in the demo, the answer ends:

    Leftovers would serve: 49.5 mg of S1 (from jaw-1)
    Consent missing for leftovers from jaw-1: Valley Elders

## What's proved
These hold of the library, for a history of any size. The proofs assume the claims of Stet's own libraries, and nothing about this project's code except that its calls return. They take names as they're written, so two spellings that aren't alike (see Names) count as two fossils, researchers or materials.

The ledger accepts exactly the entries that src/admission.stet describes, and each changes exactly what src/effects.stet says. A refused entry changes nothing. These rules are proved too, mostly in src/guarantees/, which has a file for each subject:

- **Mass.** What's consumed, held and returned always adds up to what was sampled, and no entry makes a specimen less sampled than it was.
- **The limit and caps.** A permit is only granted if it fits the limit and each of its caps, along with what's sampled and reserved. No cut goes past any of them, or past its permit's mass or last day. Only a join, a write-off or a new limit can put an individual over its limit, and only a `cap` or an `uncap` raises or removes a cap.
- **Reservations.** A permit's uncut mass counts against its whole individual through its last day. All of it can be cut until then, if there's consent, none of the permit's own reports is overdue, and neither the limit nor any of its caps is overcommitted.
- **Extensions.** An extension changes only its permit's dates. An expired permit is only extended if any uncut mass still fits the limit and its caps.
- **Joins.** A join combines two individuals' histories under the smaller limit, and frees no allowance. A specimen's first join leaves it capped at no more than its own limit.
- **Consent.** No permit, extension, cut or loan is accepted without current consent from every custodian of every fragment.
- **Reports.** Every cut and loan makes its researcher owe a report, which only that sample's results clear. An overdue report blocks the researcher's permits, extensions and loans, and any cut under the permit that its sample was cut under.
- **Names.** No two specimens, and no two researchers, are on record under names that are alike.
- **Requests.** A request can proceed exactly when consent, reports, the limit and the caps all allow it. The answer gives the most that a permit could have, the tightest bound and the shortfall. It names exactly the missing consents, the overdue reports, the leftovers and the other capped materials.
- **Summaries.** There's one row for each individual, each cap and each researcher, and it agrees with the ledger.
- **Reading.** If a history is accepted, every line that isn't blank was recorded in order, and the ledger that it gives has exactly the entries up to the day asked for.

## What's only tested
- That nothing panics, as an overflow would. The proofs only cover calls that return. src/extremes.tests tries the largest masses.
- Reading a line into an entry, that a valid history is accepted, and the count of the later entries.
- Which names are valid, and which are alike. Both are tried on every character.
- Which reason a refusal gives, including which bound or which samples it names, the order of rows, fragments, custodians, capped materials and leftovers, and that a missing custodian, a capped material or a fragment that lacks consent is named only once.
- The command: its options, its output and its exit codes.

The library is also compared with a separate, plain model on random histories, which checks src/admission.stet and src/effects.stet against a second reading of the rules. test/large.sh runs the built program on 450,000 entries, which make one individual of 50,000 capped fragments, and then extends 200 of its permits. It also runs 200,000 cuts by one researcher who delivers no results.

At run time, masses and names are checked as they're read, and an entry is refused if it would make a total too large to count.

## Caps
A *cap* limits what may be taken from one specimen, or from one material of it. It applies besides the individual's limit, and never covers other fragments. When a specimen is first joined, its limit at that moment becomes its whole-specimen cap, unless it has a lower one. An older history that breaks such a cap is refused until a `cap` or an `uncap` is added after the join.

A cap counts the cuts and write-offs of its specimen and material as sampled, even earlier ones, and the uncut mass of such permits as reserved until they expire. A write-off with no material counts against every cap of its specimen. Returns and loans change neither figure, and no cap stops a loan.

A permit has to fit what the limit and each of its caps leave after what's sampled and reserved. A cut has to fit what they leave after what's sampled, so the permits under an overcommitted cap are cut first come, first served. The *tightest* bound is the one that leaves the least, counting less than 0 as 0, with ties going to the limit and then to the whole specimen. A refusal for lack of room names it, and `request` answers by it. If it's a cap, the answer says so, with the material spelled as in that cap's latest entry:

    Available: 20 mg, which is 20 mg short
    Limited by the cap on jaw-1 (Enamel)

A cap on a material only holds back spellings that are alike to it, and the program doesn't guess what was meant. So if the requested specimen has caps on other materials, the answer lists them next, spelled and ordered as in `status`. With femur-3's `dentine` and `Enamel` capped, a request for `dentin` is told:

    Available: 600 mg
    Other materials capped on femur-3: dentine, Enamel

That line is only a warning. It doesn't change whether the request can proceed, and a permit for `dentin` is accepted, and can be cut, whatever the cap on `dentine` is. So read it before you grant a permit.

If there are caps, `status` lists them by specimen, with the whole specimen's first and then by material, with capitals and dashes folded. A row's Available is the least that this cap, its specimen's whole cap and the limit leave. It ends with `over the cap by …` if what's sampled and reserved passes its own cap. The table of fossils takes no account of caps.

## Extensions
An extension keeps the permit's id, researcher, specimen, material and mass. The uncut mass is reserved, and can be cut, through the new last day. Samples that were already cut keep their report dates. It may be entered after the permit has expired, and is refused with the first of these that applies:

1. The permit is unknown.
2. `expires` isn't after the permit's present last day.
3. `expires` is before the entry's own date.
4. The permit's report would be due before `expires`.
5. The researcher has an overdue report.
6. A consent is missing.
7. The permit has expired, and its uncut mass no longer fits what the limit and its caps leave. The refusal names the tightest bound, as it does for a new permit.

## Overdue reports
A researcher with an overdue report gets no new permit, extension or loan until its results are delivered.

An extension can keep a permit in force after its samples' reports are due. A cut is refused while any sample that was cut under the same permit has an overdue report, and the refusal names just those samples, in the order they were cut. Of a cut's own faults, only a sample id that's in use, an unknown permit and missing consent are named first. The permit keeps its reservation, and can be cut again once the results are in. Overdue reports from other permits or from loans don't stop a cut. An older history that has such a cut is refused.

## Names
Two names are *alike* if they are equal once capitals are ignored (Unicode's simple case folding) and the dashes U+2010 to U+2015 and U+2212 are read as `-`. Any other difference makes a different name, even if the two look the same. So `O'Neil` and `O’Neil` are two researchers, as are `Bruno` and the same name with a Cyrillic о, and one's overdue reports don't block the other.

- Materials that are alike are one material, in entries and in requests. They share one cap, and their leftovers are pooled.
- A new specimen is refused if its id is alike to an earlier specimen's, and likewise a new researcher. Entries and requests have to spell a specimen or a researcher as it was entered.
- Custodians, permits and samples are compared exactly.

No name, in an entry or an option, can hold an invisible character or any space but the plain one. The invisible characters are Unicode's default ignorable code points, its format characters (category Cf), and U+2800, U+FFFC, U+13441, U+13442, U+16FE4 and U+1D159. A joiner or a non-joiner is allowed inside a word in the Arabic and Indic scripts, which need them.

A name also has to be in Unicode's NFC form. NFC joins most accents to their letters, so `o` and a separate accent have to be written as `ó`. But it takes some letters apart. The Bengali name `\u09b0\u09be\u09df` is refused, and its accepted spelling is `\u09b0\u09be\u09af\u09bc`, in which the last letter's dot is separate. A refusal gives the first of these that applies:

- `has an invisible character or an odd space`
- `has to be converted to Unicode's NFC form`

## What to watch for
- A line that's lost from the history can go unnoticed, and so can one that's repeated: a `write_off` that's pasted twice counts twice.
- A request doesn't heed entries dated after it, so it can proceed on mass that a later permit or extension takes, and granting it can then make that later line be refused.
- Results clear a researcher who still has the material, and `status` shows how much is held, but not by whom.
- In a terminal or an editor that lays out right-to-left text, a name in such a script can turn its row of figures around, so that a fossil that's used up seems to have all of its limit left.
- Names are printed without quotes, so a custodian with a comma in its name reads as two, and a cap on a specimen named `femur-3 (bone)` has the same label as the cap on femur-3's bone.
- A huge individual is slow if it's joined before its fragments are sampled: 5,000 such fragments take a second or two, and 50,000 take minutes.

## The library
`history.fold` reads a history into a `Ledger`, or you can start from `Ledger()` and `record` each of src/events.stet's entries yourself. Then ask `requests.assess`, `summary.allowances`, `summary.cap_allowances` or `summary.standings`. They fail with a `Refusal`, and none of them reads a file or the clock. It isn't a package that another project can add, so call it from a module in src/:

```stet
import time { Date }
import ./history
import ./requests { Request }

pub fn whom_to_ask(text: Str, today: Date) -> List<Text> {
  ledger = history.fold(text, through: today).ledger
  request = Request { researcher: "Amara", specimen: "jaw-1", material: "enamel", mg: 40 }
  requests.assess(ledger, request, today).missing_consent.map(custodian => Text(custodian))
}
```

An entry takes time in proportion to its own individual's history and its researcher's unreported samples. 350,000 entries on 50,000 fossils fold in under a second. A request also looks once through all the caps.
