# Fossil sampling allowances

A Stet library, with a small command, that folds a history of consents, permits, cuts and results into how much of each fossil may still be sampled and which researchers may apply again. It says whether a new request can proceed, whose consent is missing, and whether leftover material would serve. NOTES.md has the choices that were made where SPEC.md is silent.

## The command
Build it with `stet release -o out/allowances`.

    $ out/allowances status demo/history.jsonl --on 2027-01-08
    Fossil (mg)        Limit  Consumed    Held  Returned  Reserved  Available
    femur-3          900.000     0.000   0.000     0.000   300.000    600.000
    jaw-1 + molar-7  400.000   170.500  20.000    49.500     0.000    160.000

    Researcher  May apply
    Amara       yes
    Bruno       no, overdue: S2 (due 2026-12-15)

    $ out/allowances request demo/history.jsonl --on 2027-01-08 --researcher Amara --specimen jaw-1 --material enamel --mg 40
    The request can't proceed.
    Available: 160 mg
    Consent missing: Valley Elders
    Leftovers would serve: 49.5 mg of S1 (from jaw-1)

It answers for the end of the day `--on`, and says on standard error if that left out later entries. It exits with 1 if a request can't proceed, and with 2 for a wrong option or history. It writes no file, so to grant a request, add a permit to the history.

## The history
Each line is a JSON object with a date `on`, a `type`, and that type's fields, as in demo/history.jsonl. Lines are in order of date. Masses are milligrams, with up to three decimal places.

| `type` | Fields | What it records |
|-|-|-|
| `researcher` | `id` | Someone who may apply |
| `specimen` | `id`, `limit_mg`, `custodians` | A fossil, and the most that may ever be sampled from it |
| `limit` | `specimen`, `limit_mg` | A new limit for the specimen's whole individual |
| `custody` | `specimen`, `custodians` | The specimen's new list of custodians |
| `join` | `specimen`, `other` | That two specimens are one individual |
| `consent` | `custodian`, `researcher`, `specimen`, `until` | A custodian's agreement |
| `withdrawal` | `custodian`, `researcher`, `specimen` | The end of that agreement |
| `permit` | `id`, `researcher`, `specimen`, `material`, `mg`, `expires`, `report_due` | A granted request, which reserves its mass |
| `cut` | `permit`, `sample`, `mg` | A new sample, which the researcher now holds |
| `consumed` | `sample`, `mg` | Held material that was destroyed |
| `returned` | `sample`, `mg` | Held material that came back, and is now a leftover |
| `loan` | `leftover`, `sample`, `researcher`, `mg`, `report_due` | A new sample, handed out from the returned part of the sample `leftover` |
| `results` | `sample` | That the sample's report was delivered |
| `write_off` | `specimen`, `mg` | Material destroyed outside any permit, such as before the records began. It counts as consumed |

## The library
`history.fold` reads that format into a `Ledger`, or you can start from `Ledger()` and `record` each of src/events.stet's entries yourself. Then ask `requests.assess`, `summary.allowances` or `summary.standings`. They fail with a `Refusal`, and none of them reads a file or the clock. In a module in src/:

```stet
import time { Date }
import ./history
import ./requests { Request }

pub fn whom_to_ask(text: Str, today: Date) -> List<Text> {
  ledger = history.fold(text, through: today).ledger
  request = Request { researcher: "Amara", specimen: "jaw-1", material: "enamel", mg: 40 }
  requests.assess(ledger, request, today).missing_consent.map(custodian => Text(custodian))
}
```

An entry takes time in proportion to its own individual's history and its researcher's unreported samples. 350,000 entries on 50,000 fossils fold in under a second.

## What's proved
- An individual's consumed, held and returned milligrams always add up to what was sampled, and what was sampled never goes down.
- No permit is granted unless what's sampled, what's reserved and the new permit fit within the limit. No cut goes past the limit, or its permit's mass or last day.
- A permit's uncut mass counts as reserved through its last day, and only a cut reduces it.
- Joining two individuals' accounts keeps every fragment, permit and sample, and leaves no more available than either had.
- No permit, cut or loan is accepted without a current consent on record from every custodian of every fragment. No permit or loan goes to a researcher with an overdue report on record.
- An assessment says that a request can proceed exactly when consent, reports and allowance all allow it.
- A refused entry changes nothing.

## What's only tested
- That each entry reaches the right records: finding a specimen's individual after joins, changing its limit or custodians, filing a consent, permit or cut, noting that a report is owed or delivered, and moving mass to the right one of consumed, held and returned.
- That valid entries are accepted, that entries out of order are refused, and the advice on leftovers.
- Reading the history, and the command's output.

The first two are compared with a plain model on random histories, as well as by examples. test/large.sh runs the built program on 400,000 entries.
