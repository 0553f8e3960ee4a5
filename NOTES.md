# Notes

## Open questions
None.

## Rules that must always hold
1. Every sampled milligram is consumed, held or returned.
2. No permit promises, and no cut takes, more than a fossil's lifetime limit leaves.
3. An unused permit reserves its allowance until it expires.
4. Joining fragments combines their sampling histories, and never frees any allowance.
5. No request passes without current consent from every required custodian.
6. A researcher with an overdue report can't apply again until the results are delivered.
7. A refused entry changes nothing.
8. Writing a material in a way that is alike never changes an answer, except that a cap's material is printed as its latest `cap` entry spelled it.
9. No fossil or researcher is ever on record under two names that are alike.
10. An answer names exactly the consents that are missing for its leftovers. If it names no missing consent and no overdue report, every leftover that it lists can be lent to that researcher on that day.
11. No permit promises, and no cut takes, more than any cap on its specimen and material leaves.
12. Only a `cap` or an `uncap` entry ever raises or removes a cap.
13. The mass that a request reports as available is exactly the most that the limit and caps let a permit have that day.
14. An extension never changes a permit's mass, or what has been cut under it.
15. An extension never moves the report date of a sample that was already cut.
16. An answer to a request names every other material that's capped on its specimen, and no others.
17. No cut is accepted while a sample cut under the same permit has an overdue report.
18. No name with an invisible character, as README.md defines them, is ever accepted.

## Other rules
- A joined individual has the smaller of the two limits, over both histories together. A curator can then set another, which covers the whole individual. Each fragment keeps the limit that it had when it was first joined, as a cap.
- A cap that a join made is like any other: `cap` replaces it, even with a higher one, and `uncap` removes it for good. An `uncap` before the first join doesn't stop that join from making one.
- A cap may be set above the limit, or below what's already sampled or reserved. It may name a material that was never sampled.
- A `cap` or an `uncap` of a specimen that hasn't been entered is refused as an unknown specimen.
- A `material` of `null` in a `cap`, an `uncap` or a `write_off` is the same as leaving it out.
- Returned material gives no allowance back, since it can't be put back into the fossil.
- The required custodians are those of every fragment of the individual, whichever fragment is to be sampled.
- A consent covers one researcher and one specimen, through a last day. It doesn't spread to fragments that are joined later.
- A withdrawal covers just the specimen that it names. The same custodian's consent for a joined fragment stays in force.
- A consent survives a change of custody. If its custodian comes back while it's still current, it counts again without being asked for.
- Leftovers would serve when the returned material of the same individual and the same kind, pooled, weighs at least what was asked for. That is advice, and doesn't block a fresh cut.
- An entry that breaks a rule is refused, and the command gives no answer until it's mended. Material that really was taken without a permit is recorded as a write-off, which may pass the limit or a cap.
- A permit can't be canceled. It reserves its mass until it expires, even if consent has been withdrawn or its last day is centuries away.
- Any overdue report blocks a researcher's new permits, extensions and loans. It only blocks cuts under the permit that its sample was cut under. A loan's report blocks no cut, even if the leftover came from that permit.
- An entry that's out of order is refused for that before any other reason, even a cut whose permit has an overdue report.
- A request doesn't heed entries dated after it. It can proceed, with a warning on standard error, even if a later permit or extension takes the same allowance. Granting it can then make that later line be refused.
- Only modules in this project's src/ can use the library. It isn't laid out as a package for `stet add`.
- A consent, a permit and a report's deadline all include their last day. One that has already passed when it is entered is refused. Entries of one day take effect in the order of their lines.
- A later consent replaces an earlier one of the same custodian, researcher and specimen, even if it ends sooner.
- A consent is refused unless it comes from one of the individual's custodians. A withdrawal is refused unless it matches a consent.
- Consent has to be current at each cut, so a withdrawal, a new custodian or a join can halt a granted permit. It keeps its reservation meanwhile.
- A permit may be used in several cuts. Its report can't be due before it expires.
- An extension gives a permit a later last day, and may be entered after the old one has passed. It needs current consent and no overdue report, as a new permit does. A permit may be extended again, and even if it's fully cut.
- An extension's `report_due` is for the samples that are cut after it. It may be earlier than the permit's present report date, but not before the new last day. If it's left out or `null`, the permit's report date stays.
- A permit that's still in force may be extended while its limit or a cap is overcommitted. One that has expired is refused if its uncut mass no longer fits, as rules 2 and 11 require.
- A late extension doesn't reach back. The permit reserves nothing, and can't be cut, between its old last day and the extension's line.
- A join, a write-off or a lowered limit can leave an individual over its limit, which `status` points out. Its permits are then cut first come, first served, up to the limit.
- A join or a write-off is refused if what's sampled and reserved would pass 9,223,372,036,854,775.807 mg, the most that can be counted.
- A join can't be undone, and is refused for specimens that are already one individual.
- Every sample owes a report, even one that comes back untouched. A permit that was never used owes none. Results may be delivered more than once.
- A loan takes no allowance, but needs consent for the specimen that the leftover came from.
- A name can't be empty, begin or end with a space, or hold a control character. An id can't be used twice for the same kind of thing.
- A mark that changes the direction of text is refused like a control character, with `isn't a valid name`. So is an odd space at either end of a name.
- A spelling that isn't a valid name is refused even if it's alike to a valid one, as `Keratin` is when its K is the Kelvin sign.
- A researcher's name may be alike to a specimen's.
- A researcher or a specimen that hasn't been entered is an error, and so is a field that's unknown or given twice. The whole history is checked, even the entries after the day that's asked about.
- In `status`, a name, a cap's label or a list of fragments that's wider than 40 columns has a line of its own, and the rest of its row is on the next.
