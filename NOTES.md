# Notes

## Open questions
None.

## Rules that must always hold
1. Every sampled milligram is consumed, held or returned.
2. No permit promises, and no cut takes, more than is left by a fossil's lifetime limit, or by any cap on its specimen and material. What a request calls available is exactly the most that they let a permit have that day.
3. An unused permit reserves its allowance until it expires.
4. Joining fragments combines their sampling histories, and never frees any allowance.
5. Only a `cap` or an `uncap` entry ever raises or removes a cap.
6. An extension never changes a permit's mass, what has been cut under it, or the report date of a sample that was already cut.
7. No request passes without current consent from every required custodian.
8. Until an overdue report is delivered, its researcher can't apply again, and no cut is accepted under the permit that its sample was cut under.
9. A refused entry changes nothing.
10. An answer names exactly the consents that are missing for its leftovers. If it names no missing consent and no overdue report, every leftover that it lists can be lent to that researcher on that day.
11. An answer to a request names every other material that's capped on its specimen, and no others.
12. Names that are alike never count as two. No fossil or researcher is on record under both, and writing a material either way never changes an answer, except that a cap's material is printed as its latest `cap` entry spelled it.
13. No name with an invisible character, as README.md defines them, is ever accepted.

## Other rules

### Entries
- The whole history is checked, even the entries after the day that's asked about. Entries of one day take effect in the order of their lines, and one that's out of order is refused for that before any other reason.
- A researcher or a specimen that hasn't been entered is an error, even in a `cap` or an `uncap`. So is a field that's unknown or given twice. An optional field that's `null` is the same as one that's left out.
- A consent, a permit and a report's deadline all include their last day. One that has already passed when it is entered is refused.
- A join or a write-off is refused if what's sampled and reserved would pass 9,223,372,036,854,775.807 mg, the most that can be counted.

### Limits, caps and joins
- A join, a write-off or a lowered limit can leave an individual over its limit, which `status` points out. Its permits are then cut first come, first served, up to the limit.
- A cap may be set above the limit, or below what's already sampled or reserved. It may name a material that was never sampled.
- A cap that a join made is like any other: `cap` replaces it, even with a higher one, and `uncap` removes it for good. An `uncap` before the first join doesn't stop that join from making one.
- A join can't be undone, and is refused for specimens that are already one individual.

### Consent
- A consent or a withdrawal covers one researcher and just the specimen that it names, and no other fragment, whenever that's joined.
- A consent is refused unless it comes from one of the individual's custodians. A withdrawal is refused unless it matches a consent.
- A later consent replaces an earlier one of the same custodian, researcher and specimen, even if it ends sooner.
- A consent survives a change of custody. If its custodian comes back while it's still current, it counts again without being asked for.
- A withdrawal, a new custodian or a join can halt a granted permit, since consent has to be current at each cut.

### Permits and samples
- A permit may be used in several cuts. Its report can't be due before it expires.
- A permit can't be canceled. It reserves its mass until it expires, even if it's halted or its last day is centuries away.
- A permit may be extended more than once, and even if it's fully cut. While it's in force, it may be extended even if its limit or a cap is overcommitted. The new report date may be earlier than the present one.
- A late extension doesn't reach back. The permit reserves nothing, and can't be cut, between its old last day and the extension's line.
- Every sample owes a report, even one that comes back untouched. A permit that was never used owes none. Results may be delivered more than once.
- A loan takes no allowance.

### Names
- A name can't be empty, begin or end with a space of any kind, or hold a control character or a mark that changes the direction of text. The reason given is `isn't a valid name`, ahead of README.md's two.
- A spelling that isn't a valid name is refused even if it's alike to a valid one, as `Keratin` is when its K is the Kelvin sign.
- An id can't be used twice for the same kind of thing. A researcher's name may be alike to a specimen's.
- In `status`, a name, a cap's label or a list of fragments that's wider than 40 columns has a line of its own, and the rest of its row is on the next.
