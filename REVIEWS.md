# Reviews

## 2027-01-09, at 725dd66
One small bug was found, in which names are accepted. None was found in the accounts or in extensions. Inputs below are lines added to demo/history.jsonl.

### What was tried
- The built program against a separate model, written for this review, on 2,000 random histories with every kind of entry, ties, late extensions and masses near the largest. They agreed on all 100,000 runs: `status`, `request`, exit codes, and the words and precedence of refusals.
- Odd masses, dates and options; fields that are missing, null, unknown or repeated; wide and non-Latin names; and every control, format and space character inside a name.
- A file that's empty, doubled, cut short, not UTF-8, has a BOM or CRLF, or comes through a link or a pipe; and a full disk for the output.
- Size: 350,000 entries on 50,000 fossils take 0.4 s, 2.8 million take 5 s, and 50,000 samples of one specimen take 7 s.

### Bug: some invisible characters are accepted in a name, and get past a cap or a block
Add these lines, and run `status` with `--on 2027-01-08`:

    {"on":"2027-01-05","type":"cap","specimen":"femur-3","material":"enamel","limit_mg":0}
    {"on":"2027-01-05","type":"permit","id":"P3","researcher":"Amara","specimen":"femur-3","material":"enamel\ufff9","mg":500,"expires":"2027-03-31","report_due":"2027-09-30"}
    {"on":"2027-01-05","type":"cut","permit":"P3","sample":"S3","mg":500}

**The right answer** is to refuse line 19 for its invisible character, as it does with `\u200b`. NOTES.md says "A name can't hold an invisible character or any space but the plain one".

**The program** accepts all three lines, with no warning. 500 mg is cut despite the cap of 0, whose row shows 0.000 sampled.

The same happens with U+2800 (the braille blank, which looks like a space), U+FFFA, U+FFFB and U+13430. U+13431 to U+13438 and U+1D159 are accepted in a name too. So are other kinds of name: a new researcher `Bruno\u2800` is listed as able to apply while Bruno is blocked, and with consent his request proceeds. A new specimen `jaw-1\u2800` gets a fresh 500 mg. These characters are rare, so they're likelier to be pasted on purpose than typed by accident.

### For the owner to decide
Each of these was seen, and follows README.md or NOTES.md, but could hurt someone.

1. **A material's cap is passed by any spelling that isn't alike.** With `dentine` of femur-3 capped at 0, a request for 500 mg of `dentin` can proceed, with no mention of the cap. A cap of 0 on `tooth enamel` doesn't stop a permit for `enamel`, or for `tooth  enamel` with two spaces. Unlike a specimen, a material needn't be entered first, so a slip is never noticed. Should materials be entered, or should an answer list its specimen's other caps?
2. **Names that look the same can be two researchers.** `O'Neil` and `O’Neil` are both accepted, as are `Işık` and `IŞIK`, `Bruno` with a Cyrillic о, and `داود` with a non-joiner after its alef, where that changes no letter's shape. The second name starts with no overdue reports.
3. **A request can proceed on mass that a later line takes.** If P2 is extended on 2027-04-20, a request for all 900 mg of femur-3 on 2027-04-10 proceeds, with only the warning of a later entry. Once that's granted, the extension is refused and the command answers nothing until it's mended. That refusal is NOTES.md's first open question.
4. **Late paperwork doesn't cover a cut made while waiting for it.** A cut under P2 on 2027-04-05 is refused, though P2 is extended on 2027-04-20. Unless the extension is backdated, it can only be entered as a write-off, which owes no report and has no leftovers.
5. **An extension can keep a fossil over its limit for good.** With femur-3's limit lowered to 100 mg, P2's 300 mg can be extended to 9999-12-31 while it's in force, and can't be canceled. This is NOTES.md's second open question.
6. **An extension lets a blocked researcher go on cutting.** Amara cuts 5 mg under P2, with its report due 2027-09-30, and has P2 extended to 2027-12-31, with a later report date. On 2027-11-01 she's overdue, and cuts the other 295 mg. Without an extension, a permit always ends before its own reports can be overdue.
7. **A custodian's withdrawal stops just one fragment, and an old consent can come back.** After the Valley Elders withdraw for molar-7, their consent for jaw-1 of the same individual still lets a request proceed. If femur-3 leaves the National Museum and returns, the museum's old consent counts again.
8. **Lost or repeated lines can go unnoticed.** With the demo's last line gone, a request for all 900 mg of femur-3 proceeds. A `write_off` line that's pasted twice counts twice. A file that ends inside a line is refused.
9. **A huge individual is slow if it's joined before it's sampled.** With a consent, a permit and a cut for each fragment after the joins, `status` takes 3 minutes for 50,000 fragments. Joined last, as in test/large.sh, the same entries fold in 7 s. It isn't counted as a bug, since 5,000 fragments take 2 s, and README.md gives the cost of an entry.

## 2027-01-09, second review, at 27bc4f0
No new bug was found. The bug above is still there, as the code hasn't changed. Inputs below are lines added to demo/history.jsonl on 2027-01-05, and answers are for 2027-01-08 unless a day is given.

### What was tried
- The release build's answers against each other, on 300 random histories (83,000 runs). A permit is granted for exactly what `request` calls available, and a listed leftover can be lent just when the answer says so. Later lines never change an earlier day's `status`, and neither the direction of a join nor the order of fields changes an answer. The 24 given cases give their output and exit codes.
- The library, from a caller of its own: README.md's sample, going on after a refusal, recording into a folded ledger, and asking about an earlier day. The compiler refuses a caller that edits a ledger's parts, or writes a bad mass or name.
- Options that are repeated, lack a value or look like `--help`; escaped field names, huge exponents, a million nested brackets and two entries on one line; names that resemble the output, or run right to left.
- A history that's replaced by renaming while it's read, which always gave one whole version's answer. One that's rewritten in place can be read while it's empty, and `status` then prints empty tables and exits with 0 (see 8 above).
- Other shapes of large history. 50,000 loans in a chain, caps or extensions, 65,536 fragments joined in pairs, 10,000 live permits under a cap, 3,000 custodians, and 350,000 entries with non-ASCII names each take about a second or less. One researcher who owes 50,000 reports and then delivers them takes 5 s.

### For the owner to decide
Each of these was seen, and breaks no stated rule, but could hurt someone.

10. **A repeated option silently replaces the first.** Amara asks for 200 mg of bone with `--specimen jaw-1 --specimen femur-3`, and is told that the request can proceed. For jaw-1 it can't: a consent is missing, and it's 40 mg short. The answer doesn't say which specimen it's about. `--researcher` and `--mg` do the same. Many commands work this way, but a field that's repeated in the history is refused. Should an option be too?
11. **A limit on one fragment is undone by a limit on another.** A `limit` of 0 on molar-7 stops all sampling of it. After a `limit` of 500 on jaw-1, Amara's request for 200 mg of molar-7 proceeds, given both consents. A limit covers the whole individual, as README.md says, so the curator needed a `cap`. But the same entry made before the join would have become a lasting cap, and nothing points out the difference.
12. **Results clear a researcher who still has the material.** After `results` for S2, Bruno may apply, even in 2040 and with his consent withdrawn, though he has neither used nor returned its 20 mg. `status` shows 20 mg held, but not by whom. A `consumed` entry after the withdrawal is accepted with no remark. Should held material have a return date, or be listed by researcher?
13. **A right-to-left name turns its row of figures around.** Enter a specimen `כבארה` with a limit of 900, and write off all 900 mg. The bytes of `status` are right. But laid out by Unicode's bidirectional rules, as FriBidi does it, the row reads `0.000 0.000 0.000 0.000 900.000 900.000` and then the name, under headings that haven't moved. So a fossil that's used up seems to have 900 mg left. This only affects terminals and editors that apply those rules.
14. **Some ordinary names are refused, with advice that points the wrong way.** The Bengali `\u09b0\u09be\u09df` (Roy) and the Punjabi `\u0a36\u0a30\u0a2e\u0a3e` (Sharma) are refused for "an invisible character, an odd space or a separate accent", and have none. They're only accepted once the dot is made separate, as in `\u09b0\u09be\u09af\u09bc`, because NFC takes those letters apart. NOTES.md asks for NFC, but describes it as composing accents.
15. **Names can blur into the output's punctuation.** Two custodians print as `Consent missing: Elders, Ministry of Culture, Kenya`, which reads as three. A cap on a specimen named `femur-3 (bone)` has the same label as the cap on femur-3's bone.
