# Reviews

## 2027-01-09, at 725dd66
One small bug was found, in which names are accepted. None was found in the accounts or in extensions. Inputs below are lines added to demo/history.jsonl.

### What was tried
- The built program against a separate model, written for this review, on 2,000 random histories with every kind of entry, ties, late extensions and masses near the largest. They agreed on all 100,000 runs: `status`, `request`, exit codes, and the words and precedence of refusals.
- Odd masses, dates and options; fields that are missing, null, unknown or repeated; wide and non-Latin names; and every control, format and space character inside a name.
- A file that's empty, doubled, cut short, not UTF-8, has a BOM or CRLF, or comes through a link or a pipe; and a full disk for the output.
- Size: 350,000 entries on 50,000 fossils take 0.4 s, 2.8 million take 5 s, and 50,000 samples of one specimen take 7 s.

### Bug: some invisible characters are accepted in a name, and get past a cap or a block
Add these lines, and run `status` with `--on 2027-01-08`:

    {"on":"2027-01-05","type":"cap","specimen":"femur-3","material":"enamel","limit_mg":0}
    {"on":"2027-01-05","type":"permit","id":"P3","researcher":"Amara","specimen":"femur-3","material":"enamel\ufff9","mg":500,"expires":"2027-03-31","report_due":"2027-09-30"}
    {"on":"2027-01-05","type":"cut","permit":"P3","sample":"S3","mg":500}

**The right answer** is to refuse line 19 for its invisible character, as it does with `\u200b`. NOTES.md says "A name can't hold an invisible character or any space but the plain one".

**The program** accepts all three lines, with no warning. 500 mg is cut despite the cap of 0, whose row shows 0.000 sampled.

The same happens with U+2800 (the braille blank, which looks like a space), U+FFFA, U+FFFB and U+13430. U+13431 to U+13438 and U+1D159 are accepted in a name too. So are other kinds of name: a new researcher `Bruno\u2800` is listed as able to apply while Bruno is blocked, and with consent his request proceeds. A new specimen `jaw-1\u2800` gets a fresh 500 mg. These characters are rare, so they're likelier to be pasted on purpose than typed by accident.

### For the owner to decide
Each of these was seen, and follows README.md or NOTES.md, but could hurt someone.

1. **A material's cap is passed by any spelling that isn't alike.** With `dentine` of femur-3 capped at 0, a request for 500 mg of `dentin` can proceed, with no mention of the cap. A cap of 0 on `tooth enamel` doesn't stop a permit for `enamel`, or for `tooth  enamel` with two spaces. Unlike a specimen, a material needn't be entered first, so a slip is never noticed. Should materials be entered, or should an answer list its specimen's other caps?
2. **Names that look the same can be two researchers.** `O'Neil` and `O’Neil` are both accepted, as are `Işık` and `IŞIK`, `Bruno` with a Cyrillic о, and `داود` with a non-joiner after its alef, where that changes no letter's shape. The second name starts with no overdue reports.
3. **A request can proceed on mass that a later line takes.** If P2 is extended on 2027-04-20, a request for all 900 mg of femur-3 on 2027-04-10 proceeds, with only the warning of a later entry. Once that's granted, the extension is refused and the command answers nothing until it's mended. That refusal is NOTES.md's first open question.
4. **Late paperwork doesn't cover a cut made while waiting for it.** A cut under P2 on 2027-04-05 is refused, though P2 is extended on 2027-04-20. Unless the extension is backdated, it can only be entered as a write-off, which owes no report and has no leftovers.
5. **An extension can keep a fossil over its limit for good.** With femur-3's limit lowered to 100 mg, P2's 300 mg can be extended to 9999-12-31 while it's in force, and can't be canceled. This is NOTES.md's second open question.
6. **An extension lets a blocked researcher go on cutting.** Amara cuts 5 mg under P2, with its report due 2027-09-30, and has P2 extended to 2027-12-31, with a later report date. On 2027-11-01 she's overdue, and cuts the other 295 mg. Without an extension, a permit always ends before its own reports can be overdue.
7. **A custodian's withdrawal stops just one fragment, and an old consent can come back.** After the Valley Elders withdraw for molar-7, their consent for jaw-1 of the same individual still lets a request proceed. If femur-3 leaves the National Museum and returns, the museum's old consent counts again.
8. **Lost or repeated lines can go unnoticed.** With the demo's last line gone, a request for all 900 mg of femur-3 proceeds. A `write_off` line that's pasted twice counts twice. A file that ends inside a line is refused.
9. **A huge individual is slow if it's joined before it's sampled.** With a consent, a permit and a cut for each fragment after the joins, `status` takes 3 minutes for 50,000 fragments. Joined last, as in test/large.sh, the same entries fold in 7 s. It isn't counted as a bug, since 5,000 fragments take 2 s, and README.md gives the cost of an entry.
