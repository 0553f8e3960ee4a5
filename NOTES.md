# Notes

## Open questions
SPEC.md is silent on these. Where there was a choice, the program takes the one that destroys less.

1. **What is the limit of a joined individual?** The smaller of the two limits, over both histories together. A curator can then set another, which covers the whole individual: a fragment keeps no limit of its own.
2. **Does returned material give allowance back?** No. It can't be put back into the fossil.
3. **Who are the required custodians?** Those of every fragment of the individual, whichever fragment is to be sampled.
4. **What does a consent cover?** One researcher and one specimen, through a last day. It doesn't spread to fragments that are joined later.
5. **When would leftovers serve?** When the returned material of the same individual and the same kind, pooled, weighs at least what was asked for. That is advice, and doesn't block a fresh cut.
6. **What if the history breaks a rule?** The entry is refused, and the command gives no answer until it's mended. Material that really was taken without a permit is recorded as a write-off, which may pass the limit.

## Rules that must always hold
1. Every sampled milligram is consumed, held or returned.
2. No permit promises, and no cut takes, more than a fossil's lifetime limit leaves.
3. An unused permit reserves its allowance until it expires.
4. Joining fragments combines their sampling histories, and never frees any allowance.
5. No request passes without current consent from every required custodian.
6. A researcher with an overdue report can't apply again until the results are delivered.
7. A refused entry changes nothing.
