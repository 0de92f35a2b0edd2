# Notes

## Open questions
- **Do all of a tract's owners have the same lease?** I assumed so: a tract has one royalty rate in
  each well. Owners who leased separately, at different rates, can't be entered yet.
- **Does the payer round once?** The spec compares a statement with a rounding of the exact interest,
  so that's what is done. A payer who rounds each tract and then adds can be off in the last place,
  and is flagged.
- **Should the work go on after a refused transfer?** I decided not. Every later share may depend
  on it, so no interests are printed until the ledger is mended.

## Rules that must always hold
1. The shares in a tract always total exactly one.
2. Nobody gives more than they hold. Such a transfer is refused, changes nothing, and shows the
   exact shortfall.
3. A transfer moves just what it says: part of the whole, or part of what the giver held before it.
   Nobody else's share changes.
4. My interest in a well is exact: my share of each tract, times that tract's part of the well's
   acres, times its royalty rate. Nothing is rounded along the way.
5. My statement is flagged only when none of the selected rounding methods gives its digits, and
   then it always is.
6. Every fraction is shown in lowest terms.
