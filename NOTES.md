# Notes

## Open questions
- Should `by will.` be the same document as `by will`? Documents match as names do, and a period makes
  another name. So today they're two documents, and a will that's split between them still counts one
  line after the other, with no message.

## Rules that must always hold
1. The shares in a tract always total exactly one.
2. Nobody gives more than they hold. Such a transfer is refused, changes nothing, and shows the
   exact shortfall. One that `--on` leaves out isn't refused.
3. A transfer moves just what it says: part of the whole, or part of what the giver held before it.
   Nobody else's share changes.
4. My interest in a well is exact: each part of my share of each tract, times that tract's part of the
   well's acres, times the part's royalty rate. Nothing is rounded along the way.
5. My statement is flagged only when none of the selected rounding methods gives its digits, and
   then it always is, unless rule 18 leaves it unchecked. It goes by my interest on its own date,
   whatever day `--on` names.
6. Every fraction is shown in lowest terms.
7. The printed working is true: each sum and product adds up, and follows from the lines above it.
8. No share or interest is more than 1.
9. Nothing in my entry is dropped as a comment unless I set its `#` off with spaces.
10. If I list the owners, nobody else ever holds a share.
11. A lease never changes anyone's share, and my parts always add up to my share.
12. A transfer never changes how much of a tract is at each rate. It takes from the giver's parts in
    proportion to their sizes just before it.
13. A lease puts all that each signer then holds at its rate, and nothing that they receive later. It's
    refused if a signer holds nothing, unless `--on` leaves it out.
14. A ledger with no leases gets the report that it would get if the command had no leases.
15. With `--on`, the tracts and wells count every transfer and lease up to the end of that day, and none
    after it.
16. Without `--on`, every report is as it would be if the command had no such option.
17. No report counts two transfers with the same date, giver and document in one tract.
18. A statement is never passed or flagged if an entry dated on or before it would be refused, in any
    tract.
19. Names that differ only in their kind of hyphen are one name.

## Other rules
- Every kind of space, such as a no-break one, counts as a space. But a name can't have a tab or
  another control character in it.
- Names are the same if they differ only in capitals, in the kind or number of spaces around their
  words, in whether an apostrophe is `'`, `‘` or `’`, in their kind of hyphen, or in characters that
  can't be seen. They're shown as first spelled, except that each entry shows its own spelling of its
  document. Without a list of owners, any other spelling of a receiver makes a new owner, as `MaryAnn`
  does beside `"Mary Ann"`.
- A list of owners gives the spelling that's shown, and changes nothing else in a report, not even the
  order of owners. A listed name may go unused, and then `--owner` doesn't find it.
- Conveying part of one's share is refused if the giver holds nothing then, since that's nearly always
  a wrong name or date. A transfer in several tracts has to hold up in each.
- A transfer that repeats others is reported with the first of their lines, in any of its tracts. If its
  own line has another mistake, that one is reported instead.
- A giver may be among the receivers, but what comes back to them doesn't let them convey more.
- A grant of 0, a tract or well of 0 acres, and a royalty rate of 0 or above 1 are mistakes.
- A well can't take more acres of a tract than the tract has, or more in all than its own size. A
  tract may be in several wells.
- A share has a part at the well's rate, and one for each lease rate. Equal lease rates make one part,
  however they're written. The well's part stays separate, even if its rate is the same. Parts are shown
  with the well's first, and then from the lowest rate upward.
- A transfer shows an owner's parts only if they have a leased one just before or after it.
- A lease with a misspelled verb, as in `Ben leased at 1/8`, gets the message of any other entry with
  one name and no known verb: that `conveys` was expected.
- `--owner` shows a lease if a signer is that owner, or afterwards gives to them in that tract, directly
  or through others. Its heading names every signer, but only those get a `holds` line.
- A name can't be listed twice among the owners, a transfer's or a lease's tracts, a grant's receivers, a
  lease's signers or a well's tracts.
- A statement for someone who never gets a share of any tract is a mistake, and isn't flagged, even if
  they're in the list of owners. If they only hold nothing in that well on that day, their interest is 0.
- A statement is compared with one rounding of the exact interest. A payer who rounds each tract and
  then adds can be flagged: two tracts that each earn 1/24 give 0.08333334, and only `--rounding up`
  passes that.
- The command never looks at the clock, so a transfer or a lease that's dated in the future counts in
  the shares and interests now. With 2950 typed for 1950, it's in those, but in no statement before that
  date.
- A ledger with no tracts is a mistake.
- Lines end with LF or CR LF. Any other line break with text on both sides of it is a mistake, even
  in a comment.
- Only the first mistake is reported, or else the first refusal in the first tract that has one. That
  refusal stops the report, since every later share may depend on it. The earlier lines that it lists
  are only transfers. A lease that's refused in several tracts goes tract by tract too, so it names the
  first signer who holds nothing of the first such tract.
- With `--on`, the working of a statement from a later day may count entries that the chain above it
  doesn't show. One that isn't checked is counted apart from the others.
- With `--on`, names still come from the whole ledger. So one may be shown as it's spelled on a line
  that's left out, and a statement for someone who only gets a share later isn't a mistake.
- With `--owner`, only that owner's statements decide the exit code.
- An owner who has given everything away is left out of the shares and interests, but stays in the
  chain of title.
- Fractions are reduced by the library's greatest common divisor, which is 3 to 4 times as fast as
  plain Euclid on long ones. README.md keeps its condition on that.
