# Notes

## Rules that must always hold
1. The shares in a tract always total exactly one, and no share or interest is more than 1.
2. Nobody gives more than they hold, or leases a tract of which they hold nothing. Such an entry is
   refused and changes nothing, unless `--on` leaves it out. A refused transfer shows the exact
   shortfall.
3. A transfer moves just what it says: part of the whole, or part of what the giver held before it.
   Nobody else's share changes.
4. A transfer never changes how much of a tract is at each rate. It takes from the giver's parts in
   proportion to their sizes just before it.
5. A lease puts all that each signer then holds at its rate, and nothing that they receive later. It
   never changes anyone's share, and my parts always add up to my share.
6. My interest in a well is exact: each part of my share of each tract, times that tract's part of the
   well's acres, times the part's royalty rate. Nothing is rounded along the way.
7. My statement goes by my interest on its own date, whatever day `--on` names. It's neither passed nor
   flagged if an entry dated on or before it would be refused, in any tract. Otherwise it's flagged
   exactly when none of the selected rounding methods gives its digits.
8. With `--on`, the tracts and wells count every transfer and lease up to the end of that day, and none
   after it.
9. No report counts two transfers with the same date, giver and document in one tract.
10. The printed working is true: each sum and product adds up, and follows from the lines above it.
    Every fraction is shown in lowest terms.
11. Nothing in my entry is dropped as a comment unless I set its `#` off with spaces.
12. If I list the owners, nobody else ever holds a share.
13. Names are one name if they differ only in capitals, in the kind or number of spaces around their
    words, in whether an apostrophe is `'`, `‘` or `’`, in their kind of hyphen, or in characters that
    can't be seen. But a name can't have a tab or another control character in it, and a mark of text
    direction, such as U+200E, is refused as a control character.

## Other rules
**Reading a ledger**
- Every kind of space, such as a no-break one, counts as a space.
- Lines end with LF or CR LF. Any other line break with text on both sides of it is a mistake, even
  in a comment.
- A name is shown as it's first spelled, except that each entry shows its own spelling of its document.
- A list of owners gives the spelling that's shown, and changes nothing else in a report, not even the
  order of owners. A listed name may go unused, and then `--owner` doesn't find it.
- A name can't be listed twice among the owners, a transfer's or a lease's tracts, a grant's receivers, a
  lease's signers or a well's tracts.
- A ledger with no tracts, a grant of 0, a tract or well of 0 acres, and a royalty rate of 0 or above 1
  are mistakes.
- A well can't take more acres of a tract than the tract has, or more in all than its own size. A
  tract may be in several wells.
- A statement for someone who never gets a share of any tract is a mistake, and isn't flagged, even if
  they're in the list of owners. If they only hold nothing in that well on that day, their interest is 0.
- A lease with a misspelled verb, as in `Ben leased at 1/8`, gets the message of any other entry with
  one name and no known verb: that `conveys` was expected.
- A transfer that repeats others is reported with the first of their lines, in any of its tracts. If its
  own line has another mistake, that one is reported instead.

**Refusals**
- A transfer in several tracts has to hold up in each.
- A giver may be among the receivers, but what comes back to them doesn't let them convey more.
- Only the first mistake is reported, or else the first refusal in the first tract that has one. That
  refusal stops the report, since every later share may depend on it. The earlier lines that it lists
  are only transfers. A lease that's refused in several tracts goes tract by tract too, so it names the
  first signer who holds nothing of the first such tract.

**The report**
- The command never looks at the clock, so a transfer or a lease that's dated in the future counts in
  the shares and interests now. With 2950 typed for 1950, it's in those, but in no statement before that
  date.
- Equal lease rates make one part, however they're written. The well's part stays separate, even if its
  rate is the same. Parts are shown with the well's first, and then from the lowest rate upward.
- A transfer shows an owner's parts only if they have a leased one just before or after it.
- An owner who has given everything away is left out of the shares and interests, but stays in the
  chain of title.
- `--owner` shows a lease if a signer is that owner, or afterwards gives to them in that tract, directly
  or through others. Its heading names every signer, but only those get a `holds` line.
- With `--on`, the working of a statement from a later day may count entries that the chain above it
  doesn't show. One that isn't checked is counted apart from the others.
- With `--on`, names still come from the whole ledger. So one may be shown as it's spelled on a line
  that's left out, and a statement for someone who only gets a share later isn't a mistake.
