# wellshare

Follows generations of transfers in a family's oil wells as exact fractions. It prints each owner's
interest, how it came about, and whether the eight-place decimal on a royalty statement could be a
rounding of it.

Build it with `stet release -o out/wellshare`, and try the demo:

    out/wellshare demo/hartman.txt                       # every tract, well and statement
    out/wellshare demo/hartman.txt --owner Ben           # just Ben, back to the first owner
    out/wellshare demo/hartman.txt --on 1994-02-11       # who owned what at the end of that day
    out/wellshare demo/hartman.txt -r half-up -r up      # accept only these ways of rounding

The first prints [demo/hartman.out](demo/hartman.out), which ends with a statement that missed a gift:

      2026-11-30, line 22: Hartman 1 shows 0.01302083 for Edith
        Exact interest: 1/48 = 0.02083333 3333...
          1/6 of Home Quarter × 160 of 160 acres × 1/8 royalty = 1/48
        FLAGGED: too low by 0.00781250 3333...

The rounding methods are `half-up`, `half-even`, `half-down`, `down` (dropping the extra digits) and
`up`. Unless you choose, `half-up`, `half-even` and `down` are accepted. `--rounding` can be repeated, but
`--owner` and `--on` can each be given only once.

The exit code is 0 if nothing is flagged, 1 if a statement is, 2 if the ledger or an option can't be
read, 3 if a transfer or a lease is refused, and 4 if the report couldn't be written. A closed pipe, as
with `| head`, ends it quietly with 141.

## The ledger
A ledger is a text file with one entry on each line.

    owners: Elias, Martha, Ada, Ben and Cora
    owners: "Prairie Oil"

    tract "Home Quarter": 160 acres, first owner Elias
    tract Creek: 78.75 acres, first owner Elias
    well "Saline Unit": 640 acres; 80 acres of "Home Quarter" at 1/8; all of Creek at 15%

    1926-03-02 in "Home Quarter": Elias conveys 1/4 of whole to "Prairie Oil" by "deed, book 41"
    1951-11-19 in "Home Quarter" and Creek: Elias conveys 1/2 of share to Martha; 1/2 of share to Ada, Ben and Cora
    1981-05-04 in "Home Quarter": Ben leases at 3/16 by "oil lease"
    1984-02-01 in "Home Quarter" and Creek: Ben and Cora lease at 18.75%

    2026-11-30 statement from "Saline Unit": Ada 0.00502930

- **The list of owners** is optional, but do write one. Every first owner, giver, receiver, signer and
  owner on a statement then has to be in it, so `Corra` for `Cora` is a mistake. Its lines come above
  every other entry.
- **A tract** starts out wholly owned by its first owner.
- **A well** has the acres of its whole unit, and then each of your tracts that's in it, with its
  royalty rate for what no lease covers. Write tracts and wells above the lines that name them.
- **A transfer** conveys a part `of whole`, which is the whole tract, or `of share`, which is what the
  giver held just before it. Receivers split their part equally. Put all the parts of one will on one
  line, with `;` between them, so that each is measured against the same share. `by` names the
  document, and is optional. Transfers and leases take effect in order of date, and on one day in the
  order they're written.
- **A document counts once.** It's a mistake for two transfers to have the same date, giver and document,
  and a tract in common, whatever they convey. Documents match as names do. Leases may repeat.
- **A lease** puts all that each signer then holds of each tract at its rate, in every well, and replaces
  earlier rates. It doesn't cover what they receive later. Write `leases` or `lease`, and `by` if you
  like. It's refused if a signer holds nothing of one of its tracts.
- **A statement** is compared with the owner's interest at the end of its date, so give it the last
  day of the month that it pays for. Copy all eight places.
- **Numbers** look like `3/16`, `0.1875` or `26 2/3`. A part or a rate can also be `18.75%`, and a part
  can be `all`. They may have any number of digits.
- **Names** need quotes if they have a space or one of `, : ; % #`, or start with a digit. So does an
  owner's name that ends in a period. The quotes may be straight or curly. A name can't have a double
  quote in it, so write `"Robert 'Bob' Hart"`. In a name, `-`, U+2010 to U+2015 and U+2212 are all one
  hyphen, but `"Smith Hart"` and `SmithHart` aren't `Smith-Hart`. A date needs `-`.
- **A comment** is a line that begins with `#`. It can also follow an entry, if its `#` has a space
  before it, and a space or the end of the line after it. Any other `#` outside quotes and comments is
  a mistake.

## Leases follow the share
A share has a part at the well's rate, and one for each lease rate. Every grant takes from the giver's
parts in proportion to their sizes, and heirs and buyers get them at those rates. Here Ben leases his
1/3, and leaves it to Cora and Dale:

      1981-05-04, line 4: Ben leases at 3/16 by oil lease
          Ben holds 1/3, all at 3/16
      1994-02-11, line 5: Ben conveys by will
        all of their 1/3 ÷ 2 = 1/6 each to Cora and Dale
          Ben holds 1/3 - 1/3 = 0
            at 3/16: 1/3 - 1/3 = 0
          Cora holds 1/3 + 1/6 = 1/2
            at the well's rate: 1/3
            at 3/16: 1/6
          Dale holds 1/6
            at 3/16: 1/6

Her interest then has a line for each part:

      Cora: 7/96 = 0.07291666 6666...
        1/3 of Home × 160 of 160 acres × 1/8 royalty = 1/24
        1/6 of Home × 160 of 160 acres × 3/16 royalty = 1/32

If a flagged statement would match with every lease left out, its flag ends with `The well's own rates
would match, so a lease may have been missed.`

## Who owned what on a given day
With `--on DATE`, the tracts and wells count the transfers and leases up to the end of that day, and
none after it. Every entry keeps its line number, and the report names the day:

      Shares on 1994-02-11, which total 1:
      Dale's share on 1994-02-11: 1/6
    Well One, 320 acres, on 1994-02-11

- An entry that's left out isn't refused, so you can read the chain up to the day before a refusal. But
  every line is still read, and a mistake anywhere is reported.
- `--owner` shows the tracts in which that owner has had a share by then. If there are none, it says
  `Dale has had no share of any tract by 1994-02-10.`, which isn't an error.
- Every statement is still compared with the interest on its own date, so a later one counts the later
  entries too, and can be flagged. If one of those would be refused in any tract, even one outside its
  well, the statement says `NOT CHECKED`. It names the line that `--on` with its own date would refuse.
  That doesn't change the exit code.

## Limits
**Names**
- Two people with one name are one owner, so give them different names.
- Without a list of owners, any new spelling makes a new owner with no message, as `MaryAnn` does beside
  `"Mary Ann"`. `Ada and Ben, jointly` is then three owners, `Smith, Jr` is two, and `Trust # 2` begins a
  comment. Put a name like those last two in quotes.
- A list of owners doesn't catch a slip that's in the list too, so use the quotes there as well.

**Transfers**
- `by will.` and `by will` are two documents, so spell a document one way.
- Transfers with no `by`, or with different documents, count one after the other. So a deed that's
  entered twice without its `by` counts twice.
- Three parts of `33.33%` leave the giver a little, so write `1/3`.
- `--on` counts a will that's dated that day, so an estate's inventory may need the day before.

**Leases**
- A lease can't cover only some of a signer's share, so a new lease also replaces a higher rate on an
  inherited part.
- A deed can't choose among the giver's parts.

**Statements**
- A statement is compared with one rounding of the exact interest, so a payer who rounds each tract and
  then adds can be flagged. Two tracts that each earn 1/24 give 0.08333334 that way, and only
  `--rounding up` passes that.

## What's proved
The proofs are about the numbers and verdicts that the command works out. Reading your ledger, picking
out what `--owner` shows, and printing the report are [only tested](#whats-only-tested).
[src/rules.stet](src/rules.stet) says what a ledger means, in schoolbook fractions.

**Shares**
- The shares in a tract always total exactly one.
- A tract's transfers and leases take effect in order of date, and on one day in the order of their
  lines.
- With `--on`, the tracts and wells count every transfer and lease up to the end of that day, and none
  after it. Without it, they count them all.
- Each transfer moves just what it says, measured against the giver's share just before it. Receivers
  split a grant equally, and nobody else's share changes.
- The numbers in each step of a chain of title are true: each grant's amount, their total, and each
  party's share and parts before and after. The full chain leaves out nobody whose share or parts
  changed.
- No report counts two transfers with the same date, giver and document in one tract. Which spellings
  are one document, and that no other transfer is called a repeat, are only tested.
- If you list the owners, the ledger gets no other owner. Reading the list, and matching each name to
  it, is only tested.

**Leases**
- A lease never changes anyone's share. It puts all that its signers then hold at its rate, and changes
  nobody else's parts.
- A share's parts always add up to it. No two have the same lease rate, and they're in order: the
  well's, and then the lowest rate upward.
- A transfer takes from the giver's parts in proportion, and receivers get them at those rates. It never
  changes how much of a tract is at each rate.

**Refusals**
- A transfer is refused exactly when its giver holds nothing, or less than it conveys. A lease is
  refused exactly when a signer holds nothing. But an entry that `--on` leaves out is never refused.
- A refusal is of the first such entry in its tract, and no report follows it. It names the giver, or the
  first signer who holds nothing. If the entry conveys anything, the amounts held, conveyed and missing
  are exact.

**Interests**
- An owner's interest in a well is exact, and so is each line of its working. Each part of their share
  of a tract earns that part × the tract's part of the well's acres × the part's royalty rate.
- A well's interests leave out nobody who has one.
- No share or interest is below 0 or above 1.

**Statements**
- Without `--owner`, every statement is in the report.
- A statement that's checked is compared with its owner's interest in its well at the end of its own
  date, whatever day `--on` names. It's flagged exactly when none of the selected methods rounds that
  interest to its digits. No method excuses an error of a whole unit in the eighth place.
- A flag has the hint of a missed lease exactly when a selected method would give the digits at the
  well's own rates.
- Only a statement from after the day of `--on` can be `NOT CHECKED`. That happens exactly when an entry
  up to its date would be refused in any tract. It names the first such entry, in the first tract that
  has one.

**How a run ends**
- A ledger with no mistakes gets its report, unless a transfer or a lease is refused or `--owner` finds
  nobody.
- Once the report is written, the run ends as flagged exactly when a statement in it is flagged. One
  that's `NOT CHECKED`, or that `--owner` hides, doesn't count.
- If the system says that some of the report was lost, the run doesn't end as if it had been written.

**Fractions**
- Adding, subtracting, multiplying and dividing fractions is exact at any size.
- Every fraction is in lowest terms, **provided that** Stet's library finds greatest common divisors
  correctly. That's only tested, and nothing else on this list depends on it.

## What's checked as it runs
The proofs are about runs that finish. One that failed a check would stop with exit code 101. Besides
the usual checks of indexes and overflow, these matter most:
- A factor that's canceled really divides both numbers.
- The owners, tracts and wells that a ledger's entries refer to are in its lists.

## What's only tested
- Reading the ledger and the options: that each entry is kept, with the numbers and names that were
  written, where a comment begins, which spellings are one name, and which line a repeat names.
- Which owner `--owner` names, and what it picks out for them: the tracts and wells, the steps and the
  lines in each, or that they've had no share by the day.
- The earlier lines that a refusal lists, and which tract's refusal is reported.
- All the printing: that nothing is left out, which number goes where and under which heading, when
  parts get their lines, the long decimals, how far off a flag says a statement is, and which exit code
  stands for which ending.
- That the report asks for each well's interests from the right day's shares.
- That a ledger with no leases, or a run without `--on`, gets a report that those don't affect.

On generated ledgers, all that the command prints is compared with a plain model's report, with and
without `--owner`, `--on`, a list of owners, leases and repeats. On large ones, Python's fractions check
each interest and verdict, and redo the printed sums and products.

Three tracts with 300 transfers each take about 10 ms. With 100,000 inheritances each they take 5 s
and 600 MB. Sales back and forth make far longer fractions: 10,000 among twelve owners take 7 s, and
print 500 MB. If one giver in three signs a lease first, either takes about twice as long, and the
inheritances take 900 MB. A transfer prints all of each party's parts, so 6,000 sales to one buyer, at
nearly 2,000 different rates, print 550 MB and need 1.5 GB. With `--on`, a statement that counts later
entries has them followed separately, which can take up to twice the memory.

That "twice as long" isn't true of leases with many sales `of whole`. Among twelve owners, 2,000 sales, up
to half of them `1/64 of whole`, took 0.01 s. After two leases they took 39 s, and printed 1.1 GB.
