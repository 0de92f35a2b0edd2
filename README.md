# wellshare

wellshare checks the decimal on an oil royalty statement. It's for a family whose shares in its wells
have been split by generations of sales and wills. You write those down in a text file, called a ledger.
The command follows them as exact fractions, prints each owner's interest and how it came about, and
flags a statement whose eight-place decimal can't be a rounding of that interest.

## Check a statement
Build the command with `stet release -o out/wellshare`. Then write down your tracts and wells, each
transfer and lease, and the statements that you want checked. In [demo/estate.txt](demo/estate.txt), Ben
inherits a third of a tract, leases it at a better rate, and leaves it to Cora and Dale:

    owners: Elias, Ada, Ben, Cora and Dale
    tract Home: 160 acres, first owner Elias
    well One: 160 acres; all of Home at 1/8
    1951-11-19 in Home: Elias conveys all of share to Ada, Ben and Cora by will
    1981-05-04 in Home: Ben leases at 3/16 by "oil lease"
    1994-02-11 in Home: Ben conveys all of share to Cora and Dale by will
    2026-11-30 statement from One: Ada 0.04166667
    2026-11-30 statement from One: Dale 0.02083333

Give that file to the command:

    $ out/wellshare demo/estate.txt
    Tract Home, 160 acres
      First owner: Elias
      1951-11-19, line 4: Elias conveys by will
        all of their 1 ÷ 3 = 1/3 each to Ada, Ben and Cora
          Elias holds 1 - 1 = 0
          Ada holds 1/3
          Ben holds 1/3
          Cora holds 1/3
      1981-05-04, line 5: Ben leases at 3/16 by oil lease
          Ben holds 1/3, all at 3/16
      1994-02-11, line 6: Ben conveys by will
        all of their 1/3 ÷ 2 = 1/6 each to Cora and Dale
          Ben holds 1/3 - 1/3 = 0
            at 3/16: 1/3 - 1/3 = 0
          Cora holds 1/3 + 1/6 = 1/2
            at the well's rate: 1/3
            at 3/16: 1/6
          Dale holds 1/6
            at 3/16: 1/6
      Shares now, which total 1:
        Ada   1/3
        Cora  1/2
        Dale  1/6

    Well One, 160 acres
      Ada: 1/24 = 0.04166666 6666...
        1/3 of Home × 160 of 160 acres × 1/8 royalty = 1/24
      Cora: 7/96 = 0.07291666 6666...
        1/3 of Home × 160 of 160 acres × 1/8 royalty = 1/24
        1/6 of Home × 160 of 160 acres × 3/16 royalty = 1/32
      Dale: 1/32 = 0.03125000
        1/6 of Home × 160 of 160 acres × 3/16 royalty = 1/32

    Statements, checked against rounding half-up, half-even and down
      2026-11-30, line 7: One shows 0.04166667 for Ada
        Exact interest: 1/24 = 0.04166666 6666...
          1/3 of Home × 160 of 160 acres × 1/8 royalty = 1/24
        OK: rounding half-up or half-even gives these digits.
      2026-11-30, line 8: One shows 0.02083333 for Dale
        Exact interest: 1/32 = 0.03125000
          1/6 of Home × 160 of 160 acres × 3/16 royalty = 1/32
        FLAGGED: too low by 0.01041667
          Rounding half-up gives 0.03125000.
          Rounding half-even gives 0.03125000.
          Rounding down gives 0.03125000.
          The well's own rates would match, so a lease may have been missed.
      Flagged: 1 of 2 statements

The last section has the answers. Ada's statement is right. Dale's is too low. A flag ends with the
hint of a missed lease when, as here, the digits would match with every lease left out.

A statement is flagged only when none of the selected rounding methods gives its digits. The methods
are `half-up`, `half-even`, `half-down`, `down` (which drops the extra digits) and `up`. Unless you
choose, `half-up`, `half-even` and `down` are selected. To choose, repeat `--rounding` or `-r`, as in
`-r half-up -r up`.

The exit code is 0 if nothing is flagged, 1 if a statement is, 2 if the ledger or an option can't be
read, 3 if a transfer or a lease is refused, and 4 if the report couldn't be written. A closed pipe, as
with `| head`, ends the command quietly with 141.

[demo/hartman.txt](demo/hartman.txt) is a longer ledger with three wells, and
[demo/hartman.out](demo/hartman.out) is its report.

## Look at one owner or one day
`--owner NAME` shows just that owner's shares, back to the first owner. Only their statements are
checked, so only those decide the exit code. `--on DATE` counts the transfers and leases up to the end
of that day, and none after it. Each of these options can be given only once. This is what Ben held on
the day before his will took effect:

    $ out/wellshare demo/estate.txt --owner Ben --on 1994-02-10
    Tract Home, 160 acres
      First owner: Elias
      1951-11-19, line 4: Elias conveys by will
        all of their 1 ÷ 3 = 1/3 each to Ada, Ben and Cora
          Elias holds 1 - 1 = 0
          Ben holds 1/3
      1981-05-04, line 5: Ben leases at 3/16 by oil lease
          Ben holds 1/3, all at 3/16
      Ben's share on 1994-02-10: 1/3

    Well One, 160 acres, on 1994-02-10
      Ben: 1/16 = 0.06250000
        1/3 of Home × 160 of 160 acres × 3/16 royalty = 1/16

- An entry that `--on` leaves out isn't refused, so you can read the chain up to the day before a
  refusal. But every line is still read and keeps its number, and a mistake anywhere is reported.
- With both options, you see the tracts in which that owner has had a share by then. If there are none,
  the report says so, and that isn't an error.
- Every statement is still compared with the interest on its own date, so a later one counts the later
  entries too, and can be flagged. If one of those would be refused in any tract, even one outside its
  well, the statement says `NOT CHECKED`. It names the line that `--on` with its own date would refuse.
  That doesn't change the exit code.

## Writing a ledger
A ledger is a text file with one entry on each line. This one shows more of what an entry can say.

    owners: Elias, Martha, Ada, Ben and Cora
    owners: "Prairie Oil"

    tract "Home Quarter": 160 acres, first owner Elias
    tract Creek: 78.75 acres, first owner Elias
    well "Saline Unit": 640 acres; 80 acres of "Home Quarter" at 1/8; all of Creek at 15%

    1926-03-02 in "Home Quarter": Elias conveys 1/4 of whole to "Prairie Oil" by "deed, book 41"
    1951-11-19 in "Home Quarter" and Creek: Elias conveys 1/2 of share to Martha; 1/2 of share to Ada, Ben and Cora
    1981-05-04 in "Home Quarter": Ben leases at 3/16 by "oil lease"
    1984-02-01 in "Home Quarter" and Creek: Ben and Cora lease at 18.75%

    2026-11-30 statement from "Saline Unit": Ada 0.00502930

- **The list of owners** is optional, but do write one. Every first owner, giver, receiver, signer and
  owner on a statement then has to be in it, so `Corra` for `Cora` is a mistake. Its lines come above
  every other entry.
- **A tract** starts out wholly owned by its first owner.
- **A well** has the acres of its whole unit, and then each of your tracts that's in it, with its
  royalty rate for what no lease covers. Write tracts and wells above the lines that name them.
- **A transfer** conveys a part `of whole`, which is the whole tract, or `of share`, which is what the
  giver held just before it. Receivers split their part equally. Put all the parts of one will on one
  line, with `;` between them, so that each is measured against the same share. `by` names the
  document, and is optional. Transfers and leases take effect in order of date, and on one day in the
  order they're written. A transfer is refused if its giver holds nothing, or less than it conveys.
- **A document counts once.** It's a mistake for two transfers to have the same date, giver and document,
  and a tract in common, whatever they convey. Documents match as names do. Leases may repeat.
- **A lease** puts all that each signer then holds of each tract at its rate, in every well, and replaces
  earlier rates. It doesn't cover what they receive later. Write `leases` or `lease`, and `by` if you
  like. It's refused if a signer holds nothing of one of its tracts.
- **Leases follow the share.** A share has a part at the well's rate, and one for each lease rate. Every
  grant takes from the giver's parts in proportion to their sizes, and heirs and buyers get them at
  those rates.
- **A statement** is compared with the owner's interest at the end of its date, so give it the last
  day of the month that it pays for. Copy all eight places.
- **Numbers** look like `3/16`, `0.1875` or `26 2/3`. A part or a rate can also be `18.75%`, and a part
  can be `all`. They may have any number of digits.
- **Names** need quotes if they have a space or one of `, : ; % #`, or start with a digit. So does an
  owner's name that ends in a period. The quotes may be straight or curly. A name can't have a double
  quote in it, so write `"Robert 'Bob' Hart"`. In a name, `-`, U+2010 to U+2015 and U+2212 are all one
  hyphen, but `"Smith Hart"` and `SmithHart` aren't `Smith-Hart`. A date needs `-`.
- **A comment** is a line that begins with `#`. It can also follow an entry, if its `#` has a space
  before it, and a space or the end of the line after it. Any other `#` outside quotes and comments is
  a mistake.

## Limits
**Names**
- Two people with one name are one owner, so give them different names.
- Without a list of owners, any new spelling makes a new owner with no message, as `MaryAnn` does beside
  `"Mary Ann"`. `Ada and Ben, jointly` is then three owners, `Smith, Jr` is two, and `Trust # 2` begins a
  comment. Put a name like those last two in quotes.
- A list of owners doesn't catch a slip that's in the list too, so use the quotes there as well.

**Transfers**
- `by will.` and `by will` are two documents, so spell a document one way.
- Transfers with no `by`, or with different documents, count one after the other. So a deed that's
  entered twice without its `by` counts twice.
- Three parts of `33.33%` leave the giver a little, so write `1/3`.
- `--on` counts a will that's dated that day, so an estate's inventory may need the day before.

**Leases**
- A lease can't cover only some of a signer's share, so a new lease also replaces a higher rate on an
  inherited part.
- A deed can't choose among the giver's parts.

**Statements**
- A statement is compared with one rounding of the exact interest, so a payer who rounds each tract and
  then adds can be flagged. Two tracts that each earn 1/24 give 0.08333334 that way, and only
  `--rounding up` passes that.

## What's proved
The proofs are about the numbers and verdicts that the command works out, for any ledger that it has read.
[src/rules.stet](src/rules.stet) says what a ledger means, in schoolbook fractions.

- The shares in a tract always total exactly one, and no share or interest is below 0 or above 1.
- Entries take effect by date and then by line, as far as the day of `--on`. A transfer moves just what
  it says, nobody else's share changes, and the numbers in each step of the chain are true.
- A lease puts all that its signers hold at its rate, and changes nobody's share. A share's parts add up
  to it. A transfer takes from them in proportion, and never changes how much of a tract is at each rate.
- An entry that's counted is refused exactly when its giver or a signer holds nothing, or the giver
  conveys more than they hold. The shortfall is exact, and no report follows a refusal.
- No report counts two transfers with the same date, giver and document in one tract. If you list the
  owners, the ledger gets no other owner.
- Each interest and each line of its working is exact, and a well leaves out nobody who has one.
- A checked statement is flagged exactly when no selected method rounds its owner's interest on its own
  date to its digits. The hint of a missed lease, and `NOT CHECKED`, are given exactly as said above.
- Without `--owner`, every statement is in the report. Once that's written, the run ends as flagged
  exactly when a statement in it is. If the system says that some of it was lost, the run doesn't end as
  if it had been written.
- Every fraction is in lowest terms, provided that Stet's library finds greatest common divisors
  correctly. That's only tested, and nothing else on this list depends on it.

They cover only runs that finish. Some things are checked as the command runs, such as that a
canceled factor really divides both numbers, and a failed check would stop it with exit code 101.

## What's only tested
- Reading the ledger and the options is only tested. That includes which spellings are one name or one
  document, matching names to the list of owners, and that no other transfer is called a repeat.
- So is choosing what to show: what `--owner` picks out, which day's shares a well is given, which
  tract's refusal is reported, and the earlier lines that it lists.
- So is all the printing, including the long decimals, how far off a flag says a statement is, and which
  exit code stands for which ending.

On generated ledgers, all that the command prints is compared with a slow model's report. On large ones,
Python's fractions check each interest and verdict, and redo the printed sums. A test also runs the two
commands shown above. `stet prove` runs the proofs, and `stet test --scripts` runs the tests.

## Speed
Three tracts with 300 transfers each take about 10 ms, and with 100,000 inheritances each they take 5 s
and 600 MB. Sales back and forth make far longer fractions, so 10,000 among twelve owners take 7 s and
print 500 MB. With `--on`, a later statement can take up to twice the memory.

Leases usually make a run about twice as long, but that isn't true of leases with many sales `of whole`.
Among twelve owners, 2,000 sales, up to half of them `1/64 of whole`, took 0.01 s. After two leases they
took 39 s, and printed 1.1 GB. Many different rates are costly too: 6,000 sales to one buyer, at nearly
2,000 rates, print 550 MB and need 1.5 GB.
