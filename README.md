# wellshare

Follows generations of transfers in a family's oil wells as exact fractions. It prints each owner's
interest, how it came about, and whether the eight-place decimal on a royalty statement could be a
rounding of it.

Build it with `stet release -o out/wellshare`, and try the demo:

    out/wellshare demo/hartman.txt                       # every tract, well and statement
    out/wellshare demo/hartman.txt --owner Ben           # just Ben, back to the first owner
    out/wellshare demo/hartman.txt -r half-up -r up      # accept only these ways of rounding

The first prints [demo/hartman.out](demo/hartman.out), which ends with a statement that missed a gift:

      2026-11-30, line 22: Hartman 1 shows 0.01302083 for Edith
        Exact interest: 1/48 = 0.02083333 3333...
          1/6 of Home Quarter × 160 of 160 acres × 1/8 royalty = 1/48
        FLAGGED: too low by 0.00781250 3333...

The rounding methods are `half-up`, `half-even`, `half-down`, `down` (dropping the extra digits) and
`up`. Unless you choose, `half-up`, `half-even` and `down` are accepted.

The exit code is 0 if nothing is flagged, 1 if a statement is, 2 if the ledger or an option can't be
read, 3 if a transfer is refused, and 4 if the report couldn't be written. A closed pipe, as with
`| head`, ends it quietly with 141.

## The ledger
A ledger is a text file with one entry on each line.

    owners: Elias, Martha, Ada, Ben and Cora
    owners: "Prairie Oil"

    tract "Home Quarter": 160 acres, first owner Elias
    tract Creek: 78.75 acres, first owner Elias
    well "Saline Unit": 640 acres; 80 acres of "Home Quarter" at 1/8; all of Creek at 15%

    1926-03-02 in "Home Quarter": Elias conveys 1/4 of whole to "Prairie Oil" by "deed, book 41"
    1951-11-19 in "Home Quarter" and Creek: Elias conveys 1/2 of share to Martha; 1/2 of share to Ada, Ben and Cora

    2026-11-30 statement from "Saline Unit": Ada 0.00502930

- **The list of owners** is optional, but do write one. Every first owner, giver, receiver and owner
  on a statement then has to be in it, so `Corra` for `Cora` is a mistake. Its lines come above every
  other entry. Without a list, any new spelling makes a new owner with no message, `Trust # 2` still
  begins a comment, and `Smith, Jr` is still two people. Put such names in quotes, in the list too.
- **A tract** starts out wholly owned by its first owner.
- **A well** has the acres of its whole unit, and then each of your tracts that's in it, with its
  royalty rate. Write tracts and wells above the lines that name them.
- **A transfer** conveys a part `of whole`, which is the whole tract, or `of share`, which is what the
  giver held just before it. Receivers split their part equally. Put all the parts of one will on one
  line, with `;` between them, so that each is measured against the same share. `by` names the
  document, and is optional. Transfers take effect in order of date, and on one day in the order
  they're written.
- **A statement** is compared with the owner's interest at the end of its date, so give it the last
  day of the month that it pays for. Copy all eight places.
- **Numbers** look like `3/16`, `0.1875` or `26 2/3`. A part or a rate can also be `18.75%`, and a part
  can be `all`. They may have any number of digits.
- **Names** need quotes if they have a space or one of `, : ; % #`, or start with a digit. So does an
  owner's name that ends in a period. The quotes may be straight or curly. A name can't have a double
  quote in it, so write `"Robert 'Bob' Hart"`.
- **A comment** is a line that begins with `#`. It can also follow an entry, if its `#` has a space
  before it, and a space or the end of the line after it. Any other `#` outside quotes and comments is
  a mistake.

## What's proved
Apart from the first, the proofs start from the ledger as it has been read, and end at the numbers that
are handed to the report. [src/rules.stet](src/rules.stet) says what a ledger means, in schoolbook
fractions.

- Once a list of owners has been read, the ledger gets no owner who isn't in it. Reading the list, and
  matching each name to it, is only tested.
- The shares in a tract always total exactly one.
- A tract's transfers take effect in order of date, and on one day in the order of their lines.
- Each transfer moves just what it says, measured against the giver's share just before it. Receivers
  split a grant equally, and nobody else's share changes.
- A transfer is refused exactly when its giver holds nothing, or less than it conveys. The refusal is
  of that tract's first such transfer, and if that conveys anything, the refusal has exactly what's
  held, conveyed and missing. No report follows it.
- The numbers in each step of a chain of title are true: each grant's amount, their total, and each
  party's share before and after. The full chain leaves out nobody whose share changed.
- An owner's interest is exactly the sum of share × part of the well's acres × royalty rate, and each
  term of its working is true. A well's current interests leave out nobody who has one.
- No share or interest is below 0 or above 1. That rests on types, which keep a royalty rate at most 1
  and a well's tracts within its acres.
- A statement is flagged exactly when none of the selected methods rounds its own owner's interest, in
  its own well and at the end of its own day, to its digits. No method excuses an error of a whole
  unit in the eighth place.
- Without `--owner`, every statement is judged. A run that writes its report ends as flagged exactly
  when a statement that was judged is.
- A ledger that was read gets its report, unless a transfer is refused or `--owner` finds nobody. If
  the system says that some of the report was lost, the run ends as neither agreed nor flagged.
- Adding, subtracting, multiplying and dividing fractions is exact at any size.
- Every fraction is in lowest terms, **provided that** Stet's library finds greatest common divisors
  correctly. That's only tested, and nothing else on this list depends on it.

## What's checked as it runs
The proofs are about runs that finish. One that failed a check would stop with exit code 101. Besides
the usual checks of indexes and overflow, these matter most:
- A factor that's canceled really divides both numbers.
- The owners, tracts and wells that a ledger's entries refer to are in its lists.

## What's only tested
- Reading the ledger and the options: that each entry is kept, with the numbers and names that were
  written, where a comment begins, and which spellings are one name.
- Which owner `--owner` names, and which steps, tracts and wells it shows.
- The earlier lines that a refusal lists, and which tract's refusal is reported.
- All the printing: which number goes where and under which heading, the long decimals, how far off
  a flag says a statement is, and which exit code stands for which ending.

On generated ledgers, all that the command prints is compared with a plain model's report, with and
without `--owner` and a list of owners. On large ones, Python's fractions check each interest and
verdict, and redo the printed sums and products.

Three tracts with 300 transfers each take about 10 ms. With 100,000 inheritances each they take 5 s
and 600 MB. Sales back and forth make far longer fractions: 10,000 among twelve owners take 7 s, and
print 500 MB.
