# Reviews

## 2027-01-09, after `--on` was added
**No bug found.**

### What I tried
- 6,000 drawn ledgers against a model of my own in Python, with leases, tied and unsorted dates, long
  fractions, refusals, `--on`, `--owner` and `--rounding`. Every share, interest, verdict, hint, refused
  line and exit code agreed, and each owner's printed sums followed from the ones above.
- About 150 odd dates, numbers, names and options, the demo cut short at every byte, and 10,000 copies of
  it with stray marks. Nothing panicked.
- A link, a folder, CR LF with a byte order mark, UTF-16, a ledger twice over, the report piped back in,
  and a full or closed output.
- 100,000 each of heirs, signers, grants, tracts and statements, and a fraction of 200,000 digits. Each
  took under a second.

### For the owner to decide
None of these is plainly wrong, and most are deliberate, but each could hurt someone.

1. **With `--on`, a statement can be flagged because of a deed that the command refuses.**

       tract Home: 160 acres, first owner Ada
       tract Creek: 80 acres, first owner Ben
       well One: 160 acres; all of Home at 1/8
       2000-01-01 in Home and Creek: Ada conveys 1/2 of share to Cora
       2010-01-31 statement from One: Ada 0.12500000

   Without `--on`, line 4 is refused, since Ada holds none of Creek. With `--on 1990-01-01`, it counts in
   Home: the statement is `FLAGGED: too high by 0.06250000`, and nothing mentions line 4. Should that be
   `NOT CHECKED`? It also shows the open question in NOTES.md: the same report gives Ada 1/8 in the well
   and 1/16 under the statement, and its chain has no step between them.
2. **Exit code 0 can hide a wrong statement.** In that ledger, make line 4 `2000-01-01 in Home: Ben conveys
   1/2 of share to Cora`, and the decimal `0.00100000`. With `--on 1990-01-01` the report says
   `NOT CHECKED`, but a script sees the same 0 as when all is well.
3. **A list of owners doesn't catch a slip that's in the list too.** After `owners: Elias, Ada, Ben,
   Trust # 2`, a will `to Trust # 2, Ada and Ben` gives everything to Trust, with no message. Likewise,
   `Smith, Jr` in both places takes two heirs' shares.
4. **A deed that's entered twice counts twice,** even with the same date and `by`. Two copies of `Elias
   conveys 1/2 of share to Ada by "deed 41"` give Ada 3/4, with no warning.
5. **A second `--owner` or `--on` silently replaces the first.** On the demo, `-o Edith -o Ben` shows only
   Ben and exits with 0, though Edith has a flagged statement.
6. **`--on` the day of a death shows a share of 0 if the will has that date.** The day's own entries count,
   as the ticket asks. An estate's inventory then needs the day before, which README.md doesn't say.
7. **A mistyped year isn't noticed.** With 2950 for 1950, Ada has 1/16 of the well "now", while her correct
   statement from 2026 is flagged against an interest of 0.
8. **A payer who rounds each tract is flagged.** Two tracts that each earn 1/24 are shown as 0.08333334.
   The flag does show how small the gap is.
9. **Leases can cost far more than README.md's "about twice as long".** Twelve owners, two of whom lease at
   the start, make 2,000 sales to each other, some of `1/64 of whole` and some of 1/2 to 1/5 `of share`.
   That takes 38 s and prints 1.1 GB, against 0.02 s and 2 MB with no leases. With an `--on` before the
   leases it's instant, but one statement dated between the leases and the sales makes that 32 s, for a
   report of 2 KB. I don't count this as a bug, since 300 such sales take 0.02 s, and a family is unlikely
   to have thousands.
