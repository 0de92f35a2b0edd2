# Reviews

## 2027-01-09, after `--on` was added
**No bug found.**

### What I tried
- 6,000 drawn ledgers against a model of my own in Python, with leases, tied and unsorted dates, long
  fractions, refusals, `--on`, `--owner` and `--rounding`. Every share, interest, verdict, hint, refused
  line and exit code agreed, and each owner's printed sums followed from the ones above.
- About 150 odd dates, numbers, names and options, the demo cut short at every byte, and 10,000 copies of
  it with stray marks. Nothing panicked.
- A link, a folder, CR LF with a byte order mark, UTF-16, a ledger twice over, the report piped back in,
  and a full or closed output.
- 100,000 each of heirs, signers, grants, tracts and statements, and a fraction of 200,000 digits. Each
  took under a second.

### For the owner to decide
None of these is plainly wrong, and most are deliberate, but each could hurt someone.

1. **With `--on`, a statement can be flagged because of a deed that the command refuses.**

       tract Home: 160 acres, first owner Ada
       tract Creek: 80 acres, first owner Ben
       well One: 160 acres; all of Home at 1/8
       2000-01-01 in Home and Creek: Ada conveys 1/2 of share to Cora
       2010-01-31 statement from One: Ada 0.12500000

   Without `--on`, line 4 is refused, since Ada holds none of Creek. With `--on 1990-01-01`, it counts in
   Home: the statement is `FLAGGED: too high by 0.06250000`, and nothing mentions line 4. Should that be
   `NOT CHECKED`? It also shows the open question in NOTES.md: the same report gives Ada 1/8 in the well
   and 1/16 under the statement, and its chain has no step between them.
2. **Exit code 0 can hide a wrong statement.** In that ledger, make line 4 `2000-01-01 in Home: Ben conveys
   1/2 of share to Cora`, and the decimal `0.00100000`. With `--on 1990-01-01` the report says
   `NOT CHECKED`, but a script sees the same 0 as when all is well.
3. **A list of owners doesn't catch a slip that's in the list too.** After `owners: Elias, Ada, Ben,
   Trust # 2`, a will `to Trust # 2, Ada and Ben` gives everything to Trust, with no message. Likewise,
   `Smith, Jr` in both places takes two heirs' shares.
4. **A deed that's entered twice counts twice,** even with the same date and `by`. Two copies of `Elias
   conveys 1/2 of share to Ada by "deed 41"` give Ada 3/4, with no warning.
5. **A second `--owner` or `--on` silently replaces the first.** On the demo, `-o Edith -o Ben` shows only
   Ben and exits with 0, though Edith has a flagged statement.
6. **`--on` the day of a death shows a share of 0 if the will has that date.** The day's own entries count,
   as the ticket asks. An estate's inventory then needs the day before, which README.md doesn't say.
7. **A mistyped year isn't noticed.** With 2950 for 1950, Ada has 1/16 of the well "now", while her correct
   statement from 2026 is flagged against an interest of 0.
8. **A payer who rounds each tract is flagged.** Two tracts that each earn 1/24 are shown as 0.08333334.
   The flag does show how small the gap is.
9. **Leases can cost far more than README.md's "about twice as long".** Twelve owners, two of whom lease at
   the start, make 2,000 sales to each other, some of `1/64 of whole` and some of 1/2 to 1/5 `of share`.
   That takes 38 s and prints 1.1 GB, against 0.02 s and 2 MB with no leases. With an `--on` before the
   leases it's instant, but one statement dated between the leases and the sales makes that 32 s, for a
   report of 2 KB. I don't count this as a bug, since 300 such sales take 0.02 s, and a family is unlikely
   to have thousands.

## 2027-01-09, a second look at the same code
**No bug found.** I used the release build, and looked where the review above didn't.

### What I tried
- The greatest common divisor, which isn't proved: 31,000 tracts with fractions built from word
  boundaries, powers of ten, runs of small quotients and planted factors, of up to 1,200 words each. Every
  share matched Python's, in lowest terms.
- 742 statements at a rounding tie or a hair from one, under all 31 choices of methods.
- 1,500 drawn ledgers, with keywords such as `Lease` and `all` for names, each compared with itself after
  a change. `--on` equals commenting out the later lines. A list of owners changes nothing. Each printed
  interest passes as a statement. The steps that `--owner` shows are enough to give that owner's interest.
- A reader or a writer that stalls for 70 s, pipes that don't block, a named pipe, a terminal, signals in
  the middle of reading or printing, a limit on file size, odd file names and misspelled options.
- About 75 wordings of receivers and parts, 1,000 wells, a well of 1,000 tracts, and 100,000 deeds in
  reverse order of date.

### For the owner to decide
These are beside the nine above. Most follow from a rule in README.md or NOTES.md, but each could hurt.

1. **A lease can lower an inherited rate, and an underpayment then passes.**

       tract Home: 160 acres, first owner Elias
       well One: 160 acres; all of Home at 1/8
       1951-11-19 in Home: Elias conveys all of share to Ben and Cora
       1981-05-04 in Home: Ben leases at 3/16
       1994-02-11 in Home: Ben conveys all of share to Cora
       2000-01-01 in Home: Cora leases at 1/8

   If Cora meant only her unleased half, she's owed 0.15625000. That's flagged, and 0.12500000 is `OK`.
   The step says `Cora holds 1, all at 1/8`, and not that it replaced 3/16. Should it show the old rates?
2. **A deed can't sell just the leased part.** Make the last line `2000-01-01 in Home: Cora conveys 1/2
   of whole to Dale`, meaning the half that was Ben's. Dale's 0.09375000 is flagged as too high, since
   he's given half of it at each rate.
3. **A will that's written on two lines leaves a share with the dead.** `Elias conveys 1/2 of share to
   Ada by will`, and the same to Ben on the same day, give Ada 1/2, Ben 1/4 and Elias 1/4, with no
   warning. Three parts of `33.33%` leave him a little too.
4. **Two people with one name are one owner.** If a grandson Ben inherits while his great-uncle Ben holds
   a share, the uncle's `all of share` conveys both. README.md doesn't say to give them different names.
5. **With no list of owners, a deed's wording or a hyphen can make an owner.** `to Ada and Ben, jointly`
   gives a third to `jointly`, and `Ada, Trustee` is two people. `Smith-Hart` with a no-break hyphen
   (U+2011) looks the same as with a plain one, but is someone else, so a statement for half her interest
   is `OK`. Spaces and apostrophes are already matched. Should hyphens be?
6. **A pasted name can be refused for a mark that can't be seen.** `Ada` with U+200E or U+202A beside it
   "can't have a control character in it", though NOTES.md says that unseen characters make no difference
   to a name. Nothing is miscounted, but the message doesn't say which name or character to look for.
7. **The cost of leases (9, above) doesn't need sales among a few owners.** I drew family trees for one
   tract, with a lease in every five entries, and a company that buys and resells by eight-place decimals
   and `33.33%`. With 444 monthly statements, 300 entries take 0.14 s and print 15 MB, and 1,000 take 3 s.
   But 2,000 take 64 s and print 1.2 GB, against 0.03 s with no leases. I don't count it as a bug either:
   the exact fractions really are that long, and a family is unlikely to have so many entries.
