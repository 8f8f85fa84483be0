# Reviews

## 2027-01-09, at c966dad

One bug, of speed. No wrong verdict was found on complete input.

### Bug: `find` takes minutes on one city that its buyers can't clear, even at `--effort 0`

**Input.** The example's owners.csv and merger.json, with 400 stores in one town, all 5 minutes apart.
Each has sales of 10, and Acorn, Birch, Cedar and Damson have 100 each:

    mkdir tmp/city && cp example/owners.csv example/merger.json tmp/city
    awk 'BEGIN { split("Acorn Birch Cedar Damson", o); print "store,town,owner,sales"
      for (i = 0; i < 400; i++) print "S" i ",City," o[i % 4 + 1] ",10" }' > tmp/city/stores.csv
    awk 'BEGIN { print "from,to,minutes"
      for (i = 0; i < 400; i++) for (j = 0; j < i; j++) print "S" i ",S" j ",5" }' > tmp/city/travel.csv
    time tmp/main tmp/city find Cedar --effort 0

**The right answer** is that no remedy was found, in seconds. README.md says that `find` "stops after
`--effort` tries in each cluster", and gives 10 to 25 seconds for 40,000 stores. Asking whether a local
rival could be the buyer is an ordinary use. On these same files, `screen` takes 0.1 s and
`find Newcomer` takes 9 s.

**The program** ran for **6 minutes**, and then exited with 1. The time grows with about the fourth
power of the stores, and lowering `--effort` hardly changes it:

| Stores | 100 | 200 | 300 | 400 |
|-|-|-|-|-|
| `find Cedar --effort 0` | 1.7 s | 24 s | 113 s | 363 s |
| `find Cedar` | 2.2 s | 26 s | not run | not run |

It doesn't need equal sales or times. With 500 stores of those four owners, scattered over a square 30
minutes wide and with sales from 5 to 60, `find Cedar --effort 0` took 52 s, and
`find Cedar Damson --least sales --max-buyers 1` took 115 s. `find Newcomer` took 3 s.

### For the owner to decide

Each of these was seen, and could hurt a user. All but the first are gaps that README.md or NOTES.md
names, in whole or in part.

1. **A second `--terms` silently replaces the first.** On the example, put `keep,A1,` in keep.csv and
   `sell,B3,Cedar` in agreed.csv. `find Newcomer --terms keep.csv --terms agreed.csv` sells A1, says
   "on these terms" and "The remedy passes", and exits with 0. `check` passes that list too, but fails
   it if the two options are swapped. Many commands take an option's last value, so this isn't counted
   as a bug. Should it be refused, or read both files?
2. **A rival's store with no travel times can give an all-clear with no warning, even in one town.**
   Ashby has A1 (Acorn, 30), B1 (Birch, 30) and C1 (Cedar, 40), and A1 is 15 minutes from B1. With C1
   8 minutes from each, `screen` flags C1's area. Without those two rows it prints only "Areas flagged:
   0 of 2", and exits with 0. README.md warns only of missing times between towns.
3. **So can a missing time between towns.** Take A1 (30) and C1 (40) in Ashby, and B1 (30) and D1
   (Damson, 40) in Brill, with each pair 5 minutes apart. `A1,B1,5` flags both towns. Without that row,
   nothing is flagged or mentioned. The same goes for one town that's spelled both `IŞIK` and `Işık`.
4. **The warnings on missing times don't reach the exit code, or `market`.** If the example's travel.csv
   is cut down to its heading, `screen` warns, but exits with 0. If only `A3,B3,8` is dropped,
   `market A3` says "Not flagged", with no warning.
5. **An owner shown at 5.00% can be too small for a `min_rival_share` of 5.** With sales of 300 (Acorn),
   10 (Birch), 640.05 (Cedar) and 49.95 (Damson), `market` shows "Damson 5.00%", names it as too small
   and flags the area. The ticket's words would clear it. This is the open question in NOTES.md, and it
   errs toward a closer look.
6. **In the library, an id from another region is taken for someone else.** Two regions list the same
   owners in different orders. A sale to the other region's id for Cedar was judged as one to a
   newcomer, and passed, while the real sale to Cedar fails.

### What was tried

- About 50,000 random studies through the built command, against a separate calculation in whole
  numbers that tries every set of sales. They had up to 16 stores, ties, stores with no sales, one-way
  times, subsidiaries, `min_rival_share`, terms and caps. Each ran `screen`, `check`, and `find` for
  both `--least`s at three efforts. Every verdict agreed, as did every "fewer", "less", "each is needed"
  and "no sales clear every area".
- Odd numbers in each file, times exactly on the limit, and sales near 10^15. Byte-order marks, CRLF,
  repeated columns, rows and keys, misspelled keys, open quotes, files cut short, links and a full disk.
- 5,000 odd store names through `find --csv` and back into `check`, and `find` piped into `check`.
- 40,000 stores in towns, and a chain of 20,000 linked markets at `--effort 20000`. None took over 25 s.
- The library from a separate project: no buyers, a canceled sale, and a term added after a sale.

## 2027-01-09, a second review, at 35c8ea9

The code hasn't changed since the review above, so its bug and its six questions are still open. This
one found a second way into a slow `find`, and no wrong verdict on complete input.

### Bug: `--max-buyers` makes `find` take minutes on a city that it clears in seconds

This may be the bug above by another route. But there the buyers had no remedy, and here one of them
has an easy one, so try both inputs on any fix.

**Input.** The city above, with 300 stores, and two outside buyers beside the two local ones:

    mkdir tmp/city300 && cp example/owners.csv example/merger.json tmp/city300
    awk 'BEGIN { split("Acorn Birch Cedar Damson", o); print "store,town,owner,sales"
      for (i = 0; i < 300; i++) print "S" i ",City," o[i % 4 + 1] ",10" }' > tmp/city300/stores.csv
    awk 'BEGIN { print "from,to,minutes"
      for (i = 0; i < 300; i++) for (j = 0; j < i; j++) print "S" i ",S" j ",5" }' > tmp/city300/travel.csv
    time tmp/main tmp/city300 find Newcomer Elder Cedar Damson --max-buyers 1

**The right answer** is a list for one buyer, in seconds, since Newcomer alone clears the city. Asking
which one of four bidders could take everything is what the cap is for. README.md gives five seconds
for 2,000 stores in 200 towns, with twenty buyers and a cap.

**The program** took **4.5 minutes**, and its list passes but is no shorter than Newcomer's:

| `find` … | Default effort | `--effort 0` | Stores sold |
|-|-|-|-|
| `Newcomer Elder Cedar Damson` | 6 s | 0.3 s | 45 |
| `Newcomer --max-buyers 1` | 5 s | 0.2 s | 54 |
| `Newcomer Elder --max-buyers 1` | 17 s | not run | 54 |
| `Newcomer Elder Cedar Damson --max-buyers 1` | **273 s** | **257 s** | 54 |

With 200 stores, the last of those took 57 s. With 500 stores of those four owners, scattered over a
square 30 minutes wide and with sales from 5 to 60, it took 192 s, against 4 s without the cap.

### For the owner to decide

Each was seen, and none is in the list above.

1. **`check` takes a terms file for a list of sales, and reads each `bar` as a sale to the barred
   buyer.** Put `sell,B3,Cedar`, `bar,B1,Newcomer` and `bar,B2,Newcomer` in a terms file. On the
   example, `check` of that file says "The remedy passes." and exits with 0, though the one agreed sale
   fails in Ashby and Brill. `check` doesn't print the sales that it judged, so the slip doesn't show.
   The file does have the columns `store` and `buyer`, so this isn't counted as a bug. Should a list of
   sales with a `term` column be refused?
2. **One store's unknown sales, given as 0, clear its town with no warning.** On the example with B1 at
   0, Ashby's five flagged areas are gone, and nothing names B1. NOTES.md has the rule, and only an
   owner with no sales at all is refused. Should a merging owner's stores with no sales be named?
3. **So does one blank `parent`.** With Birch Local's left blank, Brill and Colne drop out, and
   `find Newcomer` passes with one sale in place of three. No program could know the parent, but the
   summary could say which chains, and how many stores, it took to be merging.
4. **Buying only a subsidiary is judged as buying its whole parent, and the output doesn't say so.**
   With Acorn and Birch Local as `merging`, the example flags Ashby, where Birch Local has no store, and
   `find Newcomer --least sales` sells Birch's own B1. NOTES.md has the rule, and README.md only hints
   at it.
5. **More buyers can give `find` a worse list, and terms that its list meets can lose it.** In linked
   studies of 30 to 400 stores, adding buyers to Newcomer gave a longer list about one time in eight.
   Adding `keep`s and a cap that `find`'s own passing list already met gave "No full remedy was found"
   in 17 of about 9,400. It never called such an answer final.

### What was tried

- About 16,000 studies of 4 to 25 towns, with three to seven buyers, terms and a cap, against a separate
  calculation that tries every choice of buyers. Each ran `find` for both `--least`s at three efforts.
  Every final answer and "each is needed" was true, and no failing list flagged a new area.
- About 29,000 studies against a separate calculation of what `sensitivity` and `market` print,
  including the small owners, and of the pairs with no time in `sensitivity`, `find` and `check`.
  All agreed.
- About 14,000 of those against builds from before the last two tickets. Without the new options, every
  answer was the same to the byte, as those tickets require.
- Full travel matrices, of up to 5,000 stores and 12 million rows. They made `find` up to six times
  slower, and at most 25 s. Also 200 buyers, terms files of up to 80,000 rows, and a remedy of 20,000
  sales at `--effort 50000`. Nothing panicked.
- Lone CRs, thousands separators, short and blank rows, `NULL` as a parent, three merging chains,
  control characters, and stores named `#1`, `-1` and `help`. Also a linked folder, pipes as files, and
  `find --csv` written over its own terms file. Each was read correctly or refused.
- The library from a separate project: copies of a deal with different terms, several caps, a repeated
  buyer, and a search's deal passed on to the other calls.
