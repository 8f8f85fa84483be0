# merger-screen

When two store chains plan to merge, a regulator's analysts have to decide which towns need a closer
look. This program tells them. It builds a local market around each affected store, and flags the
areas where the merger would leave too little competition by their thresholds. It can then find stores
whose sale to other owners would clear those areas, or test a list of sales that someone has proposed.

It's a Stet library, with a small command. The shares, concentration and verdicts that it works out
are proved. Reading the files, printing and finding the shortest list of sales are only tested.
[The last section](#whats-proved-and-whats-tested) says exactly which is which.

## Screen a merger

The folder [example/](example) is a small study in which Acorn and Birch merge. From the top of this
project, build the command and screen it:

    stet build
    tmp/main example screen

That prints:

    town   store  owner   stores  share  rivals  hhi_before  hhi_after  change  band      flags
    Ashby  A1     Acorn        5  50.00       2        2600       3800    1200  large     share hhi
    Ashby  B1     Birch        5  50.00       2        2600       3800    1200  large     share hhi
    Ashby  C1     Cedar        4  62.50       1        3438       5313    1875  large     share rivals hhi
    Ashby  C2     Cedar        5  50.00       2        2600       3800    1200  large     share hhi
    Ashby  D1     Damson       4  66.67       2        3067       5200    2134  large     share hhi
    Brill  C3     Cedar        5  20.00       3        2388       2538     150  moderate  hhi
    Brill  E1     Elder        5  20.00       3        2388       2538     150  moderate  hhi
    Brill  F1     Fir          4  27.59       2        3104       3389     286  large     hhi
    Colne  A3     Acorn        3  60.00       1        3850       5200    1350  large     share rivals hhi
    Colne  B3     Birch        3  60.00       1        3850       5200    1350  large     share rivals hhi
    Colne  E2     Elder        3  60.00       1        3850       5200    1350  large     share rivals hhi

    Areas flagged: 11 of 15, at a travel limit of 10 minutes.
    Towns that need a closer look: Ashby, Brill, Colne.

Each row is a flagged area, which is the market around the store that it names. Around A1, five stores
compete. The merged firm would have 50% of their sales and two rivals. The HHI, which measures
concentration, would rise from 2600 to 3800. The last column says that this breaks the thresholds on
share and on the HHI. Add `--all` to list the areas that are clear too.

To see why an area is flagged, list the stores and shares in its market. To see whether the verdicts
depend on the travel limit, try other limits, here 5 and 20 minutes:

    tmp/main example market A1
    tmp/main example sensitivity 5 20

## Find or test a remedy

A *remedy* is a list of the merging owners' stores to sell, with a buyer for each. Give `find` the
possible buyers, and it looks for the fewest stores whose sale clears every area:

    tmp/main example find Cedar Newcomer

That prints:

    town   store  owner  buyer     sales
    Ashby  A1     Acorn  Newcomer  30.00
    Brill  A2     Acorn  Newcomer  12.00
    Colne  A3     Acorn  Cedar     18.00

    Stores sold: 3. No remedy with these buyers sells fewer.
    Areas checked: 15. Cleared: 11. Still flagged: 0. Newly flagged: 0.
    The remedy passes.

The column `sales` is what each store takes in money. `check` tests any list, which is a CSV file with
the columns `store` and `buyer`. This saves the list above, and tests it:

    tmp/main example find Cedar Newcomer --csv > tmp/sales.csv
    tmp/main example check tmp/sales.csv

`check` judges every affected market again, with each buyer's existing stores included. An area's
`effect` compares it with the same market under the merger alone, so `newly_flagged` means that the
sales caused it.

## Write your own study

A study is a folder with these four files. It's easiest to start from a copy of the example.

| File | What it holds |
|-|-|
| owners.csv | Its columns are `owner,parent`. It lists every chain and every possible buyer. |
| stores.csv | Its columns are `store,town,owner,sales`. It lists every store, including the rivals'. |
| travel.csv | Its columns are `from,to,minutes`. A time holds both ways, unless the way back has a row too. |
| merger.json | It gives the two `merging` chains, `travel_minutes`, the `thresholds` and the `bands`. |

Chains with one ultimate parent are one competitor. So naming a subsidiary, as a merging chain or as a
buyer, means its ultimate owner and all of that owner's stores. In the example, a merger with Birch
Local is a merger with the whole of Birch, including Birch's own store B1.

Take care over two slips, since each can silently hide an area that should be flagged:

- **A blank `parent` leaves a chain out of the deal, and this can go unnoticed.** The chain is taken
  for a rival. If Birch Local's parent is left blank, Brill and Colne are no longer flagged, and there's
  no warning.
- **A missing time between towns goes unnoticed.** Two stores with no row in travel.csv are taken to be
  out of each other's reach. [Some other gaps](#warnings-about-gaps-in-the-data) get a warning.

The files have to be UTF-8, and none can be a link to a file outside the folder. Each merging
chain's ultimate owner needs a store with sales above 0. Otherwise the study is refused, and the
message names that owner.

## How an area is judged

A market is a store and all the stores within `travel_minutes` of it. Its concentration (HHI) is the
sum of its owners' squared percentage shares. A market has an *overlap* if the deal brings competitors
there under one owner. Only such an area can be flagged, and any one of these is enough:

- It's flagged for `share` if that owner's share is above `max_share` percent.
- It's flagged for `rivals` if fewer than `min_rivals` other owners remain with at least
  `min_rival_share` percent.
- It's flagged for `hhi` if the HHI is above `max_hhi` and has risen by more than `max_hhi_change`.

A figure that's exactly on a threshold passes. Figures are shown rounded up, so one that looks within
its maximum really is. A rise in the HHI is banded `small` or `moderate` up to those two `bands`, and
`large` above them.

`min_rival_share` is the one threshold that may be left out. It's then 0, and every owner with sales
counts. An owner below it, even a buyer with the stores that it takes, isn't a rival in that market.
Its sales stay in the shares and the HHI, and it can still have an overlap. `market` names such owners
after its "Change" line:

    Too small to count as a rival: Elder, Damson.

The exact share decides. An owner with 4.995% is shown at 5.00%, but is too small for a
`min_rival_share` of 5.

The tables cover the areas around the affected stores. A store is affected if it's a merging owner's,
or a buyer's with a store in reach that this buyer takes. So is anyone's store whose market has an
overlap, under the merger alone or after the sales.

[NOTES.md](NOTES.md) has the rules that must always hold, and the finer points that this page leaves
out.

## Warnings about gaps in the data

A gap in the data can hide an overlap. So the summaries of `screen`, `sensitivity`, `check` and `find`
end with any of these warnings that apply, in this order. They don't change the exit code.

    Stores with no sales: 1 (B1).
    No travel times were given for these, so each was taken to stand alone: A4.
    Other stores with no travel times: 1 (C1).
    Pairs in one town with no travel time: 2 (A1 and B1, A3 and B3).

- Unknown sales that are given as 0 can clear a town. So each store at 0 is counted, whoever owns it,
  and sold or not.
- A store with no time to or from any other is named in the first line on times if it's a merging
  owner's or a buyer's, and is otherwise counted in the second.
- The pairs are of stores that are in one town, have sales, are brought under one owner and have no
  time either way. `check` and `find` go by the owners after their sales.
- A line with a count names only the first ten, in the order of stores.csv.
- `market` warns only if its own store has no travel times.

## Terms, a cap and the least sales

`find` and `check` take `--terms FILE`, a CSV file with the columns `term,store,buyer`:

| Row | What it means |
|-|-|
| `keep,B1,` | B1 isn't sold. |
| `sell,B3,Cedar` | An agreed sale, made even if needless. If Cedar isn't among `find`'s buyers, it takes nothing else. |
| `sell,A4,` | A4 must be sold. `find` chooses among its buyers, unless another row agrees one. |
| `bar,B1,Elder` | Elder doesn't take B1. |

Both also take `--max-buyers N`, which lets at most N ultimate owners take stores across the whole
study, counting agreed sales. Terms are refused if they contradict each other or the cap.
`find --least sales` seeks the smallest total sales, and then the fewest stores.
[example/terms.csv](example/terms.csv) keeps B1, and agrees B3 to Cedar:

    tmp/main example find Newcomer --terms example/terms.csv --max-buyers 2 --least sales

That prints:

    town   store  owner  buyer     sales
    Ashby  A1     Acorn  Newcomer  30.00
    Brill  B2     Birch  Newcomer   4.00
    Colne  B3     Birch  Cedar      6.00

    Stores sold: 3, with sales of 40.00. No remedy with these buyers, on these terms, sells less.
    Areas checked: 15. Cleared: 11. Still flagged: 0. Newly flagged: 0.
    The remedy passes.

`check` judges its list as given, and adds nothing from the terms. A list that breaks any fails, with
a line like this:

    Terms broken: keep B1, sell B3 to Cedar, max-buyers 1.

A list of sales with a `term` column is refused, since it's most likely a terms file. Any other extra
column is ignored.

If `find` has no remedy, its best attempt still has every agreed sale, and respects each `keep`, each
`bar` and the cap. A `sell` that it couldn't place is shown as broken.

## Options and exit codes

Every command takes `--csv`, which prints the table as CSV and the summary on standard error. An option
that takes a value is refused if it's given twice, even with the same value, so put all your terms in
one file. A second `--csv` or `--all` is accepted, and changes nothing.

The command exits with 0 if nothing is flagged or the remedy passes, and with 1 if something is flagged
or a term is broken. It exits with 2 for input that it can't use, and with 3 if its output was lost.

## How long it takes

`screen` is quick, but a full search for a remedy can take exponential time. So `find` first drafts a
list, and then stops after `--effort` more tries in each cluster of linked markets. The default is
2000. Its summary says whether its answer is final, or whether a higher effort might do better.

- Under a cap, `find` makes one choice of buyers, and then tries others for up to `--effort` more tries
  for each cluster and each buyer.
- `--least sales` runs the search for the fewest stores first, and then a second one, so it never finds
  a worse remedy.
- With terms, a cap or `--least sales`, buyers that nothing in a cluster tells apart, such as several
  newcomers, are tried as one. Otherwise each of them uses up some of the effort.
- In one large cluster, expect a list that passes but may not be the shortest, and `--least sales` may
  do little better than the default.

These are the times for some large studies:

| Study | Command | Time |
|-|-|-|
| 40,000 stores and 650,000 travel times | `screen` | under 1 s |
| The same, in separate towns | `find` | about 4 s |
| The same, with all the markets linked | `find` | about 25 s |
| 2,000 stores in 200 towns, with twenty buyers | `find --least sales`, under a cap | about 2 s |
| 40,000 stores, with three buyers | `find --least sales`, under a cap | about 10 s |

`--effort` doesn't limit the draft. That's slowest in a crowded city where a buyer has no remedy, and
grows with about the cube of the stores that are in reach of each other. The cities below are split
evenly among Acorn, Birch, Cedar and Damson. `find Cedar` has no remedy in them, and the bidders' run
is `find Newcomer Elder Cedar Damson --max-buyers 1`:

| City | Cedar, `--effort 0` | Cedar, default | Bidders, `--effort 0` | Bidders, default |
|-|-|-|-|-|
| 500 stores, with up to 220 in a market | 0.3 s | 1.4 s | 0.6 s | 5 s |
| 400 stores, all in one market | 1 s | 2 s | 2 s | 8 s |
| 1,000 stores, all in one market | 14 s | 19 s | 27 s | 68 s |

## The library

The library reads no file and prints nothing. To use it in a project of your own, run
`stet add THIS_FOLDER local/merger_screen`. `inputs.read_study` takes the four files' text, and
`study.merger()` then gives its deal. Or you can build a study yourself:

```stet
import local/merger_screen/deal { Deal }
import local/merger_screen/owners { Company, Owners }
import local/merger_screen/region { Region }
import local/merger_screen/remedy { review }
import local/merger_screen/screening { Rules, screen }
import local/merger_screen/search { find_remedy }
import local/merger_screen/thresholds { Bands, Thresholds }

test "the README's example" {
  var region = Region(Owners(["Acorn", "Birch", "Cedar"].map(name => Company { name })))
  region.add_store("A1", "Ashby", "Acorn", 30)
  region.add_store("B1", "Ashby", "Birch", 20)
  region.add_travel_time(region.find("A1"), region.find("B1"), 4)
  rules = Rules {
    travel_limit: 10,
    thresholds: Thresholds { max_share: 35, min_rivals: 2, max_hhi: 1800, max_hhi_change: 100 },
    bands: Bands { small: 100, moderate: 250 },
  }

  var deal = Deal.merger(region, "Acorn", "Birch")
  expect screen(deal, rules).count(area => area.is_flagged()) == 2

  cedar = region.owners.find("Cedar")
  expect find_remedy(deal, rules, [cedar]).outcome == :fewest

  deal.add_term(:keep(region.find("A1")))
  deal.add_term(:max_buyers(1))
  expect find_remedy(deal, rules, [cedar], least: :sales).outcome == :fewest

  deal.sell(region.find("B1"), cedar)
  expect review(deal, rules).passes
}
```

A deal holds its terms, so `review` and `find_remedy` both go by them. `inputs.read_terms` adds those
of a terms file, and a review lists its `broken_terms`. `Thresholds` also takes a `min_rival_share`,
and `concentration.is_too_small` says whether an owner's sales fall short of it.

`sensitivity.vary_limit` compares travel limits. The verdicts don't warn of gaps in the data, so also
call `untimed.untimed_pairs`, and look at each store's `sales` and `region.has_travel_times`.
[merger_screen.stet](merger_screen.stet) lists the modules.

A deal borrows the region that it was made in, and is always judged there. The compiler refuses a
change to that region while the deal is in use. For another year's region, make the deal again from
the same names.

Use the bare id of a store or an owner only with the region that it came from, or a deal made in that
region. That isn't checked. Anywhere else it can cause a panic, or mean another store or owner.

## Where things are

- The modules at the top of this folder are the library, and each has its tests beside it.
- search/ has the private modules behind `find`. [search.stet](search.stet) says how they fit together.
- src/ is the command. Its tests are in src/tests/, with a file for each subject.
- testing/ has the slow models that the tests compare with, and the code that draws their studies.
- test/ has the scripts that run the built program, and test/support/ has their helpers.

`stet prove` proves the claims, and `stet test --scripts` runs the tests.

## What's proved, and what's tested

The proofs cover the library's answers, for any companies, stores and travel times that it's given.
They don't say that a call will finish, or how soon. They also take a pair of stores with no travel
time to be out of reach, so a missing row can still give a false all-clear.

These are proved:

- **Owners.** If a list of companies is accepted, each has the same ultimate owner as its parent,
  and different companies with no parent are different owners. An unlisted name has no owner.
- **Stores.** A store is recorded with its sales and its ultimate owner. It's refused exactly when
  its name is taken, its name or town is blank, its owner is unlisted or the sales would pass 10^15,
  and then nothing changes.
- **Travel times.** Each direction has the time that was given for it, or else the one for the way
  back, or else none. A time is refused exactly when that direction was already given another.
- **Mergers.** A merger is accepted exactly when its chains have different ultimate owners, and each
  of those has a store with sales above 0.
- **Markets.** A market has each store within the limit exactly once, and no other. Each owner in it
  is one competitor, with the sales of all its stores there. No sales are lost or counted twice.
- **Verdicts.** Shares and HHIs are the exact figures, rounded up. An area's flags and its band are
  those of the unrounded figures. A deal that makes a monopoly out of competitors is flagged under
  any share threshold below 100%. A market with no overlap is never flagged.
- **Rivals.** Another owner counts as a rival exactly when it has sales in the market, and its
  unrounded share after the deal is at least `min_rival_share`. Raising that setting never clears a
  flagged market, and doesn't change its share, HHIs or band. If `min_rivals` is 2 or more, a market
  with an overlap and only one such rival is flagged, however many small owners it has.
- **Screening** covers each affected store once, and leaves out no market that would be flagged,
  whoever owns its store.
- **Sensitivity** leaves out no market that would be flagged at any of its travel limits, and gives
  the right verdict at each limit.
- **Remedies.** A remedy passes exactly when no market, around anyone's store, is flagged after the
  sales, and no term or cap is broken. Its review lists each affected market once, with its figures
  after the sales and the right label, such as `cleared`. Each term that it lists as broken really is.
- **Buyers.** Say that a buyer takes a store in reach of one that it already has, and both have sales.
  If the remedy passes, the buyer is within `max_share` in the market around the store that it had.
- **The search** sells only the merging owners' stores, and only as agreed or to the buyers that it was
  given. Even in a list that fails, it never sells a kept store, sells to a barred buyer, drops an
  agreed sale or exceeds the cap. That its list is the best one is only tested.
- **Exit codes.** Once a command has the library's answer, it exits with 3 if writing the table or
  the summary fails. Otherwise it exits with 1 for a flagged area or a failed remedy, or else with 0.

One rule is checked on every call. `find` puts its sales through the same review as `check`, and calls
them a remedy exactly when they pass. It panics if the search had expected otherwise.

These are only tested:

- That `find` is right when it says that no remedy sells fewer stores or less in sales, that each sale
  is needed, or that no remedy exists. Also that `--least sales` never does worse than the default.
  Its answers are compared with trying every set of sales, in small studies:
  - 4,000 fixed studies and some generated ones, with up to nine merging stores and four buyers. Half
    of the 4,000 skip the search's quick first guess, so that a good guess can't hide a mistake.
  - Over 1,500 more with terms, with a cap or for the least sales.
  - 500 more with a `min_rival_share`, each with terms and without.
- That the running totals which the search keeps for each market give the proved verdict. They're
  compared with it after drawn sales, right at each threshold too, and with sales near 10^15.
- Which terms are refused, and that every broken one is listed, once and in order. Both are compared
  with a plain model.
- That a sound list of companies is accepted, and that one with a circle of parents is refused.
  Every family tree of four companies is tried.
- Finding and counting the pairs with no travel time. That's compared with trying every pair, and
  run on 40,000 stores in one town.
- That each summary names or counts every store with no sales or no travel times. All its warnings
  are compared with a plain model.
- That an option with a value is refused if it's repeated, and that no file is read both as terms
  and as sales.
- Which spellings are the same name. The proofs take that from Stet's `unicode.name_key`.
- Reading the files and the command line, rounding travel times, passing all that to the library,
  and the printed tables and warnings, including the names of the owners that are too small.
- That no input file causes a panic.

Screening, remedies and the command are also compared with a plain model, in generated studies with
varied family trees and one-way or missing times. On 10,000 stores, they're compared with a separate
calculation in exact fractions, with a `min_rival_share` and without. Other scripts run the commands
on this page, run 200 towns under a cap, and time `screen` and `find` in crowded cities. One runs the
library's example from a separate project, and checks that it doesn't compile if the deal is given
another region. slow/find_memory.py, which is run by hand, measures the search's memory.
