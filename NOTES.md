# Notes

## Open questions about the spec
None.

## Rules that must always hold
1. Stores under one owner always count as a single competitor.
2. A market holds its own store and every store within the travel limit, and no other. Each store's
   sales count exactly once in it.
3. An area is flagged exactly when the deal breaks a threshold there. Rounding never decides it.
4. If `market` flags any store's area, `screen` lists it.
5. A remedy passes only after every affected market has been checked again, with the buyer's existing
   stores included. It passes exactly when no market, around anyone's store, then breaks a threshold,
   and no term or cap is broken. That goes for a list from `find` too.
6. `find` says that nothing sells fewer, sells less or clears every area only when that's so, within
   the terms.
7. `find` and `check` never ignore a term or a cap that they were given. Even in a list that fails,
   `find` never sells a kept store, sells to a barred buyer, drops an agreed sale or exceeds the cap.
8. `find --least sales` finds a remedy whenever the same command without it does, and never one with
   more sales.
9. A deal is never judged for owners or stores other than those it named.
10. Raising `min_rival_share` never clears a flagged area, and changes no market's shares, HHIs or
    band.
11. Every summary but `market`'s names or counts each store with no travel times, and each store with
    no sales.

## Other rules
These are the ones that neither SPEC.md nor README.md gives.

### Reading a study
- Names of stores, towns and owners match whatever their case or outer spaces, except that Turkish
  `ı` and `İ` don't match `I` and `i`.
- In a CSV file, a `'` that stops a spreadsheet from taking a name for a formula or a number, as in
  `'=A1` or `'007`, isn't part of the name. Any other is, as in `'t Hoekje 2`, which `--csv` writes
  as `''t Hoekje 2`. Both are read as that name.
- A store's sales have at most two decimal places.
- Travel times are read to about 16 digits, and rounded up to hundredths of a minute. Two times for
  one direction are refused if they then differ, and a store's time to itself is ignored. Times aren't
  added up through a third store.
- If neither merging owner has a store with sales, the refusal names the first.

### Markets and tables
- A store with no sales gets a market, but makes neither a rival nor an overlap. A market with no
  sales has an HHI of 0.
- Every overlap in a market is judged, whether it's a buyer's or the merging owners'. The table shows
  the one with the largest share.
- Tables show ultimate owners, as they were before the deal.
- Each of `hhi_before`, `hhi_after` and `change` is rounded up separately, so they can be a point
  apart from adding up.
- `market` names each owner on its "After" line that's too small to be a rival, even if it's the
  merged firm or the market has no overlap.

### Remedies and terms
- Only a merging owner's store can be sold, once, and only to an owner outside the merger. A remedy
  may sell either side's stores, even all of them, and any number to one buyer, which needs no stores.
- A remedy can clear an area by removing the overlap, even if one chain was over the share threshold
  there already.
- Among equally good lists, `find`'s choice means nothing.
- A list from `find` that fails flags no area that the merger and the agreed sales leave clear. So it
  leaves a `sell` unplaced sooner than flag an area with it.
- `check` counts the buyers in its list against the cap, and not those of agreed sales that it lacks.
- A plain `sell` beside an agreed one is one broken term, shown as the agreed sale in that row's place.
- `find` says "on these terms" only if there's a cap, or a row in the terms file.
- A `bar` on a merging owner is refused, as a sale to one is. A `bar` on a kept store is accepted.

### Warnings
- In the warnings on stores with no travel times, `check`'s buyers are those in its list. `find`'s are
  those that it was given, used or not, and those of the agreed sales.
- For the pairs in one town with no travel time, `find` goes by the sales that it lists, even if they
  don't pass.
