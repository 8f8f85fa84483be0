# Notes

## Open questions about the spec
None.

## Rules that must always hold
1. Stores under one owner always count as a single competitor.
2. Each store's sales count exactly once within a market.
3. A market holds its own store and every store within the travel limit, and no other.
4. An area is flagged exactly when the deal breaks a threshold there. Rounding never decides it.
5. A remedy passes only after every affected market has been checked again, with the buyer's
   existing stores included.
6. Sales that the search offers as a remedy pass that same check. It says that nothing sells fewer,
   sells less or clears every area only when that's so, within the terms.
7. If `market` flags any store's area, `screen` lists it. A remedy passes exactly when no market,
   around anyone's store, breaks a threshold after the sales, and no term or cap is broken.
8. A deal is never judged for owners or stores other than those it named.
9. `find` never sells a kept store, sells to a barred buyer, drops an agreed sale or exceeds the cap,
   even in a list that fails.
10. `find --least sales` finds a remedy whenever the same command without it does, and never one with
    more sales.
11. Raising `min_rival_share` never clears a flagged area, and changes no market's shares, HHIs or
    band. At 0, or left out, every owner with sales counts.
12. `find` and `check` never ignore a term or a cap that they were given.
13. Every summary but `market`'s names or counts each store with no travel times, and each store with
    no sales.

## Other rules
- The thresholds apply only where there's an *overlap*: after the deal, one owner holds stores that
  belonged to different owners. So a remedy can clear an area by removing the overlap, even if one
  chain was over the share threshold there already.
- Any one threshold flags an area. A figure that's exactly on a threshold passes.
- An owner is a rival in a market only if its exact share there after the deal is at least
  `min_rival_share`. That goes for a buyer, with the stores that it takes. A smaller owner still
  counts in the shares and the HHI, and can have an overlap.
- The share on `market`'s "After" line is rounded up, and doesn't decide who's a rival. An owner with
  4.995% is shown at 5.00%, and named as too small for a `min_rival_share` of 5.
- Just after its "Change" line, `market` names each owner on the "After" line that's too small, even
  if it's the merged firm or the market has no overlap.
- The affected stores are those of the two merging owners, sold or not, each of a buyer's existing
  stores whose market holds a store that this buyer takes, and any store whose market has an
  overlap, under the merger alone or after the sales.
- A merger is refused if either ultimate owner has no store with sales above 0, and the message
  names that owner, or the first if it's both. A buyer needs no stores, and a remedy may sell all of
  one side's.
- A missing travel time means that the two stores are out of each other's reach, even in one town.
  Times aren't added up through a third store.
- Names of stores, towns and owners match whatever their case or outer spaces, except that Turkish
  `ı` and `İ` don't match `I` and `i`.
- Naming a subsidiary, as a merging chain or as a buyer, means its ultimate owner and all of that
  owner's stores. Tables show ultimate owners, as they were before the deal.
- A store with no sales gets a market, but makes neither a rival nor an overlap. A market with no
  sales has an HHI of 0.
- Sales have at most two decimal places, and add up to at most 10^15, which keeps the arithmetic
  exact.
- Travel times are read to about 16 digits, and rounded up to hundredths of a minute. Two times for
  one direction are refused if they then differ, and a store's time to itself is ignored.
- In a CSV file, a `'` that stops a spreadsheet from taking a name for a formula or a number, as in
  `'=A1` or `'007`, isn't part of the name. Any other is, as in `'t Hoekje 2`, which `--csv` writes
  as `''t Hoekje 2`. Both are read as that name.
- Each of `hhi_before`, `hhi_after` and `change` is rounded up separately, so they can be a point
  apart from adding up.
- If a deal makes several overlaps in a market, the table shows the one with the largest share.
- In any market, every overlap is judged, whether it's a buyer's or the merging owners'.
- Only a merging owner's store can be sold, once, and only to an owner outside the merger.
- The search may sell either side's stores, and any number to one buyer. Among equally good lists,
  its choice means nothing.
- A list from `find` that fails flags no area that the merger and the agreed sales leave clear. So it
  leaves a `sell` unplaced sooner than flag an area with it.
- `check` counts the buyers in its list against the cap, and not those of agreed sales that it lacks.
- A plain `sell` beside an agreed one is one broken term, shown as the agreed sale in that row's place.
- A terms file with no rows doesn't make `find` say "on these terms", unless there's a cap.
- A `bar` on a merging owner is refused, as a sale to one is. A `bar` on a kept store is accepted.
- In the warnings on stores with no travel times, `check`'s buyers are those in its list. `find`'s are
  those that it was given, used or not, and those of the agreed sales.
- `market` only warns if its own store has no travel times.
- For the pairs in one town with no travel time, `find` goes by the sales that it lists, even if they
  don't pass.
