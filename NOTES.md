# Notes

## Open questions about the spec
SPEC.md is a brief, so these were decided here. Each can change which areas are flagged.

1. **Is an area flagged if it's over a threshold, but the deal combines nobody there?** No. The
   thresholds apply where there's an *overlap*: after the deal, one owner holds stores that belonged
   to different owners. So a remedy can clear an area by removing the overlap, even if one chain was
   over the share threshold there already. While any overlap remains, every threshold has to be met.
2. **Which stores are "affected"?** Every store of the two merging owners, sold or not. A remedy
   adds each of a buyer's existing stores whose market holds a store that this buyer takes. No
   market is built around anyone else's store.
3. **Does one threshold flag an area, or must all three be broken?** One is enough. A figure that's
   exactly on a threshold passes.
4. **What does a missing travel time mean?** The two stores are out of each other's reach. Times
   aren't added up through a third store.

## Rules that must always hold
1. Stores under one owner always count as a single competitor.
2. Each store's sales count exactly once within a market.
3. A market holds its own store and every store within the travel limit, and no other.
4. An area is flagged exactly when the deal breaks a threshold there. Rounding never decides it.
5. A remedy passes only after every affected market has been checked again, with the buyer's
   existing stores included.
6. Sales that the search offers as a remedy pass that same check. It says "fewest" or "impossible"
   only when that's so.
