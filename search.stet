// Finds store sales that bring every affected area under the thresholds.

pub module

import ./cluster { Trial, clusters, reassign }
import ./deal { Deal, DealError }
import ./draft { best_draft }
import ./owners { OwnerId }
import ./remedy { Review, clears_every_market, meets_every_term }
import ./screening { Rules }
import ./smallest { find_smallest }

pub const default_effort = 2000

// Each of these is meant within the deal's terms.
pub type Outcome =
  | fewest      // The sales pass, and no smaller set of sales to these buyers does.
  | enough      // The sales pass, and each is needed, but the effort ran out before a full search.
  | impossible  // No set of sales to these buyers passes.
  | gave_up     // The effort ran out before any set of sales had passed.

// If the sales in `review` don't pass, they clear what the search could, and flag no area that the
// agreed sales alone leave clear. The only terms that they can break are `sell`s with no buyer.
pub data Finding { outcome: Outcome, review: Review }

table outcome_of(passes: Bool, is_all_searched: Bool, is_hopeless: Bool) -> Outcome {
  true  | true  | _     => :fewest
  true  | false | _     => :enough
  false | _     | true  => :impossible
  false | _     | false => :gave_up
}

// A buyer may take any number of stores. A full search can take exponential time, so after a quick
// draft, at most `effort` more sales are tried in each cluster of linked markets. `merger` can't
// have any sales yet, so pass `deal.without_sales()` for one that has.
pub fn find_remedy(
  merger: Deal,
  rules: Rules,
  buyers: [OwnerId],
  effort: Size = default_effort,
) -> Finding fails DealError {
  require merger.buyers.is_empty()
  require merger.terms.cap is none  // The search can't follow a cap yet.
  claim if succeeds { identical(result.review.deal.region, merger.region) }
  claim if succeeds {
    result.review.deal.first == merger.first and result.review.deal.second == merger.second
  }

  claim if succeeds {
    (result.outcome is :fewest | :enough)
      == (clears_every_market(result.review.deal, rules) and meets_every_term(result.review.deal))
  }

  // The review is the one that these sales would get by themselves, and the outcome agrees with it.
  claim if succeeds {
    identical(result.review, remedy.review(result.review.deal, rules))
  }

  claim if succeeds {
    (result.outcome is :fewest | :enough) == result.review.passes
  }

  // Only the merging owners' stores are sold, and only as agreed or to the given buyers.
  claim if succeeds { result.review.deal.sells_only_its_own() }
  claim if succeeds { result.review.deal.sells_only_to(buyers) }

  claim succeeds == every buyer in buyers { not merger.is_party(buyer) }

  for buyer in buyers {
    if merger.is_party(buyer) {
      fail DealError.buyer_is_merging(merger.region.owners.name(buyer))
    }
  }

  outsiders = Set.of(buyers).keys()
  var deal = merger, is_all_clear = true, is_all_searched = true, is_hopeless = false
  for cluster in clusters(merger, rules, outsiders) {
    invariant deal.sells_only_its_own() and deal.sells_only_to(buyers)

    start = Trial.as_agreed(cluster, rules, merger)
    if start.is_remedy() and start.deal.buyers.is_empty() { continue }
    draft = best_draft(start, outsiders)
    smallest = find_smallest(start, draft, outsiders, effort)
    if smallest.best is none { is_all_clear = false }
    if smallest.best is none and smallest.is_complete { is_hopeless = true }
    if not smallest.is_complete { is_all_searched = false }
    for store, buyer in (smallest.best else draft.deal).buyers {
      invariant deal.sells_only_its_own() and deal.sells_only_to(buyers)

      reassign(edit deal, store, buyer)
    }
  }

  // The search only proposes. The verdict comes from the check that any other remedy gets.
  review = remedy.review(deal, rules)
  if review.passes != is_all_clear { panic("the search and the review disagree") }
  Finding { outcome: outcome_of(review.passes, is_all_searched, is_hopeless), review }
}
