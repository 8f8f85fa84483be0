// Finds store sales that bring every affected area under the thresholds.
import ./cluster { Trial, clusters, reassign }
import ./deal { Deal, DealError }
import ./draft { best_draft }
import ./owners { OwnerId }
import ./region { Region }
import ./remedy { Review }
import ./screening { Rules }

// Returns the review of the best sales that were found. If they don't pass, they clear as many
// areas as the search could without flagging another. A buyer may take any number of stores.
pub fn find_remedy(region: Region, merger: Deal, rules: Rules, buyers: [OwnerId]) -> Review {
  require merger.buyers.is_empty()

  for buyer in buyers {
    if merger.is_party(buyer) { fail DealError.buyer_is_merging(region.owners.name(buyer)) }
  }

  outsiders = Set.of(buyers).keys()
  var deal = merger, is_all_clear = true
  for cluster in clusters(region, merger, rules, outsiders) {
    start = Trial(region, cluster, rules, merger)
    if start.flagged.is_empty() { continue }
    best = best_draft(start, outsiders)
    if not best.flagged.is_empty() { is_all_clear = false }
    for store, buyer in best.deal.buyers { reassign(edit deal, region, store, buyer) }
  }

  // The search only proposes. The verdict comes from the check that any other remedy gets.
  review = remedy.review(region, deal, rules)
  if review.passes != is_all_clear { panic("the search and the review disagree") }
  review
}
