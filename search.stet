// Finds store sales that bring every affected area under the thresholds.

pub module

import ./capped { fit_cap }
import ./cluster { Trial, clusters, reassign }
import ./deal { Deal, DealError }
import ./owners { OwnerId }
import ./plans { Part, Pick, Proposal, total_score }
import ./remedy { Review, clears_every_market, meets_every_term }
import ./score
import ./screening { Rules }
import ./terms { Terms }

pub const default_effort = 2000

// What a remedy should sell the least of: `:stores`, or `:sales` and then stores.
pub type Least = score.Least

// Each of these is meant within the deal's terms.
pub type Outcome =
  | fewest      // The sales pass, and no remedy with these buyers sells less.
  | enough      // The sales pass, and each is needed, but the effort ran out before a full search.
  | impossible  // No set of sales to these buyers passes.
  | gave_up     // The effort ran out before any set of sales had passed.

// If the sales in `review` don't pass, they clear what the search could, and flag no area that the
// agreed sales alone leave clear. The only terms that they can break are `sell`s with no buyer.
pub data Finding { outcome: Outcome, review: Review }

table outcome_of(passes: Bool, is_final: Bool) -> Outcome {
  true  | true  => :fewest
  true  | false => :enough
  false | true  => :impossible
  false | false => :gave_up
}

// A buyer may take any number of stores, within `merger`'s terms. A full search can take
// exponential time, so after a quick draft, at most `effort` more sales are tried in each cluster
// of linked markets. Choosing buyers under a cap gets as many again for each cluster and each
// buyer, and seeking the least sales doubles all that. `merger` can't have any sales yet, so pass
// `deal.without_sales()` for one that has.
pub fn find_remedy(
  merger: Deal,
  rules: Rules,
  buyers: [OwnerId],
  effort: Size = default_effort,
  least: Least = :stores,
) -> Finding fails DealError {
  require merger.buyers.is_empty()
  claim if succeeds { identical(result.review.deal.region, merger.region) }
  claim if succeeds {
    result.review.deal.first == merger.first and result.review.deal.second == merger.second
  }

  claim if succeeds {
    (result.outcome is :fewest | :enough)
      == (clears_every_market(result.review.deal, rules) and meets_every_term(result.review.deal))
  }

  // The review is the one that these sales would get by themselves, and the outcome agrees with it.
  claim if succeeds {
    identical(result.review, remedy.review(result.review.deal, rules))
  }

  claim if succeeds {
    (result.outcome is :fewest | :enough) == result.review.passes
  }

  // Only the merging owners' stores are sold, and only as agreed or to the given buyers.
  claim if succeeds { result.review.deal.sells_only_its_own() }
  claim if succeeds { result.review.deal.sells_only_to(buyers) }

  claim succeeds == every buyer in buyers { not merger.is_party(buyer) }

  for buyer in buyers {
    if merger.is_party(buyer) {
      fail DealError.buyer_is_merging(merger.region.owners.name(buyer))
    }
  }

  outsiders = Set.of(buyers).keys()
  all_clusters = clusters(merger, rules, outsiders)
  var parts = List<Part>()
  for cluster in all_clusters {
    start = Trial.as_agreed(cluster, rules, merger)
    if not start.is_remedy() { parts.push(Part(start)) }
  }

  // Starting from the fewest stores means that seeking the least sales never does worse.
  var proposal = propose(edit parts, outsiders, merger.terms, :stores, effort)
  if least is :sales {
    proposal = improve_sales(edit parts, outsiders, merger.terms, effort, proposal)
  }

  var deal = merger
  for store, buyer in merger.terms.agreed { reassign(edit deal, store, buyer) }
  for pick in proposal.picks {
    for store, buyer in pick.plan.sales { reassign(edit deal, store, buyer) }
  }

  // The search only proposes. The verdict comes from the check that any other remedy gets.
  review = remedy.review(deal, rules)
  if review.passes != (total_score(proposal.picks).faults == 0) {
    panic("the search and the review disagree")
  }

  Finding { outcome: outcome_of(review.passes, proposal.is_final), review }
}

fn propose(
  edit parts: List<Part>,
  buyers: [OwnerId],
  terms: Terms,
  least: Least,
  effort: Size,
) -> Proposal {
  var picks = List<Pick>()
  for edit part in parts { picks.push(part.search(buyers, least, effort)) }
  cap = terms.cap else return Proposal.of(picks)
  fit_cap(edit parts, picks, buyers, terms.agreed_buyers, cap, least, effort)
}

// Searches again for the least sales, and returns `earlier`'s sales if they're better still.
fn improve_sales(
  edit parts: List<Part>,
  buyers: [OwnerId],
  terms: Terms,
  effort: Size,
  take earlier: Proposal,
) -> Proposal {
  var proposal = propose(edit parts, buyers, terms, :sales, effort)
  former = total_score(earlier.picks)
  if earlier.is_final and former.faults > 0 { proposal.is_final = true }
  if Least.sales.rank(former) < Least.sales.rank(total_score(proposal.picks)) {
    proposal.picks = earlier.picks
  }

  proposal
}
