// Finds store sales that bring every affected area under the thresholds.
//
// `find_remedy` does that in four steps, with the private modules in search/:
//
// 1. `cluster` splits the study into clusters of markets, which can be searched apart.
// 2. `plans` finds the sales for each cluster. It gets a quick list from `draft`, and then has
//    `smallest` look for a better one until the effort runs out.
// 3. If the clusters together use more buyers than a cap allows, `capped` chooses among the buyers.
//    It has `plans` search some of the clusters again, with fewer of them.
// 4. The sales go through `remedy.review`, as any other list does. Only that gives the verdict.
//
// To seek the least takings, it does steps 2 and 3 twice, and keeps the better list.
//
// The other three modules serve those steps. A `trial` has the sales that are being tried in one
// cluster, and knows which areas they leave flagged. It keeps a `tally` for each market, so that it
// can judge one again quickly. A `score` says which of two lists is better.

pub module

import ./deal { Deal, DealError }
import ./owners { OwnerId }
import ./remedy { Review, clears_every_market, meets_every_term }
import ./screening { Rules }
import ./search/capped { are_allowed, are_within, choose_buyers, is_taker, within_the_cap }
import ./search/cluster { clusters }
import ./search/plans { ClusterAnswer, Planner, StudyAnswer, are_on_terms, total_score }
import ./search/score
import ./search/trial { Trial, reassign }
import ./terms { Terms }

pub const default_effort = 2000

// What a remedy should sell the least of. `:stores` seeks the fewest stores. `:sales` seeks the
// lowest total takings of the stores that are sold, and then the fewest stores.
pub type Least = score.Least

// Each of these is meant within the deal's terms.
pub type Outcome =
  | fewest      // The sales pass, and no remedy with these buyers sells less.
  | enough      // The sales pass, and each is needed, but the effort ran out before a full search.
  | impossible  // No set of sales to these buyers passes.
  | gave_up     // The effort ran out before any set of sales had passed.

// If the sales in `review` don't pass, they clear what the search could, and flag no area that the
// agreed sales alone leave clear. The only terms that they can break are `sell`s with no buyer.
pub data Finding { outcome: Outcome, review: Review }

table outcome_of(passes: Bool, is_final: Bool) -> Outcome {
  true  | true  => :fewest
  true  | false => :enough
  false | true  => :impossible
  false | false => :gave_up
}

// A buyer may take any number of stores, within `merger`'s terms. A full search can take
// exponential time, so after a quick draft, at most `effort` more sales are tried in each cluster
// of linked markets. Choosing buyers under a cap gets as many again for each cluster and each
// buyer, and seeking the least takings doubles all that. `merger` can't have sold any store yet, so
// pass `deal.without_sales()` for one that has.
pub fn find_remedy(
  merger: Deal,
  rules: Rules,
  buyers: [OwnerId],
  effort: Size = default_effort,
  least: Least = :stores,
) -> Finding fails DealError {
  require merger.buyers.is_empty()
  claim if succeeds { identical(result.review.deal.region, merger.region) }
  claim if succeeds {
    result.review.deal.first == merger.first and result.review.deal.second == merger.second
  }

  claim if succeeds {
    (result.outcome is :fewest | :enough)
      == (clears_every_market(result.review.deal, rules) and meets_every_term(result.review.deal))
  }

  // The review is the one that these sales would get by themselves, and the outcome agrees with it.
  claim if succeeds {
    identical(result.review, remedy.review(result.review.deal, rules))
  }

  claim if succeeds {
    (result.outcome is :fewest | :enough) == result.review.passes
  }

  // Only the merging owners' stores are sold, and only as agreed or to the given buyers.
  claim if succeeds { result.review.deal.sells_only_its_own() }
  claim if succeeds { result.review.deal.sells_only_to(buyers) }

  // Even a list that fails has each agreed sale, and respects each keep, each bar and the cap.
  claim if succeeds { identical(result.review.deal.terms, merger.terms) }
  claim if succeeds {
    every term in merger.terms.given {
      term is :sell(_) or term.is_met_by(result.review.deal.buyers)
    }
  }

  claim succeeds == every buyer in buyers { not merger.is_party(buyer) }

  for buyer in buyers {
    if merger.is_party(buyer) {
      fail DealError.buyer_is_merging(merger.region.owners.name(buyer))
    }
  }

  outsiders = Set.of(buyers).keys()
  all_clusters = clusters(merger, rules, outsiders)
  var planners = List<Planner>()
  for cluster in all_clusters {
    invariant are_on_terms(planners, merger.terms)

    start = Trial.as_agreed(cluster, rules, merger)
    if not start.is_remedy() { planners.push(Planner(start)) }
  }

  // Starting from the fewest stores means that seeking the least takings never does worse.
  var best = propose(edit planners, outsiders, merger.terms, :stores, effort)
  if least is :sales {
    best = seek_least_takings(edit planners, outsiders, merger.terms, effort, best)
  }

  // The search only proposes. The verdict comes from the check that any other remedy gets.
  review = remedy.review(sell_as_planned(merger, best.by_cluster, outsiders), rules)
  if review.passes != (total_score(best.by_cluster).faults == 0) {
    panic("the search and the review disagree")
  }

  Finding { outcome: outcome_of(review.passes, best.is_final), review }
}

// Returns the merger with its agreed sales, and those of `answers`.
fn sell_as_planned(merger: Deal, answers: [ClusterAnswer], buyers: [OwnerId]) -> Deal {
  from merger

  proved require merger.buyers.is_empty(), are_within(answers, merger.terms, buyers)
  claim identical(result.region, merger.region) and identical(result.terms, merger.terms)
  claim result.first == merger.first and result.second == merger.second
  claim result.sells_only_its_own() and result.sells_only_to(buyers)
  claim every term in merger.terms.given { term is :sell(_) or term.is_met_by(result.buyers) }

  var deal = merger
  for store, buyer in merger.terms.agreed {
    invariant deal.sells_only_its_own() and deal.sells_only_to([])
    invariant every sold, taker in merger.terms.agreed {
      _rest.has(sold) or deal.buyers.get(sold) == taker
    }

    reassign(edit deal, store, buyer)
  }

  for answer in answers {
    invariant deal.sells_only_its_own() and deal.sells_only_to(buyers)
    invariant every sold, taker in merger.terms.agreed { deal.buyers.get(sold) == taker }
    invariant every _, taker in deal.buyers { is_taker(answers, merger.terms, taker) }

    for store, buyer in answer.plan.buyer_of {
      invariant deal.sells_only_its_own() and deal.sells_only_to(buyers)
      invariant every sold, taker in merger.terms.agreed { deal.buyers.get(sold) == taker }
      invariant every _, taker in deal.buyers { is_taker(answers, merger.terms, taker) }

      reassign(edit deal, store, buyer)
    }
  }

  proof within_the_cap(deal.buyers, answers, merger.terms)
  deal
}

fn propose(
  edit planners: List<Planner>,
  buyers: [OwnerId],
  terms: Terms,
  least: Least,
  effort: Size,
) -> StudyAnswer {
  proved require are_on_terms(planners, terms)
  claim are_on_terms(planners, terms) and are_within(result.by_cluster, terms, buyers)

  var answers = List<ClusterAnswer>()
  for edit planner in planners {
    invariant are_on_terms(planners, terms) and are_allowed(answers, terms, buyers)

    answers.push(planner.search(buyers, least, effort))
  }

  choose_buyers(edit planners, answers, buyers, terms, least, effort)
}

// Searches again for the least takings, and returns `earlier`'s list if that's better still.
fn seek_least_takings(
  edit planners: List<Planner>,
  buyers: [OwnerId],
  terms: Terms,
  effort: Size,
  take earlier: StudyAnswer,
) -> StudyAnswer {
  proved require are_on_terms(planners, terms), are_within(earlier.by_cluster, terms, buyers)
  claim are_within(result.by_cluster, terms, buyers)

  var best = propose(edit planners, buyers, terms, :sales, effort)
  former = total_score(earlier.by_cluster)
  if earlier.is_final and former.faults > 0 { best.is_final = true }
  if former.beats(total_score(best.by_cluster), :sales) { best.by_cluster = earlier.by_cluster }

  best
}
