// Shows which verdicts depend on the travel limit.

pub module

import ./deal { Deal }
import ./region { Minutes, StoreId }
import ./screening { Rules, affects, assess, is_affected, is_flagged_by, outlets_around }
import ./thresholds { only_an_overlap_is_flagged }

// `flagged` has the verdict on the area around `center` at each limit.
pub data Trend { center: StoreId, flagged: List<Bool> }

pub data Sensitivity { limits: List<Minutes>, trends: List<Trend> }

pub fn Trend.is_always_flagged(self) -> Bool { not @flagged.has(false) }
pub fn Trend.is_ever_flagged(self) -> Bool { @flagged.has(true) }

// Screens the deal at the rules' own limit and at the others, from the shortest up. Every limit is
// tried, since a wider market can bring in a rival or the other merging chain.
pub fn vary_limit(deal: Deal, rules: Rules, other_limits: [Minutes]) -> Sensitivity {
  claim every limit: Minutes {
    result.limits.has(limit) == (limit == rules.travel_limit or other_limits.has(limit))
  }

  // Each verdict is that of the market at that limit.
  claim every trend in result.trends {
    trend.flagged.size == result.limits.size and every at, travel_limit in result.limits {
      trend.flagged[at] == is_flagged_by(deal, Rules { ..rules, travel_limit }, trend.center)
    }
  }

  // An area that's affected at any of the limits is listed, once.
  claim every center: StoreId {
    every limit in result.limits {
      if Int(center) < deal.region.stores.size and affects(deal, center, limit) {
        result.trends.count(trend => trend.center == center) == 1
      }
    }
  }

  // No market that breaks a threshold at any of the limits is left out.
  claim every center: StoreId {
    every travel_limit in result.limits {
      if Int(center) < deal.region.stores.size
          and assess(deal, Rules { ..rules, travel_limit }, center) returns area {
        if area.is_flagged() { result.trends.count(trend => trend.center == center) == 1 }
      }
    }
  } by {
    only_an_overlap_is_flagged(rules.thresholds, outlets_around(deal, center, travel_limit))
  }

  var limits: List<Minutes> = [rules.travel_limit]
  limits.extend(other_limits)
  limits.sort()
  limits.dedup()

  var trends = List<Trend>()
  for center: StoreId, _ in deal.region.stores {
    invariant every trend in trends { Int(trend.center) < center }
    invariant every done: StoreId {
      every limit in limits {
        if Int(done) < center and affects(deal, done, limit) {
          trends.count(trend => trend.center == done) == 1
        }
      }
    }

    if not limits.any(limit => is_affected(deal, center, limit)) { continue }
    flagged = limits.map(travel_limit => {
      assess(deal, Rules { ..rules, travel_limit }, center).is_flagged()
    })

    trends.push(Trend { center, flagged })
  }

  Sensitivity { limits, trends }
}
