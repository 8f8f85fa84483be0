// Tests a proposed sale of stores, by judging every affected market afresh, and by the deal's
// terms.

pub module

import ./concentration { has_overlap, held_by, total_of }
import ./deal { Deal }
import ./region { StoreId }
import ./screening {
  Area, Rules, affects, assess, is_flagged_by, is_within, outlets_around, screen,
}
import ./terms { Term }
import ./thresholds { breaks_any, exact_band }

pub type Effect = stays_clear | cleared | still_flagged | newly_flagged

// An area after the merger and the sales, and how it compares with the merger alone.
pub data Recheck { area: Area, effect: Effect }

// Only `review` can make one, so `passes` always comes from a full check of `deal`.
pub type Review {
  pub readonly deal: Deal,
  pub readonly rechecks: List<Recheck>,
  pub readonly broken_terms: List<Term>,
  pub readonly passes: Bool,
}
  // The verdict never contradicts the areas and terms that are listed with it.
  claim @passes
    == (@broken_terms.is_empty()
      and every recheck in @rechecks { recheck.effect is :stays_clear | :cleared })

table effect(was_flagged: Bool, is_flagged: Bool) -> Effect {
  false | false => :stays_clear
  true  | false => :cleared
  true  | true  => :still_flagged
  false | true  => :newly_flagged
}

pub spec fn clears_every_market(deal: Deal, rules: Rules) -> Bool {
  every center: StoreId {
    if Int(center) < deal.region.stores.size and assess(deal, rules, center) returns area {
      not area.is_flagged()
    }
  }
}

pub spec fn meets_every_term(deal: Deal) -> Bool {
  every term in deal.terms.given { term.is_met_by(deal.buyers) }
}

pub fn review(take deal: Deal, rules: Rules) -> Review {
  claim identical(result.deal, deal)
  claim result.passes == (clears_every_market(deal, rules) and meets_every_term(deal))

  claim result.broken_terms == deal.terms.broken_by(deal.buyers)

  // Each affected market is listed once, and no other is.
  claim every center: StoreId {
    result.rechecks.count(recheck => recheck.area.center == center)
      == if Int(center) < deal.region.stores.size and affects(deal, center, rules.travel_limit) {
        1
      } else {
        0
      }
  }

  // Its figures are those after the sales.
  claim every recheck in result.rechecks {
    area = recheck.area
    area.outlets == outlets_around(deal, area.center, rules.travel_limit)
      and area.verdict == rules.thresholds.judge(area.outlets)
      and area.band == exact_band(area.outlets, rules.bands)
  }

  // Its effect says whether it's flagged now, and whether it was under the merger alone.
  claim every recheck in result.rechecks {
    (recheck.effect is :still_flagged | :newly_flagged)
      == breaks_any(recheck.area.outlets, rules.thresholds)
  }

  claim every recheck in result.rechecks {
    (recheck.effect is :still_flagged | :cleared)
      == is_flagged_by(deal.without_sales(), rules, recheck.area.center)
  }

  merger = deal.without_sales()
  areas = screen(deal, rules)
  broken_terms = deal.terms.broken_by(deal.buyers)
  passes = broken_terms.is_empty() and not areas.any(area => area.is_flagged())
  prove every center: StoreId {
    if areas.count(area => area.center == center) == 1 {
      any area in areas { area.center == center }
    }
  }

  prove every area in areas { Int(area.center) < deal.region.stores.size } by {
    prove areas.count(other => other.center == area.center) > 0
  }

  rechecks = areas.map(area => {
    was_flagged = assess(merger, rules, area.center).is_flagged()
    Recheck { area, effect: effect(was_flagged, area.is_flagged()) }
  })

  Review { deal, rechecks, broken_terms, passes }
}

// A remedy that passes never just moves the problem to the buyer. If a buyer takes a store that's
// in reach of one of its own, then all that it holds around its own store is within the share
// threshold.
pub proof fn no_buyer_is_made_dominant(deal: Deal, rules: Rules, own: StoreId, bought: StoreId) {
  require Int(own) < deal.region.stores.size, Int(bought) < deal.region.stores.size

  spec buyer = deal.region.stores[own].owner

  require assess(deal, rules, own) returns _

  spec market = outlets_around(deal, own, rules.travel_limit)

  require deal.buyers.get(bought) == buyer,
    not deal.buyers.has(own),
    deal.region.stores[bought].owner != buyer
  require deal.region.stores[own].sales > 0, deal.region.stores[bought].sales > 0
  require is_within(deal.region, own, bought, rules.travel_limit)

  claim if clears_every_market(deal, rules) {
    10_000 * held_by(market, :after, buyer) <= rules.thresholds.max_share.units * total_of(market)
  }

  // The buyer's own store is in this market.
  prove market.count(outlet => outlet.store == own) == 1

  // So is the one that it bought.
  prove market.count(outlet => outlet.store == bought) == 1

  // So the buyer has an overlap, and the share threshold applies.
  prove has_overlap(market, buyer)
}
