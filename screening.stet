// Builds the market around each store that a deal affects, and judges it.

pub module

import ./concentration { Outlet, has_any_overlap, is_overlapping }
import ./deal { Deal }
import ./owners { OwnerId }
import ./region { Minutes, Region, StoreId }
import ./thresholds {
  Band, Bands, Thresholds, Verdict, breaks_any, exact_band, only_an_overlap_is_flagged,
}

pub data Rules { travel_limit: Minutes, thresholds: Thresholds, bands: Bands }

// The market around the store `center`.
pub data Area { center: StoreId, outlets: List<Outlet>, verdict: Verdict, band: Band }

pub fn Area.is_flagged(self) -> Bool { @verdict.is_flagged() }

pub spec fn is_within(region: Region, center: StoreId, store: StoreId, limit: Minutes) -> Bool {
  region.travel_time(center, store) is some(minutes) and minutes <= limit
}

pub spec fn final_owner(deal: Deal, store: StoreId) -> OwnerId {
  if deal.buyers.get(store) is some(buyer) { return buyer }
  if deal.region.stores[store].owner == deal.second {
    deal.first
  } else {
    deal.region.stores[store].owner
  }
}

// A deal affects each store of the merging owners, each of a buyer's existing stores that has a
// store in reach which that buyer takes, and any store whose market has an overlap, under the
// merger alone or after the sales.
pub spec fn affects(deal: Deal, center: StoreId, limit: Minutes) -> Bool {
  owner = deal.region.stores[center].owner
  owner == deal.first
    or owner == deal.second
    or any sold, buyer in deal.buyers {
      buyer == owner and is_within(deal.region, center, sold, limit)
    }
    or has_any_overlap(outlets_around(deal.without_sales(), center, limit))
    or has_any_overlap(outlets_around(deal, center, limit))
}

pub fn is_affected(deal: Deal, center: StoreId, limit: Minutes) -> Bool {
  claim result == affects(deal, center, limit)

  owner = deal.region.stores[center].owner
  deal.is_party(owner)
    or deal.region.market(center, limit).any(store => deal.buyers.get(store) == owner)
    or is_overlapping(outlets_around(deal.without_sales(), center, limit))
    or is_overlapping(outlets_around(deal, center, limit))
}

pub fn outlets_around(deal: Deal, center: StoreId, limit: Minutes) -> List<Outlet> {
  // Every store in reach counts exactly once, whoever owns it, and no other store counts.
  claim every store: StoreId {
    result.count(outlet => outlet.store == store)
      == if is_within(deal.region, center, store, limit) { 1 } else { 0 }
  }

  claim every outlet in result {
    outlet.sales == deal.region.stores[outlet.store].sales
      and outlet.owner_before == deal.region.stores[outlet.store].owner
      and outlet.owner_after == final_owner(deal, outlet.store)
  }

  deal.region.market(center, limit).map(store => Outlet {
    store,
    sales: deal.region.stores[store].sales,
    owner_before: deal.region.stores[store].owner,
    owner_after: deal.owner_after(store),
  })
}

// Whether the market around a store breaks a threshold, whoever owns that store.
pub spec fn is_flagged_by(deal: Deal, rules: Rules, center: StoreId) -> Bool {
  breaks_any(outlets_around(deal, center, rules.travel_limit), rules.thresholds)
}

// Judges the market around any store, whether or not the deal affects it.
pub fn assess(deal: Deal, rules: Rules, center: StoreId) -> Area {
  claim result.center == center
  claim result.outlets == outlets_around(deal, center, rules.travel_limit)
  claim result.verdict == rules.thresholds.judge(result.outlets)
  claim result.is_flagged() == breaks_any(result.outlets, rules.thresholds)
  claim result.band == exact_band(result.outlets, rules.bands)

  outlets = outlets_around(deal, center, rules.travel_limit)
  verdict = rules.thresholds.judge(outlets)
  Area { center, outlets, verdict, band: rules.bands.band(verdict.measures.hhi_change) }
}

// Returns the area around each affected store, flagged or not, in the order of the stores.
pub fn screen(deal: Deal, rules: Rules) -> List<Area> {
  claim every center: StoreId {
    result.count(area => area.center == center)
      == if Int(center) < deal.region.stores.size and affects(deal, center, rules.travel_limit) {
        1
      } else {
        0
      }
  }

  // No market that `assess` would flag is left out.
  claim every center: StoreId {
    if Int(center) < deal.region.stores.size and assess(deal, rules, center) returns judged {
      if judged.is_flagged() { result.count(area => area.center == center) == 1 }
    }
  } by {
    only_an_overlap_is_flagged(rules.thresholds, outlets_around(deal, center, rules.travel_limit))
  }

  claim every area in result { assess(deal, rules, area.center) returns _ }
  claim every area in result {
    area.outlets == outlets_around(deal, area.center, rules.travel_limit)
      and area.verdict == rules.thresholds.judge(area.outlets)
      and area.is_flagged() == breaks_any(area.outlets, rules.thresholds)
      and area.band == exact_band(area.outlets, rules.bands)
  }

  var areas = List<Area>()
  for center: StoreId, _ in deal.region.stores {
    if is_affected(deal, center, rules.travel_limit) { areas.push(assess(deal, rules, center)) }
  }

  areas
}
