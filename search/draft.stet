// Quick ways to a good set of sales in one cluster. They can miss the smallest set, or any.
import ../owners { OwnerId }
import ../region { Money, StoreId }
import ./score { Least, Score }
import ./trial { Outlook, Trial, reassign }

// Returns the draft that leaves the fewest faults, and of those the one that sells the least. It
// never flags an area that's clear in `start`.
pub fn best_draft(start: Trial, buyers: [OwnerId], least: Least) -> Trial {
  proved require start.deal.sells_only_to(buyers)
  claim result.deal.sells_only_to(buyers) and identical(result.deal.terms, start.deal.terms)

  var best = start
  place_stores(edit best, buyers, least)
  for center in start.flagged { clear_area(edit best, center, buyers, least) }
  place_stores(edit best, buyers, least)  // Those sales may have made room at a buyer.
  take_back_needless_stores(edit best, least)

  // Selling one whole side to a buyer with no stores nearby always works, where clearing one area
  // at a time can reach a dead end.
  for seller in [start.deal.first, start.deal.second] {
    for buyer in buyers {
      var draft = sell_everything(start, seller, buyer)
      place_stores(edit draft, buyers, least)
      if not draft.is_remedy() { continue }
      take_back_needless_stores(edit draft, least)
      if Score.of(draft.deal).beats(Score.of(best.deal, best.faults()), least) { best = draft }
    }
  }

  best
}

// Finds a buyer for each store that must be sold, unless every one would flag another area.
fn place_stores(edit trial: Trial, buyers: [OwnerId], least: Least) {
  proved require trial.deal.sells_only_to(buyers)
  claim trial.deal.sells_only_to(buyers) and identical(trial.deal.terms, (old trial).deal.terms)

  for store in trial.unplaced() { _ = sell_one(edit trial, store, [store], buyers, least) }
}

// Sells stores in one area until it's clear, and takes those sales back if it never is.
fn clear_area(edit trial: Trial, center: StoreId, buyers: [OwnerId], least: Least) {
  proved require trial.deal.sells_only_to(buyers)
  claim trial.deal.sells_only_to(buyers) and identical(trial.deal.terms, (old trial).deal.terms)

  var sold = List<StoreId>()
  while trial.flagged.has(center) and not trial.is_past_clearing(center) {
    sold.push(sell_one(edit trial, center, trial.unsold_in(center), buyers, least) else break)
  }

  if trial.flagged.has(center) {
    for undone in sold { trial.assign(undone, none) }
  }
}

// A sale that a draft could make next, to clear one area.
data Candidate {
  store: StoreId,
  buyer: OwnerId,
  outlook: Outlook,    // How that area would then stand.
  price: Money,        // The store's takings, if they're to be kept low.
  flagged_areas: Int,  // How many flagged areas hold the store.
}

// The most promising has the lowest rank. The ids only break ties.
fn Candidate.rank(self) -> (Int, Money, Int, Int, StoreId, OwnerId) {
  (@outlook.stores_to_go, @price, -@flagged_areas, @outlook.hhi_change, @store, @buyer)
}

// Of the sales of `stores` that flag no other area, makes the most promising for the area around
// `center`, and returns the store.
fn sell_one(
  edit trial: Trial,
  center: StoreId,
  stores: [StoreId],
  buyers: [OwnerId],
  least: Least,
) -> StoreId? {
  proved require trial.deal.sells_only_to(buyers)
  claim trial.deal.sells_only_to(buyers) and identical(trial.deal.terms, (old trial).deal.terms)

  var candidates = List<Candidate>()
  for store in stores {
    invariant trial.deal.sells_only_to(buyers)
    invariant every candidate in candidates {
      buyers.has(candidate.buyer) and trial.deal.terms.may_choose(candidate.store, candidate.buyer)
    }

    price = least.weigh(trial.deal.region.stores[store].sales)
    flagged_areas = trial.flagged_areas_with(store)
    for buyer in buyers {
      invariant trial.deal.sells_only_to(buyers)
      invariant every candidate in candidates {
        buyers.has(candidate.buyer)
          and trial.deal.terms.may_choose(candidate.store, candidate.buyer)
      }

      if not trial.deal.terms.may_choose(store, buyer) { continue }
      outlook = trial.preview(center, store, buyer)
      candidates.push(Candidate { store, buyer, outlook, price, flagged_areas })
    }
  }

  for candidate in candidates.sorted_by(candidate => candidate.rank()) {
    invariant trial.deal.sells_only_to(buyers)

    (store, buyer) = (candidate.store, candidate.buyer)
    prove buyers.has(buyer) and trial.deal.terms.may_choose(store, buyer)
    if trial.assign_if_harmless(store, buyer) { return store }
  }

  none
}

fn sell_everything(start: Trial, seller: OwnerId, buyer: OwnerId) -> Trial {
  claim identical(result.deal.terms, start.deal.terms)
  claim every store, taker in result.deal.buyers {
    (taker == buyer and start.deal.terms.may_choose(store, buyer))
      or start.deal.buyers.get(store) == taker
  }

  var deal = start.deal
  for store, _ in start.cluster.markets_of {
    if start.deal.region.stores[store].owner == seller and deal.terms.may_choose(store, buyer) {
      reassign(edit deal, store, buyer)
    }
  }

  Trial(start.cluster, start.rules, deal)
}

// Small stores are taken back first, since large ones do more to clear an area, unless it's
// their takings that count.
pub fn take_back_needless_stores(edit trial: Trial, least: Least = :stores) {
  claim every store, buyer in trial.deal.buyers { (old trial).deal.buyers.get(store) == buyer }
  claim identical(trial.deal.terms, (old trial).deal.terms)

  loop {
    sold = trial.deal.buyers.keys().sorted_by(store => {
      takings = trial.deal.region.stores[store].sales
      (-least.weigh(takings), takings)
    })

    for store in sold {
      if not trial.deal.terms.must_sell(store) { _ = trial.assign_if_harmless(store, none) }
    }

    if trial.deal.buyers.size == sold.size { return }
  }
}
