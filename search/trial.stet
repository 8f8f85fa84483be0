// Keeps track of which areas are flagged as sales are tried in one cluster.
import ../deal { Deal }
import ../owners { OwnerId }
import ../region { StoreId }
import ../screening { Rules }
import ./cluster { Cluster }
import ./tally { Tally, Transfer }

// Some sales in one cluster, and the centers of the areas that are flagged after them.
pub type Trial {
  pub readonly cluster: read Cluster,
  pub readonly rules: Rules,
  pub readonly deal: Deal,
  pub readonly flagged: Set<StoreId> = Set(),
  tallies: Map<StoreId, Tally> = Map(),        // Each market's, by its center.
  flagged_with: Map<StoreId, Int> = Map(),     // How many flagged areas hold each merging store.
  last_harmed: Map<StoreId, StoreId> = Map(),  // The area that last blocked each one's transfer.
}

pub fn Trial.new(cluster: Cluster, rules: Rules, take deal: Deal) -> Trial {
  claim identical(result.deal, old deal)

  var trial = Trial { cluster, rules, deal }
  for center, _ in cluster.stores_in {
    trial.tallies[center] = Tally(trial.deal, rules, center)
    if trial.tallies[center].is_flagged() { trial.set_flagged(center, true) }
  }

  trial
}

// Returns the trial with the cluster's agreed sales, which every search starts from.
pub fn Trial.as_agreed(cluster: Cluster, rules: Rules, merger: Deal) -> Trial {
  proved require merger.buyers.is_empty()
  claim identical(result.deal.terms, merger.terms) and result.deal.sells_only_to([])

  var deal = merger
  for store in cluster.must_sell { reassign(edit deal, store, merger.terms.agreed.get(store)) }
  Trial(cluster, rules, deal)
}

// Returns the stores that must be sold, and haven't been.
pub fn Trial.unplaced(self) -> List<StoreId> {
  @cluster.must_sell.filter(store => not @deal.buyers.has(store))
}

pub fn Trial.faults(self) -> Int { @flagged.size + @unplaced().size }
pub fn Trial.is_remedy(self) -> Bool { @faults() == 0 }

// Returns the merging stores in a market that haven't been sold.
pub fn Trial.unsold_in(self, center: StoreId) -> List<StoreId> {
  @cluster.stores_in[center].filter(store => not @deal.buyers.has(store))
}

// Returns the buyers that nothing in this cluster tells apart. They have no store in its markets,
// no sale in it and no bar on its stores.
pub fn Trial.strangers(self, buyers: [OwnerId]) -> List<OwnerId> {
  var present = Set<OwnerId>()
  for center, _ in @cluster.stores_in {
    for store in @deal.region.market(center, @rules.travel_limit) {
      _ = present.add(@deal.owner_after(store))
    }
  }

  buyers.filter(buyer => {
    not present.has(buyer)
      and not @cluster.markets_of.any((store, _) => @deal.terms.given.has(:bar(store, buyer)))
  })
}

// Sells a merging store to `buyer`, or keeps it if that's none.
pub fn Trial.assign(edit self, store: StoreId, buyer: OwnerId?) {
  claim is_reassigned(old @deal, @deal, store, buyer)

  transfer = Transfer.of(@deal, store, buyer)
  reassign(edit @deal, store, buyer)
  @judge_again(store, transfer)
}

// Does as `assign` does, unless that would flag an area that's clear. Returns whether it did.
pub fn Trial.assign_if_harmless(edit self, store: StoreId, buyer: OwnerId?) -> Bool {
  claim is_reassigned(
    old @deal,
    @deal,
    store,
    if result { buyer } else { (old @deal).buyers.get(store) },
  )

  former = copy @deal.buyers.get(store)
  transfer = Transfer.of(@deal, store, buyer)
  reassign(edit @deal, store, buyer)
  if @is_harmful(store, transfer) {
    reassign(edit @deal, store, former)
    return false
  }

  @judge_again(store, transfer)
  true
}

// How an area would stand after one more sale.
pub data Outlook { stores_to_go: Int, hhi_change: Int }

// Leaves the trial as it was.
pub fn Trial.preview(edit self, center: StoreId, store: StoreId, buyer: OwnerId) -> Outlook {
  claim identical(@deal, old @deal)

  @tallies[center].preview(Transfer.of(@deal, store, buyer), after => {
    Outlook { stores_to_go: after.stores_to_go(), hhi_change: after.hhi_change() }
  })
}

pub fn Trial.flagged_areas_with(self, store: StoreId) -> Int { @flagged_with.get(store) else 0 }

// If this is true, no further sales can clear the area.
pub fn Trial.is_past_clearing(self, center: StoreId) -> Bool { @tallies[center].is_past_clearing() }

// A draft asks about the same store after every sale, and the same area usually stands in the way.
// So that one is tried first.
fn Trial.is_harmful(edit self, store: StoreId, transfer: Transfer) -> Bool {
  if copy @last_harmed.get(store) is some(center) and @newly_flags(center, transfer) { return true }
  for center in @cluster.markets_of[store] {
    if @newly_flags(center, transfer) {
      @last_harmed[store] = center
      return true
    }
  }

  false
}

fn Trial.newly_flags(edit self, center: StoreId, transfer: Transfer) -> Bool {
  not @flagged.has(center) and @tallies[center].preview(transfer, after => after.is_flagged())
}

fn Trial.judge_again(edit self, store: StoreId, transfer: Transfer) {
  for center in @cluster.markets_of[store] {
    edit tally = @tallies[center]
    was_flagged = tally.is_flagged()
    tally.apply(transfer)
    if tally.is_flagged() != was_flagged { @set_flagged(center, not was_flagged) }
  }
}

// Records that an area's verdict has changed.
fn Trial.set_flagged(edit self, center: StoreId, is_flagged: Bool) {
  if is_flagged { _ = @flagged.add(center) } else { _ = @flagged.swap_remove(center) }
  for store in @cluster.stores_in[center] {
    @flagged_with.get_or_insert(store, 0) += if is_flagged { 1 } else { -1 }
  }
}

// Whether `store` now goes to `buyer`, or is kept if that's none, and no other sale or term has
// changed.
pub spec fn is_reassigned(before: Deal, after: Deal, store: StoreId, buyer: OwnerId?) -> Bool {
  identical(after.terms, before.terms) and every other: StoreId {
    after.buyers.get(other) == if other == store { buyer } else { before.buyers.get(other) }
  }
}

pub fn reassign(edit deal: Deal, store: StoreId, buyer: OwnerId?) {
  claim is_reassigned(old deal, deal, store, buyer)
  claim if (old deal).sells_only_its_own() { deal.sells_only_its_own() }

  deal.cancel_sale(store)
  if buyer is some(outsider) {
    deal.sell(store, outsider) catch e { panic("the search only tries valid sales: {e}") }
  }
}
