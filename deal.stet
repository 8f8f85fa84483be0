// Who owns each store once the deal is done.

pub module

import ./owners { OwnerError, OwnerId }
import ./region { Money, Region, StoreId }
import ./terms { Term, TermError, Terms }

// A merger of two ultimate owners, the buyer of each store that they sell as a remedy, and the
// terms that a remedy has to meet. The merged firm goes by the id of the first. The ids only mean
// something in the deal's own region, so no function takes a deal and a region too.
pub type Deal {
  pub readonly region: read Region,
  pub readonly first: OwnerId,
  pub readonly second: OwnerId,
  pub readonly buyers: Map<StoreId, OwnerId> = Map(),
  pub readonly terms: Frozen<Terms> = Frozen.of(Terms()),  // The search's many copies share these.
}
  // No store is "sold" to the merging owners themselves.
  claim every _, buyer in @buyers { buyer != @first and buyer != @second }

pub type DealError =
  | already_one_owner(Text, Text)
  | no_sales(owner: Text)  // None of that owner's stores has any takings.
  | not_theirs_to_sell(store: Text)
  | buyer_is_merging(owner: Text)
  | sold_twice(store: Text)

pub DealError is Shown {
  fn text(self) -> Text {
    match self {
      :already_one_owner(first, second) => "{first} and {second} already have the same owner"
      :no_sales(owner) => "the merging owner {owner} has no store with sales above 0"
      :not_theirs_to_sell(store) => "{store} doesn't belong to either merging owner"
      :buyer_is_merging(owner) => "the buyer is, or belongs to, the merging owner {owner}"
      :sold_twice(store) => "{store} is sold twice"
    }
  }
}

pub spec fn trades(region: Region, owner: OwnerId) -> Bool {
  any store in region.stores { store.owner == owner and store.sales > 0 }
}

// Naming a chain that has a parent brings in all of that parent's stores.
pub fn Deal.merger(region: Region, first: Str, second: Str) -> Deal fails DealError | OwnerError {
  from region

  spec owners = (region.owners.owner_of(first), region.owners.owner_of(second))
  claim succeeds
    == (owners is (some(a), some(b)) and a != b and trades(region, a) and trades(region, b))
  claim if succeeds {
    identical(result.region, region)
      and result.first == owners.0
      and result.second == owners.1
      and result.buyers.is_empty()
      and result.terms.is_empty()
  }

  deal = Deal { region, first: region.owners.find(first), second: region.owners.find(second) }
  if deal.first == deal.second { fail DealError.already_one_owner(first, second) }

  // Such a merger would flag nothing, and most likely comes from a blank parent or unknown takings.
  for owner in [deal.first, deal.second] {
    if not region.stores.any(store => store.owner == owner and store.sales > 0) {
      fail DealError.no_sales(region.owners.name(owner))
    }
  }

  deal
}

pub fn Deal.is_party(self, owner: OwnerId) -> Bool {
  claim result == [@first, @second].has(owner)

  owner == @first or owner == @second
}

pub spec fn Deal.sells_only_its_own(self) -> Bool {
  every store, _ in @buyers {
    Int(store) < @region.stores.size and @is_party(@region.stores[store].owner)
  }
}

// Each sale was agreed, or else goes to one of `buyers` that the terms allow for that store.
pub spec fn Deal.sells_only_to(self, buyers: [OwnerId]) -> Bool {
  every store, buyer in @buyers {
    @terms.agreed.get(store) == buyer or (buyers.has(buyer) and @terms.may_choose(store, buyer))
  }
}

pub fn Deal.sell(edit self, store: StoreId, buyer: OwnerId) fails DealError {
  claim succeeds
    == (@is_party(@region.stores[store].owner)
      and not @is_party(buyer)
      and not (old @buyers).has(store))
  claim if succeeds { @buyers.get(store) == buyer } else { identical(self, old self) }
  claim every other: StoreId {
    other == store or @buyers.get(other) == (old @buyers).get(other)
  }

  if not @is_party(store.owner) { fail DealError.not_theirs_to_sell(store.name) }
  if @is_party(buyer) { fail DealError.buyer_is_merging(@region.owners.name(buyer)) }
  if @buyers.has(store) { fail DealError.sold_twice(store.name) }
  @buyers[store] = buyer
}

pub fn Deal.cancel_sale(edit self, store: StoreId) { _ = @buyers.swap_remove(store) }

// A term makes no sale by itself. One that's refused changes nothing.
pub fn Deal.add_term(edit self, term: Term) fails TermError {
  claim every other: Term {
    @terms.given.has(other) == ((old @terms).given.has(other) or (succeeds and other == term))
  }

  claim identical(self, Deal { ..old self, terms: @terms })

  if term is :keep(store) | :sell(store) | :sell_to(store, _) | :bar(store, _)
      and not @is_party(store.owner) {
    fail :not_theirs(store.name)
  }

  if term is :sell_to(store, buyer) | :bar(store, buyer) and @is_party(buyer) {
    fail :merging_buyer(store.name, @region.owners.name(buyer))
  }

  @terms.edit_value(terms => terms.add(@region, term))
}

// Returns the merger alone, on the same terms, with no store sold. No store's takings change.
pub fn Deal.without_sales(self) -> Deal {
  claim identical(result.region, @region) and identical(result.terms, @terms)
  claim result.first == @first and result.second == @second and result.buyers.is_empty()

  Deal { region: @region, first: @first, second: @second, terms: @terms }
}

// The total takings of the stores that are sold.
pub fn Deal.takings_sold(self) -> Money {
  var total: Money = 0
  for store, _ in @buyers { total += @region.stores[store].sales }
  total
}

pub fn Deal.owner_after(self, store: StoreId) -> OwnerId {
  @buyers.get(store) else if @is_party(store.owner) { @first } else { store.owner }
}
