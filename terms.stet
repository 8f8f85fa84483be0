// What the talks have settled about a remedy, and whether some sales keep to that.

pub module

import ./owners { OwnerId }
import ./region { Region, StoreId }

pub type Cap = Int where it >= 1

pub type Term =
  | keep(StoreId)              // The store isn't sold.
  | sell(StoreId)              // It's sold, to anyone.
  | sell_to(StoreId, OwnerId)  // An agreed sale.
  | bar(StoreId, OwnerId)      // That buyer doesn't take that store.
  | max_buyers(Cap)            // At most this many owners take stores.

// `sales` has the buyer of each store that's sold.
pub spec fn Term.is_met_by(self, sales: Map<StoreId, OwnerId>) -> Bool {
  match self {
    :keep(store) => not sales.has(store)
    :sell(store) => sales.has(store)
    :sell_to(store, buyer) => sales.get(store) == buyer
    :bar(store, buyer) => sales.get(store) != buyer
    :max_buyers(cap) => Set.of(sales.values()).size <= cap
  }
}

// Terms that don't contradict each other. `given` has each once, in the order that they came, and
// the other fields are drawn from it.
pub type Terms {
  pub readonly given: Set<Term> = Set(),
  pub readonly agreed: Map<StoreId, OwnerId> = Map(),
  pub readonly agreed_buyers: Set<OwnerId> = Set(),
  pub readonly cap: Cap? = none,
}
  claim every store, buyer in @agreed { @given.has(:sell_to(store, buyer)) }
  claim every term in @given {
    match term {
      :keep(store) => not @agreed.has(store) and not @given.has(:sell(store))
      :sell(_) => true
      :sell_to(store, buyer) => @agreed.get(store) == buyer
      :bar(store, buyer) => @agreed.get(store) != buyer
      :max_buyers(most) => @cap is some(cap) and cap <= most
    }
  }

  claim every _, buyer in @agreed { @agreed_buyers.has(buyer) }
  claim if @cap is some(cap) { @agreed_buyers.size <= cap }

pub type TermError =
  | not_theirs(store: Text)
  | merging_buyer(store: Text, owner: Text)
  | kept_and_sold(store: Text)
  | agreed_twice(store: Text)
  | agreed_and_barred(store: Text, owner: Text)
  | too_many_buyers(cap: Int)

pub TermError is Shown {
  fn text(self) -> Text {
    match self {
      :not_theirs(store) => "{store} doesn't belong to either merging owner"
      :merging_buyer(store, owner) => {
        "the buyer for {store} is, or belongs to, the merging owner {owner}"
      }
      :kept_and_sold(store) => "{store} is both kept and sold"
      :agreed_twice(store) => "{store} is agreed to two owners"
      :agreed_and_barred(store, owner) => "{store} is agreed to {owner}, which is barred from it"
      :too_many_buyers(cap) => "the agreed sales alone have more buyers than max-buyers {cap}"
    }
  }
}

pub fn Terms.new() -> Terms { Terms {} }

pub fn Terms.is_empty(self) -> Bool { @given.is_empty() }

pub fn Terms.must_sell(self, store: StoreId) -> Bool {
  @given.has(:sell(store)) or @agreed.has(store)
}

// Whether the terms leave it open to sell this store to this buyer.
pub fn Terms.may_choose(self, store: StoreId, buyer: OwnerId) -> Bool {
  not @given.has(:keep(store)) and not @agreed.has(store) and not @given.has(:bar(store, buyer))
}

// `region` only gives the names for a refusal. Callers use `Deal.add_term`.
internal fn Terms.add(edit self, region: Region, term: Term) fails TermError {
  match term {
    :keep(store) => if @must_sell(store) { fail :kept_and_sold(store.name) }
    :sell(store) => if @given.has(:keep(store)) { fail :kept_and_sold(store.name) }
    :sell_to(store, buyer) => {
      if @given.has(:keep(store)) { fail :kept_and_sold(store.name) }
      if @agreed.get(store) is some(other) and other != buyer { fail :agreed_twice(store.name) }
      if @given.has(:bar(store, buyer)) {
        fail :agreed_and_barred(store.name, region.owners.name(buyer))
      }

      if @cap is some(cap) and @agreed_buyers.size == cap and not @agreed_buyers.has(buyer) {
        fail :too_many_buyers(cap)
      }

      @agreed[store] = buyer
      _ = @agreed_buyers.add(buyer)
    }
    :bar(store, buyer) => if @agreed.get(store) == buyer {
      fail :agreed_and_barred(store.name, region.owners.name(buyer))
    }
    :max_buyers(cap) => {
      if @agreed_buyers.size > cap { fail :too_many_buyers(cap) }
      @cap = min(cap, @cap else cap)
    }
  }

  _ = @given.add(term)
}

// `sales` has the buyer of each store that's sold. Returns the terms which that breaks, in the
// order that they were given. An agreed sale stands for any plain `sell` of its store too.
pub fn Terms.broken_by(self, sales: Map<StoreId, OwnerId>) -> List<Term> {
  claim result.is_empty() == every term in @given { term.is_met_by(sales) }
  claim every term in result { @given.has(term) and not term.is_met_by(sales) }

  @given.keys().filter(term => match term {
    :keep(store) => sales.has(store)
    :sell(store) => not sales.has(store) and not @agreed.has(store)
    :sell_to(store, buyer) => sales.get(store) != buyer
    :bar(store, buyer) => sales.get(store) == buyer
    :max_buyers(cap) => Set.of(sales.values()).size > cap
  })
}
