// The stores, the travel times between them, and the market around each one.

pub module

import unicode
import ./owners { OwnerError, OwnerId, Owners, is_same_name }

pub type Money = Decimal(2)

// The most that all the stores may take together. Up to this total, squares of takings fit in 128
// bits, so concentration can be worked out exactly.
pub const max_total_sales: Money = 1_000_000_000_000_000

// What one store takes in money.
pub type Sales = Money where 0 <= it <= max_total_sales, "must be from 0 to 10^15"
pub type TravelTime = Decimal(2)
pub type Minutes = TravelTime where it >= 0, "can't be negative"

pub type StoreId = index of Region.stores

// `sales` is the store's takings.
pub data Store { name: Text, town: Text, owner: OwnerId, sales: Sales }

// A trip that isn't `is_given` was taken from the opposite direction.
pub data Trip { minutes: Minutes, is_given: Bool }

pub type Region {
  pub readonly owners: Owners,
  pub readonly stores: List<Store> = [],
  trips: List<Map<StoreId, Trip>> = [],  // The trips from each store, in the order of `stores`.
  by_key: Map<Text, StoreId> = Map(),
  total_takings: Sales = 0,
}
  // Each store has one name that leads to it, so a store can't be added again under that name.
  claim @by_key.size == @stores.size
  claim every _, store in @by_key { Int(store) < @stores.size }
  claim every a, first in @by_key {
    every b, second in @by_key { a == b or first != second }
  }

  // The limit on the total applies to the takings of all the stores, each counted once.
  claim @total_takings.units == @stores.sum(store => store.sales.units)

  // A trip that wasn't given has the time that was given for the way back, and no time that was
  // given lacks a way back.
  claim @trips.size == @stores.size
  claim every from: StoreId {
    if @trips.get(Int(from)) is some(trips) {
      every to, trip in trips {
        Int(to) < @trips.size
          and to != from
          and @trips[Int(to)].get(from) is some(back)
          and (trip.is_given or (back.is_given and back.minutes == trip.minutes))
      }
    }
  }

// The time that `add_travel_time` was given for this very direction.
pub spec fn Region.given_time(self, from: StoreId, to: StoreId) -> Minutes? {
  trips = try @trips.get(Int(from))
  trip = try trips.get(to)
  if trip.is_given { trip.minutes } else { none }
}

pub spec fn Region.store_named(self, name: Str) -> StoreId? { @by_key.get(unicode.name_key(name)) }

pub type RegionError =
  | blank_name
  | listed_twice(Text)
  | unknown_store(Text)
  | too_much_in_sales
  | conflicting_times(from: Text, to: Text)

pub RegionError is Shown {
  fn text(self) -> Text {
    match self {
      :blank_name => "a store's name or town is blank"
      :listed_twice(name) => "the store {name} is listed twice"
      :unknown_store(name) => "{name} isn't in the list of stores"
      :too_much_in_sales => "the sales add up to more than 10^15, so give them in a larger unit"
      :conflicting_times(from, to) => "there's already a different time from {from} to {to}"
    }
  }
}

pub fn Region.new(take owners: Owners) -> Region {
  claim identical(result.owners, old owners) and result.stores.is_empty()
  claim every from: StoreId {
    every to: StoreId { result.given_time(from, to) is none }
  }

  Region { owners }
}

pub fn Region.add_store(edit self, name: Str, town: Str, owner: Str, sales: Sales)
    fails RegionError | OwnerError {
  claim succeeds
    == (not unicode.name_key(name).is_empty()
      and not unicode.trim(town).is_empty()
      and (old self).store_named(name) is none
      and @owners.owner_of(owner) is not none
      and (old @stores).sum(store => store.sales.units) + sales.units <= max_total_sales.units)
  claim if fails { identical(self, old self) }
  claim identical(@owners, old @owners)

  // One store is added, under its ultimate owner, and the others stay as they were.
  claim if succeeds {
    @stores.size == (old @stores).size + 1
      and (old @stores).is_prefix_of(@stores)
      and @store_named(name) is some(id)
      and Int(id) == (old @stores).size
      and @stores[id].name == unicode.trim(name)
      and @stores[id].town == unicode.trim(town)
      and @stores[id].owner == @owners.owner_of(owner)
      and @stores[id].sales == sales
  }

  claim every other: Text {
    is_same_name(other, name) or @store_named(other) == (old self).store_named(other)
  }

  claim every from: StoreId {
    every to: StoreId { @given_time(from, to) == (old self).given_time(from, to) }
  }

  key = unicode.name_key(name)
  if key.is_empty() or unicode.trim(town).is_empty() { fail RegionError.blank_name }
  if @by_key.has(key) { fail RegionError.listed_twice(name) }
  store = Store {
    name: unicode.trim(name),
    town: unicode.trim(town),
    owner: @owners.find(owner),
    sales,
  }

  @total_takings = Sales.of(@total_takings + sales) else fail RegionError.too_much_in_sales
  @stores.push(store)
  @trips.push(Map())
  @by_key[key] = StoreId.at(@stores, @stores.size - 1)
}

pub fn Region.find(self, name: Str) -> StoreId fails RegionError {
  claim if @store_named(name) is some(store) { succeeds and result == store } else { fails }

  @by_key.get(unicode.name_key(name)) else fail RegionError.unknown_store(name)
}

// The time holds for the way back too, unless that's given as well, before or after this call.
pub fn Region.add_travel_time(edit self, from: StoreId, to: StoreId, minutes: Minutes)
    fails RegionError {
  claim fails == ((old self).given_time(from, to) is some(earlier) and earlier != minutes)
  claim if fails or from == to {
    identical(self, old self)
  } else {
    @given_time(from, to) == minutes
  }

  // No other direction's time changes, not even that of the way back.
  claim every a: StoreId {
    every b: StoreId {
      (a == from and b == to) or @given_time(a, b) == (old self).given_time(a, b)
    }
  }

  claim identical(self, Region { ..old self, trips: @trips })

  if from == to { return }  // A full matrix has these, and a store is always in its own market.
  if @trips[Int(from)].get(to) is some(trip) and trip.is_given and trip.minutes != minutes {
    fail RegionError.conflicting_times(from.name, to.name)
  }

  @trips[Int(from)][to] = Trip { minutes, is_given: true }
  _ = @trips[Int(to)].get_or_insert(from, Trip { minutes, is_given: false })
}

pub fn Region.travel_time(self, from: StoreId, to: StoreId) -> Minutes? {
  claim result == if from == to { 0 } else { @given_time(from, to) else @given_time(to, from) }

  if from == to { 0 } else { @trips[Int(from)].get(to)?.minutes }
}

pub fn Region.has_travel_times(self, store: StoreId) -> Bool {
  claim result == any other: StoreId {
    @given_time(store, other) is not none or @given_time(other, store) is not none
  }

  not @trips[Int(store)].is_empty()
}

// Returns the other stores that have a time to or from this one, however long it is.
pub fn Region.stores_timed_from(self, store: StoreId) -> List<StoreId> {
  claim every other: StoreId {
    result.count_of(other)
      == if other != store and @travel_time(store, other) is not none { 1 } else { 0 }
  }

  @trips[Int(store)].keys()
}

pub fn Region.longest_travel_time(self) -> Minutes? {
  @trips.filter_map(trips => trips.map((_, trip) => trip.minutes).max()).max()
}

// Returns `center`, and then every other store that can be reached from it within `limit`.
pub fn Region.market(self, center: StoreId, limit: Minutes) -> List<StoreId> {
  // Each store within the limit is there exactly once, and no other is there at all.
  claim every store: StoreId {
    result.count_of(store)
      == if @travel_time(center, store) is some(minutes) and minutes <= limit { 1 } else { 0 }
  }

  var members: List<StoreId> = [center]
  for store, trip in @trips[Int(center)] {
    if store != center and trip.minutes <= limit { members.push(store) }
  }

  members
}
