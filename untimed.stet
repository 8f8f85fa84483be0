// Finds the missing travel times that could hide an overlap. A pair with no time is out of reach,
// which is doubtful if both stores are in one town.

pub module

import unicode
import ./deal { Deal }
import ./owners { OwnerId }
import ./region { StoreId }

// A gap can affect thousands of stores, so a warning counts them all and names only this many.
pub const default_most_listed = 10

// How many pairs there are, and the first few. Stores and pairs are in the order of the stores.
pub data UntimedPairs { count: Int, first: List<(StoreId, StoreId)> }

// A store with takings, as the pairs see it. Its town is given as the key of that name.
data Holding { town: Text, owner_before: OwnerId, owner_after: OwnerId }

// Counts the pairs of stores that are in one town, have takings, are brought under one owner by the
// deal, and have no time in either direction. At most `most_listed` of them are listed.
pub fn untimed_pairs(deal: Deal, most_listed: Size = default_most_listed) -> UntimedPairs {
  var holdings = Map<StoreId, Holding>()
  for id: StoreId, store in deal.region.stores {
    if store.sales == 0 { continue }
    holdings[id] = Holding {
      town: unicode.name_key(store.town),
      owner_before: store.owner,
      owner_after: deal.owner_after(id),
    }
  }

  // One large town can have hundreds of millions of pairs, so they're counted without visiting
  // them. A store's partners are the later ones that share its town and its new owner, less those
  // that shared its old owner too, and less those that it has a time for.
  var later = Map<(Text, OwnerId), Int>(), later_alike = Map<Holding, Int>()
  for _, holding in holdings {
    later.increment((holding.town, holding.owner_after))
    later_alike.increment(holding)
  }

  var pairs = UntimedPairs { count: 0, first: [] }
  for store, holding in holdings {
    later[(holding.town, holding.owner_after)] -= 1
    later_alike[holding] -= 1
    timed = deal.region.stores_timed_from(store).count(other => {
      other > store and holdings.get(other) is some(theirs) and holding.is_combined_with(theirs)
    })

    untimed = later[(holding.town, holding.owner_after)] - later_alike[holding] - timed
    pairs.count += untimed
    if untimed == 0 { continue }
    for other, theirs in holdings {
      if pairs.first.size == most_listed { break }
      if other > store
          and holding.is_combined_with(theirs)
          and deal.region.travel_time(store, other) is none {
        pairs.first.push((store, other))
      }
    }
  }

  pairs
}

fn Holding.is_combined_with(self, other: Holding) -> Bool {
  @owner_before != other.owner_before and @owner_after == other.owner_after and @town == other.town
}
