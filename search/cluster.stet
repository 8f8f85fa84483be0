// Splits a study into clusters of markets. A sale in one cluster can't affect any other.
import graph
import ../deal { Deal }
import ../owners { OwnerId }
import ../region { StoreId }
import ../screening { Rules }

// Markets that are linked by merging stores that they share, and share none with any other market.
// A market goes by the store at its center.
pub data Cluster {
  stores_in: Map<StoreId, List<StoreId>> = Map(),   // The merging stores in each market.
  markets_of: Map<StoreId, List<StoreId>> = Map(),  // The markets that hold each merging store.
  must_sell: List<StoreId> = [],                    // The stores that the terms say to sell.
}

// Between them, the clusters have every market that could be flagged, whatever is sold to `buyers`
// on top of the agreed sales.
pub fn clusters(merger: Deal, rules: Rules, buyers: [OwnerId]) -> List<Cluster> {
  region = merger.region
  var markets = Map<StoreId, List<StoreId>>(), links = graph.UnionFind()
  for center: StoreId, store in region.stores {
    members = region.market(center, rules.travel_limit)
    owners = members.map(member => region.stores[member].owner)
    involved = Set.of(owners.filter(owner => {
      merger.is_party(owner) or buyers.has(owner) or merger.terms.agreed_buyers.has(owner)
    }))

    // An overlap takes two of these owners, and a rival's market without them would only join
    // clusters that can be searched apart.
    if involved.size < 2 and not involved.has(store.owner) { continue }
    merging = members.filter(member => merger.is_party(region.stores[member].owner))
    for member in merging { _ = links.union(Int(center), Int(member)) }
    if not merging.is_empty() { markets[center] = merging }
  }

  var by_root = Map<Int, Cluster>()
  for center, merging in markets {
    edit cluster = by_root.get_or_insert(links.find(Int(center)), Cluster {})
    for member in merging { cluster.markets_of.get_or_insert(member, []).push(center) }
    cluster.stores_in[center] = merging
    if merger.terms.must_sell(center) { cluster.must_sell.push(center) }
  }

  by_root.values()
}
