import ./model { Buyer, Chain, MergingWorld, Shop, World }

test "trials flag what the model flags, however their sales were reached" (
  world: MergingWorld,
  detour: Buyer?,
) {
  region = world.region()
  (deal, rules) = world.deal_in(region)
  merger = deal.without_sales()
  buyers = Buyer.all.map(buyer => region.owners.find(buyer.name))

  var flagged = List<Int>()
  for cluster in clusters(merger, rules, buyers) {
    var trial = Trial(cluster, rules, merger)
    for store, _ in cluster.markets_of {
      before = copy trial.flagged
      _ = trial.assign_if_harmless(store, detour.map(buyer => buyers[Int(buyer)]))
      expect before.has_all(trial.flagged)
      expect trial.flagged == Trial(cluster, rules, trial.deal).flagged
      trial.assign(store, deal.buyers.get(store))
    }

    for store, markets in cluster.markets_of {
      expect trial.flagged_areas_with(store) == markets.count(center => trial.flagged.has(center))
    }

    for center in trial.flagged { flagged.push(Int(center)) }
  }

  expect flagged.sorted() == world.screen().filter(area => area.1).map(area => area.0)
}

// Counts the clusters where Damson's store is in reach of Acorn's and of one on its other side.
// The last store is far off, and is only there so that Birch can merge.
fn clusters_across(far_side: Chain, buyer: Str) -> Int {
  world = World {
    shops: [
      Shop { chain: :acorn, sales: 1, place: 0 },
      Shop { chain: :damson, sales: 1, place: 1 },
      Shop { chain: far_side, sales: 1, place: 2 },
      Shop { chain: :birch, sales: 1, place: 6 },
    ],
    limit: 1,
  }

  region = world.region()
  (merger, rules) = world.deal_in(region)
  clusters(merger, rules, [region.owners.find(buyer)])
    .count(cluster => not cluster.stores_in.has(StoreId(3)))
}

test "a buyer's store between two towns joins them into one cluster" {
  expect clusters_across(each(Chain.acorn, :birch), "damson") == 1
}

test "a rival's store joins them only if there can be an overlap around it" {
  expect clusters_across(:birch, "cedar") == 1
  expect clusters_across(:acorn, "cedar") == 2
}
