import ../testing/model { Chain, Shop, World }
import ../testing/setup { Setup }

// Counts the clusters where Damson's store is in reach of Acorn's and of one on its other side.
// The last store is far off, and is only there so that Birch can merge.
fn clusters_across(far_side: Chain, buyer: Str) -> Int {
  world = World {
    shops: [
      Shop { chain: :acorn, takings: 1, place: 0 },
      Shop { chain: :damson, takings: 1, place: 1 },
      Shop { chain: far_side, takings: 1, place: 2 },
      Shop { chain: :birch, takings: 1, place: 6 },
    ],
    limit: 1,
  }

  setup = Setup(world)
  clusters(setup.merger(), setup.rules, [setup.region.owners.find(buyer)])
    .count(cluster => not cluster.stores_in.has(StoreId(3)))
}

test "a buyer's store between two towns joins them into one cluster" {
  expect clusters_across(each(Chain.acorn, :birch), "damson") == 1
}

test "a rival's store joins two towns into one cluster only if there can be an overlap around it" {
  expect clusters_across(:birch, "cedar") == 1
  expect clusters_across(:acorn, "cedar") == 2
}
