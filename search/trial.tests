import ../testing/model { Buyer, MergingWorld }
import ../testing/setup { Setup }
import ./cluster { clusters }

test "trials flag what the model flags, however their sales were reached" (
  world: MergingWorld,
  detour: Buyer?,
) {
  setup = Setup(world, Buyer.all)
  (merger, deal, rules, buyers) = (setup.merger(), setup.deal(), setup.rules, setup.buyers)

  var flagged = List<Int>()
  for cluster in clusters(merger, rules, buyers) {
    var trial = Trial(cluster, rules, merger)
    for store, _ in cluster.markets_of {
      before = copy trial.flagged
      _ = trial.assign_if_harmless(store, detour.map(buyer => buyers[Int(buyer)]))
      expect before.has_all(trial.flagged)
      expect trial.flagged == Trial(cluster, rules, trial.deal).flagged
      trial.assign(store, deal.buyers.get(store))
    }

    for store, markets in cluster.markets_of {
      expect trial.flagged_areas_with(store) == markets.count(center => trial.flagged.has(center))
    }

    for center in trial.flagged { flagged.push(Int(center)) }
  }

  expect flagged.sorted() == world.screen().filter(area => area.1).map(area => area.0)
}
