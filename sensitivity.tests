import ./testing/model { MergingWorld, Shop, Small, World }
import ./testing/setup { Setup }

test "each travel limit gives the model's verdicts for that limit" (
  world: MergingWorld,
  others: List<Small>,
) {
  setup = Setup(world)
  sensitivity = vary_limit(setup.deal(), setup.rules, others.map(limit => Minutes(limit)))

  limits = List
    .filled_by(7, limit => Small(limit))
    .filter(limit => limit == world.limit or others.has(limit))
  expect sensitivity.limits == limits.map(limit => Minutes(limit))

  centers = World { ..world, limit: limits[limits.size - 1] }.screen().map(((center, _)) => center)
  expect sensitivity.trends.map(trend => Int(trend.center)) == centers
  for at, limit in limits {
    verdicts = World { ..world, limit }.screen()
    expect sensitivity.trends.map(trend => trend.flagged[at])
      == centers.map(center => verdicts.has((center, true)))
  }
}

test "a buyer's market counts from the limit at which it reaches the store that's bought" {
  world = World {
    shops: [
      Shop { chain: :acorn, takings: 1, place: 0, sold_to: :damson },
      Shop { chain: :damson, takings: 1, place: 2 },
      Shop { chain: :birch, takings: 1, place: 6 },
    ],
    limit: 1,
  }

  setup = Setup(world)
  expect vary_limit(setup.deal(), setup.rules, [2]).trends[1].flagged == [false, true]
}
