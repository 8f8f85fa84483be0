import ./region { Sales }
import ./testing/model { MergingWorld, Shop, Tree, World }
import ./testing/setup { Setup }
import ./testing/worlds { two_stores }

test "screening agrees with the model" (world: MergingWorld) {
  setup = Setup(world)
  expect screen(setup.deal(), setup.rules).map(area => (Int(area.center), area.is_flagged()))
    == world.screen()
}

test "the market around any store holds the model's stores and owners" (world: MergingWorld) {
  setup = Setup(world)
  for center: StoreId, _ in setup.region.stores {
    outlets = assess(setup.deal(), setup.rules, center).outlets
    expect outlets.map(outlet => Int(outlet.store)).sorted() == world.members(Int(center))
    expect outlets.all(
      outlet => setup.region.owners.name(outlet.owner_before)
        == world.owner_before(Int(outlet.store))
    )
  }
}

test "neighbouring stores get markets of their own" {
  world = World {
    shops: [
      Shop { chain: :acorn, takings: 3, place: 0 },
      Shop { chain: :twig, takings: 2, place: 1 },
      Shop { chain: :cedar, takings: 3, place: 2 },
      Shop { chain: :cone, takings: 2, place: 2 },
      Shop { chain: :birch, takings: 6, place: 6 },
    ],
    limit: 1,
  }

  setup = Setup(world)
  areas = screen(setup.deal(), setup.rules)
  expect areas.map(area => (Int(area.center), area.outlets.size, area.band))
    == [(0, 2, Band.large), (1, 4, :large), (4, 1, :no_rise)]
  expect areas.map(area => area.verdict.measures.hhi_after) == [10_000, 5000, 10_000]
  expect areas.map(area => area.is_flagged()) == [true, true, false]
}

test "the stores of a merging chain's parent and of its subsidiaries are one competitor" {
  world = World {
    shops: [
      Shop { chain: :oak, takings: 1, place: 0 },
      Shop { chain: :twig, takings: 1, place: 0 },
      Shop { chain: :birch, takings: 2, place: 0 },
      Shop { chain: :cone, takings: 3, place: 0 },
      Shop { chain: :elder, takings: 3, place: 0 },
    ],
    tree: Tree { twig_parent: :acorn, oak_owns: :acorn, elder_owns_cedar: true },
  }

  setup = Setup(world)
  areas = screen(setup.deal(), setup.rules)
  expect areas.map(area => Int(area.center)) == [0, 1, 2, 3, 4]
  measures = areas[0].verdict.measures
  expect measures.overlap?.share == 40 and measures.overlap?.rivals == 1
  expect (measures.hhi_before, measures.hhi_after) == (4400, 5200)
}

test "an area is banded by its rise, and a rise just past an edge is in the next band" {
  (second, band) = each<(Sales, Band)>(
    (0, :no_rise),
    (0.01, :small),
    (50, :small),
    (50.01, :moderate),
    (125, :moderate),
    (125.01, :large),
  )

  // Acorn has 10% of the market, so each 1% of Birch's adds 20 points.
  var setup = Setup(two_stores())
  edit region = setup.region
  region.add_store("a", "town", "acorn", 100)
  region.add_store("b", "town", "birch", second)
  region.add_store("c", "town", "cedar", 900 - second)
  for other in ["b", "c"] {
    region.add_travel_time(region.find("a"), region.find(other), 0)
  }

  areas = screen(setup.deal(), setup.rules)
  expect areas.first_where(area => area.center == setup.region.find("a"))?.band == band
}

test "chains that have one owner can't merge" {
  region = Setup(two_stores()).region
  expect Deal.merger(region, "twig", "birch") fails :already_one_owner("twig", "birch")
  expect Deal.merger(region, "acorn", "elm") fails :unknown("elm")
}
