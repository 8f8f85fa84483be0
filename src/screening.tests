import ./model { Shop, World }

test "screening agrees with the model" (world: World) {
  (region, deal, rules) = world.build()
  expect screen(region, deal, rules).map(area => (Int(area.center), area.is_flagged()))
    == world.screen()
}

test "the market around any store holds the model's stores" (world: World) {
  (region, deal, rules) = world.build()
  for center: StoreId, _ in region.stores {
    outlets = assess(region, deal, rules, center).outlets
    expect outlets.map(outlet => Int(outlet.store)).sorted() == world.members(Int(center))
  }
}

test "neighbouring stores get markets of their own" {
  (region, deal, rules) = World {
    shops: [
      Shop { chain: :acorn, sales: 3, place: 0 },
      Shop { chain: :twig, sales: 2, place: 1 },
      Shop { chain: :cedar, sales: 3, place: 2 },
      Shop { chain: :cone, sales: 2, place: 2 },
      Shop { chain: :birch, sales: 6, place: 6 },
    ],
    limit: 1,
  }.build()

  areas = screen(region, deal, rules)
  expect areas.map(area => (Int(area.center), area.outlets.size, area.band))
    == [(0, 2, Band.large), (1, 4, :large), (4, 1, :no_rise)]
  expect areas.map(area => area.verdict.measures.hhi_after) == [10_000, 5000, 10_000]
  expect areas.map(area => area.is_flagged()) == [true, true, false]
}

test "chains that have one owner can't merge" {
  (region, _, _) = World { shops: [] }.build()
  expect Deal.merger(region, "twig", "birch") fails :already_one_owner("twig", "birch")
  expect Deal.merger(region, "acorn", "elm") fails :unknown("elm")
}
