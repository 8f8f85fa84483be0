import ./model { Buyer, Shop, World }

// Returns the review, and the world with the sales that were found.
fn search(world: World, buyers: [Buyer]) -> (Review, World) {
  (region, merger, rules) = world.without_sales().build()
  review = find_remedy(region, merger, rules, buyers.map(buyer => region.owners.find(buyer.name)))
  (review, world.with_sales_of(region, review.deal))
}

test "the sales go to the given buyers, flag nothing new, and are all needed" (
  world: World,
  buyers: Set<Buyer>,
) {
  (review, after) = search(world, buyers.keys())
  expect review.passes == after.passes()

  flagged = after.screen().filter(area => area.1)
  expect flagged.all(area => world.without_sales().screen().has(area))
  for at, shop in after.shops {
    expect buyers.has(shop.sold_to else continue)
    var fewer = copy after
    fewer.shops[at].sold_to = none
    expect fewer.screen().any(area => area.1 and not flagged.has(area))
  }
}

test "with a newcomer among the buyers, a remedy is always found" (world: World, other: Buyer) {
  expect search(world, [other, :newcomer]).1.passes()
}

test "one town can be cleared though another can't" {
  (review, after) = search(
    World {
      shops: [
        Shop { chain: :acorn, sales: 2, place: 0 },
        Shop { chain: :birch, sales: 1, place: 0 },
        Shop { chain: :acorn, sales: 2, place: 6 },
        Shop { chain: :birch, sales: 2, place: 6 },
        Shop { chain: :damson, sales: 2, place: 6 },
      ],
    },
    [:damson],
  )

  expect not review.passes
  expect after.screen() == [(0, false), (1, false), (2, true), (3, true)]
}

test "a merging owner's own chain can't be a buyer" {
  (region, merger, rules) = World { shops: [] }.build()
  expect find_remedy(region, merger, rules, [region.owners.find("twig")]) fails :buyer_is_merging(
    "birch"
  )
}
