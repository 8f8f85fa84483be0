import random
import ./model { Buyer, Chain, Shop, Small, World }

// Returns the finding, and the world with the sales that were found.
fn search(world: World, buyers: [Buyer], effort: Size) -> (Finding, World) {
  (region, merger, rules) = world.without_sales().build()
  ids = buyers.map(buyer => region.owners.find(buyer.name))
  finding = find_remedy(region, merger, rules, ids, effort)
  (finding, world.with_sales_of(region, finding.review.deal))
}

// Generated worlds are often too sparse to need a remedy. These have a store of each merging chain
// at most places, and few enough that the model can try every set of sales.
fn crowded_world(seed: u32) -> World {
  var rng = random.new(seed)
  chains = [Chain.acorn, :birch, :acorn, :twig, :acorn, :birch, :cedar, :damson, :cone]
  World {
    shops: chains.map(chain => Shop {
      chain,
      sales: Small(1 + rng.below(6)),
      place: Small(rng.below(5)),
    }),
    uphill: rng.below(2) == 0,
    limit: Small(1 + rng.below(2)),
    share_tenths: Small(rng.below(5)),
    min_rivals: Small(rng.below(6)),
    hhi_thousands: Small(rng.below(7)),
    change_hundreds: Small(rng.below(7)),
  }
}

test "fewest and impossible are said only when trying every set of sales agrees" (
  seed: u32,
  first: Buyer,
  second: Buyer,
) {
  world = crowded_world(seed)
  buyers = Set.of([first, second]).keys()
  fewest = world.fewest_sales(buyers)
  for effort in [0, 3, 1_000_000] {
    (finding, after) = search(world, buyers, effort)
    expect after.passes() == finding.review.passes
    match finding.outcome {
      :fewest => expect after.passes() and finding.review.deal.buyers.size == fewest
      :impossible => expect fewest is none
      :enough => expect after.passes() and effort < 1_000_000
      :gave_up => expect not after.passes() and effort < 1_000_000
    }
  }
}

test "the sales go to the given buyers, flag nothing new, and are all needed" (
  world: World,
  buyers: Set<Buyer>,
  effort: u8,
) {
  (finding, after) = search(world, buyers.keys(), effort)
  expect finding.review.passes == after.passes()

  flagged = after.screen().filter(area => area.1)
  expect flagged.all(area => world.without_sales().screen().has(area))
  for at, shop in after.shops {
    taker = shop.sold_to else continue
    expect buyers.any(buyer => world.owner_of(buyer) == world.owner_of(taker))
    var fewer = copy after
    fewer.shops[at].sold_to = none
    expect fewer.screen().any(area => area.1 and not flagged.has(area))
  }
}

test "with a newcomer among the buyers, a remedy is always found" (world: World, other: Buyer) {
  expect search(world, [other, :newcomer], effort: 0).1.passes()
}

test "one town can be cleared though another can't" {
  (finding, after) = search(
    World {
      shops: [
        Shop { chain: :acorn, sales: 2, place: 0 },
        Shop { chain: :birch, sales: 1, place: 0 },
        Shop { chain: :acorn, sales: 2, place: 6 },
        Shop { chain: :birch, sales: 2, place: 6 },
        Shop { chain: :damson, sales: 2, place: 6 },
      ],
    },
    [:damson],
    default_effort,
  )

  expect finding.outcome == :impossible
  expect after.screen() == [(0, false), (1, false), (2, true), (3, true)]
}

test "a merging owner's own chain can't be a buyer" {
  (region, merger, rules) = World { shops: [] }.build()
  expect find_remedy(region, merger, rules, [region.owners.find("twig")]) fails :buyer_is_merging(
    "birch"
  )
}
