import ./testing/model { Buyer, MergingWorld, Shop, World }
import ./testing/setup { Setup, term_of }
import ./testing/worlds { draw_talks, search_case }

fn effects(world: World) -> (Bool, List<(Int, Effect)>) {
  setup = Setup(world)
  reviewed = review(setup.deal(), setup.rules)
  (reviewed.passes, reviewed.rechecks.map(recheck => (Int(recheck.area.center), recheck.effect)))
}

test "a review agrees with the model" (world: MergingWorld) {
  before = world.merger_alone().screen()
  after = world.screen()
  expected = after.map(((center, is_flagged)) => {
    if before.has((center, true)) {
      (center, if is_flagged { Effect.still_flagged } else { Effect.cleared })
    } else {
      (center, if is_flagged { Effect.newly_flagged } else { Effect.stays_clear })
    }
  })

  expect effects(world) == (after.all(((_, is_flagged)) => not is_flagged), expected)
}

// Birch's store is sold. Damson's store reaches it, but only Damson's market is small enough for
// that to matter, since the large Cedar store is beyond its reach.
fn sale_to(buyer: Buyer) -> World {
  World {
    shops: [
      Shop { chain: :acorn, takings: 4, place: 1 },
      Shop { chain: :birch, takings: 2, place: 1, sold_to: buyer },
      Shop { chain: :damson, takings: 2, place: 2 },
      Shop { chain: :cedar, takings: 6, place: 0 },
    ],
    limit: 1,
    max_hhi: 9000,
  }
}

test "a sale that clears both merging stores' markets can fail in the buyer's own" {
  expect effects(sale_to(:damson))
    == (false, [(0, :cleared), (1, :cleared), (2, :still_flagged), (3, :cleared)])
}

test "a buyer's stores include those of its parent's other chains" {
  expect effects(sale_to(:cone))
    == (false, [(0, :still_flagged), (1, :still_flagged), (2, :cleared), (3, :still_flagged)])
}

test "a sale to a newcomer removes the overlap" {
  expect effects(sale_to(:newcomer))
    == (true, [(0, :cleared), (1, :cleared), (2, :cleared), (3, :cleared)])
}

test "selling both chains' stores to one newcomer makes the same overlap again" {
  var world = sale_to(:newcomer)
  world.shops[0].sold_to = :newcomer
  expect effects(world) == (false, List.filled_by(4, center => (center, Effect.still_flagged)))
}

test "a remedy passes exactly when the model finds no flag and no broken term" {
  var passed = 0, failed_by_terms_alone = 0
  for seed in 0..2000 {
    var world = search_case(u32(seed)).0
    for at, edit shop in world.shops { shop.sold_to = Buyer.all.get((seed >> at) % 7) }
    talks = draw_talks(world, u32(seed))
    setup = Setup(world, talks: talks)
    reviewed = review(setup.deal(), setup.rules)
    broken = talks.broken_in(world)
    expect reviewed.broken_terms == broken.map(row => term_of(row, setup.region))
    expect reviewed.passes == (world.passes() and broken.is_empty())
    if reviewed.passes { passed += 1 } else if world.passes() { failed_by_terms_alone += 1 }
  }

  expect passed > 0 and failed_by_terms_alone > 0
}
