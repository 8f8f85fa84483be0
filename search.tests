import random
import ./testing/model {
  Buyer, Chain, MaxHhi, MaxHhiChange, MaxShare, MergingWorld, MinRivals, RivalShare, Shop, Small,
  World,
}
import ./testing/setup { Setup, sold_as_in_deal }
import ./testing/talks { Row, Talks, sold_in }
import ./testing/worlds { draw_talks, hard_town, search_case, two_stores }

// The parts of a finding that don't borrow its region.
data Summary { outcome: Outcome, passes: Bool, stores_sold: Int }

// Returns the finding, and the world with the sales that were found.
fn search(
  world: World,
  buyers: [Buyer],
  effort: Size,
  talks: Talks = Talks {},
  least: Least = :stores,
) -> (Summary, World) {
  setup = Setup(world, buyers, talks)
  finding = find_remedy(setup.merger(), setup.rules, setup.buyers, effort, least)
  review = finding.review
  (
    Summary {
      outcome: finding.outcome,
      passes: review.passes,
      stores_sold: review.deal.buyers.size,
    },
    sold_as_in_deal(world, review.deal),
  )
}

// Generated worlds are often too sparse to need a remedy. These have a store of each merging chain
// at most places, and few enough that the model can try every set of sales.
fn crowded_world(seed: u32) -> World {
  var rng = random.new(seed)
  chains = [Chain.acorn, :birch, :acorn, :twig, :acorn, :birch, :cedar, :damson, :cone]
  World {
    shops: chains.map(chain => Shop {
      chain,
      takings: Small(1 + rng.below(6)),
      place: Small(rng.below(5)),
    }),
    uphill: rng.below(2) == 0,
    limit: Small(1 + rng.below(2)),
    max_share: MaxShare(40 + 10 * rng.below(5)),
    min_rivals: MinRivals(rng.below(6) / 2),
    max_hhi: MaxHhi(3000 + 1000 * rng.below(7)),
    max_hhi_change: MaxHhiChange(100 * rng.below(7)),
  }
}

// Compares the search, at several efforts, with trying every set of sales. Returns the outcomes,
// with the number of stores sold for each.
fn check_outcomes(world: World, buyers: [Buyer]) -> List<(Outcome, Int)> {
  fewest = world.fewest_to_sell(buyers)
  var outcomes = List<(Outcome, Int)>()
  for effort in [0, 3, 12, 1_000_000] {
    (finding, after) = search(world, buyers, effort)
    expect after.passes() == finding.passes
    match finding.outcome {
      :fewest => expect after.passes() and finding.stores_sold == fewest
      :impossible => expect fewest is none
      :enough => expect after.passes() and effort < 1_000_000
      :gave_up => expect not after.passes() and effort < 1_000_000
    }

    check_list(after, buyers)
    outcomes.push((finding.outcome, finding.stores_sold))
  }

  outcomes
}

// Even a list that fails breaks no term but a plain `sell`, flags nothing that the agreed sales
// don't, and has no sale to spare. Only the given buyers take more than was agreed.
fn check_list(after: World, buyers: [Buyer], talks: Talks = Talks {}) {
  broken = talks.broken_in(after)
  expect broken.all(row => row is :sell(_))
  before = talks.agreed_in(after).screen()
  flagged = after.screen().filter(area => area.1)
  expect flagged.all(area => before.has(area))
  for at, shop in after.shops {
    taker = shop.sold_to else continue
    expect talks.agreed_buyer(at) is not none
      or buyers.any(buyer => after.owner_of(buyer) == after.owner_of(taker))
    var fewer = copy after
    fewer.shops[at].sold_to = none
    expect talks.broken_in(fewer).size > broken.size
      or fewer.screen().any(area => area.1 and not flagged.has(area))
  }
}

test "fewest and impossible are said only when trying every set of sales agrees" (
  seed: u32,
  first: Buyer,
  second: Buyer,
) {
  _ = check_outcomes(crowded_world(seed), Set.of([first, second]).keys())
}

test "the search agrees with trying every set of sales in worlds of every shape, with up to four buyers" (
  seed: u32,
) {
  (world, buyers) = search_case(seed)
  _ = check_outcomes(world, buyers)
}

// The draft is already the best in 99 cases of 100, so a few generated cases would miss the rest.
test "the search agrees with trying every set of sales where the draft is too long, or finds nothing" {
  set_time_limit(120s)
  var shortened = 0, rescued = 0, impossible = 0
  for seed in 0..2000 {
    (world, buyers) = search_case(u32(seed))
    outcomes = check_outcomes(world, buyers)
    match (outcomes[0], outcomes[outcomes.size - 1]) {
      ((:enough, drafted), (:fewest, needed)) if needed < drafted => shortened += 1
      ((:gave_up, _), (:fewest, _)) => rescued += 1
      ((:gave_up, _), (:impossible, _)) => impossible += 1
      else => {}
    }
  }

  // If a better draft makes this fail, find harder cases.
  expect shortened > 0 and rescued > 0 and impossible > 0
}

test "the search's sales go to the given buyers, flag nothing new, and are all needed" (
  world: MergingWorld,
  buyers: Set<Buyer>,
  effort: u8,
) {
  (finding, after) = search(world, buyers.keys(), effort)
  expect finding.passes == after.passes()
  check_list(after, buyers.keys())
}

test "with a newcomer among the buyers, a remedy is always found" (
  world: MergingWorld,
  other: Buyer,
) {
  expect search(world, [other, :newcomer], effort: 0).1.passes()
}

test "one town can be cleared though another can't" {
  (finding, after) = search(
    World {
      shops: [
        Shop { chain: :acorn, takings: 2, place: 0 },
        Shop { chain: :birch, takings: 1, place: 0 },
        Shop { chain: :acorn, takings: 2, place: 6 },
        Shop { chain: :birch, takings: 2, place: 6 },
        Shop { chain: :damson, takings: 2, place: 6 },
      ],
    },
    [:damson],
    default_effort,
  )

  expect finding.outcome == :impossible
  expect after.screen() == [(0, false), (1, false), (2, true), (3, true), (4, true)]
}

test "a list isn't called the fewest while any town's search is unfinished" {
  hard = hard_town()
  easy: List<Shop> = [
    Shop { chain: :acorn, takings: 1, place: 6 },
    Shop { chain: :birch, takings: 1, place: 6 },
  ]

  world = World {
    ..hard,
    shops: if each(true, false) { hard.shops + easy } else { easy + hard.shops },
  }

  outcomes = check_outcomes(world, [:damson, :elder])
  expect outcomes.first() == (Outcome.enough, 4) and outcomes.last() == (Outcome.fewest, 3)
}

test "a merging owner's own chain can't be a buyer" {
  setup = Setup(two_stores())
  twig = setup.region.owners.find("twig")
  expect find_remedy(setup.merger(), setup.rules, [twig]) fails :buyer_is_merging("birch")
}

// Compares the search on these terms, at several efforts, with trying every set of sales. Returns
// the outcomes for the fewest stores and for the least sales.
fn check_terms(world: World, buyers: [Buyer], talks: Talks) -> List<(Outcome, Outcome)> {
  remedies = talks.remedies(world, buyers).keys()
  var outcomes = List<(Outcome, Outcome)>()
  for effort in [0, 3, 12, 1_000_000] {
    (by_stores, shortest) = search(world, buyers, effort, talks)
    (by_takings, cheapest) = search(world, buyers, effort, talks, :sales)
    for (finding, after) in [(by_stores, shortest), (by_takings, cheapest)] {
      expect finding.passes == (after.passes() and talks.broken_in(after).is_empty())
      expect finding.passes == (finding.outcome is :fewest | :enough)
      if finding.outcome is :impossible { expect remedies.is_empty() }
      if finding.outcome is :enough | :gave_up { expect effort < 1_000_000 }
      check_list(after, buyers, talks)
    }

    if by_stores.outcome is :fewest {
      expect sold_in(shortest).1 == remedies.map(sold => sold.1).min()
    }

    if by_takings.outcome is :fewest { expect sold_in(cheapest) == remedies.min() }
    if by_stores.passes {
      expect by_takings.passes and sold_in(cheapest) <= sold_in(shortest)
    }

    outcomes.push((by_stores.outcome, by_takings.outcome))
  }

  outcomes
}

test "the search agrees with trying every set of sales on any terms" {
  set_time_limit(120s)
  var seen = Set<(Outcome, Outcome)>()
  for seed in 0..1500 {
    (world, buyers) = search_case(u32(seed))
    talks = draw_talks(world, u32(seed))
    outcomes = check_terms(world, buyers, talks)
    _ = seen.add((outcomes[0].1, outcomes[outcomes.size - 1].1))
  }

  expect seen.has_all(Set.of([
    (Outcome.enough, Outcome.fewest),
    (:gave_up, :fewest),
    (:gave_up, :impossible),
  ]))
}

// A buyer may then need several stores to count, and a sale can leave the merged firm too small to.
test "the search agrees with trying every set of sales where small owners aren't rivals, on any terms" {
  set_time_limit(120s)
  var changed = 0
  for seed in 5000..5500 {
    // These need one or two rivals, and have other thresholds that are too loose to hide that.
    (drawn, buyers) = search_case(u32(seed))
    plain = World { ..drawn, min_rivals: MinRivals(1 + seed % 2), max_share: 90, max_hhi: 9000 }

    world = World { ..plain, rival_share: RivalShare.all[1 + seed % (RivalShare.all.size - 1)] }
    if check_outcomes(world, buyers) != check_outcomes(plain, buyers) { changed += 1 }
    _ = check_terms(world, buyers, draw_talks(world, u32(seed)))
  }

  expect changed > 50
}

// Three towns that are out of each other's reach, so that only a cap ties them together. Each has
// a store of both merging chains, and some of the buyers'.
fn three_towns(seed: u32) -> World {
  var rng = random.new(seed)
  var world = World {
    shops: [],
    min_rivals: MinRivals(rng.below(5) / 2),
    max_hhi: MaxHhi(3000 + 1000 * rng.below(3)),
  }

  for town in 0..3 {
    var chains: List<Chain> = [:acorn, :birch]
    for rival in [Chain.cedar, :damson, :elder] {
      if rng.below(2) == 0 and world.shops.size + chains.size < 14 { chains.push(rival) }
    }

    for chain in chains {
      world.shops.push(Shop { chain, takings: Small(1 + rng.below(6)), place: Small(town) })
    }
  }

  world
}

test "the search agrees with trying every set of sales where a cap ties separate towns together" {
  set_time_limit(120s)
  var bound = 0
  for seed in 0..400 {
    world = three_towns(u32(seed))
    buyers = Buyer.all.first_items(3 + seed % 2)
    rows = draw_talks(world, u32(seed)).rows.filter(row => row is not :cap(_))
    talks = Talks { rows: rows + [Row.cap(if seed % 3 == 0 { 2 } else { 1 })] }
    if not talks.is_sound(world) { continue }
    _ = check_terms(world, buyers, talks)
    if talks.remedies(world, buyers).keys().min()
        != Talks { rows }.remedies(world, buyers).keys().min() {
      bound += 1
    }
  }

  expect bound > 50
}

test "with a newcomer among the buyers, a remedy is always found under any cap" (
  world: MergingWorld,
  others: List<Buyer>,
  least: Least,
) {
  talks = Talks { rows: [:cap(each(1, 2))] }
  expect search(world, others + [:newcomer], 0, talks, least).0.passes
}
