// Draws worlds and terms for the models, and has two fixed worlds.
import random
import ./model { Buyer, Chain, MaxHhi, MaxHhiChange, MaxShare, MinRivals, Shop, Small, Tree, World }
import ./talks { MostBuyers, Talks }

// The most merging stores for which every set of sales can be tried, by the number of buyers.
const most_to_sell = [9, 9, 7, 6, 6]

// Returns a world that's likely to need a remedy, and from none to four buyers. Its size, owners,
// order of stores and missing times all vary.
pub fn search_case(seed: u32) -> (World, List<Buyer>) {
  var rng = random.new(seed)
  loop {
    (world, buyers) = draw_case(edit rng)
    if world.idle_party() is none { return (world, buyers) }
  }
}

fn draw_case(edit rng: random.Rng) -> (World, List<Buyer>) {
  var buyers = Buyer.all.filter(buyer => rng.below(8) < if buyer is :newcomer { 2 } else { 5 })
  rng.shuffle(edit buyers)
  var world = World {
    shops: [],
    tree: Tree {
      twig_parent: rng.choice(Chain.all),
      cone_parent: if rng.below(4) == 0 { :damson } else { :cedar },
      oak_owns: if rng.below(4) == 0 { :acorn } else { none },
      elder_owns_cedar: rng.below(4) == 0,
    },
    uphill: rng.below(2) == 0,
    limit: Small(rng.below(3)),
    max_share: MaxShare(40 + 10 * rng.below(3)),
    min_rivals: MinRivals(rng.below(7) / 2),
    max_hhi: MaxHhi(3000 + 1000 * rng.below(7)),
    max_hhi_change: MaxHhiChange(100 * rng.below(7)),
  }

  var merging_left = most_to_sell[buyers.size] - rng.below(2), others_left = 1 + rng.below(5)
  road = 2 + rng.below(6)
  has_gaps = rng.below(2) == 0
  while merging_left + others_left > 0 {
    chain = Chain.all[rng.below(Chain.all.size)]
    edit left = if world.tree.is_merging(chain) { merging_left } else { others_left }
    if left == 0 { continue }
    left -= 1

    missing_rows = if has_gaps { u16(rng.below(1 << 16)) } else { 0 }
    shop = Shop {
      chain,
      takings: Small(min(rng.below(9), 6)),
      place: Small(rng.below(road)),
      missing_rows,
    }

    world.shops.insert(rng.below(world.shops.size + 1), shop)
  }

  (world, buyers)
}

// Returns up to six rows about the merging owners' shops, and often a cap. They may be unsound.
pub fn draw_any_talks(world: World, edit rng: random.Rng) -> Talks {
  shops = List.filled_by(world.shops.size, shop => shop).filter(shop => world.is_merging(shop))
  var talks = Talks {}
  for _ in 0..rng.below(7) {
    shop = shops[rng.below(shops.size)]
    buyer = Buyer.all[rng.below(Buyer.all.size)]
    talks.rows.push(match rng.below(6) {
      0 => :keep(shop)
      1 | 2 => :sell(shop)
      3 => :agree(shop, buyer)
      else => :bar(shop, buyer)
    })
  }

  if rng.below(3) > 0 {
    talks.rows.push(:cap(MostBuyers(1 + rng.below(2) * rng.below(3))))
  }

  talks
}

pub fn draw_talks(world: World, seed: u32) -> Talks {
  var rng = random.new(~seed)  // `search_case` draws the world from the seed itself.
  loop {
    talks = draw_any_talks(world, edit rng)
    if talks.is_sound(world) { return talks }
  }
}

// Drops every time to or from a shop, but for any to itself.
pub fn drop_times(edit world: World, shop: Int) {
  for at, edit other in world.shops {
    other.missing_rows |= if at == shop { ~(u16(1) << shop) } else { u16(1) << shop }
  }
}

// Each merging chain has one store, and they're out of each other's reach.
pub fn two_stores() -> World {
  World {
    shops: [
      Shop { chain: :acorn, takings: 1, place: 0 },
      Shop { chain: :birch, takings: 1, place: 6 },
    ],
  }
}

// With Damson and Elder as buyers, the draft sells three stores here, where two would do.
pub fn hard_town() -> World {
  World {
    shops: [
      Shop { chain: :damson, takings: 4, place: 2 },
      Shop { chain: :acorn, takings: 3, place: 1 },
      Shop { chain: :birch, takings: 2, place: 1 },
      Shop { chain: :acorn, takings: 5, place: 1 },
      Shop { chain: :acorn, takings: 2, place: 1 },
      Shop { chain: :birch, takings: 6, place: 2 },
      Shop { chain: :birch, takings: 6, place: 0 },
      Shop { chain: :birch, takings: 1, place: 2 },
    ],
    uphill: true,
    limit: 1,
    max_share: 60,
    min_rivals: 2,
    max_hhi: 6000,
    max_hhi_change: 400,
  }
}
