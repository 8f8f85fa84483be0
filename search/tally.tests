import random
import ../concentration { Percent }
import ../owners { Company, Owners }
import ../region { Region }
import ../screening { assess }
import ../testing/model { Buyer, MergingWorld, RivalShare, World }
import ../testing/setup { Setup }
import ../testing/worlds { search_case }
import ../thresholds { Bands, Share }

fn check_tally(tally: Tally, deal: Deal, rules: Rules, center: StoreId) {
  area = assess(deal, rules, center)
  expect tally.is_flagged() == area.is_flagged()
  expect tally.hhi_change() == area.verdict.measures.hhi_change

  kept = area.outlets.filter(outlet => outlet.owner_after == deal.first)
  of_first = kept.count(outlet => outlet.owner_before == deal.first)
  expect tally.stores_to_go()
    == if area.is_flagged() { 1 + min(of_first, kept.size - of_first) } else { 0 }
}

// Sells, resells and takes back the merging stores around `center`, and checks each step.
fn check_transfers(take deal: Deal, rules: Rules, center: StoreId, buyers: [OwnerId], seed: u32) {
  region = deal.region
  stores = region.market(center, rules.travel_limit)
    .filter(store => deal.is_party(region.stores[store].owner))
  var tally = Tally(deal, rules, center), rng = random.new(seed)
  for _ in 0..20 {
    check_tally(tally, deal, rules, center)
    store = rng.choice(stores) else return
    buyer = copy buyers.get(rng.below(buyers.size + 2))
    transfer = Transfer.of(deal, store, buyer)
    foreseen = tally.preview(transfer, after => after.is_flagged())
    check_tally(tally, deal, rules, center)

    tally.apply(transfer)
    deal.cancel_sale(store)
    if buyer is some(taker) { deal.sell(store, taker) }
    expect foreseen == tally.is_flagged()
    check_tally(Tally(deal, rules, center), deal, rules, center)
  }
}

fn check_world(world: World, seed: u32) {
  setup = Setup(world, Buyer.all)
  for center: StoreId, _ in setup.region.stores {
    check_transfers(setup.deal(), setup.rules, center, setup.buyers, seed)
  }
}

test "a tally agrees with judging its market afresh, after any transfers" (
  world: MergingWorld,
  seed: u32,
) {
  check_world(world, seed)
}

test "a tally agrees with judging afresh in crowded markets, where small owners may not be rivals" {
  for seed in 0..200 {
    rival_share = RivalShare.all[seed % RivalShare.all.size]
    check_world(World { ..search_case(u32(seed)).0, rival_share }, u32(seed))
  }
}

// Sales of a few hundredths are often exactly on a limit, or as close to it as they can be. The
// larger scale brings the total near 10^15. Only one threshold is set, so no other can hide it.
test "a tally agrees with judging afresh right at each threshold, with the least and greatest takings" {
  scale = each(1, 3_000_000_000_000_000)
  threshold = each(0..3)
  chains = ["Acorn", "Birch", "Cedar", "Damson", "Newcomer"]
  for seed in 0..300 {
    var rng = random.new(u32(seed))
    var region = Region(Owners(chains.map(name => Company { name })))
    for at in 0..8 {
      units = scale * (if at < 2 { 1 + rng.below(4) } else { rng.below(5) })
      region.add_store("s{at}", "Ashby", chains[at % 4], Sales(Money.units(units)))
      region.add_travel_time(StoreId(0), StoreId(at), 1)
    }

    share = Share(Percent.units(500 * rng.below(13)))
    loose = Thresholds { max_share: 100, min_rivals: 0, max_hhi: 10_000, max_hhi_change: 0 }
    thresholds = match threshold {
      0 => Thresholds { ..loose, max_share: share }
      1 => Thresholds { ..loose, min_rivals: 1 + rng.below(3), min_rival_share: share }
      else => Thresholds {
        ..loose,
        max_hhi: 250 * rng.below(20),
        max_hhi_change: 100 * rng.below(15),
      }
    }

    rules = Rules { travel_limit: 1, thresholds, bands: Bands { small: 0, moderate: 0 } }
    buyers = chains[2..].map(name => region.owners.find(name))
    check_transfers(Deal.merger(region, "Acorn", "Birch"), rules, StoreId(0), buyers, u32(seed))
  }
}

// Whether any further sales of `stores` to `buyers` clear the area around `center`.
fn can_clear(
  deal: Deal,
  rules: Rules,
  center: StoreId,
  stores: [StoreId],
  buyers: [OwnerId],
) -> Bool {
  store = stores.first() else return not assess(deal, rules, center).is_flagged()
  if can_clear(deal, rules, center, stores[1..], buyers) { return true }
  for buyer in buyers {
    var further = copy deal
    further.sell(store, buyer) catch _ { return false }  // It's sold already, or isn't theirs.
    if can_clear(further, rules, center, stores[1..], buyers) { return true }
  }

  false
}

test "an area is past clearing only if no further sales clear it" {
  var past = 0
  for seed in 0..600 {
    var world = search_case(u32(seed)).0, rng = random.new(~u32(seed))
    for edit shop in world.shops { shop.sold_to = Buyer.all.get(rng.below(7)) }
    if seed % 2 == 0 { world.max_share = 100 }  // That leaves it to the HHI.
    setup = Setup(world, [:damson, :newcomer])
    (region, deal, rules) = (setup.region, setup.deal(), setup.rules)
    for center: StoreId, _ in region.stores {
      if not Tally(deal, rules, center).is_past_clearing() { continue }
      past += 1
      stores = region.market(center, rules.travel_limit)
      expect not can_clear(deal, rules, center, stores, setup.buyers)
    }
  }

  expect past > 100
}
