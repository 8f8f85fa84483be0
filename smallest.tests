import ./cluster { clusters }
import ./model { search_case }

// A good draft would hide a branch that's wrongly cut off, so here the search gets none.
test "with no draft, the search alone finds what trying every set of sales finds" {
  set_time_limit(120s)
  for seed in 2000..4000 {
    (world, named) = search_case(u32(seed))
    region = world.region()
    (merger, rules) = world.deal_in(region)
    buyers = Set.of(named.map(buyer => region.owners.find(buyer.name))).keys()

    var sales = 0, is_possible = true
    for cluster in clusters(merger, rules, buyers) {
      start = Trial(cluster, rules, merger)
      full = find_smallest(start, start, buyers, 1_000_000)
      expect full.is_complete
      if full.best is some(best) { sales += best.buyers.size } else { is_possible = false }

      // Wherever it's stopped, it has a list with nothing to spare or none, and knows if it's done.
      for effort in 0..8 {
        partial = find_smallest(start, start, buyers, effort)
        if partial.is_complete { expect partial.best == full.best }
        if partial.best is some(best) {
          expect Trial(cluster, rules, best).flagged.is_empty()
          for store, _ in best.buyers {
            var fewer = copy best
            fewer.cancel_sale(store)
            expect not Trial(cluster, rules, fewer).flagged.is_empty()
          }
        }
      }
    }

    expect (seed, if is_possible { sales } else { none }) == (seed, world.fewest_sales(named))
  }
}
