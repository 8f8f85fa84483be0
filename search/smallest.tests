import ../region { Money }
import ../testing/setup { Setup }
import ../testing/talks { Talks }
import ../testing/worlds { draw_talks, search_case }
import ./cluster { clusters }

// A good draft would hide a branch that's wrongly cut off, so here the search gets none.
test "with no draft, the search alone finds what trying every set of sales finds" {
  set_time_limit(120s)
  for seed in 2000..4000 {
    (world, named) = search_case(u32(seed))
    setup = Setup(world, named)
    (merger, rules, buyers) = (setup.merger(), setup.rules, Set.of(setup.buyers).keys())

    var stores_sold = 0, is_possible = true
    for cluster in clusters(merger, rules, buyers) {
      start = Trial(cluster, rules, merger)
      full = find_smallest(start, start, buyers, 1_000_000)
      expect full.is_final
      if full.best is some(best) { stores_sold += best.buyers.size } else { is_possible = false }

      // Wherever it's stopped, it has a list with nothing to spare or none, and knows if it's done.
      for effort in 0..8 {
        partial = find_smallest(start, start, buyers, effort)
        if partial.is_final { expect partial.best == full.best }
        if partial.best is some(best) {
          expect Trial(cluster, rules, best).flagged.is_empty()
          for store, _ in best.buyers {
            var fewer = copy best
            fewer.cancel_sale(store)
            expect not Trial(cluster, rules, fewer).flagged.is_empty()
          }
        }
      }
    }

    expect (seed, if is_possible { stores_sold } else { none })
      == (seed, world.fewest_to_sell(named))
  }
}

test "with no draft, the search finds the fewest stores or the least sales on any terms but a cap" {
  set_time_limit(120s)
  least = each(Least.all)
  for seed in 4000..5000 {
    (world, named) = search_case(u32(seed))
    talks = Talks { rows: draw_talks(world, u32(seed)).rows.filter(row => row is not :cap(_)) }
    setup = Setup(world, named, talks)
    (merger, rules, buyers) = (setup.merger(), setup.rules, Set.of(setup.buyers).keys())

    var total = Score {}
    for cluster in clusters(merger, rules, buyers) {
      start = Trial.as_agreed(cluster, rules, merger)
      full = find_smallest(start, start, buyers, 1_000_000, least)
      expect full.is_final
      total = total.plus(if full.best is some(best) { Score.of(best) } else { Score { faults: 1 } })
    }

    ranks = talks.remedies(world, named).map(((takings, stores)) => {
      (0, if least is :sales { Money(takings) } else { Money(0) }, stores)
    })

    expect (seed, if total.faults == 0 { least.rank(total) } else { none }) == (seed, ranks.min())
  }
}
