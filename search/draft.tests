import ../testing/setup { Setup }
import ../testing/worlds { search_case }
import ./cluster { clusters }

// Taking one sale back can make room at a buyer, or remove the reason for an earlier sale.
test "however many stores were sold, none that's left sold can be taken back" {
  for seed in 0..1000 {
    (world, named) = search_case(u32(seed))
    if named.is_empty() { continue }
    setup = Setup(world, named)
    (merger, rules, buyers) = (setup.merger(), setup.rules, setup.buyers)
    for cluster in clusters(merger, rules, buyers) {
      var trial = Trial(cluster, rules, merger)
      for store, _ in cluster.markets_of { trial.assign(store, buyers[Int(store) % buyers.size]) }
      flagged_before = copy trial.flagged
      take_back_needless_stores(edit trial)
      expect flagged_before.has_all(trial.flagged)

      for store, _ in trial.deal.buyers {
        var fewer = copy trial.deal
        fewer.cancel_sale(store)
        expect not trial.flagged.has_all(Trial(cluster, rules, fewer).flagged)
      }
    }
  }
}
