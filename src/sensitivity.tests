import ./model { Small, World }

test "each limit gives the model's verdicts for that limit" (world: World, others: List<Small>) {
  (region, deal, rules) = world.build()
  sensitivity = vary_limit(region, deal, rules, others.map(limit => Minutes(limit)))

  limits = List
    .filled_by(7, limit => Small(limit))
    .filter(limit => limit == world.limit or others.has(limit))
  expect sensitivity.limits == limits.map(limit => Minutes(limit))
  for at, limit in limits {
    expect sensitivity.trends.map(trend => (Int(trend.center), trend.flagged[at]))
      == World { ..world, limit }.screen()
  }
}
