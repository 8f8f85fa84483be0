import ./fixtures { example_files }
import ./inputs { read_sales, read_study }
import ./model { World }
import ./remedy { review }

test "only a merging owner's store is sold, once, and to an outsider" {
  study = read_study(example_files())
  region = study.region
  (b1, cedar) = (region.find("B1"), region.owners.find("Cedar"))
  var deal = study.merger
  expect deal.sell(region, region.find("D1"), cedar) fails :not_theirs_to_sell("D1")
  expect deal.sell(region, b1, region.owners.find("Birch Local")) fails :buyer_is_merging("Birch")
  expect deal.owner_after(region, b1) == region.owners.find("Acorn")

  deal.sell(region, b1, region.owners.find("Cedar Express"))
  expect deal.owner_after(region, b1) == cedar
  expect deal.sell(region, b1, region.owners.find("Fir")) fails :sold_twice("B1")
}

test "a merger is refused just if an owner has no sales, and the first such is named" (
  world: World,
) {
  if world.idle_party() is some(owner) {
    expect world.build() fails DealError.no_sales("{owner.name}")
  } else {
    _ = world.build()
  }
}

test "a buyer needs no stores, and may take all of one side's" {
  study = read_study(example_files())
  deal = read_sales(study, "sales.csv", "store,buyer\nB1,Newcomer\nB2,Newcomer\nB3,Newcomer\n")
  expect review(study.region, deal, study.rules).passes
}
