import ./fixtures { example_files }
import ./inputs { read_study }

test "only a merging owner's store is sold, once, and to an outsider" {
  study = read_study(example_files())
  region = study.region
  (b1, cedar) = (region.find("B1"), region.owners.find("Cedar"))
  var deal = study.merger
  expect deal.sell(region, region.find("D1"), cedar) fails :not_theirs_to_sell("D1")
  expect deal.sell(region, b1, region.owners.find("Birch Local")) fails :buyer_is_merging("Birch")
  expect deal.owner_after(region, b1) == region.owners.find("Acorn")

  deal.sell(region, b1, region.owners.find("Cedar Express"))
  expect deal.owner_after(region, b1) == cedar
  expect deal.sell(region, b1, region.owners.find("Fir")) fails :sold_twice("B1")
}
