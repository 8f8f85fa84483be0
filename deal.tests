import ./inputs { Study, read_sales, read_study }
import ./owners { Company, Owners }
import ./remedy { review }
import ./screening { screen }
import ./search { find_remedy }
import ./sensitivity { vary_limit }
import ./testing/fixtures { example_files }
import ./testing/model { World }
import ./testing/setup { Setup }

test "only a merging owner's store is sold, once, and to an outsider" {
  study = read_study(example_files())
  region = study.region
  (b1, cedar) = (region.find("B1"), region.owners.find("Cedar"))
  var deal = study.merger()
  expect deal.sell(region.find("D1"), cedar) fails :not_theirs_to_sell("D1")
  expect deal.sell(b1, region.owners.find("Birch Local")) fails :buyer_is_merging("Birch")
  expect deal.owner_after(b1) == region.owners.find("Acorn")

  deal.sell(b1, region.owners.find("Cedar Express"))
  expect deal.owner_after(b1) == cedar
  expect deal.sell(b1, region.owners.find("Fir")) fails :sold_twice("B1")
}

test "a merger is refused just if an owner has no sales, and the first such is named" (
  world: World,
) {
  if world.idle_party() is some(owner) {
    expect Setup(world).deal() fails DealError.no_sales("{owner.name}")
  } else {
    _ = Setup(world).deal()
  }
}

test "a buyer needs no stores, and may take all of one side's" {
  study = read_study(example_files())
  deal = read_sales(study, "sales.csv", "store,buyer\nB1,Newcomer\nB2,Newcomer\nB3,Newcomer\n")
  expect review(deal, study.rules).passes
}

test "a deal adds up the takings of the stores that it sells" {
  study = read_study(example_files())
  expect study.merger().takings_sold() == 0
  expect read_sales(study, "sales.csv", "store,buyer\nA1,Fir\nB2,Cedar\n").takings_sold() == 34
}

// README.md's region, with its owners and its stores in these orders.
fn region_of(owners: [Str], stores: [Str]) -> Region {
  var region = Region(Owners(owners.map(name => Company { name })))
  for store in stores {
    if store == "A1" { region.add_store(store, "Ashby", "Acorn", 30) }
    if store == "B1" { region.add_store(store, "Ashby", "Birch", 20) }
  }

  region.add_travel_time(region.find("A1"), region.find("B1"), 4)
  region
}

// test/library_from_outside.sh checks that a deal can't be used with a region other than its own.
test "a deal is judged for the owners and stores that it named, in whatever order they're listed" {
  rules = read_study(example_files()).rules
  region = region_of(
    each(["Acorn", "Birch", "Cedar"], ["Cedar", "Acorn", "Birch"]),
    each(["A1", "B1"], ["B1", "A1"]),
  )

  cedar = region.owners.find("Cedar")
  var deal = Deal.merger(region, "Acorn", "Birch")
  expect screen(deal, rules).count(area => area.is_flagged()) == 2
  expect vary_limit(deal, rules, [5]).trends.count(trend => trend.is_always_flagged()) == 2
  expect not review(deal, rules).passes
  expect find_remedy(deal, rules, [cedar]).review.deal.buyers.size == 1

  deal.sell(region.find("B1"), cedar)
  outlets = review(deal, rules).rechecks[0].area.outlets
  expect outlets.filter(outlet => outlet.owner_after == cedar).map(outlet => outlet.sales) == [20]
}

test "a study that's given another region finds its merging owners there by name" {
  region = region_of(["Cedar", "Acorn", "Birch"], ["A1", "B1"])
  study = Study { ..read_study(example_files()), region }
  expect screen(study.merger(), study.rules).count(area => area.is_flagged()) == 2
}
