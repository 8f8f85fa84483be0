// The library example from README.md. Keep the two alike.
import merger_screen/deal { Deal }
import merger_screen/owners { Company, Owners }
import merger_screen/region { Region }
import merger_screen/remedy { review }
import merger_screen/screening { Rules, screen }
import merger_screen/search { find_remedy }
import merger_screen/thresholds { Bands, Thresholds }

test "the README's example" {
  var region = Region(Owners(["Acorn", "Birch", "Cedar"].map(name => Company { name })))
  region.add_store("A1", "Ashby", "Acorn", 30)
  region.add_store("B1", "Ashby", "Birch", 20)
  region.add_travel_time(region.find("A1"), region.find("B1"), 4)
  rules = Rules {
    travel_limit: 10,
    thresholds: Thresholds { max_share: 35, min_rivals: 2, max_hhi: 1800, max_hhi_change: 100 },
    bands: Bands { small: 100, moderate: 250 },
  }

  var deal = Deal.merger(region, "Acorn", "Birch")
  expect screen(deal, rules).count(area => area.is_flagged()) == 2

  cedar = region.owners.find("Cedar")
  expect find_remedy(deal, rules, [cedar]).outcome == :fewest

  deal.add_term(:keep(region.find("A1")))
  deal.add_term(:max_buyers(1))
  expect find_remedy(deal, rules, [cedar], least: :sales).outcome == :fewest

  deal.sell(region.find("B1"), cedar)
  expect review(deal, rules).passes
}
