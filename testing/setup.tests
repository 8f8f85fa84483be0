// Hands a world to the library, as its own types or as files, and reads a deal back into one.
import ../concentration { Percent }
import ../deal { Deal }
import ../inputs { Files }
import ../owners { Company, OwnerId, Owners }
import ../region { Minutes, Region, Sales, StoreId }
import ../screening { Rules }
import ../terms { Term }
import ../thresholds { Bands, Share, Thresholds }
import ./model { Buyer, Chain, World }
import ./talks { Row, Talks }

// A world, with any buyers and terms, in the library's types. A deal borrows its region, so it's
// made when it's asked for.
pub data Setup {
  region: Region,
  rules: Rules,
  buyers: List<OwnerId>,  // One for each that was named, so an owner may be here twice.
  terms: List<Term>,
  sold: List<(StoreId, OwnerId)>,
}

pub fn Setup.new(world: World, buyers: [Buyer] = [], talks: Talks = Talks {}) -> Setup {
  region = region_of(world)
  var sold = List<(StoreId, OwnerId)>()
  for shop in 0..world.shops.size {
    if world.buyer(shop) is some(buyer) {
      sold.push((StoreId(shop), region.owners.find(buyer.name)))
    }
  }

  Setup {
    rules: rules_of(world),
    buyers: buyers.map(buyer => region.owners.find(buyer.name)),
    terms: talks.rows.map(row => term_of(row, region)),
    sold,
    region,
  }
}

// The merger with its terms, and no store sold.
pub fn Setup.merger(self) -> Deal {
  var deal = Deal.merger(@region, "acorn", "birch")
  for term in @terms { deal.add_term(term) }
  deal
}

// The same, after the stores that the world sells.
pub fn Setup.deal(self) -> Deal {
  var deal = @merger()
  for (store, buyer) in @sold { deal.sell(store, buyer) }
  deal
}

fn region_of(world: World) -> Region {
  var companies = Chain.all.map(chain => Company {
    name: chain.name,
    parent: world.tree.parent(chain).map(parent => parent.name),
  })

  companies.push(Company { name: "newcomer" })
  var region = Region(Owners(companies))
  for at, shop in world.shops {
    region.add_store("s{at}", shop.town.spelling, shop.chain.name, Sales(shop.takings))
  }

  for from in 0..world.shops.size {
    for to in 0..world.shops.size {
      region.add_travel_time(StoreId(from), StoreId(to), Minutes(world.row(from, to) else continue))
    }
  }

  region
}

fn rules_of(world: World) -> Rules {
  Rules {
    travel_limit: Minutes(world.limit),
    thresholds: Thresholds {
      max_share: Share(world.max_share),
      min_rivals: world.min_rivals,
      max_hhi: world.max_hhi,
      max_hhi_change: world.max_hhi_change,
      min_rival_share: min_rival_share(world),
    },
    bands: Bands { small: 100, moderate: 250 },
  }
}

fn min_rival_share(world: World) -> Share { Share(Percent.units(world.rival_share.hundredths)) }

pub fn term_of(row: Row, region: Region) -> Term {
  match row {
    :keep(shop) => :keep(StoreId(shop))
    :sell(shop) => :sell(StoreId(shop))
    :agree(shop, buyer) => :sell_to(StoreId(shop), region.owners.find(buyer.name))
    :bar(shop, buyer) => :bar(StoreId(shop), region.owners.find(buyer.name))
    :cap(most) => :max_buyers(most)
  }
}

// The same study as the analysts would supply it, with names in whatever case.
pub fn files_of(world: World) -> Files {
  var owners = "owner,parent\nnewcomer,\n", stores = "store,town,owner,sales\n"
  var travel = "from,to,minutes\n"
  for chain in Chain.all {
    owners.add(
      "{chain.name},{world.tree.parent(chain).map(parent => parent.name.upper_ascii()) else ""}\n"
    )
  }

  for from, shop in world.shops {
    stores.add("s{from},{shop.town.spelling},{shop.chain.name.upper_ascii()},{shop.takings}\n")
    for to in 0..world.shops.size {
      travel.add("S{from},s{to},{world.row(from, to) else continue}\n")
    }
  }

  merger = """
    \{
      "merging": ["Acorn", "Birch"],
      "travel_minutes": {world.limit},
      "thresholds": \{
        "max_share": {world.max_share},
        "min_rivals": {world.min_rivals},
        "min_rival_share": {min_rival_share(world)},
        "max_hhi": {world.max_hhi},
        "max_hhi_change": {world.max_hhi_change}
      },
      "bands": \{ "small": 100, "moderate": 250 }
    }
    """
  Files { owners, stores, travel, merger }
}

pub fn sold_stores_file(world: World) -> Text {
  var text = "store,buyer\n"
  for shop in 0..world.shops.size {
    text.add("s{shop},{(world.buyer(shop) else continue).name}\n")
  }

  text
}

// Returns `world` with the sales of one of the library's deals in place of its own.
pub fn sold_as_in_deal(world: World, deal: Deal) -> World {
  var after = world.merger_alone()
  for store, buyer in deal.buyers {
    after.shops[Int(store)].sold_to = Buyer.all.first_where(
      known => world.owner_of(known) == deal.region.owners.name(buyer)
    ) else panic("that's not a buyer")
  }

  after
}
