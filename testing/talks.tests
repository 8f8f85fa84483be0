// Terms for the model's worlds, and a slow, obvious model of what they mean. It imports none of the
// library.
import ./model { Buyer, World }

pub type MostBuyers = Int where it >= 1

// A row of the terms file, which names a shop by its position, or else the cap.
pub type Row = keep(Int) | sell(Int) | agree(Int, Buyer) | bar(Int, Buyer) | cap(MostBuyers)
pub data Talks { rows: List<Row> = [] }

fn taker(world: World, shop: Int) -> Text? {
  world.buyer(shop).map(buyer => "{world.owner_of(buyer)}")
}

fn Row.holds_in(self, world: World) -> Bool {
  match self {
    :keep(shop) => taker(world, shop) is none
    :sell(shop) => taker(world, shop) is not none
    :agree(shop, buyer) => taker(world, shop) == world.owner_of(buyer)
    :bar(shop, buyer) => taker(world, shop) != world.owner_of(buyer)
    :cap(most) => Set.of(
      List.filled_by(world.shops.size, shop => taker(world, shop)).filter_map(name => name)
    ).size <= most
  }
}

// Whether this row adds nothing to `other`, so that only one of them is reported.
fn Row.repeats(self, other: Row, world: World) -> Bool {
  match (self, other) {
    (:agree(a, x), :agree(b, y)) | (:bar(a, x), :bar(b, y)) =>
      a == b and world.owner_of(x) == world.owner_of(y)
    else => self == other
  }
}

pub fn Talks.agreed_buyer(self, shop: Int) -> Buyer? {
  for row in @rows {
    if row is :agree(sold, buyer) and sold == shop { return buyer }
  }

  none
}

// Returns the rows that the world's sales break, each once.
pub fn Talks.broken_in(self, world: World) -> List<Row> {
  var broken = List<Row>()
  for row in @rows {
    if row.holds_in(world) or broken.any(earlier => row.repeats(earlier, world)) { continue }
    if row is :sell(shop) and @agreed_buyer(shop) is not none { continue }
    broken.push(row)
  }

  broken
}

// Returns the world with the agreed sales, and no others.
pub fn Talks.agreed_in(self, world: World) -> World {
  var agreed = copy world
  for at, edit shop in agreed.shops { shop.sold_to = @agreed_buyer(at) }
  agreed
}

// Terms are sound if the agreed sales alone break nothing but a `sell`, of a store that isn't kept.
pub fn Talks.is_sound(self, world: World) -> Bool {
  @broken_in(@agreed_in(world)).all(row => row is :sell(shop) and not @rows.has(:keep(shop)))
}

// The takings of the shops that are sold, and how many they are.
pub fn sold_in(world: World) -> (Int, Int) {
  sold =
    List.filled_by(world.shops.size, shop => shop).filter(shop => world.buyer(shop) is not none)
  (sold.sum(shop => Int(world.shops[shop].takings)), sold.size)
}

// Tries every way to add sales to the agreed ones, and returns `sold_in` for each that passes.
pub fn Talks.remedies(self, world: World, buyers: [Buyer]) -> Set<(Int, Int)> {
  var trial = @agreed_in(world), found = Set<(Int, Int)>()
  @try_selling(edit trial, buyers, 0, edit found)
  found
}

fn Talks.try_selling(
  self,
  edit world: World,
  buyers: [Buyer],
  shop: Int,
  edit found: Set<(Int, Int)>,
) {
  if shop == world.shops.size {
    sold = sold_in(world)
    if not found.has(sold) and @rows.all(row => row.holds_in(world)) and world.passes() {
      _ = found.add(sold)
    }

    return
  }

  @try_selling(edit world, buyers, shop + 1, edit found)
  if not world.is_merging(shop) or @agreed_buyer(shop) is not none { return }
  for buyer in buyers {
    world.shops[shop].sold_to = buyer
    @try_selling(edit world, buyers, shop + 1, edit found)
  }

  world.shops[shop].sold_to = none
}
