// Small worlds, and a slow, obvious model of the rules in SPEC.md and NOTES.md. The model works on
// the world's own numbers, and imports none of the library. worlds.tests draws worlds, and
// setup.tests hands them to the library.

// Acorn and Birch merge.
pub type Chain = acorn | birch | twig | oak | cedar | cone | damson | elder

// A buyer stands for its ultimate owner, and the newcomer has no stores.
pub table Buyer | chain: Chain? {
  cone          | :cone
  damson        | :damson
  elder         | :elder
  newcomer      | none
}

type Outsider = Chain where it is :cedar | :damson | :elder
type Party = Chain where it is :acorn | :birch

// Who owns whom. The longest line is Twig, Cone, Cedar and Elder, and no buyer can end up with a
// merging owner.
pub data Tree {
  twig_parent: Chain? = :birch,  // If that's Twig itself, it has none.
  cone_parent: Outsider? = :cedar,
  oak_owns: Party? = none,
  elder_owns_cedar: Bool = false,
}

pub fn Tree.parent(self, chain: Chain) -> Chain? {
  match chain {
    :acorn | :birch => if @oak_owns == chain { :oak } else { none }
    :twig => if @twig_parent == :twig { none } else { @twig_parent }
    :cone => @cone_parent
    :cedar => if @elder_owns_cedar { :elder } else { none }
    :oak | :damson | :elder => none
  }
}

fn Tree.top(self, chain: Chain) -> Chain { @top(@parent(chain) else return chain) }

pub fn Tree.is_merging(self, chain: Chain) -> Bool {
  @top(chain) == @top(:acorn) or @top(chain) == @top(:birch)
}

pub type Small = Int where 0 <= it <= 6

// Towns don't change any market. Two of these are one town, spelled in different ways.
pub table Town | spelling: Str  | number: Int {
  ashby        | "Åshby"        | 0
  ashby_again  | "a\u{30a}SHBY" | 0
  orby         | "Ørby"         | 1
}

// The stores stand along one road, a minute for each step, and going up it takes one more if
// `uphill`. If bit n of `missing_rows` is set, no time is given from this shop to shop n.
pub data Shop {
  chain: Chain,
  takings: Small,
  place: Small,
  sold_to: Buyer? = none,
  missing_rows: u16 = 0,
  town: Town = :ashby,
}

// The thresholds, in merger.json's units. They're round, so that small markets often land on one.
pub type MaxShare = Int where it is 40 | 50 | 60 | 70 | 80 | 90 | 100
pub type MinRivals = Int where 0 <= it <= 3
pub type MaxHhi = Int where it is 3000 | 4000 | 5000 | 6000 | 7000 | 8000 | 9000
pub type MaxHhiChange = Int where it is 0 | 100 | 200 | 300 | 400 | 500 | 600

// The least share for a rival. Some are just above a seventh, a sixth or a third, which are shares
// that small markets often have, and that round up to them.
pub table RivalShare | hundredths: Int {
  nothing            | 0
  tenth              | 1000
  over_a_seventh     | 1429
  over_a_sixth       | 1667
  fifth              | 2000
  quarter            | 2500
  over_a_third       | 3334
  half               | 5000
}

// The model is slow, so larger studies are left to the scripts in test/.
pub type Shops = List<Shop> where it.size <= 14

pub data World {
  shops: Shops,
  tree: Tree = Tree {},
  uphill: Bool = false,
  limit: Small = 0,
  max_share: MaxShare = 40,
  min_rivals: MinRivals = 0,
  max_hhi: MaxHhi = 3000,
  max_hhi_change: MaxHhiChange = 0,
  rival_share: RivalShare = :nothing,
}

// The library refuses any other world.
pub type MergingWorld = World where it.idle_party() is none

// Returns the first merging owner that has no store with takings.
pub fn World.idle_party(self) -> Chain? {
  [@tree.top(:acorn), @tree.top(:birch)].first_where(owner => {
    not @shops.any(shop => shop.takings > 0 and @tree.top(shop.chain) == owner)
  })
}

// The row of travel.csv for this direction, if there is one.
pub fn World.row(self, from: Int, to: Int) -> Int? {
  if ((@shops[from].missing_rows >> to) & 1) == 1 { return none }
  steps = @shops[to].place - @shops[from].place
  steps.abs() + if @uphill and steps > 0 { 1 } else { 0 }
}

fn World.is_in_reach(self, from: Int, to: Int) -> Bool {
  from == to or ((@row(from, to) else @row(to, from)) is some(minutes) and minutes <= @limit)
}

pub fn World.is_merging(self, shop: Int) -> Bool { @tree.is_merging(@shops[shop].chain) }

pub fn World.owner_before(self, shop: Int) -> Str { @tree.top(@shops[shop].chain).name }

pub fn World.owner_of(self, buyer: Buyer) -> Str {
  @tree.top(buyer.chain else return buyer.name).name
}

pub fn World.buyer(self, shop: Int) -> Buyer? {
  if @is_merging(shop) { @shops[shop].sold_to } else { none }
}

pub fn World.merger_alone(self) -> World {
  World { ..self, shops: @shops.map(shop => Shop { ..shop, sold_to: none }) }
}

fn World.is_affected(self, center: Int) -> Bool {
  @is_merging(center)
    or @members(center)
      .any(shop => @buyer(shop) is some(buyer) and @owner_of(buyer) == @owner_before(center))
    or @merger_alone().has_overlap(center)
    or @has_overlap(center)
}

fn World.has_overlap(self, center: Int) -> Bool {
  members = @members(center)
  members.any(a => members.any(b => @are_combined(a, b)))
}

fn World.are_combined(self, a: Int, b: Int) -> Bool {
  @shops[a].takings > 0
    and @shops[b].takings > 0
    and @owner_before(a) != @owner_before(b)
    and @owner_after(a) == @owner_after(b)
}

fn World.owner_after(self, shop: Int) -> Str {
  if @buyer(shop) is some(buyer) { return @owner_of(buyer) }
  if @is_merging(shop) { "merged" } else { @owner_before(shop) }
}

pub fn World.members(self, center: Int) -> List<Int> {
  List.filled_by(@shops.size, shop => shop).filter(shop => @is_in_reach(center, shop))
}

fn World.is_flagged(self, center: Int) -> Bool {
  trading = @members(center).filter(shop => @shops[shop].takings > 0)
  total = trading.sum(shop => Int(@shops[shop].takings))

  // An owner's squared takings are the sum of the products over all pairs of its stores.
  var before = 0, after = 0
  for a in trading {
    held = trading.filter(b => @owner_after(b) == @owner_after(a))
    for b in trading {
      product = @shops[a].takings * @shops[b].takings
      if @owner_before(a) == @owner_before(b) { before += product }
      if held.has(b) { after += product }
    }

    if held.any(b => @owner_before(b) != @owner_before(a)) {
      if 100 * held.sum(b => Int(@shops[b].takings)) > @max_share * total { return true }
      if @rivals(trading, a) < @min_rivals { return true }
    }
  }

  10_000 * after > @max_hhi * total * total
    and 10_000 * (after - before) > @max_hhi_change * total * total
}

// Counts the owners of the `trading` shops, other than `shop`'s, that have enough of their takings.
fn World.rivals(self, trading: [Int], shop: Int) -> Int {
  total = trading.sum(other => Int(@shops[other].takings))
  Set.of(trading.map(other => @owner_after(other))).count(owner => {
    held = trading.filter(b => @owner_after(b) == owner).sum(b => Int(@shops[b].takings))
    owner != @owner_after(shop) and 10_000 * held >= @rival_share.hundredths * total
  })
}

// Returns each affected store, and whether its area is flagged.
pub fn World.screen(self) -> List<(Int, Bool)> {
  List
    .filled_by(@shops.size, shop => shop)
    .filter(shop => @is_affected(shop))
    .map(shop => (shop, @is_flagged(shop)))
}

pub fn World.passes(self) -> Bool {
  for shop in 0..@shops.size {
    if @is_flagged(shop) { return false }
  }

  true
}

// Returns the pairs in one town that the deal combines, and that have no time either way.
pub fn World.untimed_pairs(self) -> List<(Int, Int)> {
  var pairs = List<(Int, Int)>()
  for a in 0..@shops.size {
    for b in a + 1..@shops.size {
      if @shops[a].town.number != @shops[b].town.number or not @are_combined(a, b) { continue }
      if @row(a, b) is none and @row(b, a) is none { pairs.push((a, b)) }
    }
  }

  pairs
}

// Whether a time is given between this shop and any other, either way.
pub fn World.has_times(self, shop: Int) -> Bool {
  List
    .filled_by(@shops.size, other => other)
    .any(other => other != shop and (@row(shop, other) else @row(other, shop)) is not none)
}

// Tries every set of sales, from the smallest up, and returns the size of the first that passes.
pub fn World.fewest_to_sell(self, buyers: [Buyer]) -> Int? {
  List.filled_by(@shops.size + 1, count => count).first_where(count => @can_pass(buyers, count, 0))
}

// Whether it passes with exactly `count` more shops sold, from `first` on.
fn World.can_pass(self, buyers: [Buyer], count: Int, first: Int) -> Bool {
  if count == 0 { return @passes() }
  for shop in first..@shops.size {
    if not @is_merging(shop) { continue }
    for buyer in buyers {
      var next = copy self
      next.shops[shop].sold_to = buyer
      if next.can_pass(buyers, count - 1, shop + 1) { return true }
    }
  }

  false
}
