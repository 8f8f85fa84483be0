// Running totals for one market, so that the search can judge it again after a sale without going
// through its stores. A tally has to agree with `Thresholds.judge`, which gives the verdicts that
// are reported.
import ../concentration { sales_by_owner, sum_of_squares, ten_thousandths }
import ../deal { Deal }
import ../owners { OwnerId }
import ../region { Money, Sales, StoreId }
import ../screening { Rules, outlets_around }
import ../thresholds { Share, Thresholds }

// Which of the merging owners had a store before the deal.
pub type Side = first | second

fn side_of(deal: Deal, store: StoreId) -> Side {
  if deal.region.stores[store].owner == deal.first { :first } else { :second }
}

// A merging store changes hands, between the merged firm and a buyer or between two buyers.
pub data Transfer { side: Side, takings: Sales, from: OwnerId, to: OwnerId }

// Gives `store` to `buyer`, or to the merged firm if that's none.
pub fn Transfer.of(deal: Deal, store: StoreId, buyer: OwnerId?) -> Transfer {
  Transfer {
    side: side_of(deal, store),
    takings: deal.region.stores[store].sales,
    from: deal.owner_after(store),
    to: buyer else deal.first,
  }
}

// Some of one merging owner's stores.
data Portion { stores: Int = 0, takings: Money = 0 }

// What the merged firm or a buyer holds in the market, by who had it before the deal.
data Stake {
  owner: OwnerId,
  own: Money,
  of_first: Portion = Portion {},
  of_second: Portion = Portion {},
}

fn Stake.takings(self) -> Money { @own + @of_first.takings + @of_second.takings }

fn Stake.is_overlap(self) -> Bool {
  @takings() > max(@own, max(@of_first.takings, @of_second.takings))
}

fn Stake.add(edit self, side: Side, stores: Int, takings: Money) {
  edit portion = if side is :first { @of_first } else { @of_second }
  portion.stores += stores
  portion.takings += takings
}

// The thresholds in terms of one market's takings. No deal changes its total or its earlier HHI.
data Limits {
  most_takings: Money,     // For an owner with an overlap.
  least_for_rival: Money,  // This is never 0.
  min_rivals: Int,
  most_squares: i128,  // Above this, both the HHI and its rise are too high.
}

fn Limits.of(thresholds: Thresholds, total: Money, squares_before: i128) -> Limits {
  monopoly = i128(total.units) * total.units
  Limits {
    most_takings: part_of(total, thresholds.max_share, :floor),
    least_for_rival: max(part_of(total, thresholds.min_rival_share, :ceiling), 0.01),
    min_rivals: thresholds.min_rivals,
    most_squares: max(
      thresholds.max_hhi * monopoly / 10_000,
      squares_before + thresholds.max_hhi_change * monopoly / 10_000,
    ),
  }
}

fn part_of(total: Money, share: Share, rounding: Round) -> Money {
  Money.units(
    total.units.mul_div(share.units, 10_000, rounding) else panic("a part fits if its total does")
  )
}

fn Limits.rivals_in(self, takings: Money) -> Int {
  if takings >= @least_for_rival { 1 } else { 0 }
}

pub type Tally {
  limits: Limits,
  total: Money,
  squares_before: i128,
  outsiders: Frozen<Map<OwnerId, Money>>,  // The takings of the other owners' own stores.
  merged: Stake,
  buyers: List<Stake>,  // One for each buyer that takes a store here.
  squares: i128,        // The sum of all the owners' squared takings.
  large_owners: Int,    // How many of them have enough to be a rival.
}

pub fn Tally.new(deal: Deal, rules: Rules, center: StoreId) -> Tally {
  outlets = outlets_around(deal, center, rules.travel_limit)
  total: Money = outlets.sum(outlet => outlet.sales)
  holdings = sales_by_owner(outlets, :before)
  squares_before = sum_of_squares(holdings)
  limits = Limits.of(rules.thresholds, total, squares_before)

  // It starts without the merging stores, and then gives each to its owner after the deal.
  var outsiders = holdings
  outsiders.retain((owner, _) => not deal.is_party(owner))
  var tally = Tally {
    limits,
    total,
    squares_before,
    merged: Stake { owner: deal.first, own: 0 },
    buyers: [],
    squares: sum_of_squares(outsiders),
    large_owners: outsiders.values().sum(takings => limits.rivals_in(takings)),
    outsiders: Frozen.of(outsiders),
  }

  for outlet in outlets {
    if not deal.is_party(outlet.owner_before) { continue }
    tally.add(outlet.owner_after, side_of(deal, outlet.store), 1, outlet.sales)
  }

  tally
}

pub fn Tally.apply(edit self, transfer: Transfer) {
  @add(transfer.from, transfer.side, -1, -transfer.takings)
  @add(transfer.to, transfer.side, 1, transfer.takings)
}

// Returns what `look` finds after `transfer`, and leaves the tally as it was.
pub fn Tally.preview<T: Plain>(edit self, transfer: Transfer, look: fn(Tally) -> T) -> T {
  @apply(transfer)
  found = look(self)
  @apply(Transfer { ..transfer, from: transfer.to, to: transfer.from })
  found
}

fn Tally.add(edit self, owner: OwnerId, side: Side, stores: Int, takings: Money) {
  if owner == @merged.owner {
    @update_totals(@merged.takings(), takings)
    return @merged.add(side, stores, takings)
  }

  at = @buyers.find_where(stake => stake.owner == owner) else {
    @buyers.push(Stake { owner, own: @outsiders.get(owner) else 0 })
    @buyers.size - 1
  }

  @update_totals(@buyers[at].takings(), takings)
  edit stake = @buyers[at]
  stake.add(side, stores, takings)
  if stake.of_first.stores + stake.of_second.stores == 0 { _ = @buyers.swap_remove(at) }
}

// Records that an owner which had `was` now has `gain` more.
fn Tally.update_totals(edit self, was: Money, gain: Money) {
  now = was + gain
  @squares += i128(now.units) * now.units - i128(was.units) * was.units
  @large_owners += @limits.rivals_in(now) - @limits.rivals_in(was)
}

pub fn Tally.is_flagged(self) -> Bool {
  @squares > @limits.most_squares
    or @is_flagged_for(@merged)
    or @buyers.any(stake => @is_flagged_for(stake))
}

// Whether this owner has an overlap, with too large a share or too few rivals.
fn Tally.is_flagged_for(self, stake: Stake) -> Bool {
  rivals = @large_owners - @limits.rivals_in(stake.takings())
  stake.is_overlap() and (stake.takings() > @limits.most_takings or rivals < @limits.min_rivals)
}

// Whether the other owners break a threshold by themselves, however small the merged firm gets.
// Selling more stores can only add to what they hold.
pub fn Tally.is_past_clearing(self) -> Bool {
  merged = @merged.takings().units
  @squares - i128(merged) * merged > @limits.most_squares
    or @buyers.any(stake => stake.is_overlap() and stake.takings() > @limits.most_takings)
}

pub fn Tally.hhi_change(self) -> Int {
  if @total == 0 { return 0 }
  ten_thousandths(@squares - @squares_before, i128(@total.units) * @total.units)
}

// A guess at how far the area is from clear, by how many stores keep the merger's overlap alive.
pub fn Tally.stores_to_go(self) -> Int {
  if not @is_flagged() { return 0 }
  1 + min(@merged.of_first.stores, @merged.of_second.stores)
}
