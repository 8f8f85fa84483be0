// Shares, competitors and concentration in one market, before and after a deal.
//
// Concentration is the Herfindahl-Hirschman index (HHI): the sum of the owners' squared percentage
// shares, which is 10,000 for a monopoly.
//
// Every figure is worked out exactly, and then rounded up to the precision of its threshold. A
// figure is then above its threshold exactly when the unrounded one is, which rounding to the
// nearest wouldn't give. The least share for a rival is a floor, so it's compared with the sales.
//
// In this module, sales are always takings, in money.

pub module

import ./owners { OwnerId }
import ./region { Money, Sales, StoreId }

pub type Percent = Decimal(2)
pub type Stage = before | after

// A store in a market, with its ultimate owner on either side of the deal.
pub data Outlet { store: StoreId, sales: Sales, owner_before: OwnerId, owner_after: OwnerId }

fn Outlet.owner(self, stage: Stage) -> OwnerId {
  match stage {
    :before => @owner_before
    :after => @owner_after
  }
}

// An owner that the deal gives stores of formerly separate competitors, with its share after the
// deal, and how many other owners are then large enough to count as its rivals.
pub data Overlap { owner: OwnerId, share: Percent, rivals: Int }

// If the deal makes several overlaps in the market, `overlap` is the one with the largest share.
pub data Measures { overlap: Overlap?, hhi_before: Int, hhi_after: Int, hhi_change: Int }

// The spec functions count sales in hundredths, as `units` does.
pub spec fn total_of(outlets: [Outlet]) -> Int { outlets.sum(outlet => outlet.sales.units) }

pub spec fn held_by(outlets: [Outlet], stage: Stage, owner: OwnerId) -> Int {
  outlets.sum(outlet => {
    holder = if stage is :before { outlet.owner_before } else { outlet.owner_after }
    if holder == owner { outlet.sales.units } else { 0 }
  })
}

pub spec fn has_overlap(outlets: [Outlet], owner: OwnerId) -> Bool {
  any a in outlets {
    any b in outlets {
      a.sales > 0
        and b.sales > 0
        and a.owner_before != b.owner_before
        and a.owner_after == owner
        and b.owner_after == owner
    }
  }
}

pub spec fn has_any_overlap(outlets: [Outlet]) -> Bool {
  any owner: OwnerId { has_overlap(outlets, owner) }
}

// How many owners besides `owner` have sales after the deal, and at least `min_share` of the total.
pub spec fn rivals_of(outlets: [Outlet], owner: OwnerId, min_share: Percent) -> Int {
  others_with(sales_by_owner(outlets, :after), owner, min_share.units * total_of(outlets))
}

// `floor` is in ten-thousandths of a unit of sales, so that it needs no rounding.
spec fn others_with(holdings: Map<OwnerId, Money>, owner: OwnerId, floor: Int) -> Int {
  holdings.entry_list().count(other => other.key != owner and 10_000 * other.value.units >= floor)
}

pub spec fn squares_of(holdings: Map<OwnerId, Money>) -> Int {
  holdings.values().sum(sales => sales.units * sales.units)
}

// The sum of the owners' squared sales, built up one store at a time.
spec fn squares_held(outlets: [Outlet], stage: Stage) -> Int {
  last = outlets.last() else return 0
  rest = outlets[..outlets.size - 1]
  held = held_by(rest, stage, last.owner(stage))
  squares_held(rest, stage) - held * held + (held + last.sales.units) * (held + last.sales.units)
}

// Only an overlap can raise concentration.
pub proof fn no_rise_without_overlap(outlets: [Outlet]) {
  claim has_any_overlap(outlets) or squares_held(outlets, :after) <= squares_held(outlets, :before)

  if outlets.last() is some(last) and not has_any_overlap(outlets) {
    rest = outlets[..outlets.size - 1]
    no_rise_without_overlap(rest)
    if last.sales > 0 {
      prove not has_overlap(outlets, last.owner_after)

      // Whatever its new owner holds here belonged to its old owner too.
      prove held_by(rest, :after, last.owner_after) <= held_by(rest, :before, last.owner_before)
    }
  }
}

// Whether `rounded` is `numerator / denominator`, rounded up.
pub spec fn is_rounded_up(rounded: Int, numerator: Int, denominator: Int) -> Bool {
  (rounded - 1) * denominator < numerator <= rounded * denominator
}

// Returns the competitors in a market, which are the owners with any sales there.
pub fn sales_by_owner(outlets: [Outlet], stage: Stage) -> Map<OwnerId, Money> {
  // An owner is one competitor, with the sales of all of its stores.
  claim every owner: OwnerId {
    if result.get(owner) is some(sales) {
      sales > 0 and sales.units == held_by(outlets, stage, owner)
    } else {
      held_by(outlets, stage, owner) == 0
    }
  }

  // No sales are lost or counted twice.
  claim result.values().sum(sales => sales.units) == total_of(outlets)

  claim squares_of(result) == squares_held(outlets, stage)

  var holdings = Map<OwnerId, Money>()
  for at, outlet in outlets {
    invariant holdings.values().sum(sales => sales.units) == total_of(outlets[..at])
    invariant every _, sales in holdings { sales > 0 }
    invariant squares_of(holdings) == squares_held(outlets[..at], stage)
    invariant every owner: OwnerId {
      (holdings.get(owner) else 0).units == held_by(outlets[..at], stage, owner)
    }

    spec held = held_by(outlets[..at], stage, outlet.owner(stage))
    prove squares_held(outlets[..at + 1], stage)
      == squares_held(outlets[..at], stage)
        - held * held
        + (held + outlet.sales.units) * (held + outlet.sales.units)
    if outlet.sales > 0 {
      spec former = holdings
      holdings.get_or_insert(outlet.owner(stage), 0) += outlet.sales
      spec now = holdings[outlet.owner(stage)].units
      spec was = (former.get(outlet.owner(stage)) else 0).units
      prove squares_of(holdings) == squares_of(former) - was * was + now * now
      prove was == held and now == held + outlet.sales.units
    }
  }

  holdings
}

pub fn share_of(sales: Money, total: Money) -> Percent {
  require total > 0
  claim is_rounded_up(result.units, 10_000 * sales.units, total.units)

  Percent.units(ten_thousandths(sales.units, total.units))
}

// This can't go by `share_of`, since rounding up would make a rival of an owner that's just short.
pub fn is_too_small(sales: Money, total: Money, min_rival_share: Percent) -> Bool {
  claim result == (10_000 * sales.units < min_rival_share.units * total.units)

  10_000 * i128(sales.units) < i128(min_rival_share.units) * total.units
}

// A market with no sales has no competitors, and its concentration is given as 0.
pub fn measure(outlets: [Outlet], min_rival_share: Percent = 0) -> Measures {
  spec whole = total_of(outlets)
  spec squares_before = squares_of(sales_by_owner(outlets, :before))
  spec squares_after = squares_of(sales_by_owner(outlets, :after))
  claim if whole > 0 {
    is_rounded_up(result.hhi_before, 10_000 * squares_before, whole * whole)
      and is_rounded_up(result.hhi_after, 10_000 * squares_after, whole * whole)
      and is_rounded_up(result.hhi_change, 10_000 * (squares_after - squares_before), whole * whole)
  } else {
    result.hhi_before == 0 and result.hhi_after == 0 and result.hhi_change == 0
  }

  claim if result.overlap is some(overlap) {
    has_overlap(outlets, overlap.owner)
      and is_rounded_up(
        overlap.share.units,
        10_000 * held_by(outlets, :after, overlap.owner),
        whole,
      )
      and overlap.rivals == rivals_of(outlets, overlap.owner, min_rival_share)
  }

  // With no least share, every other owner with sales is a rival.
  claim if min_rival_share == 0 and result.overlap is some(overlap) {
    overlap.rivals == sales_by_owner(outlets, :after).size - 1
  }

  // No overlap is missed, and none has a larger share or fewer rivals than the one that's reported.
  claim every owner: OwnerId {
    if has_overlap(outlets, owner) {
      result.overlap is some(overlap)
        and 10_000 * held_by(outlets, :after, owner) <= overlap.share.units * whole
        and rivals_of(outlets, owner, min_rival_share) >= overlap.rivals
    }
  }

  total: Money = outlets.sum(outlet => outlet.sales)
  if total == 0 {
    return Measures { overlap: none, hhi_before: 0, hhi_after: 0, hhi_change: 0 }
  }

  holdings = sales_by_owner(outlets, :after)
  before = sum_of_squares(sales_by_owner(outlets, :before))
  after = sum_of_squares(holdings)
  monopoly = i128(total.units) * total.units

  Measures {
    overlap: largest_overlap(outlets, holdings).map(owner => Overlap {
      owner,
      share: share_of(holdings[owner], total),
      rivals: count_rivals(holdings, owner, total, min_rival_share),
    }),
    hhi_before: ten_thousandths(before, monopoly),
    hhi_after: ten_thousandths(after, monopoly),
    hhi_change: ten_thousandths(after - before, monopoly),
  }
}

fn count_rivals(
  holdings: Map<OwnerId, Money>,
  owner: OwnerId,
  total: Money,
  min_share: Percent,
) -> Int {
  proved require holdings.has(owner), every _, sales in holdings { sales > 0 }

  spec floor = min_share.units * total.units
  claim result == others_with(holdings, owner, floor)
  claim if min_share == 0 { result == holdings.size - 1 }

  // A smaller owner has as many rivals, or more.
  claim every other, sales in holdings {
    if sales <= holdings[owner] { others_with(holdings, other, floor) >= result }
  }

  holdings.count((other, sales) => other != owner and not is_too_small(sales, total, min_share))
}

pub fn is_overlapping(outlets: [Outlet]) -> Bool {
  claim result == has_any_overlap(outlets)

  // For each owner after the deal, the one that its stores so far came from.
  var sources = Map<OwnerId, OwnerId>()
  for at, outlet in outlets {
    invariant every done in outlets[..at] {
      done.sales == 0 or sources.get(done.owner_after) == done.owner_before
    }

    invariant every owner, source in sources {
      any done in outlets[..at] {
        done.sales > 0 and done.owner_after == owner and done.owner_before == source
      }
    }

    if outlet.sales == 0 { continue }
    source = sources.get_or_insert(outlet.owner_after, outlet.owner_before)
    if source != outlet.owner_before { return true }
  }

  false
}

fn largest_overlap(outlets: [Outlet], holdings: Map<OwnerId, Money>) -> OwnerId? {
  proved require every outlet in outlets { outlet.sales == 0 or holdings.has(outlet.owner_after) }
  claim if result is some(largest) { has_overlap(outlets, largest) }
  claim every owner: OwnerId {
    if has_overlap(outlets, owner) {
      result is some(largest) and holdings[owner] <= holdings[largest]
    }
  }

  // Of two stores that are brought together, at least one has changed hands.
  var largest: OwnerId? = none
  for at, outlet in outlets {
    invariant if largest is some(owner) { has_overlap(outlets, owner) }
    invariant every done in outlets[..at] {
      if done.sales > 0
          and done.owner_before != done.owner_after
          and outlets.any(other => joins_a_competitor(done, other)) {
        largest is some(owner) and holdings[done.owner_after] <= holdings[owner]
      }
    }

    if outlet.sales == 0 or outlet.owner_before == outlet.owner_after { continue }
    if largest is some(owner) and holdings[owner] >= holdings[outlet.owner_after] { continue }
    if outlets.any(other => joins_a_competitor(outlet, other)) { largest = outlet.owner_after }
  }

  largest
}

fn joins_a_competitor(outlet: Outlet, other: Outlet) -> Bool {
  other.sales > 0
    and other.owner_after == outlet.owner_after
    and other.owner_before != outlet.owner_before
}

internal fn sum_of_squares(holdings: Map<OwnerId, Money>) -> i128 {
  claim result == squares_of(holdings)

  holdings.values().sum(sales => i128(sales.units) * sales.units)
}

internal fn ten_thousandths(part: i128, whole: i128) -> Int {
  require whole > 0
  claim is_rounded_up(result, 10_000 * part, whole)

  Int((10_000 * part).div_round(whole, :ceiling) else never)
}
