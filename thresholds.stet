// The analysts' thresholds, and the verdict that they give on one market.

pub module

import json { Json }
import ./concentration { Measures, Outlet, Percent, has_any_overlap, has_overlap, held_by, measure }
import ./concentration { no_rise_without_overlap, rivals_of, sales_by_owner, squares_of, total_of }
import ./owners { OwnerId }

pub type Share = Percent where 0 <= it <= 100, "must be a percentage from 0 to 100"
pub type Points = Int where 0 <= it <= 10_000
pub type Rivals = Int where it >= 0

// Concentration is too high only if both the index and its rise are above their thresholds.
pub data Thresholds is Json {
  max_share: Share,
  min_rivals: Rivals,
  max_hhi: Points,
  max_hhi_change: Points,
  min_rival_share: Share = 0,  // An owner with less of a market doesn't count toward `min_rivals`.
}

// The largest rises in the index that count as small and as moderate.
pub data Bands is Json { small: Points, moderate: Points }
  where small <= moderate, "small can't be above moderate"

pub type Band = no_rise | small | moderate | large

// The band of a market's unrounded rise.
pub spec fn exact_band(outlets: [Outlet], bands: Bands) -> Band {
  monopoly = total_of(outlets) * total_of(outlets)
  rise = 10_000
    * (squares_of(sales_by_owner(outlets, :after)) - squares_of(sales_by_owner(outlets, :before)))
  if monopoly == 0 { return :no_rise }
  if rise > bands.moderate * monopoly { return :large }
  if rise > bands.small * monopoly { return :moderate }
  if rise > 0 { :small } else { :no_rise }
}

pub fn Bands.band(self, hhi_change: Int) -> Band {
  if hhi_change <= 0 { return :no_rise }
  if hhi_change <= @small { :small } else if hhi_change <= @moderate { :moderate } else { :large }
}

// A market's figures, and which thresholds they break.
pub data Verdict {
  measures: Measures,
  share_too_high: Bool,
  too_few_rivals: Bool,
  too_concentrated: Bool,
}

pub fn Verdict.is_flagged(self) -> Bool { @share_too_high or @too_few_rivals or @too_concentrated }

// These three state each threshold on the sales themselves, with no division and no rounding.
pub spec fn breaks_share(outlets: [Outlet], thresholds: Thresholds) -> Bool {
  any owner: OwnerId {
    has_overlap(outlets, owner)
      and 10_000 * held_by(outlets, :after, owner) > thresholds.max_share.units * total_of(outlets)
  }
}

pub spec fn breaks_rivals(outlets: [Outlet], thresholds: Thresholds) -> Bool {
  any owner: OwnerId {
    has_overlap(outlets, owner)
      and rivals_of(outlets, owner, thresholds.min_rival_share) < thresholds.min_rivals
  }
}

pub spec fn breaks_concentration(outlets: [Outlet], thresholds: Thresholds) -> Bool {
  monopoly = total_of(outlets) * total_of(outlets)
  before = squares_of(sales_by_owner(outlets, :before))
  after = squares_of(sales_by_owner(outlets, :after))
  monopoly > 0
    and 10_000 * after > thresholds.max_hhi * monopoly
    and 10_000 * (after - before) > thresholds.max_hhi_change * monopoly
}

pub spec fn breaks_any(outlets: [Outlet], thresholds: Thresholds) -> Bool {
  breaks_share(outlets, thresholds)
    or breaks_rivals(outlets, thresholds)
    or breaks_concentration(outlets, thresholds)
}

pub fn Thresholds.judge(self, outlets: [Outlet]) -> Verdict {
  claim result.measures == measure(outlets, @min_rival_share)
  claim result.share_too_high == breaks_share(outlets, self)
  claim result.too_few_rivals == breaks_rivals(outlets, self)
  claim result.too_concentrated == breaks_concentration(outlets, self)
  claim result.is_flagged() == breaks_any(outlets, self)

  measures = measure(outlets, @min_rival_share)
  Verdict {
    measures,
    share_too_high: measures.overlap is some(overlap) and overlap.share > @max_share,
    too_few_rivals: measures.overlap is some(overlap) and overlap.rivals < @min_rivals,
    too_concentrated: measures.hhi_after > @max_hhi and measures.hhi_change > @max_hhi_change,
  }
}

// So a screening can leave out the markets that have no overlap.
pub proof fn only_an_overlap_is_flagged(thresholds: Thresholds, outlets: [Outlet]) {
  claim if breaks_any(outlets, thresholds) { has_any_overlap(outlets) }

  no_rise_without_overlap(outlets)
}

// A deal that leaves shoppers one owner, where they had a choice, is never waved through.
pub proof fn a_new_monopoly_is_flagged(
  thresholds: Thresholds,
  outlets: [Outlet],
  a: Outlet,
  b: Outlet,
) {
  require thresholds.max_share < 100
  require outlets.has(a), outlets.has(b), a.sales > 0, b.sales > 0, a.owner_before != b.owner_before
  require every outlet in outlets { outlet.owner_after == a.owner_after }
  claim thresholds.judge(outlets).is_flagged()

  prove has_overlap(outlets, a.owner_after)
  prove held_by(outlets, :after, a.owner_after) == total_of(outlets)
}

// Asking more of a rival never clears an area, and changes only the count of rivals and its flag.
pub proof fn a_higher_rival_share_clears_nothing(
  thresholds: Thresholds,
  outlets: [Outlet],
  higher: Share,
) {
  require higher >= thresholds.min_rival_share

  spec was = thresholds.judge(outlets)
  spec now = Thresholds { ..thresholds, min_rival_share: higher }.judge(outlets)
  claim if was.is_flagged() { now.is_flagged() }
  claim now.share_too_high == was.share_too_high and now.too_concentrated == was.too_concentrated
  claim now.measures.overlap?.share == was.measures.overlap?.share
  claim now.measures.hhi_before == was.measures.hhi_before
    and now.measures.hhi_after == was.measures.hhi_after
    and now.measures.hhi_change == was.measures.hhi_change
}

// An area that's really down to two chains is never cleared by its kiosks, however many there are.
pub proof fn kiosks_never_clear_an_area(
  thresholds: Thresholds,
  outlets: [Outlet],
  merged: OwnerId,
  chain: OwnerId,
) {
  require thresholds.min_rivals >= 2, has_overlap(outlets, merged)
  require every kiosk: OwnerId {
    kiosk == merged
      or kiosk == chain
      or 10_000 * held_by(outlets, :after, kiosk)
        < thresholds.min_rival_share.units * total_of(outlets)
  }

  claim thresholds.judge(outlets).is_flagged()

  prove rivals_of(outlets, merged, thresholds.min_rival_share) <= 1
}
