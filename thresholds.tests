import ./region { Sales }
import ./testing/fixtures { market }

const lenient = Thresholds { max_share: 100, min_rivals: 0, max_hhi: 10_000, max_hhi_change: 0 }

// The merged share is 50%, 2 rivals remain, and the index goes from 2,600 to 3,800.
fn flags(thresholds: Thresholds) -> (Bool, Bool, Bool) {
  verdict = thresholds.judge(market([(30, 0, 0), (20, 1, 0), (30, 2, 2), (20, 3, 3)]))
  (verdict.share_too_high, verdict.too_few_rivals, verdict.too_concentrated)
}

test "a figure on its threshold passes, and one just past it doesn't" {
  expect flags(Thresholds { ..lenient, max_share: 50, min_rivals: 2, max_hhi: 3800 })
    == (false, false, false)
  expect flags(Thresholds { ..lenient, max_share: 49.99 }) == (true, false, false)
  expect flags(Thresholds { ..lenient, min_rivals: 3 }) == (false, true, false)
  expect flags(Thresholds { ..lenient, max_hhi: 3799 }) == (false, false, true)
}

test "a high HHI flags a market only with a large enough rise" {
  expect flags(Thresholds { ..lenient, max_hhi: 0, max_hhi_change: 1200 }) == (false, false, false)
  expect flags(Thresholds { ..lenient, max_hhi: 0, max_hhi_change: 1199 }) == (false, false, true)
}

test "a share that would round down to the threshold is flagged" {
  outlets = market([(25_000_000, 0, 0), (10_000_000.01, 1, 0), (64_999_999.99, 2, 2)])
  expect Thresholds { ..lenient, max_share: 35 }.judge(outlets).is_flagged()
}

test "a share that would round up to the least for a rival doesn't clear an area" {
  thresholds = Thresholds { ..lenient, min_rivals: 1, min_rival_share: 5 }
  expect thresholds.judge(market([(900, 0, 0), (50.01, 1, 0), (49.99, 2, 2)])).too_few_rivals
  expect not thresholds.judge(market([(900, 0, 0), (50, 1, 0), (50, 2, 2)])).is_flagged()
}

test "with no overlap, even the strictest thresholds flag nothing" (rows: [(u16, u8)], cut: u8) {
  // Owner 1 passes all its stores to a newcomer, and owner 2 passes some to another.
  outlets = market(rows.map(((takings, number)) => {
    owner = number % 4
    (
      Sales(takings),
      owner,
      if owner == 1 { 8 } else if owner == 2 and number < cut { 9 } else { owner },
    )
  }))

  strictest = Thresholds { max_share: 0, min_rivals: 99, max_hhi: 0, max_hhi_change: 0 }
  expect not strictest.judge(outlets).is_flagged()
}

test "each band takes in its upper edge" {
  bands = Bands { small: 100, moderate: 250 }
  expect [-5, 0, 1, 100, 101, 250, 251].map(change => bands.band(change))
    == [Band.no_rise, :no_rise, :small, :small, :moderate, :moderate, :large]
}
