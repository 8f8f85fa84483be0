import ./region { max_total_sales }
import ./testing/fixtures { market }

test "a merger of shares of 30 and 20 adds 2 * 30 * 20 points" {
  expect measure(market([(30, 0, 0), (20, 1, 0), (30, 2, 2), (20, 3, 3)])) == Measures {
    overlap: Overlap { owner: OwnerId(0), share: 50, rivals: 2 },
    hhi_before: 2600,
    hhi_after: 3800,
    hhi_change: 1200,
  }
}

test "splitting an owner's sales among more stores changes nothing" {
  expect measure(market([(10, 0, 0), (5, 2, 2), (20, 1, 0), (20, 0, 0), (45, 2, 2)]))
    == measure(market([(30, 0, 0), (20, 1, 0), (50, 2, 2)]))
}

test "a store that only changes hands makes no overlap" {
  expect measure(market([(30, 1, 0), (30, 1, 0), (40, 2, 2)]))
    == Measures { overlap: none, hhi_before: 5200, hhi_after: 5200, hhi_change: 0 }
}

test "the largest overlap is reported, even if it's a buyer's" {
  measures = measure(market([(10, 0, 0), (10, 1, 0), (20, 1, 2), (60, 2, 2)]))
  expect measures.overlap == Overlap { owner: OwnerId(2), share: 80, rivals: 1 }
}

test "a store with no sales makes neither an overlap nor a rival" {
  expect measure(market([(10, 0, 0), (0, 1, 0)])).overlap is none
  expect measure(market([(10, 0, 0), (10, 1, 0), (0, 2, 2)])).overlap?.rivals == 0
  expect measure(market([(0, 0, 0), (0, 1, 0)]))
    == Measures { overlap: none, hhi_before: 0, hhi_after: 0, hhi_change: 0 }
}

test "an owner is a rival if its stores together have at least the least share" {
  outlets = market([(30, 0, 0), (20, 1, 0), (45, 2, 2), (2, 3, 3), (3, 3, 3)])
  expect measure(outlets, min_rival_share: each<Percent>(0, 4, 5)).overlap?.rivals == 2
  expect measure(outlets, min_rival_share: each<Percent>(5.01, 45)).overlap?.rivals == 1
  expect measure(outlets, min_rival_share: each<Percent>(45.01, 100)).overlap?.rivals == 0
}

test "a buyer is a rival by what it has after the deal, and so is the merged firm" {
  outlets = market([(4, 0, 0), (90, 1, 2), (2, 2, 2), (2, 1, 3), (2, 3, 3)])
  expect measure(outlets, min_rival_share: 4).overlap
    == Overlap { owner: OwnerId(2), share: 92, rivals: 2 }
  expect measure(outlets, min_rival_share: 4.01).overlap?.rivals == 0
}

test "an owner that's too small to be a rival still has its overlap, and all of its own rivals" {
  outlets = market([(1, 0, 0), (1, 1, 0), (49, 2, 2), (49, 3, 3)])
  expect measure(outlets, min_rival_share: 5) == measure(outlets)
  expect measure(outlets, min_rival_share: 50).overlap
    == Overlap { owner: OwnerId(0), share: 2, rivals: 0 }
}

test "one cent in the largest market still shows in its share, HHI and rivals" {
  half = Sales(max_total_sales.div(2, :down))
  measures = measure(market([(half, 0, 0), (0.01, 1, 0), (half - 0.01, 2, 2)]))
  expect measures.overlap?.share == 50.01
  expect measures.hhi_after == 5001 and measures.hhi_change == 1
  expect measure(market([(half, 0, 0), (0.01, 1, 0), (half - 0.01, 2, 2)]), 50).overlap?.rivals == 0
  expect measure(market([(half, 0, 0), (half, 1, 0)])).hhi_after == 10_000
}
