import ./fixtures { market }
import ./region { max_total_sales }

test "a merger of shares of 30 and 20 adds 2 * 30 * 20 points" {
  expect measure(market([(30, 0, 0), (20, 1, 0), (30, 2, 2), (20, 3, 3)])) == Measures {
    overlap: Overlap { owner: OwnerId(0), share: 50, rivals: 2 },
    hhi_before: 2600,
    hhi_after: 3800,
    hhi_change: 1200,
  }
}

test "splitting an owner's sales among more stores changes nothing" {
  expect measure(market([(10, 0, 0), (5, 2, 2), (20, 1, 0), (20, 0, 0), (45, 2, 2)]))
    == measure(market([(30, 0, 0), (20, 1, 0), (50, 2, 2)]))
}

test "a store that only changes hands makes no overlap" {
  expect measure(market([(30, 1, 0), (30, 1, 0), (40, 2, 2)]))
    == Measures { overlap: none, hhi_before: 5200, hhi_after: 5200, hhi_change: 0 }
}

test "the largest overlap is reported, even if it's a buyer's" {
  measures = measure(market([(10, 0, 0), (10, 1, 0), (20, 1, 2), (60, 2, 2)]))
  expect measures.overlap == Overlap { owner: OwnerId(2), share: 80, rivals: 1 }
}

test "a store with no sales makes neither an overlap nor a rival" {
  expect measure(market([(10, 0, 0), (0, 1, 0)])).overlap is none
  expect measure(market([(10, 0, 0), (10, 1, 0), (0, 2, 2)])).overlap?.rivals == 0
  expect measure(market([(0, 0, 0), (0, 1, 0)]))
    == Measures { overlap: none, hhi_before: 0, hhi_after: 0, hhi_change: 0 }
}

test "one cent in the largest market still shows" {
  half = Sales(max_total_sales.div(2, :down))
  measures = measure(market([(half, 0, 0), (0.01, 1, 0), (half - 0.01, 2, 2)]))
  expect measures.overlap?.share == 50.01
  expect measures.hhi_after == 5001 and measures.hhi_change == 1
  expect measure(market([(half, 0, 0), (half, 1, 0)])).hhi_after == 10_000
}
