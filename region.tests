import ./owners { Company }

fn three_stores() -> Region {
  var region = Region(Owners([Company { name: "Acorn" }]))
  for name in ["a", "b", "c"] { region.add_store(name, "Ashby", "Acorn", 100) }
  region
}

fn Region.link(edit self, from: Str, to: Str, minutes: Minutes) {
  @add_travel_time(@find(from), @find(to), minutes)
}

fn Region.around(self, center: Str, limit: Minutes) -> Text {
  @market(@find(center), limit).map(store => @stores[store].name).join(" ")
}

test "a market reaches up to the limit, and not on through another store" {
  var region = three_stores()
  region.link("a", "b", 10)
  region.link("b", "c", 1)
  expect region.around("a", 9.99) == "a"
  expect region.around("a", each<Minutes>(10, 60)) == "a b"
  expect region.around("b", 10) == "b a c"
}

test "each direction of a trip keeps its own time, whichever is given first" {
  var region = three_stores()
  is_outward_first = each(true, false)
  if is_outward_first { region.link("a", "b", 5) }
  region.link("b", "a", 15)
  if not is_outward_first { region.link("a", "b", 5) }
  expect region.around("a", 10) == "a b" and region.around("b", 10) == "b"
}

test "repeated times and times to oneself add no store twice" {
  var region = three_stores()
  for (from, to) in [("a", "b"), ("a", "b"), ("b", "a"), ("a", "a")] { region.link(from, to, 3) }
  expect region.around("a", 10) == "a b"
  expect region.link("a", "b", 4) fails :conflicting_times("a", "b")
}

test "a store that's refused isn't added" {
  var region = three_stores()
  expect region.add_store(" A", "Ashby", "Acorn", 1) fails RegionError.listed_twice(" A")
  expect region.add_store("", "Ashby", "Acorn", 1) fails RegionError.blank_name
  expect region.add_store("d", " ", "Acorn", 1) fails RegionError.blank_name
  expect region.add_store("d", "Ashby", "Acron", 1) fails :unknown("Acron")
  expect region.add_store("d", "Ashby", "Acorn", max_total_sales - 299.99) fails :too_much_in_sales
  expect region.find("d") fails :unknown_store("d")
  region.add_store("d", "Ashby", "Acorn", max_total_sales - 300)
  expect region.stores.size == 4
}

test "a store can't be added again under another spelling, town or owner" {
  var region = Region(Owners([Company { name: "Acorn" }, Company { name: "Birch" }]))
  region.add_store("\u{a0}Marché 1 ", "Ashby", "Acorn", 100)
  again = each("Marché 1", "MARCHÉ 1\t", "marche\u{301} 1", "\u{2003}Marché 1")
  expect region.add_store(again, "Brill", "Birch", 5) fails RegionError.listed_twice(again)
  expect region.stores.map(store => store.name) == ["Marché 1"]
  expect region.find(again) == StoreId(0)
}

test "a one-way time holds both ways, and a pair with no time is out of reach at any limit" {
  var region = three_stores()
  region.link("b", "a", 5)
  expect ["a", "b", "c"].map(center => region.around(center, 1_000_000)) == ["a b", "b a", "c"]
}

test "a time that was only taken from the way back is no conflict, and a refused one is dropped" {
  var region = three_stores()
  region.link("a", "b", 5)
  region.link("b", "a", 15)
  expect region.link("b", "a", 5) fails :conflicting_times("b", "a")
  expect region.around("a", 10) == "a b" and region.around("b", 10) == "b"
}
