// The lines that end a summary, about gaps in a study that could hide an overlap.
import merger_screen/deal { Deal }
import merger_screen/owners { OwnerId }
import merger_screen/region { Region, StoreId }
import merger_screen/untimed { default_most_listed, untimed_pairs }

// Every summary but `market`'s ends with these.
pub fn of_study(deal: Deal, buyers: [OwnerId] = []) -> List<Text> {
  region = deal.region
  var no_takings = List<StoreId>()
  var untimed_involved = List<StoreId>(), untimed_others = List<StoreId>()
  for id: StoreId, store in region.stores {
    if store.sales == 0 { no_takings.push(id) }
    if region.has_travel_times(id) { continue }
    is_involved = deal.is_party(store.owner) or buyers.has(store.owner)
    if is_involved { untimed_involved.push(id) } else { untimed_others.push(id) }
  }

  counted_stores("Stores with no sales", region, no_takings)
    + standing_alone(region, untimed_involved)
    + counted_stores("Other stores with no travel times", region, untimed_others)
    + counted_pairs(deal)
}

pub fn of_market(region: Region, center: StoreId) -> List<Text> {
  if region.has_travel_times(center) { [] } else { standing_alone(region, [center]) }
}

// A store that was left out of the travel times looks harmless, so this names every one.
fn standing_alone(region: Region, stores: [StoreId]) -> List<Text> {
  if stores.is_empty() { return [] }
  names = stores.map(store => region.stores[store].name)
  ["No travel times were given for these, so each was taken to stand alone: {names.join(", ")}."]
}

// This names as many stores as `untimed_pairs` lists pairs.
fn counted_stores(title: Str, region: Region, stores: [StoreId]) -> List<Text> {
  first = stores.first_items(default_most_listed).map(store => region.stores[store].name)
  counted(title, stores.size, first)
}

// One row that was left out can clear a town, so say where that may have happened.
fn counted_pairs(deal: Deal) -> List<Text> {
  region = deal.region
  pairs = untimed_pairs(deal)
  first = pairs.first.map(((a, b)) => "{region.stores[a].name} and {region.stores[b].name}")
  counted("Pairs in one town with no travel time", pairs.count, first)
}

fn counted(title: Str, count: Int, first: [Text]) -> List<Text> {
  if count == 0 { [] } else { ["{title}: {count} ({first.join(", ")})."] }
}
