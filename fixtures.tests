// Short ways to build the markets and studies that tests need.
import ./concentration { Outlet }
import ./inputs { Files }
import ./owners { OwnerId }
import ./region { Sales, StoreId }

// Each row has a store's sales, and the numbers of its owners before and after the deal.
pub fn market(rows: [(Sales, u8, u8)]) -> List<Outlet> {
  var outlets = List<Outlet>()
  for at, (sales, before, after) in rows {
    outlets.push(Outlet {
      store: StoreId(at),
      sales,
      owner_before: OwnerId(before),
      owner_after: OwnerId(after),
    })
  }

  outlets
}

const example_owners: [u8] = embed "example/owners.csv"
const example_stores: [u8] = embed "example/stores.csv"
const example_travel: [u8] = embed "example/travel.csv"
const example_merger: [u8] = embed "example/merger.json"

pub fn example_files() -> Files {
  Files {
    owners: example_owners.utf8_lossy(),
    stores: example_stores.utf8_lossy(),
    travel: example_travel.utf8_lossy(),
    merger: example_merger.utf8_lossy(),
  }
}
