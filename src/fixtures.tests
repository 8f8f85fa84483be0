// Short ways to build the markets that tests need.
import ./concentration { Outlet }
import ./owners { OwnerId }
import ./region { Sales, StoreId }

// Each row has a store's sales, and the numbers of its owners before and after the deal.
pub fn market(rows: [(Sales, u8, u8)]) -> List<Outlet> {
  var outlets = List<Outlet>()
  for at, (sales, before, after) in rows {
    outlets.push(Outlet {
      store: StoreId(at),
      sales,
      owner_before: OwnerId(before),
      owner_after: OwnerId(after),
    })
  }

  outlets
}
