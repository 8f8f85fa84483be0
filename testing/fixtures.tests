// Short ways to build the markets and studies that tests need.
import ../concentration { Outlet }
import ../inputs { Files }
import ../owners { OwnerId }
import ../region { Sales, StoreId }

// Each row has a store's takings, and the numbers of its owners before and after the deal.
pub fn market(rows: [(Sales, u8, u8)]) -> List<Outlet> {
  var outlets = List<Outlet>()
  for at, (takings, before, after) in rows {
    outlets.push(Outlet {
      store: StoreId(at),
      sales: takings,
      owner_before: OwnerId(before),
      owner_after: OwnerId(after),
    })
  }

  outlets
}

const example_owners: [u8] = embed "../example/owners.csv"
const example_stores: [u8] = embed "../example/stores.csv"
const example_travel: [u8] = embed "../example/travel.csv"
const example_merger: [u8] = embed "../example/merger.json"

pub fn example_files() -> Files {
  Files {
    owners: example_owners.utf8_lossy(),
    stores: example_stores.utf8_lossy(),
    travel: example_travel.utf8_lossy(),
    merger: example_merger.utf8_lossy(),
  }
}

// The example's owners and merger, with these rows of stores and travel times.
pub fn study_of(stores: [Str], times: [Str]) -> Files {
  Files {
    ..example_files(),
    stores: "store,town,owner,sales\n{stores.join("\n")}",
    travel: "from,to,minutes\n{times.join("\n")}",
  }
}

// Changes some text in whichever of the example's files have it.
pub fn renamed_example(from: Str, to: Str) -> Files {
  files = example_files()
  Files {
    owners: files.owners.replace(from, to),
    stores: files.stores.replace(from, to),
    travel: files.travel.replace(from, to),
    merger: files.merger.replace(from, to),
  }
}

// The example, where these stores take nothing.
pub fn no_takings_at(stores: [Str]) -> Files {
  files = example_files()
  rows = files.stores.lines().map(row => {
    if stores.has(row.cut(',').0) { "{row.cut_last(',').0},0" } else { "{row}" }
  })

  Files { ..files, stores: rows.join("\n") }
}

pub fn with_rival_share(files: Files, share: Str) -> Files {
  Files { ..files, merger: files.merger.replace(": 35", ": 35, \"min_rival_share\": {share}") }
}

// Returns the rows that put all of these stores 5 minutes apart.
pub fn close_together(stores: [Str]) -> Text {
  stores.flat_map(from => stores.map(to => "{from},{to},5")).join("\n")
}

// Each row has a store, its owner and its takings. The stores are in Ashby, and 5 minutes apart.
pub fn ashby(stores: [(Str, Str, Str)]) -> Files {
  rows = stores.map(((store, owner, takings)) => "{store},Ashby,{owner},{takings}")
  study_of([rows.join("\n")], [close_together(stores.map(row => row.0))])
}

// Acorn and Birch are out of each other's reach, and Cedar reaches both.
pub fn rival_halfway() -> Files {
  study_of(
    ["A1,Ashby,Acorn,45", "B1,Ashby,Birch,45", "C1,Ashby,Cedar,10"],
    ["A1,C1,6", "B1,C1,6", "A1,B1,12"],
  )
}
