// Compares the command's tables, warnings and exit codes with the slow model, in generated studies.
import csv
import random
import server/scenarios { CommandResult, run_command, write_file }
import /testing/model { Buyer, MergingWorld, Town, World }
import /testing/setup { files_of, sold_stores_file }
import /testing/warnings { expected_warnings }
import /testing/worlds { drop_times, search_case }
import ../main { SaleRow, with_study }

data AreaRow is csv.Csv { store: Text, owner: Text, stores: Int, flags: Text?, effect: Text = "" }

// Runs a command, and compares its table of areas and its exit code with the model's.
fn check_areas(command: Str, world: World) {
  outcome = run_command("study {command} --all --csv")
  before = world.merger_alone().screen()
  areas = world.screen().sorted_by(((shop, _)) => world.shops[shop].town.number)
  rows = csv.decode<AreaRow>(outcome.stdout, ',', csv.RecordOptions { allow_missing: ["effect"] })
  expect rows.size == areas.size
  for at, (shop, is_flagged) in areas {
    row = rows[at]
    expect row.store == "s{shop}" and row.owner == world.owner_before(shop)
    expect row.stores == world.members(shop).size
    expect (row.flags is not none) == is_flagged
    if command == "screen" { continue }
    expect row.effect == match (before.has((shop, true)), is_flagged) {
      (false, false) => "stays_clear"
      (false, true) => "newly_flagged"
      (true, false) => "cleared"
      (true, true) => "still_flagged"
    }
  }

  expect outcome.exit_code == if world.passes() { 0 } else { 1 }
  buyers = List.filled_by(world.shops.size, shop => world.buyer(shop)).filter_map(buyer => buyer)
  check_warnings(outcome, world, buyers)
}

const verdict_openings: List<Text> = ["Areas ", "Towns ", "The ", "Stores sold"]

// After its verdict, a summary has the model's warnings, and nothing else.
fn check_warnings(outcome: CommandResult, world: World, buyers: [Buyer]) {
  lines = outcome.stderr.lines()
  verdict = lines.count(line => verdict_openings.any(opening => line.starts_with(opening)))
  expect lines[verdict..].join("\n") == expected_warnings(world, buyers).join("\n")
}

fn sold_as_in_table(table: Str, world: World) -> World {
  rows = csv.decode<SaleRow>(table, ',')
  var after = copy world
  for at, edit shop in after.shops {
    taker = rows.first_where(sale => sale.store == "s{at}").map(sale => sale.buyer)
    shop.sold_to = Buyer.all.first_where(buyer => taker == world.owner_of(buyer))
  }

  after
}

fn check_commands(world: World) {
  check_areas("screen", world.merger_alone())
  check_warnings(run_command("study sensitivity 3 --csv"), world.merger_alone(), [])
  write_file("sales.csv", sold_stores_file(world))
  check_areas("check sales.csv", world)
}

test "screen and check print the model's areas, from any study's files" (world: MergingWorld)
    with scenarios {
  with_study(files_of(world), () => check_commands(world))
}

test "in crowded studies, the areas, find's list and its exit code are the model's" with scenarios {
  (merger, buyers) = search_case(u32(each(0..60)))
  var world = copy merger
  for at, edit shop in world.shops {
    shop.sold_to = Buyer.all.get(at % 7)
    shop.town = Town.all[at % Town.all.size]
  }

  with_study(files_of(world), () => {
    check_commands(world)
    if buyers.is_empty() { return }
    found = run_command("study find {buyers.map(buyer => buyer.name).join(" ")} --csv")
    write_file("sales.csv", found.stdout)
    expect run_command("study check sales.csv").exit_code == found.exit_code
    check_warnings(found, sold_as_in_table(found.stdout, world), buyers)
    if merger.fewest_to_sell(buyers) is some(fewest) {
      expect found.exit_code == 0 and found.stdout.lines().size == 1 + fewest
    } else {
      expect found.exit_code == 1 and found.stderr.contains("No sales to these buyers clear")
    }
  })
}

test "every summary has the model's warnings, whoever's stores have gaps in their data"
    with scenarios {
  seed = u32(each(100..160))
  (drawn, buyers) = search_case(seed)
  var world = copy drawn, rng = random.new(~seed)
  for at in 0..world.shops.size {
    world.shops[at].sold_to = Buyer.all.get(rng.below(12))
    if rng.below(3) == 0 { drop_times(edit world, at) }
    if rng.below(4) == 0 { world.shops[at].takings = 0 }
    if world.idle_party() is not none { world.shops[at].takings = drawn.shops[at].takings }
  }

  with_study(files_of(world), () => {
    check_commands(world)
    if buyers.is_empty() { return }
    found = run_command("study find {buyers.map(buyer => buyer.name).join(" ")} --csv")
    check_warnings(found, sold_as_in_table(found.stdout, world), buyers)
  })
}
