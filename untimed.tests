import random
import ./testing/model { Buyer, MergingWorld, Town, World }
import ./testing/setup { Setup }
import ./testing/worlds { search_case }

fn check_pairs(world: World, most_listed: Size) {
  setup = Setup(world)
  expected = world.untimed_pairs()
  pairs = untimed_pairs(setup.deal(), most_listed)
  expect pairs.count == expected.size
  expect pairs.first.map(((a, b)) => (Int(a), Int(b))) == expected.first_items(most_listed)
}

test "the pairs with no travel time are those that trying every pair finds" (
  world: MergingWorld,
  most_listed: u8,
) {
  check_pairs(world, most_listed)
}

test "the pairs with no travel time are the model's in crowded towns, where most times are missing" {
  var longest = 0
  for seed in 0..1000 {
    var rng = random.new(u32(seed)), world = search_case(u32(seed)).0
    for edit shop in world.shops {
      shop.missing_rows |= u16(rng.below(1 << 16))
      shop.sold_to = Buyer.all.get(rng.below(12))
      shop.town = if seed % 2 == 0 { :ashby } else { Town.all[rng.below(Town.all.size)] }
    }

    check_pairs(world, Size(rng.below(20)))
    longest = max(longest, world.untimed_pairs().size)
  }

  expect longest > 10
}
