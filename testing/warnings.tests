// A slow, obvious model of the warnings on gaps in a study. It calls none of the program.
import ./model { Buyer, World }

// Returns the lines that a summary should end with.
pub fn expected_warnings(world: World, buyers: [Buyer]) -> List<Text> {
  var idle = List<Text>(), involved = List<Text>(), others = List<Text>()
  for at, shop in world.shops {
    if shop.takings == 0 { idle.push("s{at}") }
    if world.has_times(at) { continue }
    is_buyers = buyers.any(buyer => world.owner_of(buyer) == world.owner_before(at))
    if world.is_merging(at) or is_buyers { involved.push("s{at}") } else { others.push("s{at}") }
  }

  var lines = count_and_ten("Stores with no sales", idle)
  if not involved.is_empty() {
    lines.push(
      "No travel times were given for these, so each was taken to stand alone: {involved.join(", ")}."
    )
  }

  pairs = world.untimed_pairs().map(((a, b)) => "s{a} and s{b}")
  lines
    + count_and_ten("Other stores with no travel times", others)
    + count_and_ten("Pairs in one town with no travel time", pairs)
}

fn count_and_ten(title: Str, names: [Text]) -> List<Text> {
  if names.is_empty() {
    []
  } else {
    ["{title}: {names.size} ({names.first_items(10).join(", ")})."]
  }
}
