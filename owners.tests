fn company(name: Str, parent: Str? = none) -> Company { Company { name, parent } }

test "a chain leads to its ultimate owner, in whatever order they're listed" {
  owners = Owners([
    company("Acorn Express", "Acorn"),
    company("Birch"),
    company("Acorn", "Oak Holdings"),
    company("Oak Holdings"),
  ])

  expect owners.name(owners.find(each("Acorn Express", "Acorn", "Oak Holdings"))) == "Oak Holdings"
  expect owners.find("Birch") != owners.find("Acorn")
}

test "case, outer spaces and how an accent was typed don't make another owner" {
  owners = Owners([company(" Marché ")])
  expect owners.name(owners.find(each("MARCHÉ", "marche\u{301}\u{a0}"))) == "Marché"
}

expect Owners([company("Acorn")]).find("Acron") fails :unknown("Acron")
expect Owners([company("Acorn", "Oak")]) fails :unknown("Oak")
expect Owners([company("Acorn"), company("ACORN")]) fails :listed_twice("ACORN")
expect Owners([company(" ")]) fails :blank_name
expect Owners([company("A", "A")]) fails :circular("A")
expect Owners([company("A", "B"), company("B", "C"), company("C", "B")]) fails :circular("A")

// Returns the company at the top, or none if the parents go round in a circle or leave the list.
fn top_of(parents: [Int?], start: Int) -> Int? {
  var at = start, seen = Set<Int>()
  while at < parents.size and seen.add(at) { at = parents[at] else return at }
  none
}

test "every way to give four companies parents is traced, or refused if a chain has no top" {
  choices: List<Int?> = [none, 0, 1, 2, 3, 4]
  for code in 0..choices.size.pow(4) {
    parents = List.filled_by(4, at => choices[code / choices.size.pow(at) % choices.size])
    companies = List.filled_by(4, at => Company {
      name: "chain {at}",
      parent: parents[at].map(parent => " CHAIN {parent}"),
    })

    tops = List.filled_by(4, at => top_of(parents, at))
    if tops.has(none) {
      expect Owners(companies) fails :circular(_) | :unknown(" CHAIN 4")
      continue
    }

    owners = Owners(companies)
    expect companies.map(listed => copy owners.name(owners.find(listed.name)))
      == tops.filter_map(top => top).map(top => "chain {top}")
  }
}

test "a chain of parents can be as long as the list" {
  owners = Owners(List.filled_by(200, at => Company {
    name: "{at}",
    parent: if at < 199 { "{at + 1}" } else { none },
  }))

  expect owners.name(owners.find("0")) == "199"
}
