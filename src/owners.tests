fn company(name: Str, parent: Str? = none) -> Company { Company { name, parent } }

test "a chain leads to its ultimate owner, in whatever order they're listed" {
  owners = Owners([
    company("Acorn Express", "Acorn"),
    company("Birch"),
    company("Acorn", "Oak Holdings"),
    company("Oak Holdings"),
  ])

  expect owners.name(owners.find(each("Acorn Express", "Acorn", "Oak Holdings"))) == "Oak Holdings"
  expect owners.find("Birch") != owners.find("Acorn")
}

test "case, outer spaces and how an accent was typed don't make another owner" {
  owners = Owners([company(" Marché ")])
  expect owners.name(owners.find(each("MARCHÉ", "marche\u{301}\u{a0}"))) == "Marché"
}

expect Owners([company("Acorn")]).find("Acron") fails :unknown("Acron")
expect Owners([company("Acorn", "Oak")]) fails :unknown("Oak")
expect Owners([company("Acorn"), company("ACORN")]) fails :listed_twice("ACORN")
expect Owners([company(" ")]) fails :blank_name
expect Owners([company("A", "A")]) fails :circular("A")
expect Owners([company("A", "B"), company("B", "C"), company("C", "B")]) fails :circular("A")
