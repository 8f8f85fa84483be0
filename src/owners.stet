// Who owns whom. Every name leads to its ultimate owner, and only ultimate owners have ids, so two
// chains with one parent can't be counted as two competitors.
import unicode

pub type OwnerId = index of Owners.names

// A company, and the one that owns it, if any.
pub data Company { name: Text, parent: Text? = none }

pub type Owners { names: List<Text>, by_key: Map<Text, OwnerId> }

pub type OwnerError = blank_name | listed_twice(Text) | unknown(Text) | circular(Text)

pub OwnerError is Shown {
  fn text(self) -> Text {
    match self {
      :blank_name => "an owner's name is blank"
      :listed_twice(name) => "the owner {name} is listed twice"
      :unknown(name) => "{name} isn't in the list of owners"
      :circular(name) => "the parents of {name} go round in a circle"
    }
  }
}

// A parent has to be among the companies too, in any position.
pub fn Owners.new(companies: [Company]) -> Owners {
  var listed = Map<Text, Company>()
  for company in companies {
    key = unicode.name_key(company.name)
    if key.is_empty() { fail OwnerError.blank_name }
    if listed.has(key) { fail OwnerError.listed_twice(company.name) }
    listed[key] = company
  }

  var owners = Owners { names: [], by_key: Map() }
  for key, company in listed {
    if company.parent is none {
      owners.names.push(unicode.trim(company.name))
      owners.by_key[key] = OwnerId.at(owners.names, owners.names.size - 1)
    }
  }

  for key, company in listed {
    owners.by_key[key] = owners.find(ultimate_owner(listed, company))
  }

  owners
}

fn ultimate_owner(listed: Map<Text, Company>, company: Company) -> Text {
  var current = company

  // Without a circle, a chain of parents can't be longer than the list.
  for _ in 0..listed.size {
    parent = current.parent else return current.name
    current = listed.get(unicode.name_key(parent)) else fail OwnerError.unknown(parent)
  }

  fail OwnerError.circular(company.name)
}

// Returns the ultimate owner of the company with this name. An unlisted name fails, since a
// misspelling would otherwise count as one more rival, or as a buyer with no stores.
pub fn Owners.find(self, name: Str) -> OwnerId {
  @by_key.get(unicode.name_key(name)) else fail OwnerError.unknown(name)
}

pub fn Owners.name(self, owner: OwnerId) -> Str { @names[owner] }
