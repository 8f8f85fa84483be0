// Who owns whom. Every name leads to its ultimate owner, and only ultimate owners have ids, so two
// chains with one parent can't be counted as two competitors.

pub module

import unicode

pub type OwnerId = index of Owners.names

// A company, and the one that owns it, if any.
pub data Company { name: Text, parent: Text? = none }

pub type Owners { names: List<Text>, by_key: Map<Text, OwnerId> }

// The ultimate owner of the company with this name, if it's listed.
pub spec fn Owners.owner_of(self, name: Str) -> OwnerId? { @by_key.get(unicode.name_key(name)) }

pub spec fn is_same_name(a: Str, b: Str) -> Bool { unicode.name_key(a) == unicode.name_key(b) }

pub type OwnerError = blank_name | listed_twice(Text) | unknown(Text) | circular(Text)

pub OwnerError is Shown {
  fn text(self) -> Text {
    match self {
      :blank_name => "an owner's name is blank"
      :listed_twice(name) => "the owner {name} is listed twice"
      :unknown(name) => "{name} isn't in the list of owners"
      :circular(name) => "the parents of {name} go round in a circle"
    }
  }
}

// A parent has to be among the companies too, in any position.
pub fn Owners.new(companies: [Company]) -> Owners fails OwnerError {
  // The listed companies have owners, and no other name does.
  claim if succeeds {
    every name: Text {
      (result.owner_of(name) is not none)
        == any company in companies { is_same_name(company.name, name) }
    }
  }

  // A company has the same owner as its parent, and so as all the others in its family.
  claim if succeeds {
    every company in companies {
      if company.parent is some(parent) { result.owner_of(company.name) == result.owner_of(parent) }
    }
  }

  // Separate families are never taken for one.
  claim if succeeds {
    every a in companies {
      every b in companies {
        if a.parent is none and b.parent is none and not is_same_name(a.name, b.name) {
          result.owner_of(a.name) != result.owner_of(b.name)
        }
      }
    }
  }

  // An owner goes by the name of the company at the top.
  claim if succeeds {
    every company in companies {
      if company.parent is none {
        result.owner_of(company.name) is some(owner)
          and result.name(owner) == unicode.trim(company.name)
      }
    }
  }

  listed = by_name(companies)
  tops = Owners.of_top_companies(listed)
  by_key = trace_owners(listed, tops)
  prove every company in companies {
    listed.get(unicode.name_key(company.name)) == company
      and (company.parent is not none
        or by_key.get(unicode.name_key(company.name)) == tops.owner_of(company.name))
  }

  Owners { names: tops.names, by_key }
}

// Returns the owner of every company, given those of the companies at the top.
fn trace_owners(listed: Map<Text, Company>, tops: Owners) -> Map<Text, OwnerId> {
  claim if succeeds {
    every key: Text { result.has(key) == listed.has(key) }
  }

  claim if succeeds {
    every key, company in listed {
      if company.parent is none { result.get(key) == tops.owner_of(company.name) }
    }
  }

  claim if succeeds {
    every key, company in listed {
      if company.parent is some(parent) {
        unicode.name_key(parent) returns _
          and result.get(key) == result.get(unicode.name_key(parent))
      }
    }
  }

  var by_key = Map<Text, OwnerId>()
  for key, company in listed { by_key[key] = tops.find(ultimate_owner(listed, company)) }

  // Each company has the owner at the top of its chain, and its parent's chain has the same top.
  prove every key, company in listed {
    tops.owner_of(ancestor(listed, company, listed.size).name) == by_key.get(key)
      and ancestor(listed, company, listed.size).parent is none
  }

  prove every key, company in listed {
    if company.parent is none { by_key.get(key) == tops.owner_of(company.name) }
  } by {
    stays_at_the_top(listed, company, listed.size)
  }

  prove every key, company in listed {
    if company.parent is some(parent) {
      if unicode.name_key(parent) returns parent_key { by_key.get(key) == by_key.get(parent_key) }
    }
  } by {
    shares_its_parents_top(listed, company, listed.size)
  }

  by_key
}

// Returns the companies by the keys of their names.
fn by_name(companies: [Company]) -> Map<Text, Company> {
  claim if succeeds {
    every company in companies { result.get(unicode.name_key(company.name)) == company }
  }

  claim if succeeds {
    every key, company in result {
      key == unicode.name_key(company.name) and companies.has(company)
    }
  }

  claim succeeds == are_names_usable(companies)

  var listed = Map<Text, Company>()
  for at, company in companies {
    invariant every done in companies[..at] { listed.get(unicode.name_key(done.name)) == done }
    invariant every key, done in listed {
      key == unicode.name_key(done.name) and companies[..at].has(done)
    }

    key = unicode.name_key(company.name)
    if key.is_empty() { fail OwnerError.blank_name }
    if listed.has(key) { fail OwnerError.listed_twice(company.name) }
    listed[key] = company
  }

  listed
}

spec fn are_names_usable(companies: [Company]) -> Bool {
  every at, company in companies {
    not unicode.name_key(company.name).is_empty()
      and every earlier in companies[..at] { not is_same_name(earlier.name, company.name) }
  }
}

// Gives an id to each company that has no parent, and leaves out the rest.
fn Owners.of_top_companies(listed: Map<Text, Company>) -> Owners {
  claim every key, company in listed {
    if company.parent is none {
      result.by_key.get(key) is some(owner)
        and Int(owner) < result.names.size
        and result.names[owner] == unicode.trim(company.name)
    }
  }

  claim every a, first in result.by_key {
    every b, second in result.by_key { a == b or first != second }
  }

  var owners = Owners { names: [], by_key: Map() }
  for key, company in listed {
    invariant every _, owner in owners.by_key { Int(owner) < owners.names.size }
    invariant every done, top in listed {
      if not _rest.has(done) and top.parent is none {
        owners.by_key.get(done) is some(owner) and owners.names[owner] == unicode.trim(top.name)
      }
    }

    if company.parent is none {
      owners.names.push(unicode.trim(company.name))
      owners.by_key[key] = OwnerId.at(owners.names, owners.names.size - 1)
    }
  }

  owners
}

fn ultimate_owner(listed: Map<Text, Company>, company: Company) -> Text {
  claim if succeeds {
    top = ancestor(listed, company, listed.size)
    top.parent is none and result == top.name
  }

  claim if succeeds and company.parent is some(parent) { unicode.name_key(parent) returns _ }

  var current = company

  // Without a circle, a chain of parents can't be longer than the list.
  for steps in 0..listed.size {
    invariant current == ancestor(listed, company, steps)
    invariant if steps > 0 and company.parent is some(parent) { unicode.name_key(parent) returns _ }

    parent = current.parent else return current.name
    current = listed.get(unicode.name_key(parent)) else fail OwnerError.unknown(parent)
  }

  fail OwnerError.circular(company.name)
}

// The company that's `steps` parents up, or the last one if the chain ends sooner.
spec fn ancestor(listed: Map<Text, Company>, company: Company, steps: Int) -> Company {
  if steps <= 0 { return company }
  below = ancestor(listed, company, steps - 1)
  parent = below.parent else return below
  listed.get(unicode.name_key(parent)) else below
}

proof fn stays_at_the_top(listed: Map<Text, Company>, company: Company, steps: Int) {
  require company.parent is none
  claim ancestor(listed, company, steps) == company
}

proof fn shares_its_parents_top(listed: Map<Text, Company>, company: Company, steps: Int) {
  claim if company.parent is some(name) and steps >= 0 {
    if listed.get(unicode.name_key(name)) is some(parent) {
      ancestor(listed, company, steps + 1) == ancestor(listed, parent, steps)
    } else {
      ancestor(listed, company, steps) == company
    }
  }
}

// Returns the ultimate owner of the company with this name. An unlisted name fails, since a
// misspelling would otherwise count as one more rival, or as a buyer with no stores.
pub fn Owners.find(self, name: Str) -> OwnerId fails OwnerError {
  claim if @owner_of(name) is some(owner) { succeeds and result == owner } else { fails }

  @by_key.get(unicode.name_key(name)) else fail OwnerError.unknown(name)
}

pub fn Owners.name(self, owner: OwnerId) -> Str { @names[owner] }
