// Who owns each store once the deal is done.
import ./owners { OwnerId }
import ./region { Region, StoreId }

// A merger of two ultimate owners. The merged firm goes by the id of the first.
pub type Deal { pub readonly first: OwnerId, pub readonly second: OwnerId }

pub type DealError = already_one_owner(Text, Text)

pub DealError is Shown {
  fn text(self) -> Text {
    match self {
      :already_one_owner(first, second) => "{first} and {second} already have the same owner"
    }
  }
}

// Naming a chain that has a parent brings in all of that parent's stores.
pub fn Deal.merger(region: Region, first: Str, second: Str) -> Deal {
  deal = Deal { first: region.owners.find(first), second: region.owners.find(second) }
  if deal.first == deal.second { fail DealError.already_one_owner(first, second) }
  deal
}

pub fn Deal.is_party(self, owner: OwnerId) -> Bool { owner == @first or owner == @second }

pub fn Deal.owner_after(self, region: Region, store: StoreId) -> OwnerId {
  if @is_party(store.owner) { @first } else { store.owner }
}
