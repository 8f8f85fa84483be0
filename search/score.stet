// How the search compares one list of sales with another.
import ../deal { Deal }
import ../region { Money }

// What a remedy should sell the least of. `sales` means takings, and between equal takings it's the
// fewest stores.
pub type Least = stores | sales

// A fault is a flagged area, or a store that must be sold and isn't. A remedy has none. The
// takings and the stores are those that the list sells.
pub data Score { faults: Int = 0, takings: Money = 0, stores: Int = 0 }

pub fn Score.of(deal: Deal, faults: Int = 0) -> Score {
  Score { faults, takings: deal.takings_sold(), stores: deal.buyers.size }
}

pub fn Score.plus(self, other: Score) -> Score {
  Score {
    faults: @faults + other.faults,
    takings: @takings + other.takings,
    stores: @stores + other.stores,
  }
}

pub fn Score.minus(self, other: Score) -> Score {
  @plus(Score { faults: -other.faults, takings: -other.takings, stores: -other.stores })
}

pub fn Score.beats(self, other: Score, least: Least) -> Bool {
  least.rank(self) < least.rank(other)
}

internal fn Least.weigh(self, takings: Money) -> Money {
  match self {
    :stores => 0
    :sales => takings
  }
}

// The better score has the lower rank. Adding one score to both never changes which that is, so
// the best lists for separate clusters make the best list for them all.
internal fn Least.rank(self, score: Score) -> (Int, Money, Int) {
  (score.faults, @weigh(score.takings), score.stores)
}
