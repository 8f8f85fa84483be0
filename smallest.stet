// A branch-and-bound search for the fewest sales that clear one cluster.
//
// An area's verdict depends only on who owns its stores. So if it's flagged, any remedy that has
// the sales so far must also sell one of its unsold stores. The search tries each of those with
// each buyer, and then rules that store out for the branches that follow. A store that must be
// sold is treated like a flagged area with that one store in it.
import ./cluster { Trial }
import ./deal { Deal }
import ./draft { drop_needless_sales }
import ./owners { OwnerId }
import ./region { StoreId }

// If `is_complete`, no remedy has fewer sales than `best`, and there's no remedy if that's none.
pub data Smallest { best: Deal?, is_complete: Bool }

type Search {
  buyers: [OwnerId],
  stuck: Set<StoreId>,  // The areas that the draft couldn't clear, and stores it couldn't place.
  tries_left: Int,
  best: Deal?,
  is_complete: Bool = true,
  ruled_out: Set<StoreId> = Set(),
}
  claim if @best is some(best) { best.sells_only_to(@buyers) }

// Tries at most `effort` sales, in search of something better than `draft`.
pub fn find_smallest(take start: Trial, draft: Trial, buyers: [OwnerId], effort: Size) -> Smallest {
  proved require start.deal.sells_only_to(buyers), draft.deal.sells_only_to(buyers)
  claim if result.best is some(best) { best.sells_only_to(buyers) }

  var search = Search {
    buyers,
    stuck: draft.flagged.union(Set.of(draft.unplaced())),
    tries_left: effort,
    best: if draft.is_remedy() { draft.deal } else { none },
  }

  search.explore(edit start)
  Smallest { best: search.best, is_complete: search.is_complete }
}

// Leaves the trial as it found it, unless the tries run out.
fn Search.explore(edit self, edit trial: Trial) {
  proved require trial.deal.sells_only_to(@buyers)
  claim @buyers == old @buyers and trial.deal.sells_only_to(@buyers)

  (choices, sales_to_go) = @next_choices(trial) else return
  at_least = trial.deal.buyers.size + sales_to_go
  if not @could_improve(at_least) { return }
  if choices.is_empty() {
    var found = copy trial
    drop_needless_sales(edit found)
    @best = found.deal
    return
  }

  for store in choices {
    for buyer in @buyers {
      if not @could_improve(at_least) { break }
      if not trial.deal.terms.may_choose(store, buyer) { continue }
      if @tries_left == 0 {
        @is_complete = false
        return
      }

      @tries_left -= 1
      trial.assign(store, buyer)
      @explore(edit trial)
      if not @is_complete { return }
      trial.assign(store, none)
    }

    _ = @ruled_out.add(store)
  }

  for store in choices { _ = @ruled_out.swap_remove(store) }
}

// Returns the stores to try next, and how many more sales are needed at the least. There are no
// stores if every area is clear, and the result is none if some area can't be cleared.
//
// This is apart from `explore` so that the list of all the areas isn't kept at each of its levels.
fn Search.next_choices(self, trial: Trial) -> (List<StoreId>, Int)? {
  // Areas with the fewest choices come first. Ahead of them go those that the draft couldn't clear,
  // since they're the likeliest to show quickly that nothing works.
  var areas = trial.unplaced().map(store => (store, @choices_among(trial, [store])))
  for center in trial.flagged {
    areas.push((center, @choices_among(trial, trial.unsold_in(center))))
  }

  areas.sort_by(((center, choices)) => (not @stuck.has(center), choices.size))
  if areas.any(((_, choices)) => choices.is_empty()) { return none }
  (_, first) = areas.first() else return ([], 0)
  (first, separate_areas(areas))
}

fn Search.choices_among(self, trial: Trial, stores: [StoreId]) -> List<StoreId> {
  stores.filter(store => {
    not @ruled_out.has(store) and @buyers.any(buyer => trial.deal.terms.may_choose(store, buyer))
  })
}

fn Search.could_improve(self, sales: Int) -> Bool {
  if @best is some(best) { sales < best.buyers.size } else { true }
}

// Counts some areas that have no choice in common. Each of those needs a sale of its own.
fn separate_areas(areas: [(StoreId, List<StoreId>)]) -> Int {
  var taken = Set<StoreId>(), count = 0
  for (_, choices) in areas {
    if choices.any(store => taken.has(store)) { continue }
    taken.extend(choices)
    count += 1
  }

  count
}
