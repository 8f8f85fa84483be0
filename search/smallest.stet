// A branch-and-bound search for the remedy that sells the least in one cluster.
//
// An area's verdict depends only on who owns its stores. So if it's flagged, any remedy that has
// the sales so far must also sell one of its unsold stores. The search tries each of those with
// each buyer, and then rules that store out for the branches that follow. A store that must be
// sold is treated like a flagged area with that one store in it.
import ../deal { Deal }
import ../owners { OwnerId }
import ../region { Region, StoreId }
import ../terms { Terms }
import ./draft { take_back_needless_stores }
import ./score { Least, Score }
import ./trial { Trial }

// If `is_final`, no remedy sells less than `best`, and there's no remedy if that's none.
pub data Smallest { best: Deal?, is_final: Bool, tries: Int }

type StoreSearch {
  buyers: [OwnerId],
  strangers: List<OwnerId>,  // The buyers that are taken to be alike.
  least: Least,
  floor: Score,
  stuck: Set<StoreId>,  // The areas that the draft couldn't clear, and stores it couldn't place.
  tries_left: Int,
  best: Deal?,
  best_score: Score,
  is_final: Bool = true,
  ruled_out: Set<StoreId> = Set(),
}
  claim if @best is some(best) { best.sells_only_to(@buyers) }

// Tries at most `effort` sales, in search of something better than `draft`. It stops at a remedy
// as good as `floor`, which the caller knows can't be beaten.
pub fn find_smallest(
  take start: Trial,
  draft: Trial,
  buyers: [OwnerId],
  effort: Size,
  least: Least = :stores,
  floor: Score = Score {},
) -> Smallest {
  proved require start.deal.sells_only_to(buyers), draft.deal.sells_only_to(buyers)
  proved require identical(draft.deal.terms, start.deal.terms)
  claim if result.best is some(best) {
    best.sells_only_to(buyers) and identical(best.terms, draft.deal.terms)
  }

  terms = start.deal.terms
  var search = StoreSearch {
    buyers,
    strangers: if tries_every_buyer(terms, least) { [] } else { start.strangers(buyers) },
    least,
    floor,
    stuck: draft.flagged.union(Set.of(draft.unplaced())),
    tries_left: effort,
    best: if draft.is_remedy() { draft.deal } else { none },
    best_score: Score.of(draft.deal, draft.faults()),
  }

  search.explore(edit start)
  Smallest { best: search.best, is_final: search.is_final, tries: effort - search.tries_left }
}

// With terms, a cap or `--least sales`, buyers that nothing in a cluster tells apart are tried as
// one, so a user can name twenty newcomers and still get a final answer. A search for the fewest
// stores with no terms spends effort on each, and so may need a higher `--effort` to finish.
//
// Trying them as one there too would be sound. But a user who runs a study again, at the same
// effort, could then get a different list or outcome from the one that they've already reported.
fn tries_every_buyer(terms: Terms, least: Least) -> Bool { least is :stores and terms.is_empty() }

// Leaves the trial as it found it, unless the tries run out.
fn StoreSearch.explore(edit self, edit trial: Trial) {
  proved require trial.deal.sells_only_to(@buyers)
  proved require if @best is some(best) { identical(best.terms, trial.deal.terms) }
  claim @buyers == old @buyers and trial.deal.sells_only_to(@buyers)
  claim identical(trial.deal.terms, (old trial).deal.terms)
  claim if @best is some(best) { identical(best.terms, trial.deal.terms) }

  (choices, elsewhere) = @next_choices(trial) else return
  so_far = Score.of(trial.deal)
  if choices.is_empty() and @could_improve(so_far) {
    var found = copy trial
    take_back_needless_stores(edit found, @least)
    @best = found.deal
    @best_score = Score.of(found.deal)
  }

  for store in choices {
    this_store = Score { takings: trial.deal.region.stores[store].sales, stores: 1 }
    at_least = so_far.plus(this_store).plus(elsewhere)
    for buyer in @buyers {
      if not @could_improve(at_least) { break }
      if not trial.deal.terms.may_choose(store, buyer) or @is_repeat(trial, buyer) { continue }
      if @tries_left == 0 {
        @is_final = false
        return
      }

      @tries_left -= 1
      trial.assign(store, buyer)
      @explore(edit trial)
      if not @is_final { return }
      trial.assign(store, none)
    }

    _ = @ruled_out.add(store)
  }

  for store in choices { _ = @ruled_out.swap_remove(store) }
}

// Returns the stores to try next, and the least that other areas need besides one of them. There
// are no stores if every area is clear, and the result is none if some area can't be cleared.
//
// This is apart from `explore` so that the list of all the areas isn't kept at each of its levels.
fn StoreSearch.next_choices(self, trial: Trial) -> (List<StoreId>, Score)? {
  // Areas with the fewest choices come first. Ahead of them go those that the draft couldn't clear,
  // since they're the likeliest to show quickly that nothing works.
  var areas = trial.unplaced().map(store => (store, @choices_among(trial, [store])))
  for center in trial.flagged {
    areas.push((center, @choices_among(trial, trial.unsold_in(center))))
  }

  areas.sort_by(((center, choices)) => (not @stuck.has(center), choices.size))
  if areas.any(((_, choices)) => choices.is_empty()) { return none }
  (_, first) = areas.first() else return ([], Score {})
  region = trial.deal.region
  (
    first.sorted_by(store => @least.weigh(region.stores[store].sales)),
    needed_apart(region, first, areas),
  )
}

// This runs for every flagged area at every try, so it skips the terms if there are none.
fn StoreSearch.choices_among(self, trial: Trial, take stores: List<StoreId>) -> List<StoreId> {
  terms = trial.deal.terms
  stores.retain(store => not @ruled_out.has(store))
  if not terms.is_empty() {
    stores.retain(store => @buyers.any(buyer => terms.may_choose(store, buyer)))
  }

  stores
}

// Any stranger with no sale yet would do the same as any other, so they're brought in in order.
fn StoreSearch.is_repeat(self, trial: Trial, buyer: OwnerId) -> Bool {
  at = @strangers.find(buyer) else return false
  at > 0 and not trial.deal.buyers.any((_, taker) => taker == @strangers[at - 1])
}

fn StoreSearch.could_improve(self, score: Score) -> Bool {
  score.beats(@best_score, @least) and @floor.beats(@best_score, @least)
}

// Finds some areas that have no choice in common, with each other or with `first`. Each of those
// needs a sale of its own, so this adds up their smallest stores.
fn needed_apart(region: Region, first: [StoreId], areas: [(StoreId, List<StoreId>)]) -> Score {
  var taken = Set.of(first), needed = Score {}
  for (_, choices) in areas {
    if choices.any(store => taken.has(store)) { continue }
    taken.extend(choices)
    smallest =
      choices.map(store => region.stores[store].sales).min() else panic("each has a choice")
    needed = needed.plus(Score { takings: smallest, stores: 1 })
  }

  needed
}
