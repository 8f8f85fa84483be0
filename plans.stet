// Runs the searches in each cluster, and remembers what they found.
import ./cluster { Trial }
import ./deal { Deal }
import ./draft { best_draft }
import ./owners { OwnerId }
import ./region { StoreId }
import ./score { Least, Score }
import ./smallest { find_smallest }

// Sales in one cluster, beyond the agreed ones. None of them can be dropped without a new fault.
pub data Plan { sales: Map<StoreId, OwnerId>, score: Score }

fn Plan.of(deal: Deal, faults: Int) -> Plan {
  var sales = copy deal.buyers
  sales.retain((store, _) => not deal.terms.agreed.has(store))
  Plan { sales, score: Score.of(deal, faults) }
}

// If `is_final`, no remedy for the cluster is better than `plan`, and there's none if it has
// faults.
pub data Pick { plan: Frozen<Plan>, is_final: Bool }

pub fn total_score(picks: [Pick]) -> Score {
  var total = Score {}
  for pick in picks { total = total.plus(pick.plan.score) }
  total
}

pub fn is_hopeless(picks: [Pick]) -> Bool {
  picks.any(pick => pick.is_final and pick.plan.score.faults > 0)
}

// A pick for each cluster. `is_final` means what it does for a pick, but of the whole study.
pub data Proposal { picks: List<Pick>, is_final: Bool }

pub fn Proposal.of(take picks: List<Pick>) -> Proposal {
  is_final = is_hopeless(picks) or picks.all(pick => pick.is_final)
  Proposal { picks, is_final }
}

// A cluster with its agreed sales, and every plan that's been found for it.
pub type Part { start: Trial, known: List<Frozen<Plan>> }

pub fn Part.new(take start: Trial) -> Part {
  known: List<Frozen<Plan>> = [Frozen.of(Plan.of(start.deal, start.faults()))]
  Part { start, known }
}

// The answer is never worse than a plan that was known already.
pub fn Part.search(edit self, buyers: [OwnerId], least: Least, effort: Size) -> Pick {
  draft = best_draft(@start, buyers, least)
  smallest = find_smallest(@start, draft, buyers, effort, least)
  found = if smallest.best is some(best) {
    Plan.of(best, 0)
  } else {
    Plan.of(draft.deal, draft.faults())
  }

  @known.push(Frozen.of(found))
  Pick { plan: @best_known(least), is_final: smallest.is_complete }
}

fn Part.best_known(self, least: Least) -> Frozen<Plan> {
  @known.min_by(plan => least.rank(plan.score)) else panic("selling nothing more is always a plan")
}
