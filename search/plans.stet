// Runs the searches in each cluster, and remembers what they found.
//
// A `Plan` is a list of sales for one cluster. That cluster's `Planner` keeps every plan that's
// been found for it, and returns the best for some buyers as a `ClusterAnswer`. A `StudyAnswer` has
// one of those for each cluster.
//
// Throughout the search, an answer `is_final` if more effort couldn't change what it says: no
// remedy is better, or else there's no remedy at all.
import ../deal { Deal }
import ../owners { OwnerId }
import ../region { StoreId }
import ../terms { Terms }
import ./draft { best_draft }
import ./score { Least, Score }
import ./smallest { find_smallest }
import ./trial { Trial }

// Sales in one cluster, beyond the agreed ones. None of them can be dropped without a new fault.
pub data Plan { buyer_of: Map<StoreId, OwnerId>, takers: Set<OwnerId>, score: Score }

pub spec fn Plan.is_allowed_by(self, terms: Terms) -> Bool {
  every store, buyer in @buyer_of { terms.may_choose(store, buyer) and @takers.has(buyer) }
}

fn Plan.of(deal: Deal, faults: Int) -> Plan {
  claim every store, buyer in result.buyer_of {
    deal.buyers.get(store) == buyer
      and not deal.terms.agreed.has(store)
      and result.takers.has(buyer)
  }

  claim if result.buyer_of.is_empty() { result.takers.is_empty() }

  var buyer_of = copy deal.buyers
  buyer_of.retain((store, _) => not deal.terms.agreed.has(store))
  Plan { buyer_of, takers: Set.of(buyer_of.values()), score: Score.of(deal, faults) }
}

pub fn Plan.sells_only_to(self, buyers: [OwnerId]) -> Bool {
  @takers.all(taker => buyers.has(taker))
}

// If it's final and the plan has faults, the cluster has no remedy.
pub data ClusterAnswer { plan: Frozen<Plan>, is_final: Bool }

pub spec fn ClusterAnswer.is_allowed(self, terms: Terms, buyers: [OwnerId]) -> Bool {
  @plan.is_allowed_by(terms) and every taker in @plan.takers { buyers.has(taker) }
}

pub fn total_score(answers: [ClusterAnswer]) -> Score {
  var total = Score {}
  for answer in answers { total = total.plus(answer.plan.score) }
  total
}

pub fn is_hopeless(answers: [ClusterAnswer]) -> Bool {
  answers.any(answer => answer.is_final and answer.plan.score.faults > 0)
}

// One cluster that has no remedy settles it for the whole study.
pub fn is_final(answers: [ClusterAnswer]) -> Bool {
  is_hopeless(answers) or answers.all(answer => answer.is_final)
}

pub data StudyAnswer { by_cluster: List<ClusterAnswer>, is_final: Bool }

pub fn StudyAnswer.of(take answers: List<ClusterAnswer>) -> StudyAnswer {
  StudyAnswer { is_final: is_final(answers), by_cluster: answers }
}

// A cluster with its agreed sales, and every plan that's been found for it. The first of those
// sells nothing more.
pub type Planner {
  pub readonly start: Trial,
  known: List<Frozen<Plan>>,
  pub readonly tries: Int = 0,  // A draft counts as one for each store and buyer.
}
  claim @start.deal.sells_only_to([])
  claim @known.first() is some(plan) and plan.takers.is_empty()
  claim every plan in @known { plan.is_allowed_by(@start.deal.terms.value) }

pub spec fn are_on_terms(planners: [Planner], terms: Terms) -> Bool {
  every planner in planners { identical(planner.start.deal.terms.value, terms) }
}

pub fn Planner.new(take start: Trial) -> Planner {
  proved require start.deal.sells_only_to([])
  claim identical(result.start, old start)

  known: List<Frozen<Plan>> = [Frozen.of(Plan.of(start.deal, start.faults()))]
  Planner { start, known }
}

// The answer is never worse than a plan that was known already. No remedy may sell less than
// `floor`.
pub fn Planner.search(
  edit self,
  buyers: [OwnerId],
  least: Least,
  effort: Size,
  floor: Score = Score {},
) -> ClusterAnswer {
  claim identical(@start, old @start) and result.is_allowed(@start.deal.terms.value, buyers)

  draft = best_draft(@start, buyers, least)
  smallest = find_smallest(@start, draft, buyers, effort, least, floor)
  @tries += @start.cluster.markets_of.size * buyers.size + smallest.tries
  found = if smallest.best is some(best) {
    Plan.of(best, 0)
  } else {
    Plan.of(draft.deal, draft.faults())
  }

  if not @known.any(plan => plan.buyer_of == found.buyer_of) { @known.push(Frozen.of(found)) }
  ClusterAnswer { plan: @best_known(buyers, least), is_final: smallest.is_final }
}

// Returns an answer for `buyers`, given the one for those and some more.
pub fn Planner.narrow(
  edit self,
  wider: ClusterAnswer,
  buyers: [OwnerId],
  least: Least,
  effort: Size,
) -> ClusterAnswer {
  claim identical(@start, old @start) and result.is_allowed(@start.deal.terms.value, buyers)

  plan = @best_known(buyers, least)
  if not wider.plan.score.beats(plan.score, least) {
    return ClusterAnswer { plan, is_final: wider.is_final }
  }

  if not wider.is_final { return @search(buyers, least, effort) }
  if wider.plan.score.faults == 0 { return @search(buyers, least, effort, wider.plan.score) }

  // There's still no remedy, so a draft will do.
  ClusterAnswer { plan: @search(buyers, least, effort: 0).plan, is_final: true }
}

pub fn Planner.best_known(self, buyers: [OwnerId], least: Least) -> Frozen<Plan> {
  claim result.is_allowed_by(@start.deal.terms.value)
  claim every taker in result.takers { buyers.has(taker) }

  var best = @known[0]
  for plan in @known {
    if plan.score.beats(best.score, least) and plan.sells_only_to(buyers) { best = plan }
  }

  best
}
