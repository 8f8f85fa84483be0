// Runs the searches in each cluster, and remembers what they found.
import ../deal { Deal }
import ../owners { OwnerId }
import ../region { StoreId }
import ../terms { Terms }
import ./draft { best_draft }
import ./score { Least, Score }
import ./smallest { find_smallest }
import ./trial { Trial }

// Sales in one cluster, beyond the agreed ones. None of them can be dropped without a new fault.
pub data Plan { sales: Map<StoreId, OwnerId>, takers: Set<OwnerId>, score: Score }

pub spec fn Plan.is_allowed_by(self, terms: Terms) -> Bool {
  every store, buyer in @sales { terms.may_choose(store, buyer) and @takers.has(buyer) }
}

fn Plan.of(deal: Deal, faults: Int) -> Plan {
  claim every store, buyer in result.sales {
    deal.buyers.get(store) == buyer
      and not deal.terms.agreed.has(store)
      and result.takers.has(buyer)
  }

  claim if result.sales.is_empty() { result.takers.is_empty() }

  var sales = copy deal.buyers
  sales.retain((store, _) => not deal.terms.agreed.has(store))
  Plan { sales, takers: Set.of(sales.values()), score: Score.of(deal, faults) }
}

pub fn Plan.sells_only_to(self, buyers: [OwnerId]) -> Bool {
  @takers.all(taker => buyers.has(taker))
}

// If `is_final`, no remedy for the cluster is better than `plan`, and there's none if it has
// faults.
pub data Pick { plan: Frozen<Plan>, is_final: Bool }

pub spec fn Pick.is_allowed(self, terms: Terms, buyers: [OwnerId]) -> Bool {
  @plan.is_allowed_by(terms) and every taker in @plan.takers { buyers.has(taker) }
}

pub fn total_score(picks: [Pick]) -> Score {
  var total = Score {}
  for pick in picks { total = total.plus(pick.plan.score) }
  total
}

pub fn is_hopeless(picks: [Pick]) -> Bool {
  picks.any(pick => pick.is_final and pick.plan.score.faults > 0)
}

pub fn is_settled(picks: [Pick]) -> Bool { is_hopeless(picks) or picks.all(pick => pick.is_final) }

// A pick for each cluster. `is_final` means what it does for a pick, but of the whole study.
pub data Proposal { picks: List<Pick>, is_final: Bool }

pub fn Proposal.of(take picks: List<Pick>) -> Proposal {
  Proposal { is_final: is_settled(picks), picks }
}

// A cluster with its agreed sales, and every plan that's been found for it. The first of those
// sells nothing more.
pub type Part {
  pub readonly start: Trial,
  known: List<Frozen<Plan>>,
  pub readonly tries: Int = 0,  // A draft counts as one for each store and buyer.
}
  claim @start.deal.sells_only_to([])
  claim @known.first() is some(plan) and plan.takers.is_empty()
  claim every plan in @known { plan.is_allowed_by(@start.deal.terms.value) }

pub spec fn are_on_terms(parts: [Part], terms: Terms) -> Bool {
  every part in parts { identical(part.start.deal.terms.value, terms) }
}

pub fn Part.new(take start: Trial) -> Part {
  proved require start.deal.sells_only_to([])
  claim identical(result.start, old start)

  known: List<Frozen<Plan>> = [Frozen.of(Plan.of(start.deal, start.faults()))]
  Part { start, known }
}

// The answer is never worse than a plan that was known already. No remedy may sell less than
// `floor`.
pub fn Part.search(
  edit self,
  buyers: [OwnerId],
  least: Least,
  effort: Size,
  floor: Score = Score {},
) -> Pick {
  claim identical(@start, old @start) and result.is_allowed(@start.deal.terms.value, buyers)

  draft = best_draft(@start, buyers, least)
  smallest = find_smallest(@start, draft, buyers, effort, least, floor)
  @tries += @start.cluster.markets_of.size * buyers.size + smallest.tries
  found = if smallest.best is some(best) {
    Plan.of(best, 0)
  } else {
    Plan.of(draft.deal, draft.faults())
  }

  if not @known.any(plan => plan.sales == found.sales) { @known.push(Frozen.of(found)) }
  Pick { plan: @best_known(buyers, least), is_final: smallest.is_complete }
}

// Returns a pick for `buyers`, given the one for those and some more.
pub fn Part.narrow(edit self, wider: Pick, buyers: [OwnerId], least: Least, effort: Size) -> Pick {
  claim identical(@start, old @start) and result.is_allowed(@start.deal.terms.value, buyers)

  plan = @best_known(buyers, least)
  if not wider.plan.score.beats(plan.score, least) {
    return Pick { plan, is_final: wider.is_final }
  }

  if not wider.is_final { return @search(buyers, least, effort) }
  if wider.plan.score.faults == 0 { return @search(buyers, least, effort, wider.plan.score) }

  // There's still no remedy, so a draft will do.
  Pick { plan: @search(buyers, least, effort: 0).plan, is_final: true }
}

pub fn Part.best_known(self, buyers: [OwnerId], least: Least) -> Frozen<Plan> {
  claim result.is_allowed_by(@start.deal.terms.value)
  claim every taker in result.takers { buyers.has(taker) }

  var best = @known[0]
  for plan in @known {
    if plan.score.beats(best.score, least) and plan.sells_only_to(buyers) { best = plan }
  }

  best
}
