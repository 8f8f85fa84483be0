// A branch-and-bound search for the buyers to use under a cap, which ties all the clusters
// together.
//
// No cluster does better with fewer buyers. So the best plans with every buyer that's still open
// bound what any choice among them can do, and are the answer if they fit under the cap. If they
// don't, the search takes one buyer, and tries first with it chosen and then with it ruled out.
import ../owners { OwnerId }
import ../region { StoreId }
import ../terms { Terms }
import ./plans {
  ClusterAnswer, Planner, StudyAnswer, are_on_terms, is_hopeless, is_final, total_score,
}
import ./score { Least, Score }

type BuyerSearch {
  buyers: List<OwnerId>,
  terms: Terms,
  least: Least,
  effort: Size,
  tries: Int = 0,
  best: List<ClusterAnswer>? = none,
  best_score: Score = Score {},
  is_final: Bool = true,
}
  claim if @best is some(answers) { are_within(answers, @terms, @buyers) }

pub spec fn are_allowed(answers: [ClusterAnswer], terms: Terms, buyers: [OwnerId]) -> Bool {
  every answer in answers { answer.is_allowed(terms, buyers) }
}

pub spec fn are_within(answers: [ClusterAnswer], terms: Terms, buyers: [OwnerId]) -> Bool {
  are_allowed(answers, terms, buyers) and is_under_cap(answers, terms)
}

spec fn is_under_cap(answers: [ClusterAnswer], terms: Terms) -> Bool {
  cap = terms.cap else return true
  takers(answers, terms) returns _ and takers(answers, terms).size <= cap
}

pub spec fn is_taker(answers: [ClusterAnswer], terms: Terms, buyer: OwnerId) -> Bool {
  terms.agreed_buyers.has(buyer) or any answer in answers { answer.plan.takers.has(buyer) }
}

// Sales that go only to the buyers who were counted are within the cap.
pub proof fn within_the_cap(
  buyer_of: Map<StoreId, OwnerId>,
  answers: [ClusterAnswer],
  terms: Terms,
) {
  require is_under_cap(answers, terms),
    every _, buyer in buyer_of { is_taker(answers, terms, buyer) }
  claim if terms.cap is some(cap) and Set.of(buyer_of.values()) returns _ {
    Set.of(buyer_of.values()).size <= cap
  }

  if terms.cap is not none and Set.of(buyer_of.values()) returns _ {
    pigeonhole(Set.of(buyer_of.values()).keys(), buyer => buyer, takers(answers, terms).keys())
  }
}

// `answers` are the clusters' best with all of `buyers`. Once it has made one choice among those,
// this stops at `effort` tries for each cluster and each buyer.
pub fn choose_buyers(
  edit planners: List<Planner>,
  take answers: List<ClusterAnswer>,
  buyers: [OwnerId],
  terms: Terms,
  least: Least,
  effort: Size,
) -> StudyAnswer {
  proved require are_on_terms(planners, terms), are_allowed(answers, terms, buyers)
  claim are_on_terms(planners, terms) and are_within(result.by_cluster, terms, buyers)

  if fits_cap(answers, terms) { return StudyAnswer.of(answers) }
  agreed = terms.agreed_buyers
  open = buyers.filter(buyer => not agreed.has(buyer))

  // A quick draft with each buyer shows where that buyer is of use.
  for extra in open {
    allowed = buyers.filter(buyer => buyer == extra or agreed.has(buyer))
    for edit planner in planners { _ = planner.search(allowed, least, effort: 0) }
  }

  var search = BuyerSearch { buyers, terms, least, effort }
  search.explore(edit planners, answers, agreed, open)
  StudyAnswer {
    by_cluster: search.best else panic("the first choice of buyers is always finished"),
    is_final: search.is_final,
  }
}

fn takers(answers: [ClusterAnswer], terms: Terms) -> Set<OwnerId> {
  claim every buyer in terms.agreed_buyers { result.has(buyer) }
  claim every answer in answers {
    every buyer in answer.plan.takers { result.has(buyer) }
  }

  var all = copy terms.agreed_buyers
  for answer in answers { all.add_all(answer.plan.takers) }
  all
}

fn fits_cap(answers: [ClusterAnswer], terms: Terms) -> Bool {
  cap = terms.cap else return true
  takers(answers, terms).size <= cap
}

// Covers every set of buyers that has `chosen`, and otherwise only some of `open`.
fn BuyerSearch.explore(
  edit self,
  edit planners: List<Planner>,
  take answers: List<ClusterAnswer>,
  chosen: Set<OwnerId>,
  take open: List<OwnerId>,
) {
  proved require are_on_terms(planners, @terms), are_allowed(answers, @terms, @buyers)
  claim identical(@terms, old @terms) and @buyers == old @buyers and are_on_terms(planners, @terms)

  if chosen.size == @terms.cap { open.clear() }
  while @narrow(
    edit planners,
    edit answers,
    @buyers.filter(buyer => chosen.has(buyer) or open.has(buyer)),
  ) {
    if fits_cap(answers, @terms) {
      @best_score = total_score(answers)
      @best = copy answers
      break
    }

    next = @most_promising(planners, answers, chosen, open)
    open.retain(buyer => buyer != next)
    @explore(edit planners, copy answers, Set.of(chosen.keys() + [next]), copy open)
  }

  if not is_final(answers) { @is_final = false }
}

// Replaces each plan that has a buyer who isn't allowed. Stops and returns false if the plans can't
// beat the best so far, or the tries run out.
fn BuyerSearch.narrow(
  edit self,
  edit planners: List<Planner>,
  edit answers: List<ClusterAnswer>,
  allowed: [OwnerId],
) -> Bool {
  proved require are_on_terms(planners, @terms), are_allowed(answers, @terms, @buyers)
  proved require every buyer in allowed { @buyers.has(buyer) }
  claim are_on_terms(planners, @terms) and are_allowed(answers, @terms, @buyers)

  var total = total_score(answers)
  for at, edit answer in answers {
    if not @could_improve(total) { return false }
    if @best is not none and @tries / (planners.size + @buyers.size) >= @effort {
      if not is_hopeless(answers) { @is_final = false }
      return false
    }

    if answer.plan.sells_only_to(allowed) { continue }
    total = total.minus(answer.plan.score)
    earlier = planners[at].tries
    answer = planners[at].narrow(answer, allowed, @least, @effort)
    @tries += 1 + planners[at].tries - earlier
    total = total.plus(answer.plan.score)
  }

  @could_improve(total)
}

// A list that fails is only worth more tries if it would have fewer faults.
fn BuyerSearch.could_improve(self, score: Score) -> Bool {
  if @best is none { return true }
  if score.faults > 0 { return score.faults < @best_score.faults }
  score.beats(@best_score, @least)
}

// Guesses from the known plans. First comes a buyer for the cluster that the fewest can clear, then
// the one that helps the most, and then the one that the most of `answers` use.
fn BuyerSearch.most_promising(
  edit self,
  planners: [Planner],
  answers: [ClusterAnswer],
  chosen: Set<OwnerId>,
  open: [OwnerId],
) -> OwnerId {
  var guesses =
    open.map(buyer => Guess { buyer, allowed: chosen.keys() + [buyer], able_buyers: open.size + 1 })
  for at, planner in planners {
    now = planner.best_known(chosen.keys(), @least).score
    if not answers[at].plan.score.beats(now, @least) { continue }
    @tries += open.size
    scores = guesses.map(guess => planner.best_known(guess.allowed, @least).score)
    able = scores.count(score => score.faults == 0)
    for which, edit guess in guesses {
      guess.total = guess.total.plus(scores[which])
      if now.faults > 0 and scores[which].faults == 0 {
        guess.able_buyers = min(guess.able_buyers, able)
      }

      if answers[at].plan.takers.has(guess.buyer) { guess.uses += 1 }
    }
  }

  best = guesses.find_min_by(guess => (guess.able_buyers, @least.rank(guess.total), -guess.uses))
  open[best else panic("the plans have a buyer who isn't chosen")]
}

// What's known about choosing one more buyer, over the clusters that the chosen ones fall short in.
data Guess {
  buyer: OwnerId,
  allowed: List<OwnerId>,
  able_buyers: Int,  // The fewest buyers who can clear any cluster that this one can.
  total: Score = Score {},
  uses: Int = 0,
}
