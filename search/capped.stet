// A branch-and-bound search for the buyers to use under a cap, which ties all the clusters
// together.
//
// No cluster does better with fewer buyers. So the best plans with every buyer that's still open
// bound what any choice among them can do, and are the answer if they fit under the cap. If they
// don't, the search takes one buyer, and tries first with it chosen and then with it ruled out.
import ../owners { OwnerId }
import ../region { StoreId }
import ../terms { Terms }
import ./plans { Part, Pick, Proposal, are_on_terms, is_hopeless, is_settled, total_score }
import ./score { Least, Score }

type Search {
  buyers: List<OwnerId>,
  terms: Terms,
  least: Least,
  effort: Size,
  tries: Int = 0,
  best: List<Pick>? = none,
  best_score: Score = Score {},
  is_final: Bool = true,
}
  claim if @best is some(picks) { are_within(picks, @terms, @buyers) }

pub spec fn are_allowed(picks: [Pick], terms: Terms, buyers: [OwnerId]) -> Bool {
  every pick in picks { pick.is_allowed(terms, buyers) }
}

pub spec fn are_within(picks: [Pick], terms: Terms, buyers: [OwnerId]) -> Bool {
  are_allowed(picks, terms, buyers) and is_under_cap(picks, terms)
}

spec fn is_under_cap(picks: [Pick], terms: Terms) -> Bool {
  cap = terms.cap else return true
  takers(picks, terms) returns _ and takers(picks, terms).size <= cap
}

pub spec fn is_taker(picks: [Pick], terms: Terms, buyer: OwnerId) -> Bool {
  terms.agreed_buyers.has(buyer) or any pick in picks { pick.plan.takers.has(buyer) }
}

// Sales that go only to the buyers who were counted are within the cap.
pub proof fn within_the_cap(sales: Map<StoreId, OwnerId>, picks: [Pick], terms: Terms) {
  require is_under_cap(picks, terms), every _, buyer in sales { is_taker(picks, terms, buyer) }
  claim if terms.cap is some(cap) and Set.of(sales.values()) returns _ {
    Set.of(sales.values()).size <= cap
  }

  if terms.cap is not none and Set.of(sales.values()) returns _ {
    pigeonhole(Set.of(sales.values()).keys(), buyer => buyer, takers(picks, terms).keys())
  }
}

// `picks` are the parts' plans with all of `buyers`. Once it has made one choice among those, this
// stops at `effort` tries for each part and each buyer.
pub fn choose_buyers(
  edit parts: List<Part>,
  take picks: List<Pick>,
  buyers: [OwnerId],
  terms: Terms,
  least: Least,
  effort: Size,
) -> Proposal {
  proved require are_on_terms(parts, terms), are_allowed(picks, terms, buyers)
  claim are_on_terms(parts, terms) and are_within(result.picks, terms, buyers)

  if fits_cap(picks, terms) { return Proposal.of(picks) }
  agreed = terms.agreed_buyers
  open = buyers.filter(buyer => not agreed.has(buyer))

  // A quick draft with each buyer shows where that buyer is of use.
  for extra in open {
    allowed = buyers.filter(buyer => buyer == extra or agreed.has(buyer))
    for edit part in parts { _ = part.search(allowed, least, effort: 0) }
  }

  var search = Search { buyers, terms, least, effort }
  search.explore(edit parts, picks, agreed, open)
  Proposal {
    picks: search.best else panic("the first choice of buyers is always finished"),
    is_final: search.is_final,
  }
}

fn takers(picks: [Pick], terms: Terms) -> Set<OwnerId> {
  claim every buyer in terms.agreed_buyers { result.has(buyer) }
  claim every pick in picks {
    every buyer in pick.plan.takers { result.has(buyer) }
  }

  var all = copy terms.agreed_buyers
  for pick in picks { all.add_all(pick.plan.takers) }
  all
}

fn fits_cap(picks: [Pick], terms: Terms) -> Bool {
  cap = terms.cap else return true
  takers(picks, terms).size <= cap
}

// Covers every set of buyers that has `chosen`, and otherwise only some of `open`.
fn Search.explore(
  edit self,
  edit parts: List<Part>,
  take picks: List<Pick>,
  chosen: Set<OwnerId>,
  take open: List<OwnerId>,
) {
  proved require are_on_terms(parts, @terms), are_allowed(picks, @terms, @buyers)
  claim identical(@terms, old @terms) and @buyers == old @buyers and are_on_terms(parts, @terms)

  if chosen.size == @terms.cap { open.clear() }
  while @narrow(
    edit parts,
    edit picks,
    @buyers.filter(buyer => chosen.has(buyer) or open.has(buyer)),
  ) {
    if fits_cap(picks, @terms) {
      @best_score = total_score(picks)
      @best = copy picks
      break
    }

    next = @most_promising(parts, picks, chosen, open)
    open.retain(buyer => buyer != next)
    @explore(edit parts, copy picks, Set.of(chosen.keys() + [next]), copy open)
  }

  if not is_settled(picks) { @is_final = false }
}

// Replaces each plan that has a buyer who isn't allowed. Stops and returns false if the plans can't
// beat the best so far, or the tries run out.
fn Search.narrow(
  edit self,
  edit parts: List<Part>,
  edit picks: List<Pick>,
  allowed: [OwnerId],
) -> Bool {
  proved require are_on_terms(parts, @terms), are_allowed(picks, @terms, @buyers)
  proved require every buyer in allowed { @buyers.has(buyer) }
  claim are_on_terms(parts, @terms) and are_allowed(picks, @terms, @buyers)

  var total = total_score(picks)
  for at, edit pick in picks {
    if not @could_improve(total) { return false }
    if @best is not none and @tries / (parts.size + @buyers.size) >= @effort {
      if not is_hopeless(picks) { @is_final = false }
      return false
    }

    if pick.plan.sells_only_to(allowed) { continue }
    total = total.minus(pick.plan.score)
    earlier = parts[at].tries
    pick = parts[at].narrow(pick, allowed, @least, @effort)
    @tries += 1 + parts[at].tries - earlier
    total = total.plus(pick.plan.score)
  }

  @could_improve(total)
}

// A list that fails is only worth more tries if it would have fewer faults.
fn Search.could_improve(self, score: Score) -> Bool {
  if @best is none { return true }
  if score.faults > 0 { return score.faults < @best_score.faults }
  score.beats(@best_score, @least)
}

// Guesses from the known plans. First comes a buyer for the cluster that the fewest can clear, then
// the one that helps the most, and then the one that the most of `picks` use.
fn Search.most_promising(
  edit self,
  parts: [Part],
  picks: [Pick],
  chosen: Set<OwnerId>,
  open: [OwnerId],
) -> OwnerId {
  var guesses =
    open.map(buyer => Guess { buyer, allowed: chosen.keys() + [buyer], able_buyers: open.size + 1 })
  for at, part in parts {
    now = part.best_known(chosen.keys(), @least).score
    if not picks[at].plan.score.beats(now, @least) { continue }
    @tries += open.size
    scores = guesses.map(guess => part.best_known(guess.allowed, @least).score)
    able = scores.count(score => score.faults == 0)
    for which, edit guess in guesses {
      guess.total = guess.total.plus(scores[which])
      if now.faults > 0 and scores[which].faults == 0 {
        guess.able_buyers = min(guess.able_buyers, able)
      }

      if picks[at].plan.takers.has(guess.buyer) { guess.uses += 1 }
    }
  }

  best = guesses.find_min_by(guess => (guess.able_buyers, @least.rank(guess.total), -guess.uses))
  open[best else panic("the plans have a buyer who isn't chosen")]
}

// What's known about choosing one more buyer, over the clusters that the chosen ones fall short in.
data Guess {
  buyer: OwnerId,
  allowed: List<OwnerId>,
  able_buyers: Int,  // The fewest buyers who can clear any cluster that this one can.
  total: Score = Score {},
  uses: Int = 0,
}
