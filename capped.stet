// A branch-and-bound search for the buyers to use under a cap, which ties all the clusters
// together.
//
// No cluster does better with fewer buyers. So the best plans with every buyer that's still open
// bound what any choice among them can do, and are the answer if they fit under the cap. If they
// don't, the search takes one buyer, and tries first with it chosen and then with it ruled out.
import ./owners { OwnerId }
import ./plans { Part, Pick, Proposal, is_hopeless, is_settled, total_score }
import ./score { Least, Score }
import ./terms { Cap }

type Search {
  buyers: List<OwnerId>,
  cap: Cap,
  least: Least,
  effort: Size,
  tries: Int = 0,
  best: List<Pick>? = none,
  best_score: Score = Score {},
  is_final: Bool = true,
}

// `picks` are the parts' plans with all of `buyers`, and `agreed` count against the cap already.
// After its first choice, this stops at `effort` tries for each part and each buyer.
pub fn fit_cap(
  edit parts: List<Part>,
  take picks: List<Pick>,
  buyers: [OwnerId],
  agreed: Set<OwnerId>,
  cap: Cap,
  least: Least,
  effort: Size,
) -> Proposal {
  if takers(picks, agreed).size <= cap { return Proposal.of(picks) }
  open = buyers.filter(buyer => not agreed.has(buyer))

  // A quick draft with each buyer shows where that buyer is of use.
  for extra in open {
    allowed = buyers.filter(buyer => buyer == extra or agreed.has(buyer))
    for edit part in parts { _ = part.search(allowed, least, effort: 0) }
  }

  var search = Search { buyers, cap, least, effort }
  search.explore(edit parts, picks, agreed, open)
  Proposal {
    picks: search.best else panic("the first choice of buyers is always finished"),
    is_final: search.is_final,
  }
}

fn takers(picks: [Pick], besides: Set<OwnerId>) -> Set<OwnerId> {
  var all = copy besides
  for pick in picks { all.add_all(pick.plan.takers) }
  all
}

// Covers every set of buyers that has `chosen`, and otherwise only some of `open`.
fn Search.explore(
  edit self,
  edit parts: List<Part>,
  take picks: List<Pick>,
  chosen: Set<OwnerId>,
  take open: List<OwnerId>,
) {
  if chosen.size >= @cap { open.clear() }
  while @narrow(
    edit parts,
    edit picks,
    @buyers.filter(buyer => chosen.has(buyer) or open.has(buyer)),
  ) {
    if takers(picks, chosen).size <= @cap {
      @best_score = total_score(picks)
      @best = copy picks
      break
    }

    next = @most_promising(parts, picks, chosen, open)
    open.retain(buyer => buyer != next)
    @explore(edit parts, copy picks, Set.of(chosen.keys() + [next]), copy open)
  }

  if not is_settled(picks) { @is_final = false }
}

// Replaces each plan that has a buyer who isn't allowed. Stops and returns false if the plans can't
// beat the best so far, or the tries run out.
fn Search.narrow(
  edit self,
  edit parts: List<Part>,
  edit picks: List<Pick>,
  allowed: [OwnerId],
) -> Bool {
  var total = total_score(picks)
  for at, edit pick in picks {
    if not @could_improve(total) { return false }
    if @best is not none and @tries / (parts.size + @buyers.size) >= @effort {
      if not is_hopeless(picks) { @is_final = false }
      return false
    }

    if pick.plan.sells_only_to(allowed) { continue }
    total = total.minus(pick.plan.score)
    earlier = parts[at].tries
    pick = parts[at].narrow(pick, allowed, @least, @effort)
    @tries += 1 + parts[at].tries - earlier
    total = total.plus(pick.plan.score)
  }

  @could_improve(total)
}

// A list that fails is only worth more tries if it would have fewer faults.
fn Search.could_improve(self, score: Score) -> Bool {
  if @best is none { return true }
  if score.faults > 0 { return score.faults < @best_score.faults }
  @least.rank(score) < @least.rank(@best_score)
}

// Guesses from the known plans. First comes a buyer for the cluster that the fewest can clear, then
// the one that helps the most, and then the one that the most of `picks` use.
fn Search.most_promising(
  edit self,
  parts: [Part],
  picks: [Pick],
  chosen: Set<OwnerId>,
  open: [OwnerId],
) -> OwnerId {
  var guesses =
    open.map(buyer => Guess { buyer, allowed: chosen.keys() + [buyer], able_buyers: open.size + 1 })
  for at, part in parts {
    now = part.best_known(chosen.keys(), @least).score
    if @least.rank(now) <= @least.rank(picks[at].plan.score) { continue }
    @tries += open.size
    scores = guesses.map(guess => part.best_known(guess.allowed, @least).score)
    able = scores.count(score => score.faults == 0)
    for which, edit guess in guesses {
      guess.total = guess.total.plus(scores[which])
      if now.faults > 0 and scores[which].faults == 0 {
        guess.able_buyers = min(guess.able_buyers, able)
      }

      if picks[at].plan.takers.has(guess.buyer) { guess.uses += 1 }
    }
  }

  best = guesses.find_min_by(guess => (guess.able_buyers, @least.rank(guess.total), -guess.uses))
  open[best else panic("the plans have a buyer who isn't chosen")]
}

// What's known about choosing one more buyer, over the clusters that the chosen ones fall short in.
data Guess {
  buyer: OwnerId,
  allowed: List<OwnerId>,
  able_buyers: Int,  // The fewest buyers who can clear any cluster that this one can.
  total: Score = Score {},
  uses: Int = 0,
}
