import random
import ./inputs { read_study }
import ./testing/fixtures { example_files }
import ./testing/setup { Setup }
import ./testing/worlds { draw_any_talks, search_case }

// Adds terms to the example's merger, and returns the first refusal.
fn refusal(terms: [Term]) -> TermError? {
  study = read_study(example_files())
  var deal = study.merger()
  for term in terms {
    before = copy deal.terms
    deal.add_term(term) catch e {
      expect deal.terms == before
      return e
    }
  }

  none
}

const a1 = StoreId(0)
const b1 = StoreId(1)
const c1 = StoreId(2)
const birch = OwnerId(1)
const cedar = OwnerId(2)
const elder = OwnerId(4)

test "a term has to be about a merging owner's store, and a buyer from outside" {
  expect refusal([each(Term.keep(c1), :sell(c1), :sell_to(c1, elder), :bar(c1, elder))])
    == TermError.not_theirs("C1")
  expect refusal([each(Term.sell_to(a1, birch), :bar(a1, birch))])
    == TermError.merging_buyer("A1", "Birch")
}

test "terms that contradict each other are refused, in either order" {
  (first, second, error) = each<(Term, Term, TermError)>(
    (:keep(a1), :sell(a1), :kept_and_sold("A1")),
    (:keep(a1), :sell_to(a1, cedar), :kept_and_sold("A1")),
    (:sell_to(a1, elder), :sell_to(a1, cedar), :agreed_twice("A1")),
    (:bar(a1, cedar), :sell_to(a1, cedar), :agreed_and_barred("A1", "Cedar")),
  )

  expect refusal([first, second]) == error and refusal([second, first]) == error
}

test "the agreed sales can't exceed the cap, whenever it's given" {
  var terms: List<Term> = [:sell_to(a1, cedar), :sell_to(b1, elder)]
  terms.insert(each(0..3), :max_buyers(1))
  expect refusal(terms) == TermError.too_many_buyers(1)
  expect refusal([:max_buyers(1), :sell_to(a1, cedar), :sell_to(b1, cedar)]) is none
}

test "terms may repeat or overlap" {
  expect refusal([:sell_to(a1, cedar), :sell_to(a1, cedar), :sell(a1), :bar(a1, elder)]) is none
  expect refusal([:keep(a1), :keep(a1), :bar(a1, cedar), :sell(b1), :bar(b1, cedar)]) is none
}

test "terms are accepted exactly when the model finds them sound" {
  var rng = random.new(1)
  for seed in 0..2000 {
    world = search_case(u32(seed)).0
    var talks = draw_any_talks(world, edit rng)
    rng.shuffle(edit talks.rows)
    var is_accepted = true
    _ = Setup(world, talks: talks).merger() catch TermError(_) { is_accepted = false }
    expect (seed, is_accepted) == (seed, talks.is_sound(world))
  }
}
