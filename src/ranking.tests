import random

// The numbers are small, so that offers often tie.
fn some_offer(edit rng: random.Rng, measure: Size) -> Offer? {
  if rng.below(5) == 0 { return none }
  Offer { measure, homes: rng.below(5), cost: 1 + rng.below(4), min_price: rng.below(9) }
}

test "the best offer is the one that going through them all finds" (seed: u32) {
  var rng = random.new(seed)
  var offers = List.filled_by(1 + rng.below(40), measure => some_offer(edit rng, measure))
  var ranking = Ranking.new(offers, offers.map(offer => offer?.cost else 1))
  for _ in 0..20 {
    money = rng.below(10) - 1
    within = offers.filter_map(offer => offer).filter(offer => offer.min_price <= money)
    expect ranking.best_within(money)
      == within.max_by(offer => (offer.homes * 12 / offer.cost, offer.homes, -offer.measure))

    changed = rng.below(offers.size)
    offers[changed] = some_offer(edit rng, changed)
    ranking.put(changed, offers[changed])
  }
}

expect Ranking.new([], []).best_within(9) is none
