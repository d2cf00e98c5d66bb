import random

// The numbers are small, so that offers often tie.
fn some_offer(edit rng: random.Rng, measure: Size) -> Offer {
  Offer { measure, homes: rng.below(5), cost: 1 + rng.below(4), price: rng.below(9) }
}

test "the best offer is the one that going through them all finds" (seed: u32) {
  var rng = random.new(seed)
  var offers = List.filled_by(1 + rng.below(40), measure => some_offer(edit rng, measure))
  var ranking = Ranking.new(offers)
  for _ in 0..20 {
    money = rng.below(10) - 1
    covered = offers.filter(offer => offer.price <= money)
    expect ranking.best(money)
      == covered.max_by(offer => (offer.homes * 12 / offer.cost, offer.homes, -offer.measure))

    changed = rng.below(offers.size)
    offers[changed] = some_offer(edit rng, changed)
    ranking.put(offers[changed])
  }
}

expect Ranking.new([]).best(9) is none
