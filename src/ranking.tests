import random

// The numbers are small, so that offers often tie.
fn some_offer(edit rng: random.Rng, measure: Size) -> Offer? {
  if rng.below(5) == 0 { return none }
  Offer { measure, homes: rng.below(5), cost: 1 + rng.below(4), min_price: rng.below(9) }
}

test "the best offer is the one that going through them all finds" (seed: u32) {
  var rng = random.new(seed)
  var offers = List.filled_by(1 + rng.below(40), measure => some_offer(edit rng, measure))
  var ranking = Ranking.new(offers, offers.map(offer => offer?.cost else 1))
  for _ in 0..20 {
    (money, share_short) = (rng.below(10) - 1, rng.below(4))
    is_short = List.filled_by(offers.size, _ => rng.below(4) < share_short)
    within = offers.filter_map(offer => offer).filter(offer => offer.min_price <= money)
    expect ranking.search(money, offer => not is_short[offer.measure])
      == best_of(within.filter(offer => not is_short[offer.measure]))

    // The first search has put back what it withdrew.
    expect ranking.search(money, _ => true) == best_of(within)

    changed = rng.below(offers.size)
    offers[changed] = some_offer(edit rng, changed)
    ranking.put(changed, offers[changed])
  }
}

fn best_of(offers: [Offer]) -> Offer? {
  offers.max_by(offer => (offer.homes * 12 / offer.cost, offer.homes, -offer.measure))
}

expect Ranking.new([], []).best_within(9) is none
