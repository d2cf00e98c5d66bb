part of ranking

spec fn is_under(leaf: Int, node: Int) -> Bool {
  claim if result { leaf >= node }

  leaf == node or (leaf > node and leaf > 0 and is_under(leaf / 2, node))
}

spec fn is_joined(nodes: [Offer], node: Int) -> Bool {
  0 < node
    and 2 * node + 1 < nodes.size
    and stands_for(nodes[node], nodes[2 * node])
    and stands_for(nodes[node], nodes[2 * node + 1])
}

spec fn stands_for(top: Offer, offer: Offer) -> Bool {
  top.price <= offer.price and not offer.beats(top)
}

proof fn beating_is_an_order(best: Offer, middle: Offer, worst: Offer) {
  claim if not middle.beats(best) and not worst.beats(middle) { not worst.beats(best) }

  spec upper = best.homes * middle.cost - middle.homes * best.cost
  spec lower = middle.homes * worst.cost - worst.homes * middle.cost
  spec whole = best.homes * worst.cost - worst.homes * best.cost
  prove whole * middle.cost == upper * worst.cost + lower * best.cost
  a_cost_keeps_the_sign(upper, worst.cost)
  a_cost_keeps_the_sign(lower, best.cost)
  a_cost_keeps_the_sign(whole, middle.cost)
}

proof fn a_cost_keeps_the_sign(lead: Int, cost: Int) {
  require cost > 0

  claim (lead * cost > 0) == (lead > 0) and (lead * cost < 0) == (lead < 0)
}

proof fn the_winner_beats_all_that_the_loser_does(one: Offer, other: Offer) {
  spec winner = if one.beats(other) { one } else { other }
  spec loser = if one.beats(other) { other } else { one }

  claim every offer: Offer {
    if not offer.beats(loser) { not offer.beats(winner) }
  } by {
    beating_is_an_order(winner, loser, offer)
  }
}

proof fn all_are_under_the_root(leaf: Int) {
  require leaf >= 1

  claim is_under(leaf, 1)

  if leaf > 1 { all_are_under_the_root(leaf / 2) }
}

proof fn a_child_has_the_leaf(leaf: Int, node: Int) {
  require node >= 1

  claim if leaf != node and is_under(leaf, node) {
    is_under(leaf, 2 * node) or is_under(leaf, 2 * node + 1)
  }

  if leaf > node { a_child_has_the_leaf(leaf / 2, node) }
}

proof fn a_node_stands_for_all_under_it(ranking: Ranking, leaf: Int, node: Int) {
  require 1 <= node and leaf < ranking.nodes.size and is_under(leaf, node)

  claim stands_for(ranking.nodes[node], ranking.nodes[leaf])

  if leaf > node {
    a_node_stands_for_all_under_it(ranking, leaf / 2, node)
    prove is_joined(ranking.nodes, leaf / 2)
    beating_is_an_order(ranking.nodes[node], ranking.nodes[leaf / 2], ranking.nodes[leaf])
  }
}
