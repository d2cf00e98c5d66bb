part of ranking

spec fn is_under(leaf: Int, node: Int) -> Bool {
  claim if result { leaf >= node }

  leaf == node or (leaf > node and leaf > 0 and is_under(leaf / 2, node))
}

spec fn is_joined(nodes: [Offer?], node: Int) -> Bool {
  0 < node
    and 2 * node + 1 < nodes.size
    and stands_for(nodes[node], nodes[2 * node])
    and stands_for(nodes[node], nodes[2 * node + 1])
}

spec fn stands_for(node: Offer?, below: Offer?) -> Bool {
  offer = below else return true
  node is some(top) and top.min_price <= offer.min_price and not offer.beats(top)
}

spec fn Ranking.is_best_within(self, best: Offer?, money: Int) -> Bool {
  every offer in @offers { is_no_better(offer, best, money) }
    and if best is some(chosen) { @has_within(chosen, money) }
}

// Says that the offers are as they were before, apart from those that are withdrawn.
spec fn are_withdrawn(withdrawn: [Offer], offers: [Offer?], before: [Offer?]) -> Bool {
  offers.size == before.size
    and every offer in withdrawn {
      offer.measure < before.size and before[offer.measure] == offer
    }
    and every at, offer in offers {
      offer == before[at] or (offer is none and withdrawn.any(one => one.measure == at))
    }
}

proof fn all_are_under_the_root(leaf: Int) {
  require leaf >= 1

  claim is_under(leaf, 1)

  if leaf > 1 { all_are_under_the_root(leaf / 2) }
}

proof fn a_child_has_the_leaf(leaf: Int, node: Int) {
  require node >= 1

  claim if leaf != node and is_under(leaf, node) {
    is_under(leaf, 2 * node) or is_under(leaf, 2 * node + 1)
  }

  if leaf > node { a_child_has_the_leaf(leaf / 2, node) }
}

proof fn a_node_stands_for_all_under_it(ranking: Ranking, leaf: Int, node: Int) {
  require 1 <= node and leaf < ranking.nodes.size and is_under(leaf, node)

  claim stands_for(ranking.nodes[node], ranking.nodes[leaf])

  if leaf > node { a_node_stands_for_all_under_it(ranking, leaf / 2, node) }
}
