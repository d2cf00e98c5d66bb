part of ranking

spec fn is_under(leaf: Int, node: Int) -> Bool {
  claim if result { leaf >= node }

  leaf == node or (leaf > node and leaf > 0 and is_under(leaf / 2, node))
}

spec fn is_joined(nodes: [Offer?], node: Int) -> Bool {
  0 < node
    and 2 * node + 1 < nodes.size
    and stands_for(nodes[node], nodes[2 * node])
    and stands_for(nodes[node], nodes[2 * node + 1])
}

spec fn stands_for(node: Offer?, below: Offer?) -> Bool {
  offer = below else return true
  node is some(top) and top.min_price <= offer.min_price and not offer.beats(top)
}

proof fn all_are_under_the_root(leaf: Int) {
  require leaf >= 1

  claim is_under(leaf, 1)

  if leaf > 1 { all_are_under_the_root(leaf / 2) }
}

proof fn a_child_has_the_leaf(leaf: Int, node: Int) {
  require node >= 1

  claim if leaf != node and is_under(leaf, node) {
    is_under(leaf, 2 * node) or is_under(leaf, 2 * node + 1)
  }

  if leaf > node { a_child_has_the_leaf(leaf / 2, node) }
}

proof fn a_node_stands_for_all_under_it(ranking: Ranking, leaf: Int, node: Int) {
  require 1 <= node and leaf < ranking.nodes.size and is_under(leaf, node)

  claim stands_for(ranking.nodes[node], ranking.nodes[leaf])

  if leaf > node { a_node_stands_for_all_under_it(ranking, leaf / 2, node) }
}
