// Finds the best buy that some money covers, without going through all the measures.

part proofs/ranking

// A measure as it stands. `price` is the money that has to remain for it to be covered.
pub data Offer { measure: Size, homes: Int, cost: Int where it > 0, price: Int }

// It goes by homes for the full cost. A tie goes to more homes, and then to the first measure.
pub fn Offer.beats(self, other: Offer) -> Bool {
  (own, others) = (i128(@homes) * other.cost, i128(other.homes) * @cost)
  if own != others { return own > others }
  if @homes != other.homes { @homes > other.homes } else { @measure < other.measure }
}

// A tree whose root is node 1, where node n has the best offer and the lowest price of nodes 2n and
// 2n + 1. Its leaves are the second half of the nodes. They're in order of cost, so that a search
// passes over those that are too dear together.
pub type Ranking {
  nodes: List<Offer>,
  leaf_of: List<Size>,
  pub readonly offers: ProofOnly<List<Offer>>,
}
  claim @leaf_of.size == @offers.size and @nodes.size == 2 * @offers.size
  claim every measure, offer in @offers {
    offer.measure == measure
      and @offers.size <= @leaf_of[measure] < @nodes.size
      and @nodes[@leaf_of[measure]] == offer
  }

  claim every leaf in @offers.size..@nodes.size { @leaf_of.get(@nodes[leaf].measure) == leaf }
  claim every node in 1..@offers.size { is_joined(@nodes, node) }

pub fn Ranking.new(offers: [Offer]) -> Ranking {
  proved require every measure, offer in offers { offer.measure == measure }

  claim result.offers == offers

  leaves = offers.sorted_by(offer => offer.cost)
  var nodes = leaves + leaves, leaf_of = List<Size>.filled(offers.size, 0)
  for at, leaf in leaves {
    invariant every done in 0..at { leaf_of[leaves[done].measure] == leaves.size + done }

    leaf_of[leaf.measure] = leaves.size + at
  }

  for node in reverse 1..leaves.size {
    invariant every done in node..leaves.size { is_joined(nodes, done) }

    nodes[node] = joined(nodes[2 * node], nodes[2 * node + 1])
  }

  Ranking { nodes, leaf_of, offers: proof_only(offers) }
}

// Replaces a measure's offer.
pub fn Ranking.put(edit self, offer: Offer) {
  require offer.measure < @leaf_of.size

  claim @offers == (old @offers).with_item_at(offer.measure, offer)

  var node = @leaf_of[offer.measure]
  @nodes[node] = offer
  while node > 1 {
    invariant every other in 1..@offers.size { other == node / 2 or is_joined(@nodes, other) }

    node /= 2
    @nodes[node] = joined(@nodes[2 * node], @nodes[2 * node + 1])
  }

  @offers = proof_only(@offers.with_item_at(offer.measure, offer))
}

fn joined(a: Offer, b: Offer) -> Offer {
  claim stands_for(result, a) and stands_for(result, b)

  better = if b.beats(a) { b } else { a }
  Offer { ..better, price: min(a.price, b.price) }
}

// Returns the best offer whose price is at most `money`.
pub fn Ranking.best(self, money: Int) -> Offer? {
  claim if result is some(best) { @covers(best, money) }
  claim every offer in @offers { is_no_better(offer, result, money) }

  prove every leaf in @leaf_of { is_under(leaf, 1) } by { all_are_under_the_root(leaf) }

  if @nodes.is_empty() { none } else { @best_under(1, money, none) }
}

// Returns the best of those under a node, or `rival` if none of them beats it.
fn Ranking.best_under(self, node: Size, money: Int, rival: Offer?) -> Offer? {
  proved require 1 <= node < @nodes.size

  claim result == rival or (result is some(best) and @covers(best, money))
  claim every offer: Offer {
    if is_no_better(offer, rival, money) { is_no_better(offer, result, money) }
  }

  claim every leaf in @leaf_of {
    if is_under(leaf, node) { is_no_better(@nodes[leaf], result, money) }
  }

  top = @nodes[node]
  prove every leaf in @leaf_of {
    if is_under(leaf, node) { stands_for(top, @nodes[leaf]) }
  } by {
    a_node_stands_for_all_under_it(self, leaf, node)
  }

  if top.price > money or (rival is some(other) and not top.beats(other)) { return rival }
  if node >= @leaf_of.size { return top }

  prove every leaf in @leaf_of {
    if is_under(leaf, node) { is_under(leaf, 2 * node) or is_under(leaf, 2 * node + 1) }
  } by {
    a_child_has_the_leaf(leaf, node)
  }

  (left, right) = (2 * node, 2 * node + 1)
  (first, second) = if @nodes[left].measure == top.measure { (left, right) } else { (right, left) }
  @best_under(second, money, @best_under(first, money, rival))
}

pub spec fn Ranking.covers(self, offer: Offer, money: Int) -> Bool {
  @offers.get(offer.measure) == offer and offer.price <= money
}

// Says that the money doesn't cover the offer, or that it doesn't beat the best.
pub spec fn is_no_better(offer: Offer, best: Offer?, money: Int) -> Bool {
  offer.price > money or (best is some(other) and not offer.beats(other))
}
