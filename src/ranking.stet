// Finds the best buy that some money covers, without going through all the measures.

part proofs/ranking

// A measure that would bring `homes` more homes under. `min_price` is a lower bound on its cost
// less its refund, so less money than that can't cover it, and more may not.
pub data Offer { measure: Size, homes: Int, cost: Int where it > 0, min_price: Int }

// It goes by homes for the full cost. A tie goes to more homes, and then to the first measure.
pub fn Offer.beats(self, other: Offer) -> Bool {
  (own, others) = (i128(@homes) * other.cost, i128(other.homes) * @cost)
  if own != others { return own > others }
  if @homes != other.homes { @homes > other.homes } else { @measure < other.measure }
}

// Holds at most one offer for each measure. It's a tree whose root is node 1, where node n has the
// best offer and the lowest `min_price` of nodes 2n and 2n + 1. Its leaves are the second half of
// the nodes. They're in order of cost, so that a search passes over those that are too dear
// together.
pub type Ranking {
  nodes: List<Offer?>,
  leaf_of: List<Size>,
  pub readonly offers: ProofOnly<List<Offer?>>,
}
  claim @leaf_of.size == @offers.size and @nodes.size == 2 * @offers.size
  claim every measure, offer in @offers {
    @offers.size <= @leaf_of[measure] < @nodes.size and @nodes[@leaf_of[measure]] == offer
  }

  claim @leaf_of.all_distinct(leaf => leaf)
  claim every leaf in @offers.size..@nodes.size {
    if @nodes[leaf] is some(offer) { @leaf_of.get(offer.measure) == leaf }
  }

  claim every node in 1..@offers.size { is_joined(@nodes, node) }

// A measure that has no offer yet still needs its cost, which decides its leaf.
pub fn Ranking.new(offers: [Offer?], costs: [Int]) -> Ranking {
  proved require costs.size == offers.size and every measure, offer in offers {
    if offer is some(own) { own.measure == measure }
  }

  claim result.offers == offers

  count = offers.size
  var by_cost = List<Size>.filled_by(count, measure => measure)
  by_cost.sort_by_int(measure => costs[measure])

  var nodes = List<Offer?>.filled(2 * count, none), leaf_of = List<Size>.filled(count, 0)
  for at, measure in by_cost {
    invariant every done in 0..at {
      leaf_of[by_cost[done]] == count + done and nodes[count + done] == offers[by_cost[done]]
    }

    leaf_of[measure] = count + at
    nodes[count + at] = offers[measure]
  }

  for node in reverse 1..count {
    invariant every done in node..count { is_joined(nodes, done) }

    nodes[node] = joined(nodes[2 * node], nodes[2 * node + 1])
  }

  Ranking { nodes, leaf_of, offers: proof_only(offers) }
}

// Sets a measure's offer, or withdraws it.
pub fn Ranking.put(edit self, measure: Size, offer: Offer?) {
  require measure < @leaf_of.size
  proved require if offer is some(own) { own.measure == measure }

  claim @offers == (old @offers).with_item_at(measure, offer)

  var node = @leaf_of[measure]
  @nodes[node] = offer
  while node > 1 {
    invariant every other in 1..@offers.size { other == node / 2 or is_joined(@nodes, other) }

    node /= 2
    top = joined(@nodes[2 * node], @nodes[2 * node + 1])
    if top == @nodes[node] { break }
    @nodes[node] = top
  }

  @offers = proof_only(@offers.with_item_at(measure, offer))
}

fn joined(left: Offer?, right: Offer?) -> Offer? {
  claim stands_for(result, left) and stands_for(result, right)

  a = left else return right
  b = right else return left
  better = if b.beats(a) { b } else { a }
  Offer { ..better, min_price: min(a.min_price, b.min_price) }
}

// Returns the best offer whose `min_price` is at most `money`.
pub fn Ranking.best_within(self, money: Int) -> Offer? {
  claim @is_best_within(result, money)

  prove every leaf in @leaf_of { is_under(leaf, 1) } by { all_are_under_the_root(leaf) }

  if @nodes.is_empty() { none } else { @best_under(1, money, none) }
}

// Returns the best of those under a node, or `rival` if none of them beats it.
fn Ranking.best_under(self, node: Size, money: Int, rival: Offer?) -> Offer? {
  proved require 1 <= node < @nodes.size

  claim result == rival or (result is some(best) and @has_within(best, money))
  claim every offer: Offer {
    if is_no_better(offer, rival, money) { is_no_better(offer, result, money) }
  }

  claim every leaf in @leaf_of {
    if is_under(leaf, node) { is_no_better(@nodes[leaf], result, money) }
  }

  prove every leaf in @leaf_of {
    if is_under(leaf, node) { stands_for(@nodes[node], @nodes[leaf]) }
  } by {
    a_node_stands_for_all_under_it(self, leaf, node)
  }

  top = @nodes[node] else return rival
  if top.min_price > money or (rival is some(other) and not top.beats(other)) { return rival }
  if node >= @leaf_of.size { return top }

  prove every leaf in @leaf_of {
    if is_under(leaf, node) { is_under(leaf, 2 * node) or is_under(leaf, 2 * node + 1) }
  } by {
    a_child_has_the_leaf(leaf, node)
  }

  (left, right) = (2 * node, 2 * node + 1)
  (first, second) = if @nodes[left]?.measure == top.measure { (left, right) } else { (right, left) }
  @best_under(second, money, @best_under(first, money, rival))
}

pub spec fn Ranking.is_best_within(self, best: Offer?, money: Int) -> Bool {
  every offer in @offers { is_no_better(offer, best, money) }
    and if best is some(chosen) { @has_within(chosen, money) }
}

spec fn Ranking.has_within(self, offer: Offer, money: Int) -> Bool {
  offer.measure < @offers.size and @offers[offer.measure] == offer and offer.min_price <= money
}

// Says that there's no such offer, that the money can't cover it, or that it doesn't beat the best.
spec fn is_no_better(offer: Offer?, best: Offer?, money: Int) -> Bool {
  own = offer else return true
  own.min_price > money or (best is some(other) and not own.beats(other))
}
