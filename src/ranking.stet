// Finds the best buy that some money covers, without going through all the measures.

// A measure as it stands. `price` is the money that has to remain for it to be covered.
pub data Offer { measure: Size, homes: Int, cost: Int where it > 0, price: Int }

// It goes by homes for the full cost. A tie goes to more homes, and then to the first measure.
pub fn Offer.beats(self, other: Offer) -> Bool {
  (own, others) = (i128(@homes) * other.cost, i128(other.homes) * @cost)
  if own != others { return own > others }
  if @homes != other.homes { @homes > other.homes } else { @measure < other.measure }
}

// A tree whose root is node 1, where node n has the best offer and the lowest price of nodes 2n and
// 2n + 1. Its leaves are the second half of the nodes. They're in order of cost, so that a search
// passes over those that are too dear together.
pub type Ranking {
  nodes: List<Offer>,
  leaf_of: List<Size>,
  pub readonly offers: ProofOnly<List<Offer>>,
}

// There's one offer for each measure, in their order.
pub fn Ranking.new(offers: [Offer]) -> Ranking {
  leaves = offers.sorted_by(offer => offer.cost)
  var nodes = leaves + leaves, leaf_of = List<Size>.filled(offers.size, 0)
  for at, leaf in leaves { leaf_of[leaf.measure] = leaves.size + at }
  for node in reverse 1..leaves.size { nodes[node] = joined(nodes[2 * node], nodes[2 * node + 1]) }

  Ranking { nodes, leaf_of, offers: proof_only(offers) }
}

// Replaces a measure's offer.
pub fn Ranking.put(edit self, offer: Offer) {
  var node = @leaf_of[offer.measure]
  @nodes[node] = offer
  while node > 1 {
    node /= 2
    @nodes[node] = joined(@nodes[2 * node], @nodes[2 * node + 1])
  }

  @offers = proof_only(@offers.with_item_at(offer.measure, offer))
}

fn joined(a: Offer, b: Offer) -> Offer {
  better = if b.beats(a) { b } else { a }
  Offer { ..better, price: min(a.price, b.price) }
}

// Returns the best offer whose price is at most `money`.
pub fn Ranking.best(self, money: Int) -> Offer? {
  if @nodes.is_empty() { none } else { @best_under(1, money, none) }
}

// Returns the best of those under a node, or `rival` if none of them beats it.
fn Ranking.best_under(self, node: Size, money: Int, rival: Offer?) -> Offer? {
  top = @nodes[node]
  if top.price > money or (rival is some(other) and not top.beats(other)) { return rival }
  if node >= @leaf_of.size { return top }

  (left, right) = (2 * node, 2 * node + 1)
  (first, second) = if @nodes[left].measure == top.measure { (left, right) } else { (right, left) }
  @best_under(second, money, @best_under(first, money, rival))
}
