// Finds the start from which some charges are furthest ahead of a rate, as each one is added.
part proofs/start_trees

import ./readings { Charge, are_in_order, total_weight }
import ./rules { Rate, Weight }
import ./spans { first_micros }

// Describes some charges that are next to each other in order of their starts. Of their `total`,
// `weight` starts at `from` or later, and no other start leaves the traffic further ahead.
pub data Stretch { total: Weight, from: Moment, weight: Weight }

// A segment tree with a leaf for each charge, which is empty until that charge is added. A charge
// with a wide span is added late but starts early, so a running maximum wouldn't do.
pub type StartTree {
  rate: Rate,
  nodes: List<Stretch?>,
  pub readonly charges: ProofOnly<List<Charge>>,
  pub readonly is_added: ProofOnly<List<Bool>>,
}
  claim @is_added.size == @charges.size
    and are_in_order(@charges)
    and total_weight(@charges) <= Int.max_value()
  claim @nodes.size % 2 == 0
    and is_power_of_two(@nodes.size / 2)
    and @charges.size <= @nodes.size / 2
  claim every node in 2..@nodes.size {
    describes_node(@nodes[node], node, @nodes.size / 2, @rate, @charges, @is_added)
  }

pub fn StartTree.new(rate: Rate, charges: [Charge]) -> StartTree {
  proved require are_in_order(charges) and total_weight(charges) <= Int.max_value()
  claim result.charges == charges and every is_added in result.is_added { not is_added }

  var leaves = 1
  while leaves < charges.size {
    decreases charges.size - leaves

    leaves *= 2
  }

  StartTree {
    rate,
    nodes: List.filled(2 * leaves, none),
    charges: proof_only(charges),
    is_added: proof_only(charges.map(_ => false)),
  }
}

// Fills a leaf, and describes all the charges that have been added.
pub fn StartTree.add(edit self, leaf: Size, charge: Charge) -> Stretch {
  proved require leaf < @charges.size and charge == @charges[leaf]
  claim @charges == old @charges and @is_added == (old @is_added).with_item_at(leaf, true)
  claim result.weight == added_weight(@charges, @is_added, 0, @charges.size, result.from.micros())
  claim any i, each in @charges { @is_added[i] and each.time.from == result.from }

  spec leaves = @nodes.size / 2
  @is_added = proof_only(@is_added.with_item_at(leaf, true))
  var node = @nodes.size / 2 + leaf
  var stretch = Stretch { total: charge.weight, from: charge.time.from, weight: charge.weight }

  // Only the nodes above the leaf are out of date.
  prove every other in 2..2 * leaves {
    is_under(node, other)
      or describes_node(@nodes[other], other, leaves, @rate, @charges, @is_added)
  } by {
    if not is_under(node, other) { leaves_are_under(other, leaves, leaf) }
  }

  while node > 1 {
    invariant describes_node(stretch, node, leaves, @rate, @charges, @is_added)
    invariant every other in 2..2 * leaves {
      is_under(node, other)
        or describes_node(@nodes[other], other, leaves, @rate, @charges, @is_added)
    }

    decreases node

    @nodes[node] = stretch
    spec left = node / 2 * 2
    spec low = first_leaf(left, leaves)
    spec middle = end_leaf(left, leaves)
    spec high = end_leaf(left + 1, leaves)
    proof leaves_adjoin(left, leaves)
    proof has_leaves(left, leaves)
    prove node ^ 1 == if node % 2 == 0 { node + 1 } else { node - 1 } by bits
    prove not is_under(node, node ^ 1)
    proof halves_join(@nodes[left], @nodes[left + 1], @rate, @charges, @is_added, low, middle, high)
    if @nodes[node ^ 1] is some(other) {
      stretch = if node % 2 == 0 {
        join(@rate, stretch, other)
      } else {
        join(@rate, other, stretch)
      }
    }

    node /= 2
  }

  proof root_has_all(1, leaves)
  proof beyond_the_charges(@charges, @is_added, leaves, stretch.from.micros())
  stretch
}

fn join(rate: Rate, early: Stretch, late: Stretch) -> Stretch {
  proved require early.total + late.total <= Int.max_value() and early.weight <= early.total

  total = early.total + late.total
  weight = early.weight + late.total
  gained = i128(weight - late.weight) * rate.per.micros()
  refilled = i128(rate.weight) * (late.from - early.from).micros()
  if gained > refilled {
    Stretch { total, from: early.from, weight }
  } else {
    Stretch { ..late, total }
  }
}

// The weight of the added charges at low..high that start at the microsecond `from` or later.
pub spec fn added_weight(
  charges: [Charge],
  is_added: [Bool],
  low: Int,
  high: Int,
  from: Int,
) -> Int {
  decreases high - low
  claim result >= 0

  if high <= low { return 0 }
  last = high - 1
  added_weight(charges, is_added, low, last, from)
    + if is_there(charges, is_added, last) and from <= charges[last].time.from.micros() {
      charges[last].weight
    } else {
      0
    }
}

spec fn is_there(charges: [Charge], is_added: [Bool], at: Int) -> Bool {
  0 <= at < charges.size and at < is_added.size and is_added[at]
}

// Whether this is the Stretch of the added charges at low..high, or none if there are none.
spec fn describes(
  stretch: Stretch?,
  rate: Rate,
  charges: [Charge],
  is_added: [Bool],
  low: Int,
  high: Int,
) -> Bool {
  opaque
  Stretch { total, from, weight } = stretch
    else return every at in low..high { not is_there(charges, is_added, at) }

  total == added_weight(charges, is_added, low, high, first_micros)
    and weight == added_weight(charges, is_added, low, high, from.micros())
    and (any at in low..high {
      is_there(charges, is_added, at) and charges[at].time.from == from
    })
    and every start: Int {
      later = added_weight(charges, is_added, low, high, start)
      later == 0 or lead(rate, later, start) <= lead(rate, weight, from.micros())
    }
}

spec fn describes_node(
  stretch: Stretch?,
  node: Int,
  leaves: Int,
  rate: Rate,
  charges: [Charge],
  is_added: [Bool],
) -> Bool {
  describes(stretch, rate, charges, is_added, first_leaf(node, leaves), end_leaf(node, leaves))
}

// How far this weight from this start is ahead of the rate, give or take a constant.
spec fn lead(rate: Rate, weight: Int, start: Int) -> Int {
  weight * rate.per.micros() + rate.weight * start
}

spec fn is_power_of_two(n: Int) -> Bool {
  decreases n
  claim if result { n >= 1 }

  n == 1 or (n > 1 and n % 2 == 0 and is_power_of_two(n / 2))
}

// The leaves under a node are first_leaf..end_leaf.
spec fn first_leaf(node: Int, leaves: Int) -> Int {
  decreases leaves - node

  if 1 <= node < leaves { first_leaf(2 * node, leaves) } else { node - leaves }
}

spec fn end_leaf(node: Int, leaves: Int) -> Int {
  decreases leaves - node

  if 1 <= node < leaves { end_leaf(2 * node + 1, leaves) } else { node - leaves + 1 }
}

// Whether `node` is `top` or one of its descendants.
spec fn is_under(node: Int, top: Int) -> Bool {
  decreases node

  node == top or (node > top and node > 0 and is_under(node / 2, top))
}
