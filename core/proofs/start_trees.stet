// The lemmas behind StartTree's claims.
part of start_trees

// Each node's leaves follow on from those of the node before it in its row.
proof fn leaves_adjoin(node: Int, leaves: Int) {
  require is_power_of_two(leaves), 1 <= node < 2 * leaves - 1, not is_power_of_two(node + 1)
  decreases leaves - node
  claim end_leaf(node, leaves) == first_leaf(node + 1, leaves)

  if node < leaves { leaves_adjoin(2 * node + 1, leaves) }
}

proof fn has_leaves(node: Int, leaves: Int) {
  require is_power_of_two(leaves), 1 <= node < 2 * leaves
  decreases leaves - node
  claim 0 <= first_leaf(node, leaves) < end_leaf(node, leaves)

  if node < leaves {
    has_leaves(2 * node, leaves)
    has_leaves(2 * node + 1, leaves)
    leaves_adjoin(2 * node, leaves)
  }
}

proof fn root_has_all(node: Int, leaves: Int) {
  require is_power_of_two(leaves), is_power_of_two(node), node <= leaves
  decreases leaves - node
  claim first_leaf(node, leaves) == 0 and end_leaf(2 * node - 1, leaves) == leaves

  if node < leaves {
    powers_double(node, leaves)
    root_has_all(2 * node, leaves)
  }
}

proof fn powers_double(small: Int, large: Int) {
  require is_power_of_two(small), is_power_of_two(large), small < large
  decreases small
  claim 2 * small <= large

  if small > 1 { powers_double(small / 2, large / 2) }
}

proof fn leaves_are_under(node: Int, leaves: Int, leaf: Int) {
  require is_power_of_two(leaves), 1 <= node < 2 * leaves
  decreases leaves - node
  claim if first_leaf(node, leaves) <= leaf < end_leaf(node, leaves) {
    is_under(leaves + leaf, node)
  }

  if node < leaves {
    leaves_adjoin(2 * node, leaves)
    leaves_are_under(2 * node, leaves, leaf)
    leaves_are_under(2 * node + 1, leaves, leaf)
    under_its_parent(leaves + leaf, 2 * node)
    under_its_parent(leaves + leaf, 2 * node + 1)
  }
}

proof fn under_its_parent(node: Int, top: Int) {
  require top >= 2
  decreases node
  claim if is_under(node, top) { is_under(node, top / 2) }

  if node > top { under_its_parent(node / 2, top) }
}

proof fn beyond_the_charges(charges: [Charge], is_added: [Bool], high: Int, from: Int) {
  require high >= charges.size
  claim added_weight(charges, is_added, 0, high, from)
    == added_weight(charges, is_added, 0, charges.size, from)
}

// What a range weighs from a start that's before all of its charges, after all, or anywhere.
proof fn weight_from(charges: [Charge], is_added: [Bool], low: Int, high: Int, from: Int) {
  decreases high - low
  claim added_weight(charges, is_added, low, high, from)
    <= added_weight(charges, is_added, low, high, first_micros)
  claim if every at in low..high {
    if is_there(charges, is_added, at) { from <= charges[at].time.from.micros() }
  } {
    added_weight(charges, is_added, low, high, from)
      == added_weight(charges, is_added, low, high, first_micros)
  }

  claim if added_weight(charges, is_added, low, high, from) > 0 {
    any at in low..high {
      is_there(charges, is_added, at) and from <= charges[at].time.from.micros()
    }
  }

  if low < high { weight_from(charges, is_added, low, high - 1, from) }
}

proof fn weight_fits(charges: [Charge], is_added: [Bool], low: Int, high: Int) {
  require 0 <= high
  decreases high
  claim added_weight(charges, is_added, low, high, first_micros)
    <= total_weight(charges[..min(high, charges.size)])

  if high > 0 { weight_fits(charges, is_added, low, high - 1) }
}

// A node is described by its children's join, or by whichever of them isn't empty.
proof fn halves_join(
  early: Stretch?,
  late: Stretch?,
  rate: Rate,
  charges: [Charge],
  is_added: [Bool],
  low: Int,
  middle: Int,
  high: Int,
) {
  require are_in_order(charges),
    total_weight(charges) <= Int.max_value(),
    0 <= low <= middle <= high
  require describes(early, rate, charges, is_added, low, middle)
  require describes(late, rate, charges, is_added, middle, high)
  claim if early is none { describes(late, rate, charges, is_added, low, high) }
  claim if late is none { describes(early, rate, charges, is_added, low, high) }
  claim if early is some(a) and late is some(b) {
    a.total + b.total <= Int.max_value()
      and a.weight <= a.total
      and describes(join(rate, a, b), rate, charges, is_added, low, high)
  }

  prove every from: Int {
    added_weight(charges, is_added, low, high, from)
      == added_weight(charges, is_added, low, middle, from)
        + added_weight(charges, is_added, middle, high, from)
  }

  prove every from: Int {
    (if early is none { added_weight(charges, is_added, low, middle, from) == 0 })
      and (if late is none { added_weight(charges, is_added, middle, high, from) == 0 })
  } by {
    weight_from(charges, is_added, low, middle, from)
  }

  if early is some(a) and late is some(b) {
    // Whatever start counts an early charge counts all the late ones.
    prove every from: Int {
      if added_weight(charges, is_added, low, middle, from) > 0 or from == a.from.micros() {
        added_weight(charges, is_added, middle, high, from) == b.total and from <= b.from.micros()
      }
    }

    weight_fits(charges, is_added, low, high)
    joined = join(rate, a, b)
    prove lead(rate, joined.weight, joined.from.micros())
      == max(lead(rate, a.weight + b.total, a.from.micros()), lead(rate, b.weight, b.from.micros()))
    prove joined.weight == added_weight(charges, is_added, low, high, joined.from.micros())
  }
}
