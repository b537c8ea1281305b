// The largest of any range of weights, in logarithmic time.
import ./rules { Weight }

// A segment tree. The weights fill the second half of the nodes, and node i of the first half is
// the larger of nodes 2i and 2i + 1.
pub type Maxima { pub readonly size: Size, nodes: List<Weight> } where nodes.size == 2 * size
  claim every at in 1..@size { @nodes[at] == max(@nodes[2 * at], @nodes[2 * at + 1]) }

pub fn Maxima.new(weights: [Weight]) -> Maxima {
  claim result.size == weights.size and every at, weight in weights { result.at(at) == weight }

  var nodes = List.filled(weights.size, Weight(0))
  nodes.extend(weights)
  for at in reverse 1..weights.size { nodes[at] = max(nodes[2 * at], nodes[2 * at + 1]) }
  Maxima { size: weights.size, nodes }
}

// The largest of the weights at from..to, or 0 if there are none.
pub fn Maxima.largest(self, from: Size, to: Size) -> Weight {
  require from <= @size and to <= @size
  claim every at in from..to { @at(at) <= result }
  claim every bound: Weight {
    if every at in from..to { @at(at) <= bound } { result <= bound }
  }

  var low = @size + from, high = @size + to, largest: Weight = 0
  while low < high {
    invariant 0 <= low and (low >= 1 or high == 0) and high <= 2 * @size

    // Any bound on what's been read and what's left to read is a bound on the whole range.
    invariant every bound: Int {
      if largest <= bound and @are_at_most(low, high, bound) {
        @are_at_most(@size + from, @size + to, bound)
      }
    }

    // And any bound on the whole range is a bound on those.
    invariant every bound: Weight {
      if @are_at_most(@size + from, @size + to, bound) {
        largest <= bound and @are_at_most(low, high, bound)
      }
    }

    decreases high - low

    largest = max(largest, max(@nodes[low], @nodes[high - 1]))
    (low, high) = ((low + 1) / 2, high / 2)
  }

  prove @are_at_most(low, high, largest)
  largest
}

pub spec fn Maxima.at(self, at: Int) -> Int { @nodes.get(@size + at) else 0 }

spec fn Maxima.are_at_most(self, low: Int, high: Int, bound: Int) -> Bool {
  every at in max(low, 0)..min(high, @nodes.size) { @nodes[at] <= bound }
}
