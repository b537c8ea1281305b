// The largest of any range of weights, in logarithmic time.
import ./rules { Weight }

// A segment tree. The weights fill the second half of the nodes, and node i of the first half is
// the larger of nodes 2i and 2i + 1.
pub type Maxima { pub readonly size: Size, nodes: List<Weight> } where nodes.size == 2 * size

pub fn Maxima.new(weights: [Weight]) -> Maxima {
  var nodes = List.filled(weights.size, Weight(0))
  nodes.extend(weights)
  for at in reverse 1..weights.size { nodes[at] = max(nodes[2 * at], nodes[2 * at + 1]) }
  Maxima { size: weights.size, nodes }
}

// The largest of the weights at from..to, or 0 if there are none.
pub fn Maxima.largest(self, from: Size, to: Size) -> Weight {
  require from <= @size and to <= @size

  var low = @size + from, high = @size + to, largest: Weight = 0
  while low < high {
    decreases high - low

    largest = max(largest, max(@nodes[low], @nodes[high - 1]))
    (low, high) = ((low + 1) / 2, high / 2)
  }

  largest
}
