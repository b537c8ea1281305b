test "every range has its own largest weight" (weights: List<Weight>) {
  maxima = Maxima(weights)
  for from in 0..=weights.size {
    for to in from..=weights.size {
      expect maxima.largest(from, to) == (weights[from..to].max() else 0)
    }
  }
}
