// The lemma behind a tally's claims.
part of tallies

proof fn earliest_steps(steps: [Step], count: Int, micros: Int) {
  require 0 <= count <= steps.size
  require every i in 0..steps.size { (i < count) == (steps[i].time.micros() < micros) }
  claim weight_of(steps, micros) == steps[..count].sum(step => step.weight)
}
