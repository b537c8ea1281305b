// The lemmas behind the claims on certain readings.
part of certain

// What has ended by `to`, less what started too early, is what lies inside the window.
proof fn window_weight(
  charges: [Charge],
  narrow: [Charge],
  load: Load,
  per: Duration,
  to: Moment,
  too_early: Int,
) {
  spec starts = load.starts
  spec ends = load.ends

  require per > 0s, narrow == charges.filter(charge => charge.time.length() < per)
  require any charge in narrow { charge.time.to == to }
  require load.has_the_times(narrow), load.has_the_weights(narrow)
  require too_early == starts.rank((to - (per - 1us)).micros())

  claim too_early < starts.times.size and starts.times[too_early] <= to
  claim ends.before(to.micros() + 1) - starts.totals[too_early]
    == inside_weight(charges, starts.times[too_early].micros(), to.micros())

  from = starts.times[too_early].micros()
  earliest = (to - (per - 1us)).micros()
  prove ends.before(to.micros() + 1) - starts.before(earliest)
    == inside_weight(narrow, earliest, to.micros())
  prove every charge in narrow {
    (earliest <= charge.time.from.micros()) == (from <= charge.time.from.micros())
  }

  prove inside_weight(narrow, earliest, to.micros()) == inside_weight(narrow, from, to.micros())
}

proof fn added_by_then(charges: [Charge], is_added: [Bool], from: Int, to: Int) {
  require is_added.size == charges.size
  require every i, charge in charges { is_added[i] == (charge.time.to.micros() <= to) }
  claim added_weight(charges, is_added, 0, charges.size, from) == inside_weight(charges, from, to)
}
