// The lemmas behind the claims on certain readings.
part of certain

// What has ended by `to`, less what started too early, is what lies inside the window.
proof fn window_weight(
  charges: [Charge],
  narrow: [Charge],
  starts: Tally,
  ends: Tally,
  per: Duration,
  to: Moment,
  too_early: Int,
) {
  require per > 0s, narrow == charges.filter(charge => charge.time.length() < per)
  require any charge in narrow { charge.time.to == to }
  require every charge in narrow { starts.times.has(charge.time.from) }
  require too_early == starts.rank((to - (per - 1us)).micros())
  require every micros: Int {
    starts.before(micros) == weight_of(
      narrow.map(charge => Step { time: charge.time.from, weight: charge.weight }),
      micros,
    )
  }

  require ends.before(to.micros() + 1) == weight_of(
    narrow.map(charge => Step { time: charge.time.to, weight: charge.weight }),
    to.micros() + 1,
  )
  claim too_early < starts.times.size and starts.times[too_early] <= to
  claim ends.before(to.micros() + 1) - starts.totals[too_early]
    == inside_weight(charges, starts.times[too_early].micros(), to.micros())

  from = starts.times[too_early].micros()
  earliest = (to - (per - 1us)).micros()
  prove ends.before(to.micros() + 1) - starts.before(earliest)
    == inside_weight(narrow, earliest, to.micros())
  prove every charge in narrow {
    (earliest <= charge.time.from.micros()) == (from <= charge.time.from.micros())
  }

  prove inside_weight(narrow, earliest, to.micros()) == inside_weight(narrow, from, to.micros())
}

proof fn added_by_then(charges: [Charge], is_added: [Bool], from: Int, to: Int) {
  require is_added.size == charges.size
  require every i, charge in charges { is_added[i] == (charge.time.to.micros() <= to) }
  claim added_weight(charges, is_added, 0, charges.size, from) == inside_weight(charges, from, to)
}
