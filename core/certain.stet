// Periods that were heavy wherever the times fall. A reading here counts just the charges whose
// whole spans lie inside its own.
import ./readings { Charge, Reading, counts_inside, counts_one, inside_weight, total_weight }
import ./rules { Rate, Rule, Weight }
import ./spans { Span }
import ./tallies { Step, Tally, TooHeavy, weight_of }

// For each charge that fits in one window, a reading of the window that ends with it.
pub fn single_windows(rate: Rate, charges: [Charge]) -> List<Reading> fails TooHeavy {
  claim if fails { total_weight(charges) > Int.max_value() }
  claim if succeeds {
    every reading in result { counts_inside(reading, :window(rate), charges) }
  }

  narrow = charges.filter(charge => charge.time.length() < rate.per)
  starts = Tally(narrow.map(charge => Step { time: charge.time.from, weight: charge.weight }))
  ends = Tally(narrow.map(charge => Step { time: charge.time.to, weight: charge.weight }))
  ends.times.map(to => {
    // A narrow charge that starts before the window also ends before the window does.
    too_early = starts.count_before(to - (rate.per - 1us))
    proof window_weight(charges, narrow, starts, ends, rate.per, to, too_early)
    weight = ends.weight_through(to) - starts.totals[too_early]
    Reading(:window(rate), Span { from: starts.times[too_early], to }, weight)
  })
}

proof fn window_weight(
  charges: [Charge],
  narrow: [Charge],
  starts: Tally,
  ends: Tally,
  per: Duration,
  to: Moment,
  too_early: Int,
) {
  require per > 0s, narrow == charges.filter(charge => charge.time.length() < per)
  require any charge in narrow { charge.time.to == to }
  require every charge in narrow { starts.times.has(charge.time.from) }
  require too_early == starts.rank((to - (per - 1us)).micros())
  require every micros: Int {
    starts.before(micros) == weight_of(
      narrow.map(charge => Step { time: charge.time.from, weight: charge.weight }),
      micros,
    )
  }

  require ends.before(to.micros() + 1) == weight_of(
    narrow.map(charge => Step { time: charge.time.to, weight: charge.weight }),
    to.micros() + 1,
  )
  claim too_early < starts.times.size and starts.times[too_early] <= to
  claim ends.before(to.micros() + 1) - starts.totals[too_early]
    == inside_weight(charges, starts.times[too_early].micros(), to.micros())

  prove too_early < starts.times.size and starts.times[too_early] <= to

  from = starts.times[too_early].micros()
  earliest = (to - (per - 1us)).micros()
  prove ends.before(to.micros() + 1) - starts.before(earliest)
    == inside_weight(narrow, earliest, to.micros())
  prove every charge in narrow {
    (earliest <= charge.time.from.micros()) == (from <= charge.time.from.micros())
  }

  prove inside_weight(narrow, earliest, to.micros()) == inside_weight(narrow, from, to.micros())
  prove inside_weight(narrow, from, to.micros()) == inside_weight(charges, from, to.micros())
}

// For each charge, a reading of it alone. A request can't be split, so the rule needs room for all
// of it at once, however uncertain its time is.
pub fn single_charges(charges: [Charge]) -> List<Reading> {
  claim result.size == charges.size and every reading in result { counts_one(reading, charges) }

  charges.map(charge => Reading { span: charge.time, weight: charge.weight, needed: charge.weight })
}

// For each moment at which a charge ends, a reading of the period up to then that's furthest ahead
// of the rule's sustained rate. That's the worst period for a bucket. For a window, it finds
// traffic that's too heavy for several windows together, though no one window is sure to hold it.
// The charges have to be in order of their starts, and their total has to fit in a Weight.
pub fn sustained(rule: Rule, charges: [Charge]) -> List<Reading> {
  var by_end = List.filled_by(charges.size, at => at)
  by_end.sort_by_int(at => charges[at].time.to.micros())

  var tree = StartTree(rule.rate(), charges.size), readings = List<Reading>()
  for done, at in by_end {
    worst = tree.add(at, charges[at])
    to = charges[at].time.to
    if by_end.get(done + 1) is some(next) and charges[next].time.to == to { continue }
    readings.push(Reading(rule, Span { from: worst.from, to }, worst.weight))
  }

  readings
}

// Describes some charges that are next to each other in order of their starts. Of their `total`,
// `weight` starts at `from` or later, and no other start leaves the traffic further ahead.
data Stretch { total: Weight, from: Moment, weight: Weight }

// A segment tree with a leaf for each charge, which is empty until that charge is added. A charge
// with a wide span is added late but starts early, so a running maximum wouldn't do.
type StartTree { rate: Rate, nodes: List<Stretch?> }

fn StartTree.new(rate: Rate, size: Size) -> StartTree {
  var leaves = 1
  while leaves < size {
    decreases size - leaves

    leaves *= 2
  }

  StartTree { rate, nodes: List.filled(2 * leaves, none) }
}

// Fills a leaf, and describes all the charges that have been added.
fn StartTree.add(edit self, leaf: Size, charge: Charge) -> Stretch {
  var node = @nodes.size / 2 + leaf
  var stretch = Stretch { total: charge.weight, from: charge.time.from, weight: charge.weight }
  while node > 1 {
    decreases node

    @nodes[node] = stretch
    if @nodes[node ^ 1] is some(other) {
      stretch = if node % 2 == 0 {
        join(@rate, stretch, other)
      } else {
        join(@rate, other, stretch)
      }
    }

    node /= 2
  }

  stretch
}

fn join(rate: Rate, early: Stretch, late: Stretch) -> Stretch {
  total = early.total + late.total
  weight = early.weight + late.total
  gained = i128(weight - late.weight) * rate.per.micros()
  refilled = i128(rate.weight) * (late.from - early.from).micros()
  if gained > refilled {
    Stretch { total, from: early.from, weight }
  } else {
    Stretch { ..late, total }
  }
}
