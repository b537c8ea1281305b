// A slow model for the tests, and small worlds to try it on. It tries every way that the times can
// fall, and plays each through a plain limiter. It uses the package's types and none of its logic.
import ./decisions { Decision, Outcome }
import ./readings { Charge }
import ./resets { Resets }
import ./rules { Rate, Rule }
import ./spans { Span }

// Times and periods are a few microseconds, so that ties and exact boundaries are common.
pub type Tick = Int where 0 <= it <= 11
pub type Small = Int where 0 <= it <= 3
pub type Period = Int where 1 <= it <= 5

pub data SmallCharge { from: Tick, slack: Small, weight: Small }
pub type Kind = window | bucket | quota
pub data SmallRule { kind: Kind, weight: Small, per: Period, burst: Small, anchor: Tick = 0 }
pub type SmallCharges = List<SmallCharge> where it.size <= 5

pub fn tick(n: Int) -> Moment { Moment.epoch() + n * 1us }

pub fn ticks(from: Int, to: Int) -> Span { Span { from: tick(from), to: tick(to) } }

pub fn SmallCharge.charge(self) -> Charge {
  Charge { time: ticks(@from, @from + @slack), weight: @weight }
}

pub fn SmallRule.rule(self) -> Rule {
  rate = Rate { weight: @weight, per: @per * 1us }
  match @kind {
    :window => :window(rate)
    :bucket => :bucket(rate, @burst)
    :quota => :quota(@weight, @schedule().resets())
  }
}

pub fn SmallRule.schedule(self) -> SmallResets { SmallResets { per: @per, anchor: @anchor } }

pub fn SmallRule.capacity(self) -> Int {
  if @kind is :bucket { @burst } else { @weight }
}

// Resets at the tick `anchor`, and every `per` ticks before and after it.
pub data SmallResets { per: Period, anchor: Tick }

pub fn SmallResets.resets(self) -> Resets { Resets.fixed(@per * 1us, tick(@anchor)) }

// The last reset at or before `now`.
pub fn SmallResets.last_by(self, now: Int) -> Int {
  var at = now
  while (at - @anchor) % @per != 0 { at -= 1 }
  at
}

// The ticks at which a limit is in force. An end that's none is open.
pub data Term { first: Tick? = none, last: Tick? = none } where (first else 0) <= (last else 11)

pub fn Term.has(self, at: Int) -> Bool { (@first else at) <= at <= (@last else at) }

pub fn Term.counted(self, events: [Event]) -> List<Event> { events.filter(event => @has(event.at)) }

pub fn Term.span(self) -> Span {
  Span {
    from: @first.map(at => tick(at)) else Span.all_time().from,
    to: @last.map(at => tick(at)) else Span.all_time().to,
  }
}

pub fn SmallCharge.ticks(self) -> List<Int> { List.filled_by(@slack + 1, late => @from + late) }

pub data Event { at: Int, weight: Int }

pub fn placements(charges: [SmallCharge]) -> List<List<Event>> {
  var all: List<List<Event>> = [[]]
  for charge in charges {
    all = all.flat_map(events => {
      List.filled_by(charge.slack + 1, late => {
        events + [Event { at: charge.from + late, weight: charge.weight }]
      })
    })
  }

  all
}

// How much of the limit is in use after the events at `now`.
pub fn SmallRule.in_use(self, events: [Event], now: Int) -> Int {
  if @kind is :window { return weight_during(events, now - @per + 1, now) }
  if @kind is :quota { return weight_during(events, @schedule().last_by(now), now) }

  // Tokens are counted in parts, of which `weight` come back at each tick.
  var missing = 0
  for at in 0..=now {
    missing = max(missing - @weight, 0) + weight_during(events, at, at) * @per
  }

  missing.ceil_div(@per)
}

// Whether a limiter has room for this weight after the events at `now`. Its bucket stops at empty.
pub fn SmallRule.has_room(self, events: [Event], now: Int, weight: Int) -> Bool {
  if @kind is not :bucket { return @in_use(events, now) + weight <= @capacity() }

  var held = @burst * @per
  for at in 0..=now {
    held = min(held + @weight, @burst * @per)
    for event in events.filter(event => event.at == at) { held -= min(event.weight * @per, held) }
  }

  held >= weight * @per
}

pub fn SmallRule.most_in_use(self, events: [Event]) -> Int {
  events.map(event => @in_use(events, event.at)).max() else 0
}

// The capacity that it takes to admit one charge, or all those that lie inside one period. The
// kindest times may need more than this.
pub fn SmallRule.plainly_needed(self, charges: [SmallCharge]) -> Int {
  var most = charges.map(charge => Int(charge.weight)).max() else 0
  for first in charges {
    for last in charges {
      length = last.from + last.slack - first.from
      weight = charges.sum(each => {
        is_inside = first.from <= each.from and each.from + each.slack <= first.from + length
        if is_inside { Int(each.weight) } else { 0 }
      })

      if length < 0 { continue }
      if @kind is :bucket {
        most = max(most, weight - @weight * length / @per)
      } else if @share_a_limit(first.from, first.from + length) {
        most = max(most, weight)
      }
    }
  }

  most
}

// Whether two ticks are in one window, or in one of a quota's periods.
pub fn SmallRule.share_a_limit(self, from: Int, to: Int) -> Bool {
  if @kind is :quota { @schedule().last_by(to) <= from } else { to - from < @per }
}

pub fn weight_during(events: [Event], from: Int, to: Int) -> Int {
  events.sum(event => if from <= event.at <= to { event.weight } else { 0 })
}

pub fn SmallCharge.decision(self, key: Str, outcome: Outcome) -> Decision {
  Decision { keys: [key], time: @charge().time, weight: @weight, outcome }
}
