// The admissions in one pool, as charges against its limit.
part proofs/traffic

import ./decisions { Decision }
import ./meaning {
  Pool, admits_any, admitted_weight, are_members, countable_weight, is_countable, is_during,
  is_placement, possible_weight, sure_weight,
}
import ./readings { Charge, are_in_order, inside_weight, overlapping_weight, total_weight }
import ./spans { Span }

// One pool's decisions, under a limit that's in force for some span.
pub type Traffic {
  pub readonly name: Str,
  pub readonly log: [Decision],
  // The positions of the pool's decisions in the log.
  pub readonly members: [Size],
  pub readonly in_force: Span,
  // The other lists have an item for each admission that the limit could count, in order of the
  // charges' starts.
  pub readonly admissions: List<Size>,
  pub readonly charges: List<Charge>,
  pub readonly reaches: List<Moment>,
}
  claim are_members(@members, @log)
  claim are_charges(@charges, @pool().only(@admissions)) and are_in_order(@charges)
  claim @admissions.all_distinct(at => at) and every at in @admissions { @members.has(at) }
  claim charges_cover(@charges, @pool()) and weigh_the_same(@charges, @pool())
  claim total_weight(@charges) == countable_weight(@pool())
  claim have_the_times(@charges, @pool())
  claim @charges.is_empty() == not admits_any(@pool())
  claim @reaches.size == @charges.size and are_reaches(@reaches, @charges)

// Collects the admissions among a pool's members that could have come while a limit was in force.
pub fn Traffic.new(name: Str, log: [Decision], members: [Size], in_force: Span) -> Traffic {
  proved require are_members(members, log)
  claim result.name == name
    and result.log == log
    and result.members == members
    and result.in_force == in_force

  spec pool = Pool { name, log, members, in_force }
  var admissions = members.filter(at => {
    log[at].outcome is :admitted and in_force.overlaps(log[at].time)
  })

  admissions.sort_by_int(at => log[at].time.from.micros())
  charges = admissions.map(at => charge_for(log[at], in_force))

  prove charges_cover(charges, pool) by {
    prove every times: List<Int> {
      every from: Int {
        every to: Int {
          if is_placement(log, times) {
            admitted_weight(pool, times, from, to) <= overlapping_weight(charges, from, to)
          }
        }
      }
    } by {
      placed_within(charges, pool.only(admissions), times, from, to)
    }
  }

  prove weigh_the_same(charges, pool) by {
    prove every from: Int {
      every to: Int {
        (if in_force == Span.all_time() {
          inside_weight(charges, from, to) == sure_weight(pool, from, to)
        }) and overlapping_weight(charges, from, to) == possible_weight(pool, from, to)
      }
    } by {
      weighed_as_logged(charges, pool.only(admissions), from, to)
      prove if in_force == Span.all_time() {
        sure_weight(pool.only(admissions), from, to) == sure_weight(pool, from, to)
      }
    }
  }

  prove every at in members {
    if is_countable(log, at, in_force) { admissions.has(at) }
  }

  prove every i, at in admissions {
    charges[i].time == log[at].time.cut_to(in_force) and charges.has(charges[i])
  }

  prove have_the_times(charges, pool)

  var reaches = List<Moment>()
  for done, charge in charges {
    invariant reaches.size == done and are_reaches(reaches, charges)

    reaches.push(max(charge.time.to, reaches.last() else charge.time.to))
  }

  Traffic { name, log, members, in_force, admissions, charges, reaches }
}

fn charge_for(admission: Decision, in_force: Span) -> Charge {
  require in_force.overlaps(admission.time)

  Charge {
    time: admission.time.cut_to(in_force),
    weight: admission.weight,
    is_sure: in_force.contains(admission.time),
  }
}

// The latest moment at which an admission that may have come by `time` could have come.
pub fn Traffic.reach(self, time: Moment) -> Moment {
  proved require any charge in @charges { charge.time.from <= time }
  claim every charge in @charges {
    if charge.time.from <= time { charge.time.to <= result }
  }

  claim any charge in @charges { charge.time.from <= time and charge.time.to == result }

  @reaches[@count_started(time) - 1]
}

pub fn Traffic.count_started(self, time: Moment) -> Size {
  @charges.partition_point(charge => charge.time.from <= time)
}

pub spec fn Traffic.pool(self) -> Pool {
  Pool { name: @name, log: @log, members: @members, in_force: @in_force }
}

spec fn are_charges(charges: [Charge], pool: Pool) -> Bool {
  charges.size == pool.members.size and every i, at in pool.members {
    is_countable(pool.log, at, pool.in_force)
      and charges[i].time == pool.log[at].time.cut_to(pool.in_force)
      and charges[i].is_sure == is_during(pool.log[at].time, pool.in_force)
      and charges[i].weight == pool.log[at].weight
  }
}

// reaches[j] is the latest end among the charges up to j.
spec fn are_reaches(reaches: [Moment], charges: [Charge]) -> Bool {
  reaches.size <= charges.size and every j, reach in reaches {
    (every i in 0..j + 1 { charges[i].time.to <= reach and reaches[i] <= reach })
      and any i in 0..j + 1 { charges[i].time.to == reach }
  }
}

// Wherever the times fall, the members admit no more in a period than the charges could hold.
pub spec fn charges_cover(charges: [Charge], pool: Pool) -> Bool {
  every times: List<Int> {
    every from: Int {
      every to: Int {
        if is_placement(pool.log, times) {
          admitted_weight(pool, times, from, to) <= overlapping_weight(charges, from, to)
        }
      }
    }
  }
}

// Each of the members' admissions that the limit could count has a charge with that part of its
// time.
pub spec fn have_the_times(charges: [Charge], pool: Pool) -> Bool {
  opaque
  every at in pool.members {
    if is_countable(pool.log, at, pool.in_force) {
      any charge in charges { charge.time == pool.log[at].time.cut_to(pool.in_force) }
    }
  }
}

// In any period, the charges weigh what the members' admissions do.
pub spec fn weigh_the_same(charges: [Charge], pool: Pool) -> Bool {
  opaque
  every from: Int {
    every to: Int {
      (if pool.in_force == Span.all_time() {
        inside_weight(charges, from, to) == sure_weight(pool, from, to)
      }) and overlapping_weight(charges, from, to) == possible_weight(pool, from, to)
    }
  }
}
