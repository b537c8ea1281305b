// The lemmas behind the claims on peaks.
part of peaks

proof fn brackets_the_need(
  peak: Peak,
  rule: Rule,
  in_force: Span,
  log: [Decision],
  members: [Size],
) {
  require log.size <= Size.max_items(), are_members(members, log)
  require is_burst_of(peak.certain, :inside, rule, in_force, log, members)
    or is_burst_of(peak.certain, :alone, rule, in_force, log, members)
    or (peak.certain.admissions.is_empty()
      and peak.certain.weight == 0
      and peak.certain.needed == 0)
  require is_burst_of(peak.possible, :overlapping, rule, in_force, log, members)
  require is_always_obeyed(rule.with_capacity(peak.possible.needed), in_force, log, members)
  claim is_peak_of(peak, rule, in_force, log, members)

  basis: Basis = if is_burst_of(peak.certain, :inside, rule, in_force, log, members) {
    :inside
  } else {
    :alone
  }

  if is_burst_of(peak.certain, basis, rule, in_force, log, members) {
    shows_its_need(peak.certain, basis, rule, in_force, log, members)
  }

  shows_its_need(peak.possible, :overlapping, rule, in_force, log, members)
  prove every capacity: Weight {
    is_always_obeyed(rule.with_capacity(capacity), in_force, log, members)
        == (capacity >= peak.possible.needed)
      and if capacity < peak.certain.needed {
        always_break(rule.with_capacity(capacity), in_force, log, members)
      }
  } by {
    the_pool_breaks_too(
      rule.with_capacity(capacity),
      in_force,
      log,
      peak.certain.admissions,
      members,
    )
    the_pool_breaks_too(
      rule.with_capacity(capacity),
      in_force,
      log,
      peak.possible.admissions,
      members,
    )
    if capacity >= peak.possible.needed {
      roomier_is_obeyed(rule, in_force, peak.possible.needed, capacity, log, members)
    }
  }
}

pub proof fn first_is_tightest(
  peaks: [Peak],
  rule: Rule,
  in_force: Span,
  log: [Decision],
  scope: Scope,
) {
  require peaks.size <= Size.max_items(), are_peaks(peaks, rule, in_force, log, scope)
  claim is_tightest(most_needed(peaks), rule, in_force, log, scope)

  prove every capacity: Weight {
    every pool: Text {
      if capacity >= most_needed(peaks) {
        is_always_obeyed(rule.with_capacity(capacity), in_force, log, members_of(log, scope, pool))
      }
    }
  } by {
    members = members_of(log, scope, pool)
    if not admits_any(log, members, in_force) {
      idle_pools_obey(rule.with_capacity(capacity), in_force, log, members)
    }
  }
}

proof fn idle_pools_obey(rule: Rule, in_force: Span, log: [Decision], positions: [Size]) {
  require not admits_any(log, positions, in_force)
  claim is_always_obeyed(rule, in_force, log, positions)
    and countable_weight(log, positions, in_force) == 0
}

proof fn roomier_is_obeyed(
  rule: Rule,
  in_force: Span,
  small: Weight,
  large: Weight,
  log: [Decision],
  positions: [Size],
) {
  require small <= large, is_always_obeyed(rule.with_capacity(small), in_force, log, positions)
  claim is_always_obeyed(rule.with_capacity(large), in_force, log, positions)
}
