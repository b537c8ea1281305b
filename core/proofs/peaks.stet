// The lemmas behind the claims on peaks.
part of peaks

proof fn brackets_the_need(peak: Peak, pool: Pool, rule: Rule) {
  require pool.log.size <= Size.max_items(), are_members(pool.members, pool.log)
  require is_burst_of(peak.certain, :inside, pool, rule)
    or is_burst_of(peak.certain, :alone, pool, rule)
    or (peak.certain.admissions.is_empty()
      and peak.certain.weight == 0
      and peak.certain.needed == 0)
  require is_burst_of(peak.possible, :overlapping, pool, rule)
  require is_always_obeyed(pool, rule.with_capacity(peak.possible.needed))
  claim is_peak_of(peak, pool, rule)

  basis: Basis = if is_burst_of(peak.certain, :inside, pool, rule) { :inside } else { :alone }

  if is_burst_of(peak.certain, basis, pool, rule) {
    shows_its_need(peak.certain, basis, pool, rule)
  }

  shows_its_need(peak.possible, :overlapping, pool, rule)
  prove every capacity: Weight {
    is_always_obeyed(pool, rule.with_capacity(capacity)) == (capacity >= peak.possible.needed)
      and if capacity < peak.certain.needed { always_break(pool, rule.with_capacity(capacity)) }
  } by {
    the_pool_breaks_too(peak.certain.admissions, pool, rule.with_capacity(capacity))
    the_pool_breaks_too(peak.possible.admissions, pool, rule.with_capacity(capacity))
    if capacity >= peak.possible.needed {
      roomier_is_obeyed(pool, rule, peak.possible.needed, capacity)
    }
  }
}

pub proof fn first_is_tightest(peaks: [Peak], pools: Pools, rule: Rule) {
  require peaks.size <= Size.max_items(), are_peaks(peaks, pools, rule)
  claim is_tightest(most_needed(peaks), pools, rule)

  prove every capacity: Weight {
    every name: Text {
      if capacity >= most_needed(peaks) {
        is_always_obeyed(pools.named(name), rule.with_capacity(capacity))
      }
    }
  } by {
    pool = pools.named(name)
    if not admits_any(pool) { idle_pools_obey(pool, rule.with_capacity(capacity)) }
  }
}

pub proof fn idle_pools_obey(pool: Pool, rule: Rule) {
  require not admits_any(pool)
  claim is_always_obeyed(pool, rule) and countable_weight(pool) == 0
}

proof fn roomier_is_obeyed(pool: Pool, rule: Rule, small: Weight, large: Weight) {
  require small <= large, is_always_obeyed(pool, rule.with_capacity(small))
  claim is_always_obeyed(pool, rule.with_capacity(large))
}
