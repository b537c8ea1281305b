// Positions in the log, listed under the names of keys or of pools.
part proofs/listings

import ./meaning { Pools, could_be_during, draws_on, stand_for }

pub type Listing = Map<Text, List<Size>>

pub fn add_positions(edit listing: Listing, name: Str, positions: [Size]) {
  claim every each: Text {
    every at: Int {
      lists(listing, each, at)
        == (lists(old listing, each, at)
          or (each == name and any added in positions { added == at }))
    }
  }

  listing.get_or_insert(name, []).extend(positions)
}

// Puts what was gathered for each pool in increasing order. A decision counts once in a pool,
// however many of its keys lead there.
pub fn sort_members(edit by_pool: Listing) {
  claim every pools: Pools {
    if pools.log.size <= Size.max_items() and adds_draws(old by_pool, Map(), pools) {
      are_pools(by_pool, pools)
    }
  }

  spec gathered = by_pool
  for _, edit members in by_pool {
    invariant every each: Text { by_pool.has(each) == gathered.has(each) }
    invariant every each, listed in by_pool {
      if _rest.has(each) {
        listed == gathered[each]
      } else {
        is_sorted_set_of(listed, gathered[each])
      }
    }

    sort_uniquely(edit members)
  }

  prove every pools: Pools {
    if pools.log.size <= Size.max_items() and adds_draws(gathered, Map(), pools) {
      are_pools(by_pool, pools)
    }
  } by {
    sorted_draws_are_pools(by_pool, gathered, pools)
  }
}

pub fn sort_uniquely(edit positions: List<Size>) {
  claim is_sorted_set_of(positions, old positions)

  positions.sort()
  positions.dedup()
}

pub spec fn lists(listing: Listing, name: Str, at: Int) -> Bool {
  listing.get(name) is some(positions) and any listed in positions { listed == at }
}

// Each pool has gained just those of its decisions that could have come while its limit was in
// force.
pub spec fn adds_draws(by_pool: Listing, before: Listing, pools: Pools) -> Bool {
  Pools { log, scope, in_force } = pools
  every name: Text {
    every at: Int {
      is_drawn = 0 <= at < log.size
        and draws_on(log[at], scope, name)
        and could_be_during(log[at].time, in_force)
      lists(by_pool, name, at) == (lists(before, name, at) or is_drawn)
    }
  }
}

// Each pool has just those of its decisions that could have come while its limit was in force, in
// increasing order. No pool that has any is missing.
pub spec fn are_pools(by_pool: Listing, pools: Pools) -> Bool {
  Pools { log, scope, in_force } = pools
  (every name, members in by_pool {
    stand_for(members, pools.named(name))
      and every at in members { could_be_during(log[at].time, in_force) }
  })
    and every name: Text {
      every at in 0..log.size {
        if draws_on(log[at], scope, name) and could_be_during(log[at].time, in_force) {
          by_pool.has(name)
        }
      }
    }
}

spec fn is_sorted_set_of(sorted: [Size], positions: [Size]) -> Bool {
  sorted.strictly_sorted((a, b) => a < b)
    and (every at in sorted { positions.has(at) })
    and every at in positions { sorted.has(at) }
}
