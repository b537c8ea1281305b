// The lemma behind a listing's claims.
part of listings

proof fn sorted_draws_are_pools(by_pool: Listing, gathered: Listing, pools: Pools) {
  require pools.log.size <= Size.max_items(), adds_draws(gathered, Map(), pools)
  require every name: Text { by_pool.has(name) == gathered.has(name) }
  require every name, members in by_pool { is_sorted_set_of(members, gathered[name]) }
  claim are_pools(by_pool, pools)

  prove every name, members in by_pool {
    stand_for(members, pools.named(name))
      and every at in members { could_be_during(pools.log[at].time, pools.in_force) }
  } by {
    whole = pools.named(name).members
    prove every at in members { lists(gathered, name, at) and whole.has(at) }
    prove every at in whole {
      if could_be_during(pools.log[at].time, pools.in_force) {
        lists(gathered, name, at) and members.has(at)
      }
    }
  }
}
