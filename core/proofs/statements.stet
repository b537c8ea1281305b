// The lemma behind a statement's claims.
part of statements

proof fn true_use_is_between(pool: Pool, from: Int, to: Int) {
  require pool.in_force == Span.all_time()
  claim every times: List<Int> {
    if is_placement(pool.log, times) {
      sure_weight(pool, from, to)
        <= admitted_weight(pool, times, from, to)
        <= possible_weight(pool, from, to)
    }
  }
}
