// The lemma behind a statement's claims.
part of statements

proof fn true_use_is_between(log: [Decision], members: [Size], from: Int, to: Int) {
  claim every times: List<Int> {
    if is_placement(log, times) {
      sure_weight(log, members, from, to)
        <= admitted_weight(log, members, Span.all_time(), times, from, to)
        <= possible_weight(log, members, Span.all_time(), from, to)
    }
  }
}
