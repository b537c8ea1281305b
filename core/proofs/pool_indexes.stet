// The lemma behind a pool index's claims.
part of pool_indexes

proof fn sources_of_parts(sources: [Source], parts: [Scope], scope: Scope, log: [Decision]) {
  require are_parts(parts, scope), sources.size == parts.size
  require every i, source in sources {
    source.scope() == parts[i] and if source is :by_time(roster) { roster.log == log }
  }

  claim are_sources(sources, scope, log)
}
