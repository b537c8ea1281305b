// The lemma behind the claims on usage.
part of usages

proof fn rises_only_at_starts(meter: Meter, used: Int, then: Int, more: Int, now: Int) {
  require meter.uses_at_most(used, then), used <= more
  require meter.has_started(then), first_micros <= then <= now
  require meter.starts().rank(then + 1) == meter.starts().rank(now + 1)
  claim meter.uses_at_most(more, now)

  match meter {
    :gauge(gauge) => room_lasts(gauge, meter.capacity() - used, then, meter.capacity() - more, now)
    :bucket(bucket) => only_refills(bucket, used, then, more, now)
  }
}
