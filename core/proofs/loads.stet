// The lemma behind a load's claims.
part of loads

proof fn started_less_ended(charges: [Charge], from: Int, to: Int) {
  require from <= to
  claim overlapping_weight(charges, from, to)
    == weight_of(
      charges.map(charge => Step { time: charge.time.from, weight: charge.weight }),
      to + 1,
    ) - weight_of(charges.map(charge => Step { time: charge.time.to, weight: charge.weight }), from)
}
