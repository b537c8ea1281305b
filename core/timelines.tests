import ./model { SmallCharge }

test "a timeline finds just the times that overlap a span" (
  charges: List<SmallCharge>,
  others: List<Span>,
  near: SmallCharge,
  anywhere: Span,
) {
  times = charges.map(charge => charge.charge().time) + others
  for span in [near.charge().time, anywhere] {
    expect Timeline(times).during(span)
      == List.filled_by(times.size, at => Size(at)).filter(at => span.overlaps(times[at]))
  }
}
