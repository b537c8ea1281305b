// Finds which of many times overlap a span, without looking at all the others.
import ./maxima { Maxima }
import ./rules { Weight }
import ./spans { Span }

// The lists are parallel, and in order of the times' starts.
pub type Timeline { positions: List<Size>, starts: List<Moment>, ends: Maxima }

pub fn Timeline.new(spans: [Span]) -> Timeline {
  var positions = List.filled_by(spans.size, at => Size(at))
  positions.sort_by_int(at => spans[at].from.micros())
  Timeline {
    starts: positions.map(at => spans[at].from),
    ends: Maxima(positions.map(at => since_the_first(spans[at].to))),
    positions,
  }
}

// Maxima only holds numbers that aren't negative.
fn since_the_first(time: Moment) -> Weight { (time - Span.all_time().from).micros() }

// The positions of the times that overlap the span, in increasing order. Those that ended before it
// are skipped in ever longer strides, so a few vague times don't make it visit what lies between.
pub fn Timeline.during(self, span: Span) -> List<Size> {
  started = @starts.partition_point(start => start <= span.to)
  var found = List<Size>(), at: Size = 0, stride = started
  while at < started {
    next = min(at + stride, started)
    if @ends.largest(at, next) < since_the_first(span.from) {
      (at, stride) = (next, 2 * (next - at))
    } else if stride > 1 {
      stride /= 2
    } else {
      found.push(@positions[at])
      at += 1
    }
  }

  found.sort_by_int(position => position)
  found
}
