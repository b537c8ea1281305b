// Finds which of many times overlap a span, without looking at all the others.
import ./maxima { Maxima }
import ./meaning { could_be_during }
import ./rules { Weight }
import ./spans { Span }

// The lists are parallel, and in order of the times' starts.
pub type Timeline {
  pub readonly times: ProofOnly<List<Span>>,
  positions: List<Size>,
  starts: List<Moment>,
  ends: Maxima,
}
  claim @starts.size == @positions.size and @ends.size == @positions.size
  claim every i, at in @positions {
    at < @times.size
      and @starts[i] == @times[at].from
      and @ends.at(i) == since_the_first(@times[at].to)
  }
  claim every j in 0..@starts.size {
    every i in 0..j { @starts[i] <= @starts[j] }
  }
  claim @times.size == @positions.size and every at in 0..@times.size { @positions.has(at) }

pub fn Timeline.new(spans: [Span]) -> Timeline {
  claim result.times == spans

  var positions = List.filled_by(spans.size, at => Size(at))
  positions.sort_by_int(at => spans[at].from.micros())
  Timeline {
    times: proof_only(spans),
    starts: positions.map(at => spans[at].from),
    ends: Maxima(positions.map(at => since_the_first(spans[at].to))),
    positions,
  }
}

// Maxima only holds numbers that aren't negative.
fn since_the_first(time: Moment) -> Weight { (time - Span.all_time().from).micros() }

// The positions of the times that overlap the span, in increasing order. Those that ended before it
// are skipped in ever longer strides, so a few vague times don't make it visit what lies between.
pub fn Timeline.during(self, span: Span) -> List<Size> {
  claim every at in result { at < @times.size and could_be_during(@times[at], span) }
  claim every at, time in @times {
    if could_be_during(time, span) { result.has(at) }
  }

  started = @starts.partition_point(start => start <= span.to)
  var found = List<Size>(), at: Size = 0, stride = started
  while at < started {
    invariant every each in found { each < @times.size and could_be_during(@times[each], span) }
    invariant every i in 0..at {
      if @times[@positions[i]].to >= span.from { found.has(@positions[i]) }
    }

    decreases (started - at, stride)

    next = min(at + stride, started)
    if @ends.largest(at, next) < since_the_first(span.from) {
      (at, stride) = (next, 2 * (next - at))
    } else if stride > 1 {
      stride /= 2
    } else {
      found.push(@positions[at])
      at += 1
    }
  }

  found.sort_by_int(position => position)
  found
}
