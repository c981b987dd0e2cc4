// Where and when the beach goes unvisited.
import ./beach { Marker }
import ./clock { Span }
import ./patrols { Patrols }
import ./terms { Terms }

pub data Gap { marker: Marker, span: Span }

spec fn contains(outer: Span, inner: Span) -> Bool {
  outer.from <= inner.from < inner.to <= outer.to
}

// Nobody is there between the two ends of `span`.
spec fn is_unvisited(span: Span, marker: Int, patrols: Patrols) -> Bool {
  every pass: Span {
    if patrols.pass(marker, pass) { pass.to <= span.from or pass.from >= span.to }
  }
}

// The brief's definition: a gap runs from a pass or the night's start, to the next pass or the
// night's end.
spec fn is_gap(span: Span, marker: Int, patrols: Patrols, night: Span) -> Bool {
  contains(night, span)
    and is_unvisited(span, marker, patrols)
    and (span.from == night.from
      or any pass: Span { patrols.pass(marker, pass) and pass.to == span.from })
    and (span.to == night.to
      or any pass: Span { patrols.pass(marker, pass) and pass.from == span.to })
}

spec fn is_long_gap(span: Span, marker: Int, patrols: Patrols, terms: Terms) -> Bool {
  is_gap(span, marker, patrols, terms.hours()) and span.to - span.from > terms.limit
}

// Each ends before the next begins, so none is listed twice.
spec fn are_in_order(gaps: [Span]) -> Bool {
  every later in 0..gaps.size {
    every earlier in 0..later { gaps[earlier].to <= gaps[later].from }
  }
}

// All of one marker's gaps, however short.
pub fn gaps_at(marker: Marker, patrols: Patrols, night: Span) -> List<Span> {
  claim every stay: Span {
    if contains(night, stay) and is_unvisited(stay, marker, patrols) {
      any gap in result { contains(gap, stay) }
    }
  }

  claim every gap in result { is_gap(gap, marker, patrols, night) }
  claim every gap: Span {
    if is_gap(gap, marker, patrols, night) { result.has(gap) }
  }

  claim are_in_order(result)

  // Visits may overlap, or fall outside the night.
  visits = patrols.visits_to(marker).sorted_by(visit => visit.from)
  var gaps = List<Span>(), last_seen = night.from
  for done, visit in visits {
    invariant last_seen >= night.from and every i in 0..done { visits[i].to <= last_seen }
    invariant last_seen == night.from or any earlier in visits { earlier.to == last_seen }
    invariant every gap in gaps { is_gap(gap, marker, patrols, night) and gap.to <= last_seen }
    invariant are_in_order(gaps)
    invariant every stay: Span {
      if contains(night, stay) and is_unvisited(stay, marker, patrols) and stay.from < last_seen {
        any gap in gaps { contains(gap, stay) }
      }
    }

    next_seen = min(visit.from, night.to)
    if last_seen < next_seen { gaps.push(Span { from: last_seen, to: next_seen }) }
    last_seen = max(last_seen, visit.to)
  }

  if last_seen < night.to { gaps.push(Span { from: last_seen, to: night.to }) }
  gaps
}

pub fn long_gaps_at(marker: Marker, patrols: Patrols, terms: Terms) -> List<Span> {
  claim every gap: Span { result.has(gap) == is_long_gap(gap, marker, patrols, terms) }
  claim are_in_order(result)

  // A turtle that stays for longer than the limit either meets a team or is in one of these gaps.
  claim every stay: Span {
    if contains(terms.hours(), stay)
        and stay.to - stay.from > terms.limit
        and is_unvisited(stay, marker, patrols) {
      any gap in result { contains(gap, stay) }
    }
  }

  gaps_at(marker, patrols, terms.hours()).filter(gap => gap.minutes() > terms.limit)
}

// The whole beach's gaps that are over the limit, in order of marker and then of time.
pub fn long_gaps(patrols: Patrols, terms: Terms) -> List<Gap> {
  claim every gap: Gap {
    result.has(gap)
      == (patrols.beach.has(gap.marker) and is_long_gap(gap.span, gap.marker, patrols, terms))
  }

  patrols.beach.markers()
    .flat_map(marker => long_gaps_at(marker, patrols, terms).map(span => Gap { marker, span }))
}

// What a night's walks add up to.
pub data Coverage {
  long_gaps: List<Gap>,
  longest: Gap?,  // It may be within the limit. It's none if no marker is ever left.
  markers_over: Int,
  minutes_over: Int,
}

pub fn Coverage.longest_minutes(self) -> Int { @longest?.span.minutes() else 0 }

pub fn measure(patrols: Patrols, terms: Terms) -> Coverage {
  over = long_gaps(patrols, terms)
  Coverage {
    longest: patrols.beach.markers()
      .filter_map(marker => longest_at(marker, patrols, terms.hours()))
      .max_by(gap => gap.span.minutes()),
    markers_over: Set.of(over.map(gap => gap.marker)).size,
    minutes_over: minutes_over(over, terms),
    long_gaps: over,
  }
}

// The time by which these gaps are over the limit, added up.
pub fn minutes_over(gaps: [Gap], terms: Terms) -> Int {
  gaps.sum(gap => gap.span.minutes() - terms.limit)
}

// Of gaps that are equally long, this gives the first.
pub fn longest_at(marker: Marker, patrols: Patrols, night: Span) -> Gap? {
  gaps_at(marker, patrols, night).max_by(span => span.minutes()).map(span => Gap { marker, span })
}
