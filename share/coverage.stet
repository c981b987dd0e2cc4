// Where and when the beach goes unvisited. `legs` is always those of all the night's teams.
import ./beach { Beach, Marker }
import ./clock { Span }
import ./terms { Terms }
import ./walk { Leg }

pub data Gap { marker: Marker, span: Span }

spec fn contains(outer: Span, inner: Span) -> Bool {
  outer.from <= inner.from < inner.to <= outer.to
}

// Nobody is there between the two ends of `span`.
spec fn is_unvisited(span: Span, visits: [Span]) -> Bool {
  every visit in visits { visit.to <= span.from or visit.from >= span.to }
}

// The brief's definition: a gap runs from a pass or the night's start, to the next pass or the
// night's end.
spec fn is_gap(span: Span, visits: [Span], night: Span) -> Bool {
  contains(night, span)
    and is_unvisited(span, visits)
    and (span.from == night.from or any visit in visits { visit.to == span.from })
    and (span.to == night.to or any visit in visits { visit.from == span.to })
}

// Visits may come in any order, overlap, or fall outside the night.
fn gaps_between(visits: [Span], night: Span) -> List<Span> {
  proved require every visit in visits { visit.from <= visit.to }
  claim every gap in result { is_gap(gap, visits, night) }
  claim every stay: Span {
    if contains(night, stay) and is_unvisited(stay, visits) {
      any gap in result { contains(gap, stay) }
    }
  }

  var gaps = List<Span>(), last_seen = night.from
  in_order = visits.sorted_by(visit => visit.from)
  for done, visit in in_order {
    invariant last_seen >= night.from and every i in 0..done { in_order[i].to <= last_seen }
    invariant last_seen == night.from or any earlier in visits { earlier.to == last_seen }
    invariant every gap in gaps { is_gap(gap, visits, night) }
    invariant every stay: Span {
      if contains(night, stay) and is_unvisited(stay, visits) and stay.from < last_seen {
        any gap in gaps { contains(gap, stay) }
      }
    }

    next_seen = min(visit.from, night.to)
    if last_seen < next_seen { gaps.push(Span { from: last_seen, to: next_seen }) }
    last_seen = max(last_seen, visit.to)
  }

  if last_seen < night.to { gaps.push(Span { from: last_seen, to: night.to }) }
  gaps
}

fn visits_to(marker: Marker, legs: [Leg]) -> List<Span> {
  legs.filter_map(leg => leg.visit(marker))
}

// All of one marker's gaps, however short, in order of time.
pub fn gaps_at(marker: Marker, legs: [Leg], night: Span) -> List<Span> {
  gaps_between(visits_to(marker, legs), night)
}

pub fn long_gaps_at(marker: Marker, legs: [Leg], terms: Terms) -> List<Span> {
  spec visits = visits_to(marker, legs)
  claim every gap in result {
    is_gap(gap, visits, terms.hours()) and gap.to - gap.from > terms.limit
  }

  // A turtle that stays for longer than the limit either meets a team or is in one of these gaps.
  claim every stay: Span {
    if contains(terms.hours(), stay)
        and stay.to - stay.from > terms.limit
        and is_unvisited(stay, visits) {
      any gap in result { contains(gap, stay) }
    }
  }

  gaps_at(marker, legs, terms.hours()).filter(gap => gap.minutes() > terms.limit)
}

// The whole beach's gaps that are over the limit, in order of marker and then of time.
pub fn long_gaps(beach: Beach, terms: Terms, legs: [Leg]) -> List<Gap> {
  claim every gap: Gap {
    result.has(gap)
      == (beach.has(gap.marker) and long_gaps_at(gap.marker, legs, terms).has(gap.span))
  }

  beach.markers()
    .flat_map(marker => long_gaps_at(marker, legs, terms).map(span => Gap { marker, span }))
}

// What a night's walks add up to.
pub data Coverage {
  long_gaps: List<Gap>,
  longest: Gap?,  // It may be within the limit. It's none if no marker is ever left.
  markers_over: Int,
  minutes_over: Int,
}

pub fn Coverage.longest_minutes(self) -> Int { @longest?.span.minutes() else 0 }

pub fn measure(beach: Beach, terms: Terms, legs: [Leg]) -> Coverage {
  over = long_gaps(beach, terms, legs)
  Coverage {
    longest: beach.markers()
      .filter_map(marker => longest_at(marker, legs, terms.hours()))
      .max_by(gap => gap.span.minutes()),
    markers_over: Set.of(over.map(gap => gap.marker)).size,
    minutes_over: minutes_over(over, terms),
    long_gaps: over,
  }
}

// The time by which these gaps are over the limit, added up.
pub fn minutes_over(gaps: [Gap], terms: Terms) -> Int {
  gaps.sum(gap => gap.span.minutes() - terms.limit)
}

// Of gaps that are equally long, this gives the first.
pub fn longest_at(marker: Marker, legs: [Leg], night: Span) -> Gap? {
  gaps_at(marker, legs, night).max_by(span => span.minutes()).map(span => Gap { marker, span })
}
