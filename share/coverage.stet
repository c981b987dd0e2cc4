// Where and when the beach goes unvisited.
//
// A function that takes the minute `since` leaves out the gaps that have ended by then. One that's
// under way is kept whole, since a turtle may have come ashore at its start.
import ./beach { Beach, Marker }
import ./clock { Span }
import ./patrols { Patrols }
import ./terms { Terms }

pub data Gap { marker: Marker, span: Span }

// As `since`, this leaves nothing out. It's before noon, so it's no minute of any night.
pub const all_night = -1

claim every terms: Terms { all_night < terms.hours().from }

spec fn contains(outer: Span, inner: Span) -> Bool {
  outer.from <= inner.from < inner.to <= outer.to
}

// Nobody is there between the two ends of `span`.
spec fn is_unvisited(span: Span, marker: Int, patrols: Patrols) -> Bool {
  every pass: Span {
    if patrols.pass(marker, pass) { pass.to <= span.from or pass.from >= span.to }
  }
}

// The brief's definition: a gap runs from a pass or the night's start, to the next pass or the
// night's end.
spec fn is_gap(span: Span, marker: Int, patrols: Patrols, night: Span) -> Bool {
  contains(night, span)
    and is_unvisited(span, marker, patrols)
    and (span.from == night.from
      or any pass: Span { patrols.pass(marker, pass) and pass.to == span.from })
    and (span.to == night.to
      or any pass: Span { patrols.pass(marker, pass) and pass.from == span.to })
}

spec fn is_long_gap(span: Span, marker: Int, patrols: Patrols, terms: Terms, since: Int) -> Bool {
  is_gap(span, marker, patrols, terms.hours())
    and span.to - span.from > terms.limit
    and span.to > since
}

// Each ends before the next begins, so none is listed twice.
spec fn are_in_order(gaps: [Span]) -> Bool {
  every later in 0..gaps.size {
    every earlier in 0..later { gaps[earlier].to <= gaps[later].from }
  }
}

// All of one marker's gaps, however short.
pub fn gaps_at(marker: Marker, patrols: Patrols, night: Span) -> List<Span> {
  claim every stay: Span {
    if contains(night, stay) and is_unvisited(stay, marker, patrols) {
      any gap in result { contains(gap, stay) }
    }
  }

  claim every gap in result { is_gap(gap, marker, patrols, night) }
  claim every gap: Span {
    if is_gap(gap, marker, patrols, night) { result.has(gap) }
  }

  claim are_in_order(result)

  // Visits may overlap, or fall outside the night.
  visits = patrols.visits_to(marker).sorted_by(visit => visit.from)
  var gaps = List<Span>(), last_seen = night.from
  for done, visit in visits {
    invariant last_seen >= night.from and every i in 0..done { visits[i].to <= last_seen }
    invariant last_seen == night.from or any earlier in visits { earlier.to == last_seen }
    invariant every gap in gaps { is_gap(gap, marker, patrols, night) and gap.to <= last_seen }
    invariant every stay: Span {
      if contains(night, stay) and is_unvisited(stay, marker, patrols) and stay.from < last_seen {
        any gap in gaps { contains(gap, stay) }
      }
    }

    next_seen = min(visit.from, night.to)
    if last_seen < next_seen { gaps.push(Span { from: last_seen, to: next_seen }) }
    last_seen = max(last_seen, visit.to)
  }

  if last_seen < night.to { gaps.push(Span { from: last_seen, to: night.to }) }
  gaps
}

pub fn long_gaps_at(marker: Marker, patrols: Patrols, terms: Terms, since: Int) -> List<Span> {
  claim every gap: Span {
    result.has(gap) == is_long_gap(gap, marker, patrols, terms, since)
  }

  claim are_in_order(result)

  // A turtle that stays for longer than the limit either meets a team or is in one of these gaps.
  claim every stay: Span {
    if contains(terms.hours(), stay)
        and stay.to - stay.from > terms.limit
        and stay.to > since
        and is_unvisited(stay, marker, patrols) {
      any gap in result { contains(gap, stay) }
    }
  }

  gaps_at(marker, patrols, terms.hours())
    .filter(gap => gap.minutes() > terms.limit and gap.to > since)
}

// They're in order of marker and then of time, so none is listed twice.
spec fn are_in_beach_order(gaps: [Gap]) -> Bool {
  every later in 0..gaps.size {
    every earlier in 0..later {
      (a, b) = (gaps[earlier], gaps[later])
      a.marker < b.marker or (a.marker == b.marker and a.span.to <= b.span.from)
    }
  }
}

// These are all the gaps that are over the limit and haven't ended, once each, and nothing else.
pub spec fn are_long_gaps(gaps: [Gap], patrols: Patrols, terms: Terms, since: Int) -> Bool {
  are_in_beach_order(gaps) and every gap: Gap {
    gaps.has(gap)
      == (patrols.beach.has(gap.marker)
        and is_long_gap(gap.span, gap.marker, patrols, terms, since))
  }
}

// A turtle could stay on the beach for longer than the limit, meet nobody, and leave after `since`.
// She may have come before it.
spec fn goes_unseen(stay: Gap, patrols: Patrols, terms: Terms, since: Int) -> Bool {
  patrols.beach.has(stay.marker)
    and contains(terms.hours(), stay.span)
    and stay.span.to - stay.span.from > terms.limit
    and stay.span.to > since
    and is_unvisited(stay.span, stay.marker, patrols)
}

spec fn is_shaded(stay: Gap, gaps: [Gap]) -> Bool {
  any gap in gaps { gap.marker == stay.marker and contains(gap.span, stay.span) }
}

pub fn long_gaps(patrols: Patrols, terms: Terms, since: Int) -> List<Gap> {
  claim are_long_gaps(result, patrols, terms, since)
  claim every stay: Gap {
    if goes_unseen(stay, patrols, terms, since) { is_shaded(stay, result) }
  }

  var gaps = List<Gap>()
  for marker in patrols.beach.first_marker..patrols.beach.last_marker + 1 {
    invariant every gap in gaps {
      patrols.beach.has(gap.marker)
        and gap.marker < marker
        and is_long_gap(gap.span, gap.marker, patrols, terms, since)
    }

    invariant every gap: Gap {
      if patrols.beach.has(gap.marker)
          and gap.marker < marker
          and is_long_gap(gap.span, gap.marker, patrols, terms, since) {
        gaps.has(gap)
      }
    }

    gaps.append(long_gaps_at(marker, patrols, terms, since).map(span => Gap { marker, span }))
  }

  gaps
}

// What a night's walks add up to.
pub data Coverage {
  long_gaps: List<Gap>,
  longest: Gap?,  // It may be within the limit. It's none if there are no gaps.
  markers_over: Int,
  minutes_over: Int,
}

pub fn Coverage.longest_minutes(self) -> Int { @longest?.span.minutes() else 0 }

pub spec fn Coverage.is_of(self, patrols: Patrols, terms: Terms, since: Int) -> Bool {
  are_long_gaps(@long_gaps, patrols, terms, since)
    and is_longest(@longest, patrols, terms.hours(), since)
    and @markers_over == markers_with(@long_gaps, patrols.beach)
    and @minutes_over == time_over(@long_gaps, terms.limit, since)
}

pub fn measure(patrols: Patrols, terms: Terms, since: Int = all_night) -> Coverage {
  claim result.is_of(patrols, terms, since)

  // Wherever a turtle could go unseen, the chart is shaded, and no figure says that all is well.
  claim every stay: Gap {
    if goes_unseen(stay, patrols, terms, since) { is_shaded(stay, result.long_gaps) }
  }

  claim every gap in result.long_gaps {
    result.markers_over > 0
      and result.minutes_over > 0
      and result.longest_minutes() >= gap.span.to - gap.span.from
  }

  over = long_gaps(patrols, terms, since)
  Coverage {
    longest: longest_gap(patrols, terms.hours(), since),
    markers_over: count_markers(over, patrols.beach),
    minutes_over: minutes_over(over, terms, since),
    long_gaps: over,
  }
}

spec fn markers_with(gaps: [Gap], beach: Beach) -> Int {
  range_list(beach.first_marker, beach.last_marker + 1)
    .count(marker => gaps.any(gap => gap.marker == marker))
}

fn count_markers(gaps: [Gap], beach: Beach) -> Int {
  claim result == markers_with(gaps, beach)
  claim every gap in gaps {
    if beach.has(gap.marker) { result > 0 }
  }

  with_gaps = Set.of(gaps.map(gap => gap.marker))
  beach.markers().count(marker => with_gaps.has(marker))
}

// What each gap exceeds the limit by, but no more than is left of it.
pub spec fn time_over(gaps: [Gap], limit: Int, since: Int) -> Int {
  gaps.sum(gap => min(gap.span.to - gap.span.from - limit, gap.span.to - since))
}

// The part of a long gap that's over the limit, and is still to come.
pub fn overdue(gap: Span, terms: Terms, since: Int) -> Span {
  Span { from: max(gap.from + terms.limit, since), to: gap.to }
}

// The time by which these gaps are over the limit, added up.
pub fn minutes_over(gaps: [Gap], terms: Terms, since: Int) -> Int {
  claim result == time_over(gaps, terms.limit, since)
  claim if every gap in gaps {
    gap.span.to - gap.span.from > terms.limit and gap.span.to > since
  } {
    result >= gaps.size
  }

  gaps.sum(gap => overdue(gap.span, terms, since).minutes())
}

// It's a gap that hasn't ended, and no such gap is longer. It's none only if there are none.
spec fn is_longest(found: Gap?, patrols: Patrols, night: Span, since: Int) -> Bool {
  is_real = if found is some(longest) {
    patrols.beach.has(longest.marker)
      and is_gap(longest.span, longest.marker, patrols, night)
      and longest.span.to > since
  } else {
    true
  }

  is_real and every gap: Gap {
    if patrols.beach.has(gap.marker)
        and is_gap(gap.span, gap.marker, patrols, night)
        and gap.span.to > since {
      found is some(longest) and is_no_longer(gap.span, longest.span)
    }
  }
}

fn longest_gap(patrols: Patrols, night: Span, since: Int) -> Gap? {
  claim is_longest(result, patrols, night, since)

  patrols.beach.markers()
    .filter_map(marker => longest_at(marker, patrols, night, since))
    .max_by(gap => gap.span.minutes())
}

spec fn is_no_longer(a: Span, b: Span) -> Bool { a.to - a.from <= b.to - b.from }

// Of gaps that are equally long, this gives the first.
pub fn longest_at(marker: Marker, patrols: Patrols, night: Span, since: Int) -> Gap? {
  claim if result is some(longest) {
    longest.marker == marker
      and is_gap(longest.span, marker, patrols, night)
      and longest.span.to > since
  }

  claim every gap: Span {
    if is_gap(gap, marker, patrols, night) and gap.to > since {
      result is some(longest) and is_no_longer(gap, longest.span)
    }
  }

  gaps_at(marker, patrols, night)
    .filter(span => span.to > since)
    .max_by(span => span.minutes())
    .map(span => Gap { marker, span })
}
