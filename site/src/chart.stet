// The chart of distance against time, with its axes, its labels and its key. Its words are HTML
// that's placed over the plot, so that they stay the same size on any screen.
import icons { Icon }
import ../../share/beach { Marker }
import ../../share/clock
import ../../share/coverage { Gap }
import ../../share/turtle { Turtle }
import ../../share/walk { Leg }
import ./pictures { Line, Picture }
import ./plans { walked }
import ./plot { Plot }

data Spot { marker: Marker, minute: Int }

pub view Chart(picture: Picture, long_gaps: [Gap]) {
  var spot: Spot? = none

  // A spot that the clock has overtaken goes along with the chart's edge.
  live shown_spot = @spot.map(at => Spot { ..at, minute: max(at.minute, picture.since) })
  live pointed_gap = if @shown_spot is some(at) { gap_at(picture, at) } else { none }

  <figure class="chart" class.from-now={not picture.is_all_night()}>
    <div
      class="chart-area"
      tabindex="0"
      role="group"
      aria-label="Chart. The arrow keys read its gaps."
      on.keydown={
        if event.alt or event.ctrl or event.meta { return }
        @spot = spot_after(event.key, @shown_spot, picture) else return
        event.prevent_default()
      }
      on.blur={@spot = none}
    >
      <TimeAxis picture={picture}/>
      <MarkerAxis picture={picture}/>
      <Plot
        picture={picture}
        long_gaps={long_gaps}
        outlined={@pointed_gap}
        role="img"
        aria-label="The walks, by marker and time"
        on.pointermove={@spot = spot_under(picture, event)}
        on.pointerup={@spot = spot_under(picture, event)}
        on.pointerleave={if not event.touch { @spot = none }}
      />
      if picture.lines.any(line => line.stroke is :proposed) {
        <span class="unsaved">"Preview, not saved"</span>
      }
      for landmark in picture.beach.landmarks {
        <span class="landmark" style.bottom="{up(picture, landmark.marker)}%">
          <span>{landmark.name}</span>
        </span>
      }
      for i, line in picture.lines key i {
        if line.stroke != :replaced { <TeamLabel picture={picture} line={line}/> }
      }
      for i, turtle in picture.turtles key i { <TurtleMark picture={picture} turtle={turtle}/> }
    </div>
    <figcaption>
      <span class="key gap-key">"Gap longer than {clock.length(picture.terms.limit)}"</span>
      <span class="key overdue-key">"Its time over the limit"</span>
      if picture.lines.any(line => line.is_held_up()) {
        <span class="key planned-key">"Planned, before the turtles"</span>
      }
      <span class="readout" aria-live="polite">
        if @shown_spot is some(at) {
          {describe(at, @pointed_gap)}
        } else {
          "Point or use the arrow keys to read any gap."
        }
      </span>
    </figcaption>
  </figure>
}

view TimeAxis(picture: Picture) {
  for minute in time_ticks(picture) {
    <span class="time-tick" style.left="{across(picture, minute)}%">
      <span>{clock.label(minute)}</span>
    </span>
  }
}

// The rest of a night may be only minutes long. Its first label is now, which no other may crowd.
fn time_ticks(picture: Picture) -> List<Int> {
  hours = picture.shown_hours()
  steps: List<Int> = [15, 30, 60, 120, 180]
  if picture.is_all_night() { return ticks(hours.from, hours.to, steps) }
  later = ticks(picture.since, hours.to, [1, 5] + steps)
  [picture.since] + later.filter(minute => across(picture, minute) >= 10.0)
}

view MarkerAxis(picture: Picture) {
  <span class="axis-title">"Marker"</span>
  for marker in ticks(picture.beach.first_marker, picture.beach.last_marker, [
    1, 2, 5, 10, 20, 50,
  ]) {
    <span class="marker-tick" style.bottom="{up(picture, marker)}%"><span>"{marker}"</span></span>
  }
}

// The round numbers in a range, by the first of `steps` that doesn't crowd them.
fn ticks(low: Int, high: Int, steps: [Int]) -> List<Int> {
  step = steps.first_where(size => high - low <= size * 10) else return []
  first = low.ceil_div(step)
  List.filled_by(high / step - first + 1, i => (first + i) * step)
}

// A name goes on the first leg that shows. Teams often set out together, so each color's goes a
// different way along it.
view TeamLabel(picture: Picture, line: Line) {
  hours = picture.shown_hours()
  tenths = [5, 3, 7, 2, 8, 4][line.color - 1]
  legs = line.walk.legs(picture.beach.spacing)
  places = legs.map(leg => {
    marker = leg.from + (leg.to - leg.from) * tenths / 10
    Spot { marker, minute: leg.minute_at(marker) }
  })

  on_a_leg = places.first_where(spot => hours.from <= spot.minute <= hours.to)
  at = on_a_leg else spot_at_left_edge(legs, picture) else return

  <span
    class="team-label team-{line.color}"
    style.left="{across(picture, at.minute)}%"
    style.bottom="{up(picture, at.marker)}%"
    style.translate="{-across(picture, at.minute)}% 50%"
  >
    {line.walk.team}
  </span>
}

// Where a team that's still out has got to, for when its name's usual places have all passed.
fn spot_at_left_edge(legs: [Leg], picture: Picture) -> Spot? {
  if picture.is_all_night() { return none }
  since = picture.since
  leg = try legs.first_where(leg => leg.sets_out() <= since < leg.moves_on())
  if since >= leg.arrives() { return Spot { marker: leg.to, minute: since } }
  walked = (leg.to - leg.from) * (since - leg.sets_out()) / (leg.arrives() - leg.sets_out())
  Spot { marker: leg.from + walked, minute: since }
}

// One that was met outside the hours that show goes at the chart's edge.
view TurtleMark(picture: Picture, turtle: Turtle) {
  hours = picture.shown_hours()

  <span
    class="turtle-mark"
    role="img"
    aria-label="Turtle at marker {turtle.marker} at {clock.label(turtle.minute)}"
    style.left="{across(picture, turtle.minute.clamp(hours.from, hours.to))}%"
    style.bottom="{up(picture, turtle.marker)}%"
  >
    <Icon name={icons.turtle}/>
  </span>
}

// These two give a place in the plot, as a percentage of its width or its height.
fn across(picture: Picture, minute: Int) -> F64 {
  hours = picture.shown_hours()
  F64(minute - hours.from) * 100.0 / F64(hours.minutes())
}

fn up(picture: Picture, marker: Int) -> F64 {
  (F64(marker - picture.beach.first_marker) + 0.5) * 100.0 / F64(picture.beach.marker_count())
}

fn spot_under(picture: Picture, pointer: PointerEvent) -> Spot {
  (hours, rows) = (picture.shown_hours(), picture.beach.marker_count())
  row = (pointer.y / pointer.height * F64(rows)).floor().to_int_clamped(0, rows - 1)
  elapsed = (pointer.x / pointer.width * F64(hours.minutes())).floor()
    .to_int_clamped(0, hours.minutes() - 1)
  Spot { marker: picture.beach.last_marker - row, minute: hours.from + elapsed }
}

// Up and down go to the next marker, and left and right to its next gap or rest. Any other key
// gives none.
fn spot_after(key: Str, spot: Spot?, picture: Picture) -> Spot? {
  (beach, hours) = (picture.beach, picture.shown_hours())
  at = spot else Spot { marker: beach.first_marker, minute: hours.from }
  gaps = coverage.gaps_at(at.marker, picture.patrols(), hours)
  starts =
    ([hours.from] + gaps.flat_map(gap => [gap.from, gap.to])).filter(start => start < hours.to)
  current = starts.last_where(start => start <= at.minute) else hours.from
  match key {
    "ArrowUp" => Spot { ..at, marker: (at.marker + 1).clamp(beach.first_marker, beach.last_marker) }
    "ArrowDown" => Spot {
      ..at,
      marker: (at.marker - 1).clamp(beach.first_marker, beach.last_marker),
    }
    "ArrowRight" => Spot { ..at, minute: starts.first_where(start => start > current) else current }
    "ArrowLeft" => Spot { ..at, minute: starts.last_where(start => start < current) else current }
    else => none
  }
}

fn gap_at(picture: Picture, spot: Spot) -> Gap? {
  gaps = coverage.gaps_at(spot.marker, picture.patrols(), picture.terms.hours())
  span = try gaps.first_where(gap => gap.from <= spot.minute < gap.to)
  Gap { marker: spot.marker, span }
}

fn describe(spot: Spot, gap: Gap?) -> Text {
  span = gap?.span else return "Marker {spot.marker}: a team is here at {clock.label(spot.minute)}"
  "Marker {spot.marker}: unvisited {span.label()} ({clock.length(span.minutes())})"
}
