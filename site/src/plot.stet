// The drawing inside a chart. Its units are the night's own: x is a minute, and y is a marker.
import ../../share/coverage { Gap }
import ../../share/walk { Leg }
import ./pictures { Picture }

pub view Plot(picture: Picture, long_gaps: [Gap], outlined: Gap? = none, ...svg) {
  live hours = picture.shown_hours()
  live top = -F64(picture.beach.last_marker) - 0.5

  <svg
    class="plot"
    viewBox="{@hours.from} {@top} {@hours.minutes()} {picture.beach.marker_count()}"
    preserveAspectRatio="none"
    ...
  >
    // This puts the higher markers at the top.
    <g transform="scale(1 -1)">
      for i, gap in long_gaps key i {
        overdue = coverage.overdue(gap.span, picture.terms, picture.since)
        <Band
          class="gap"
          marker={gap.marker}
          from={max(gap.span.from, @hours.from)}
          to={gap.span.to}
        />
        <Band class="overdue" marker={gap.marker} from={overdue.from} to={overdue.to}/>
      }
      for i, line in picture.lines key i {
        if line.is_held_up() {
          <path
            class="walk team-{line.color} planned"
            d={path_of(line.planned.legs(picture.beach.spacing))}
          />
        }
      }
      for i, line in picture.lines key i {
        legs = line.walk.legs(picture.beach.spacing)
        <path class="walk team-{line.color} {line.stroke.name}" d={path_of(legs)}/>
      }
      if outlined is some(gap) {
        <Band
          class="outlined"
          marker={gap.marker}
          from={max(gap.span.from, @hours.from)}
          to={gap.span.to}
        />
      }
    </g>
  </svg>
}

view Band(marker: Int, from: Int, to: Int, ...rect) {
  <rect x={from} y={F64(marker) - 0.5} width={to - from} height="1" .../>
}

fn path_of(legs: [Leg]) -> Text {
  first = legs.first() else return ""
  var path = "M{first.sets_out()},{first.from}"
  for leg in legs {
    path.add(" L{leg.arrives()},{leg.to}")
    if leg.rest > 0 { path.add(" H{leg.moves_on()}") }
  }

  path
}
