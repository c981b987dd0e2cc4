// The turning points and rests of a walk that's being edited.
import editing { Draft }
import icons { Icon }
import extra/sortable { Sortable }
import ../../share/beach { Beach, Marker }
import ../../share/clock
import ../../share/turtle { Turtle }
import ../../share/walk { Stop, Walk, max_stops }

data Row { id: Int, position: Int, arrival: Text }

// `walk` is what the whole form adds up to, or none while a field doesn't fit.
pub view StopFields(edit stops: Draft<List<Stop>>, walk: Walk?, turtles: [Turtle], beach: Beach) {
  live arrivals = if walk is some(whole) {
    turtle.arrivals(whole, turtles, beach.spacing)
  } else {
    none
  }

  live rows = List.filled_by(@stops.size, position => Row {
    id: id_of(@stops[position]),
    position,
    arrival: @arrivals?.get(position).map(minute => clock.label(minute)) else "–",
  })

  fn add_stop() {
    marker = if walk is some(whole) { way_back(whole) } else { beach.first_marker }
    @stops.push(Draft.of(Stop { id: Random.below(1 << 50), marker }))
  }

  fn move_stop(from: Int, to: Int) {
    moved = @stops.remove(from)
    @stops.insert(to, moved)
  }

  <div class="stops">
    <div class="stop headings" aria-hidden="true">
      <span>"To marker"</span><span>"Arrives"</span><span>"Rest (min)"</span>
    </div>
    <Sortable
      items={@rows}
      id={row => row.id}
      name={row => "stop {row.position + 1}"}
      label="Turning points and rests"
      by_handle_only
      on.move={move_stop(value.from.index, value.to.index)}
    >
      view row(row) {
        if row.position < @stops.size {
          <StopRow
            stop={edit @stops[row.position]}
            row={row}
            on.remove={@stops.retain(stop => id_of(stop) != row.id)}
          />
        }
      }
    </Sortable>
    <button type="button" disabled={@stops.size >= max_stops} on.click={add_stop()}>
      <Icon name={icons.plus}/>"Add a turn or a rest"
    </button>
  </div>
}

view StopRow(edit stop: Draft<Stop>, row: Row, on.remove) {
  live name = "stop {row.position + 1}"

  <div class="stop">
    <input type="number" aria-label="Marker of {@name}" value={edit @stop.marker} required/>
    <span class="arrival">{row.arrival}</span>
    <input type="number" aria-label="Rest at {@name}" value={edit @stop.rest} required/>
    <button
      type="button"
      class="ghost icon small"
      aria-label="Remove {@name}"
      on.click={on.remove()}
    >
      <Icon name={icons.x}/>
    </button>
  </div>
}

fn id_of(stop: Draft<Stop>) -> Int { stop.id.value() else panic("no field edits a stop's id") }

// Most walks go to and fro, so a new stop is first put where the last leg began.
fn way_back(walk: Walk) -> Marker {
  if walk.stops.size < 2 { walk.start_marker } else { walk.stops[walk.stops.size - 2].marker }
}
