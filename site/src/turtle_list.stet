// The turtles that a night's teams have reported.
import ../../share/clock
import ../../src/turtles { ListedTurtle }

pub view TurtleList(turtles: [ListedTurtle]) {
  if not turtles.is_empty() {
    <h2>"Turtles"</h2>
    <ol class="list turtles" aria-label="Turtles">
      for listed in turtles key "{listed.walk_id} {listed.turtle.minute}" {
        <TurtleRow listed={listed}/>
      }
    </ol>
  }
}

view TurtleRow(listed: ListedTurtle) {
  live turtle = listed.turtle

  <li>
    <div>
      <strong>"{clock.label(@turtle.minute)} · Marker {@turtle.marker}"</strong>
      <small>"{listed.team} · {@turtle.minutes} min"</small>
    </div>
  </li>
}
