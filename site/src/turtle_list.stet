// The turtles that a night's teams have reported.
import calls
import time { Date }
import widgets/dialog
import ../../share/clock
import ../../src/turtles { ListedTurtle }
import ./turtle_forms { CorrectionDialog }

pub view TurtleList(heading: Str, date: Date, turtles: [ListedTurtle]) {
  if not turtles.is_empty() {
    <h2>{heading}</h2>
    <ol class="list turtles" aria-label={heading}>
      for listed in turtles key "{listed.walk_id} {listed.turtle.minute}" {
        <TurtleRow date={date} listed={listed}/>
      }
    </ol>
  }
}

view TurtleRow(date: Date, listed: ListedTurtle) {
  live turtle = listed.turtle
  live name = "the turtle for {listed.team} at {clock.label(@turtle.minute)}"
  live decision = calls.deciding_on(listed.turtle)
  var is_correcting = false

  fn withdraw() {
    if await dialog.confirm("Withdraw {@name}?", accept: "Withdraw her", is_destructive: true) {
      await Server.turtles.withdraw(date, listed.walk_id, @decision.seen)
    }
  }

  <li>
    <div>
      <strong>"{clock.label(@turtle.minute)} · Marker {@turtle.marker}"</strong>
      <small>"{listed.team} · {@turtle.minutes} min"</small>
    </div>
    if listed.may_correct {
      <button class="small no-print" aria-label="Correct {@name}" on.click={@is_correcting = true}>
        "Correct"
      </button>
    }
    if listed.may_withdraw {
      <button class="small no-print" aria-label="Withdraw {@name}" on.click={await withdraw()}>
        "Withdraw"
      </button>
    }
  </li>
  if @is_correcting {
    <CorrectionDialog
      key={@name}
      name={@name}
      saved={@turtle.minutes}
      on.save={await Server.turtles.correct(date, listed.walk_id, @decision.seen, value)}
      on.close={@is_correcting = false}
    />
  }
}
