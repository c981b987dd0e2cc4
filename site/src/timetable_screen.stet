// One walk, step by step, to print or to read on the beach.
import icons { Icon }
import locale
import router
import time { Date }
import widgets/dialog
import ../../share/beach { Beach }
import ../../share/clock
import ../../share/turtle { Turtle, ends_with_turtle }
import ../../share/walk { Leg }
import ../../src/nights { Plan, PlannedWalk }
import ./approval { StatusBadge }
import ./layout { DeadEnd, Shell }
import ./plans { walked }
import ./red_light
import ./server_clock { beach_time }
import ./turtle_forms { ReportButton }
import ./turtle_list { TurtleList }

view TimetableScreen(date: Date, id: Text) at "/nights/{date}/walks/{id}" in Shell {
  live plan = await Server.nights.plan(date)
  live found = @plan.walks.first_where(planned => planned.id == id)

  fn leave_red_light() { router.replace("/nights/{date}/walks/{id}") }

  if @found is some(planned) {
    <Timetable plan={@plan} planned={planned}/>
  } else {
    <DeadEnd date={date} reason="That walk has been removed."/>
  }

  // This covers the links, since they lead to white screens.
  if red_light.is_on {
    <dialog.Dialog
      class="whole-screen"
      aria-label="Timetable in red light"
      on.close={leave_red_light()}
    >
      <div class="row">
        <h2>
          if @found is some(planned) { {planned.walk.team} } else { "That walk has been removed." }
        </h2>
        <button class="end" on.click={leave_red_light()}>"Leave red light"</button>
      </div>
      if @found is some(planned) {
        <TeamTurtles plan={@plan} planned={planned}/>
        <Steps planned={planned} beach={@plan.beach}/>
      }
    </dialog.Dialog>
  }
}

view Timetable(plan: Plan, planned: PlannedWalk) {
  <title>"{planned.walk.team}, {clock.date_label(plan.date)}"</title>
  <header>
    <hgroup>
      <h1>{planned.walk.team}</h1>
      <p class="row">
        <a href="/nights/{plan.date}">{locale.date(plan.date, :full)}</a>
        <StatusBadge plan={plan}/>
      </p>
      <p>"Led by {planned.leader} · {walked(planned, plan.beach).summary(plan.beach.spacing)}"</p>
    </hgroup>
    <div class="row no-print">
      <button on.click={Window.print()}><Icon name={icons.printer}/>"Print"</button>
      <button class="primary" on.click={router.replace("?light=red")}>
        <Icon name={icons.flashlight}/>"Red light"
      </button>
    </div>
  </header>
  if not red_light.is_on { <TeamTurtles plan={plan} planned={planned}/> }
  <Steps planned={planned} beach={plan.beach}/>
}

// The steps have each turtle, so this lists only the one that may still be changed.
view TeamTurtles(plan: Plan, planned: PlannedWalk) {
  live latest = plan.turtles.filter(it => it.walk_id == planned.id and it.may_withdraw)

  <div class="stack no-print team-turtles">
    if planned.may_change {
      <TimedReportButton key={planned.id} plan={plan} planned={planned}/>
    }
    <TurtleList heading="Latest turtle" date={plan.date} turtles={@latest}/>
  </div>
}

// Nothing else here needs the time, so only the leader's timetable asks the server for it.
view TimedReportButton(plan: Plan, planned: PlannedWalk) {
  live time = beach_time(plan.date)

  <ReportButton plan={plan} planned={planned} now={@time.now}/>
}

view Steps(planned: PlannedWalk, beach: Beach) {
  live legs = walked(planned, beach).legs(beach.spacing)

  <ol class="steps">
    <Step
      beach={beach}
      minute={clock.minute_of(planned.walk.start)}
      marker={planned.walk.start_marker}
      instruction="Start"
    />
    for i, leg in @legs key i {
      <Step
        beach={beach}
        minute={leg.arrives()}
        marker={leg.to}
        instruction={instruction_after(@legs, i, planned.turtles)}
      />
    }
  </ol>
}

view Step(beach: Beach, minute: Int, marker: Int, instruction: Str) {
  <li>
    <time>{clock.label(minute)}</time>
    <div>
      <strong>
        "Marker {marker}" if beach.landmark_at(marker) is some(name) { " · {name}" }
      </strong>
      <p>{instruction}</p>
    </div>
  </li>
}

fn instruction_after(legs: [Leg], i: Int, turtles: [Turtle]) -> Text {
  // A leg that only rests has no direction, so look past those.
  came = legs[..=i].last_where(leg => leg.from != leg.to).map(leg => leg.to > leg.from)
  goes = legs[i + 1..].first_where(leg => leg.from != leg.to).map(leg => leg.to > leg.from)
  next = if i == legs.size - 1 {
    "Finish"
  } else if legs[i + 1].to == legs[i].to {
    "Stay here"
  } else if came is none or came == goes {
    "Walk on"
  } else {
    "Turn around"
  }

  if legs[i].rest == 0 { return next }
  reason = if ends_with_turtle(legs[i], turtles) { "Turtle" } else { "Rest" }
  "{reason} until {clock.label(legs[i].moves_on())}, then {next.lower_ascii()}"
}
