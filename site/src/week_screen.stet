// The first screen: a week of nights, each with a small picture of its plan.
import icons { Icon }
import locale
import time { Date }
import ../../share/clock
import ../../src/account
import ../../src/calendar { Week }
import ../../src/nights { Plan }
import ../../src/survey
import ./approval { StatusBadge }
import ./layout { Shell }
import ./pictures { picture_of }
import ./plot { Plot }
import ./terms_forms { OpenNightsDialog }
import ./warnings

data Run { first: Date, count: Int }

view WeekScreen(from: Date? = none) at "/" in Shell {
  live week = await Server.calendar.week(from)
  live beach = await Server.survey.current()
  live me = await Server.account.me()

  if @beach is some(beach) {
    <WeekOfNights week={@week} beach_name={beach.name} may_open={@me.may_coordinate}/>
  } else {
    <div class="empty">
      <Icon name={icons.signpost}/>
      <h1>"First, the beach"</h1>
      <p>"Nights can be planned once a coordinator has said how the markers are numbered."</p>
      if @me.may_coordinate {
        <a class="button primary" href="/beach">"Describe the beach"</a>
      }
    </div>
  }
}

view WeekOfNights(week: Week, beach_name: Str, may_open: Bool) {
  var opening: Run? = none

  <header>
    <hgroup>
      <h1>{beach_name}</h1><p>"Seven nights from {locale.date(week.first, :long)}"</p>
    </hgroup>
    <div class="row">
      <WeekLinks week={week}/>
      if may_open {
        <button class="primary" on.click={@opening = Run { first: first_to_open(week), count: 7 }}>
          <Icon name={icons.calendar_plus}/>"Open nights"
        </button>
      }
    </div>
  </header>
  <ol class="week">
    for day in week.days {
      name = if day.date == week.tonight { "Tonight" } else { locale.date(day.date, :weekday) }
      <li>
        if day.plan is some(plan) {
          <NightCard plan={plan} name={name}/>
        } else {
          <div class="closed">
            <DayName date={day.date} name={name}/>
            <p class="muted">"Not open"</p>
            if may_open and day.date >= week.tonight {
              <button
                class="small"
                aria-label="Open {clock.date_label(day.date)}"
                on.click={@opening = Run { first: day.date, count: 1 }}
              >
                "Open"
              </button>
            }
          </div>
        }
      </li>
    }
  </ol>
  if @opening is some(run) {
    <OpenNightsDialog
      first={run.first}
      count={run.count}
      suggested={week.latest_terms}
      on.close={@opening = none}
    />
  }
}

fn first_to_open(week: Week) -> Date {
  for day in week.days {
    if day.plan is none and day.date >= week.tonight { return day.date }
  }

  max(week.first.plus_days(7) else week.first, week.tonight)
}

view WeekLinks(week: Week) {
  if week.first != week.tonight { <a class="button ghost" href="/">"Back to tonight"</a> }
  if week.first.plus_days(-7) is some(earlier) {
    <a
      class="button icon"
      href="/?from={earlier}"
      aria-label="Earlier nights"
      data-tip="Earlier nights"
    >
      <Icon name={icons.chevron_left}/>
    </a>
  }
  if week.first.plus_days(7) is some(later) {
    <a class="button icon" href="/?from={later}" aria-label="Later nights" data-tip="Later nights">
      <Icon name={icons.chevron_right}/>
    </a>
  }
}

view NightCard(plan: Plan, name: Str) {
  live picture = picture_of(plan)
  live figures = @picture.measure()
  live warning_count = warnings.about(@picture).size

  <a class="night" href="/nights/{plan.date}">
    <div class="thumbnail" class.unplanned={plan.walks.is_empty()}>
      if plan.walks.is_empty() {
        <Icon name={icons.turtle} class="lone-turtle"/> "Nobody on the beach"
      } else {
        <Plot picture={@picture} long_gaps={@figures.long_gaps} aria-hidden="true"/>
      }
    </div>
    <div class="summary">
      <DayName date={plan.date} name={name}/>
      <p class="muted">
        "{plan.walks.size.with_noun("team", "teams")} · "
        if @figures.long_gaps.is_empty() {
          "all within the limit"
        } else {
          "gaps up to {clock.length(@figures.longest_minutes())}"
        }
      </p>
      <div class="row">
        <StatusBadge plan={plan}/>
        if @warning_count > 0 {
          <span class="badge danger">{@warning_count.with_noun("warning", "warnings")}</span>
        }
        for planned in plan.walks if planned.is_mine {
          <span class="badge primary">
            "You: {clock.label(clock.minute_of(planned.walk.start))}"
          </span>
        }
      </div>
    </div>
  </a>
}

view DayName(date: Date, name: Str) {
  <h2>"{name} " <small>{locale.date(date, :month_and_day)}</small></h2>
}
