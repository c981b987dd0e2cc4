// Finding one's way among the nights.
import time { Date }
import server/backend { Now, User }
import ../share/clock
import ../share/terms { Terms }
import ./access { Viewer }
import ./nights { Plan }
import ./state { State }

// `plan` is none if that night isn't open.
pub data Day { key date: Date, plan: Plan? }

// `latest_terms` are those of the last open night, to suggest for the next.
pub data Week { first: Date, tonight: Date, days: List<Day>, latest_terms: Terms? }

// Seven nights, which begin with tonight unless `from` is given.
export query week(user: User, db: State, now: Now, from: Date?) -> Week {
  claim if succeeds {
    every day in result.days {
      if day.plan is some(plan) {
        plan.shows(day.date, db)
      } else {
        db.nights.row(day.date) is none
      }
    }
  }

  viewer = access.viewer(user)
  tonight = date_of_tonight(db, viewer, now)
  first = from else tonight
  dates = List.filled_by(7, i => i).filter_map(i => first.plus_days(i))
  Week {
    first,
    tonight,
    days: dates.map(date => Day { date, plan: nights.plan_of(db, viewer, date, now) }),
    latest_terms: access.last_night(db, viewer)?.terms,
  }
}

// After midnight, "tonight" is still the night that's being walked.
fn date_of_tonight(db: State, viewer: Viewer, now: Moment) -> Date {
  today = clock.local_date(now)
  yesterday = clock.local_date(now - 24h)
  night = access.night(db, viewer, yesterday) else return today
  if night.terms.have_ended(yesterday, now) { today } else { yesterday }
}

pub data Neighbors { earlier: Date?, later: Date? }

// The open nights on either side of this one.
export query neighbors(user: User, db: State, date: Date) -> Neighbors {
  dates = access.open_dates(db, access.viewer(user))
  Neighbors {
    earlier: dates.last_where(other => other < date),
    later: dates.first_where(other => other > date),
  }
}

// A phone's clock may be wrong, so the page goes by this.
export query current_time(user: User, now: Now) -> Moment {
  _ = access.viewer(user)
  now
}
