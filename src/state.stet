// What the server saves, and the rules that it follows. Rows are held in memory, and each change is
// synced to a log on disk before the reply is sent.
import time { Date }
import server/members
import server/saved_state
import server/store
import ../share/beach { Beach }
import ../share/roles { Role }
import ../share/terms { Terms }

// A form shows the message that follows each `where`.
pub type UserName = Text
  where not it.is_blank() and it.char_count() <= 100, "Enter a name of up to 100 characters."

// Each night has its own copy of the beach, so that moving the markers doesn't rewrite the past.
pub data Night { beach: Beach, terms: Terms }

pub type State {
  // By user id. Show these to others, and not email addresses.
  pub names: store.Table<Text, UserName> = store.Table(),
  pub beach: Beach? = none,
  pub nights: store.Table<Date, Night> = store.Table(),
}

pub State is store.Tables

pub const database = saved_state.Database<State>.new()

// Users sign in with an email address that they've shown is theirs. Their session is in a cookie.
pub const store_options: saved_state.Options = saved_state.Options {
  members: members.Options {
    token_transport: :cookie,
    names: :confirmed_emails,
    // This lets a coordinator who leaves be removed by another.
    top_role: Role.coordinator.rank,
  },
}

pub State is saved_state.Stored {
  keeps_members = true
  keeps_jobs = true
  staff_role = Role.coordinator.rank  // The lowest rank for an export that takes `Staff`.

  // This runs after every change, whichever mutation, job or sign-up made it. If a rule is broken,
  // nothing is saved.
  fn rules(before: State, after: State, edit tx: saved_state.Tx) {
    State { names, beach, nights } = after
    is_coordinator = tx.role >= Role.coordinator.rank

    only_own_name = names.all_changes(before.names, (member_id, _, _) => member_id == tx.user_id)
    tx.guard_rule("only a coordinator can set someone else's name", only_own_name or is_coordinator)

    kept_beach = tx.keeps_rule(
      "only a coordinator can describe the beach",
      is_coordinator or beach == before.beach,
    )
    proved require kept_beach

    same_settings = nights.all_changes(before.nights, (_, was, now) => {
      was?.terms == now?.terms and was?.beach == now?.beach
    })

    kept_settings = tx.keeps_rule(
      "only a coordinator can open, set or cancel a night",
      is_coordinator or same_settings,
    )
    proved require kept_settings

    past_is_fixed =
      nights.all_changes(before.nights, (date, _, _) => not before.has_ended(date, tx.now))
    kept_past = tx.keeps_rule("a night that has ended never changes", past_is_fixed)
    proved require kept_past
  }
}

fn State.has_ended(self, date: Date, now: Moment) -> Bool {
  @nights.get(date) is some(night) and night.terms.have_ended(date, now)
}
