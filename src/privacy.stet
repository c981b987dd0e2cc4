// Proves that someone who hasn't been let in learns nothing of the beach or a plan. Each function
// makes one call against two stores that may differ in any way, and compares what comes back.
// Nothing calls this code. main.stet imports it so that `stet prove` finds it.
//
// List here each new export that takes `db`, unless it takes `Staff`.
import calls { CallError, Edit, Seen }
import error
import time { Date }
import server/backend { Now, Tx, User }
import ../share/beach { Name }
import ../share/turtle { Stay, Turtle }
import ../share/walk { Walk }
import ./account
import ./calendar
import ./history
import ./nights
import ./state { State, UserName }
import ./survey
import ./turtles
import ./walks

// Every account has this rank until it's given another. It isn't taken from roles.stet, or a
// mistake there would change the rule along with the code.
const new_rank = 0

pub type Query =
  | beach
  | plan(date: Date)
  | week(from: Date?)
  | neighbors(date: Date)
  | history(date: Date)
  | nights_without(team: Name)

fn ask(user: User, db: State, now: Now, query: Query) {
  match query {
    :beach => _ = survey.current(user, db)
    :plan(date) => _ = nights.plan(user, db, now, date)
    :week(from) => _ = calendar.week(user, db, now, from)
    :neighbors(date) => _ = calendar.neighbors(user, db, date)
    :history(date) => _ = history.recent(user, db, date)
    :nights_without(team) => _ = walks.nights_without(user, db, now, team)
  }
}

pub fn queries_tell_nothing(
  user: User,
  db: State,
  other_db: State,
  now: Now,
  query: Query,
) -> ProofOnly<Bool> fails nothing {
  claim result

  if user.role > new_rank { return proof_only(true) }
  first = outcome(() => ask(user, db, now, query))
  second = outcome(() => ask(user, other_db, now, query))
  proof_only(first is :refused(_) and identical(first, second))
}

pub type Mutation =
  | add(date: Date, walk: Walk)
  | change(date: Date, id: Text, edited: Edit<Walk>)
  | remove(date: Date, id: Text, seen: Seen<Walk>)
  | copy_to(date: Date, id: Text, seen: Seen<Walk>, targets: List<Date>)
  | report(date: Date, id: Text, turtle: Turtle)
  | correct(date: Date, id: Text, seen: Seen<Turtle>, minutes: Stay)
  | withdraw(date: Date, id: Text, seen: Seen<Turtle>)

fn attempt(edit db: State, edit tx: Tx, mutation: Mutation) {
  match mutation {
    :add(date, walk) => _ = walks.add(edit db, edit tx, date, walk)
    :change(date, id, edited) => _ = walks.change(edit db, edit tx, date, id, edited)
    :remove(date, id, seen) => walks.remove(edit db, edit tx, date, id, seen)
    :copy_to(date, id, seen, targets) => walks.copy_to(edit db, edit tx, date, id, seen, targets)
    :report(date, id, turtle) => turtles.report(edit db, edit tx, date, id, turtle)
    :correct(date, id, seen, minutes) => turtles.correct(edit db, edit tx, date, id, seen, minutes)
    :withdraw(date, id, seen) => turtles.withdraw(edit db, edit tx, date, id, seen)
  }
}

pub fn mutations_tell_nothing(
  edit db: State,
  edit tx: Tx,
  edit other_db: State,
  edit other_tx: Tx,
  mutation: Mutation,
) -> ProofOnly<Bool> fails nothing {
  claim result

  if tx.role > new_rank or other_tx.role > new_rank { return proof_only(true) }
  first = outcome(() => attempt(edit db, edit tx, mutation))
  second = outcome(() => attempt(edit other_db, edit other_tx, mutation))
  proof_only(first is :refused(_) and identical(first, second))
}

// The next two calls are open to them, and depend on nothing that's saved but their own name.
pub fn own_account_tells_nothing(user: User, db: State, other_db: State) -> ProofOnly<Bool>
    fails nothing {
  claim result

  first = outcome(() => account.me(user, db))
  second = outcome(() => account.me(user, other_db))
  proof_only(db.names.row(user.id) != other_db.names.row(user.id) or identical(first, second))
}

pub fn renaming_tells_nothing(
  edit db: State,
  edit other_db: State,
  edit tx: Tx,
  change: Edit<UserName>,
) -> ProofOnly<Bool> fails nothing {
  claim result

  spec had_same_name = db.names.row(tx.user_id) == other_db.names.row(tx.user_id)
  first = outcome(() => account.rename(edit db, edit tx, change))
  second = outcome(() => account.rename(edit other_db, edit tx, change))
  proof_only(not had_same_name or identical(first, second))
}

// A server that refused everyone would keep the secret too.
pub fn members_are_answered(user: User, db: State, now: Now, query: Query) -> Bool fails nothing {
  claim result

  if user.role <= new_rank or (query is :plan(date) and not db.nights.has(date)) { return true }
  outcome(() => ask(user, db, now, query)) is :replied(_)
}

type Outcome<T> = replied(T) | refused(CallError) | store_failed(error.Error)

fn outcome<T>(call: fn() -> T fails CallError | error.Error) -> Outcome<T> {
  :replied(call() catch failure {
    return match failure {
      CallError(refusal) => :refused(refusal)
      error.Error(fault) => :store_failed(fault)
    }
  })
}
