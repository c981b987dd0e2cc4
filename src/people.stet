// What coordinators do to other people's accounts. They can demote or disable each other, but not
// themselves, so one is always left.
//
// Nothing here sets a password or an address, since whoever can do that can sign in as anyone, and
// read what's private to them. People choose their own passwords, by a link that's mailed to them.
import fields
import time { Date }
import server/backend { After, Now, Staff, Tx }
import server/members
import server/password_reset
import ./access
import ./account
import ./account_mail
import ./naming
import ../share/roles
import ../share/roles { Role }
import ./state { database, State, UserName }
import ./walks
import ./walks { Agreed }

// If the role went to whoever joined first, a stranger could take over a new server. If none
// can sign in, a new ADMIN_EMAIL adds another, who can then disable the old ones.
pub fn add_first_coordinator() {
  members.add_admin_from_env_with(
    "ADMIN_EMAIL",
    "ADMIN_PASSWORD",
    database,
    Role.coordinator.rank,
    (draft, admin) => { draft.state.names.insert(admin.id, "Coordinator") },
  )
}

pub data Person {
  key id: Text,
  name: Text,
  email: Text,
  role: Role,
  is_invited: Bool,
  is_disabled: Bool,
  may_change: Bool,
}

pub Person is fields.Fields

export query list(staff: Staff) -> List<Person> {
  database.members().list().items.map(member => Person {
    id: member.id,
    name: account.name_of(database.state(), member.id),
    email: member.name,
    role: roles.with_rank(member.role),
    is_invited: member.invited,
    is_disabled: member.disabled,
    may_change: member.id != staff.id,
  })
}

// Adds a member, and mails them a link. Until they've used it, inviting them again sends a new one.
// Checking the mail settings needs a port, which a transaction can't use. So this returns `After`,
// and Invitation's `save` is the transaction.
export mutation invite(_: Staff, name: UserName, email: Text, role: Role) -> After<Invitation, ()> {
  naming.check_person(name, field: "name")
  account_mail.check_can_send()
  After(Invitation { name, email, role })
}

data Invitation { name: UserName, email: Text, role: Role }

Invitation is backend.Change {
  fn save(self, staff: Staff, edit db: State, edit tx: Tx) {
    member = password_reset.invite(edit tx, @email, members.as_staff(staff), database)
    set_role(staff, edit db, edit tx, member.id, @role)
    db.names.put(member.id, @name)
  }
}

// Removes someone who hasn't accepted, which ends their link and frees their address.
export mutation withdraw(staff: Staff, edit db: State, edit tx: Tx, id: Text) {
  members.withdraw_invitation(edit tx, id, members.as_staff(staff), database)
  db.names.remove(id)
}

// How many walks would go if this person were disabled or demoted now.
export query count_coming_walks(staff: Staff, db: State, now: Now, id: Text) -> Size {
  access.coming_walks(db, access.coordinator(staff), id, now).size
}

export mutation set_role(
  staff: Staff,
  edit db: State,
  edit tx: Tx,
  id: Text,
  role: Role,
  agreed: Agreed = :up_to(0),
) {
  claim if succeeds and role is (:waiting | :volunteer) {
    db.is_without(id, old db, tx.now) and no_night_counts_on(id, db, tx.now)
  }

  claim if succeeds and agreed is :up_to(count) { db.walks.size() >= (old db).walks.size() - count }
  claim if role is (:leader | :coordinator) { identical(db, old db) }

  members.set_role(edit tx, id, role.rank, members.as_staff(staff), database)
  if not roles.may_lead(role.rank) { walks.remove_coming(edit db, edit tx, id, agreed) }
}

// For someone who has left. They're signed out and can't sign in, and their past walks stay.
export mutation set_disabled(
  staff: Staff,
  edit db: State,
  edit tx: Tx,
  id: Text,
  is_disabled: Bool,
  agreed: Agreed = :up_to(0),
) {
  claim if succeeds and is_disabled {
    db.is_without(id, old db, tx.now) and no_night_counts_on(id, db, tx.now)
  }

  claim if succeeds and agreed is :up_to(count) { db.walks.size() >= (old db).walks.size() - count }
  claim if not is_disabled { identical(db, old db) }

  if is_disabled {
    members.disable(edit tx, id, members.as_staff(staff), database)
    walks.remove_coming(edit db, edit tx, id, agreed)
  } else {
    members.enable(edit tx, id, members.as_staff(staff), database)
  }
}

spec fn no_night_counts_on(id: Str, db: State, now: Moment) -> Bool {
  every key: (Date, Text) { not db.counts_on(id, key, now) }
}
