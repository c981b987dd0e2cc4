// The coordinators' list of accounts. For anyone else the query is refused, and they get the error
// page.
import calls { CallError }
import icons { Icon }
import extra/data_table
import widgets/dialog
import widgets/menus
import widgets/toasts
import ../../src/people { Person }
import ../../src/walks { Agreed }
import ../../share/roles { Role }
import ./layout { Field, Shell }

const columns = [
  data_table.column("name", "Name"),
  data_table.column("email", "Email"),
  data_table.column("role", "Role"),
  data_table.actions_column("Actions", width: 150),
]

const roles_to_give = [Role.volunteer, Role.leader, Role.coordinator]

view PeopleScreen() at "/people" in Shell {
  live everyone = await Server.people.list()
  live table = data_table.table(@everyone, person => person.id, columns, default_sort: "role,name")

  <title>"People"</title>
  <header>
    <hgroup>
      <h1>"People"</h1>
      <p>"The plans show when the beach is unwatched, so only let in people you know."</p>
    </hgroup>
    <data_table.Search table={@table}/>
  </header>
  <data_table.Table table={@table} label="People">
    view cell(person, field) {
      match field {
        "role" => <RoleBadges person={person}/>
        "actions" => if person.may_change { <PersonMenu person={person}/> }
        else => "{@table.cell_text(person, field)}"
      }
    }
  </data_table.Table>
  <data_table.Footer table={@table}/>
  <InvitationForm/>
}

view RoleBadges(person: Person) {
  <span class="row">
    <span class="badge" class.warning={person.role is :waiting}>{person.role.title}</span>
    if person.is_invited { <span class="badge">"Invited"</span> }
    if person.is_disabled { <span class="badge danger">"Disabled"</span> }
  </span>
}

view PersonMenu(person: Person) {
  live verb = if person.role is :waiting and not person.is_disabled { "Let in" } else { "Change" }

  fn set_role(role: Role) {
    if roles.may_lead(role.rank) {
      await Server.people.set_role(person.id, role)
    } else {
      await once_agreed(person, "Make {person.name} a {role.title.lower_ascii()}?", agreed => {
        await Server.people.set_role(person.id, role, agreed: agreed)
      })
    }
  }

  fn set_disabled(is_disabled: Bool) {
    if is_disabled {
      await once_agreed(person, "Disable {person.name}?", agreed => {
        await Server.people.set_disabled(person.id, true, agreed: agreed)
      })
    } else {
      await Server.people.set_disabled(person.id, false)
    }
  }

  <menus.Menu class="small" aria-label="{@verb} {person.email}">
    view label() { {@verb} <Icon name={icons.chevron_down}/> }
    for role in roles_to_give key role {
      <menus.RadioItem checked={role == person.role} on.click={await set_role(role)}>
        {role.title}
      </menus.RadioItem>
    }
    <hr/>
    <menus.MenuItem on.click={await set_disabled(not person.is_disabled)}>
      if person.is_disabled { "Enable the account" } else { "Disable the account" }
    </menus.MenuItem>
    if person.is_invited {
      <menus.MenuItem on.click={await Server.people.withdraw(person.id)}>
        "Withdraw the invitation"
      </menus.MenuItem>
    }
  </menus.Menu>
}

// Makes a change that removes someone's walks, once the coordinator has agreed to that. The walks
// are counted at the press, since a night may have ended while the list was open.
fn once_agreed(person: Person, question: Str, change: fn(Agreed) fails CallError) {
  count = await Server.people.count_coming_walks(person.id)
  if count > 0 and not await accepts_losing(count, question) { return }
  await change(:up_to(count)) catch refusal {
    if refusal.code != "more_walks" { fail refusal }

    // This answer has no limit, or a leader could put off their leaving by adding walks.
    recount = await Server.people.count_coming_walks(person.id)
    if await accepts_losing(recount, question, is_again: true) { await change(:however_many) }
  }
}

fn accepts_losing(count: Int, question: Str, is_again: Bool = false) -> Bool {
  walks = count.with_noun("walk", "walks")
  loss = if is_again {
    "Walks were added, so nothing has changed yet. {walks} will go for good, and any walks added meanwhile will go too."
  } else {
    "{walks} will go for good."
  }

  await dialog.confirm(
    question,
    detail: "{loss} A night that loses a walk loses its approval too.",
    accept: "Remove {walks}",
    is_destructive: true,
  )
}

view InvitationForm() {
  <form
    class="card settings"
    on.submit={
      await Server.people.invite(form)
      form.reset()
      toasts.show("The invitation is on its way.", kind: :success)
    }
  >
    <hgroup>
      <h2>"Invite someone"</h2>
      <p>
        "Volunteers read the plans, and patrol leaders plan their own walks. A coordinator can do all that you can, and could disable your account."
      </p>
    </hgroup>
    <div class="fields">
      <Field label="Their name" name="name" required autocomplete="off"/>
      <Field label="Their email" name="email" type="email" required autocomplete="off"/>
      <label>
        "Their role"
        <select name="role">
          for role in roles_to_give key role { <option value={role}>{role.title}</option> }
        </select>
      </label>
    </div>
    <footer><button class="primary">"Invite"</button></footer>
  </form>
}
