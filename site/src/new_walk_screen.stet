// Where a leader plans a new walk.
import drafts
import editing { Draft }
import router
import time { Date }
import ../../share/beach { Name }
import ../../share/walk { Stop, Walk }
import ../../src/account
import ../../src/nights { Plan }
import ../../src/walks
import ./first_values { first_values }
import ./layout { DeadEnd, Shell }
import ./plans { Leader }
import ./walk_editor { EditorBoard, WalkFields, walk_in_form }

view NewWalkScreen(date: Date) at "/nights/{date}/new-walk" in Shell {
  live plan = await Server.nights.plan(date)
  live me = await Server.account.me()

  if @plan.has_ended {
    <DeadEnd date={date} reason="That night is over."/>
  } else if not @me.may_lead {
    <DeadEnd date={date} reason="Only patrol leaders plan walks."/>
  } else {
    <NewWalk key={date} plan={@plan} leader={Leader { id: @me.id, name: @me.name }}/>
  }
}

// The editor starts over if its first values are replaced, as when a draft is discarded.
view NewWalk(plan: Plan, leader: Leader) {
  live first = first_values(plan.date, out_and_back(plan, leader.name))

  <NewWalkEditor
    key={@first.draft_name}
    plan={plan}
    leader={leader}
    initial={@first.walk}
    draft_name={@first.draft_name}
    on.notice_click={@first.note_click_on_notice()}
  />
}

// Something for a new walk to begin from.
fn out_and_back(plan: Plan, leader: Str) -> Walk {
  Walk {
    team: Name.of("{leader.cut(' ').0}'s team") else "My team",
    start: plan.terms.starts,
    start_marker: plan.beach.first_marker,
    pace: 3.0,
    stops: [
      Stop { id: 1, marker: plan.beach.last_marker, rest: 10 },
      Stop { id: 2, marker: plan.beach.first_marker },
    ],
  }
}

view NewWalkEditor(plan: Plan, leader: Leader, initial: Walk, draft_name: Str, on.notice_click) {
  // allow(unchecked-edit): a new walk replaces nothing.
  var draft = Draft.of(initial)
  live walk = walk_in_form(@draft.value(), initial, plan.beach)

  // Once it's saved, the plan has it too, and this screen may stay up for a while.
  live saved_copy =
    plan.walks.first_where(planned => planned.is_mine and planned.walk == @walk.drawn)

  <EditorBoard
    heading="Plan a walk"
    plan={plan}
    replaced_id={@saved_copy?.id}
    walk={@walk.drawn}
    leader={leader}
  >
    <form
      class="card"
      edits={edit @draft}
      key={plan.date}
      on.submit={
        _ = await Server.walks.add(plan.date, form)
        router.push("/nights/{plan.date}")
      }
    >
      <div role="presentation" style.display="contents" on.click={on.notice_click()}>
        <drafts.Autosave name={draft_name}/>
      </div>
      <WalkFields draft={edit @draft} plan={plan} typed={@walk.typed} turtles={[]}/>
    </form>
  </EditorBoard>
}
