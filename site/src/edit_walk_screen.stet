// Where a leader changes a walk that's saved.
import drafts
import editing { Draft }
import router
import time { Date }
import ../../src/nights { Plan, PlannedWalk }
import ../../src/walks
import ./layout { DeadEnd, Shell }
import ./plans { leader_of }
import ./walk_editor { EditorBoard, WalkFields, walk_in_form }

view EditWalkScreen(date: Date, id: Text) at "/nights/{date}/walks/{id}/edit" in Shell {
  live plan = await Server.nights.plan(date)

  match @plan.walks.first_where(planned => planned.id == id) {
    none => <DeadEnd date={date} reason="That walk has been removed."/>
    some(planned) if planned.may_change => <SavedWalkEditor plan={@plan} planned={planned}/>
    some(_) if @plan.has_ended => <DeadEnd date={date} reason="That night is over."/>
    some(_) => <DeadEnd date={date} reason="Only its own leader can change a walk."/>
  }
}

view SavedWalkEditor(plan: Plan, planned: PlannedWalk) {
  var draft = Draft.of(planned.walk)
  live walk = walk_in_form(@draft.value(), planned.walk, plan.beach)

  <EditorBoard
    heading="Change your walk"
    plan={plan}
    replaced_id={planned.id}
    walk={@walk.drawn}
    leader={leader_of(planned)}
  >
    <form
      class="card"
      edits={edit @draft}
      key={plan.date}
      on.submit={
        await Server.walks.change(plan.date, planned.id, form)
        router.push("/nights/{plan.date}")
      }
    >
      <drafts.Autosave name="walk"/>
      <WalkFields draft={edit @draft} plan={plan} typed={@walk.typed} turtles={planned.turtles}/>
    </form>
  </EditorBoard>
}
