// The coordinator's dialogs, which open nights and change one's hours and limit.
import editing { Draft }
import time { Date }
import widgets/dialog
import widgets/toasts
import ../../share/clock
import ../../share/terms { Terms }
import ../../src/nights
import ./layout { Field }

// From 20:00 to 04:00, with no marker left for over 90 minutes.
fn typical_terms() -> Terms {
  Terms { starts: clock.time_at(480), ends: clock.time_at(960), limit: 90 }
}

pub view OpenNightsDialog(first: Date, count: Int, suggested: Terms?, on.close) {
  var draft = Draft<Terms>.blank().preset((edit terms) => terms.set(suggested else typical_terms()))

  <dialog.Dialog aria-label="Nights to open" on.close={on.close()}>
    <form
      edits={edit @draft}
      key={first}
      on.submit={
        opened = await Server.nights.open(form)
        toasts.show(
          if opened == 0 {
            "Those nights were open already."
          } else {
            "Opened {opened.with_noun("night", "nights")}."
          }
        )
        on.close()
      }
    >
      <hgroup>
        <h2>"Open nights for planning"</h2><p>"Any that are open already stay as they are."</p>
      </hgroup>
      <div class="fields">
        <Field label="First night" name="first" type="date" value={first} required/>
        <Field label="How many nights" name="count" type="number" value={count} required/>
      </div>
      <TermsFields terms={edit @draft}/>
      <footer>
        <button type="button" on.click={on.close()}>"Cancel"</button>
        <button class="primary">"Open"</button>
      </footer>
    </form>
  </dialog.Dialog>
}

pub view TermsDialog(date: Date, terms: Terms, on.close) {
  var draft = Draft.of(terms)

  <dialog.Dialog aria-label="This night's hours and limit" on.close={on.close()}>
    <form
      edits={edit @draft}
      key={date}
      on.submit={
        await Server.nights.set_terms(date, form)
        on.close()
      }
    >
      <hgroup><h2>"Hours and limit"</h2><p>"A change removes this night's approval."</p></hgroup>
      <TermsFields terms={edit @draft}/>
      <footer>
        <button type="button" on.click={on.close()}>"Cancel"</button>
        <button class="primary">"Save"</button>
      </footer>
    </form>
  </dialog.Dialog>
}

view TermsFields(edit terms: Draft<Terms>) {
  <div class="fields">
    <Field label="Night starts" type="time" value={edit @terms.starts} required/>
    <Field label="Night ends" type="time" value={edit @terms.ends} required/>
  </div>
  <Field
    label="Most minutes that a marker should go unvisited"
    type="number"
    value={edit @terms.limit}
    required
  />
}
