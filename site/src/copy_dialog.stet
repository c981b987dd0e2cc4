// Copying a walk to other nights, since most teams walk much the same way each time.
import calls
import locale
import time { Date }
import widgets/dialog
import widgets/toasts
import ../../src/nights { PlannedWalk }
import ../../src/walks

pub view CopyDialog(date: Date, planned: PlannedWalk, on.close) {
  live choices = Server.walks.nights_without(planned.walk.team)
  live decision = calls.deciding_on(planned.walk)

  <dialog.Dialog aria-label="Copy a walk" on.close={on.close()}>
    <form
      on.submit={
        await Server.walks.copy_to(date, planned.id, @decision.seen, form)
        toasts.show("The walk has been copied.", kind: :success)
        on.close()
      }
    >
      <hgroup>
        <h2>"Copy the walk for {planned.walk.team}"</h2>
        <p>"Each copy is a walk of its own, which you can then change."</p>
      </hgroup>
      if @choices is some(choices) {
        <fieldset name="targets">
          if choices.is_empty() {
            <p class="empty">"There's no open night that this team isn't walking already."</p>
          }
          for night in choices {
            <label>
              <input type="checkbox" name="targets" value={night.date}/>
              <span>
                {locale.date(night.date, :full)}
                if night.is_approved {
                  " " <span class="badge warning">"Will need approving again"</span>
                }
              </span>
            </label>
          }
        </fieldset>
      }
      <footer>
        <button type="button" on.click={on.close()}>"Cancel"</button>
        <button class="primary">"Copy"</button>
      </footer>
    </form>
  </dialog.Dialog>
}
