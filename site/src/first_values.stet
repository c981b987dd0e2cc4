// A new walk keeps the values that it began from, whatever becomes of the night or the beach.
//
// A stored draft holds only what was changed in those values. A preset would be stored too, but
// Stet doesn't put a draft back by itself once its preset has changed. So the first values travel
// in the draft's name, which is "walk " and then their JSON. Only this file knows that, and drafts
// with such names are on people's devices, so it has to go on reading them.
import drafts
import json
import time { Date }
import ../../share/walk { Walk }

// Those of a draft that's waiting for this night, or else `offered`, as it was when this appeared.
pub helper first_values(date: Date, offered: Walk) {
  var fresh = offered
  var resumed_name = waiting_names(date).first()
  pub live draft_name = @resumed_name else name_for(@fresh)
  pub live walk = values_in(@draft_name) else @fresh

  // That a draft is another tab's is only known once its form has appeared.
  task leave_to_other_tab {
    run while drafts.exists(@draft_name) and not waiting_names(date).has(@draft_name)
    restart on @draft_name

    if @resumed_name is not none { @resumed_name = waiting_names(date).first() }
  }

  // Discarding a draft gives fresh values. Autosave's Discard button has no event, and a draft also
  // goes when its last edit is undone by hand, which mustn't. So it counts as discarded if it goes
  // after a click on Autosave's notice.
  var clicked_name: Text? = none

  pub fn note_click_on_notice() { @clicked_name = @draft_name }

  task start_afresh {
    run while @clicked_name == @draft_name and not drafts.exists(@draft_name)

    @resumed_name = none
  }
}

fn name_for(first: Walk) -> Text { "walk {json.encode(first)}" }

// It's none for a draft from an earlier release, whose name is just "walk".
fn values_in(name: Str) -> Walk? { json.try_decode<Walk>(try name.strip_prefix("walk ")) }

// The names of this night's unsaved new walks, apart from those that another tab is using. A
// draft's place is its screen's path, a "#" and its name.
fn waiting_names(date: Date) -> List<Text> {
  drafts.all
    .filter(draft => draft.status is not (:elsewhere | :sending_elsewhere))
    .filter_map(draft => Text(try draft.place.strip_prefix("/nights/{date}/new-walk#")))
}
