// What's below a night's chart.
import avatar { Avatar }
import widgets/tabs
import ../../share/clock
import ../../src/history { Entry }
import ./marker_table { MarkerTable }
import ./pictures { Picture }

table Detail | title: Str {
  gaps       | "Gaps by marker"
  changes    | "Recent changes"
}

pub view NightDetails(picture: Picture, entries: [Entry]) {
  var shown = Detail.gaps

  <tabs.Tabs
    id="details"
    aria-label="Details"
    items={Detail.all}
    selected={@shown}
    on.select={@shown = value}
  >
    view label(detail) { {detail.title} }
  </tabs.Tabs>
  <tabs.Panel id="details" class="stack">
    match @shown {
      :gaps => <MarkerTable picture={picture}/>
      :changes => <History entries={entries}/>
    }
  </tabs.Panel>
}

view History(entries: [Entry]) {
  if entries.is_empty() {
    <p class="empty">"Nothing has changed since this night was opened."</p>
  }
  <ol class="list history">
    for i, entry in entries key i {
      <li>
        <Avatar name={entry.who}/>
        <div>
          <span>"{entry.who} {entry.what}"</span><small>{clock.moment_label(entry.at)}</small>
        </div>
        if entry.ended_approval { <span class="badge warning">"Approval removed"</span> }
      </li>
    }
  </ol>
}
