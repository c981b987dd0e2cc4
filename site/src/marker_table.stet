// The chart's gaps in words, with a row for each marker.
import fields
import extra/data_table
import ../../share/beach { Marker }
import ../../share/clock
import ../../share/coverage
import ../../share/patrols { Patrols }
import ./pictures { Picture }

data MarkerRow { marker: Int, landmark: Text, longest: Int, over: Int, long_gaps: Text }

MarkerRow is fields.Fields

const columns = [
  data_table.column("marker", "Marker", width: 110),
  data_table.column("landmark", "Landmark", sortable: false),
  data_table.column("longest", "Longest gap"),
  data_table.column("over", "Time over the limit"),
  data_table.column("long_gaps", "Gaps over the limit", sortable: false, cell_class: "wrap"),
]

pub view MarkerTable(picture: Picture) {
  var query = data_table.Query { page_size: 10 }
  live patrols = picture.patrols()
  live rows = picture.beach.markers().map(marker => row_for(picture, @patrols, marker))
  live table = data_table.table(
    @rows,
    row => "{row.marker}",
    columns,
    @query,
    default_sort: "-longest",
    on.query: @query = value,
  )

  <data_table.Table table={@table} label="Gaps at each marker" cards={false} class="marker-table">
    view cell(row, field) {
      match field {
        "marker" => "{row.marker}"
        "longest" => <span class.danger={row.over > 0}>{clock.length(row.longest)}</span>
        "over" => if row.over > 0 {
          {clock.length(row.over)}
        } else {
          <span class="muted">"None"</span>
        }
        else => "{@table.cell_text(row, field)}"
      }
    }
  </data_table.Table>
  <data_table.Footer table={@table}/>
}

fn row_for(picture: Picture, patrols: Patrols, marker: Marker) -> MarkerRow {
  long_gaps = coverage.long_gaps_at(marker, patrols, picture.terms, picture.since)
  longest = coverage.longest_at(marker, patrols, picture.terms.hours(), picture.since)
  MarkerRow {
    marker,
    landmark: picture.beach.landmark_at(marker) else "",
    longest: longest?.span.minutes() else 0,
    over: long_gaps.sum(gap => coverage.overdue(gap, picture.terms, picture.since).minutes()),
    long_gaps: long_gaps.map(gap => gap.label()).join(", "),
  }
}
