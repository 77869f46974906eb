// A project's record of its start, handovers, renames, closings and baselines, as a table.
import fields
import locale
import time { Date }
import extra/data_table
import ../../share/pace { Promise }
import ../../src/history { Change, ShownEntry }
import ./wording { forecast }

data Row { number: Int, what: Text, made_on: Date, author: Text, place: Text }

Row is fields.Fields

// The rows can't be sorted, since their order is part of what they say.
const columns: List<data_table.Column> = [
  data_table.column("what", "What happened", sortable: false, cell_class: "wrap"),
  data_table.column("made_on", "Day", sortable: false),
  data_table.column("author", "By", sortable: false, width: 160, cell_class: "wrap"),
  data_table.column("place", "When", sortable: false),
]

pub view ProjectRecord(record: List<ShownEntry>, promises: List<Promise>) {
  live rows = newest_first(record, promises)
  live table = data_table.table(@rows, row => "{row.number}", columns)

  <section class="record">
    <h2>"Changes to the project"</h2>
    if record.first()?.change is not some(:started(_)) {
      <p class="muted">"It began before this record was kept, so only later changes are listed."</p>
    }
    if not record.is_empty() {
      <data_table.Table table={@table} label="Changes to the project">
        view cell(row, field) {
          match field {
            "made_on" => "{locale.date(row.made_on)}"
            else => "{@table.cell_text(row, field)}"
          }
        }
      </data_table.Table>
    }
    if @table.page_count > 1 { <data_table.Footer table={@table}/> }
  </section>
}

fn newest_first(record: [ShownEntry], promises: [Promise]) -> List<Row> {
  var rows = List<Row>()
  for i, entry in reverse record {
    rows.push(Row {
      number: i + 1,
      what: what_happened(entry.change, promises),
      made_on: entry.made_on,
      author: entry.author,
      place: place(entry.after_forecast, promises.size),
    })
  }

  rows
}

fn what_happened(change: Change, promises: [Promise]) -> Text {
  match change {
    :started(lead) => "Started, led by {lead}"
    :handed_over(from, to) => "Handed over from {from} to {to}"
    :renamed(from, to) => "Renamed from “{from}” to “{to}”"
    :delivered => "Marked as delivered"
    :canceled => "Canceled"
    :reopened(:delivered(day)) => "Reopened, after being delivered on {locale.date(day)}"
    :reopened(:canceled(day)) => "Reopened, after being canceled on {locale.date(day)}"
    :reopened(:under_way) => panic("only a closed project is reopened")
    :baseline_requested(number, reason) =>
      "Asked for {forecast(number, promises)} to be the baseline: “{reason}”"
    :baseline_agreed(number) => "Agreed to {forecast(number, promises)} as the baseline"
    :baseline_declined(number, reason) =>
      "Declined {forecast(number, promises)} as the baseline: “{reason}”"
    :request_lapsed(number) => "The request for {forecast(number, promises)} lapsed"
  }
}

fn place(after: Int, forecast_count: Int) -> Text {
  if after == 0 { return "Before any forecast" }
  if after == forecast_count { return "After forecast {after}" }
  "After forecast {after}, before {after + 1}"
}
