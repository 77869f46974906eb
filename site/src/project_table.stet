// The overview as a table, to sort, search and filter.
import fields
import locale
import time { Date }
import extra/data_table { DataTable, FilterOption }
import ../../share/recent_pace { RecentPace }
import ../../src/projects { Summary }
import ./finish { Finish }
import ./standing { Standing, StandingBadge }
import ./wording

// All that the table draws, sorts and searches for one project.
data Row {
  id: Text,
  name: Text,
  lead: Text,
  standing: Standing,
  promised: Date?,
  tenths_per_week: Int?,
  finish: FinishCell?,
  recent: RecentPace?,
  recent_finish: FinishCell?,
  forecast_on: Date?,
  baseline: Text,
}

Row is fields.Fields

// A finish is sorted and searched by its projected day alone, so that needs a field.
data FinishCell { shown: Finish, day: Date? }

FinishCell is fields.Fields

fn FinishCell.new(shown: Finish) -> FinishCell { FinishCell { day: shown.projected_day(), shown } }

fn Row.new(project: Summary, today: Date) -> Row {
  latest = project.promises.last()
  waiting: Text? = if project.request is none { none } else { wording.request_waiting }
  recent = standing.ongoing_recent_pace(project, today)
  Row {
    id: project.id,
    name: project.details.name,
    lead: project.lead,
    standing: Standing.of(project, today),
    promised: latest?.finish,
    tenths_per_week: project.pace?.tenths_per_week(),
    finish: Finish.of(project).map(it => FinishCell(it)),
    recent_finish: recent.map(it => FinishCell(Finish.at_recent_pace(it))),
    recent,
    forecast_on: latest?.made_on,
    baseline: [wording.agreements(project), waiting].filter_map(it => it).join(" "),
  }
}

// The columns for a recent pace and for baselines are left out until a project has something to put
// in them.
fn columns(rows: [Row]) -> List<data_table.Column> {
  standings = Standing.all.map(it => FilterOption { value: it.name, label: it.label })
  var all: List<data_table.Column> = [
    data_table.column("name", "Project", cell_class: "wrap"),
    data_table.column("lead", "Lead", filter: true),
    data_table.column("standing", "Standing", options: standings),
    data_table.column("promised", "Promised"),
    data_table.column("tenths_per_week", "Slip per week", searchable: false),
    data_table.column("finish.day", wording.at_this_pace),
  ]

  if rows.any(row => row.recent is not none) {
    all.push(
      data_table.column("recent.tenths_per_week", wording.recent_pace_label, searchable: false)
    )
    all.push(data_table.column("recent_finish.day", wording.at_recent_pace))
  }

  all.push(data_table.column("forecast_on", "Last forecast"))
  if rows.any(row => not row.baseline.is_empty()) {
    all.push(data_table.column("baseline", "Baseline", sortable: false, cell_class: "wrap"))
  }

  all
}

pub view ProjectTable(projects: List<Summary>, today: Date) {
  live rows = projects.map(project => Row(project, today))
  live table = data_table.table(@rows, row => row.id, columns(@rows))

  <DataTable table={@table} label="Projects" class="projects">
    view cell(row, field) {
      match field {
        "name" => <a class="row-link" href="/projects/{row.id}">{row.name}</a>
        "standing" => <StandingBadge standing={row.standing}/>
        "promised" => <DateCell day={row.promised}/>
        "tenths_per_week" => "{wording.slip_from_tenths(row.tenths_per_week)}"
        "finish.day" => match row.finish?.shown {
          some(:needs_new_forecast) => <FinishWords finish={:needs_new_forecast}/>
          // Unlike a card, the table says "None" for any other finish that isn't a projected day.
          else => <DateCell day={row.finish?.day}/>
        }
        "recent.tenths_per_week" => if row.recent is some(recent) {
          <span class="recent"><wording.RecentSlip recent={recent}/></span>
        }
        "recent_finish.day" => if row.recent_finish?.shown is some(finish) {
          <FinishWords class="recent" finish={finish}/>
        }
        "forecast_on" => <DateCell day={row.forecast_on}/>
        else => "{@table.cell_text(row, field)}"
      }
    }
  </DataTable>
}

// Words may wrap where a day may not.
view FinishWords(finish: Finish, ...span) {
  <span class="figure tone-{finish.tone_or_plain()}" class.words={finish is not :projected(_)} ...>
    {finish.words()}
  </span>
}

view DateCell(day: Date?) {
  if day is some(known) { "{locale.date(known)}" } else { <span class="muted">"None"</span> }
}
