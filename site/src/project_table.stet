// The overview as a table, to sort, search and filter.
import fields
import locale
import time { Date }
import extra/data_table { DataTable, FilterOption }
import ../../share/recent_pace { RecentPace }
import ../../src/projects { Summary }
import ./standing { Standing, StandingBadge }
import ./wording

// The table sorts by these fields, so each figure has one, though its cell is drawn from `Summary`.
data Row {
  id: Text,
  name: Text,
  lead: Text,
  standing: Standing,
  promised: Date?,
  tenths_per_week: Int?,
  projected: Date?,
  needs_new_forecast: Bool,
  recent: RecentPace?,
  recent_finish: Date?,
  forecast_on: Date?,
  baseline: Text,
}

Row is fields.Fields

fn Row.new(project: Summary, today: Date) -> Row {
  latest = project.promises.last()
  waiting: Text? = if project.request is none { none } else { wording.request_waiting }
  recent = standing.ongoing_recent_pace(project, today)
  Row {
    id: project.id,
    name: project.details.name,
    lead: project.lead,
    standing: Standing.of(project, today),
    promised: latest?.finish,
    tenths_per_week: project.pace?.tenths_per_week(),
    projected: standing.ongoing_pace(project)?.projected_finish(),
    needs_new_forecast: standing.needs_new_forecast(project),
    recent_finish: recent?.projected_finish(),
    recent,
    forecast_on: latest?.made_on,
    baseline: [wording.agreements(project), waiting].filter_map(it => it).join(" "),
  }
}

// The columns for a recent pace and for baselines are left out until a project has something to put
// in them.
fn columns(rows: [Row]) -> List<data_table.Column> {
  standings = Standing.all.map(it => FilterOption { value: it.name, label: it.label })
  var all: List<data_table.Column> = [
    data_table.column("name", "Project", cell_class: "wrap"),
    data_table.column("lead", "Lead", filter: true),
    data_table.column("standing", "Standing", options: standings),
    data_table.column("promised", "Promised"),
    data_table.column("tenths_per_week", "Slip per week", searchable: false),
    data_table.column("projected", "At this pace"),
  ]

  if rows.any(row => row.recent is not none) {
    all.push(
      data_table.column("recent.tenths_per_week", wording.recent_pace_label, searchable: false)
    )
    all.push(data_table.column("recent_finish", wording.at_recent_pace))
  }

  all.push(data_table.column("forecast_on", "Last forecast"))
  if rows.any(row => not row.baseline.is_empty()) {
    all.push(data_table.column("baseline", "Baseline", sortable: false, cell_class: "wrap"))
  }

  all
}

pub view ProjectTable(projects: List<Summary>, today: Date) {
  live rows = projects.map(project => Row(project, today))
  live table = data_table.table(@rows, row => row.id, columns(@rows))

  <DataTable table={@table} label="Projects" class="projects">
    view cell(row, field) {
      match field {
        "name" => <a class="row-link" href="/projects/{row.id}">{row.name}</a>
        "standing" => <StandingBadge standing={row.standing}/>
        "promised" => <DateCell day={row.promised}/>
        "tenths_per_week" => "{wording.slip_from_tenths(row.tenths_per_week)}"
        "projected" if row.needs_new_forecast => <span class="words figure tone-warning">
          {wording.needs_new_forecast}
        </span>
        "projected" => <DateCell day={row.projected}/>
        "recent.tenths_per_week" => if row.recent is some(recent) {
          <span class="recent"><wording.RecentSlip recent={recent}/></span>
        }
        "recent_finish" => if row.recent is some(recent) {
          <span
            class="recent figure tone-{wording.recent_tone(recent)}"
            class.words={row.recent_finish is none}
          >
            {wording.recent_projection(recent)}
          </span>
        }
        "forecast_on" => <DateCell day={row.forecast_on}/>
        else => "{@table.cell_text(row, field)}"
      }
    }
  </DataTable>
}

view DateCell(day: Date?) {
  if day is some(known) { "{locale.date(known)}" } else { <span class="muted">"None"</span> }
}
