// The first screen: every project for an executive, and their own for a lead.
import icons { Icon }
import locale
import time { Date }
import ../../src/account
import ../../src/projects { Summary }
import ./attention { ToDoList }
import ./chart { Legend }
import ./figures { Figure }
import ./layout { Shell }
import ./project_card { ProjectCard }
import ./project_dialogs { NewProjectDialog }
import ./project_table { ProjectTable }
import ./standing { Standing }
import ./wording

table Display | label: Str {
  charts      | "Charts"
  rows        | "Table"
}

view OverviewScreen(edit show: Display = :charts) at "/" in Shell {
  live portfolio = await Server.projects.list()
  live role = await Server.account.my_role()
  live heading = if @role is :lead { "Your projects" } else { "All projects" }
  live today = @portfolio.today
  live all = worst_first(@portfolio.projects, @today)
  var is_starting = false

  <title>{@heading}</title>
  <header>
    <hgroup><h1>{@heading}</h1><p>{locale.date(@today, :full)}</p></hgroup>
    <button on.click={@is_starting = true}><Icon name={icons.plus}/>"New project"</button>
  </header>

  if @all.is_empty() {
    <div class="empty">
      <h2>"No projects yet"</h2>
      <p>"Start one, and each week's forecast will be drawn here."</p>
    </div>
  } else {
    <ToDoList projects={@all} today={@today}/>
    if @role is not :lead { <Totals projects={@all} today={@today}/> }
    <div class="row">
      if @show is :charts { <Legend projects={@all}/> }
      <div class="segmented end" role="group" aria-label="Show as">
        for choice in Display.all key choice {
          <button class="small" aria-pressed={choice == @show} on.click={@show = choice}>
            {choice.label}
          </button>
        }
      </div>
    </div>
    match @show {
      :charts => <Cards projects={@all} today={@today}/>
      :rows => <ProjectTable projects={@all} today={@today}/>
    }
  }

  if @is_starting {
    <NewProjectDialog may_choose_lead={@role is not :lead} on.close={@is_starting = false}/>
  }
}

fn worst_first(projects: [Summary], today: Date) -> List<Summary> {
  projects.sorted_by(it => {
    (Int(Standing.of(it, today)), -(it.pace?.tenths_per_week() else 0))
  })
}

view Cards(projects: List<Summary>, today: Date) {
  live closed = projects.filter(project => project.status is not :under_way)

  <ul class="card-grid">
    for project in projects if project.status is :under_way {
      <ProjectCard project={project} today={today}/>
    }
  </ul>
  if not @closed.is_empty() {
    <section class="closed">
      <h2>"Closed"</h2>
      <ul class="card-grid">
        for project in @closed { <ProjectCard project={project} today={today}/> }
      </ul>
    </section>
  }
}

view Totals(projects: List<Summary>, today: Date) {
  live standings = projects.map(project => Standing.of(project, today))
  live overdue = projects.count(project => attention.is_overdue(project, today))

  <dl class="stats">
    <Total label="Getting no closer" count={count(@standings, [:no_closer])} tone="danger">
      "Losing a day or more each day"
    </Total>
    <Total label="Past its date" count={count(@standings, [:past_its_date])} tone="danger">
      "Late, and still under way"
    </Total>
    <Total label="Slipping" count={count(@standings, [:slipping])} tone="warning">
      "Heading past the promised date"
    </Total>
    <Total
      label="Holding or gaining"
      count={count(@standings, [:holding, :gaining])}
      tone="success"
    >
      "No later than their baselines"
    </Total>
    <Total label="Forecast overdue" count={@overdue} tone="warning">
      "Nothing new for over a week"
    </Total>
  </dl>
}

fn count(standings: [Standing], wanted: [Standing]) -> Int { standings.count(it => wanted.has(it)) }

// A zero needs no attention, so it has no color.
view Total(label: Str, count: Int, tone: Literal, children: view()) {
  <Figure label={label} value="{count}" class={if count > 0 { "tone-{tone}" }}>
    children()
  </Figure>
}
