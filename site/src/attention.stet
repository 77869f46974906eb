// What a project needs from its lead, apart from a better pace.
import icons { Icon }
import time { Date, days_between }
import ../../share/cadence { days_between_forecasts }
import ../../src/projects { Summary }
import ./standing { has_missed_its_date, open_promise }
import ./wording

fn days_since_forecast(project: Summary, today: Date) -> Int? {
  open_promise(project).map(latest => days_between(latest.made_on, today))
}

pub fn is_overdue(project: Summary, today: Date) -> Bool {
  days_since_forecast(project, today) is some(days) and days > days_between_forecasts
}

// Says why it's time for a new forecast, if it is.
pub fn why_due(project: Summary, today: Date) -> Text? {
  if project.status is not :under_way { return none }
  days = days_since_forecast(project, today) else return "It has no forecast yet."
  if has_missed_its_date(project, today) { return "Its promised date has passed." }
  if days >= days_between_forecasts {
    "Its last forecast was {wording.days(days)} ago."
  } else {
    none
  }
}

// What someone should know before they rely on a project's figures.
pub view Flags(project: Summary, today: Date) {
  if has_missed_its_date(project, today) {
    <span class="flag danger"><Icon name={icons.calendar_x}/>"The promised date has passed"</span>
  }
  if is_overdue(project, today) and days_since_forecast(project, today) is some(days) {
    <span class="flag warning">
      <Icon name={icons.clock}/>"No forecast for {wording.days(days)}"
    </span>
  }
  if project.waiting_questions > 0 {
    <span class="flag muted">
      <Icon name={icons.message_circle}/>"{questions(project.waiting_questions)} waiting"
    </span>
  }
  if project.request is not none {
    <span class="flag muted"><Icon name={icons.flag}/>{wording.request_waiting}</span>
  }
}

fn questions(count: Int) -> Text { count.with_noun("question", "questions") }

// What the person who is signed in has to do for the projects that they lead.
pub view ToDoList(projects: List<Summary>, today: Date) {
  live mine = projects.filter(project => project.is_mine)
  live due = @mine.filter(project => why_due(project, today) is not none)
  live asked = @mine.filter(project => project.waiting_questions > 0)

  if not @due.is_empty() or not @asked.is_empty() {
    <section class="card to-do">
      <h2>"Waiting for you"</h2>
      <ul class="list">
        for project in @due {
          <ToDo
            project={project}
            why={why_due(project, today) else ""}
            action="Add forecast"
            href="/projects/{project.id}?forecasting=true"
          />
        }
        for project in @asked {
          <ToDo
            project={project}
            why="You have {questions(project.waiting_questions)} to answer."
            action="Answer"
            href="/projects/{project.id}"
          />
        }
      </ul>
    </section>
  }
}

view ToDo(project: Summary, why: Str, action: Str, ...a) {
  <li>
    <div>{project.details.name} <small>{why}</small></div>
    <a class="button" aria-label="{action} for {project.details.name}" ...>{action}</a>
  </li>
}
