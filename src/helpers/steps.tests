// What people do to projects in a scene, and the days going by. A scene starts on Monday, March 1,
// 2027.
import calls { Edit, ExportCall, Seen }
import time { Date }
import server/scenarios { TestClient, wait }
import ../baselines
import ../forecasts
import ../history { ShownForecast }
import ../projects { Details }
import ../questions { Thread }
import ../state { ProjectName }
import ./accounts { invited, signed_in }

pub const week = 168h

pub fn date(text: Str) -> Date { Date.parse(text) else panic("not a date") }

pub fn wait_until(day: Str) {
  wait(24h * time.days_between(time.date(Clock.now()), date(day)))
}

// Starts a project that this person leads, and returns its id.
pub fn started(lead: TestClient, name: Str) -> Text {
  lead.send(Server.projects.start(Details { name }, none))
}

pub fn rename(person: TestClient, id: Str, from: ProjectName, to: ProjectName) {
  _ = person.send(
    Server.projects.describe(id, Edit.of(Details { name: from }, Details { name: to }))
  )
}

pub fn adding(id: Str, seen_count: Int, finish: Str, reason: Str = "Why.") -> ExportCall<Int> {
  Server.forecasts.add(id, Seen.of(seen_count), date(finish), reason)
}

// Adds a forecast from an up-to-date screen.
pub fn forecast(lead: TestClient, id: Str, finish: Str, reason: Str = "Things changed.") {
  _ = lead.send(adding(id, forecasts_of(lead, id).size, finish, reason))
}

// The lead makes each of these forecasts, which are the day and the finish that's promised.
pub fn promise(id: Str, forecasts: [(Str, Str)], lead: Str = "ann") {
  for (day, finish) in forecasts {
    wait_until(day)
    forecast(signed_in(lead), id, finish)
  }
}

// Starts a project, and gives it these dates a week apart. The second has the reason "Reason 2.".
pub fn promised_weekly(lead: TestClient, name: Str, finishes: [Str]) -> Text {
  id = started(lead, name)
  for i, finish in finishes {
    if i > 0 { wait(week) }
    forecast(lead, id, finish, "Reason {i + 1}.")
  }

  id
}

pub fn asking(id: Str, forecast_number: Int) -> ExportCall<Int> {
  Server.baselines.request(id, forecast_number, "We added exports.")
}

// Ann asks, and Eve agrees.
pub fn agree_on(id: Str, forecast_number: Int) {
  entry = signed_in("ann").send(asking(id, forecast_number))
  signed_in("eve").send(Server.baselines.agree(id, entry))
}

pub fn forecasts_of(person: TestClient, id: Str) -> List<ShownForecast> {
  person.send(Server.history.of(id)).forecasts
}

pub fn threads_of(person: TestClient, id: Str) -> List<Thread> {
  person.send(Server.history.of(id)).threads
}

// Ann starts Atlas and makes these forecasts, and Eve is an executive. The forecast whose number is
// `agreed` becomes the baseline as soon as it's made.
pub fn atlas_promising(forecasts: [(Str, Str)], agreed: Int? = none) -> Text {
  atlas = started(invited("ann"), "Atlas")
  _ = invited("eve", :executive)
  for i in 0..forecasts.size {
    promise(atlas, forecasts[i..i + 1])
    if agreed == i + 1 { agree_on(atlas, i + 1) }
  }

  atlas
}

// A project that gains five weeks of scope in forecast 2, and then holds.
pub const more_scope: [(Str, Str)] = [
  ("2027-03-01", "2027-06-30"), ("2027-04-12", "2027-08-04"), ("2027-05-10", "2027-08-04"),
]

// Returns Ann, Eve and Atlas, which has three forecasts to ask about.
pub fn atlas_scene() -> (TestClient, TestClient, Text) {
  atlas = atlas_promising([
    ("2027-03-01", "2027-04-30"), ("2027-03-08", "2027-05-10"), ("2027-03-15", "2027-05-07"),
  ])
  (signed_in("ann"), signed_in("eve"), atlas)
}
