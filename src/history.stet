// All that one project's screen shows.
import fields
import time { Date, days_between }
import server/backend { Now, User }
import ./access { Action, OpenProject }
import ./account
import ./projects { Summary }
import ./questions { Thread }
import ./state { State }

// `days_moved` is from the forecast before, so it's none for the first.
pub data Entry {
  key number: Int,
  made_on: Date,
  finish: Date,
  days_moved: Int?,
  reason: Text,
  author: Text,
}

pub Entry is fields.Fields

// `entries` and `threads` are oldest first.
pub data History {
  project: Summary,
  entries: List<Entry>,
  threads: List<Thread>,
  allowed: List<Action>,
  today: Date,
}

export query of(user: User, db: State, now: Now, id: Text) -> History {
  project = access.project(db, access.reading(user), id)
  today = db.today(now)
  History {
    project: projects.summarize(db, project, today),
    entries: entries(db, project),
    threads: questions.threads(db, project),
    allowed: project.allowed(),
    today,
  }
}

fn entries(db: State, project: OpenProject) -> List<Entry> {
  var listed = List<Entry>()
  for i, forecast in project.forecasts(db) {
    days_moved = listed.last().map(previous => days_between(previous.finish, forecast.finish))
    listed.push(Entry {
      number: i + 1,
      made_on: forecast.made_on,
      finish: forecast.finish,
      days_moved,
      reason: forecast.reason,
      author: account.name_of(db, forecast.author_id),
    })
  }

  listed
}
