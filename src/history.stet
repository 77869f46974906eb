// All that one project's screen shows.
import fields
import json { Json }
import time { Date, days_between }
import server/backend { Now, User }
import ./access { Action, OpenProject }
import ./account
import ./permissions
import ./project_rows { saved_under }
import ./projects { Summary }
import ./questions { Thread }
import ./state { State }

pub type Change = state.Change

// `days_moved` is from the forecast before, so it's none for the first.
pub data ShownForecast {
  key number: Int,
  made_on: Date,
  finish: Date,
  days_moved: Int?,
  reason: Text,
  author: Text,
}

pub ShownForecast is fields.Fields

// `after_forecast` is the number of the last forecast before it, or 0 if there was none.
pub data ShownEntry { change: Change, author: Text, made_on: Date, after_forecast: Int }

// `forecasts`, `record` and `threads` are oldest first.
pub data History {
  project: Summary,
  forecasts: List<ShownForecast>,
  record: List<ShownEntry>,
  threads: List<Thread>,
  allowed: List<Action>,
  today: Date,
}

// A page that was opened before a deploy still reads the older name.
pub History is Json { forecasts as "entries" }

export query of(user: User, db: State, now: Now, id: Text) -> History {
  spec person = permissions.reader(user)
  claim succeeds == person.may_see(db, id)
  claim if succeeds {
    result.project.is_mine == person.leads(db, id)
      and every action: Action { result.allowed.has(action) == person.may(action, db, id) }
  }

  claim if succeeds {
    result.today == db.today(now)
      and result.project.id == id
      and result.project.is_true_to(db, result.today)
      and is_log_of(result.forecasts, db, id)
      and is_record_of(result.record, db, id)
      and questions.are_threads_of(result.threads, db, id)
  }

  project = access.project(db, access.reading(user), id)
  today = db.today(now)
  History {
    project: projects.summarize(db, project, today),
    forecasts: log(db, project),
    record: record(db, project),
    threads: questions.threads(db, project),
    allowed: project.allowed(),
    today,
  }
}

// Whether these are all of a project's forecasts, in order, each just as it was saved.
pub spec fn is_log_of(listed: [ShownForecast], db: State, id: Str) -> Bool {
  listed.size == saved_under(db.forecasts, id).size and starts_log_of(listed, db, id)
}

spec fn starts_log_of(listed: [ShownForecast], db: State, id: Str) -> Bool {
  saved = saved_under(db.forecasts, id)
  listed.size <= saved.size and every i, shown in listed {
    forecast = access.contents(saved[i].1)
    shown.number == i + 1
      and shown.made_on == forecast.made_on
      and shown.finish == forecast.finish
      and shown.reason == forecast.reason
      and shown.author == (db.names.row(forecast.author_id) else "")
      and match shown.days_moved {
        some(days) =>
          i > 0 and days == shown.finish.day_number() - listed[i - 1].finish.day_number()
        none => i == 0
      }
  }
}

fn log(db: State, project: OpenProject) -> List<ShownForecast> {
  claim is_log_of(result, db, project.id)

  var listed = List<ShownForecast>()
  for i, forecast in project.forecasts(db) {
    invariant listed.size == i and starts_log_of(listed, db, project.id)

    days_moved = listed.last().map(previous => days_between(previous.finish, forecast.finish))
    listed.push(ShownForecast {
      number: i + 1,
      made_on: forecast.made_on,
      finish: forecast.finish,
      days_moved,
      reason: forecast.reason,
      author: account.name_of(db, forecast.author_id),
    })
  }

  listed
}

// Whether this is all of a project's record, in order, just as it was saved.
pub spec fn is_record_of(listed: [ShownEntry], db: State, id: Str) -> Bool {
  saved = saved_under(db.entries, id)
  listed.size == saved.size and every i, shown in listed {
    entry = access.contents(saved[i].1)
    shown.change == entry.change
      and shown.author == entry.author
      and shown.made_on == entry.made_on
      and shown.after_forecast == entry.after_forecast
  }
}

fn record(db: State, project: OpenProject) -> List<ShownEntry> {
  claim is_record_of(result, db, project.id)

  project.entries(db).map(entry => ShownEntry {
    change: entry.change,
    author: entry.author,
    made_on: entry.made_on,
    after_forecast: entry.after_forecast,
  })
}
