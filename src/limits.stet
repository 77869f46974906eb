// How much can be added in one of the server's days. Nothing can be removed, so without these one
// lead with a script could slow every executive's overview for good.
import calls
import time { Date }
import server/backend { Tx }
import ./access { contents }
import ./state { State }

const max_forecasts = 10
const max_renames = 10
const max_starts = 20

pub fn check_forecast(db: State, project_id: Text, today: Date) {
  if db.forecasts.count_by(it => it.daily, (project_id, today)) >= max_forecasts {
    fail calls.invalid(
      "A project takes at most {max_forecasts} forecasts in a day. Try again tomorrow."
    )
  }
}

pub fn check_rename(db: State, project_id: Text, today: Date) {
  if db.entries.count_by(it => it.renames, (project_id, today)) >= max_renames {
    fail calls.invalid(
      "A project can be renamed at most {max_renames} times in a day. Try again tomorrow."
    )
  }
}

pub fn check_start(db: State, tx: Tx) {
  if not access.has_start_limit(tx) { return }
  if db.entries.count_by(it => it.starts, (tx.user_id, db.today(tx.now))) >= max_starts {
    fail calls.invalid("You can start at most {max_starts} projects in a day. Try again tomorrow.")
  }
}

// ## The counts, for claims

pub spec fn forecasts_on(db: State, project_id: Text, day: Date) -> Int {
  db.forecasts.rows_with(it => it.daily, (project_id, day)).size()
}

pub spec fn renames_on(db: State, project_id: Text, day: Date) -> Int {
  db.entries.rows_with(it => it.renames, (project_id, day)).size()
}

pub spec fn starts_on(db: State, user_id: Text, day: Date) -> Int {
  db.entries.rows_with(it => it.starts, (user_id, day)).size()
}

// So nothing in another project, and nobody else's start, counts toward a limit.
pub proof fn only_its_own_rows_count(db: State, id: Text, day: Date, key: (Text, Int)) {
  claim if db.forecasts.rows_with(it => it.daily, (id, day)).has(key) {
    key.0 == id and db.forecasts.row(key) is some(stored) and contents(stored).made_on == day
  }

  claim if db.entries.rows_with(it => it.renames, (id, day)).has(key) {
    key.0 == id
      and db.entries.row(key) is some(stored)
      and contents(stored).change is :renamed(_, _)
      and contents(stored).made_on == day
  }

  claim if db.entries.rows_with(it => it.starts, (id, day)).has(key) {
    db.entries.row(key) is some(stored)
      and contents(stored).change is :started(_)
      and contents(stored).author_id == id
      and contents(stored).made_on == day
  }
}
