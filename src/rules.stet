// The longer tests that `State.rules` makes of every change. They're written apart from the checks
// in access.stet and the mutations, so that a slip in one place is caught by the other.
import server/private_rows { Private }
import server/saved_state { Tx }
import server/store
import ./access
import ./project_rows { Rows }
import ./record
import ./roles
import ./state { Change, Forecast, Project, State, name_key }

// An admin who is added by the settings names their own account, and may be replacing one that's
// locked out.
pub fn names_are_not_borrowed(before: State, after: State, tx: Tx) -> Bool {
  after.names.all_changes(before.names, (member_id, was, now) => {
    name = now else return true
    (was is none and member_id == tx.user_id)
      or after.names.count_by(it => it.same_name, name_key(name)) <= 1
  })
}

// Anyone may start a project of their own.
pub fn leads_are_chosen_by_executives(before: State, after: State, tx: Tx) -> Bool {
  roles.is_executive(tx.role) or after.projects.all_changes(before.projects, (_, was, now) => {
    now?.lead_id == (was?.lead_id else tx.user_id)
  })
}

pub fn statuses_change_properly(before: State, after: State, tx: Tx) -> Bool {
  after.projects.all_changes(before.projects, (_, was, now) => {
    old_status = was?.status else :under_way
    new_status = now?.status else old_status
    new_status == old_status or match new_status {
      :delivered(day) =>
        was?.lead_id == tx.user_id and old_status is :under_way and day == before.today(tx.now)
      :canceled(day) => roles.is_executive(tx.role) and day == before.today(tx.now)
      :under_way => roles.is_executive(tx.role)
    }
  })
}

// The server's date can go back, so having today's date isn't enough.
pub fn deliveries_follow_forecasts(before: State, after: State) -> Bool {
  after.projects.all_changes(before.projects, (id, was, now) => {
    some(:delivered(day)) = now?.status else return true
    latest = forecast_at(before, id, before.forecasts.count_under(id)) else return true
    now?.status == was?.status or latest.made_on <= day
  })
}

pub fn requests_are_by_leads(before: State, after: State, tx: Tx) -> Bool {
  after.projects.all_changes(before.projects, (id, was, now) => {
    request = now?.request else return true
    project = was else return false
    project.request == request
      or (project.request is none
        and project.lead_id == tx.user_id
        and project.status is :under_way
        and request.entry == before.entries.count_under(id) + 1
        and follows_baseline(before, id, project, request.forecast_number))
  })
}

fn follows_baseline(db: State, id: Str, project: Project, number: Int) -> Bool {
  (some(first), some(forecast)) =
    (forecast_at(db, id, 1), forecast_at(db, id, number)) else return false
  forecast.made_on > first.made_on and number > (project.baselines.last() else 0)
}

pub fn requests_lapse(before: State, after: State) -> Bool {
  after.projects.all_changes(before.projects, (_, was, now) => {
    (some(earlier), some(later)) = (was, now) else return true
    later.request is none or not ends_requests(earlier, later)
  })
}

fn ends_requests(was: Project, now: Project) -> Bool {
  now.lead_id != was.lead_id or (now.status != was.status and now.status is not :under_way)
}

// A request that stops waiting, and doesn't lapse, has been decided.
pub fn decisions_are_by_other_executives(before: State, after: State, tx: Tx) -> Bool {
  after.projects.all_changes(before.projects, (_, was, now) => {
    (some(earlier), some(later)) = (was, now) else return true
    earlier.request is none
      or later.request == earlier.request
      or ends_requests(earlier, later)
      or (roles.is_executive(tx.role) and earlier.lead_id != tx.user_id)
  })
}

pub fn baselines_are_agreed(before: State, after: State) -> Bool {
  after.projects.all_changes(before.projects, (_, was, now) => {
    later = now else return true
    earlier = was else return later.baselines.is_empty()
    later.baselines == earlier.baselines
      or (earlier.request is some(request)
        and later.request is none
        and not ends_requests(earlier, later)
        and later.baselines == earlier.baselines + [request.forecast_number])
  })
}

// A request that lapses takes a second entry, beside that of the change which ended it.
pub fn changes_are_recorded(before: State, after: State) -> Bool {
  after.projects.all_changes(before.projects, (id, was, now) => {
    is_same = was?.name == now?.name and was?.lead_id == now?.lead_id and was?.status == now?.status
    needed = (if is_same { 0 } else { 1 }) + (if was?.request == now?.request { 0 } else { 1 })
    needed == 0 or after.entries.count_under(id) - before.entries.count_under(id) >= needed
  })
}

pub fn entries_are_true(before: State, after: State, tx: Tx) -> Bool {
  after.entries.all_changes(before.entries, ((project_id, _), _, row) => {
    entry = inside(row, project_id) else return false
    now = after.projects.get(project_id) else return false
    is_whole_story(entry.change, before.projects.get(project_id), now, before)
      and entry.author_id == tx.user_id
      and entry.author == name_of(before, tx.user_id)
  })
}

// Whether this is what happened to a project's name, lead and status, and all that did. If those
// are as they were, or if it's a lapse, it has to be what happened to the request.
fn is_whole_story(change: Change, earlier: Project?, now: Project, db: State) -> Bool {
  lead = name_of(db, now.lead_id)
  was = earlier else return change == :started(lead) and now.status is :under_way
  if change is :request_lapsed(number) {
    return was.request?.forecast_number == number and ends_requests(was, now)
  }

  match (now.name != was.name, now.lead_id != was.lead_id, now.status != was.status) {
    (true, false, false) => change == :renamed(was.name, now.name)
    (false, true, false) => change == :handed_over(name_of(db, was.lead_id), lead)
    (false, false, true) => change == match now.status {
      :delivered(_) => :delivered
      :canceled(_) => :canceled
      :under_way => :reopened(was.status)
    }
    (false, false, false) => is_story_of_request(change, was, now)
    else => false
  }
}

fn is_story_of_request(change: Change, was: Project, now: Project) -> Bool {
  match (change, was.request, now.request) {
    (:baseline_requested(number, _), none, some(request)) => number == request.forecast_number
    (:baseline_agreed(number), some(request), none) =>
      number == request.forecast_number and now.baselines.size > was.baselines.size
    (:baseline_declined(number, _), some(request), none) =>
      number == request.forecast_number and now.baselines == was.baselines
    else => false
  }
}

// An entry has the day of its change, and goes after every entry and forecast so far. A lapse goes
// just after the entry that caused it.
pub fn entries_are_not_backdated(before: State, after: State, tx: Tx) -> Bool {
  after.entries.all_changes(before.entries, ((project_id, number), _, row) => {
    entry = inside(row, project_id) else return false
    place = if entry.change is :request_lapsed(_) { 2 } else { 1 }
    entry.made_on == before.today(tx.now)
      and entry.after_forecast == before.forecasts.count_under(project_id)
      and number == before.entries.count_under(project_id) + place
  })
}

pub fn forecasts_are_by_leads(before: State, after: State, tx: Tx) -> Bool {
  after.forecasts.all_changes(before.forecasts, ((project_id, _), _, row) => {
    project = before.projects.get(project_id) else return false
    inside(row, project_id)?.author_id == tx.user_id
      and project.lead_id == tx.user_id
      and project.status is :under_way
  })
}

// A forecast has the time of its change, and goes after the others in both number and day.
pub fn forecasts_are_not_backdated(before: State, after: State, tx: Tx) -> Bool {
  after.forecasts.all_changes(before.forecasts, ((project_id, number), _, row) => {
    forecast = inside(row, project_id) else return false
    count = before.forecasts.count_under(project_id)
    is_in_order = match forecast_at(before, project_id, count) {
      some(previous) => previous.made_on <= forecast.made_on
      none => true
    }

    forecast.made_at == tx.now
      and forecast.made_on == before.today(tx.now)
      and number == count + 1
      and is_in_order
  })
}

pub fn changes_are_explained(before: State, after: State) -> Bool {
  after.forecasts.all_changes(before.forecasts, ((project_id, _), _, row) => {
    forecast = inside(row, project_id) else return false
    count = before.forecasts.count_under(project_id)
    previous = forecast_at(before, project_id, count) else return true
    forecast.finish == previous.finish or not forecast.reason.is_blank()
  })
}

// Only new rows are tested, so a day that's already over a limit stays as it is.
pub fn forecasts_are_within_limit(before: State, after: State) -> Bool {
  after.forecasts.all_changes(before.forecasts, ((project_id, _), _, row) => {
    forecast = inside(row, project_id) else return false
    after.forecasts.count_by(it => it.daily, (project_id, forecast.made_on)) <= 10
  })
}

pub fn entries_are_within_limits(before: State, after: State, tx: Tx) -> Bool {
  after.entries.all_changes(before.entries, ((project_id, _), _, row) => {
    entry = inside(row, project_id) else return false
    match entry.change {
      :renamed(_, _) => after.entries.count_by(it => it.renames, (project_id, entry.made_on)) <= 10
      :started(_) => roles.is_executive(tx.role)
        or after.entries.count_by(it => it.starts, (entry.author_id, entry.made_on)) <= 20
      else => true
    }
  })
}

pub fn questions_are_by_executives(before: State, after: State, tx: Tx) -> Bool {
  after.questions.all_changes(before.questions, ((project_id, _), _, row) => {
    question = inside(row, project_id) else return false
    roles.is_executive(tx.role)
      and question.author_id == tx.user_id
      and question.at == tx.now
      and before.forecasts.has((project_id, question.forecast_number))
  })
}

pub fn answers_are_by_leads(before: State, after: State, tx: Tx) -> Bool {
  after.answers.all_changes(before.answers, ((project_id, question_id), _, row) => {
    answer = inside(row, project_id) else return false
    before.projects.get(project_id)?.lead_id == tx.user_id
      and answer.author_id == tx.user_id
      and answer.at == tx.now
      and before.questions.has((project_id, question_id))
  })
}

// The rules above take a project's count of forecasts or entries for the number of its latest. This
// is why they can, and `State.rules` proves that every change keeps it true.
pub spec fn is_in_order(db: State) -> Bool {
  every id: Text {
    has_no_gap(db.forecasts, id) and never_goes_back(db, id) and has_no_gap(db.entries, id)
  }
}

spec fn has_no_gap<V: Copy + Owned, By: store.Indexes<(Text, Int), V>>(
  table: Rows<Int, V, By>,
  id: Str,
) -> Bool {
  count = table.count_in(:under(id))
  every number: Int {
    (table.row((id, number)) is not none) == (1 <= number <= count)
  }
}

spec fn never_goes_back(db: State, id: Str) -> Bool {
  every number: Int {
    every later: Int {
      if number < later
          and db.forecasts.row((id, number)) is some(first)
          and db.forecasts.row((id, later)) is some(second) {
        access.contents(first).made_on <= access.contents(second).made_on
      }
    }
  }
}

// Whatever request is waiting, the record says that today's lead asked for that very forecast. So
// someone who doesn't lead the project isn't the one who asked.
pub spec fn requests_are_on_record(db: State) -> Bool {
  every id: Text {
    if db.projects.row(id) is some(project) and project.request is some(request) {
      project.status is :under_way and record.asker(db, id, request) == project.lead_id
    }
  }
}

pub proof fn a_new_store_is_in_order() {
  claim is_in_order(State {}) and requests_are_on_record(State {})
}

fn name_of(db: State, user_id: Str) -> Text { db.names.get(user_id) else "" }

fn forecast_at(db: State, project_id: Str, number: Int) -> Forecast? {
  inside(db.forecasts.get((project_id, number)), project_id)
}

// This is none for a row that has been removed, or that belongs to another project.
fn inside<T: Copy + Owned>(row: Private<T>?, project_id: Str) -> T? {
  stored = try row
  copy try stored.read(private_rows.read_as(project_id))
}
