// Proves that a lead can't tell that someone else's project exists. Each proof takes two stores
// that differ in any way at all, apart from what the lead may see, and shows that a call ends the
// same way in both. It calls the exports themselves, so it covers the line that picks the caller
// too. Nothing runs this code. Add to it whenever you add an export that a lead can call.
import time { Date }
import server/backend { Now, Tx, User }
import ./account
import ./forecasts
import ./history
import ./permissions { Person }
import ./project_rows { Rows, saved_under }
import ./projects { Summary }
import ./questions
import ./state { Message, Reason, State }

// Everyone knows the time zone, and may come across anyone's name.
pub spec fn look_alike(lead: Person, db: State, other: State) -> Bool {
  not lead.is_executive
    and db.time_zone == other.time_zone
    and every id: Text { db.names.row(id) == other.names.row(id) }
    and every id: Text {
      if lead.leads(db, id) or lead.leads(other, id) { have_same_project(db, other, id) }
    }
}

spec fn have_same_project(db: State, other: State, id: Str) -> Bool {
  identical(db.projects.row(id), other.projects.row(id))
    and project_rows.agree(db.forecasts, other.forecasts, id)
    and project_rows.agree(db.questions, other.questions, id)
    and project_rows.agree(db.answers, other.answers, id)
}

pub proof fn project_screen_hides_others(user: User, db: State, other: State, now: Now, id: Text) {
  require look_alike(permissions.reader(user), db, other)

  claim if history.of(user, db, now, id) returns shown
      and history.of(user, other, now, id) returns other_shown {
    identical(shown, other_shown)
  }

  claim if history.of(user, db, now, id) fails refusal {
    history.of(user, other, now, id) fails other_refusal and identical(refusal, other_refusal)
  }

  if permissions.reader(user).leads(db, id) {
    project_rows.lists_agree(db.forecasts, other.forecasts, id)
    project_rows.lists_agree(db.questions, other.questions, id)
  }
}

pub proof fn overview_hides_others(user: User, db: State, other: State, now: Now) {
  require look_alike(permissions.reader(user), db, other)

  claim if projects.list(user, db, now) returns shown
      and projects.list(user, other, now) returns other_shown {
    identical(shown, other_shown)
  }

  same_projects(permissions.reader(user), db, other)
  if projects.list(user, db, now) returns shown
      and projects.list(user, other, now) returns other_shown {
    ids = permissions.reader(user).project_ids(db)
    prove shown.today == other_shown.today
    prove shown.projects.size == ids.size and other_shown.projects.size == ids.size
    prove every i, id in ids {
      shown.projects[i].id == id and other_shown.projects[i].id == id
    }

    prove every i in 0..ids.size { identical(shown.projects[i], other_shown.projects[i]) } by {
      same_summary(shown.projects[i], other_shown.projects[i], db, other, shown.today)
    }
  }
}

proof fn same_summary(shown: Summary, other_shown: Summary, db: State, other: State, today: Date) {
  require shown.is_true_to(db, today) and other_shown.is_true_to(other, today)
  require shown.id == other_shown.id and shown.is_mine == other_shown.is_mine
  require have_same_project(db, other, shown.id)
  require every id: Text { db.names.row(id) == other.names.row(id) }

  claim identical(shown, other_shown)

  project_rows.lists_agree(db.forecasts, other.forecasts, shown.id)
}

pub proof fn questions_screen_hides_others(user: User, db: State, other: State) {
  require look_alike(permissions.reader(user), db, other)

  claim if questions.list(user, db) returns shown
      and questions.list(user, other) returns other_shown {
    identical(shown, other_shown)
  }

  same_projects(permissions.reader(user), db, other)
}

pub proof fn header_hides_others(user: User, db: State, other: State) {
  require look_alike(permissions.reader(user), db, other)

  claim account.my_name(user, db) == account.my_name(user, other)
  claim if questions.waiting_for_me(user, db) returns count
      and questions.waiting_for_me(user, other) returns other_count {
    count == other_count
  }

  same_projects(permissions.reader(user), db, other)
}

proof fn same_projects(lead: Person, db: State, other: State) {
  require look_alike(lead, db, other)

  claim identical(lead.project_ids(db), lead.project_ids(other))
  claim every id in lead.project_ids(db) {
    have_same_project(db, other, id)
      and identical(saved_under(db.forecasts, id), saved_under(other.forecasts, id))
      and identical(saved_under(db.questions, id), saved_under(other.questions, id))
  } by {
    project_rows.lists_agree(db.forecasts, other.forecasts, id)
    project_rows.lists_agree(db.questions, other.questions, id)
  }

  same_members_sorted(lead.project_ids(db), lead.project_ids(other), (a, b) => a < b)
}
