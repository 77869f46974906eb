// Proves that a lead can't tell that someone else's project exists. Each proof takes two stores
// that differ in any way at all, apart from what the lead may see, and shows that a call ends the
// same way in both. It calls the exports themselves, so it covers the line that picks the caller
// too. Nothing runs this code. Add to it whenever you add an export that a lead can call.
import calls { CallError, Edit, Seen }
import error
import time { Date }
import server/backend { Now, Tx, User }
import ./account
import ./forecasts
import ./history
import ./permissions { Person }
import ./project_rows { saved_under }
import ./projects { Details, Summary }
import ./questions
import ./state { Message, Reason, State }

// Whether two stores have the same in them that this lead may see.
pub spec fn look_alike(lead: Person, db: State, other: State) -> Bool {
  not lead.is_executive and have_same_names_and_zone(db, other) and every id: Text {
    if lead.leads(db, id) or lead.leads(other, id) { have_same_project(db, other, id) }
  }
}

// Everyone knows the time zone, and may come across anyone's name.
spec fn have_same_names_and_zone(db: State, other: State) -> Bool {
  db.time_zone == other.time_zone and every id: Text { db.names.row(id) == other.names.row(id) }
}

spec fn have_same_project(db: State, other: State, id: Str) -> Bool {
  identical(db.projects.row(id), other.projects.row(id))
    and project_rows.agree(db.forecasts, other.forecasts, id)
    and project_rows.agree(db.questions, other.questions, id)
    and project_rows.agree(db.answers, other.answers, id)
    and project_rows.agree(db.events, other.events, id)
}

// Each mutation that names a project claims this, so nothing is copied to where another project's
// lead could see it.
pub spec fn changes_only(id: Str, before: State, after: State) -> Bool {
  opaque

  have_same_names_and_zone(before, after)
    and every other_id: Text { other_id == id or have_same_project(before, after, other_id) }
}

pub proof fn project_screen_hides_others(user: User, db: State, other: State, now: Now, id: Text) {
  require look_alike(permissions.reader(user), db, other)

  claim if history.of(user, db, now, id) returns shown
      and history.of(user, other, now, id) returns other_shown {
    identical(shown, other_shown)
  }

  claim if history.of(user, db, now, id) fails refusal {
    history.of(user, other, now, id) fails other_refusal and identical(refusal, other_refusal)
  }

  if permissions.reader(user).leads(db, id) {
    project_rows.lists_agree(db.forecasts, other.forecasts, id)
    project_rows.lists_agree(db.questions, other.questions, id)
    project_rows.lists_agree(db.events, other.events, id)
  }
}

pub proof fn overview_hides_others(user: User, db: State, other: State, now: Now) {
  require look_alike(permissions.reader(user), db, other)

  claim if projects.list(user, db, now) returns shown
      and projects.list(user, other, now) returns other_shown {
    identical(shown, other_shown)
  }

  same_projects(permissions.reader(user), db, other)
  if projects.list(user, db, now) returns shown
      and projects.list(user, other, now) returns other_shown {
    ids = permissions.reader(user).project_ids(db)
    prove shown.today == other_shown.today
    prove shown.projects.size == ids.size and other_shown.projects.size == ids.size
    prove every i, id in ids {
      shown.projects[i].id == id and other_shown.projects[i].id == id
    }

    prove every i in 0..ids.size { identical(shown.projects[i], other_shown.projects[i]) } by {
      same_summary(shown.projects[i], other_shown.projects[i], db, other, shown.today)
    }
  }
}

proof fn same_summary(shown: Summary, other_shown: Summary, db: State, other: State, today: Date) {
  require shown.is_true_to(db, today) and other_shown.is_true_to(other, today)
  require shown.id == other_shown.id and shown.is_mine == other_shown.is_mine
  require have_same_project(db, other, shown.id) and have_same_names_and_zone(db, other)

  claim identical(shown, other_shown)

  project_rows.lists_agree(db.forecasts, other.forecasts, shown.id)
}

pub proof fn questions_screen_hides_others(user: User, db: State, other: State) {
  require look_alike(permissions.reader(user), db, other)

  claim if questions.list(user, db) returns shown
      and questions.list(user, other) returns other_shown {
    identical(shown, other_shown)
  }

  same_projects(permissions.reader(user), db, other)
}

pub proof fn header_hides_others(user: User, db: State, other: State) {
  require look_alike(permissions.reader(user), db, other)

  claim account.my_name(user, db) == account.my_name(user, other)
  claim if questions.waiting_for_me(user, db) returns count
      and questions.waiting_for_me(user, other) returns other_count {
    count == other_count
  }

  same_projects(permissions.reader(user), db, other)
}

proof fn same_projects(lead: Person, db: State, other: State) {
  require look_alike(lead, db, other)

  claim identical(lead.project_ids(db), lead.project_ids(other))
  claim every id in lead.project_ids(db) {
    have_same_project(db, other, id)
      and identical(saved_under(db.forecasts, id), saved_under(other.forecasts, id))
      and identical(saved_under(db.questions, id), saved_under(other.questions, id))
  } by {
    project_rows.lists_agree(db.forecasts, other.forecasts, id)
    project_rows.lists_agree(db.questions, other.questions, id)
  }

  same_members_sorted(lead.project_ids(db), lead.project_ids(other), (a, b) => a < b)
}

// Each mutation that names a project, with its other arguments. `projects.start` has claims of its
// own that its refusals don't depend on any project.
pub type Write =
  | forecast(seen: Seen<Int>, finish: Date, reason: Reason)
  | ask(forecast_number: Int, text: Message)
  | answer(question_id: Text, text: Message)
  | describe(Edit<Details>)
  | hand_over(seen: Seen<Int>, lead_id: Text)
  | deliver(Seen<Int>)
  | cancel(Seen<Int>)
  | reopen(Seen<Int>)

type Outcome = accepted | refused(CallError) | broken(error.Error)

fn outcome_of(edit db: State, edit tx: Tx, id: Text, write: Write) -> Outcome {
  {
    match write {
      :forecast(seen, finish, reason) => {
        _ = forecasts.add(edit db, edit tx, id, seen, finish, reason)
      }
      :ask(number, text) => { _ = questions.ask(edit db, edit tx, id, number, text) }
      :answer(question_id, text) => questions.answer(edit db, edit tx, id, question_id, text)
      :describe(details) => { _ = projects.describe(edit db, edit tx, id, details) }
      :hand_over(seen, lead_id) => projects.hand_over(edit db, edit tx, id, seen, lead_id)
      :deliver(seen) => projects.deliver(edit db, edit tx, id, seen)
      :cancel(seen) => projects.cancel(edit db, edit tx, id, seen)
      :reopen(seen) => projects.reopen(edit db, edit tx, id, seen)
    }
  } catch failure {
    return match failure {
      CallError(refusal) => :refused(refusal)
      error.Error(trouble) => :broken(trouble)
    }
  }

  :accepted
}

// A lead's write is accepted or refused in the same way, whichever project it names.
pub fn writes_hide_others(
  edit db: State,
  edit other: State,
  edit tx: Tx,
  id: Text,
  write: Write,
) -> ProofOnly<Bool> fails nothing {
  // The mutations' claims leave out the words of a refusal, so this has to look inside them.
  claim result by {
    unfold outcome_of
    unfold forecasts.add
    unfold questions.ask
    unfold questions.answer
    unfold projects.describe
    unfold projects.hand_over
    unfold projects.deliver
    unfold projects.cancel
    unfold projects.reopen
  }

  spec are_alike = look_alike(permissions.writer(tx), db, other)
  var other_tx = copy tx
  outcome = outcome_of(edit db, edit tx, id, write)

  // allow(lost-edit): only how the second run ends is compared.
  other_outcome = outcome_of(edit other, edit other_tx, id, write)
  proof_only(if are_alike { identical(outcome, other_outcome) })
}

// Starting a project changes nothing for anyone but its lead, and executives.
pub fn a_new_project_is_hidden(
  edit db: State,
  edit tx: Tx,
  lead_id: Text,
  details: Details,
  chosen_id: Text?,
) -> ProofOnly<Bool> fails nothing {
  claim result

  spec lead = Person { id: lead_id, is_executive: false }
  spec before = db
  spec is_theirs = (chosen_id else tx.user_id) == lead_id
  _ = projects.start(edit db, edit tx, details, chosen_id) catch _ { return proof_only(true) }
  proof_only(is_theirs or look_alike(lead, before, db))
}
