// Proves that a lead can't tell that someone else's project exists. Each proof takes two stores
// that differ in any way at all, apart from what the lead may see, and shows that a call ends the
// same way in both. It calls the exports themselves, so it covers the line that picks the caller
// too. Nothing runs this code. Add to it whenever you add an export that a lead can call.
import calls { CallError, Edit, Seen }
import error
import time { Date }
import server/backend { Now, Tx, User }
import ./account
import ./baselines
import ./forecasts
import ./history
import ./limits
import ./permissions { Person }
import ./project_rows { saved_under }
import ./projects { Details, Summary }
import ./questions
import ./state { BaselineReason, Message, Reason, State }

// Whether two stores have the same in them that this lead may see.
pub spec fn look_alike(lead: Person, db: State, other: State) -> Bool {
  not lead.is_executive and have_same_names_and_zone(db, other) and every id: Text {
    if lead.leads(db, id) or lead.leads(other, id) { have_same_project(db, other, id) }
  }
}

// Everyone knows the time zone, and may come across anyone's name.
spec fn have_same_names_and_zone(db: State, other: State) -> Bool {
  db.time_zone == other.time_zone and every id: Text { db.names.row(id) == other.names.row(id) }
}

spec fn have_same_project(db: State, other: State, id: Str) -> Bool {
  identical(db.projects.row(id), other.projects.row(id))
    and project_rows.agree(db.forecasts, other.forecasts, id)
    and project_rows.agree(db.questions, other.questions, id)
    and project_rows.agree(db.answers, other.answers, id)
    and project_rows.agree(db.entries, other.entries, id)
}

// Each mutation that names a project claims this, so nothing is copied to where another project's
// lead could see it.
pub spec fn changes_only(id: Str, before: State, after: State) -> Bool {
  opaque

  have_same_names_and_zone(before, after)
    and every other_id: Text { other_id == id or have_same_project(before, after, other_id) }
}

pub proof fn project_screen_hides_others(user: User, db: State, other: State, now: Now, id: Text) {
  require look_alike(permissions.reader(user), db, other)

  claim if history.of(user, db, now, id) returns shown
      and history.of(user, other, now, id) returns other_shown {
    identical(shown, other_shown)
  }

  claim if history.of(user, db, now, id) fails refusal {
    history.of(user, other, now, id) fails other_refusal and identical(refusal, other_refusal)
  }

  if permissions.reader(user).leads(db, id) {
    project_rows.lists_agree(db.forecasts, other.forecasts, id)
    project_rows.lists_agree(db.questions, other.questions, id)
    project_rows.lists_agree(db.entries, other.entries, id)
  }
}

pub proof fn overview_hides_others(user: User, db: State, other: State, now: Now) {
  require look_alike(permissions.reader(user), db, other)

  claim if projects.list(user, db, now) returns shown
      and projects.list(user, other, now) returns other_shown {
    identical(shown, other_shown)
  }

  same_projects(permissions.reader(user), db, other)
  if projects.list(user, db, now) returns shown
      and projects.list(user, other, now) returns other_shown {
    ids = permissions.reader(user).project_ids(db)
    prove shown.today == other_shown.today
    prove shown.projects.size == ids.size and other_shown.projects.size == ids.size
    prove every i, id in ids {
      shown.projects[i].id == id and other_shown.projects[i].id == id
    }

    prove every i in 0..ids.size { identical(shown.projects[i], other_shown.projects[i]) } by {
      same_summary(shown.projects[i], other_shown.projects[i], db, other, shown.today)
    }
  }
}

proof fn same_summary(shown: Summary, other_shown: Summary, db: State, other: State, today: Date) {
  require shown.is_true_to(db, today) and other_shown.is_true_to(other, today)
  require shown.id == other_shown.id and shown.is_mine == other_shown.is_mine
  require have_same_project(db, other, shown.id) and have_same_names_and_zone(db, other)

  claim identical(shown, other_shown)

  project_rows.lists_agree(db.forecasts, other.forecasts, shown.id)
}

pub proof fn questions_screen_hides_others(user: User, db: State, other: State) {
  require look_alike(permissions.reader(user), db, other)

  claim if questions.list(user, db) returns shown
      and questions.list(user, other) returns other_shown {
    identical(shown, other_shown)
  }

  same_projects(permissions.reader(user), db, other)
}

pub proof fn header_hides_others(user: User, db: State, other: State) {
  require look_alike(permissions.reader(user), db, other)

  claim account.my_name(user, db) == account.my_name(user, other)
  claim if questions.waiting_for_me(user, db) returns count
      and questions.waiting_for_me(user, other) returns other_count {
    count == other_count
  }

  same_projects(permissions.reader(user), db, other)
}

proof fn same_projects(lead: Person, db: State, other: State) {
  require look_alike(lead, db, other)

  claim identical(lead.project_ids(db), lead.project_ids(other))
  claim every id in lead.project_ids(db) {
    have_same_project(db, other, id)
      and identical(saved_under(db.forecasts, id), saved_under(other.forecasts, id))
      and identical(saved_under(db.questions, id), saved_under(other.questions, id))
  } by {
    project_rows.lists_agree(db.forecasts, other.forecasts, id)
    project_rows.lists_agree(db.questions, other.questions, id)
  }

  same_members_sorted(lead.project_ids(db), lead.project_ids(other), (a, b) => a < b)
}

// ## Writes
// A lead's write is accepted or refused in the same way, whichever project it names. The mutations'
// claims leave out the words of a refusal, so these proofs have to look inside them.

pub data Pair { db: State, other: State, tx: Tx }

type Proved = ProofOnly<Bool>
type Outcome = accepted | refused(CallError) | broken(error.Error)

inline fn Pair.ends_alike(
  edit self,
  id: Text,
  write: fn(edit State, edit Tx) fails CallError | error.Error,
) -> Proved {
  spec lead = permissions.writer(@tx)
  spec are_alike = look_alike(lead, @db, @other) and have_same_counts(@tx, @db, @other, id)
  var other_tx = copy @tx
  outcome = outcome_of(edit @db, edit @tx, write)

  // allow(lost-edit): only how the second run ends is compared.
  other_outcome = outcome_of(edit @other, edit other_tx, write)
  proof_only(if are_alike { identical(outcome, other_outcome) })
}

inline fn outcome_of(
  edit db: State,
  edit tx: Tx,
  write: fn(edit State, edit Tx) fails CallError | error.Error,
) -> Outcome {
  write(edit db, edit tx) catch failure {
    return match failure {
      CallError(refusal) => :refused(refusal)
      error.Error(trouble) => :broken(trouble)
    }
  }

  :accepted
}

// A lead knows how many projects they've started each day, and what was added to one that they
// lead. `limits.only_its_own_rows_count` shows that these count nothing else.
spec fn have_same_counts(tx: Tx, db: State, other: State, id: Text) -> Bool {
  every day: Date {
    limits.starts_on(db, tx.user_id, day) == limits.starts_on(other, tx.user_id, day)
      and if permissions.writer(tx).leads(db, id) {
        limits.forecasts_on(db, id, day) == limits.forecasts_on(other, id, day)
          and limits.renames_on(db, id, day) == limits.renames_on(other, id, day)
      }
  }
}

pub fn starting_hides_others(edit pair: Pair, details: Details, lead_id: Text?) -> Proved {
  claim result by { unfold projects.start }

  pair.ends_alike("", (db, tx) => { _ = projects.start(edit db, edit tx, details, lead_id) })
}

pub fn forecasting_hides_others(
  edit pair: Pair,
  id: Text,
  seen: Seen<Int>,
  finish: Date,
  reason: Reason,
) -> Proved {
  claim result by { unfold forecasts.add }

  pair.ends_alike(id, (db, tx) => {
    _ = forecasts.add(edit db, edit tx, id, seen, finish, reason)
  })
}

pub fn asking_hides_others(edit pair: Pair, id: Text, number: Int, text: Message) -> Proved {
  claim result by { unfold questions.ask }

  pair.ends_alike(id, (db, tx) => { _ = questions.ask(edit db, edit tx, id, number, text) })
}

pub fn answering_hides_others(
  edit pair: Pair,
  id: Text,
  question_id: Text,
  text: Message,
) -> Proved {
  claim result by { unfold questions.answer }

  pair.ends_alike(id, (db, tx) => questions.answer(edit db, edit tx, id, question_id, text))
}

pub fn describing_hides_others(edit pair: Pair, id: Text, details: Edit<Details>) -> Proved {
  claim result by { unfold projects.describe }

  pair.ends_alike(id, (db, tx) => { _ = projects.describe(edit db, edit tx, id, details) })
}

pub fn handing_over_hides_others(
  edit pair: Pair,
  id: Text,
  seen: Seen<Int>,
  lead_id: Text,
) -> Proved {
  claim result by { unfold projects.hand_over }

  pair.ends_alike(id, (db, tx) => projects.hand_over(edit db, edit tx, id, seen, lead_id))
}

pub fn delivering_hides_others(edit pair: Pair, id: Text, seen: Seen<Int>) -> Proved {
  claim result by { unfold projects.deliver }

  pair.ends_alike(id, (db, tx) => projects.deliver(edit db, edit tx, id, seen))
}

pub fn canceling_hides_others(edit pair: Pair, id: Text, seen: Seen<Int>) -> Proved {
  claim result by { unfold projects.cancel }

  pair.ends_alike(id, (db, tx) => projects.cancel(edit db, edit tx, id, seen))
}

pub fn reopening_hides_others(edit pair: Pair, id: Text, seen: Seen<Int>) -> Proved {
  claim result by { unfold projects.reopen }

  pair.ends_alike(id, (db, tx) => projects.reopen(edit db, edit tx, id, seen))
}

pub fn requesting_hides_others(
  edit pair: Pair,
  id: Text,
  number: Int,
  reason: BaselineReason,
) -> Proved {
  claim result by { unfold baselines.request }

  pair.ends_alike(id, (db, tx) => { _ = baselines.request(edit db, edit tx, id, number, reason) })
}

pub fn agreeing_hides_others(edit pair: Pair, id: Text, entry: Int) -> Proved {
  claim result by { unfold baselines.agree }

  pair.ends_alike(id, (db, tx) => baselines.agree(edit db, edit tx, id, entry))
}

pub fn declining_hides_others(
  edit pair: Pair,
  id: Text,
  entry: Int,
  reason: BaselineReason,
) -> Proved {
  claim result by { unfold baselines.decline }

  pair.ends_alike(id, (db, tx) => baselines.decline(edit db, edit tx, id, entry, reason))
}

// Starting a project changes nothing for anyone but its lead, and executives.
pub fn a_new_project_is_hidden(
  edit db: State,
  edit tx: Tx,
  lead_id: Text,
  details: Details,
  chosen_id: Text?,
) -> ProofOnly<Bool> fails nothing {
  claim result

  spec lead = Person { id: lead_id, is_executive: false }
  spec before = db
  spec is_theirs = (chosen_id else tx.user_id) == lead_id
  _ = projects.start(edit db, edit tx, details, chosen_id) catch _ { return proof_only(true) }
  proof_only(is_theirs or look_alike(lead, before, db))
}
