// Who may see and do what. Queries and mutations get their rows from these functions, and don't
// test the user themselves.
import calls
import server/backend { Tx, User }
import server/members { Member }
import server/private_rows { Private, Reader }
import ./permissions { Person }
import ./project_rows { saved_under }
import ./roles
import ./state { Answer, Entry, Forecast, Project, Question, State }

// Only this module can make one, so an export can't ask as someone else.
pub check Caller { id: Text, is_executive: Bool }

pub fn reading(user: User) -> Caller {
  Caller { id: user.id, is_executive: roles.is_executive(user.role) }
}

pub fn writing(tx: Tx) -> Caller {
  Caller { id: tx.user_id, is_executive: roles.is_executive(tx.role) }
}

pub type Action =
  | forecast
  | ask
  | answer
  | describe
  | hand_over
  | deliver
  | cancel
  | reopen
  | request_baseline
  | decide_baseline

// Says why someone who can see a project may not do this to it. The first row that matches wins.
table refusal(action: Action, is_lead: Bool, is_executive: Bool, is_closed: Bool) -> Str? {
  :forecast                        | false | _     | _     => "Only this project's lead can add its forecasts."
  :answer                          | false | _     | _     => "Only this project's lead can answer its questions."
  :deliver                         | false | _     | _     => "Only this project's lead can mark it as delivered."
  :request_baseline                | false | _     | _     => "Only this project's lead can ask for a new baseline."
  :decide_baseline                 | true  | _     | _     => "Only an executive who doesn't lead this project can decide that."
  :ask                             | _     | false | _     => "Only an executive can ask about a forecast."
  :hand_over or :cancel or :reopen | _     | false | _     => "Only an executive can do that."
  :forecast or :deliver or :cancel | _     | _     | true  => "This project has been closed."
  :request_baseline                | _     | _     | true  => "This project has been closed."
  :reopen                          | _     | _     | false => "This project is already under way."
  _                                | _     | _     | _     => none
}

// A project that the caller may see. Its `reader` is the only way into the project's private rows.
pub check OpenProject {
  pub readonly id: Text,
  pub readonly row: Project,
  pub readonly is_led_by_caller: Bool,
  is_executive: Bool,
  reader: Reader,
}

pub fn open(db: State, caller: Caller, id: Str) -> OpenProject? {
  claim (result is not none)
    == (db.projects.row(id) is some(saved) and (caller.is_executive or saved.lead_id == caller.id))
  claim if result is some(opened) { opened.id == id and opened.reader.owner == id }

  row = try db.projects.get(id)
  is_led_by_caller = row.lead_id == caller.id
  if not caller.is_executive and not is_led_by_caller { return none }
  OpenProject {
    id,
    row,
    is_led_by_caller,
    is_executive: caller.is_executive,
    reader: private_rows.read_as(id),
  }
}

// Someone who may not see a project can't tell whether it exists.
pub fn project(db: State, caller: Caller, id: Str) -> OpenProject {
  open(db, caller, id) else fail calls.not_found("That project isn't one of yours.")
}

// Every project for an executive, and their own for a lead.
pub fn projects(db: State, caller: Caller) -> List<OpenProject> {
  spec person = Person { id: caller.id, is_executive: caller.is_executive }
  claim result.map(it => it.id) == person.project_ids(db)
  claim every it in result { identical(open(db, caller, it.id), some(it)) }

  db.projects.all().keys().filter_map(id => open(db, caller, id))
}

// For a mail, which is sent when nobody is calling. It's none unless they may see the project.
pub fn project_name_for(db: State, member: Member, id: Str) -> Text? {
  spec person = Person { id: member.id, is_executive: roles.is_executive(member.role) }
  claim (result is not none) == (not member.disabled and person.may_see(db, id))
  claim if result is some(name) { db.projects.row(id)?.name == name }

  if member.disabled { return none }
  caller = Caller { id: member.id, is_executive: roles.is_executive(member.role) }
  copy (try open(db, caller, id)).row.name
}

// Returns the project if the caller may do `action` to it. Otherwise the page shows why not.
pub fn project_to(action: Action, db: State, tx: Tx, id: Str) -> OpenProject {
  claim succeeds == permissions.writer(tx).may(action, db, id)

  opened = project(db, writing(tx), id)
  if opened.refusal(action) is some(reason) { fail calls.forbidden(reason) }
  opened
}

// The page gets this list, so it offers just what the server would allow.
pub fn OpenProject.allowed(self) -> List<Action> {
  Action.all.filter(action => @refusal(action) is none)
}

fn OpenProject.refusal(self, action: Action) -> Str? {
  refusal(
    action,
    is_lead: @is_led_by_caller,
    is_executive: @is_executive,
    is_closed: @row.status is not :under_way,
  )
}

// Fails unless the caller may make this person a project's lead.
pub fn check_new_lead(tx: Tx, lead_id: Str) {
  if lead_id != tx.user_id and not roles.is_executive(tx.role) {
    fail calls.forbidden("Only an executive can choose someone else to lead a project.")
  }

  if tx.members.get(lead_id)?.disabled != false {
    fail calls.invalid("That person no longer has an account. Choose someone else.")
  }
}

// An executive may start any number of projects in a day.
pub fn has_start_limit(tx: Tx) -> Bool { not roles.is_executive(tx.role) }

// ## A project's private rows

// Oldest first, so forecast number 1 is at position 0.
pub fn OpenProject.forecasts(self, db: State) -> List<Forecast> {
  spec saved = saved_under(db.forecasts, @id)
  claim result.size == saved.size
  claim every i, forecast in result { contents(saved[i].1) == forecast }

  project_rows.under(db.forecasts, @id).map(((_, stored)) => @look_inside(stored))
}

pub fn OpenProject.forecast(self, db: State, number: Int) -> Forecast? {
  @look_inside(try db.forecasts.get((@id, number)))
}

// The entries in its record, oldest first.
pub fn OpenProject.entries(self, db: State) -> List<Entry> {
  spec saved = saved_under(db.entries, @id)
  claim result.size == saved.size
  claim every i, entry in result { contents(saved[i].1) == entry }

  project_rows.under(db.entries, @id).map(((_, stored)) => @look_inside(stored))
}

// Oldest first, each with its id.
pub fn OpenProject.questions(self, db: State) -> List<(Text, Question)> {
  spec saved = saved_under(db.questions, @id)
  claim result.size == saved.size
  claim every i, (id, question) in result {
    id == saved[i].0.1 and question == contents(saved[i].1)
  }

  project_rows.under(db.questions, @id).map(((key, stored)) => (key.1, @look_inside(stored)))
}

pub fn OpenProject.question(self, db: State, id: Str) -> Question? {
  @look_inside(try db.questions.get((@id, id)))
}

pub fn OpenProject.answer(self, db: State, question_id: Str) -> Answer? {
  @look_inside(try db.answers.get((@id, question_id)))
}

// How many of its questions have no answer yet.
pub fn OpenProject.waiting_count(self, db: State) -> Int {
  claim result == unanswered(db, @id)

  db.questions.count_under(@id) - db.answers.count_under(@id)
}

pub spec fn unanswered(db: State, project_id: Str) -> Int {
  db.questions.count_in(:under(project_id)) - db.answers.count_in(:under(project_id))
}

// What's in a private row. Only a claim can call this.
pub spec fn contents<T: Copy + Owned>(stored: Private<T>) -> T {
  stored.read(private_rows.read_as(stored.owner)) else never
}

fn OpenProject.look_inside<T: Copy + Owned>(self, stored: Private<T>) -> T {
  claim identical(result, contents(stored))

  stored.read(@reader) else panic("a row belongs to the project that it's saved under")
}
