// These tests break each rule in `State.rules` on purpose. The mutations never do, so nothing else
// would notice if a rule were weakened or removed.

// It's day 14. Ann leads Atlas, and on day 7 she promised day 100. Bo is another lead, and Eve is
// an executive, who has asked two questions. Ann has answered the first.
fn sample_state() -> State {
  var sample = State {}
  for (id, name) in [("ann", "Ann"), ("bo", "Bo"), ("eve", "Eve")] { sample.names.insert(id, name) }
  sample.projects.insert("atlas", led_by("ann"))
  set_status(edit sample, "closed", :canceled(day(1)))
  put_entry(edit sample, "closed", 1, Entry { ..entry_by("eve", :canceled), made_on: day(1) })
  put_forecast(edit sample, 1, forecast_by("ann", made_on: 7))
  for id in ["first", "second"] { put_question(edit sample, id, "eve") }
  put_answer(edit sample, "first", "ann")
  sample
}

fn day(number: Int) -> Date { Date.from_day_number(number) }

fn forecast_by(author_id: Str, made_on: Int = 14, finish: Int = 100) -> Forecast {
  made_at = day(made_on).start_of_day()
  Forecast { finish: day(finish), reason: "", author_id, made_at, made_on: day(made_on) }
}

fn put_forecast(edit db: State, number: Int, forecast: Forecast) {
  db.forecasts.put(("atlas", number), Private("atlas", forecast))
}

fn put_question(
  edit db: State,
  id: Str,
  author_id: Str,
  forecast_number: Int = 1,
  text: Message = "Why?",
) {
  question = Question { forecast_number, text, author_id, at: day(14).start_of_day() }
  db.questions.put(("atlas", id), Private("atlas", question))
}

fn put_answer(edit db: State, id: Str, author_id: Str, text: Message = "Flu.") {
  db.answers.put(("atlas", id), Private("atlas", Answer {
    text,
    author_id,
    at: day(14).start_of_day(),
  }))
}

fn entry_by(author_id: Str, change: Change) -> Entry {
  author: Text = "{author_id[..1].upper_ascii()}{author_id[1..]}"
  Entry { change, author_id, author, made_on: day(14), after_forecast: 1 }
}

fn put_entry(edit db: State, project_id: Str, number: Int, entry: Entry) {
  db.entries.put((project_id, number), Private(project_id, entry))
}

fn led_by(lead_id: Str) -> Project { Project { name: "Atlas", description: "", lead_id } }

// Returns the name of the rule that this edit breaks, or "" if it's allowed.
fn broken_rule(user_id: Str, today: Int = 14, make_edit: fn(edit State)) -> Text {
  broken_from(sample_state(), user_id, today, make_edit)
}

fn broken_from(before: State, user_id: Str, today: Int = 14, make_edit: fn(edit State)) -> Text {
  role: Role = if user_id == "eve" { :executive } else { :lead }
  var after = copy before, tx = saved_state.fake_tx(user_id, day(today).start_of_day(), role.rank())
  make_edit(edit after)
  saved_state.run_rules(before, after, edit tx)
  if tx.broken_rule is some(rule) { "{rule.text()}" } else { "" }
}

// The same for a change to one project, which comes with this entry in its record.
fn broken_by(user_id: Str, id: Str, project: Project, change: Change, today: Int = 14) -> Text {
  broken_rule(user_id, today, db => put_recorded(edit db, user_id, id, project, change, today))
}

fn put_recorded(
  edit db: State,
  user_id: Str,
  id: Str,
  project: Project,
  change: Change,
  today: Int = 14,
) {
  after_forecast = db.forecasts.count_under(id)
  entry = Entry { ..entry_by(user_id, change), made_on: day(today), after_forecast }
  db.projects.put(id, project)
  put_entry(edit db, id, db.entries.count_under(id) + 1, entry)
}

test "only an executive can set someone else's name" {
  expect broken_rule(each("ann", "eve"), db => db.names.put("ann", "Anne")) == ""
  expect broken_rule("bo", db => db.names.put("ann", "Anne")).contains("someone else's name")
}

test "nobody is given a name that another account has" {
  rule = "nobody is given a name that another account has"
  expect broken_rule("eve", db => db.names.put(each("new", "bo", "eve"), "Bo B")) == ""
  expect broken_rule("eve", db => db.names.put("bo", "BO")) == ""
  expect broken_rule("eve", db => db.names.put(each("new", "eve"), each("Bo", " bO "))) == rule
}

test "a project is never removed" {
  expect broken_rule(each("ann", "eve"), db => db.projects.remove("atlas"))
    == "a project is never removed"
}

test "only an executive chooses someone else to lead a project" {
  rule = "only an executive chooses someone else to lead a project"
  expect broken_by(each("bo", "eve"), "new", led_by("bo"), :started("Bo")) == ""
  expect broken_by("eve", "atlas", led_by("bo"), :handed_over("Ann", "Bo")) == ""
  expect broken_rule("ann", db => db.projects.put(each("new", "atlas"), led_by("bo"))) == rule
  expect broken_rule("bo", db => db.projects.put("atlas", led_by("bo"))) == rule
}

test "only its lead or an executive can change a project" {
  renamed = Project { ..led_by("ann"), name: "Apollo" }
  expect broken_by(each("ann", "eve"), "atlas", renamed, :renamed("Atlas", "Apollo")) == ""
  expect broken_rule("bo", db => db.projects.put("atlas", renamed))
    == "only its lead or an executive can change a project"
}

fn with_status(status: Status) -> Project { Project { ..led_by("ann"), status } }

fn set_status(edit db: State, id: Str, status: Status) { db.projects.put(id, with_status(status)) }

test "a lead delivers a project, and an executive cancels or reopens it" {
  rule = "a lead delivers a project, and an executive cancels or reopens it"
  expect broken_by("ann", "atlas", with_status(:delivered(day(14))), :delivered) == ""
  expect broken_by("eve", "atlas", with_status(:canceled(day(14))), :canceled) == ""
  expect broken_by("eve", "closed", led_by("ann"), :reopened(:canceled(day(1)))) == ""

  expect broken_rule("eve", db => set_status(edit db, "atlas", :delivered(day(14)))) == rule
  expect broken_rule("ann", db => set_status(edit db, "atlas", :delivered(day(13)))) == rule
  expect broken_rule("ann", db => set_status(edit db, "closed", :delivered(day(14)))) == rule
  expect broken_rule("ann", db => set_status(edit db, "atlas", :canceled(day(14)))) == rule
  expect broken_rule("eve", db => set_status(edit db, "atlas", :canceled(day(13)))) == rule
  expect broken_rule("ann", db => set_status(edit db, "closed", :under_way)) == rule
}

test "a delivery isn't dated before a forecast, even if the server's date has gone back" {
  expect broken_by("ann", "atlas", with_status(:delivered(day(7))), :delivered, today: 7) == ""
  expect broken_rule("ann", 6, db => set_status(edit db, "atlas", :delivered(day(6))))
    == "a delivery isn't dated before a forecast"
}

test "no project's name, lead, status or request changes without an entry in its record" {
  rule = "no project's name, lead, status or request changes without an entry in its record"
  atlas = led_by("ann")
  changed = each(Project { ..atlas, name: "atlas" }, led_by("bo"), with_status(:canceled(day(14))))
  expect broken_rule("eve", db => db.projects.put(each("atlas", "new"), changed)) == rule
  expect broken_rule("eve", db => set_status(edit db, "closed", :under_way)) == rule
  expect broken_rule("ann", db => set_status(edit db, "atlas", :delivered(day(14)))) == rule
  expect broken_rule("eve", db => db.projects.put("atlas", Project {
    ..atlas,
    description: "Maps",
  })) == ""
}

test "nobody can rewrite or remove an entry" {
  rule = "nobody can rewrite or remove an entry"
  user_id = each("ann", "eve")
  expect broken_rule(user_id, db => put_entry(edit db, "closed", 1, entry_by(user_id, :delivered)))
    == rule
  expect broken_rule(user_id, db => db.entries.remove(("closed", 1))) == rule
}

const untrue = "an entry says what happened, and who did it"

test "an entry says just what happened" {
  renamed = Project { ..led_by("ann"), name: "Apollo" }
  expect broken_by("eve", "new", led_by("bo"), :started("Ann")) == untrue
  expect broken_by("eve", "new", with_status(:canceled(day(14))), :started("Ann")) == untrue
  expect broken_by("eve", "atlas", led_by("bo"), :handed_over("Bo", "Ann")) == untrue
  expect broken_by("eve", "atlas", renamed, :renamed("Apollo", "Atlas")) == untrue
  expect broken_by("eve", "atlas", with_status(:canceled(day(14))), :delivered) == untrue
  expect broken_by("ann", "atlas", with_status(:delivered(day(14))), :canceled) == untrue
  expect broken_by("eve", "closed", led_by("ann"), :reopened(:canceled(day(2)))) == untrue

  // It can't be about nothing, or cover for a second change.
  expect broken_by("eve", "atlas", led_by("ann"), :handed_over("Ann", "Ann")) == untrue
  expect broken_by(
    "eve",
    "atlas",
    Project { ..renamed, lead_id: "bo" },
    :renamed("Atlas", "Apollo"),
  ) == untrue
}

// Eve hands Atlas to Bo, with this for its entry.
fn broken_by_handover(number: Int, entry: Entry, owner: Str = "atlas") -> Text {
  broken_rule("eve", db => {
    db.projects.put("atlas", led_by("bo"))
    db.entries.put(("atlas", number), Private(owner, entry))
  })
}

test "an entry is in its author's name, and can't be given to another project's readers" {
  honest = entry_by("eve", :handed_over("Ann", "Bo"))
  expect broken_by_handover(1, honest) == ""
  expect broken_by_handover(1, Entry { ..honest, author_id: "ann" }) == untrue
  expect broken_by_handover(1, Entry { ..honest, author: "Ann" }) == untrue
  expect broken_by_handover(1, honest, owner: "beacon") == untrue
}

test "nobody can backdate an entry" {
  rule = "nobody can backdate an entry"
  honest = entry_by("eve", :handed_over("Ann", "Bo"))
  expect broken_by_handover(1, Entry { ..honest, made_on: day(13) }) == rule
  expect broken_by_handover(1, Entry { ..honest, after_forecast: 0 }) == rule
  expect broken_by_handover(each(0, 2), honest) == rule
}

test "a closed project takes no forecasts" {
  late = Private("closed", forecast_by("ann"))
  expect broken_rule("ann", db => db.forecasts.put(("closed", 1), late))
    == "only a project's lead can add its forecasts"
}

test "nobody can rewrite or remove a forecast" {
  rule = "nobody can rewrite or remove a forecast"
  user_id = each("ann", "eve")
  expect broken_rule(user_id, db => put_forecast(edit db, 1, forecast_by(user_id))) == rule
  expect broken_rule(user_id, db => db.forecasts.remove(("atlas", 1))) == rule
}

test "only a project's lead can add its forecasts" {
  rule = "only a project's lead can add its forecasts"
  other = each("bo", "eve")
  expect broken_rule("ann", db => put_forecast(edit db, 2, forecast_by("ann"))) == ""
  expect broken_rule(other, db => put_forecast(edit db, 2, forecast_by(each(other, "ann")))) == rule
  expect broken_rule("ann", db => put_forecast(edit db, 2, forecast_by(other))) == rule
}

test "a forecast can't be given to another project's readers" {
  misfiled = Private("beacon", forecast_by("ann"))
  expect broken_rule("ann", db => db.forecasts.put(("atlas", 2), misfiled)) != ""
}

test "a question or an answer can't be given to another project's readers" {
  at = day(14).start_of_day()
  question = Private("beacon", Question { forecast_number: 1, text: "Why?", author_id: "eve", at })
  expect broken_rule("eve", db => db.questions.put(("atlas", "third"), question))
    == "only an executive can ask about a forecast"
  answer = Private("beacon", Answer { text: "Flu.", author_id: "ann", at })
  expect broken_rule("ann", db => db.answers.put(("atlas", "second"), answer))
    == "only a project's lead can answer its questions"
}

test "nobody can backdate a forecast" {
  rule = "nobody can backdate a forecast"
  honest = forecast_by("ann")
  early_day = Forecast { ..honest, made_on: day(13) }
  early_time = Forecast { ..honest, made_at: honest.made_at - 1s }
  expect broken_rule("ann", db => put_forecast(edit db, 2, each(early_day, early_time))) == rule
  expect broken_rule("ann", db => put_forecast(edit db, each(0, 3), honest)) == rule

  // Not even by setting the server's clock back.
  expect broken_rule("ann", 6, db => put_forecast(edit db, 2, forecast_by("ann", 6))) == rule
}

test "a forecast that changes the date says why" {
  silent = forecast_by("ann", finish: each(99, 101))
  expect broken_rule("ann", db => put_forecast(edit db, 2, Forecast { ..silent, reason: "Flu" }))
    == ""
  expect broken_rule("ann", db => put_forecast(edit db, 2, Forecast { ..silent, reason: " " }))
    == "a forecast that changes the date says why"
}

test "a project takes at most 10 forecasts in a day" {
  (earlier, today) = (each(9, 10, 11), each(14, 15))
  var before = sample_state()
  for i in 0..earlier { put_forecast(edit before, i + 2, forecast_by("ann")) }
  next = forecast_by("ann", made_on: today)
  expect broken_from(before, "ann", today, db => put_forecast(edit db, earlier + 2, next))
    == if earlier >= 10 and today == 14 {
      "a project takes at most 10 forecasts in a day"
    } else {
      ""
    }
}

const over_limit = "a project takes at most 10 renames in a day, and a lead starts at most 20"

test "a project takes at most 10 renames in a day" {
  (earlier, today, user_id) = (each(9, 10), each(14, 15), each("ann", "eve"))
  var before = sample_state()
  for i in 0..earlier {
    put_entry(edit before, "atlas", i + 1, entry_by("bo", :renamed("A", "B")))
  }

  (renamed, change) =
    (Project { ..led_by("ann"), name: "Apollo" }, Change.renamed("Atlas", "Apollo"))
  expect broken_from(
    before,
    user_id,
    today,
    db => put_recorded(edit db, user_id, "atlas", renamed, change, today),
  ) == if earlier == 10 and today == 14 { over_limit } else { "" }
}

test "a lead starts at most 20 projects in a day" {
  (earlier, today, user_id) = (each(19, 20), each(14, 15), each("ann", "eve"))
  var before = sample_state()
  for i in 0..earlier {
    put_recorded(edit before, user_id, "p{i}", led_by("bo"), :started("Bo"))
  }

  change = Change.started(if user_id == "ann" { "Ann" } else { "Eve" })
  expect broken_from(
    before,
    user_id,
    today,
    db => put_recorded(edit db, user_id, "new", led_by(user_id), change, today),
  ) == if earlier == 20 and today == 14 and user_id == "ann" { over_limit } else { "" }
}

test "nobody can rewrite or remove a question or an answer" {
  rule = "nobody can rewrite or remove a question or an answer"
  expect broken_rule("eve", db => put_question(edit db, "first", "eve", text: "Who?")) == rule
  expect broken_rule("ann", db => put_answer(edit db, "first", "ann", text: "Bo.")) == rule
  expect broken_rule("eve", db => db.questions.remove(("atlas", "second"))) == rule
  expect broken_rule("ann", db => db.answers.remove(("atlas", "first"))) == rule
}

test "only an executive can ask about a forecast" {
  rule = "only an executive can ask about a forecast"
  expect broken_rule("eve", db => put_question(edit db, "third", "eve")) == ""
  expect broken_rule(each("ann", "eve"), db => put_question(edit db, "third", "ann")) == rule
  expect broken_rule("eve", db => put_question(edit db, "third", "eve", forecast_number: 2)) == rule
  expect broken_rule("eve", 15, db => put_question(edit db, "third", "eve")) == rule
}

test "only a project's lead can answer its questions" {
  rule = "only a project's lead can answer its questions"
  other = each("bo", "eve")
  expect broken_rule("ann", db => put_answer(edit db, "second", "ann")) == ""
  expect broken_rule(each(other, "ann"), db => put_answer(edit db, "second", other)) == rule
  expect broken_rule(other, db => put_answer(edit db, "second", "ann")) == rule
  expect broken_rule("ann", db => put_answer(edit db, "third", "ann")) == rule
  expect broken_rule("ann", 15, db => put_answer(edit db, "second", "ann")) == rule
}

test "no user can change the time zone" {
  expect broken_rule("", db => { db.time_zone = "Etc/GMT+12" }) == ""
  expect broken_rule(each("ann", "eve"), db => { db.time_zone = "Etc/GMT+12" })
    == "no user can change the time zone"
}

// ## Baselines

const waiting = Request { entry: 1, forecast_number: 2 }
const asking = Change.baseline_requested(2, "More scope.")

// Atlas has two more forecasts, from day 14. If it has a request, that's in its record.
fn with_later_forecasts(atlas: Project) -> State {
  var sample = sample_state()
  for number in [2, 3] { put_forecast(edit sample, number, forecast_by("ann")) }
  sample.projects.put("atlas", atlas)
  if atlas.request is not none { put_recorded(edit sample, "ann", "atlas", atlas, asking) }
  sample
}

// The rule that's broken if Atlas goes from `was` to `now`, with these entries in its record.
fn broken_between(user_id: Str, was: Project, now: Project, changes: [Change]) -> Text {
  broken_from(with_later_forecasts(was), user_id, db => {
    db.projects.put("atlas", now)
    for change in changes { put_recorded(edit db, user_id, "atlas", now, change) }
  })
}

fn asked_for(request: Request, project: Project = led_by("ann")) -> Project {
  Project { ..project, request }
}

const unrecorded =
  "no project's name, lead, status or request changes without an entry in its record"

test "only a project's lead can ask for a later baseline, one request at a time" {
  rule = "only a project's lead can ask for a later baseline, one request at a time"
  (atlas, closed) = (led_by("ann"), with_status(:canceled(day(14))))
  expect broken_between("ann", atlas, asked_for(waiting), [asking]) == ""
  expect broken_between("eve", atlas, asked_for(waiting), [asking]) == rule
  expect broken_between("ann", closed, asked_for(waiting, closed), [asking]) == rule
  for (entry, forecast_number) in [(1, 1), (1, 4), (2, 2)] {
    expect broken_between("ann", atlas, asked_for(Request { entry, forecast_number }), [asking])
      == rule
  }

  settled = agreed_to([each(2, 3)])
  expect broken_between("ann", settled, asked_for(waiting, settled), [asking]) == rule

  second = asked_for(Request { entry: 2, forecast_number: 3 })
  expect broken_between("ann", asked_for(waiting), second, [:baseline_requested(3, "Why.")]) == rule
}

test "a request is on record, and its lead can't take it back" {
  atlas = led_by("ann")
  expect broken_between("ann", atlas, asked_for(waiting), []) == unrecorded
  expect broken_between("ann", atlas, asked_for(waiting), [:baseline_requested(3, "Why.")])
    == untrue
  expect broken_between("ann", atlas, atlas, [asking]) == untrue
  expect broken_between("ann", asked_for(waiting), atlas, [:request_lapsed(2)])
    .contains("only an executive")
}

test "a request lapses when its project gets a new lead or closes, and the record says so" {
  (user_id, now, change) = each(
    ("eve", led_by("bo"), Change.handed_over("Ann", "Bo")),
    ("ann", with_status(:delivered(day(14))), Change.delivered),
    ("eve", with_status(:canceled(day(14))), Change.canceled),
  )

  was = asked_for(waiting)
  expect broken_between(user_id, was, now, [change, :request_lapsed(2)]) == ""
  expect broken_between(user_id, was, asked_for(waiting, now), [change])
    == "a request lapses when its project gets a new lead or closes"
  expect broken_between(user_id, was, now, [change]) == unrecorded
  expect broken_between(user_id, was, now, [change, :request_lapsed(3)]) == untrue
  expect broken_between(user_id, led_by("ann"), now, [change, :request_lapsed(2)]) == untrue
  expect broken_between(user_id, was, now, [:request_lapsed(2), change])
    == "nobody can backdate an entry"
}

fn agreed_to(baselines: List<Int>, project: Project = led_by("ann")) -> Project {
  Project { ..project, baselines }
}

test "only an executive who doesn't lead a project decides on its request" {
  rule = "only an executive who doesn't lead a project decides on its request"
  (baselines, change) = each(
    (List<Int>() + [2], Change.baseline_agreed(2)),
    (List<Int>(), Change.baseline_declined(2, "No.")),
  )
  expect broken_between("eve", asked_for(waiting), agreed_to(baselines), [change]) == ""
  expect broken_between("eve", asked_for(waiting), agreed_to(baselines), []) == unrecorded
  for lead in ["ann", "eve"] {
    own = led_by(lead)
    expect broken_between(lead, asked_for(waiting, own), agreed_to(baselines, own), [change])
      == rule
  }
}

test "a baseline changes only by agreeing to the request that's waiting" {
  rule = "a baseline changes only by agreeing to the request that's waiting"
  (was, agreement) = (asked_for(waiting), Change.baseline_agreed(2))
  expect broken_between("eve", led_by("ann"), agreed_to([2]), [agreement]) == rule
  expect broken_between("eve", was, agreed_to([3]), [agreement]) == rule
  expect broken_between("eve", was, agreed_to([2], was), [agreement]) == rule
  expect broken_between("eve", agreed_to([2]), led_by("ann"), []) == rule
  expect broken_by("eve", "new", agreed_to([2]), :started("Ann")) == rule

  // Nor can a lead slip one in with a delivery.
  delivered = agreed_to([2], with_status(:delivered(day(14))))
  expect broken_between("ann", was, delivered, [:delivered, :request_lapsed(2)]) == rule
}

test "an entry says which way a request was decided" {
  was = asked_for(waiting)
  expect broken_between("eve", was, agreed_to([2]), [:baseline_declined(2, "No.")]) == untrue
  expect broken_between("eve", was, agreed_to([2]), [:baseline_agreed(3)]) == untrue
  expect broken_between("eve", was, led_by("ann"), [:baseline_agreed(2)]) == untrue
  expect broken_between("eve", was, led_by("ann"), [:request_lapsed(2)]) == untrue
}
