// These tests break each rule in `State.rules` on purpose. The mutations never do, so nothing else
// would notice if a rule were weakened or removed.

// It's day 14. Ann leads Atlas, and on day 7 she promised day 100. Bo is another lead, and Eve is
// an executive, who has asked two questions. Ann has answered the first.
fn sample_state() -> State {
  var sample = State {}
  for (id, name) in [("bo", "Bo"), ("eve", "Eve")] { sample.names.insert(id, name) }
  sample.projects.insert("atlas", led_by("ann"))
  set_status(edit sample, "closed", :canceled(day(1)))
  put_forecast(edit sample, 1, forecast_by("ann", made_on: 7))
  for id in ["first", "second"] { put_question(edit sample, id, "eve") }
  put_answer(edit sample, "first", "ann")
  sample
}

fn day(number: Int) -> Date { Date.from_day_number(number) }

fn forecast_by(author_id: Str, made_on: Int = 14, finish: Int = 100) -> Forecast {
  made_at = day(made_on).start_of_day()
  Forecast { finish: day(finish), reason: "", author_id, made_at, made_on: day(made_on) }
}

fn put_forecast(edit db: State, number: Int, forecast: Forecast) {
  db.forecasts.put(("atlas", number), Private("atlas", forecast))
}

fn put_question(
  edit db: State,
  id: Str,
  author_id: Str,
  forecast_number: Int = 1,
  text: Message = "Why?",
) {
  question = Question { forecast_number, text, author_id, at: day(14).start_of_day() }
  db.questions.put(("atlas", id), Private("atlas", question))
}

fn put_answer(edit db: State, id: Str, author_id: Str, text: Message = "Flu.") {
  db.answers.put(("atlas", id), Private("atlas", Answer {
    text,
    author_id,
    at: day(14).start_of_day(),
  }))
}

fn led_by(lead_id: Str) -> Project { Project { name: "Atlas", description: "", lead_id } }

// Returns the name of the rule that this edit breaks, or "" if it's allowed.
fn broken_rule(user_id: Str, today: Int = 14, make_edit: fn(edit State)) -> Text {
  before = sample_state()
  role: Role = if user_id == "eve" { :executive } else { :lead }
  var after = copy before, tx = saved_state.fake_tx(user_id, day(today).start_of_day(), role.rank())
  make_edit(edit after)
  saved_state.run_rules(before, after, edit tx)
  if tx.broken_rule is some(rule) { "{rule.text()}" } else { "" }
}

test "only an executive can set someone else's name" {
  expect broken_rule(each("ann", "eve"), db => db.names.put("ann", "Ann")) == ""
  expect broken_rule("bo", db => db.names.put("ann", "Ann")).contains("someone else's name")
}

test "nobody is given a name that another account has" {
  rule = "nobody is given a name that another account has"
  expect broken_rule("eve", db => db.names.put(each("new", "bo", "eve"), "Bo B")) == ""
  expect broken_rule("eve", db => db.names.put("bo", "BO")) == ""
  expect broken_rule("eve", db => db.names.put(each("new", "eve"), each("Bo", " bO "))) == rule
}

test "a project is never removed" {
  expect broken_rule(each("ann", "eve"), db => db.projects.remove("atlas"))
    == "a project is never removed"
}

test "only an executive chooses someone else to lead a project" {
  rule = "only an executive chooses someone else to lead a project"
  expect broken_rule("bo", db => db.projects.put("new", led_by("bo"))) == ""
  expect broken_rule("eve", db => db.projects.put(each("new", "atlas"), led_by("bo"))) == ""
  expect broken_rule("ann", db => db.projects.put(each("new", "atlas"), led_by("bo"))) == rule
  expect broken_rule("bo", db => db.projects.put("atlas", led_by("bo"))) == rule
}

test "only its lead or an executive can change a project" {
  renamed = Project { ..led_by("ann"), name: "Apollo" }
  expect broken_rule(each("ann", "eve"), db => db.projects.put("atlas", renamed)) == ""
  expect broken_rule("bo", db => db.projects.put("atlas", renamed))
    == "only its lead or an executive can change a project"
}

fn set_status(edit db: State, id: Str, status: Status) {
  db.projects.put(id, Project { ..led_by("ann"), status })
}

test "a lead delivers a project, and an executive cancels or reopens it" {
  rule = "a lead delivers a project, and an executive cancels or reopens it"
  expect broken_rule("ann", db => set_status(edit db, "atlas", :delivered(day(14)))) == ""
  expect broken_rule("eve", db => set_status(edit db, "atlas", :canceled(day(14)))) == ""
  expect broken_rule("eve", db => set_status(edit db, "closed", :under_way)) == ""

  expect broken_rule("eve", db => set_status(edit db, "atlas", :delivered(day(14)))) == rule
  expect broken_rule("ann", db => set_status(edit db, "atlas", :delivered(day(13)))) == rule
  expect broken_rule("ann", db => set_status(edit db, "closed", :delivered(day(14)))) == rule
  expect broken_rule("ann", db => set_status(edit db, "atlas", :canceled(day(14)))) == rule
  expect broken_rule("eve", db => set_status(edit db, "atlas", :canceled(day(13)))) == rule
  expect broken_rule("ann", db => set_status(edit db, "closed", :under_way)) == rule
}

test "a delivery isn't dated before a forecast, even if the server's date has gone back" {
  expect broken_rule("ann", 7, db => set_status(edit db, "atlas", :delivered(day(7)))) == ""
  expect broken_rule("ann", 6, db => set_status(edit db, "atlas", :delivered(day(6))))
    == "a delivery isn't dated before a forecast"
}

test "a closed project takes no forecasts" {
  late = Private("closed", forecast_by("ann"))
  expect broken_rule("ann", db => db.forecasts.put(("closed", 1), late))
    == "only a project's lead can add its forecasts"
}

test "nobody can rewrite or remove a forecast" {
  rule = "nobody can rewrite or remove a forecast"
  user_id = each("ann", "eve")
  expect broken_rule(user_id, db => put_forecast(edit db, 1, forecast_by(user_id))) == rule
  expect broken_rule(user_id, db => db.forecasts.remove(("atlas", 1))) == rule
}

test "only a project's lead can add its forecasts" {
  rule = "only a project's lead can add its forecasts"
  other = each("bo", "eve")
  expect broken_rule("ann", db => put_forecast(edit db, 2, forecast_by("ann"))) == ""
  expect broken_rule(other, db => put_forecast(edit db, 2, forecast_by(each(other, "ann")))) == rule
  expect broken_rule("ann", db => put_forecast(edit db, 2, forecast_by(other))) == rule
}

test "a forecast can't be given to another project's readers" {
  misfiled = Private("beacon", forecast_by("ann"))
  expect broken_rule("ann", db => db.forecasts.put(("atlas", 2), misfiled)) != ""
}

test "a question or an answer can't be given to another project's readers" {
  at = day(14).start_of_day()
  question = Private("beacon", Question { forecast_number: 1, text: "Why?", author_id: "eve", at })
  expect broken_rule("eve", db => db.questions.put(("atlas", "third"), question))
    == "only an executive can ask about a forecast"
  answer = Private("beacon", Answer { text: "Flu.", author_id: "ann", at })
  expect broken_rule("ann", db => db.answers.put(("atlas", "second"), answer))
    == "only a project's lead can answer its questions"
}

test "nobody can backdate a forecast" {
  rule = "nobody can backdate a forecast"
  honest = forecast_by("ann")
  early_day = Forecast { ..honest, made_on: day(13) }
  early_time = Forecast { ..honest, made_at: honest.made_at - 1s }
  expect broken_rule("ann", db => put_forecast(edit db, 2, each(early_day, early_time))) == rule
  expect broken_rule("ann", db => put_forecast(edit db, each(0, 3), honest)) == rule

  // Not even by setting the server's clock back.
  expect broken_rule("ann", 6, db => put_forecast(edit db, 2, forecast_by("ann", 6))) == rule
}

test "a forecast that changes the date says why" {
  silent = forecast_by("ann", finish: each(99, 101))
  expect broken_rule("ann", db => put_forecast(edit db, 2, Forecast { ..silent, reason: "Flu" }))
    == ""
  expect broken_rule("ann", db => put_forecast(edit db, 2, Forecast { ..silent, reason: " " }))
    == "a forecast that changes the date says why"
}

test "nobody can rewrite or remove a question or an answer" {
  rule = "nobody can rewrite or remove a question or an answer"
  expect broken_rule("eve", db => put_question(edit db, "first", "eve", text: "Who?")) == rule
  expect broken_rule("ann", db => put_answer(edit db, "first", "ann", text: "Bo.")) == rule
  expect broken_rule("eve", db => db.questions.remove(("atlas", "second"))) == rule
  expect broken_rule("ann", db => db.answers.remove(("atlas", "first"))) == rule
}

test "only an executive can ask about a forecast" {
  rule = "only an executive can ask about a forecast"
  expect broken_rule("eve", db => put_question(edit db, "third", "eve")) == ""
  expect broken_rule(each("ann", "eve"), db => put_question(edit db, "third", "ann")) == rule
  expect broken_rule("eve", db => put_question(edit db, "third", "eve", forecast_number: 2)) == rule
  expect broken_rule("eve", 15, db => put_question(edit db, "third", "eve")) == rule
}

test "only a project's lead can answer its questions" {
  rule = "only a project's lead can answer its questions"
  other = each("bo", "eve")
  expect broken_rule("ann", db => put_answer(edit db, "second", "ann")) == ""
  expect broken_rule(each(other, "ann"), db => put_answer(edit db, "second", other)) == rule
  expect broken_rule(other, db => put_answer(edit db, "second", "ann")) == rule
  expect broken_rule("ann", db => put_answer(edit db, "third", "ann")) == rule
  expect broken_rule("ann", 15, db => put_answer(edit db, "second", "ann")) == rule
}

test "no user can change the time zone" {
  expect broken_rule("", db => { db.time_zone = "Etc/GMT+12" }) == ""
  expect broken_rule(each("ann", "eve"), db => { db.time_zone = "Etc/GMT+12" })
    == "no user can change the time zone"
}
