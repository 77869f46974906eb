// These tests break each rule in `State.rules` on purpose. The mutations never do, so nothing else
// would notice if a rule were weakened or removed.

// Ann leads Atlas, Bo is another lead, and Eve is an executive.
fn sample_state() -> State {
  var sample = State {}
  sample.projects.insert("atlas", led_by("ann"))
  sample
}

fn led_by(lead_id: Str) -> Project { Project { name: "Atlas", description: "", lead_id } }

// Returns the name of the rule that this edit breaks, or "" if it's allowed.
fn broken_rule(user_id: Str, make_edit: fn(edit State)) -> Text {
  before = sample_state()
  role: Role = if user_id == "eve" { :executive } else { :lead }
  var after = copy before, tx = saved_state.fake_tx(user_id, Moment.epoch(), role.rank())
  make_edit(edit after)
  saved_state.run_rules(before, after, edit tx)
  if tx.broken_rule is some(rule) { "{rule.text()}" } else { "" }
}

test "only an executive can set someone else's name" {
  expect broken_rule(each("ann", "eve"), db => db.names.put("ann", "Ann")) == ""
  expect broken_rule("bo", db => db.names.put("ann", "Ann")).contains("someone else's name")
}

test "a project is never removed" {
  expect broken_rule(each("ann", "eve"), db => db.projects.remove("atlas"))
    == "a project is never removed"
}

test "only an executive chooses someone else to lead a project" {
  rule = "only an executive chooses someone else to lead a project"
  expect broken_rule("bo", db => db.projects.put("new", led_by("bo"))) == ""
  expect broken_rule("eve", db => db.projects.put(each("new", "atlas"), led_by("bo"))) == ""
  expect broken_rule("ann", db => db.projects.put(each("new", "atlas"), led_by("bo"))) == rule
  expect broken_rule("bo", db => db.projects.put("atlas", led_by("bo"))) == rule
}
