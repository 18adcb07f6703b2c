// These tests break each rule in `State.rules` on purpose. The mutations never do, so nothing else
// would notice if a rule were weakened or removed.

const bridge = Project { code: "BR-1", name: "Bridge", lead_id: "lena", color: 1 }

fn sample() -> State {
  var db = State {}
  db.projects.insert("bridge", bridge)
  db.projects.insert("tunnel", Project { code: "TU-1", name: "Tunnel", lead_id: "theo", color: 2 })
  db
}

// Returns the first rule that stops `user_id` from making this edit. Only Pat is in payroll.
fn broken_rule(before: State, user_id: Str, make_edit: fn(edit State)) -> Text? {
  role: Role = if user_id == "pat" { :payroll } else { :engineer }
  var after = copy before, tx = saved_state.fake_tx(user_id, Moment.epoch(), role.rank())
  make_edit(edit after)
  saved_state.run_rules(before, after, edit tx)
  tx.broken_rule.map(rule => "{rule.text()}")
}

test "only payroll can set someone else's name" {
  expect broken_rule(sample(), each("ann", "pat"), db => db.names.put("ann", "Ann")) is none
  expect broken_rule(sample(), "lena", db => db.names.put("ann", "Ann"))
    == "only payroll can set someone else's name"
}

test "only payroll sets up projects" {
  handed_over = Project { ..bridge, lead_id: "ann" }
  id = each("bridge", "new")
  expect broken_rule(sample(), "pat", db => db.projects.put(id, handed_over)) is none
  expect broken_rule(sample(), "lena", db => db.projects.put(id, handed_over))
    == "only payroll sets up projects"
}

test "a project is never removed, and keeps its code" {
  rule = "a project is never removed, and keeps its code"
  recoded = Project { ..bridge, code: "BR-2" }
  expect broken_rule(sample(), "pat", db => db.projects.remove("bridge")) == rule
  expect broken_rule(sample(), "pat", db => db.projects.put("bridge", recoded)) == rule
}
