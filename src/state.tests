// These tests break each rule in `State.rules` on purpose. The mutations never do, so nothing else
// would notice if a rule were weakened or removed.
import ./amendment { Amendment, amended_until, closed_sheet, seen_through }
import ./entry { Entry, worked }
import ./history { Event, Recount, Step }
import ./review { Review }
import ./sheet { approved_sheet, stamp, submitted_sheet }
import ./shift { on_date }

const bridge = Project { code: "BR-1", name: "Bridge", lead_id: "lena", color: 1, deputy_id: "dee" }

const now: Moment = on_date("2027-03-01").start_of_day()

fn stamp_of(user_id: Str) -> Stamp { Stamp { user_id, at: now } }

fn sample() -> State {
  var db = State {}
  db.thresholds.put(on_date("2027-01-04"), 600)
  db.projects.insert("bridge", bridge)
  db.projects.insert("tunnel", Project { code: "TU-1", name: "Tunnel", lead_id: "theo", color: 2 })
  db
}

// Returns the first rule that stops `user_id` from making this edit. Only Pat is in payroll.
fn broken_rule(before: State, user_id: Str, make_edit: fn(edit State)) -> Text? {
  role: Role = if user_id == "pat" { :payroll } else { :engineer }
  var after = copy before, tx = saved_state.fake_tx(user_id, now, role.rank())
  make_edit(edit after)
  saved_state.run_rules(before, after, edit tx)
  tx.broken_rule.map(rule => "{rule.text()}")
}

test "only payroll can set someone else's name" {
  expect broken_rule(sample(), each("ann", "pat"), db => db.names.put("ann", "Ann")) is none
  expect broken_rule(sample(), "lena", db => db.names.put("ann", "Ann"))
    == "only payroll can set someone else's name"
}

test "only payroll sets up projects" {
  handed_over = Project { ..bridge, lead_id: "ann" }
  id = each("bridge", "new")
  expect broken_rule(sample(), "pat", db => db.projects.put(id, handed_over)) is none
  expect broken_rule(sample(), "lena", db => db.projects.put(id, handed_over))
    == "only payroll sets up projects"
}

test "only payroll chooses a deputy, and never the lead" {
  (with_dina, with_lena) =
    (Project { ..bridge, deputy_id: "dina" }, Project { ..bridge, deputy_id: "lena" })
  expect broken_rule(sample(), "pat", db => db.projects.put("bridge", with_dina)) is none
  expect broken_rule(
    sample(),
    each("lena", "dee", "dina"),
    db => db.projects.put("bridge", with_dina),
  ) == "only payroll sets up projects"
  expect broken_rule(sample(), "pat", db => db.projects.put(each("bridge", "new"), with_lena))
    == "a project's lead isn't its deputy too"
}

test "only payroll sets the threshold and the time zone" {
  rule = "only payroll sets the threshold and the time zone"
  expect broken_rule(sample(), "ann", db => db.time_zone = "Asia/Tokyo") == rule
  expect broken_rule(sample(), "ann", db => db.thresholds.put(on_date("2027-02-22"), 60)) == rule
}

test "a project is never removed, and keeps its code" {
  rule = "a project is never removed, and keeps its code"
  recoded = Project { ..bridge, code: "BR-2" }
  expect broken_rule(sample(), "pat", db => db.projects.remove("bridge")) == rule
  expect broken_rule(sample(), "pat", db => db.projects.put("bridge", recoded)) == rule
}

// Returns the rule that stops `user_id` from replacing a sheet, or from removing it.
fn rule_against(
  user_id: Str,
  before: Sheet,
  after: Sheet?,
  engineer: Str = "ann",
  week: Str = "2027-02-22",
) -> Text? {
  key = (on_date(week), Text(engineer))
  var db = sample()
  db.sheets.put(key, Private(engineer, before))
  broken_rule(db, user_id, changed => {
    if after is some(kept) {
      changed.sheets.put(key, Private(engineer, kept))
    } else {
      changed.sheets.remove(key)
    }
  })
}

fn with_bridge(sheet: Sheet, review: Review) -> Sheet {
  var changed = copy sheet
  changed.reviews["bridge"] = review
  changed
}

// Adds a step to the history, as a change has to if it's to pass all the rules.
fn recorded(sheet: Sheet, user_id: Str, step: Step) -> Sheet {
  project_id: Text? = if step is :closed | :threshold_changed(_) { none } else { "bridge" }
  Sheet { ..sheet, events: sheet.events + [Event { stamp: stamp_of(user_id), project_id, step }] }
}

test "a closed week never changes" {
  closed = Sheet { ..approved_sheet(), is_closed: true }
  after: Sheet? = each(none, some(approved_sheet()), some(Sheet { ..closed, threshold: 601 }))
  expect rule_against(each("ann", "pat"), closed, after) == "a closed week never changes"
}

test "only payroll changes a week's threshold" {
  draft = Sheet { threshold: 600, entries: [worked("bridge", 0, 9, 17)] }
  expect rule_against(each("ann", "lena"), draft, Sheet { ..draft, threshold: each(60, 601) })
    == "only payroll changes a week's threshold"
}

test "an open week has the firm's threshold" {
  rule = "an open week has the firm's threshold"
  (week, draft) =
    (on_date("2027-02-22"), Sheet { threshold: 600, entries: [worked("bridge", 0, 9, 17)] })
  lowered = Sheet { ..draft, threshold: 60 }
  expect broken_rule(sample(), "ann", db => db.put_sheet((week, "ann"), draft)) is none
  expect broken_rule(sample(), "ann", db => db.put_sheet((week, "ann"), lowered)) == rule
  expect rule_against("pat", draft, draft.revised(draft.entries, 60, stamp_of("pat"))) == rule

  // Nor can the firm's be changed without the week's, even if that has no hours.
  var begun = sample()
  begun.put_sheet((week, "ann"), each(draft, Sheet { threshold: 600 }))
  expect broken_rule(begun, "pat", db => db.thresholds.put(week, 60)) == rule
  expect broken_rule(begun, "pat", db => db.thresholds.remove(on_date("2027-01-04"))) == rule
  expect broken_rule(begun, "pat", db => db.thresholds.put(on_date("2027-03-01"), 60)) is none
}

test "only the engineer changes or submits their hours" {
  draft = Sheet { threshold: 600, entries: [worked("bridge", 0, 9, 17)] }
  submitted = recorded(with_bridge(draft, :submitted), "ann", :submitted)
  after: Sheet? = each(none, some(Sheet { threshold: 600 }), some(submitted))
  expect rule_against("ann", draft, after) is none
  expect rule_against(each("lena", "pat"), draft, after)
    == "only the engineer changes or submits their hours"
}

test "an entry's minutes are the time from its start to its stop" {
  rule = "an entry's minutes are the time from its start to its stop"
  (blank, monday) = (Sheet { threshold: 600 }, worked("bridge", 0, 9, 17))
  mistimed = Sheet { ..blank, entries: [Entry { ..monday, minutes: each(479, 481) }] }
  expect rule_against("ann", blank, mistimed) == rule
  expect rule_against("ann", Sheet { ..blank, entries: [monday] }, mistimed) == rule

  // One that's already saved may be from another time zone.
  longer = Sheet { ..blank, entries: mistimed.entries + [worked("bridge", 1, 9, 17)] }
  expect rule_against("ann", mistimed, longer) is none
}

test "only its lead or deputy decides on a slice, and payroll stands in for the lead's own" {
  rule = "only its lead or deputy decides on a slice, and never on their own"
  before = submitted_sheet()
  (review, step) =
    each((Review.approved(0), Step.approved(0)), (Review.returned("No."), Step.returned("No.")))
  after = with_bridge(before, review)
  expect rule_against("lena", before, recorded(after, "lena", step)) is none
  expect rule_against(each("ann", "theo", "pat"), before, after) == rule
  expect rule_against("pat", before, recorded(after, "pat", step), engineer: "lena") is none
  expect rule_against(each("lena", "theo"), before, after, engineer: "lena") == rule

  // The deputy decides on anyone's but their own, which are left to the lead.
  by_deputy = recorded(after, "dee", step)
  expect rule_against("dee", before, by_deputy, engineer: each("ann", "lena")) is none
  expect rule_against("lena", before, recorded(after, "lena", step), engineer: "dee") is none
  for other in ["dee", "pat"] {
    expect rule_against(other, before, after, engineer: "dee") == rule
  }
}

test "an approval ends if its entries change or its charge rises" {
  rule = "an approval ends if its entries change or its charge rises"
  before = approved_sheet()
  tunnel = worked("tunnel", 1, 9, 13)
  moved = Sheet { ..before, entries: [worked("bridge", 0, 8, 16), tunnel] }
  longer = Sheet { ..before, entries: [worked("bridge", 0, 9, 18), tunnel] }
  expect rule_against("ann", before, moved) == rule
  expect rule_against("ann", before, recorded(with_bridge(moved, :draft), "ann", :edited)) is none
  expect rule_against("ann", before, with_bridge(longer, :draft)) == rule
  expect rule_against("ann", before, before.revised(longer.entries, 600, stamp_of("ann"))) is none
  expect rule_against("pat", before, Sheet { ..before, threshold: 599 }) == rule

  // Nor can a lead approve a draft, or some other charge than the real one.
  expect rule_against("lena", with_bridge(before, :draft), before) == rule
  expect rule_against("lena", submitted_sheet(), with_bridge(submitted_sheet(), :approved(9)))
    == rule
}

test "a changed slice has to be submitted again" {
  moved = [worked("bridge", 0, 8, 16), worked("tunnel", 1, 9, 13)]
  waiting = with_bridge(submitted_sheet(), each(Review.submitted, Review.raised(0)))
  expect rule_against("ann", waiting, Sheet { ..waiting, entries: moved })
    == "a changed slice has to be submitted again"
  returned = with_bridge(waiting, :returned("No."))
  expect rule_against("ann", returned, Sheet { ..returned, entries: moved }) is none
}

const without_cause = "a review doesn't change without cause"

test "only an approved slice whose charge rose goes back to its lead unsubmitted" {
  before = approved_sheet()
  longer = before.including([worked("bridge", 0, 9, 18)], stamp_of("ann"))
  expect longer.review("tunnel") == :raised(120) and rule_against("ann", before, longer) is none

  var unapproved = copy before
  unapproved.reviews["tunnel"] =
    each(Review.draft, Review.submitted, Review.returned("No."), Review.approved(60))
  expect rule_against("ann", unapproved, longer) == without_cause

  draft = with_bridge(before, :draft)
  expect rule_against(each("ann", "lena", "pat"), draft, with_bridge(draft, :raised(0)))
    == without_cause
}

test "nobody can end an approval whose entries and charge are the same, but by returning it" {
  (before, user_id) = (approved_sheet(), each("ann", "lena", "theo", "pat"))
  var forgotten = copy before
  _ = forgotten.reviews.swap_remove("bridge")
  for after in [with_bridge(before, :draft), with_bridge(before, :raised(0)), forgotten] {
    expect rule_against(user_id, before, after) == without_cause
  }

  expect rule_against("ann", before, with_bridge(before, :submitted)) == without_cause
  returned = recorded(with_bridge(before, :returned("No.")), "lena", :returned("No."))
  expect rule_against("lena", before, returned) is none
}

test "a submission or a return can't be quietly dropped, and a draft can't be returned" {
  draft = with_bridge(submitted_sheet(), :draft)
  returned = with_bridge(draft, :returned("No."))
  expect rule_against(each("ann", "theo"), each(submitted_sheet(), returned), draft)
    == without_cause
  expect rule_against("lena", draft, returned) == without_cause
}

test "only payroll closes a week, and only a fully approved one" {
  rule = "only payroll closes a week, and only a fully approved one"
  ready = approved_sheet()
  expect rule_against("pat", ready, recorded(Sheet { ..ready, is_closed: true }, "pat", :closed))
    is none
  expect rule_against(each("ann", "lena"), ready, Sheet { ..ready, is_closed: true }) == rule
  unready = with_bridge(ready, each(Review.draft, Review.submitted, Review.raised(0)))
  expect rule_against("pat", unready, Sheet { ..unready, is_closed: true }) == rule
}

test "a week isn't closed until it's over" {
  ready = approved_sheet()
  expect rule_against("pat", ready, Sheet { ..ready, is_closed: true }, week: "2027-03-01")
    == "a week isn't closed until it's over"
}

const rewritten = "a history is only added to, in one's own name"

test "no step of a history is removed, altered, moved or forged" {
  before = approved_sheet()
  (steps, last) = (before.events, before.events[3])
  events: List<Event> = each(
    steps[..0],
    steps[1..],
    steps[..3],
    steps.reversed(),
    steps[..3] + [Event { ..last, step: :approved(0) }],
    steps[..3] + [Event { ..last, stamp: stamp_of("ann") }],
    steps + [Event { ..last, stamp: stamp_of("theo") }],
    steps + [Event { ..last, stamp: Stamp { user_id: "ann", at: now - 1m } }],
  )

  expect rule_against(each("ann", "lena", "pat"), before, Sheet { ..before, events }) == rewritten

  // Nor can it go with its timesheet. If that was submitted, an earlier rule objects first.
  expect rule_against("ann", Sheet { ..before, reviews: Map() }, none) == rewritten
  expect rule_against("ann", before, none) == "a week is submitted whole, by its engineer"
}

test "a project only loses its oldest steps once it has 500" {
  draft = Sheet { ..submitted_sheet(), reviews: Map() }
  events = List.filled_by(each(498, 499, 500), i => Event {
    stamp,
    project_id: "bridge",
    step: :raised(i),
  })

  before = Sheet { ..draft, events }
  var after = copy before
  after.submit(stamp_of("ann"))
  expect after.slice("bridge").events.size == min(events.size + 1, 500)
  expect rule_against("ann", before, after) is none
  expect rule_against("ann", before, Sheet { ..after, events: after.events[1..] }) == rewritten
}

test "a project that has 500 steps can't push out another's" {
  draft = with_bridge(approved_sheet(), :draft)
  flood = List.filled(500, Event { stamp, project_id: "bridge", step: :edited })
  before = Sheet { ..draft, events: draft.slice("tunnel").events + flood }
  after = recorded(with_bridge(before, :submitted), "ann", :submitted)
  expect rule_against("ann", before, Sheet { ..after, events: after.events[1..] }) == rewritten
}

// Returns the rule that stops Pat from raising the firm's threshold, and saving this as Ann's week.
fn rule_against_raising(raised: Sheet) -> Text? {
  key = (on_date("2027-02-22"), Text("ann"))
  var db = sample()
  db.put_sheet(key, approved_sheet())
  broken_rule(db, "pat", changed => {
    changed.thresholds.put(key.0, raised.threshold)
    changed.put_sheet(key, raised)
  })
}

test "a new threshold is in the week's history" {
  silent = Sheet { ..approved_sheet(), threshold: 660 }
  recount = Recount { old_threshold: 600, new_threshold: 660, old_overtime: 120, new_overtime: 60 }
  expect rule_against_raising(recorded(silent, "pat", :threshold_changed(recount))) is none
  for raised in [
    silent,
    recorded(silent, "pat", :threshold_changed(Recount { ..recount, old_threshold: 660 })),
    recorded(silent, "pat", :threshold_changed(Recount { ..recount, old_overtime: 60 })),
  ] {
    expect rule_against_raising(raised) == "a new threshold is in the week's history"
  }

  expect rule_against_raising(recorded(silent, "ann", :threshold_changed(recount))) == rewritten
}

test "a week is submitted whole, by its engineer" {
  rule = "a week is submitted whole, by its engineer"
  unsent = Sheet { ..submitted_sheet(), reviews: Map() }
  expect rule_against("ann", unsent, with_bridge(unsent, :submitted)) == rule

  // A submission can't leave an emptied project waiting, and nothing else can forget one.
  emptied = approved_sheet().without("1-9", stamp)
  expect rule_against("ann", with_bridge(emptied, :draft), with_bridge(emptied, :submitted)) == rule
  var forgotten = copy emptied
  _ = forgotten.reviews.swap_remove("tunnel")
  expect rule_against(each("theo", "pat"), emptied, forgotten) == rule
  expect rule_against("ann", with_bridge(emptied, :draft), with_bridge(forgotten, :draft)) == rule

  var withdrawn = copy emptied
  withdrawn.submit(stamp_of("ann"))
  expect rule_against("ann", emptied, withdrawn) is none
  expect rule_against("ann", emptied, forgotten) == "a history records just what happened"
}

test "a history records just what happened" {
  rule = "a history records just what happened"
  before = submitted_sheet()
  approved = with_bridge(before, :approved(0))
  for after in [
    approved,
    recorded(before, "lena", :approved(0)),
    recorded(approved, "lena", :approved(9)),
    recorded(recorded(approved, "lena", :approved(0)), "lena", :approved(0)),
  ] {
    expect rule_against("lena", before, after) == rule
  }

  expect rule_against("pat", approved_sheet(), Sheet { ..approved_sheet(), is_closed: true })
    == rule

  // So nobody can flush a history with steps that didn't happen.
  flood = List.filled(500, Event { stamp: stamp_of("ann"), project_id: "bridge", step: :edited })
  flushed = Sheet { ..before, events: before.slice("tunnel").events + flood }
  expect rule_against("ann", before, flushed) == rule

  // Nor can two projects' steps change places.
  expect rule_against("ann", before, Sheet { ..before, events: before.events.reversed() }) == rule
}

test "a timesheet is filed under a Monday and its engineer" {
  (date, owner) = each(("2027-02-23", "ann"), ("2027-02-22", "lena"))
  stored = Private(owner, Sheet { threshold: 600 })
  expect broken_rule(sample(), "ann", db => db.sheets.put((on_date(date), "ann"), stored))
    == "a timesheet is filed under a Monday and its engineer"
}

test "each entry has its own id, and a project that exists" {
  (blank, monday) = (Sheet { threshold: 600 }, worked("bridge", 0, 9, 17))
  twins = Sheet { ..blank, entries: [monday, Entry { ..monday, day: 1 }] }
  expect rule_against("ann", blank, twins) == "each entry has its own id"
  expect rule_against("ann", blank, Sheet { ..blank, entries: [worked("dam", 0, 9, 17)] })
    == "each entry's project exists"
}

// ## Amendments

// Ann's week is closed, and has these amendments.
fn with_amendments(amendments: [Sheet]) -> State {
  var db = sample()
  for number, saved in [closed_sheet()] + amendments { db.put_version(anns(number), saved) }
  db
}

fn anns(number: Int) -> VersionId {
  SheetId { week: on_date("2027-02-22"), engineer_id: "ann" }.version(number)
}

// Returns the rule that stops `user_id` from starting, replacing or removing her first amendment.
fn rule_against_amending(user_id: Str, before: Sheet?, after: Sheet?) -> Text? {
  broken_rule(with_amendments(if before is some(saved) { [saved] } else { [] }), user_id, db => {
    if after is some(kept) {
      db.put_version(anns(1), kept)
    } else {
      db.amendments.remove(anns(1).key())
    }
  })
}

fn begun() -> Sheet { closed_sheet().amended("Wrong Monday.") }

// Monday is an hour longer, so the bridge waits for Lena, and the tunnel's higher charge for Theo.
fn submitted_amendment() -> Sheet {
  var amended = amended_until(18)
  amended.submit(stamp)
  amended
}

fn closed_by(user_id: Str, amended: Sheet) -> Sheet {
  filing = Filing { week: on_date("2027-03-01"), position: 0 }
  amendment = amended.amendment.map(it => Amendment { ..it, filing })
  recorded(Sheet { ..amended, is_closed: true, amendment }, user_id, :closed)
}

test "only its engineer starts or discards an amendment" {
  (before, after) = each<(Sheet?, Sheet?)>((none, begun()), (submitted_amendment(), none))
  expect rule_against_amending("ann", before, after) is none
  expect rule_against_amending(each("lena", "pat"), before, after)
    == "only its engineer starts or discards an amendment"
}

test "a closed amendment never changes" {
  expect rule_against_amending("ann", seen_through(amended_until(18)), none)
    == "a closed amendment never changes"
  closed = seen_through(amended_until(18))
  expect rule_against_amending(each("ann", "pat"), closed, Sheet { ..closed, is_closed: false })
    == "a closed amendment never changes"
}

test "an amendment begins as its week was last closed" {
  rule = "an amendment begins as its week was last closed"
  var with_dam = begun()
  with_dam.reviews["dam"] = :approved(0)
  for forged in [
    Sheet { ..begun(), threshold: 60 },
    Sheet { ..begun(), entries: amended_until(18).entries },
    Sheet { ..begun(), is_closed: true },
    Sheet { ..begun(), events: closed_sheet().events },
    Sheet { ..begun(), amendment: none },
    Sheet { ..begun(), amendment: Amendment { reason: "Unpaid.", last_closed: [] } },
    with_bridge(begun(), :approved(60)),
    with_dam,
  ] {
    expect rule_against_amending("ann", none, forged) == rule
  }

  // It can't follow an open week or amendment, or start from any but the latest closed one.
  first = seen_through(amended_until(18))
  second = first.amended("Wrong again.")
  expect broken_rule(with_amendments([first]), "ann", db => db.put_version(anns(2), second)) is none
  expect broken_rule(with_amendments([first]), "ann", db => db.put_version(anns(3), second)) == rule
  expect broken_rule(
    with_amendments([each(first, begun())]),
    "ann",
    db => db.put_version(anns(2), begun()),
  ) == rule
  var still_open = sample()
  still_open.put_version(anns(0), approved_sheet())
  expect broken_rule(still_open, "ann", db => db.put_version(anns(1), begun())) == rule
}

test "an amendment keeps its reason, threshold and start" {
  rule = "an amendment keeps its reason, threshold and start"
  for changed in [
    Sheet { ..begun(), threshold: 660 },
    Sheet { ..begun(), amendment: none },
    Sheet { ..begun(), amendment: Amendment { reason: "Wrong Monday.", last_closed: [] } },
    closed_sheet().amended("Wrong Tuesday."),
  ] {
    expect rule_against_amending(each("ann", "pat"), begun(), changed) == rule
  }

  // Nor can a week become one.
  expect rule_against("ann", approved_sheet(), Sheet {
    ..approved_sheet(),
    amendment: begun().amendment,
  }) == rule
}

test "an amendment with no change isn't submitted or closed" {
  rule = "an amendment with no change isn't submitted or closed"
  expect rule_against_amending("pat", begun(), closed_by("pat", begun())) == rule
  undone = with_bridge(begun(), :draft)
  expect rule_against_amending(
    "ann",
    undone,
    recorded(with_bridge(undone, :submitted), "ann", :submitted),
  ) == rule
}

test "an amendment is corrected, approved and closed under a week's rules" {
  longer = begun().including([worked("bridge", 0, 9, 18)], stamp_of("ann"))
  expect rule_against_amending("ann", begun(), longer) is none
  expect rule_against_amending(each("lena", "pat"), begun(), longer)
    == "only the engineer changes or submits their hours"
  expect rule_against_amending("ann", begun(), Sheet { ..begun(), entries: longer.entries })
    == "an approval ends if its entries change or its charge rises"

  waiting = submitted_amendment()
  approved = recorded(with_bridge(waiting, :approved(0)), "lena", :approved(0))
  expect rule_against_amending("lena", waiting, approved) is none
  expect rule_against_amending(each("ann", "theo", "pat"), waiting, approved)
    == "only its lead or deputy decides on a slice, and never on their own"
  expect rule_against_amending("pat", approved, closed_by("pat", approved))
    == "only payroll closes a week, and only a fully approved one"
  expect rule_against_amending("ann", approved, Sheet { ..approved, events: [] }) == rewritten
}

test "a slice that an amendment leaves alone isn't returned" {
  rule = "a slice that an amendment leaves alone isn't returned"
  for (tuesday_on, refusal) in [("tunnel", some(rule)), ("bridge", none)] {
    var sent = begun().including([worked(tuesday_on, 1, 9, 14)], stamp_of("ann"))
    sent.submit(stamp_of("ann"))
    returned = recorded(with_bridge(sent, :returned("No.")), "lena", :returned("No."))
    expect rule_against_amending("lena", sent, returned) == refusal
  }
}

test "an amendment is paid in the week that it's closed" {
  rule = "an amendment is paid in the week that it's closed"
  var ready = submitted_amendment()
  for id in ["bridge", "tunnel"] { ready.decide(id, :approve, stamp) }
  closed = closed_by("pat", ready)
  filing: Filing? = each(
    none,
    some(Filing { week: on_date("2027-02-22"), position: 0 }),
    some(Filing { week: on_date("2027-03-01"), position: 1 }),
  )

  misfiled = Sheet { ..closed, amendment: closed.amendment.map(it => Amendment { ..it, filing }) }
  expect rule_against_amending("pat", ready, misfiled) == rule
  expect rule_against_amending("pat", ready, Sheet { ..ready, amendment: closed.amendment }) == rule
}

test "an amendment follows its engineer's closed week or amendment" {
  expect broken_rule(
    with_amendments([]),
    "ann",
    db => db.amendments.put(anns(1).key(), Private("lena", begun())),
  ) == "an amendment follows its engineer's closed week or amendment"
}

test "an amendment pays no change without approval, whatever its reviews say" {
  // The bridge's entries have changed, and the tunnel's charge has risen.
  var ready = submitted_amendment()
  for id in ["bridge", "tunnel"] { ready.decide(id, :approve, stamp) }
  expect rule_against_amending("pat", ready, closed_by("pat", ready)) is none
  expect rule_against_amending("lena", ready, closed_by("lena", ready))
    == "only payroll closes a week, and only a fully approved one"
  unasked = each("bridge", "tunnel")
  ready.events.retain(it => it.project_id != unasked)
  expect rule_against_amending("pat", ready, closed_by("pat", ready))
    == "an amendment pays no change without approval"
}
