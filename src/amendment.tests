import ./entry { worked }
import ./sheet { Sheet, approved_sheet, stamp }

// The bridge has Monday's 8 hours. The tunnel has Tuesday's 4, of which 2 are overtime.
pub fn closed_sheet() -> Sheet {
  var closed = approved_sheet()
  closed.close(stamp)
  closed
}

// An amendment to that week, in which Monday stops at this hour and not at 17.
pub fn amended_until(hour: Int) -> Sheet {
  closed_sheet().amended("Wrong Monday.").including([worked("bridge", 0, 9, hour)], stamp)
}

// Submits it, has each lead who is asked approve it, and closes it.
pub fn seen_through(take amended: Sheet) -> Sheet {
  amended.submit(stamp)
  for id in amended.project_ids() {
    if amended.review(id).waits_for_lead() { amended.decide(id, :approve, stamp) }
  }

  amended.close(stamp)
  amended
}

test "an amendment begins with the week's entries, approvals and threshold, and no history" {
  (closed, amended) = (closed_sheet(), closed_sheet().amended("Wrong Monday."))
  expect amended.entries == closed.entries and amended.reviews == closed.reviews
  expect amended.threshold == 600 and amended.events.is_empty() and not amended.is_closed
}

test "an amendment doesn't wait for a project that the first release closed a week without" {
  var closed = closed_sheet()
  closed.reviews["dam"] = each(:draft, :returned("Not ours."))
  expect closed.amended("Wrong Monday.") == closed_sheet().amended("Wrong Monday.")
}

test "a charge is compared with the one last closed, though a higher one was once approved" {
  first = seen_through(amended_until(15))
  expect first.charge("tunnel") == 0 and first.review("tunnel") == :approved(120)
  var second = first.amended("Wrong again.").including([worked("bridge", 0, 9, 16)], stamp)
  second.submit(stamp)
  second.decide("bridge", :approve, stamp)
  expect second.charge("tunnel") == 60 and second.review("tunnel") == :raised(120)
  expect second.close(stamp) fails _
}

test "an amendment may remove every hour, and closes once that's submitted" {
  var amended = closed_sheet().amended("On leave.").without("0-9", stamp).without("1-9", stamp)
  expect amended.emptied_ids() == ["bridge", "tunnel"]
  expect amended.close(stamp) fails _
  amended.submit(stamp)
  expect amended.events[2..].map(it => it.step) == [:withdrawn, :withdrawn]
  amended.close(stamp)
  expect amended.amended("Not on leave.").amends_nothing()
}

test "an amendment whose entries read the same can't be submitted or closed" {
  retyped = Entry { ..worked("bridge", 0, 9, 17), id: "new" }
  var amended = each(
    amended_until(17),
    amended_until(18).including([worked("bridge", 0, 9, 17)], stamp),
    amended_until(17).without("0-9", stamp).including([retyped], stamp),
  )

  why = "That amendment changes nothing. Its entries are as they were last closed."
  expect amended.submit(stamp) fails e and e.message == why
  expect amended.close(stamp) fails e and e.message == why
}

test "a new note, length or project is a change" {
  monday = worked("bridge", 0, 9, 17)
  corrected = each(
    Entry { ..monday, note: "Survey" },
    Entry { ..monday, minutes: 420 },
    Entry { ..monday, project_id: "dam" },
  )

  expect seen_through(amended_until(17).including([corrected], stamp)).is_closed
}
