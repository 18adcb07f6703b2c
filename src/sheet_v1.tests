import ./entry { worked }
import ./sheet { approved_sheet, stamp }

fn upgrade(saved: Sheet) -> Sheet {
  Sheet { threshold, entries, reviews, is_closed, events, .. } = saved
  SheetV1 { threshold, entries, reviews, is_closed, events }.upgraded()
}

// As the first version did, this leaves an emptied project's review, and records no withdrawal.
fn submit_as_before(edit saved: Sheet) {
  for project_id in saved.project_ids() {
    if not saved.review(project_id).waits_for_engineer() { continue }
    saved.reviews[project_id] = :submitted
    saved.events.push(Event { stamp, project_id, step: :submitted })
  }
}

fn without_tunnel(was_returned: Bool) -> Sheet {
  var saved = approved_sheet()
  if was_returned { saved.decide("tunnel", :send_back("Not ours."), stamp) }
  saved.without("1-9", stamp)
}

test "a saved week waits for a project that has been emptied since it was submitted" {
  saved = without_tunnel(each(false, true))
  expect upgrade(saved) == saved and upgrade(saved).emptied_ids() == ["tunnel"]

  // It also waits if its history no longer says when that was.
  expect upgrade(Sheet { ..saved, events: [] }).emptied_ids() == ["tunnel"]
}

test "a saved week doesn't wait for a project that it was last submitted without" {
  var saved = without_tunnel(each(false, true)).including([worked("bridge", 0, 9, 18)], stamp)
  submit_as_before(edit saved)
  saved.decide("bridge", :approve, stamp)
  expect upgrade(saved).is_fully_approved() and upgrade(saved).events == saved.events
}

test "a closed week is left as it was saved, and waits for nothing" {
  var saved = without_tunnel(false).including([worked("bridge", 0, 9, 18)], stamp)
  submit_as_before(edit saved)
  saved.is_closed = true
  expect upgrade(saved) == saved and upgrade(saved).emptied_ids().is_empty()
}

type Site = bridge | tunnel | dam
type Move = work(Site) | erase(Site) | submit | approve(Site) | send_back(Site)

test "whatever was done before, a week keeps the reviews of just what it last submitted" (
  moves: List<Move>,
) {
  var saved = approved_sheet(), submitted = Set.of(saved.project_ids())
  for move in moves {
    match move {
      :work(site) => saved = saved.including([worked(site.name, Int(site), 9, 12)], stamp)
      :erase(site) => saved = saved.without("{Int(site)}-9", stamp)
      :submit => if saved.project_ids().any(id => saved.review(id).waits_for_engineer()) {
        submit_as_before(edit saved)
        submitted = Set.of(saved.project_ids())
      }
      :approve(site) => saved.decide(site.name, :approve, stamp) catch _ {}
      :send_back(site) => saved.decide(site.name, :send_back("No."), stamp) catch _ {}
    }

    expect Set.of(upgrade(saved).reviews.keys()) == submitted
  }
}
