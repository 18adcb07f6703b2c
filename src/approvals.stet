// The slices that leads approve or return.
import calls { Seen }
import server/backend { Tx, User }
import ./access
import ./account
import ./ids { SliceId }
import ./overtime
import ./projects { ProjectLabel }
import ./review { Reason, Review }
import ./sheet { Sheet, Slice, Verdict }
import ./shift { Shift }
import ./state { State }
import ./timesheet { ShownEntry, ShownEvent }

// What an amendment's slice had when its week was last closed.
pub data LastClosed { shifts: List<Shift>, regular: Int, charge: Int }

// Who returned a slice that has been submitted again, and why.
pub data LastReturn { person: Text, reason: Text }

// All that a decision depends on. The page passes it back, and is refused if any of it has changed.
pub data Submission {
  id: SliceId,
  shifts: List<Shift>,
  regular: Int,
  charge: Int,
  review: Review,
  last_closed: LastClosed?,
  last_return: LastReturn?,
}

pub data ShownSlice {
  submission: Submission,
  engineer: Text,
  project: ProjectLabel,
  entries: List<ShownEntry>,
  last_closed_entries: List<ShownEntry>,
  events: List<ShownEvent>,
  is_closed: Bool,
  may_approve: Bool,
  may_return: Bool,
}

fn Submission.new(db: State, id: SliceId, slice: Slice) -> Submission {
  Submission {
    id,
    shifts: slice.counted.map(it => Shift(id.week, it.entry)),
    regular: slice.regular(),
    charge: slice.charge(),
    review: slice.review,
    last_closed: slice.last_closed.map(counted => LastClosed {
      shifts: counted.map(it => Shift(id.week, it.entry)),
      regular: counted.sum(it => it.regular),
      charge: counted.sum(it => it.overtime),
    }),
    last_return: last_return(db, slice),
  }
}

// A submission replaces the review that had the reason, so this goes by the history.
fn last_return(db: State, slice: Slice) -> LastReturn? {
  if not slice.review.waits_for_lead() { return none }
  decision = try slice.events.last_where(it => it.step is :approved(_) | :returned(_))
  :returned(reason) = decision.step else return none
  LastReturn { person: account.name_of(db, decision.stamp.user_id), reason }
}

// Whether these are all of the slice's hours, and its real charge.
spec fn Submission.is_true_of(self, whole: Sheet) -> Bool {
  entries = whole.entries.filter(it => it.project_id == @id.project_id)
  @shifts.size == entries.size
    and (every i, it in entries { @shifts[i] == Shift(@id.week, it) })
    and @charge == overtime.worked_on(whole.entries, whole.threshold, @id.project_id)
    and @regular + @charge == entries.sum(it => it.minutes)
}

fn shown(db: State, user: User, id: SliceId, slice: Slice) -> ShownSlice {
  claim if succeeds { result.submission.id == id }
  claim if succeeds {
    every whole: Sheet {
      if slice.is_part_of(whole, id.project_id) { result.submission.is_true_of(whole) }
    }
  }

  // The page draws `entries`, but it's `submission` that comes back.
  claim if succeeds {
    result.entries.map(it => it.shift) == result.submission.shifts
      and result.entries.sum(it => it.overtime) == result.submission.charge
  }

  refusal = access.decision_refusal(user, access.project(db, id.project_id), id.engineer_id)
  may_decide = refusal is none and not slice.is_closed
  entries = slice.counted.map(it => ShownEntry(db, id.week, it))
  prove entries.sum(it => it.overtime) == slice.counted.sum(it => it.overtime)
  ShownSlice {
    submission: Submission(db, id, slice),
    engineer: account.name_of(db, id.engineer_id),
    project: projects.label_of(db, id.project_id),
    entries,
    last_closed_entries: (slice.last_closed else []).map(it => ShownEntry(db, id.week, it)),
    events: slice.events.map(event => ShownEvent(db, event)),
    is_closed: slice.is_closed,
    may_approve: may_decide and slice.review.waits_for_lead(),
    may_return: may_decide and slice.review.can_be_returned(),
  }
}

fn newest_shown(db: State, user: User, id: SliceId) -> ShownSlice {
  claim if succeeds { result.submission.id == id }
  claim if succeeds {
    any number in 0..=db.newest(id.sheet()).number {
      result.submission.is_true_of(db.version_at(id.sheet().version(number)))
    }
  }

  shown(db, user, id, access.slice(db, user, id))
}

// The oldest week comes first.
export query waiting(user: User, db: State) -> List<ShownSlice> {
  // However much one engineer submits, they can't make the list too large to send.
  claim if succeeds {
    every engineer_id: Text {
      result.count(it => it.submission.id.engineer_id == engineer_id) <= 10
    }
  }

  ids = first_from_each(access.slices_to_decide(db, user))
  listed = ids.map(id => newest_shown(db, user, id))
  prove every engineer_id: Text {
    listed.count(it => it.submission.id.engineer_id == engineer_id)
      == ids.count(it => it.engineer_id == engineer_id)
  }

  listed
}

const listed_per_engineer = 10

fn first_from_each(ids: [SliceId]) -> List<SliceId> {
  // Nobody's slices are crowded out by someone else's.
  claim every engineer_id: Text {
    own = ids.filter(it => it.engineer_id == engineer_id)
    result.filter(it => it.engineer_id == engineer_id) == own[..min(10, own.size)]
  }

  var listed = List<SliceId>(), counts = Map<Text, Int>()
  for at, id in ids {
    invariant every engineer_id: Text {
      own = ids[..at].filter(it => it.engineer_id == engineer_id)
      (counts.get(engineer_id) else 0) == own.size
        and listed.filter(it => it.engineer_id == engineer_id) == own[..min(10, own.size)]
    }

    earlier = counts.get(id.engineer_id) else 0
    if earlier < listed_per_engineer { listed.push(id) }
    counts[id.engineer_id] = earlier + 1
  }

  listed
}

// It's none for someone who never has anything to approve.
export query waiting_count(user: User, db: State) -> Int? {
  if access.overseen_projects(db, user).is_empty() { return none }
  access.slices_to_decide(db, user).size
}

export query one(user: User, db: State, id: SliceId) -> ShownSlice { newest_shown(db, user, id) }

pub data EarlierSlice { slice: ShownSlice, is_oldest: Bool }

// A slice as it was this many versions before that one. Only the versions that concern the project
// are counted, since a gap would give away an amendment that left it alone.
export query earlier(user: User, db: State, id: SliceId, back: Int) -> EarlierSlice? {
  newest_first = access.slices(db, user, id).reversed()
  slice = try newest_first.get(back)
  EarlierSlice { slice: shown(db, user, id, slice), is_oldest: back == newest_first.size - 1 }
}

export mutation approve(user: User, edit db: State, edit tx: Tx, seen: Seen<Submission>) {
  spec id = seen.value.id

  // A lead approves just the hours and the charge that they were shown.
  claim if succeeds { seen.value.is_true_of((old db).newest_at(id.sheet())) }

  claim if succeeds {
    db.version_at((old db).newest(id.sheet())).reviews.get(id.project_id)
      == Review.approved(seen.value.charge)
  }

  decide(edit db, user, tx.now, seen, :approve)
}

export mutation send_back(
  user: User,
  edit db: State,
  edit tx: Tx,
  seen: Seen<Submission>,
  reason: Reason,
) {
  decide(edit db, user, tx.now, seen, :send_back(reason))
}

fn decide(edit db: State, user: User, now: Moment, seen: Seen<Submission>, verdict: Verdict) {
  id = seen.value.id
  seen.check_unchanged(Submission(db, id, access.slice(db, user, id)))
  access.decide(edit db, user, id, verdict, now)
}
