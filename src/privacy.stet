// Proves that these queries' replies, and their refusals, don't depend on hours that their caller
// may not see. Nothing calls this code. A proof can't follow the queries that walk the timesheets,
// so access.tests tests those.
import time { Date }
import server/backend { Now, User }
import ./access
import ./amendment { Amendment }
import ./amendment_rules
import ./approvals
import ./ids { SliceId, VersionId }
import ./my_week
import ./night
import ./review { Reason }
import ./sheet { Sheet }
import ./state { State }

type Outcome<T, E> = replied(T) | refused(E)

fn outcome<T, E>(query: fn() -> T fails E) -> Outcome<T, E> {
  :replied(query() catch refusal { return :refused(refusal) })
}

// Nobody else's timesheet or amendment makes any difference to the week that an engineer is shown.
pub fn own_week_hides_others(
  edit db: State,
  user: User,
  now: Now,
  date: Date?,
  version: Int?,
  other: VersionId,
  secret: Sheet,
) -> ProofOnly<Bool> fails nothing {
  claim result

  if other.sheet.engineer_id == user.id { return proof_only(true) }
  before = outcome(() => my_week.show(user, db, now, date, version))
  db.put_version(other, secret)
  prove every week: Date {
    db.newest(access.own_id(user, week)) == (old db).newest(access.own_id(user, week))
  }

  after = outcome(() => my_week.show(user, db, now, date, version))
  proof_only(identical(before, after))
}

// Nor to the night shifts that they're warned of, which are read from three weeks.
pub fn own_halves_hide_others(
  edit db: State,
  user: User,
  now: Now,
  date: Date?,
  other: VersionId,
  secret: Sheet,
) -> ProofOnly<Bool> fails nothing {
  claim result

  if other.sheet.engineer_id == user.id { return proof_only(true) }
  before = outcome(() => night.halves(user, db, now, date))
  db.put_version(other, secret)
  prove every week: Date {
    db.newest(access.own_id(user, week)) == (old db).newest(access.own_id(user, week))
  }

  after = outcome(() => night.halves(user, db, now, date))
  proof_only(identical(before, after))
}

// Someone who isn't its lead, its deputy or in payroll can't even tell whether a slice exists.
pub fn slice_is_hidden_from_others(
  edit db: State,
  user: User,
  id: SliceId,
  other: VersionId,
  secret: Sheet,
) -> ProofOnly<Bool> fails nothing {
  claim result

  // This doesn't call `access.oversees`, or a mistake there would change the rule too.
  project = db.projects.get(id.project_id)
  if user.role >= 1 or project?.lead_id == user.id or project?.deputy_id == user.id {
    return proof_only(true)
  }

  before = outcome(() => approvals.one(user, db, id))
  db.put_version(other, secret)
  after = outcome(() => approvals.one(user, db, id))
  proof_only(identical(before, after))
}

// A deputy reads just what the lead does from each version of a week.
pub fn deputy_reads_what_the_lead_does(
  db: State,
  deputy: User,
  lead: User,
  id: SliceId,
  number: Int,
) -> ProofOnly<Bool> fails nothing {
  claim result

  project = db.projects.get(id.project_id)
  if project?.lead_id != lead.id or project?.deputy_id != deputy.id { return proof_only(true) }
  for_lead = outcome(() => access.slice_in(db, lead, id, number))
  for_deputy = outcome(() => access.slice_in(db, deputy, id, number))
  proof_only(identical(for_deputy, for_lead))
}

// A lead's queries read hours through `access.slice_in`, which answers the same for any two weeks
// that have the same slice. So it does for two amendments, if both concern the lead.
pub fn slice_hides_the_rest(
  edit db: State,
  user: User,
  id: SliceId,
  number: Int,
  first: Sheet,
  second: Sheet,
) -> ProofOnly<Bool> fails nothing {
  claim result

  if first.amendment is not none
      and first.concerns(id.project_id) != second.concerns(id.project_id) {
    return proof_only(true)
  }

  (first_slice, second_slice) = (first.slice(id.project_id), second.slice(id.project_id))
  prove if identical(first_slice, second_slice) {
    first.concerns(id.project_id) == second.concerns(id.project_id)
  }

  db.put_version(id.sheet().version(number), first)
  before = outcome(() => access.slice_in(db, user, id, number))
  db.put_version(id.sheet().version(number), second)
  after = outcome(() => access.slice_in(db, user, id, number))
  proof_only(not identical(first_slice, second_slice) or identical(before, after))
}

// It answers for an amendment that leaves a slice alone just as it does if there's no amendment.
pub fn amendment_is_hidden_if_it_leaves_a_slice_alone(
  edit db: State,
  user: User,
  id: SliceId,
  number: Int,
  secret: Sheet,
) -> ProofOnly<Bool> fails nothing {
  claim result

  version = id.sheet().version(number)
  if db.version(version) is not none or not amendment_rules.leaves_alone(secret, id.project_id) {
    return proof_only(true)
  }

  before = outcome(() => access.slice_in(db, user, id, number))
  db.put_version(version, secret)
  after = outcome(() => access.slice_in(db, user, id, number))
  proof_only(identical(before, after))
}

// Nor does an amendment's reason make any difference to it.
pub proof fn slice_hides_the_reason(amended: Sheet, reason: Reason, project_id: Text) {
  spec reworded = Sheet {
    ..amended,
    amendment: amended.amendment.map(it => Amendment { ..it, reason }),
  }

  claim identical(reworded.slice(project_id), amended.slice(project_id))
  claim reworded.concerns(project_id) == amended.concerns(project_id)
}
