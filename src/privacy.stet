// Proves that these queries' replies, and their refusals, don't depend on hours that their caller
// may not see. Nothing calls this code. A proof can't follow the queries that walk the timesheets,
// so access.tests tests those.
import time { Date }
import server/backend { Now, User }
import ./access { SliceId }
import ./approvals
import ./my_week
import ./sheet { Sheet }
import ./state { SheetKey, State }

type Outcome<T, E> = replied(T) | refused(E)

fn outcome<T, E>(query: fn() -> T fails E) -> Outcome<T, E> {
  :replied(query() catch refusal { return :refused(refusal) })
}

// Nobody else's timesheet makes any difference to the week that an engineer is shown.
pub fn own_week_hides_others(
  edit db: State,
  user: User,
  now: Now,
  date: Date?,
  version: Int?,
  key: SheetKey,
  secret: Sheet,
) -> ProofOnly<Bool> fails nothing {
  claim result

  if key.1 == user.id { return proof_only(true) }
  before = outcome(() => my_week.show(user, db, now, date, version))
  db.put_sheet(key, secret)
  after = outcome(() => my_week.show(user, db, now, date, version))
  proof_only(identical(before, after))
}

// Someone who isn't its lead or in payroll can't even tell whether a slice exists.
pub fn slice_is_hidden_from_others(
  edit db: State,
  user: User,
  id: SliceId,
  key: SheetKey,
  secret: Sheet,
) -> ProofOnly<Bool> fails nothing {
  claim result

  // This doesn't call `access.oversees`, or a mistake there would change the rule too.
  if user.role >= 1 or db.projects.get(id.project_id)?.lead_id == user.id {
    return proof_only(true)
  }

  before = outcome(() => approvals.one(user, db, id))
  db.put_sheet(key, secret)
  after = outcome(() => approvals.one(user, db, id))
  proof_only(identical(before, after))
}

// A lead's queries read hours through `access.slice`, which answers the same for any two timesheets
// that have the same slice.
pub fn slice_hides_the_rest(
  edit db: State,
  user: User,
  id: SliceId,
  first: Sheet,
  second: Sheet,
) -> ProofOnly<Bool> fails nothing {
  claim result

  (first_slice, second_slice) = (first.slice(id.project_id), second.slice(id.project_id))
  db.put_sheet((id.week, id.engineer_id), first)
  before = outcome(() => access.slice(db, user, id))
  db.put_sheet((id.week, id.engineer_id), second)
  after = outcome(() => access.slice(db, user, id))
  proof_only(not identical(first_slice, second_slice) or identical(before, after))
}
