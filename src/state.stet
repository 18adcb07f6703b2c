// What the server saves. Rows are held in memory, and each change is synced to a log on disk before
// the reply is sent.
part state/indexes, state/versions
part state/rules/changes, state/rules/closing, state/rules/firm, state/rules/hours
part state/rules/reviews, state/rules/amendments, state/rules/history

import time { Date }
import server/members
import server/private_rows { Private }
import server/saved_state
import server/store
import ./amendment { Filing }
import ./amendment_rules
import ./calendar
import ./entry_rules
import ./firm
import ./history { Stamp }
import ./history_order
import ./history_rules
import ./ids { SheetId, VersionId }
import ./overtime { Threshold }
import ./roles { Role }
import ./sheet { Sheet }
import ./sheet_rules

// A form shows the message that follows each `where`.
pub type UserName = Text
  where not it.is_blank() and it.char_count() <= 100, "Enter a name of up to 100 characters."

pub type ProjectCode = Text
  where not it.is_blank() and it.char_count() <= 12, "Enter a code of up to 12 characters."

pub type ProjectName = Text
  where not it.is_blank() and it.char_count() <= 60, "Enter a name of up to 60 characters."

// One of the palette's chart colors.
pub const color_count = 8
pub type Color = Int where 1 <= it <= color_count

pub data Project {
  code: ProjectCode,
  name: ProjectName,
  lead_id: Text,
  color: Color,
  is_archived: Bool = false,
  deputy_id: Text? = none,
}

// How a `SheetId` and an amendment's `VersionId` are saved.
pub type SheetKey = (Date, Text)
pub type VersionKey = (Date, Text, Int)

pub const usual_threshold: Threshold = 40 * 60

pub type State {
  // By user id. Show these to others, and not email addresses.
  pub names: store.Table<Text, UserName> = store.Table(),
  pub projects: store.Table<Text, Project> = store.Table(),  // by id
  pub sheets: store.Table<SheetKey, Private<Sheet>, store.InMemory, SheetIndexes> = store.Table(),
  pub amendments: store.Table<VersionKey, Private<Sheet>, store.InMemory, AmendmentIndexes> =
    store.Table(),
  pub thresholds: store.Table<Date, Threshold> = store.Table(),  // by the first week that has each
  pub time_zone: Text = "UTC",
}

pub State is store.Tables

pub const database = saved_state.Database<State>.new()

// Users sign in with an email address that they've shown is theirs. Their session is in a cookie.
pub const store_options: saved_state.Options = saved_state.Options {
  members: members.Options {
    token_transport: :cookie,
    names: :confirmed_emails,
    top_role: Role.admin.rank(),  // An admin who leaves can then be removed by another.
  },
}

pub State is saved_state.Stored {
  keeps_members = true
  keeps_jobs = true
  staff_role = Role.payroll.rank()  // The lowest rank for an export that takes `Staff`.

  // This runs after every change, whichever mutation made it. If a rule is broken, nothing is
  // saved, and the log names the first that was. Each subject has a file in state/rules/.
  fn rules(before: State, after: State, edit tx: saved_state.Tx) {
    // A new table won't compile until it's listed here, so that it isn't left without rules.
    State { names: _, projects: _, sheets: _, amendments: _, thresholds: _, time_zone: _ } = after

    // It's proved that no request can break these. A function passes its helpers' `proved require`
    // lines on to its callers only if it has one of its own (stet doc 18.2), hence the first.
    proved require true
    proved_closing_rules(before, after, edit tx)
    proved_firm_rules(before, after, edit tx)
    proved_hours_rules(before, after, edit tx)
    proved_review_rules(before, after, edit tx)
    proved_amendment_rules(before, after, edit tx)
    proved_history_rules(before, after, edit tx)

    // These are only checked.
    checked_firm_rules(before, after, edit tx)
    checked_hours_rules(before, after, edit tx)
    checked_history_rules(before, after, edit tx)
  }

  // These are only checked too, after every change and on all the rows when a new release starts.
  fn invariants(before: State, after: State, edit checks: saved_state.Checks) {
    hours_invariants(before, after, edit checks)
    firm_invariants(before, after, edit checks)
    amendment_invariants(before, after, edit checks)
  }
}
