// What picks out a timesheet, one of its versions or one of its slices. The store's keys are
// tuples, since it can only walk or count by a tuple's first parts, so this converts them too.
import fields
import time { Date }
import ./state { SheetKey, VersionKey }

// One engineer's week, with any amendments to it. `week` is its Monday.
pub data SheetId { week: Date, engineer_id: Text }

// A timesheet's first version is the week itself, and its amendments follow from 1, with no gap.
// Only the newest version can be open.
pub data VersionId { sheet: SheetId, number: Int }

pub const week_itself = 0

pub data SliceId { week: Date, engineer_id: Text, project_id: Text }
pub SliceId is fields.Fields

pub fn SheetId.version(self, number: Int) -> VersionId { VersionId { sheet: self, number } }

pub fn SheetId.slice(take self, project_id: Str) -> SliceId {
  SheetId { week, engineer_id } = take self
  SliceId { week, engineer_id, project_id }
}

pub fn VersionId.is_week_itself(self) -> Bool { @number == week_itself }
pub fn VersionId.previous(self) -> VersionId { @sheet.version(@number - 1) }
pub fn VersionId.next(self) -> VersionId { @sheet.version(@number + 1) }

pub fn SliceId.sheet(self) -> SheetId { SheetId { week: @week, engineer_id: @engineer_id } }

// ## The store's keys

pub fn SheetId.new(take key: SheetKey) -> SheetId {
  (week, engineer_id) = take key
  SheetId { week, engineer_id }
}

pub fn VersionId.new(take key: VersionKey) -> VersionId {
  (week, engineer_id, number) = take key
  VersionId { sheet: SheetId { week, engineer_id }, number }
}

pub fn SheetId.key(self) -> SheetKey { (@week, @engineer_id) }
pub fn VersionId.key(self) -> VersionKey { (@sheet.week, @sheet.engineer_id, @number) }

// The rules, the claims and the code all call these, so only this would notice a mistake in one.
pub proof fn ids_keep_their_parts(week: Date, engineer_id: Text, project_id: Text, number: Size) {
  spec sheet = SheetId { week, engineer_id }
  spec version = VersionId { sheet, number }
  spec slice = SliceId { week, engineer_id, project_id }
  claim sheet.key() == (week, engineer_id) and SheetId((week, engineer_id)) == sheet
  claim version.key() == (week, engineer_id, number)
    and VersionId((week, engineer_id, number)) == version
  claim sheet.version(number) == version and version.is_week_itself() == (number == 0)
  claim version.previous().sheet == sheet and version.previous().number == number - 1
  claim version.next().sheet == sheet and version.next().number == number + 1
  claim sheet.slice(project_id) == slice and slice.sheet() == sheet
}
