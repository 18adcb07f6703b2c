// Finds and saves a timesheet's versions. The week itself is in one table, and its amendments are
// in another.
part of state

pub fn State.version_count(self, id: SheetId) -> Int { @amendments.count_under(id.key()) + 1 }

pub fn State.newest(self, id: SheetId) -> VersionId { id.version(@version_count(id) - 1) }

pub fn State.version(self, id: VersionId) -> Private<Sheet>? {
  if id.is_week_itself() { @sheets.get(id.sheet.key()) } else { @amendments.get(id.key()) }
}

pub fn State.put_version(edit self, id: VersionId, take saved: Sheet) {
  if id.is_week_itself() {
    @put_sheet(id.sheet.key(), saved)
  } else {
    @put_amendment(id.key(), saved)
  }
}

pub fn State.put_sheet(edit self, key: SheetKey, take saved: Sheet) {
  claim identical(@sheet_at(key), old saved) and @sheets.differs_only_at(old @sheets, key)

  (_, engineer_id) = key
  @sheets.put(key, Private(engineer_id, saved))
}

pub fn State.put_amendment(edit self, key: VersionKey, take saved: Sheet) {
  claim identical(@amendment_at(key), old saved)
    and @amendments.differs_only_at(old @amendments, key)
  claim @amendments.row(key) is not none

  (_, engineer_id, _) = key
  @amendments.put(key, Private(engineer_id, saved))
}

// ## For claims, which count a missing sheet as blank

pub spec fn State.sheet_at(self, key: SheetKey) -> Sheet { opened(@sheets.row(key)) }

pub spec fn State.amendment_at(self, key: VersionKey) -> Sheet { opened(@amendments.row(key)) }

pub spec fn State.row_at(self, id: VersionId) -> Private<Sheet>? {
  if id.is_week_itself() { @sheets.row(id.sheet.key()) } else { @amendments.row(id.key()) }
}

pub spec fn State.version_at(self, id: VersionId) -> Sheet {
  if id.is_week_itself() { @sheet_at(id.sheet.key()) } else { @amendment_at(id.key()) }
}

pub spec fn State.newest_at(self, id: SheetId) -> Sheet { @version_at(@newest(id)) }
