// Finds and saves the versions of a week, which are in two tables.
part of state

pub fn State.put_sheet(edit self, key: SheetKey, take saved: Sheet) {
  claim identical(@sheet_at(key), old saved) and @sheets.differs_only_at(old @sheets, key)

  @sheets.put(key, Private(key.1, saved))
}

pub fn State.put_amendment(edit self, key: VersionKey, take saved: Sheet) {
  claim identical(@amendment_at(key), old saved)
    and @amendments.differs_only_at(old @amendments, key)
  claim @amendments.row(key) is not none

  @amendments.put(key, Private(key.1, saved))
}

pub fn State.newest(self, key: SheetKey) -> VersionKey {
  (key.0, key.1, @amendments.count_under(key))
}

pub fn State.version(self, key: VersionKey) -> Private<Sheet>? {
  if key.2 == 0 { @sheets.get((key.0, key.1)) } else { @amendments.get(key) }
}

pub fn State.put_version(edit self, key: VersionKey, take saved: Sheet) {
  if key.2 == 0 { @put_sheet((key.0, key.1), saved) } else { @put_amendment(key, saved) }
}

// ## For claims, which count a missing sheet as blank

pub spec fn State.sheet_at(self, key: SheetKey) -> Sheet { opened(@sheets.row(key)) }

pub spec fn State.row_at(self, key: VersionKey) -> Private<Sheet>? {
  if key.2 == 0 { @sheets.row((key.0, key.1)) } else { @amendments.row(key) }
}

pub spec fn State.amendment_at(self, key: VersionKey) -> Sheet { opened(@amendments.row(key)) }

pub spec fn State.version_at(self, key: VersionKey) -> Sheet {
  if key.2 == 0 { @sheet_at((key.0, key.1)) } else { @amendment_at(key) }
}

pub spec fn State.newest_at(self, key: SheetKey) -> Sheet { @version_at(@newest(key)) }
