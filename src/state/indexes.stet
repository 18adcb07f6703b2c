// How weeks and amendments are found by something other than their keys.
part of state

pub data SheetIndexes {
  open: store.Index<Text>,     // the engineer, if the week has hours and isn't closed
  project: store.Index<Text>,  // each project that was worked on
  waiting: store.Index<Text>,  // each project whose slice waits for its lead
}

pub SheetIndexes is store.Indexes<SheetKey, Private<Sheet>> {
  fn add_keys(edit self, key: SheetKey, stored: Private<Sheet>) {
    (_, engineer_id) = key
    saved = stored.read_for_index(@open)
    if not saved.is_closed and not saved.entries.is_empty() { @open.add(engineer_id) }
    for project_id in saved.project_ids() {
      @project.add(project_id)
      if saved.review(project_id).waits_for_lead() { @waiting.add(project_id) }
    }
  }
}

pub data AmendmentIndexes {
  open: store.Index<Text>,     // the engineer, if it isn't closed
  project: store.Index<Text>,  // each project that was worked on
  waiting: store.Index<Text>,  // each project whose slice waits for its lead
  filed: store.Index<Date>,    // the week during which it was closed
}

pub AmendmentIndexes is store.Indexes<VersionKey, Private<Sheet>> {
  fn add_keys(edit self, key: VersionKey, stored: Private<Sheet>) {
    (_, engineer_id, _) = key
    saved = stored.read_for_index(@open)
    if not saved.is_closed { @open.add(engineer_id) }
    if saved.amendment?.filing is some(filing) { @filed.add(filing.week) }
    for project_id in saved.project_ids() {
      @project.add(project_id)
      if saved.review(project_id).waits_for_lead() { @waiting.add(project_id) }
    }
  }
}
