// One engineer's week, or an amendment to it, and what can happen to it. Who may do each thing is
// up to access.stet.
import calls
import server/store
import ./amendment { Amendment }
import ./amendment_rules
import ./entry { Entry }
import ./history { Event, Recount, Stamp }
import ./history_rules
import ./overtime { Counted, Threshold }
import ./review { Effect, Reason, Review }
import ./sheet_rules
import ./sheet_v1 { SheetV1 }

const max_entries = 300

pub type Entries = List<Entry> where entry.are_in_order(it)

// Overtime isn't saved. It's worked out from the entries and the threshold, so it can't go stale.
pub data Sheet {
  threshold: Threshold,
  entries: Entries = [],
  reviews: Map<Text, Review> = Map(),  // for each project that had hours when it was last submitted
  is_closed: Bool = false,
  events: List<Event> = [],
  amendment: Amendment? = none,
}

pub Sheet is store.Row {
  version = 2
  fn upgrade(take old: SheetV1) -> Sheet { old.upgraded() }
}

// ## Reading

// The projects that were worked on, in the order that each was begun.
pub fn Sheet.project_ids(self) -> List<Text> {
  claim every id: Text {
    result.has(id) == any it in @entries { it.project_id == id }
  }

  claim every i, id in result { not result[..i].has(id) }

  var ids = List<Text>()
  for it in @entries {
    if not ids.has(it.project_id) { ids.push(it.project_id) }
  }

  ids
}

// The projects that had hours when the week was last submitted, and now have none. The week waits
// for its engineer to enter those, or to submit without them, unless it's closed or blank.
pub fn Sheet.emptied_ids(self) -> List<Text> {
  claim every id: Text {
    result.has(id)
      == (not @is_closed
        and (@entries.size > 0 or @amendment is not none)
        and @reviews.has(id)
        and not @has_hours_on(id))
  }

  if @is_closed or @is_blank() { return [] }
  @reviews.keys().filter(id => not @has_hours_on(id))
}

// A week with no hours has nothing to submit or close, but an amendment may remove every hour.
pub fn Sheet.is_blank(self) -> Bool { @entries.is_empty() and @amendment is none }

pub fn Sheet.is_open_amendment(self) -> Bool { @amendment is not none and not @is_closed }

pub fn Sheet.amends_nothing(self) -> Bool {
  @amendment is some(it) and amendment.read_the_same(@entries, it.last_closed)
}

pub fn Sheet.has_hours_on(self, project_id: Str) -> Bool {
  @entries.any(it => it.project_id == project_id)
}

pub fn Sheet.entry(self, id: Str) -> Entry? { @entries.first_where(it => it.id == id) }

pub fn Sheet.entries_on(self, project_id: Str) -> List<Entry> {
  // The rules and the code both call this, so only this claim would notice a mistake in it.
  claim every it in @entries { result.has(it) == (it.project_id == project_id) }

  @entries.filter(it => it.project_id == project_id)
}

pub fn Sheet.counted(self) -> List<Counted> { overtime.count(@entries, @threshold) }

pub fn Sheet.charge(self, project_id: Str) -> Int {
  overtime.charge(@entries, @threshold, project_id)
}

fn Sheet.total_overtime(self) -> Int { @counted().sum(it => it.overtime) }

pub fn Sheet.review(self, project_id: Str) -> Review { @reviews.get(project_id) else :draft }

pub fn Sheet.is_fully_approved(self) -> Bool {
  // The rules and the code both call this, so only this claim would notice a mistake in it.
  claim result
    == ((@entries.size > 0 or @amendment is not none)
      and (every it in @entries { @reviews.get(it.project_id) is some(:approved(_)) })
      and every id, _ in @reviews {
        any it in @entries { it.project_id == id }
      })

  not @is_blank()
    and @entries.all(it => @review(it.project_id) is :approved(_))
    and @reviews.all((project_id, _) => @has_hours_on(project_id))
}

// Whether a project's lead may know of this sheet. They see no sign of an amendment that leaves
// their slice's entries, charge and approval alone.
pub fn Sheet.concerns(self, project_id: Str) -> Bool {
  claim if amendment_rules.leaves_alone(self, project_id) { not result }
  claim if @amendment is none { result == (@entries_on(project_id).size > 0) }

  // A lead is never kept from hours that they might have to decide on.
  claim if @has_hours_on(project_id) and not amendment_rules.leaves_alone(self, project_id) {
    result
  }

  last_closed = @amendment?.last_closed else return @has_hours_on(project_id)
  if @entries_on(project_id) != last_closed.filter(it => it.project_id == project_id) {
    return true
  }

  @has_hours_on(project_id)
    and (@charge(project_id) != overtime.charge(last_closed, @threshold, project_id)
      or @review(project_id) is not :approved(_)
      or @events.any(it => it.project_id == project_id))
}

// All that a project's lead may know of a sheet. Only an amendment's has `last_closed`.
pub data Slice {
  counted: List<Counted>,
  review: Review,
  is_closed: Bool,
  events: List<Event>,
  last_closed: List<Counted>?,
}

pub fn Slice.is_open_amendment(self) -> Bool { @last_closed is not none and not @is_closed }
pub fn Slice.regular(self) -> Int { @counted.sum(it => it.regular) }
pub fn Slice.charge(self) -> Int { @counted.sum(it => it.overtime) }

// It has all of the project's entries and no others, and the sheet's own charge and review.
pub spec fn Slice.is_part_of(self, whole: Sheet, project_id: Str) -> Bool {
  entries = whole.entries.filter(it => it.project_id == project_id)
  @counted.map(it => it.entry) == entries
    and @counted.sum(it => it.regular) + @counted.sum(it => it.overtime)
      == entries.sum(it => it.minutes)
    and @counted.sum(it => it.overtime)
      == overtime.worked_on(whole.entries, whole.threshold, project_id)
    and @review == (whole.reviews.get(project_id) else :draft)
    and @is_closed == whole.is_closed
}

pub fn Sheet.slice(self, project_id: Str) -> Slice {
  claim result.is_part_of(self, project_id)
  claim result.counted == overtime.count_on(@entries, @threshold, project_id)
  claim every it in result.counted { it.entry.project_id == project_id }
  claim result.last_closed
    == @amendment.map(it => overtime.count_on(it.last_closed, @threshold, project_id))

  // A threshold's step has the whole week's overtime, so of the week's steps they get only its
  // closing.
  claim every it in result.events {
    it.project_id == project_id or (it.project_id is none and it.step is :closed)
  }

  claim every it in @events {
    if it.project_id == project_id or (it.project_id is none and it.step is :closed) {
      result.events.has(it)
    }
  }

  Slice {
    counted: overtime.count_on(@entries, @threshold, project_id),
    review: @review(project_id),
    is_closed: @is_closed,
    events: @events.filter(it => if it.project_id is some(id) {
      id == project_id
    } else {
      it.step is :closed
    }),
    last_closed: @amendment.map(it => overtime.count_on(it.last_closed, @threshold, project_id)),
  }
}

// ## Correcting

// A new amendment to this closed week or amendment. The first release could close a week with a
// review for a project that had no hours left, and an amendment mustn't wait for that.
pub fn Sheet.amended(self, reason: Reason) -> Sheet {
  claim if @is_closed { amendment_rules.begins_from(self, result) }

  var reviews = copy @reviews
  reviews.retain((project_id, _) => @has_hours_on(project_id))
  Sheet {
    threshold: @threshold,
    entries: @entries,
    reviews,
    amendment: Amendment { reason, last_closed: @entries },
  }
}

pub fn Sheet.check_open(self) {
  if @is_closed { fail closed_week() }
}

pub fn closed_week() -> calls.CallError {
  calls.invalid("Payroll has closed that week, so it can't be changed.")
}

// Each of `added` replaces the entry that has its id, if there is one.
pub fn Sheet.including(self, added: [Entry], stamp: Stamp) -> Sheet {
  spec wanted = @entries.filter(it => not added.any(new => new.id == it.id)) + added

  // No other entry is lost, altered or doubled.
  claim if succeeds {
    is_permutation(result.entries, wanted) and result.threshold == @threshold
  }

  claim if succeeds { sheet_rules.is_correction(self, result) }
  claim if succeeds { history_rules.extends(@events, result.events, stamp) }

  // Nothing is refused but for one of these reasons, and nothing overlaps.
  claim succeeds == (not @is_closed and wanted.size <= 300 and entry.are_apart(wanted))

  @check_open()
  var entries = @entries.filter(it => not added.any(new => new.id == it.id))
  spec kept = entries
  proof entry.ordered_are_apart(@entries)
  for at, new in added {
    invariant identical(entries, kept + added[..at]) and entry.are_apart(entries)

    if entries.first_where(it => it.overlaps(new)) is some(clash) {
      fail calls.invalid("That overlaps your entry {clash.when()}.")
    }

    entries.push(new)
  }

  if entries.size > max_entries {
    fail calls.invalid("A week can't have over {max_entries} entries.")
  }

  entries.sort_by(it => (it.day, it.start))
  prove entry.are_in_order(entries)  // So the test on `Entries` can't panic here.
  @revised(entries, @threshold, stamp)
}

pub fn Sheet.without(self, id: Str, stamp: Stamp) -> Sheet {
  claim fails == @is_closed
  claim if succeeds {
    result.entries == @entries.filter(it => it.id != id) and result.threshold == @threshold
  }

  @revised(@entries.filter(it => it.id != id), @threshold, stamp)
}

// Every change to the entries or the threshold goes through here, which ends the approvals that no
// longer hold, and records a new threshold.
pub fn Sheet.revised(self, entries: Entries, threshold: Threshold, stamp: Stamp) -> Sheet {
  claim fails == @is_closed
  claim if succeeds {
    result.entries == entries and result.threshold == threshold and not result.is_closed
  }

  // An approval stands exactly if the slice's entries are the same and its charge hasn't risen.
  claim if succeeds {
    every id: Text {
      (result.review(id) is :approved(_))
        == (@review(id) is :approved(_)
          and result.entries_on(id) == @entries_on(id)
          and result.charge(id) <= @charge(id))
    }
  }

  // A correction never submits, approves or returns anything.
  claim if succeeds { sheet_rules.is_correction(self, result) }
  claim if succeeds { history_rules.extends(@events, result.events, stamp) }
  claim if succeeds { history_rules.records_threshold(self, result, stamp) }

  @check_open()
  corrected = Sheet { threshold, entries }
  var reviews = Map<Text, Review>(), events = copy @events
  proof history_rules.extends_itself(@events, stamp)
  if threshold != @threshold and not @entries.is_empty() and not entries.is_empty() {
    recount = Recount {
      old_threshold: @threshold,
      new_threshold: threshold,
      old_overtime: @total_overtime(),
      new_overtime: corrected.total_overtime(),
    }

    history.record(edit events, stamp, none, :threshold_changed(recount))
  }

  spec week_steps = history_rules.part(events, none)
  for project_id, previous in @reviews {
    invariant history_rules.extends(@events, events, stamp)
    invariant history_rules.part(events, none) == week_steps
    invariant every id: Text {
      if @reviews.get(id) is some(done) and not _rest.has(id) {
        reviews.get(id) == done.after(effect_on(id, self, corrected))
      } else {
        not reviews.has(id)
      }
    }

    current = previous.after(effect_on(project_id, self, corrected))
    reviews[project_id] = current
    if current == previous { continue }
    step: history.Step = if current is :draft {
      :edited
    } else {
      :raised(corrected.charge(project_id))
    }

    history.record(edit events, stamp, project_id, step)
  }

  Sheet { threshold, entries, reviews, events, amendment: @amendment }
}

fn effect_on(project_id: Str, before: Sheet, after: Sheet) -> Effect {
  if after.entries_on(project_id) != before.entries_on(project_id) { return :entries_changed }
  if after.charge(project_id) > before.charge(project_id) { :charge_rose } else { :harmless }
}

// ## Approving and closing

fn Sheet.check_amends_something(self) {
  if @amends_nothing() {
    fail calls.invalid("That amendment changes nothing. Its entries are as they were last closed.")
  }
}

// Sends the slices that are drafts or were returned to their leads, and withdraws the projects that
// have been emptied.
pub fn Sheet.submit(edit self, stamp: Stamp) {
  claim every id: Text {
    previous = (old self).review(id)
    @review(id) == previous
      or (previous is :draft | :returned(_) and @review(id) is :submitted)
      or (not @reviews.has(id) and not @has_hours_on(id))
  }

  claim identical(self, Sheet { ..old self, reviews: @reviews, events: @events })
  claim succeeds
    == (not @is_closed
      and not @amends_nothing()
      and ((any it in @entries { (old self).review(it.project_id) is :draft | :returned(_) })
        or (old self).emptied_ids().size > 0))
  claim if succeeds { sheet_rules.is_all_sent(self) }
  claim if succeeds { history_rules.extends(old @events, @events, stamp) }

  @check_open()
  @check_amends_something()
  unsent = @project_ids().filter(id => @review(id).waits_for_engineer())
  emptied = @emptied_ids()
  if unsent.is_empty() and emptied.is_empty() {
    fail calls.invalid("There's nothing new to submit for that week.")
  }

  proof history_rules.extends_itself(@events, stamp)
  for done, project_id in unsent {
    invariant every id in unsent[..done] { @review(id) is :submitted }
    invariant every id: Text { not @reviews.has(id) or @has_hours_on(id) or emptied.has(id) }
    invariant history_rules.extends(old @events, @events, stamp)
    invariant every id: Text {
      previous = (old self).review(id)
      @review(id) == previous or (previous is :draft | :returned(_) and @review(id) is :submitted)
    }

    @reviews[project_id] = :submitted
    history.record(edit @events, stamp, project_id, :submitted)
  }

  for done, project_id in emptied {
    invariant every id in emptied[..done] { not @reviews.has(id) }
    invariant every id: Text { not @reviews.has(id) or @has_hours_on(id) or emptied.has(id) }
    invariant every it in @entries { @review(it.project_id) is not :draft | :returned(_) }
    invariant history_rules.extends(old @events, @events, stamp)

    _ = @reviews.swap_remove(project_id)
    history.record(edit @events, stamp, project_id, :withdrawn)
  }
}

pub type Verdict = approve | send_back(reason: Reason)

pub fn Sheet.decide(edit self, project_id: Str, verdict: Verdict, stamp: Stamp) {
  spec previous = (old self).review(project_id)
  claim succeeds
    == (not @is_closed
      and (previous is :submitted | :raised(_)
        or (previous is :approved(_) and verdict is :send_back(_))))
  claim if succeeds and verdict is :send_back(reason) { @review(project_id) == :returned(reason) }
  claim if succeeds { not sheet_rules.submits(old self, self) }
  claim every id: Text { id == project_id or @review(id) == (old self).review(id) }

  @check_open()
  match (@review(project_id), verdict) {
    (:draft | :returned(_), _) => fail calls.invalid("Those hours haven't been submitted yet.")
    (:approved(_), :approve) => fail calls.invalid("Those hours have already been approved.")
    (_, :approve) => {
      charge = @charge(project_id)
      @reviews[project_id] = :approved(charge)
      history.record(edit @events, stamp, project_id, :approved(charge))
    }
    (_, :send_back(reason)) => {
      @reviews[project_id] = :returned(reason)
      history.record(edit @events, stamp, project_id, :returned(reason))
    }
  }
}

pub fn Sheet.close(edit self, stamp: Stamp) {
  claim succeeds
    == (not old @is_closed and (old self).is_fully_approved() and not @amends_nothing())
  claim if succeeds { @is_closed }

  @check_open()
  @check_amends_something()
  if not @is_fully_approved() {
    fail calls.invalid(
      if @amendment is none {
        "A week can't be closed until all of its hours are approved."
      } else {
        "An amendment can't be closed until it's submitted and all of its hours are approved."
      }
    )
  }

  @is_closed = true
  history.record(edit @events, stamp, none, :closed)
}
