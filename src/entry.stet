// One stretch of work on one project, within one day.

pub const minutes_per_day = 1440

pub type Day = Int where 0 <= it <= 6                      // Monday is 0.
pub type ClockTime = Int where 0 <= it <= minutes_per_day  // minutes since midnight
pub type Length = Int where 1 <= it <= 2 * minutes_per_day
pub type Note = Text where it.char_count() <= 200, "Keep the note to 200 characters."

// `minutes` is the time that really passed. That isn't `stop - start` if the clocks changed.
pub data Entry {
  id: Text,
  project_id: Text,
  day: Day,
  start: ClockTime,
  stop: ClockTime,
  minutes: Length,
  note: Note = "",
} where start < stop

pub fn Entry.ends_before(self, other: Entry) -> Bool {
  claim result == (@day * 1440 + @stop <= other.day * 1440 + other.start)

  @day < other.day or (@day == other.day and @stop <= other.start)
}

pub fn Entry.overlaps(self, other: Entry) -> Bool {
  not @ends_before(other) and not other.ends_before(self)
}

// Whether these are in the order that they were worked, with no minute in two of them.
pub fn are_in_order(entries: [Entry]) -> Bool {
  claim result == every i in 1..entries.size { entries[i - 1].ends_before(entries[i]) }

  for i in 1..entries.size {
    if not entries[i - 1].ends_before(entries[i]) { return false }
  }

  true
}

// No two of these have a minute in common.
pub spec fn are_apart(entries: [Entry]) -> Bool {
  every i, a in entries {
    every j, b in entries {
      i == j or a.day != b.day or a.stop <= b.start or b.stop <= a.start
    }
  }
}

// `are_in_order` only compares neighbors, which is enough.
pub proof fn ordered_are_apart(entries: [Entry]) {
  require are_in_order(entries)
  claim every j in 0..entries.size {
    every i in 0..j { entries[i].ends_before(entries[j]) }
  }

  claim are_apart(entries)
}

pub fn total_minutes(entries: [Entry]) -> Int { entries.sum(entry => entry.minutes) }

const day_names = ["Monday", "Tuesday", "Wednesday", "Thursday", "Friday", "Saturday", "Sunday"]

// As in "from 09:00 to 12:30 on Monday".
pub fn Entry.when(self) -> Text {
  "from {clock(@start)} to {clock(@stop)} on {day_names[@day]}"
}

fn clock(minute: ClockTime) -> Text { "{(minute / 60).zero_pad(2)}:{(minute % 60).zero_pad(2)}" }
