// What an engineer is told before they change one half of a night shift.
import locale
import ../../src/night { Night }
import ../../src/shift { Shift }
import ./wording { weekday }

// What to say before this entry is edited or deleted, if it's half of a night shift.
pub fn night_warning(nights: [Night], entry: Shift) -> Text? {
  others = nights.filter_map(it => {
    if it.evening == entry {
      some(it.morning)
    } else if it.morning == entry {
      some(it.evening)
    } else {
      none
    }
  })

  "This entry is half of a night shift. {try halves_stay(others)}"
}

// As in "The other half, Monday, Feb 22 from 10:00 PM to midnight, stays as it is."
pub fn halves_stay(halves: [Shift]) -> Text? {
  names = halves.map(it => {
    stop = if it.ends_next_day { "midnight" } else { locale.time(it.stop) }
    "{weekday(it.date)}, {locale.date(it.date, :month_and_day)} from {locale.time(it.start)} to {stop}"
  })

  match names {
    [] => none
    [only] => "The other half, {only}, stays as it is."
    else => "The other halves, {locale.list(names)}, stay as they are."
  }
}
