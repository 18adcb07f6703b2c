// Where one slice of a timesheet stands with its lead.
import fields

pub type Reason = Text
  where not it.is_blank() and it.char_count() <= 500, "Say what's wrong, in up to 500 characters."

pub type Review =
  | draft
  | submitted
  | approved(charge: Int)
  | raised(approved_charge: Int)  // It was approved, and then its charge rose.
  | returned(reason: Reason)

pub Review is fields.Fields

pub fn Review.waits_for_engineer(self) -> Bool { self is :draft | :returned(_) }
pub fn Review.waits_for_lead(self) -> Bool { self is :submitted | :raised(_) }

// A lead can take back an approval by returning the slice.
pub fn Review.can_be_returned(self) -> Bool { not @waits_for_engineer() }

// What a correction to a timesheet did to one of its slices.
pub type Effect = entries_changed | charge_rose | harmless

pub fn Review.after(self, effect: Effect) -> Review {
  match (self, effect) {
    (:returned(_), _) => self  // The reason stays in view while the engineer sees to it.
    (_, :entries_changed) => :draft
    (:approved(charge), :charge_rose) => :raised(charge)
    else => self
  }
}
