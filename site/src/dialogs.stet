// Which dialog is open. A form starts from the record that's held here, which may be a new one.
import page
import ./rules/party { Course, Dish, Guest }
import ./sheet

pub type Dialog = guest(Guest) | dish(Dish) | plate(guest_id: Text) | party(is_new: Bool) | file

pub var current: Dialog? = none

pub fn open(dialog: Dialog) { @current = dialog }

pub fn close() { @current = none }

pub fn add_guest() {
  open(:guest(Guest { id: page.uuid(), name: "", arrives: sheet.party.starts() }))
}

pub fn blank_dish(course: Course) -> Dish {
  Dish { id: page.uuid(), name: "", course, servings: 6 }
}
