// The open sheet, which is kept in the browser, and what follows from it.
import json
import storage
import extra/undo
import widgets/toasts
import ./rules/example { example_party }
import ./rules/gaps { find_asks }
import ./rules/meal { lay_out }
import ./rules/older_sheets { brought_up_to_date, is_copy_of_example }
import ./rules/party { Guest, Party }

var history = undo.History<Party>.new(max_steps: 100)

live store =
  storage.slot("party", example_party(), from_text: from_text, on.outside_change: forget_history())

pub live party = @store.value
pub live spread = lay_out(@party)
pub live asks = find_asks(@party, @spread.plans)
pub live is_example = is_copy_of_example(@party)
pub live is_unreadable = @store.is_unreadable
pub live can_undo = @history.can_undo()
pub live can_redo = @history.can_redo()

// Reads a sheet that was saved in the browser or to a file.
pub fn from_text(text: Str) -> Party? { brought_up_to_date(try json.try_decode<Party>(text)) }

// Makes a change as one step of the history.
pub fn change<E>(make_change: fn(edit Party) fails E) fails E {
  var changed = newest()
  @history.change(edit changed, make_change)
  save(changed)
}

pub fn save_guest(guest: Guest) { change(party => party.put_guest(guest)) }

pub fn step_back() {
  var changed = newest()
  if @history.undo(edit changed) { save(changed) }
}

pub fn step_forward() {
  var changed = newest()
  if @history.redo(edit changed) { save(changed) }
}

// If nothing changes, the history takes no step, and Undo would take back an earlier one.
pub fn change_and_say<E>(news: Text, make_change: fn(edit Party) fails E) fails E {
  before = newest()
  change(make_change)
  if @party == before { toasts.show(news) } else { offer_undo(news) }
}

action offer_undo(news: Text) {
  restart if running

  if await toasts.show_with_button(news, "Undo that") { step_back() }
}

// Takes in anything that another tab has only just saved.
pub fn catch_up() { @store.read_again() }

pub fn newest() -> Party {
  catch_up()
  @party
}

fn save(changed: Party) {
  @store.set(changed)

  // An offer that was left standing would undo this change, and not the one that it names.
  offer_undo.stop()
}

// Undo would otherwise erase what another tab has saved.
fn forget_history() {
  @history.clear()
  offer_undo.stop()
}
