import widgets/dialog
import widgets/shortcuts
import widgets/toasts
import widgets/tooltips
import ./dialogs
import ./rules/avoidance { is_settled }
import ./rules/example { example_party }
import ./rules/party { Party }
import ./sheet
import ./views/dining_table { DiningTable }
import ./views/dish_form { DishForm }
import ./views/file_dialog { FileDialog }
import ./views/guest_form { GuestForm }
import ./views/party_form { PartyForm }
import ./views/plate_dialog { PlateDialog }
import ./views/sections { Sections }
import ./views/top_bar { TopBar }
import ./views/unclear_notices { UnclearNotices }

// No guest is saved with wording that the host has yet to keep or remove. The only other guests are
// those of the example, and of a sheet that was saved earlier.
claim before sheet.save_guest(guest) { is_settled(guest.needs) }
claim never uses Party.put_guest except [sheet.save_guest, sheet.from_text, example_party]

type Shortcut = undo | redo

const commands = [
  shortcuts.Command { id: Shortcut.undo, label: "Undo", keys: "mod+z" },
  shortcuts.Command { id: Shortcut.redo, label: "Redo", keys: "mod+shift+z" },
]

view Page() {
  var listener = shortcuts.Listener()

  <main
    class="flow"
    on.keydown={match @listener.press(event, commands) {
      some(:undo) => sheet.step_back()
      some(:redo) => sheet.step_forward()
      none => {}
    }}
  >
    <TopBar/>
    if sheet.is_unreadable {
      <p class="alert warning">
        "The sheet in this browser couldn't be read, so this is the example."
      </p>
    }
    <UnclearNotices/>
    <DiningTable/>
    <Sections/>
    <p class="muted small-print">
      "This goes by the ingredients on the sheet, and can't know about traces or shared pans. "
      "For a serious allergy, ask the cook. Your sheet is kept in this browser only."
    </p>
    <OpenDialog/>
    <dialog.ConfirmDialog/>
    <toasts.ToastList/>
    <tooltips.Tooltips/>
  </main>
}

view OpenDialog() {
  current = dialogs.current else return

  match current {
    :guest(guest) => <GuestForm key={guest.id} guest={guest}/>
    :party(is_new) => <PartyForm is_new={is_new}/>
    :file => <FileDialog/>
    :plate(id) => <PlateDialog guest_id={id}/>
    :dish(dish) => <DishForm key={dish.id} dish={dish}/>
  }
}
