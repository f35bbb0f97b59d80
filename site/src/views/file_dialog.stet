// Opens a sheet that was saved to a file.
import uploads
import widgets/dialog
import ../dialogs
import ../sheet
import ./fields { Problem }

// A browser has about this much room to keep a sheet in.
const most_bytes = 2_000_000

pub view FileDialog() {
  var problem: Text? = none

  action open_first(files: List<File>) {
    restart if running

    file = files.first() else return
    text = if Files.size(file) > most_bytes { none } else { await Files.read_text(file) }
    opened = sheet.from_text(text else "") else {
      @problem = "That isn't a sheet that this page saved. Yours is unchanged."
      return
    }

    sheet.change_and_say("Opened {opened.title}.", party => party = opened)
    dialogs.close()
  }

  <dialog.Dialog class="form-dialog" aria-label="Open a file" on.close={dialogs.close()}>
    <h2>"Open a saved sheet"</h2>
    <uploads.DropZone class="empty" on.files={open_first(value)}>
      <p>"Drop it here. It will replace “{sheet.party.title}”."</p>
      <uploads.FileButton accept=".json" multiple={false} on.files={open_first(value)}>
        "Choose a file"
      </uploads.FileButton>
    </uploads.DropZone>
    <Problem message={@problem}/>
    <footer><button on.click={dialogs.close()}>"Cancel"</button></footer>
  </dialog.Dialog>
}
