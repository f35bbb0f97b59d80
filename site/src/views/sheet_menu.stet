// What can be done with the sheet as a whole.
import browser
import icons { Icon }
import json
import widgets/dialog
import widgets/menus
import ../dialogs
import ../rules/example { example_party }
import ../sheet

pub view SheetMenu() {
  <menus.Menu class="ghost icon" aria-label="More">
    view label() { <Icon name={icons.ellipsis}/> }
    <menus.MenuItem on.click={dialogs.open(:party(is_new: false))}>
      "Name, times and limits…"
    </menus.MenuItem>
    <menus.MenuItem on.click={download()}>"Save to a file"</menus.MenuItem>
    <menus.MenuItem on.click={dialogs.open(:file)}>"Open a file…"</menus.MenuItem>
    <menus.MenuItem on.click={show_example()}>"Show the example"</menus.MenuItem>
  </menus.Menu>
}

fn download() {
  Files.download(File([json.encode(sheet.party)], "{sheet.party.title}.json"))
}

action show_example() {
  skip if running

  question = "Replace “{sheet.party.title}” with the example?"
  if await dialog.confirm(question, accept: "Replace", is_destructive: true) {
    sheet.change(party => party = example_party())
  }
}
