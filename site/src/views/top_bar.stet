import icons { Icon }
import ../dialogs
import ../sheet
import ./sheet_menu { SheetMenu }

pub view TopBar() {
  <header>
    <div class="titles">
      <p class="eyebrow"><img src="/icon.svg" alt=""/>"Potluck Without Gaps"</p>
      <h1>
        {sheet.party.title} if sheet.is_example { " " <span class="badge">"Example"</span> }
      </h1>
    </div>
    <div class="tools">
      <button
        class="ghost icon"
        aria-label="Undo"
        data-tip="Undo"
        disabled={not sheet.can_undo}
        on.click={sheet.step_back()}
      >
        <Icon name={icons.undo_2}/>
      </button>
      <button
        class="ghost icon"
        aria-label="Redo"
        data-tip="Redo"
        disabled={not sheet.can_redo}
        on.click={sheet.step_forward()}
      >
        <Icon name={icons.redo_2}/>
      </button>
      <SheetMenu/>
      <button on.click={dialogs.open(:party(is_new: true))}>"New potluck"</button>
      <button class="primary" on.click={dialogs.add_guest()}>
        <Icon name={icons.user_plus}/>"Add a guest"
      </button>
    </div>
  </header>
}
