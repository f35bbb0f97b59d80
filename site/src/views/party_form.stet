// The potluck's name and serving times, for this sheet or for a new one.
import unicode
import ../dialogs
import ../rules/clock_time { Time }
import ../rules/party { Course, Party }
import ../sheet
import ./fields { Problem, TimeField, out_of_date }
import ./form_dialog { FormDialog }

pub view PartyForm(is_new: Bool) {
  var opened = if is_new { Party("") } else { sheet.party }
  var title = @opened.title
  var times = serving_times(@opened)
  var problem: Text? = none

  fn save() {
    name = unicode.trim(@title)
    if name.is_empty() {
      @problem = "Give the potluck a name."
      return
    }

    newest = sheet.newest()
    is_as_opened = newest.title == @opened.title and serving_times(newest) == serving_times(@opened)
    if not is_new and not is_as_opened {
      @problem = out_of_date(@opened.title)
      return
    }

    sheet.change(party => {
      if is_new { party = Party(name) } else { party.title = name }
      for i, course in Course.all { party.serve_at(course, @times[i]) }
    })

    dialogs.close()
  }

  <FormDialog
    label="Potluck"
    is_changed={@title != @opened.title or @times != serving_times(@opened)}
  >
    <form on.submit={save()}>
      <h2>
        if is_new { "Start a new potluck" } else { "Name and serving times" }
      </h2>
      <label>
        "Name" <input autofocus autocomplete="off" placeholder="Sunday lunch" value={edit @title}/>
      </label>
      <div class="field-row">
        for i, course in Course.all key i {
          <TimeField label="{course.title} at" chosen={edit @times[i]}/>
        }
      </div>
      <p class="muted">
        "Guests eat a course when it's served, or on arriving if that's later. A dish counts only if its cook is there by then."
      </p>
      if is_new and not sheet.is_example {
        <p class="alert warning">
          "This replaces “{sheet.party.title}”. To keep that, first save it to a file from the More menu."
        </p>
      }
      <Problem message={@problem}/>
      <footer>
        <button type="button" on.click={dialogs.close()}>"Cancel"</button>
        <button class="primary">
          if is_new { "Start" } else { "Save" }
        </button>
      </footer>
    </form>
  </FormDialog>
}

fn serving_times(party: Party) -> List<Time> { Course.all.map(course => party.served_at(course)) }
