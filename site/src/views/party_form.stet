// The potluck's name, serving times and limits, for this sheet or for a new one.
import unicode
import ../dialogs
import ../rules/clock_time { Time }
import ../rules/party { Course, Party, Servings }
import ../sheet
import ./fields {
  LimitField, Problem, TimeField, limit_text, out_of_date, problem_with_limit, read_limit,
}
import ./form_dialog { FormDialog }

// What the form's fields hold.
data Settings {
  title: Text,
  times: List<Time>,
  host_limit: Text,
  smallest_dish: Text,
  largest_dish: Text,
}

fn settings_of(party: Party) -> Settings {
  Settings {
    title: party.title,
    times: Course.all.map(course => party.served_at(course)),
    host_limit: limit_text(party.host_limit),
    smallest_dish: "{party.smallest_dish}",
    largest_dish: "{party.largest_dish}",
  }
}

pub view PartyForm(is_new: Bool) {
  var opened = settings_of(if is_new { Party("") } else { sheet.party })
  var draft = @opened
  var problem: Text? = none

  fn save() {
    name = unicode.trim(@draft.title)
    if name.is_empty() {
      @problem = "Give the potluck a name."
      return
    }

    smallest_dish = read_servings(@draft.smallest_dish) else {
      @problem = "The smallest dish is a whole number of servings from 1 to 999."
      return
    }

    largest_dish = read_servings(@draft.largest_dish) else {
      @problem = "The largest dish is a whole number of servings from 1 to 999."
      return
    }

    @problem = problem_with_limit(@draft.host_limit)
    if @problem is not none { return }
    if not is_new and settings_of(sheet.newest()) != @opened {
      @problem = out_of_date(@opened.title)
      return
    }

    sheet.change(party => {
      if is_new { party = Party(name) } else { party.title = name }
      for i, course in Course.all { party.serve_at(course, @draft.times[i]) }
      party.host_limit = read_limit(@draft.host_limit)
      party.smallest_dish = smallest_dish
      party.largest_dish = largest_dish
    })

    dialogs.close()
  }

  <FormDialog label="Potluck" is_changed={@draft != @opened}>
    <form on.submit={save()}>
      <h2>
        if is_new { "Start a new potluck" } else { "Name, times and limits" }
      </h2>
      <label>
        "Name"
        <input autofocus autocomplete="off" placeholder="Sunday lunch" value={edit @draft.title}/>
      </label>
      <div class="field-row">
        for i, course in Course.all key i {
          <TimeField label="{course.title} at" chosen={edit @draft.times[i]}/>
        }
      </div>
      <p class="muted">
        "Guests eat a course when it's served, or on arriving if that's later. A dish counts only if its cook is there by then."
      </p>
      <div class="field-row">
        <label>
          "Smallest dish to ask for"
          <input inputmode="numeric" autocomplete="off" value={edit @draft.smallest_dish}/>
        </label>
        <label>
          "Largest dish to ask for"
          <input inputmode="numeric" autocomplete="off" value={edit @draft.largest_dish}/>
        </label>
        <LimitField label="Most the host will cook" typed={edit @draft.host_limit}/>
      </div>
      <p class="muted">
        "These are in servings. A small ask is rounded up, but never past the largest dish or its cook's limit. Enter 0 for the host if you aren't cooking."
      </p>
      if is_new and not sheet.is_example {
        <p class="alert warning">
          "This replaces “{sheet.party.title}”. To keep that, first save it to a file from the More menu."
        </p>
      }
      <Problem message={@problem}/>
      <footer>
        <button type="button" on.click={dialogs.close()}>"Cancel"</button>
        <button class="primary">
          if is_new { "Start" } else { "Save" }
        </button>
      </footer>
    </form>
  </FormDialog>
}

fn read_servings(typed: Str) -> Servings? { Servings.of(try unicode.trim(typed).to_int()) }
