import unicode
import widgets/combobox
import widgets/dialog
import widgets/toasts
import ../dialogs
import ../rules/avoidance { with_words }
import ../rules/food { Diet }
import ../rules/party { Guest }
import ../rules/wording { series }
import ../sheet
import ./fields { FoodChoices, Problem, TimeField, as_options }

pub view GuestForm(guest: Guest) {
  var draft = guest
  var problem: Text? = none
  var adds_another = false
  live is_new = not sheet.party.guests.any(other => other.id == guest.id)

  fn save() {
    saved = Guest { ..@draft, name: unicode.trim(@draft.name) }
    @problem = problem_with(saved, sheet.party.guests)
    if @problem is not none { return }
    sheet.change(party => party.put_guest(saved))
    if not @adds_another { return dialogs.close() }
    toasts.show("Added {saved.name}.", kind: :success, duration: 2s)
    dialogs.add_guest()
  }

  fn remove() {
    dishes = sheet.party.dishes_by(guest.id).map(dish => dish.name)
    also = if dishes.is_empty() { "" } else { " and their {series(dishes)}" }
    sheet.change(party => party.remove_guest(guest.id))
    sheet.offer_undo("Removed {guest.name}{also}.")
    dialogs.close()
  }

  // An AlertDialog ignores a click outside it, which would lose what has been typed.
  <dialog.AlertDialog class="form-dialog" aria-label="Guest" on.close={dialogs.close()}>
    <form on.submit={save()}>
      <h2>
        if @is_new { "Add a guest" } else { "Edit {guest.name}" }
      </h2>
      <div class="field-row">
        <label class="grow">
          "Name" <input autofocus autocomplete="off" value={edit @draft.name}/>
        </label>
        <TimeField label="Arrives" chosen={edit @draft.arrives}/>
      </div>
      <DietChoices diet={edit @draft.needs.diet}/>
      <FoodChoices
        legend="Can't have"
        chosen={@draft.needs.foods}
        on.choose={@draft.needs.foods = value}
      />
      <div class="field">
        <label for="words">"Anything else to avoid"</label>
        <combobox.MultiSelect
          id="words"
          placeholder="kiwi, cilantro…"
          allows_custom={true}
          options={[]}
          no_options=""
          chosen={as_options(@draft.needs.words)}
          on.change={@draft.needs = with_words(@draft.needs, value.map(option => option.value))}
        />
        <small>"These are matched by name alone, so “tomato” won't catch ketchup."</small>
      </div>
      <Problem message={@problem}/>
      <footer>
        if not @is_new {
          <button type="button" class="danger ghost apart" on.click={remove()}>"Remove"</button>
        }
        <button type="button" on.click={dialogs.close()}>"Cancel"</button>
        <button class="primary" on.click={@adds_another = false}>"Save"</button>
        if @is_new {
          <button on.click={@adds_another = true}>"Save and add another"</button>
        }
      </footer>
    </form>
  </dialog.AlertDialog>
}

view DietChoices(edit diet: Diet) {
  <fieldset class="choices">
    <legend>"Diet"</legend>
    for choice in Diet.all {
      <label>
        <input type="radio" name="diet" checked={@diet == choice} on.change={@diet = choice}/>
        {choice.label}
      </label>
    }
  </fieldset>
}

fn problem_with(guest: Guest, others: [Guest]) -> Text? {
  if guest.name.is_empty() { return "Give the guest a name." }
  name_key = unicode.name_key(guest.name)
  twin = try others.first_where(
    other => other.id != guest.id and unicode.name_key(other.name) == name_key
  )
  "{twin.name} is already on the list. Add an initial, so that their plates aren't mixed up."
}
