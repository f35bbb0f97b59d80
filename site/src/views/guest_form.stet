import unicode
import widgets/toasts
import ../dialogs
import ../rules/avoidance { unclear_words }
import ../rules/food { Diet }
import ../rules/older_sheets { taken_apart }
import ../rules/party { Guest }
import ../rules/wording { quoted, series }
import ../sheet
import ./avoid_field { AvoidField }
import ./fields {
  FoodChoices, LimitField, Problem, TimeField, limit_text, out_of_date, problem_with_limit,
  read_limit,
}
import ./form_dialog { FormDialog }

pub view GuestForm(guest: Guest) {
  live untouched = Guest { ..guest, needs: taken_apart(guest.needs) }
  var draft = @untouched
  var limit = limit_text(guest.limit)
  var typed = ""
  var problem: Text? = none
  var adds_another = false
  var was_held_back = false
  live unclear = unclear_words(@draft.needs)
  live is_changed =
    @draft != @untouched or @limit != limit_text(guest.limit) or not @typed.is_blank()
  live is_new = not sheet.party.guests.any(other => other.id == guest.id)

  fn save() {
    guests = sheet.newest().guests
    saved = Guest { ..@draft, name: unicode.trim(@draft.name), limit: read_limit(@limit) }
    @problem = problem_with(saved, guest, guests) else problem_with_limit(@limit)
    @was_held_back = not @unclear.is_empty()
    if @problem is not none or @was_held_back { return }
    sheet.save_guest(saved)
    if not @adds_another { return dialogs.close() }
    toasts.show("Added {saved.name}.", kind: :success, duration: 2s)
    dialogs.add_guest()
  }

  fn remove() {
    dishes = sheet.party.dishes_by(guest.id).map(dish => dish.name)
    also = if dishes.is_empty() { "" } else { " and their {series(dishes)}" }
    sheet.change_and_say("Removed {guest.name}{also}.", party => party.remove_guest(guest.id))
    dialogs.close()
  }

  <FormDialog label="Guest" is_changed={@is_changed}>
    <form on.submit={save()}>
      <h2>
        if @is_new { "Add a guest" } else { "Edit {guest.name}" }
      </h2>
      <div class="field-row">
        <label class="grow">
          "Name" <input autofocus autocomplete="off" value={edit @draft.name}/>
        </label>
        <TimeField label="Arrives" chosen={edit @draft.arrives}/>
      </div>
      <DietChoices diet={edit @draft.needs.diet}/>
      <FoodChoices
        legend="Can't have"
        chosen={@draft.needs.foods}
        on.tick={@draft.needs.foods = value.applied_to(@draft.needs.foods)}
      />
      <AvoidField needs={edit @draft.needs} typed={edit @typed}/>
      <LimitField label="Most servings to cook" typed={edit @limit}/>
      <small class="muted">"That's over all their dishes. Enter 0 if they aren't cooking."</small>
      if @was_held_back and not @unclear.is_empty() {
        <Problem message="Not saved yet. First remove or keep {quoted(@unclear)}."/>
      }
      <Problem message={@problem}/>
      <footer>
        if not @is_new {
          <button type="button" class="danger ghost apart" on.click={remove()}>"Remove"</button>
        }
        <button type="button" on.click={dialogs.close()}>"Cancel"</button>
        <button class="primary" on.click={@adds_another = false}>"Save"</button>
        if @is_new {
          <button on.click={@adds_another = true}>"Save and add another"</button>
        }
      </footer>
    </form>
  </FormDialog>
}

view DietChoices(edit diet: Diet) {
  <fieldset class="choices">
    <legend>"Diet"</legend>
    for choice in Diet.all {
      <label>
        <input type="radio" name="diet" checked={@diet == choice} on.change={@diet = choice}/>
        {choice.label}
      </label>
    }
  </fieldset>
}

fn problem_with(guest: Guest, opened: Guest, others: [Guest]) -> Text? {
  if others.any(it => it.id == opened.id and it != opened) { return out_of_date(opened.name) }
  if guest.name.is_empty() { return "Give the guest a name." }
  name_key = unicode.name_key(guest.name)
  twin = try others.first_where(
    other => other.id != guest.id and unicode.name_key(other.name) == name_key
  )
  "{twin.name} is already on the list. Add an initial, so that their plates aren't mixed up."
}
