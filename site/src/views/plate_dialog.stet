// One guest's plate, with a word on every dish.
import widgets/dialog
import ../dialogs
import ../rules/clock_time { spoken }
import ../rules/party { Guest }
import ../rules/plan { Plan }
import ../rules/reasons { Reason, reason_for }
import ../rules/wording { describe_needs, dish_label, series }
import ../sheet
import ./course_icon { CourseIcon }
import ./dining_table { Plate }

pub view PlateDialog(guest_id: Str) {
  <dialog.Dialog class="form-dialog" aria-label="Likely plate" on.close={dialogs.close()}>
    if sheet.spread.meals.first_where(it => it.guest.id == guest_id) is some(meal) {
      guest = meal.guest
      <header>
        <Plate meal={meal}/>
        <div>
          <h2>"{guest.name}'s likely plate"</h2>
          <p class="muted">"{describe_needs(guest.needs)} · arrives {spoken(guest.arrives)}"</p>
        </div>
      </header>
      for position, helping in meal.helpings {
        label = helping.dish.map(dish => dish_label(sheet.party, dish))
        <section data-course={helping.course}>
          <span class="emblem"><CourseIcon course={helping.course}/></span>
          <h3 class.danger={label is none}>{label else "No {helping.course.noun}"}</h3>
          <OtherDishes plan={sheet.spread.plans[position]} guest={guest}/>
        </section>
      }
      <footer>
        <button on.click={dialogs.open(:guest(guest))}>"Edit guest"</button>
        <button class="primary" on.click={dialogs.close()}>"Close"</button>
      </footer>
    } else {
      <p>"This guest is no longer on the list."</p>
      <footer><button on.click={dialogs.close()}>"Close"</button></footer>
    }
  </dialog.Dialog>
}

view OtherDishes(plan: Plan, guest: Guest) {
  <ul>
    for dish in sheet.party.dishes if dish.course == plan.course {
      why = explain(reason_for(sheet.party, plan, dish, guest)) else continue
      <li>"{dish_label(sheet.party, dish)}: {why}"</li>
    }
  </ul>
}

fn explain(reason: Reason) -> Text? {
  match reason {
    :served => none
    :spare => "also fine"
    :spoken_for => "fine, but every serving is spoken for"
    :too_late => "arrives too late"
    :unlisted => "not all its ingredients are known"
    :contains(names) => "has {series(names)}"
  }
}
