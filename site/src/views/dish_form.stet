import unicode
import ../dialogs
import ../rules/clock_time { spoken }
import ../rules/diet { suits }
import ../rules/party { Course, Dish, Servings }
import ../rules/recipe { Recipe }
import ../rules/wording { describe_doubt, names }
import ../sheet
import ./fields { Problem, out_of_date }
import ./form_dialog { FormDialog }
import ./recipe_field { RecipeField }

pub view DishForm(dish: Dish) {
  var draft = dish
  var servings: Servings? = dish.servings
  var typed = ""
  var problem: Text? = none
  live is_changed = @draft != dish or @servings != dish.servings or not @typed.is_blank()
  live is_new = not sheet.party.dishes.any(other => other.id == dish.id)

  fn save() {
    saved = Dish {
      ..@draft,
      name: unicode.trim(@draft.name),
      servings: @servings else return,
      is_agreed: true,
    }

    if saved.name.is_empty() {
      @problem = "Give the dish a name."
      return
    }

    if sheet.newest().dishes.any(it => it.id == dish.id and it != dish) {
      @problem = out_of_date(dish.name)
      return
    }

    sheet.change(party => party.put_dish(saved)) catch _ {
      @problem = "That cook is no longer coming. Choose another."
      return
    }

    dialogs.close()
  }

  fn remove() {
    sheet.change_and_say("Removed {dish.name}.", party => party.remove_dish(dish.id))
    dialogs.close()
  }

  <FormDialog label="Dish" is_changed={@is_changed}>
    <form on.submit={save()}>
      <h2>
        if @is_new { "Add a {@draft.course.noun}" } else { "Edit {dish.name}" }
      </h2>
      if not dish.is_agreed {
        <p class="alert">"Not yet agreed. Save it once its cook has agreed to this recipe."</p>
      }
      <div class="field-row">
        <label class="grow">
          "Name" <input autofocus autocomplete="off" value={edit @draft.name}/>
        </label>
        <label>"Servings" <input inputmode="numeric" required value={edit @servings}/></label>
      </div>
      <div class="field-row">
        <CookField cook={edit @draft.cook}/>
        <label>
          "Course"
          <select value={edit @draft.course}>
            for course in Course.all { <option value={course.name}>{course.title}</option> }
          </select>
        </label>
      </div>
      if @servings is some(servings) { <LimitWarning dish={Dish { ..@draft, servings }}/> }
      <RecipeField recipe={edit @draft.recipe} typed={edit @typed}/>
      <Audience recipe={@draft.recipe}/>
      <Problem message={@problem}/>
      <footer>
        if not @is_new {
          <button type="button" class="danger ghost apart" on.click={remove()}>"Remove"</button>
        }
        <button type="button" on.click={dialogs.close()}>"Cancel"</button>
        <button class="primary">"Save"</button>
      </footer>
    </form>
  </FormDialog>
}

view CookField(edit cook: Text?) {
  <label class="grow">
    "Brought by"
    <select value={edit @cook}>
      <option value="">"The host (ready beforehand)"</option>
      for guest in sheet.party.guests {
        <option value={guest.id}>"{guest.name} (arrives {spoken(guest.arrives)})"</option>
      }
    </select>
  </label>
}

view LimitWarning(dish: Dish) {
  limit = sheet.party.limit_of(dish.cook) else return
  others = sheet.party.dishes_by(dish.cook).filter(other => other.id != dish.id)
  total = others.sum(other => Int(other.servings)) + dish.servings
  name = sheet.party.cook_of(dish)?.name else "the host"

  if total > limit {
    <p class="over-limit alert warning" role="status">
      "This puts {name} at {total.with_noun("serving", "servings")}, "
      if limit == 0 { "though they aren't cooking. " } else { "over their limit of {limit}. " }
      "You can still save it, and it will count."
    </p>
  }
}

// Who could eat the dish as it stands.
view Audience(recipe: Recipe) {
  left_out = sheet.party.guests.filter(guest => not suits(recipe, guest.needs))

  <p
    class="audience alert"
    class.warning={not recipe.is_listed()}
    class.success={recipe.is_listed() and left_out.is_empty()}
    role="status"
  >
    if not recipe.is_listed() {
      "{describe_doubt(recipe)}, so it won't count for anyone with a restriction."
    } else if left_out.is_empty() {
      "Suits everyone on the list."
    } else {
      "Doesn't suit {names(left_out)}."
    }
  </p>
}
