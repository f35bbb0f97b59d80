import icons { Icon }
import ../dialogs
import ../rules/clock_time { spoken }
import ../rules/diet { strictest_diet }
import ../rules/party { Dish }
import ../rules/recipe { Recipe }
import ../rules/wording { describe_doubt, dish_label, food_labels, series }
import ../sheet

// A larger dish has its numbers without the dots.
const most_dots = 40

pub view DishCard(dish: Dish, taken: Int) {
  cook = sheet.party.cook_of(dish)
  label = dish_label(sheet.party, dish)

  <li class="dish">
    <h3>
      <button class="plain" aria-label="Edit {label}" on.click={dialogs.open(:dish(dish))}>
        {label}<Icon name={icons.pencil}/>
      </button>
    </h3>
    <p class="cook">"From {cook?.name else "the host"}"</p>
    <p class="servings">
      if dish.servings <= most_dots {
        <span class="dots" aria-hidden="true">
          for serving in 0..dish.servings { <i class.taken={serving < taken}></i> }
        </span>
      }
      "{taken} of {dish.servings} taken"
    </p>
    <Contents recipe={dish.recipe}/>
    <Agreement dish={dish}/>
    if cook is some(guest) and guest.arrives > sheet.party.served_at(dish.course) {
      <p class="caution"><Icon name={icons.clock}/>"Not here until {spoken(guest.arrives)}"</p>
    }
  </li>
}

pub view Agreement(dish: Dish) {
  if not dish.is_agreed {
    <p class="caution unagreed"><Icon name={icons.message_circle}/>"Not yet agreed"</p>
  }
}

pub view Contents(recipe: Recipe) {
  diet = strictest_diet(recipe)
  foods = recipe.foods()

  if diet != :omnivore or not foods.is_empty() {
    <p class="contents">
      if diet != :omnivore { <span class="badge success">{diet.label}</span> " " }
      if not foods.is_empty() { "Has {series(food_labels(foods))}" }
    </p>
  }
  if not recipe.is_listed() {
    <p class="caution"><Icon name={icons.triangle_alert}/>{describe_doubt(recipe)}</p>
  }
}
