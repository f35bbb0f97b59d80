// The table from above, with a plate for each guest and a quarter of it for each course.
import ../dialogs
import ../rules/meal { Meal }
import ../rules/wording { describe_needs, names, series }
import ../sheet
import ./course_icon { CourseIcon }

// How many guests fit with their names beside their plates, and how many with full-size plates.
const most_if_roomy = 10
const most_uncrowded = 16

pub view DiningTable() {
  meals = sheet.spread.meals
  half = meals.size.ceil_div(2)

  <div
    class="dining-table"
    class.roomy={meals.size <= most_if_roomy}
    class.crowded={meals.size > most_uncrowded}
    role="group"
    aria-label="Everyone's plates"
  >
    <Seats meals={meals[..half]}/>
    <div class="runner"><Verdict meals={meals}/></div>
    <Seats meals={meals[half..]}/>
  </div>
}

view Verdict(meals: [Meal]) {
  short = meals.filter(meal => not meal.is_whole()).map(meal => meal.guest)
  whole = meals.size - short.size
  unagreed = sheet.party.dishes.count(dish => not dish.is_agreed)

  <div class="verdict" class.happy={short.is_empty() and not meals.is_empty()} role="status">
    if meals.is_empty() {
      <strong>"The table is laid"</strong>
      <span>"Add the guests, yourself included, to give each a plate."</span>
    } else if short.is_empty() {
      <strong>"No gaps!"</strong>
      <span>"Everyone can put together a whole meal."</span>
    } else {
      <strong>
        "{whole} of {meals.size} plates {if whole == 1 { "is" } else { "are" }} whole"
      </strong>
      <span>"{names(short)} would miss out."</span>
    }
    if unagreed > 0 {
      <span class="unagreed">
        "{unagreed.with_noun("dish isn't", "dishes aren't")} yet agreed."
      </span>
    }
  </div>
}

view Seats(meals: [Meal]) {
  <div class="seats">
    for meal in meals key meal.guest.id {
      <button
        class="plain seat"
        on.click={dialogs.open(:plate(meal.guest.id))}
        aria-label="{meal.guest.name}'s plate: {summary(meal)}"
      >
        <Plate meal={meal}/>
        <strong>{meal.guest.name}</strong>
        <small>{describe_needs(meal.guest.needs)}</small>
      </button>
    }
  </div>
}

fn summary(meal: Meal) -> Text {
  if meal.is_whole() { return "a whole meal" }
  "no {series(meal.missing().map(course => "{course.noun}"), last_word: "or")}"
}

pub view Plate(meal: Meal) {
  <span class="plate">
    for helping in meal.helpings {
      <span class="quarter" class.missing={helping.dish is none} data-course={helping.course}>
        <CourseIcon course={helping.course}/>
      </span>
    }
  </span>
}
