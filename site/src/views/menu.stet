// A column for each course, with its dishes and whether they cover it.
import icons { Icon }
import ../dialogs
import ../rules/clock_time { spoken }
import ../rules/plan { Plan }
import ../sheet
import ./ask_bar { AskBar }
import ./ask_card { AskCards }
import ./course_icon { CourseIcon }
import ./dish_card { DishCard }

pub view Menu() {
  <AskBar/>
  <div class="courses">
    for plan in sheet.spread.plans key plan.course { <CourseColumn plan={plan}/> }
  </div>
}

view CourseColumn(plan: Plan) {
  course = plan.course
  dishes = sheet.party.dishes.filter(dish => dish.course == course)
  time = spoken(sheet.party.served_at(course))
  servings = dishes.sum(dish => Int(dish.servings))

  <section class="course" data-course={course} aria-label={course.title}>
    <header>
      <span class="emblem"><CourseIcon course={course}/></span>
      <div>
        <h2>{course.title}</h2>
        <small>
          <button
            class="link"
            aria-label="{course.title} are at {time}. Change the times"
            on.click={dialogs.open(:party(is_new: false))}
          >
            {time}
          </button>
          " · {servings.with_noun("serving", "servings")}"
        </small>
      </div>
      <Coverage plan={plan}/>
    </header>
    <AskCards plan={plan}/>
    <ul>
      for dish in dishes {
        <DishCard dish={dish} taken={plan.eaters_of(dish).size}/>
      }
    </ul>
    <button class="ghost" on.click={dialogs.open(:dish(dialogs.blank_dish(course)))}>
      <Icon name={icons.plus}/>"Add a {course.noun}"
    </button>
  </section>
}

view Coverage(plan: Plan) {
  if plan.is_covered() {
    <span class="coverage badge success"><Icon name={icons.check}/>"Covered"</span>
  } else if not plan.places.is_empty() {
    <span class="coverage badge danger">"Feeds {plan.served()} of {plan.places.size}"</span>
  }
}
