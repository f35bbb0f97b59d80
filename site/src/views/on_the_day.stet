// What the host needs on paper: the order of events, and a card to stand beside each dish.
import icons { Icon }
import ../rules/clock_time { spoken }
import ../rules/party { Course, Dish, Guest }
import ../rules/schedule { Stop, timeline }
import ../rules/wording { dish_label, ingredient_list, series }
import ../sheet
import ./dish_card { Agreement, Contents }

pub view OnTheDay() {
  <div class="day">
    <section>
      <header><h2>"Order of events"</h2></header>
      <ol class="timeline">
        for stop in timeline(sheet.party, sheet.spread.plans) {
          <li>
            <time>{spoken(stop.time)}</time>
            <div>
              for guest in stop.arrivals { <Arrival guest={guest}/> }
              for course in Course.all { <Serving stop={stop} course={course}/> }
            </div>
          </li>
        }
      </ol>
    </section>
    <section class="table-cards">
      <header>
        <h2>"Cards for the table"</h2>
        <button on.click={Window.print()}><Icon name={icons.printer}/>"Print"</button>
      </header>
      if sheet.party.dishes.is_empty() {
        <p class="empty">"Each dish that you add gets a card."</p>
      }
      <div class="cards">
        for dish in sheet.party.dishes { <TableCard dish={dish}/> }
      </div>
    </section>
  </div>
}

view Arrival(guest: Guest) {
  dishes = sheet.party.dishes_by(guest.id).map(dish => dish.name)

  <p>
    <strong>{guest.name}</strong>" arrives" if not dishes.is_empty() { " with {series(dishes)}" }
  </p>
}

view Serving(stop: Stop, course: Course) {
  all_held = stop.held.filter(held => held.dish.course == course)
  is_late = not stop.courses.has(course)

  if is_late and all_held.is_empty() { return }

  <div class="serving" data-course={course}>
    <h3>"Serve the {if is_late { "late " } else { "" }}{course.noun}s"</h3>
    for held in all_held key held.dish.id {
      label = dish_label(sheet.party, held.dish)
      <p>"Put aside {label} for {series(held.guests.map(guest => guest.name))}"</p>
    }
  </div>
}

view TableCard(dish: Dish) {
  <article class="table-card" data-course={dish.course}>
    <h3>{dish_label(sheet.party, dish)}</h3>
    <p>{ingredient_list(dish.recipe)}</p>
    <Contents recipe={dish.recipe}/>
    <Agreement dish={dish}/>
  </article>
}
