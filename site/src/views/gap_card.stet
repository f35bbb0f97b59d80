// The empty slot in a course: what's still needed, and the ways to get it.
import icons { Icon }
import ../dialogs
import ../rules/clock_time { spoken }
import ../rules/diet { Recipe }
import ../rules/gaps { Gap }
import ../rules/party { Course, Dish, max_servings }
import ../rules/plan { Plan }
import ../rules/remedies { Remedy, Step, find_remedies }
import ../rules/wording { describe_dish, dish_label, names }
import ../sheet

const most_ideas = 2
const most_remedies = 3

pub view GapCard(gap: Gap, plan: Plan) {
  live remedies = find_remedies(sheet.party, plan)

  // The form opens first, since the host has to agree the dish and its ingredients with the cook.
  fn propose(name: Str, recipe: Recipe) {
    servings = gap.guests.size.clamp(1, max_servings)
    dialogs.open(:dish(Dish {
      ..dialogs.blank_dish(gap.course),
      name,
      recipe,
      servings,
      cook: gap.cook?.id,
    }))
  }

  <div class="gap">
    <p class="eyebrow">"Still needed"</p>
    <h3>"A {describe_dish(gap.course, gap.needs)} for {gap.guests.size}"</h3>
    <p class="hungry">
      "{names(gap.guests)} would go without. "
      <span>"{gap.cook?.name else "The host"} could bring:"</span>
    </p>
    <div class="ideas">
      for idea in gap.ideas[..min(most_ideas, gap.ideas.size)] key idea.name {
        <button class="small" on.click={propose(idea.name, idea.recipe)}>{idea.name}</button>
      }
      <button
        class="small"
        aria-label="Another {gap.course.noun}"
        on.click={propose("", Recipe {})}
      >
        "Another…"
      </button>
    </div>
    for position, remedy in @remedies[..min(most_remedies, @remedies.size)] key position {
      <RemedyButton course={gap.course} remedy={remedy}/>
    }
  </div>
}

view RemedyButton(course: Course, remedy: Remedy) {
  // The second half of a double click would take whichever remedy had moved into this place.
  <button
    class="plain remedy"
    on.click={if event.click_count < 2 { carry_out(course, remedy.step) }}
  >
    <span>
      match remedy.step {
        :make_more(dish, servings) => "Or stretch the {dish_label(sheet.party, dish)} to {servings}"
        :serve_later(time) => "Or serve {course.noun}s at {spoken(time)}"
        :list_ingredients(dish) => "Or list what's in the {dish_label(sheet.party, dish)}"
      }
      <small>
        if remedy.step is :list_ingredients(_) { " May feed up to" } else { " Feeds" }
        " {remedy.gain} more"
      </small>
    </span>
    <Icon name={icons.chevron_right}/>
  </button>
}

fn carry_out(course: Course, step: Step) {
  match step {
    :make_more(dish, servings) => {
      news = "The {dish_label(sheet.party, dish)} now has {servings} servings."
      sheet.change_and_say(news, party => party.put_dish(Dish { ..dish, servings }))
    }
    :serve_later(time) => {
      news = "{course.title} are now at {spoken(time)}."
      sheet.change_and_say(news, party => party.serve_at(course, time))
    }
    :list_ingredients(dish) => dialogs.open(:dish(dish))
  }
}
