// A course's asks, and the advice on closing its gap without them.
import icons { Icon }
import page
import ../dialogs
import ../rules/asks { Ask }
import ../rules/clock_time { spoken }
import ../rules/gaps { ask_as_dish }
import ../rules/party { Course, Dish }
import ../rules/plan { Plan }
import ../rules/recipe { Recipe }
import ../rules/remedies { Remedy, Step, find_remedies }
import ../rules/wording { describe_ask, dish_label, names }
import ../sheet

const most_ideas = 2
const most_remedies = 3

// The advice is for the whole course, so it's given once.
pub view AskCards(plan: Plan) {
  asks = sheet.asks.filter(ask => ask.course == plan.course)

  for position, ask in asks key position {
    <AskCard ask={ask}>
      if position == asks.size - 1 { <Remedies plan={plan}/> }
    </AskCard>
  }
}

view AskCard(ask: Ask, children: view()) {
  // The form opens first, since the host has to agree the dish and its ingredients with the cook.
  fn propose(name: Str, recipe: Recipe) {
    dialogs.open(:dish(ask_as_dish(ask, page.uuid(), name, recipe)))
  }

  <div class="ask">
    <p class="eyebrow">"Still needed"</p>
    <h3>"A {describe_ask(ask)}"</h3>
    if ask.spare > 0 { <p class="spare">"{ask.spare} to spare"</p> }
    <p class="hungry">
      "{names(ask.guests)} would go without. "
      match ask.cook {
        :guest(cook) => <span>"{cook.name} could bring:"</span>
        :host => <span>"The host could bring:"</span>
        :nobody => <span class="nobody">"Nobody is free to bring it."</span>
      }
    </p>
    <div class="ideas">
      for idea in ask.ideas[..min(most_ideas, ask.ideas.size)] key idea.name {
        <button class="small" on.click={propose(idea.name, idea.recipe)}>{idea.name}</button>
      }
      <button
        class="small"
        aria-label="Another {ask.course.noun}"
        on.click={propose("", Recipe {})}
      >
        "Another…"
      </button>
    </div>
    children()
  </div>
}

view Remedies(plan: Plan) {
  live remedies = find_remedies(sheet.party, plan)

  for position, remedy in @remedies[..min(most_remedies, @remedies.size)] key position {
    <RemedyButton course={plan.course} remedy={remedy}/>
  }
}

view RemedyButton(course: Course, remedy: Remedy) {
  // The second half of a double click would take whichever remedy had moved into this place.
  <button
    class="plain remedy"
    on.click={if event.click_count < 2 { carry_out(course, remedy.step) }}
  >
    <span>
      match remedy.step {
        :make_more(dish, servings) => "Or stretch the {dish_label(sheet.party, dish)} to {servings}"
        :serve_later(time) => "Or serve {course.noun}s at {spoken(time)}"
        :list_ingredients(dish) => "Or list what's in the {dish_label(sheet.party, dish)}"
      }
      <small>
        if remedy.step is :list_ingredients(_) { " May feed up to" } else { " Feeds" }
        " {remedy.gain} more"
      </small>
    </span>
    <Icon name={icons.chevron_right}/>
  </button>
}

fn carry_out(course: Course, step: Step) {
  match step {
    :make_more(dish, servings) => {
      news = "The {dish_label(sheet.party, dish)} now has {servings} servings."
      sheet.change_and_say(news, party => party.put_dish(Dish { ..dish, servings }))
    }
    :serve_later(time) => {
      news = "{course.title} are now at {spoken(time)}."
      sheet.change_and_say(news, party => party.serve_at(course, time))
    }
    :list_ingredients(dish) => dialogs.open(:dish(dish))
  }
}
