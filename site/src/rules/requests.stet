// A short message for each cook: what to bring, who is counting on it, and what's still needed.
import ./asks { Ask }
import ./clock_time { spoken }
import ./diet { Needs, strictest_diet }
import ./gaps { combined_needs }
import ./party { Dish, Guest, Party }
import ./plan { Plan }
import ./wording { describe_ask, exclusions, ingredient_list, names, series }

// `cook` is none for the host's own reminder.
pub data Request { cook: Guest?, text: Text }

pub fn write_requests(party: Party, plans: [Plan], asks: [Ask]) -> List<Request> {
  cooks = party.guests.map(guest => some(guest)) + [none]
  cooks.filter_map(cook => {
    planned = party.dishes_by(cook?.id).map(dish => about_dish(party, plans, dish))
    wanted = asks
      .filter(ask => ask.cook is not :nobody and ask.cook.id() == cook?.id)
      .map(ask => about_ask(ask))
    if planned.is_empty() and wanted.is_empty() { return none }
    some(Request { cook, text: letter(party.title, cook?.name, planned + wanted) })
  })
}

fn letter(title: Str, cook: Text?, items: [Text]) -> Text {
  list = items.map(item => "• {item}").join("\n")
  name = cook else return "To have ready for {title}:\n{list}"
  "Hi {name}! For {title}, could you bring:\n{list}\nIf the ingredients change, let me know. Thank you!"
}

fn about_dish(party: Party, plans: [Plan], dish: Dish) -> Text {
  served = party.served_at(dish.course)
  due = party.on_table_at(dish)

  // The list may have come from the cookbook, and then the cook hasn't seen it yet.
  listed = if dish.recipe.ingredients.is_empty() { "" } else { " ({ingredient_list(dish.recipe)})" }
  var sentences: List<Text> = ["{dish.name}{listed} for {dish.servings}, by {spoken(due)}."]
  if due > served {
    sentences.push(
      "{dish.course.title} go out at {spoken(served)}, so tell me if you can come by then."
    )
  }

  if not dish.recipe.is_listed() {
    sentences.push("Please tell me {what_is_unlisted(dish)}, so I know who can eat it.")
  }

  eaters = plans.flat_map(plan => plan.eaters_of(dish))
  relying = eaters.filter(guest => guest.needs.is_restricted() and dish.cook != guest.id)
  if not relying.is_empty() {
    // The dish's card will name its diet, so the cook mustn't be told that a looser one will do.
    needs = Needs { ..combined_needs(relying), diet: strictest_diet(dish.recipe) }
    sentences.push("Please keep it {promise(needs)}, for {names(relying)}.")
  }

  sentences.join(" ")
}

fn what_is_unlisted(dish: Dish) -> Text {
  unknown = dish.recipe.unknown_names()
  if dish.recipe.is_complete and not unknown.is_empty() {
    "what's in the {series(unknown)}"
  } else {
    "everything that's in it"
  }
}

fn promise(needs: Needs) -> Text {
  extras = series(exclusions(needs))
  if extras.is_empty() { return needs.diet.name }
  if needs.diet == :omnivore {
    "free of {extras}"
  } else {
    "{needs.diet.name} and free of {extras}"
  }
}

fn about_ask(ask: Ask) -> Text {
  wanted = "A {describe_ask(ask)}, by {spoken(ask.deadline)}."
  hint = if ask.ideas.first() is some(idea) { " {idea.name} would be perfect." } else { "" }
  plea = if ask.needs.is_restricted() { " Please tell me everything that goes in it." } else { "" }

  "{wanted}{hint}{plea}"
}
