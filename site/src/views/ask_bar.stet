// The button that turns the asks into dishes.
import icons { Icon }
import page
import ../dialogs
import ../rules/asks { Ask }
import ../rules/gaps { can_go_on_menu, dish_for }
import ../rules/party { Dish }
import ../rules/wording { names, series }
import ../sheet

pub view AskBar() {
  ready = sheet.asks.count(ask => can_go_on_menu(ask))
  largest = sheet.party.largest_dish.with_noun("serving", "servings")

  if sheet.asks.is_empty() { return }

  <div class="ask-bar">
    <p>
      "{sheet.asks.size.with_noun("dish is", "dishes are")} still needed. "
      "No cook is asked for a dish of more than "
      <button
        class="link"
        aria-label="{largest}. Change the largest dish"
        on.click={dialogs.open(:party(is_new: false))}
      >
        {largest}
      </button>
      "."
    </p>
    if ready > 0 {
      // The dishes may leave new asks, which the second half of a double click would take too.
      <button on.click={if event.click_count < 2 { put_on_menu() }}>
        <Icon name={icons.list_plus}/>"Put these on the menu"
      </button>
    }
  </div>
}

fn put_on_menu() {
  // Another tab may have only just added these dishes, and the asks follow the sheet.
  sheet.catch_up()
  var dishes = List<Dish>(), left = List<Text>()
  for ask in sheet.asks {
    if dish_for(ask, page.uuid()) is some(dish) {
      dishes.push(dish)
    } else {
      left.push(why_left(ask))
    }
  }

  added = "Added {dishes.size.with_noun("dish", "dishes")}."
  news = if left.is_empty() { added } else { "{added} Left {series(left)}." }
  sheet.change_and_say(news, party => {
    for dish in dishes { party.put_dish(dish) }
  })
}

fn why_left(ask: Ask) -> Text {
  reason = if ask.cook is :nobody { "nobody is free to bring it" } else { "no idea suits" }
  "the {ask.course.noun} for {names(ask.guests)} ({reason})"
}
