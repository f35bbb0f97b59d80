import test_tabs { BoundingBox, BrowserTab, css, open_tab }
import ../rules/clock_time { at }
import ../rules/pantry { known_names, recipe_of }
import ../rules/samples { guest, main_dish, party_of }
import ./steps { open_party }

with test_tabs

test "the day is in order, and says what to put aside" {
  tab = open_tab("/")
  tab.click("On the day")
  expect tab.texts(css(".timeline time"))
    == ["6:00 pm", "6:15 pm", "6:30 pm", "7:00 pm", "7:30 pm", "8:00 pm"]
  expect tab.texts(css(".timeline li:nth-child(3) > div > p"))
    == ["Rosa arrives with Famous chili", "Sam arrives with Honeyed pears", "Ben arrives"]

  expect tab.texts(css(".serving > *")) == [
    "Serve the starters",
    "Put aside Bruschetta for Priya",
    "Put aside Deviled eggs for Maya and Leo",
    "Serve the mains",
    "Put aside Mushroom risotto for Maya and Hana",
    "Put aside Famous chili for Leo",
    "Serve the sides",
    "Put aside Green salad for Priya, Maya, Jonas, Farah, Hana and Sam",
    "Serve the desserts",
    "Put aside Honeyed pears for Sam",
  ]
}

test "a serving of a late dish is put aside when the dish arrives" {
  guests = [guest("Ann"), guest("Cy", arrives: at(19, 30)), guest("Di", arrives: at(21, 0))]
  tab = open_party(party_of(guests, [main_dish("Dal", 1), main_dish("Pie", 2, cook: "Cy")]))
  tab.click("On the day")
  expect tab.texts(css(".timeline li"))[2..4] == [
    "7:00 pm Serve the mains Serve the sides",
    "7:30 pm Cy arrives with Pie Serve the late mains Put aside Pie for Di",
  ]
}

test "a dish's card claims no diet unless its list is complete" {
  tab = open_tab("/")
  tab.click("On the day")
  card = css(".table-card:first-child > *")
  expect tab.texts(card)
    == ["Bruschetta", "baguette, tomatoes, garlic, basil", "Vegan Has gluten and onion/garlic"]
  tab.click("Menu")
  tab.click("Edit Bruschetta")
  tab.click("That's everything in it")
  tab.click("Save")
  tab.click("On the day")
  expect tab.texts(card)[2..] == ["Has gluten and onion/garlic", "Ingredients only partly listed"]
}

// About what's left of A4 or Letter inside the margins.
const paper_width = 700

fn put_on_paper(tab: BrowserTab) {
  tab.click("On the day")
  tab.resize(paper_width, 1000)
  tab.set_printing(true)
}

test "every dish's card is printed, with its ingredients, its diet and its warnings" {
  set_time_limit(120s)
  tab = open_tab("/")
  put_on_paper(tab)
  expect tab.texts(css(".table-card")) == [
    "Bruschetta baguette, tomatoes, garlic, basil Vegan Has gluten and onion/garlic",
    "Deviled eggs eggs, mayonnaise, paprika Vegetarian Has egg and mustard",
    "Lasagna beef, pasta, tomatoes, onion, mozzarella Has meat, beef, animal rennet, dairy, egg, gluten and onion/garlic",
    "Mushroom risotto rice, mushrooms, butter, white wine Vegetarian Has dairy, mushrooms and alcohol",
    "Famous chili Ingredients not listed",
    "Green salad lettuce, cucumber, olive oil, lemon Vegan",
    "Roast potatoes potatoes, olive oil, rosemary, salt Vegan",
    "Brownies chocolate, butter, eggs, flour, sugar Vegetarian Has dairy, egg, gluten and soy",
    "Pavlova egg whites, sugar, cream, raspberries Vegetarian Has dairy and egg",
    "Honeyed pears pears, honey, walnuts Vegetarian Has honey and tree nuts",
  ]

  expect tab.screen().contains("can't know about traces or shared pans")
}

test "what to put aside is printed, but not the plates, the buttons or an offer to undo" {
  set_time_limit(120s)
  tab = open_tab("/")
  tab.click(css(".remedy", showing: "stretch"))
  put_on_paper(tab)
  expect tab.is_visible("Put aside Bruschetta for Priya")
  screen_only = [css(".dining-table"), "Add a guest", "Menu", "Print", "Undo that"]
  expect screen_only.filter(it => tab.is_visible(it)) == []
  tab.set_printing(false)
  expect screen_only.filter(it => not tab.is_visible(it)) == []
}

fn is_inside(inner: BoundingBox, outer: BoundingBox) -> Bool {
  outer.x <= inner.x
    and outer.y <= inner.y
    and inner.x + inner.width <= outer.x + outer.width
    and inner.y + inner.height <= outer.y + outer.height
}

test "a printed card has room for a long name, a long list and its warning" {
  set_time_limit(120s)
  name = "Rindfleischetikettierung".repeat(4)
  ingredients = "{known_names().join(", ")}, stock"
  dishes = [Dish { ..main_dish(name, 4), recipe: recipe_of(ingredients) }, main_dish("Dal", 4)]
  tab = open_party(party_of([], dishes))
  put_on_paper(tab)

  (card, lines) = (css(".table-card:first-child"), css(".table-card:first-child > *"))
  expect tab.texts(lines) == [
    name,
    ingredients,
    "Has meat, pork, beef, animal rennet, fish, shellfish, dairy, egg, honey, gluten, peanuts, tree nuts, soy, sesame, mustard, celery, onion/garlic, mushrooms and alcohol",
    "Not known what's in the stock",
  ]

  expect tab.bounding_boxes(lines).all(line => is_inside(line, tab.bounding_box(card)))
  expect not tab.bounding_box(card).overlaps(tab.bounding_box(css(".table-card:last-child")))
  expect not tab.overflows_horizontally(card) and not tab.overflows_horizontally(css("html"))
}
