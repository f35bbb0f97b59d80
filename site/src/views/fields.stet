// Fields that several forms share.
import time { TimeOfDay }
import unicode
import ../rules/clock_time { Time, at }
import ../rules/food { Food, Tick }
import ../rules/party { Limit }

pub view TimeField(label: Str, edit chosen: Time) {
  // This is none while the time is half typed, and `required` then holds the form back.
  var typed = TimeOfDay.of(@chosen / 60 % 24, @chosen % 60, 0)

  <label>
    {label}
    <input
      type="time"
      required
      value={edit @typed}
      on.input={if @typed is some(it) { @chosen = at(it.hour, it.minute) }}
    />
  </label>
}

// This holds text, so that its form can tell a blank from a mistake, and say what's wrong.
pub view LimitField(label: Str, edit typed: Text) {
  <label>
    {label}
    <input inputmode="numeric" autocomplete="off" placeholder="No limit" value={edit @typed}/>
  </label>
}

pub fn limit_text(limit: Limit?) -> Text { limit.map(it => "{it}") else "" }

pub fn read_limit(typed: Str) -> Limit? { Limit.of(try unicode.trim(typed).to_int()) }

pub fn problem_with_limit(typed: Str) -> Text? {
  if unicode.trim(typed).is_empty() or read_limit(typed) is not none { return none }
  "A limit is a whole number of servings from 0 to 999, or blank for none."
}

pub view FoodChoices(legend: Str, chosen: [Food], on.tick: Tick, children: view()) {
  // A press takes the focus from a text field, whose entry may tick the box before the click lands.
  // So this has the tick that the host meant, going by what the box showed when the press began.
  // The click uses it up. If the press slides off the box, it lasts until the next press or key.
  var meant: Tick? = none

  fn change(food: Food, is_checked: Bool) {
    is_on = if @meant is some(it) and it.food == food { it.is_on } else { is_checked }
    @meant = none
    on.tick(Tick { food, is_on })
  }

  <fieldset class="choices">
    <legend>{legend}</legend>
    for food in Food.all {
      <label on.mousedown={@meant = Tick { food, is_on: not chosen.has(food) }}>
        <input
          type="checkbox"
          checked={chosen.has(food)}
          on.keydown={@meant = none}
          on.change={change(food, checked)}
        />
        {food.label}
      </label>
    }
    children()
  </fieldset>
}

// A form saves all of its fields, so one that's out of date would erase the newer change.
pub fn out_of_date(name: Str) -> Text {
  "“{name}” has been changed since you opened it, perhaps in another tab. Cancel, and open it again."
}

pub view Problem(message: Text?) {
  if message is some(text) { <p class="alert danger" role="alert">{text}</p> }
}
