// Fields that several forms share.
import time { TimeOfDay }
import widgets/combobox
import ../rules/clock_time { Time, at }
import ../rules/food { Food }

pub view TimeField(label: Str, edit chosen: Time) {
  // This is none while the time is half typed, and `required` then holds the form back.
  var typed = TimeOfDay.of(@chosen / 60 % 24, @chosen % 60, 0)

  <label>
    {label}
    <input
      type="time"
      required
      value={edit @typed}
      on.input={if @typed is some(it) { @chosen = at(it.hour, it.minute) }}
    />
  </label>
}

pub view FoodChoices(legend: Str, chosen: [Food], on.choose: List<Food>, children: view()) {
  <fieldset class="choices">
    <legend>{legend}</legend>
    for food in Food.all {
      <label>
        <input
          type="checkbox"
          checked={chosen.has(food)}
          on.change={on.choose(Food.all.filter(it => if it == food {
            checked
          } else {
            chosen.has(it)
          }))}
        />
        {food.label}
      </label>
    }
    children()
  </fieldset>
}

// A form saves all of its fields, so one that's out of date would erase the newer change.
pub fn out_of_date(name: Str) -> Text {
  "“{name}” has been changed since you opened it, perhaps in another tab. Cancel, and open it again."
}

pub view Problem(message: Text?) {
  if message is some(text) { <p class="alert danger" role="alert">{text}</p> }
}

pub fn as_options(texts: [Text]) -> List<combobox.Option> {
  texts.map(text => combobox.Option { value: text, label: text })
}
