// Every guest, with their likely plate and what they bring.
import fields
import icons { Icon }
import extra/data_table
import ../dialogs
import ../rules/clock_time { Time, spoken }
import ../rules/meal { Meal }
import ../rules/party { Course, Limit }
import ../rules/wording { describe_cooking, describe_needs, dish_label }
import ../sheet

// A course's field has the name of the dish, or is empty if there's none.
data Row {
  id: Text,
  name: Text,
  diet: Text,
  arrives: Time,
  brings: Text,
  servings: Int,
  limit: Limit?,
  starter: Text,
  main: Text,
  side: Text,
  dessert: Text,
}

pub Row is fields.Fields

fn row_for(meal: Meal, brings: Str) -> Row {
  guest = meal.guest
  labels = meal.helpings.map(it => it.dish.map(dish => dish_label(sheet.party, dish)) else "")
  [starter, main, side, dessert] = labels else panic("a meal has four courses")
  Row {
    id: guest.id,
    name: guest.name,
    diet: describe_needs(guest.needs),
    arrives: guest.arrives,
    brings,
    servings: sheet.party.servings_by(guest.id),
    limit: guest.limit,
    starter,
    main,
    side,
    dessert,
  }
}

fn columns() -> List<data_table.Column> {
  var all: List<data_table.Column> = [
    data_table.column("name", "Guest", cell_class: "wrap"),
    data_table.column("diet", "Diet", cell_class: "wrap"),
    data_table.column("arrives", "Arrives"),
    data_table.column("brings", "Brings", cell_class: "wrap"),
  ]

  for course in Course.all {
    all.push(data_table.column(course.name, "Likely {course.noun}", cell_class: "wrap"))
  }

  all.push(data_table.actions_column("Edit"))
  all
}

pub view GuestTable() {
  live rows = sheet.spread.meals.map(
    meal => row_for(meal, sheet.party.dishes_by(meal.guest.id).map(dish => dish.name).join(", "))
  )
  live table = data_table.table(@rows, row => row.id, columns())

  <data_table.Table table={@table} label="Guests" empty="Nobody's on the list yet." class="guests">
    view cell(row, field) {
      <Cell row={row} field={field} text={@table.cell_text(row, field)}/>
    }
  </data_table.Table>
  if @rows.size > @table.page.size { <data_table.Footer table={@table}/> }
  <p class="host-cooking">
    <button
      class="link"
      aria-label="Change the host's limit"
      on.click={dialogs.open(:party(is_new: false))}
    >
      "The host"
    </button>
    ": " <Cooking servings={sheet.party.servings_by(none)} limit={sheet.party.host_limit}/>
  </p>
}

view Cooking(servings: Int, limit: Limit?) {
  <span class.warning={limit is some(most) and servings > most}>
    {describe_cooking(servings, limit)}
  </span>
}

view Cell(row: Row, field: Str, text: Str) {
  match field {
    "name" => <button class="link" on.click={dialogs.open(:plate(row.id))}>{row.name}</button>
    "arrives" => "{spoken(row.arrives)}"
    "diet" => "{text}"
    "brings" => <div>
      "{text}" <small class="cooking"><Cooking servings={row.servings} limit={row.limit}/></small>
    </div>
    "actions" => <button
      class="ghost icon small"
      aria-label="Edit {row.name}"
      on.click={edit_guest(row.id)}
    >
      <Icon name={icons.pencil}/>
    </button>
    else => if text.is_empty() {
      <span class="badge danger">"Nothing"</span>
    } else {
      <span class="helping" data-course={Course.from_name(field)}>{text}</span>
    }
  }
}

fn edit_guest(id: Str) {
  guest = sheet.party.guests.first_where(it => it.id == id) else return
  dialogs.open(:guest(guest))
}
