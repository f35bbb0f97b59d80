// The sheet that the host fills in: who's coming, and what they're bringing.
import json { Json }
import ./clock_time { Time, at }
import ./diet { Needs }
import ./recipe { Recipe }

pub table Course | noun: Str | title: Str {
  starter        | "starter" | "Starters"
  main           | "main"    | "Mains"
  side           | "side"    | "Sides"
  dessert        | "dessert" | "Desserts"
}

pub const max_servings = 999

pub type Servings = Int where 1 <= it <= max_servings, "Enter from 1 to 999 servings."

// The most servings that someone will cook, over all their dishes.
pub type Limit = Int where 0 <= it <= max_servings

pub data Guest {
  key id: Text,
  name: Text,
  needs: Needs = Needs {},
  arrives: Time,
  limit: Limit? = none,
}

// `cook` is the id of the guest who brings the dish. With none, the host has it ready beforehand.
// `is_agreed` is false for a dish that was made from an ask, until the host saves its form.
pub data Dish {
  key id: Text,
  name: Text,
  course: Course,
  servings: Servings,
  cook: Text? = none,
  recipe: Recipe = Recipe {},
  is_agreed: Bool = true,
}

// The defaults here, and in the types above, are also what an older sheet gets (older_sheets.stet).
pub type Party {
  pub title: Text,
  times: [Time; 4],
  pub readonly guests: List<Guest>,
  pub readonly dishes: List<Dish>,
  pub host_limit: Limit? = none,
  pub largest_dish: Servings = 10,
  pub smallest_dish: Servings = 1,
}
  // No dish can be counted twice by being on the sheet twice, and likewise for guests.
  // allow(slow-guard): a sheet is as small as a party.
  claim every i, dish in @dishes {
    every j in 0..i { @dishes[j].id != dish.id }
  }
  // allow(slow-guard): a sheet is as small as a party.
  claim every i, guest in @guests {
    every j in 0..i { @guests[j].id != guest.id }
  }
  // No dish is expected from someone who isn't coming.
  // allow(slow-guard): a sheet is as small as a party.
  claim every dish in @dishes {
    dish.cook is none or any guest in @guests { dish.cook == guest.id }
  }

pub Party is Json

pub data CookIsNotComing {}

pub fn Party.new(title: Str) -> Party {
  Party {
    title,
    times: [at(18, 30), at(19, 0), at(19, 0), at(20, 0)],
    guests: [],
    dishes: [],
    smallest_dish: 4,
  }
}

pub fn Party.served_at(self, course: Course) -> Time { @times[Int(course)] }

pub fn Party.serve_at(edit self, course: Course, time: Time) {
  claim @is_with_time(old self, course, time)

  @times[Int(course)] = time
}

// This is the sheet `before`, with the course at that time and nothing else changed.
pub spec fn Party.is_with_time(self, before: Party, course: Course, time: Time) -> Bool {
  @title == before.title
    and @guests == before.guests
    and @dishes == before.dishes
    and @host_limit == before.host_limit
    and @largest_dish == before.largest_dish
    and @smallest_dish == before.smallest_dish
    and every other: Course {
      @served_at(other) == if other == course { time } else { before.served_at(other) }
    }
}

// This is the sheet `other`, but for its smallest dish.
pub spec fn Party.differs_only_in_smallest_dish(self, other: Party) -> Bool {
  identical(self, Party { ..other, smallest_dish: @smallest_dish })
}

pub fn Party.starts(self) -> Time { min(min(@times[0], @times[1]), min(@times[2], @times[3])) }

pub fn Party.cook_of(self, dish: Dish) -> Guest? {
  @guests.first_where(guest => dish.cook == guest.id)
}

pub fn Party.on_table_at(self, dish: Dish) -> Time {
  served = @served_at(dish.course)
  max(served, @cook_of(dish)?.arrives else served)
}

pub fn Party.dishes_by(self, cook: Text?) -> List<Dish> {
  @dishes.filter(dish => dish.cook == cook)
}

pub fn Party.servings_by(self, cook: Text?) -> Int {
  claim result == @dishes.filter(dish => dish.cook == cook).sum(dish => Int(dish.servings))

  @dishes.sum(dish => if dish.cook == cook { Int(dish.servings) } else { 0 })
}

pub fn Party.limit_of(self, cook: Text?) -> Limit? {
  claim if cook is none { result == @host_limit }
  claim every guest in @guests {
    if cook == guest.id { result == guest.limit }
  }

  if cook is none { return @host_limit }
  (try @guests.first_where(guest => cook == guest.id)).limit
}

// Adds the guest, or replaces the one who has the same id.
pub fn Party.put_guest(edit self, guest: Guest) {
  claim @guests.has(guest)
  claim @dishes == old @dishes
  claim every other in old @guests { other.id == guest.id or @guests.has(other) }
  claim every other in @guests { other == guest or (old @guests).has(other) }

  match @guests.find_where(other => other.id == guest.id) {
    some(position) => @guests[position] = guest
    none => @guests.push(guest)
  }
}

// Adds the dish, or replaces the one that has the same id.
pub fn Party.put_dish(edit self, dish: Dish) {
  claim if succeeds { @dishes.has(dish) } else { identical(self, old self) }
  claim succeeds == (dish.cook is none or any guest in @guests { dish.cook == guest.id })
  claim if succeeds { @is_with_dish(old self, dish) }

  if dish.cook is not none and @cook_of(dish) is none { fail CookIsNotComing {} }
  match @dishes.find_where(other => other.id == dish.id) {
    some(position) => @dishes[position] = dish
    none => @dishes.push(dish)
  }
}

// This is the sheet `before`, with the dish put on it and nothing else changed.
pub spec fn Party.is_with_dish(self, before: Party, dish: Dish) -> Bool {
  dishes = match before.dishes.find_where(other => other.id == dish.id) {
    some(position) => before.dishes.with_item_at(position, dish)
    none => before.dishes + [dish]
  }

  @title == before.title
    and @times == before.times
    and @guests == before.guests
    and @dishes == dishes
    and @host_limit == before.host_limit
    and @largest_dish == before.largest_dish
    and @smallest_dish == before.smallest_dish
}

// What a guest was going to bring goes with them.
pub fn Party.remove_guest(edit self, id: Text) {
  claim @guests == (old @guests).filter(guest => guest.id != id)
  claim @dishes == (old @dishes).filter(dish => dish.cook != id)

  @dishes.retain(dish => dish.cook != id)
  @guests.retain(guest => guest.id != id)
}

pub fn Party.remove_dish(edit self, id: Text) {
  claim @guests == old @guests and @dishes == (old @dishes).filter(dish => dish.id != id)

  @dishes.retain(dish => dish.id != id)
}
