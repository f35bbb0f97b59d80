// The same plans, read by guest: what each person's plate is likely to hold.
import ./diet { is_free_of_names }
import ./party { Course, Dish, Guest, Party }
import ./plan { Plan, plan_course }

pub data Helping { key course: Course, dish: Dish? }
pub data Meal { guest: Guest, helpings: List<Helping> }

// There's a plan for each course, and a meal for each guest.
pub data Spread { plans: List<Plan>, meals: List<Meal> }

pub fn Meal.missing(self) -> List<Course> {
  @helpings.filter(helping => helping.dish is none).map(helping => helping.course)
}

pub fn Meal.is_whole(self) -> Bool { @helpings.all(helping => helping.dish is not none) }

pub fn lay_out(party: Party) -> Spread {
  claim result.plans == Course.all.map(course => plan_course(party, course))

  // A plate holds just what the plans gave that guest, so it's covered by their claims.
  claim result.meals.size == party.guests.size
  claim every i, meal in result.meals {
    meal.guest == party.guests[i]
      and meal.helpings.size == result.plans.size
      and every j, plan in result.plans {
        meal.helpings[j].course == plan.course and meal.helpings[j].dish == plan.places[i].dish
      }
  }

  // No plate has an ingredient that its guest avoids by name.
  claim every meal in result.meals {
    every helping in meal.helpings {
      if helping.dish is some(dish) { is_free_of_names(dish.recipe, meal.guest.needs) }
    }
  }

  plans = Course.all.map(course => plan_course(party, course))
  meals = List.filled_by(party.guests.size, i => Meal {
    guest: party.guests[i],
    helpings: plans.map(plan => Helping { course: plan.course, dish: plan.places[i].dish }),
  })

  Spread { plans, meals }
}
