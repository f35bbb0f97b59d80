// Why a dish is on a guest's plate, or isn't.
import ./diet { suits }
import ./party { Dish, Guest, Party }
import ./plan { Plan, is_in_time }

pub type Reason = served | spare | spoken_for | too_late | unlisted | contains(List<Text>)

pub fn reason_for(party: Party, plan: Plan, dish: Dish, guest: Guest) -> Reason {
  // An explanation never calls a dish suitable unless it is.
  claim (result is :unlisted | :contains(_)) == not suits(dish.recipe, guest.needs)

  if not suits(dish.recipe, guest.needs) {
    offenders = dish.recipe.ingredients.filter(it => guest.needs.objects_to(it))
    return if offenders.is_empty() { :unlisted } else { :contains(offenders.map(it => it.name)) }
  }

  if not is_in_time(party, dish, guest) { return :too_late }
  eaters = plan.eaters_of(dish)
  if eaters.any(eater => eater.id == guest.id) { return :served }
  if eaters.size < dish.servings { :spare } else { :spoken_for }
}
