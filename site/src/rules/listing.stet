// Keeps a dish's ingredients in step with the names that the host types.
import ./diet { Ingredient }
import ./food { Food }
import ./pantry { identify }

pub fn with_names(before: [Ingredient], names: [Text]) -> List<Ingredient> {
  claim result.size == names.size and every i, it in result { it.name == names[i] }

  // A name that stays keeps its contents.
  claim every it in result {
    before.has(it) or not any other in before { other.name == it.name }
  }

  // A name that comes as another goes is a correction of it. Unless the host is to be asked what's
  // in it, it has each kind that they had added.
  claim every it in result {
    every gone in before {
      every food: Food {
        if not before.has(it) and not names.has(gone.name) and gone.contains(food) {
          it.foods is none or it.contains(food) or identify(gone.name).contains(food)
        }
      }
    }
  }

  names.map(name => before.first_where(it => it.name == name) else identify(name))
}
