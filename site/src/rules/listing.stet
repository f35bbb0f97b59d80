// Keeps a dish's ingredients in step with the names that the host types, and with their answers.
// The whole rule for corrections is here, and it has two parts:
//
// - The kinds that the host ticked follow an ingredient to its new name (`with_names`).
// - An answer that's given during a correction counts as if it had come first (`Editor`).
import ./food { Food, Tick }
import ./older_sheets { is_unrecorded_tick, unrecorded_ticks }
import ./pantry { identify }
import ./question { Question, ask_about }
import ./recipe { Ingredient }

// What a dish's form remembers besides its ingredients. Either field may be set without the other.
pub type Editor {
  // The question that the host has opened or begun to answer. It's dropped when they finish it or
  // its ingredient goes. Without one, they're asked about the first ingredient that's unknown.
  opened: Question? = none,
  // A press on the question, whose click has yet to land. It ends with an answer. One that gives
  // none lasts until the next press, or until `forget_press`.
  press: Press? = none,
}

// A press takes the focus from the field, which enters any correction before the click lands. So
// this keeps the question that showed, and the change of names that has been made since.
data Press { question: Question, relisting: Relisting? = none }

data Relisting { before: List<Ingredient>, names: List<Text>, entered: List<Text> }

pub fn Editor.new() -> Editor { Editor {} }

pub fn Editor.question(self, ingredients: [Ingredient]) -> Question? {
  @opened else ask_about(try ingredients.first_where(it => it.foods is none))
}

pub fn Editor.open(edit self, ingredients: [Ingredient], name: Text?) {
  @opened = named(ingredients, name).map(it => ask_about(it))
}

pub fn Editor.begin_press(edit self, shown: Question) { @press = Press { question: shown } }

// The host has turned to the keyboard, so no click is on its way.
pub fn Editor.forget_press(edit self) { @press = none }

pub fn Editor.set_names(
  edit self,
  edit ingredients: List<Ingredient>,
  names: [Text],
  entered: [Text],
) {
  // A listed name that's entered again corrects nothing.
  if ingredients.map(it => it.name) == names { return }
  relisting = Relisting { before: ingredients, names, entered }
  @relist(edit ingredients, relisting)
  if edit @press is some(press) { press.relisting = relisting }
}

// Each tick counts at once, so that none is lost to an early Save. But it takes "None of these" to
// say that an ingredient is harmless.
pub fn Editor.tick(edit self, edit ingredients: List<Ingredient>, shown: Question, tick: Tick) {
  asked = @press?.question else shown
  question = asked.with_ticks(tick.applied_to(asked.ticks))
  @opened = question
  @answer(
    edit ingredients,
    question.name,
    if question.ticks.is_empty() { none } else { question.ticks },
  )
}

// The host has pressed "Done" or "None of these".
pub fn Editor.finish(edit self, edit ingredients: List<Ingredient>, shown: Question) {
  asked = @press?.question else shown
  @answer(edit ingredients, asked.name, copy asked.ticks)
  @opened = none
}

// If the press entered a correction, the answer is about the old name. So it's given to the list as
// it was, and the correction is then made again.
fn Editor.answer(edit self, edit ingredients: List<Ingredient>, name: Str, foods: List<Food>?) {
  if @press?.relisting is some(made) {
    @relist(edit ingredients, Relisting { ..made, before: with_answer(made.before, name, foods) })
  } else {
    ingredients = with_answer(ingredients, name, foods)
  }

  @press = none
}

fn Editor.relist(edit self, edit ingredients: List<Ingredient>, change: Relisting) {
  ingredients = with_names(change.before, change.names, entered: change.entered)

  // The open question's ticks would otherwise replace any that its ingredient has just gained.
  name = @opened?.name
  if named(ingredients, name) != named(change.before, name) { @open(ingredients, name) }

  // A question that closed would take no click, so one that's pressed goes on under the new name.
  if @press is some(press) and named(ingredients, press.question.name) is none {
    @open(ingredients, change.entered.first())
  }
}

pub fn named(ingredients: [Ingredient], name: Text?) -> Ingredient? {
  ingredients.first_where(it => name == it.name)
}

// `entered` has the names that the host has just typed or pasted, which may have been listed
// already. Only that tells a correction to a listed name from a removal.
fn with_names(before: [Ingredient], names: [Text], entered: [Text] = []) -> List<Ingredient> {
  claim result.size == names.size and every i, it in result { it.name == names[i] }

  // A name that stays keeps its contents. If it's entered again, it may gain kinds too.
  claim every it in result {
    before.has(it)
      or not is_among(before, it.name)
      or (entered.has(it.name) and any listed in before { builds_on(it, listed) })
  }

  // A new one has all that the pantry says. If the pantry doesn't know it, it's unknown, whatever
  // its words show or was said of another name.
  claim every it in result {
    is_among(before, it.name) or builds_on(it, identify(it.name))
  }

  // A name that's new or entered as another goes is a correction of it. The host's kinds stay on
  // it, or wait for its question, and are still theirs at the next correction.
  claim every it in result {
    every gone in before {
      every food: Food {
        if (entered.has(it.name) or not is_among(before, it.name))
            and not names.has(gone.name)
            and is_from_host(gone, food) {
          it.ticked.has(food) and (it.foods is none or it.contains(food))
        }
      }
    }
  }

  var added = List<Food>()
  for i, ingredient in before {
    invariant every gone in before[..i] {
      every food: Food {
        if not names.has(gone.name) and is_from_host(gone, food) { added.has(food) }
      }
    }

    if not names.has(ingredient.name) { added.append(added_to(ingredient)) }
  }

  names.map(name => match before.first_where(it => it.name == name) {
    none => with_kinds(identify(name), added)
    some(listed) => if entered.has(name) { with_kinds(listed, added) } else { listed }
  })
}

// Says what's in the ingredient that has this name. With none, it's unknown again.
fn with_answer(before: [Ingredient], name: Str, foods: List<Food>?) -> List<Ingredient> {
  // The answer counts for no other ingredient.
  claim result.size == before.size and every i, it in result {
    if before[i].name == name { it.name == name and it.foods == foods } else { it == before[i] }
  }

  // A kind is the host's from when they tick it until they untick it.
  claim every i, it in result {
    every food: Food {
      if it.name == name {
        it.ticked.has(food)
          == (it.contains(food) and (before[i].ticked.has(food) or not before[i].contains(food)))
      }
    }
  }

  before.map(it => if it.name == name { answered(it, foods) } else { it })
}

fn answered(ingredient: Ingredient, foods: List<Food>?) -> Ingredient {
  ticked =
    (foods else []).filter(food => ingredient.ticked.has(food) or not ingredient.contains(food))
  Ingredient { name: ingredient.name, foods, ticked }
}

spec fn is_among(ingredients: [Ingredient], name: Str) -> Bool {
  any it in ingredients { it.name == name }
}

// It has lost nothing, and is unknown just if it was before.
spec fn builds_on(now: Ingredient, earlier: Ingredient) -> Bool {
  now.name == earlier.name and (now.foods is none) == (earlier.foods is none) and every food: Food {
    (now.contains(food) or not earlier.contains(food))
      and (now.ticked.has(food) or not earlier.ticked.has(food))
  }
}

spec fn is_from_host(ingredient: Ingredient, food: Food) -> Bool {
  ingredient.ticked.has(food) or is_unrecorded_tick(ingredient, food)
}

fn added_to(ingredient: Ingredient) -> List<Food> {
  claim every food: Food { result.has(food) == is_from_host(ingredient, food) }

  ingredient.ticked + unrecorded_ticks(ingredient)
}

fn with_kinds(ingredient: Ingredient, added: [Food]) -> Ingredient {
  claim builds_on(result, ingredient)
  claim every food in added {
    result.ticked.has(food) and (result.foods is none or result.contains(food))
  }

  ticked = Food.all.filter(food => ingredient.ticked.has(food) or added.has(food))
  if ingredient.foods is none { return Ingredient { ..ingredient, ticked } }
  foods = Food.all.filter(food => ingredient.contains(food) or added.has(food))
  Ingredient { ..ingredient, foods, ticked }
}
