// The ingredients of a dish, with a question about each one that the pantry doesn't know.
import icons { Icon }
import unicode
import ../rules/diet { Ingredient, Recipe }
import ../rules/food { Food, Tick }
import ../rules/listing { with_answer, with_names }
import ../rules/pantry { suggestions }
import ../rules/question { Question, ask_about }
import ../rules/wording { food_labels, series }
import ./entry_field { EntryField }
import ./fields { FoodChoices }

// A change of names. Only `entered` tells a correction to a listed name from a removal.
data Relisting { before: List<Ingredient>, names: List<Text>, entered: List<Text> }

// `typed` is the text that has yet to be entered.
pub view RecipeField(edit recipe: Recipe, edit typed: Text) {
  // The change that has been made since the last press on the question began.
  var last: Relisting? = none

  // The question that the host has opened or begun to answer.
  var begun: Question? = none
  live in_question =
    @begun else @recipe.ingredients.first_where(it => it.foods is none).map(it => ask_about(it))

  // The question that showed when a press on it began.
  var pressed: Question? = none

  fn named(name: Text?) -> Ingredient? { @recipe.ingredients.first_where(it => name == it.name) }

  // Enter takes the first option, so that has to be what was typed, and not "corn tortilla" for
  // "tortilla". The list would leave out a name that's chosen already, so then nothing is offered.
  fn offered(search: Text) -> List<Text> {
    others = suggestions(search).filter(name => name != search)
    if others.is_empty() or named(search) is not none { [] } else { [search] + others }
  }

  fn relist(change: Relisting) {
    @recipe.ingredients = with_names(change.before, change.names, entered: change.entered)
    @last = change

    // The open question's ticks would otherwise replace any that its ingredient has just gained.
    now = named(@begun?.name)
    if now != change.before.first_where(it => @begun?.name == it.name) {
      @begun = now.map(it => ask_about(it))
    }

    // A question that closed would take no click, so one that's pressed goes on under the new name.
    if @pressed is some(question) and named(question.name) is none {
      @begun = named(change.entered.first()).map(it => ask_about(it))
    }
  }

  fn edit_names(names: List<Text>, entered: List<Text>) {
    if names == @recipe.ingredients.map(it => it.name) { return }
    relist(Relisting { before: @recipe.ingredients, names, entered })
  }

  // A press on the question enters a correction just before its click lands. The answer is about
  // the old name, so it's given to the list as it was, and the correction is then made again.
  fn answer(name: Text, foods: List<Food>?) {
    if @pressed is not none and @last is some(change) {
      relist(Relisting { ..change, before: with_answer(change.before, name, foods) })
    } else {
      @recipe.ingredients = with_answer(@recipe.ingredients, name, foods)
    }

    @pressed = none
  }

  // Each tick counts at once, so that none is lost to an early Save. But it takes "None of these"
  // to say that an ingredient is harmless.
  fn tick(asked: Question, change: Tick) {
    question = asked.with_ticks(change.applied_to(asked.ticks))
    @begun = question
    answer(question.name, if question.ticks.is_empty() { none } else { copy question.ticks })
  }

  fn finish(asked: Question) {
    answer(asked.name, copy asked.ticks)
    @begun = none
  }

  <div class="field">
    <label for="ingredients">"Ingredients"</label>
    <EntryField
      id="ingredients"
      placeholder="Type or paste, with commas between"
      names={@recipe.ingredients.map(it => it.name)}
      offered={offered(unicode.trim(@typed))}
      typed={edit @typed}
      on.typing={@pressed = none}
      on.edit={edit_names(value.names, value.entered)}
    >
      view chip(name) {
        <Chip name={name} foods={named(name)?.foods}/>
      }
      view buttons(name) {
        <button
          type="button"
          class="plain"
          aria-label="Change what's in {name}"
          on.click={@begun = named(name).map(it => ask_about(it))}
        >
          <Icon name={icons.tag}/>
        </button>
      }
    </EntryField>
    <small>"Brands differ. If a packet lists more, correct it with the tag button."</small>
  </div>
  if @in_question is some(question) {
    <div
      class="question"
      on.mousedown={
        @pressed = question
        @last = none
      }
      on.keydown={@pressed = none}
    >
      <FoodChoices
        legend="What's in the {question.name}?"
        chosen={question.ticks}
        on.tick={tick(copy (@pressed else question), value)}
      >
        // The second half of a double click would answer for the next ingredient.
        <button
          type="button"
          class="small"
          on.click={if event.click_count < 2 { finish(copy (@pressed else question)) }}
        >
          if question.ticks.is_empty() { "None of these" } else { "Done" }
        </button>
      </FoodChoices>
      if not question.from_name.is_empty() {
        <p class="from-name">
          "Ticked from the name to start with: {series(food_labels(question.from_name))}. "
          "That isn't an answer until you confirm or change it."
        </p>
      }
    </div>
  }
  <label>
    <input type="checkbox" checked={edit @recipe.is_complete}/>
    "That's everything in it"
  </label>
}

view Chip(name: Str, foods: List<Food>?) {
  {name}
  match foods {
    none => <em class="unknown">" unknown"</em>
    some(known) => if not known.is_empty() { <em>" {food_labels(known).join(", ")}"</em> }
  }
}
