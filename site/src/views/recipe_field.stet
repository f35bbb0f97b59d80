// The ingredients of a dish, with a question about each one that the pantry doesn't know. What each
// event does to them is in rules/listing.stet.
import icons { Icon }
import unicode
import ../rules/food { Food }
import ../rules/listing { Editor, named }
import ../rules/pantry { suggestions }
import ../rules/recipe { Ingredient, Recipe }
import ../rules/wording { food_labels, series }
import ./entry_field { EntryField }
import ./fields { FoodChoices }

// `typed` is the text that has yet to be entered.
pub view RecipeField(edit recipe: Recipe, edit typed: Text) {
  var editor = Editor()
  live question = @editor.question(@recipe.ingredients)

  <div class="field">
    <label for="ingredients">"Ingredients"</label>
    <EntryField
      id="ingredients"
      placeholder="Type or paste, with commas between"
      names={@recipe.ingredients.map(it => it.name)}
      offered={offered(@recipe.ingredients, unicode.trim(@typed))}
      typed={edit @typed}
      on.typing={@editor.forget_press()}
      on.edit={@editor.set_names(edit @recipe.ingredients, value.names, value.entered)}
    >
      view chip(name) {
        <Chip name={name} foods={named(@recipe.ingredients, name)?.foods}/>
      }
      view buttons(name) {
        <button
          type="button"
          class="plain"
          aria-label="Change what's in {name}"
          on.click={@editor.open(@recipe.ingredients, name)}
        >
          <Icon name={icons.tag}/>
        </button>
      }
    </EntryField>
    <small>"Brands differ. If a packet lists more, correct it with the tag button."</small>
  </div>
  if @question is some(question) {
    <div
      class="question"
      on.mousedown={@editor.begin_press(question)}
      on.keydown={@editor.forget_press()}
    >
      <FoodChoices
        legend="What's in the {question.name}?"
        chosen={question.ticks}
        on.tick={@editor.tick(edit @recipe.ingredients, question, value)}
      >
        // The second half of a double click would answer for the next ingredient.
        <button
          type="button"
          class="small"
          on.click={if event.click_count < 2 { @editor.finish(edit @recipe.ingredients, question) }}
        >
          if question.ticks.is_empty() { "None of these" } else { "Done" }
        </button>
      </FoodChoices>
      if not question.from_name.is_empty() {
        <p class="from-name">
          "Ticked from the name to start with: {series(food_labels(question.from_name))}. "
          "That isn't an answer until you confirm or change it."
        </p>
      }
    </div>
  }
  <label>
    <input type="checkbox" checked={edit @recipe.is_complete}/>
    "That's everything in it"
  </label>
}

// Enter takes the first option, so that has to be what was typed, and not "corn tortilla" for
// "tortilla". The list would leave out a name that's chosen already, so then nothing is offered.
fn offered(ingredients: [Ingredient], search: Text) -> List<Text> {
  others = suggestions(search).filter(name => name != search)
  if others.is_empty() or named(ingredients, search) is not none { [] } else { [search] + others }
}

view Chip(name: Str, foods: List<Food>?) {
  {name}
  match foods {
    none => <em class="unknown">" unknown"</em>
    some(known) => if not known.is_empty() { <em>" {food_labels(known).join(", ")}"</em> }
  }
}
