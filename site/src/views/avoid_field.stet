// What else a guest avoids, with a question about any wording that the page doesn't understand.
import ../rules/avoidance { unclear_words, with_words }
import ../rules/diet { Needs }
import ./entry_field { EntryField }

// `typed` is the text that has yet to be entered.
pub view AvoidField(edit needs: Needs, edit typed: Text) {
  fn answer(word: Text, keeps: Bool) {
    if keeps { @needs.kept.push(word) } else { @needs.words.retain(other => other != word) }
  }

  // This takes the focus when an answered question goes.
  <div class="field" tabindex="-1">
    <label for="words">"Anything else to avoid"</label>
    <EntryField
      id="words"
      placeholder="kiwi, cilantro…"
      names={@needs.words}
      typed={edit @typed}
      on.edit={@needs = with_words(@needs, value.names, entered: value.entered)}
    />
    <small>"These are matched by name alone, so “tomato” won't catch ketchup."</small>
    for word in unclear_words(@needs) {
      <Question word={word} on.answer={answer(word, value)}/>
    }
  </div>
}

view Question(word: Str, on.answer: Bool) {
  <div class="question stack" role="alert">
    <p>
      <strong>"The page doesn't understand “{word}”."</strong>
      " It can only be looked for in ingredients' names."
      " Tick kinds of food above, or name the ingredients instead."
    </p>
    <div class="row">
      <button type="button" class="small" on.click={on.answer(false)}>"Remove “{word}”"</button>
      <button type="button" class="small" on.click={on.answer(true)}>
        "Keep “{word}” as a name to look for"
      </button>
    </div>
  </div>
}
