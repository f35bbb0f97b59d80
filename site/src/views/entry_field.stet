// A MultiSelect for names that the host types, which also says what they entered.
//
// The widget gives only the new list, and says nothing of an entry that it lists already. So this
// works out each entry from the text that leaves the field.
import unicode
import widgets/combobox

// `names` is the whole list, which a repeated entry leaves as it was. `entered` has the entries
// that were just typed or pasted, listed or not. It's empty for a removal, and for a suggestion
// that's taken from the list.
pub data Edit { names: List<Text>, entered: List<Text> }

// `typed` is the text that has yet to be entered, and `on.typing` says that there's some. `on.edit`
// comes once for each key, click or paste that enters or removes anything.
pub view EntryField(
  names: [Text],
  offered: [Text] = [],
  edit typed: Text,
  on.typing,
  on.edit: Edit,
  chip: view(Text) = Name,
  buttons: view(Text),
  ...combobox.MultiSelect,
) {
  // The field's whole text, from a key or a blur that ends an entry until the widget takes it.
  var ending = ""

  // The widget has taken a paste by the time that this view hears of it.
  var before_paste = ""

  // What the event that's being handled has done so far. This is none between events.
  var pending: Edit? = none

  // An entry is heard of before its change of names, or after it for a paste, and may make none. A
  // task starts once the event's handlers have all run, so this has the whole edit.
  task report {
    run while @pending is not none

    if @pending.take() is some(done) { on.edit(done) }
  }

  fn note_names(changed: List<Text>) {
    @pending = Edit { names: changed, entered: @pending?.entered else [] }
  }

  fn note_entries(whole: Str) {
    entered = entries_in(whole.strip_suffix(@typed) else return)
    if not entered.is_empty() {
      @pending = Edit { names: @pending?.names else names, entered }
    }
  }

  fn set_typed(text: Text) {
    @before_paste = replace(edit @typed, text)
    if not @typed.is_empty() { on.typing() }
    note_entries(replace(edit @ending, ""))
  }

  <combobox.MultiSelect
    allows_custom={true}
    no_options=""
    options={as_options(offered)}
    chosen={as_options(names)}
    on.keydown={@ending = if event.key is "Enter" | "Tab" { @typed } else { "" }}
    on.blur={@ending = @typed}
    on.beforeinput={@ending = with_separator(@typed, event) else ""}
    on.paste={if with_separator(@before_paste, event) is some(whole) { note_entries(whole) }}
    on.search={set_typed(value)}
    on.change={note_names(value.map(option => option.value))}
    ...
  >
    view chip(option) { chip(option.value) }
    view buttons(option) { buttons(option.value) }
  </combobox.MultiSelect>
}

view Name(name: Text) { {name} }

fn as_options(texts: [Text]) -> List<combobox.Option> {
  texts.map(text => combobox.Option { value: text, label: text })
}

fn is_separator(character: Char) -> Bool { character is ',' | ';' | '\t' | '\n' | '\r' }

// The text once this is typed or pasted into it, or none if that ends no entry.
fn with_separator(text: Str, inserted: TextEvent) -> Text? {
  if not inserted.text.chars.list().any(it => is_separator(it)) { return none }
  (start, end) = try inserted.selection
  "{text.first_bytes(start)}{inserted.text}{text[text.first_bytes(end).size..]}"
}

// Splits a text as the widget does, which isn't at a separator in double quotes.
fn entries_in(text: Str) -> List<Text> {
  var entries: List<Text> = [""], is_quoted = false
  for character in text.chars {
    if character == '"' { is_quoted = not is_quoted }
    if is_separator(character) and not is_quoted {
      entries.push("")
    } else {
      entries[entries.size - 1].push_char(character)
    }
  }

  entries.map(it => unicode.words(it).join(" ")).filter(it => not it.is_empty())
}

expect entries_in(` a  b,;"c, d"` + "\ne") == ["a b", `"c, d"`, "e"]
