// A MultiSelect for names that the host types. That widget says nothing of an entry that it lists
// already, so this works out what was entered from the text that leaves the field.
import unicode
import widgets/combobox

// `typed` is the text that has yet to be entered, and `on.search` says that it has changed. Then
// `on.enter` is given each entry, listed or not. It comes just before any `on.change` that the
// entry makes, or just after it for a paste.
pub view EntryField(
  names: [Text],
  offered: [Text] = [],
  edit typed: Text,
  on.search,
  on.enter: List<Text>,
  on.change: List<Text>,
  chip: view(Text) = Name,
  buttons: view(Text),
  ...combobox.MultiSelect,
) {
  // The field's whole text, when something has just happened that ends an entry.
  var ending = ""

  // The widget has taken a paste by the time that this view hears of it.
  var before_paste = ""

  fn report(whole: Str) {
    entries = entries_in(whole.strip_suffix(@typed) else return)
    if not entries.is_empty() { on.enter(entries) }
  }

  fn search(text: Text) {
    @before_paste = replace(edit @typed, text)
    on.search()
    report(replace(edit @ending, ""))
  }

  <combobox.MultiSelect
    allows_custom={true}
    no_options=""
    options={as_options(offered)}
    chosen={as_options(names)}
    on.keydown={@ending = if event.key is "Enter" | "Tab" { @typed } else { "" }}
    on.blur={@ending = @typed}
    on.beforeinput={@ending = with_separator(@typed, event) else ""}
    on.paste={if with_separator(@before_paste, event) is some(whole) { report(whole) }}
    on.search={search(value)}
    on.change={on.change(value.map(option => option.value))}
    ...
  >
    view chip(option) { chip(option.value) }
    view buttons(option) { buttons(option.value) }
  </combobox.MultiSelect>
}

view Name(name: Text) { {name} }

fn as_options(texts: [Text]) -> List<combobox.Option> {
  texts.map(text => combobox.Option { value: text, label: text })
}

fn is_separator(character: Char) -> Bool { character is ',' | ';' | '\t' | '\n' | '\r' }

// The text once this is typed or pasted into it, or none if that ends no entry.
fn with_separator(text: Str, inserted: TextEvent) -> Text? {
  if not inserted.text.chars.list().any(it => is_separator(it)) { return none }
  (start, end) = try inserted.selection
  "{text.first_bytes(start)}{inserted.text}{text[text.first_bytes(end).size..]}"
}

// Splits a text as the widget does, which isn't at a separator in double quotes.
fn entries_in(text: Str) -> List<Text> {
  var entries: List<Text> = [""], is_quoted = false
  for character in text.chars {
    if character == '"' { is_quoted = not is_quoted }
    if is_separator(character) and not is_quoted {
      entries.push("")
    } else {
      entries[entries.size - 1].push_char(character)
    }
  }

  entries.map(it => unicode.words(it).join(" ")).filter(it => not it.is_empty())
}

expect entries_in(` a  b,;"c, d"` + "\ne") == ["a b", `"c, d"`, "e"]
