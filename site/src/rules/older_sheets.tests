import ./sample_entries { needs_of, pick, surround, vocabulary }
import ./samples { guest, party_of }

test "an older entry ticks the kinds that it hid, but not one that the host unticked" {
  expect with_hidden_names(Needs { words: ["nuts."] })
    == Needs { foods: [:peanuts, :tree_nuts], words: ["nuts.", "nuts"] }
  expect with_hidden_names(Needs { words: ["cow's milk"] })
    == Needs { words: ["cow's milk", "milk"] }
}

test "what's typed today is unchanged by opening the sheet or the form" (
  seeds: [u16; 4],
  first: u16,
  noise: Text,
) {
  entry = surround(pick(vocabulary(), first), seeds) + noise
  needs = Needs { ..needs_of(entry), foods: [] }
  expect with_hidden_names(needs) == needs
  expect taken_apart(needs) == needs
}

fn reopened(needs: Needs) -> Needs {
  brought_up_to_date(party_of([Guest { ..guest("Ann"), needs }], [])).guests[0].needs
}

test "an older entry for a diet, gluten or dairy counts as it would if it were typed today" {
  entry = each("vegan!", "(vegetarian)", "gluten/dairy", "lactose.", "celiac?")
  expect reopened(Needs { words: [entry] }) == needs_of(entry)
  expect reopened(Needs { foods: [:gluten], words: ["gluten free!"] }) == needs_of("gluten")
}
