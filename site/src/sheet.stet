// The open sheet, which is kept in the browser, and what follows from it.
import storage
import ./rules/example { example_party }
import ./rules/meal { lay_out }
import ./rules/party { Party }

live store = storage.slot("party", example_party())

pub live party = @store.value
pub live spread = lay_out(@party)

pub fn change<E>(make_change: fn(edit Party) fails E) fails E {
  @store.read_again()
  var changed = copy @party
  make_change(edit changed)
  @store.set(changed)
}
