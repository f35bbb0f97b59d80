// The open sheet, which is kept in the browser, and what follows from it.
import storage
import ./rules/example { example_party }
import ./rules/meal { lay_out }

live store = storage.slot("party", example_party())

pub live party = @store.value
pub live spread = lay_out(@party)
