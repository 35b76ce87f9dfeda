// The best stars at each site, which the browser keeps.
import storage
import ./rules/awards { Records }
import ./rules/recording { Recording }

live saved = storage.slot("records", Records {})

pub live best = @saved.value

pub fn save(ended: Recording) {
  if not ended.is_practice() { @saved.change(it => it.note(ended)) }
}
