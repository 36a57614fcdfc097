// What several routes' requests and replies have in common.
import error
import json { Json }
import sql { Row }
import unicode

pub type Name = Text
  where it.char_count() <= 200 and not unicode.trim(it).is_empty(), "must have 1 to 200 characters"

pub data Added is Json, Row { id: Int }

// Returns a 400 that names the field at fault.
pub fn invalid(field: Str, take reason: error.Sentence) -> error.Error {
  error.with_field(error.bad_request(reason), field)
}

// Fails with 400 at the first item of a list that repeats an earlier one.
pub fn refuse_repeats(field: Str, items: [Text]) {
  var seen = Set<Text>()
  for at, item in items {
    if seen.has(item) { fail invalid("{field}[{at}]", "it's listed twice") }
    seen.add(item)
  }
}
