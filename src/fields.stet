// What several routes' requests and replies have in common.
import error
import json { Json }
import sql { Row }
import unicode
import server/http
import server/owned

pub type Name = Text
  where it.char_count() <= 200 and not unicode.trim(it).is_empty(), "must have 1 to 200 characters"

// Why an analyst took something out of the count or the comparison.
pub data Justification is Json { reason: Name }

// There's one way to spell each code, so that no station can be listed twice.
pub type StationCode = Text
  where 1 <= it.size <= 32 and it.bytes.all(byte => byte is 'A'..='Z' | '0'..='9' | '-'),
    "must have 1 to 32 capital letters, digits or hyphens"

// Ghana has about 41,000 polling stations.
pub const max_stations = 100_000

// For the routes that handle a whole contest's stations at once.
pub const nationwide = http.Options { max_body: 32 << 20, cpu: 10s, memory: 1 << 30 }

// Reads a list's `after` and `limit` from the query string.
pub type Paging = owned.Wanted<1_000>

pub data Added is Json, Row { id: Int }

// Returns a 400 that names the field at fault.
pub fn invalid(field: Str, take reason: error.Sentence) -> error.Error {
  error.with_field(error.bad_request(reason), field)
}

// Fails with 400 at the first item of a list that repeats an earlier one.
pub fn refuse_repeats(field: Str, items: [Text]) {
  var seen = Set<Text>()
  for at, item in items {
    if seen.has(item) { fail invalid("{field}[{at}]", "it's listed twice") }
    seen.add(item)
  }
}
