// Pages through the versions that the rules will take, earliest first.
import codec
import json { Json }
import server/store
import ./entry { Entry }
import ./listings { PageQuery }
import ./rule { Rule }
import ./state { Place, State, Window }
import ./version { VersionId }

// Entries that are overdue all have the time of the forecast, and go by name. If each page used its
// own time, one that fell due between two pages could move in front of the cursor, and be skipped.
// So every page is chosen as of when the first `began`.
data Cursor is Json { prefix: Text, began: Moment, last: Place }

fn Cursor.text(self) -> Text { codec.base64_url(json.encode(self)) }

// Returns none for a cursor that isn't from this listing.
fn cursor_of(query: PageQuery) -> Cursor? {
  claim if query.cursor.is_empty() { result is none }

  sent = try codec.from_base64(query.cursor)
  cursor = try json.try_decode<Cursor>(try sent.utf8())
  if cursor.prefix == query.prefix { cursor } else { none }
}

// Chooses a page's entries. They're returned in order of name, which is how they're planned.
pub fn page(state: State, rules: [Rule], query: PageQuery, now: Moment) -> store.Page<Entry> {
  claim every entry in result.items {
    entry.name.starts_with(query.prefix)
      and state.time_of(rules, entry.name, entry.version) is not none
  }

  // The first page has the earliest of all.
  claim every name: Text, id: VersionId {
    if query.cursor.is_empty()
        and name.starts_with(query.prefix)
        and state.time_of(rules, name, id) is some(time) {
      any entry in result.items {
        state.time_of(rules, entry.name, entry.version) is some(other) and other <= max(time, now)
      }
    }
  }

  cursor = cursor_of(query)
  began = cursor?.began else now
  window = Window { began, after: cursor?.last, count: query.limit + 1 }
  var places = state.soonest(rules, query.prefix, window), next: Text? = none
  prove every name: Text, id: VersionId {
    if query.cursor.is_empty()
        and name.starts_with(query.prefix)
        and state.time_of(rules, name, id) is some(time) {
      places.first() is some(first) and first.0 <= max(time, now)
    }
  } by {
    if query.cursor.is_empty()
        and name.starts_with(query.prefix)
        and state.time_of(rules, name, id) is some(due) {
      prove state.has_place((max(due, now), name, id), rules, window)
    }
  }

  if places.size > query.limit {
    places.truncate(query.limit)
    next = Cursor { prefix: query.prefix, began, last: places[query.limit - 1] }.text()
  }

  places.sort_by(((_, name, id)) => (name[..], id))
  items = places.map(((_, name, id)) => {
    Entry(name, id, state.versions.get((name, id)) else panic("a place is a stored version's"))
  })

  store.Page { items, next }
}
