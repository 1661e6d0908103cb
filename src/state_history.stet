// A file's whole history, as claims speak of it. The server never builds one, since it can't count
// on having the room.
part of state

// A file's versions and their ids, newest first.
pub data History { ids: List<VersionId> = [], versions: List<Version> = [] }

// Whether `history` has every version of a name, and nothing else.
pub spec fn State.has_history(self, name: Str, history: History) -> Bool {
  history.ids.size == history.versions.size
    and (every i, id in history.ids {
      identical(@versions.row((name, id)), some(history.versions[i]))
    })
    and (every i in 0..history.ids.size {
      every j in i + 1..history.ids.size { history.ids[i] > history.ids[j] }
    })
    and every id: VersionId {
      if @versions.row((name, id)) is not none { history.ids.has(id) }
    }
}

type Row = ((Text, VersionId), Version)

// Picks a name's rows out of a table's, and turns them round.
spec fn newest_first(rows: [Row], name: Str) -> [Row] {
  claim result.size <= rows.size
  claim every row in result {
    row.0.0 == name and any other in rows { identical(row, other) }
  }

  claim every row in rows {
    if row.0.0 == name {
      any other in result { other.0 == row.0 }
    }
  }

  claim if every i in 0..rows.size {
    every j in i + 1..rows.size { rows[i].0 < rows[j].0 }
  } {
    every i in 0..result.size {
      every j in i + 1..result.size { result[i].0.1 > result[j].0.1 }
    }
  }

  last = rows.last() else return []
  older = newest_first(rows[..rows.size - 1], name)
  if last.0.0 == name { [last] + older } else { older }
}

// Whether a history would fit in a list, with a marker to spare, as every one in memory does.
pub fn State.fits_a_list(self) -> Bool { @versions.size() < Size.max_items() }

pub spec fn State.history(self, name: Str) -> History {
  claim if @fits_a_list() {
    @has_history(name, result) and result.ids.size <= @versions.size()
  } else {
    result.ids.is_empty() and result.versions.is_empty()
  }

  claim if @is_valid() {
    every i, version in result.versions { version.is_current() == (i == 0) }
  }

  if not @fits_a_list() { return History {} }
  rows = newest_first(@versions.entries(), name)
  History { ids: rows.map(row => row.0.1), versions: rows.map(row => row.1) }
}
