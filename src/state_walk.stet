// The walk through a file's history that the forecast and cleanup share. It plans each version as
// it reads it, and holds none of them, so a caller only needs room for what it keeps.
part of state

// Whether to plan a file as it's stored, or as it will be after a delete that the rules have ahead.
type Basis = as_stored | once_deleted

// What a walk has to find. `planned` is the history's versions, after any delete.
spec data FilePlan { name: Text, history: History, planned: List<Version>, fates: List<Fate> }

spec fn State.file_plan(self, rules: [Rule], name: Str, basis: Basis) -> FilePlan {
  history = @history(name)
  planned = match basis {
    :as_stored => history.versions[..]
    :once_deleted => once_deleted(rules, name, history.versions)
  }

  FilePlan { name, history, planned, fates: plan.fates_of(rules, name, planned) }
}

// `next` gives the fates of the replaced versions, newest first. Ask about the current version
// after those, since a marker's fate depends on all that it hides.
type Walk {
  current_id: VersionId,
  deletion: Deletion?,
  hidden_fate: Fate?,  // of the version that `deletion` hides
  planner: Planner,
  rows: store.Iter<(Text, VersionId), Version>,
  file: ProofOnly<FilePlan>,
  done: ProofOnly<Int>,  // How many versions it has read, counting the current one.
}
  claim @done >= 1 and are_left(@rows, @file.name, @file.history, @done)
  claim @planner.has_reached(@file.planned, @file.fates, @done + @added())
  claim @file.planned.size == @file.fates.size == @file.history.ids.size + @added()
  claim @file.planned.size <= Size.max_items()
  claim @hidden_fate == if @deletion is none { none } else { @file.fates.get(1) }
  claim every i in 1..@file.history.ids.size {
    identical(@file.planned.get(i + @added()), @file.history.versions.get(i))
  }

// How many markers the plan has in front of the stored versions.
spec fn Walk.added(self) -> Int { Int(@deletion is not none) }

// Whether `rows` will give just the versions in a name's `history` from `position` on, in order.
spec fn are_left(
  rows: store.Iter<(Text, VersionId), Version>,
  name: Str,
  history: History,
  position: Int,
) -> Bool {
  opaque

  claim if result { 0 <= position <= history.ids.size == history.versions.size }

  rows.plan.is_exact
    and rows.plan.is_reversed
    and not rows.plan.is_limited
    and 0 <= position <= history.ids.size == history.versions.size
    and (every i in 0..history.ids.size {
      every j in i + 1..history.ids.size { history.ids[i] > history.ids[j] }
    })
    and (every key: (Text, VersionId) {
      if rows.rows_left().has(key) { key.0 == name and history.ids.has(key.1) }
    })
    and every i, id in history.ids {
      rows.rows_left().has((name, id)) == (i >= position)
        and identical(rows.plan.rows.get((name, id)), some(history.versions[i]))
    }
}

// Returns none if the matcher's file has no versions.
fn State.walk(self, matcher: Matcher, basis: Basis) -> Walk? {
  require @fits_a_list()
  spec file = @file_plan(matcher.rules, matcher.name, basis)
  claim (result is none) == file.history.ids.is_empty()
  claim if result is some(walk) {
    identical(walk.file, file)
      and walk.done == 1
      and walk.current_id == file.history.ids[0]
      and walk.deletion == match basis {
        :as_stored => none
        :once_deleted => deletion_of(matcher.rules, matcher.name, file.history.versions[0])
      }
  }

  var rows = @versions.all().under(matcher.name).reversed()
  prove are_left(rows, file.name, file.history, 0)
  row = try rows.next()
  (current_id, current) = (row.key().1, row.value())
  prove file.history.ids.has(current_id)
  prove file.history.ids[0] <= current_id
  prove file.history.ids[0] == current_id and identical(file.history.versions[0], current)
  prove are_left(rows, file.name, file.history, 1)

  deletion = match basis {
    :as_stored => none
    :once_deleted => matcher.deletion(current)
  }

  var planner = Planner(matcher, deletion.map(it => it.marker_for(current)) else current)
  hidden_fate = deletion.map(it => planner.next(it.hide(current)))
  Walk {
    current_id,
    deletion,
    hidden_fate,
    planner,
    rows,
    file: proof_only(file),
    done: proof_only(1),
  }
}

fn Walk.next(edit self) -> (VersionId, Fate)? {
  claim identical(@file, old @file)
    and @current_id == old @current_id
    and @deletion == old @deletion
  claim match result {
    some((id, fate)) => @done == old @done + 1
      and @file.history.ids.get(old @done) == id
      and @file.fates.get(old @done + @added()) == fate
    none => @done == old @done == @file.history.ids.size
  }

  row = try @rows.next()
  id = row.key().1
  prove @file.history.ids.has(id)
  prove @done < @file.history.ids.size and @file.history.ids[@done] <= id
  prove @file.history.ids.get(@done) == id
  prove identical(@file.history.versions.get(@done), some(row.value()))
  prove identical(@file.planned.get(@done + @added()), some(row.value()))
  @done = proof_only(@done + 1)
  (id, @planner.next(row.value()))
}

fn Walk.current_fate(self) -> Fate {
  claim if @done == @file.history.ids.size { result == @file.fates[@added()] }

  @hidden_fate else @planner.finish()
}

// When the marker that `deletion` adds is due.
fn Walk.marker_due(self) -> Moment? {
  claim if @done == @file.history.ids.size {
    result == if @deletion is none { none } else { @file.fates[0].due }
  }

  if @deletion is none { none } else { @planner.finish().due }
}
