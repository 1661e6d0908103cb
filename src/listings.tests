import ./fixtures { at, content }

// These are prefixes of each other, and have bytes on both sides of '/'.
const names: List<Text> = ["a", "a.b", "a/b", "a/b/c", "a0", "aé", "b"]
const prefixes: List<Text> = ["", "a", "a/", "a/b", "aé", "c", "a\0"]

type Choice = Int where 0 <= it < 7
type SmallPage = Int where 1 <= it <= 4
data Write { name: Choice, is_delete: Bool }

fn read_pages(
  prefix: Prefix,
  limit: SmallPage,
  read_page: fn(PageQuery) -> Listing,
) -> List<(Text, Int)> {
  var seen = List<(Text, Int)>(), cursor = ""
  loop {
    page = read_page(PageQuery { prefix, cursor, limit })
    expect page.entries.size <= limit
    seen += page.entries.map(entry => (entry.name, entry.version))
    cursor = page.next else return seen
    expect page.entries.size == limit
  }
}

test "paging returns every entry once, in order" (
  writes: List<Write>,
  choice: Choice,
  limit: SmallPage,
) {
  prefix = prefixes[choice]
  var state = State(), versions = List<(Text, Int)>(), objects = List<(Text, Int)>()
  for write in writes {
    name = names[write.name]
    if write.is_delete
        and not (state.current(name) is some((_, current)) and current.is_visible()) {
      continue
    }

    (id, _) = if write.is_delete {
      state.delete(name, at(0))
    } else {
      state.upload(name, content(), [], at(0))
    }

    if not name.starts_with(prefix) { continue }
    versions.push((name, id))
    objects.retain(((other, _)) => other != name)
    if not write.is_delete { objects.push((name, id)) }
  }

  expect read_pages(prefix, limit, query => page_of_versions(state, query)) == versions.sorted()
  expect read_pages(prefix, limit, query => page_of_objects(state, query)) == objects.sorted()
}
